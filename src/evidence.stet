// What the pixels say about which slice follows which.
import parallel
import ./fit { Strength }
import ./grid { Row }
import ./seam { examine, touches_blank_space }

// Two choices whose strengths are closer than this fit about as well as each other.
pub const margin = 15

// Unrelated line art can come close to this strength by chance.
const convincing = 30

// Slices are numbered in the order of the upload. `strengths[a][b]` is for b directly below a.
pub data Evidence { strengths: List<List<Strength>> }

pub fn gather(slices: [[Row]]) -> Evidence {
  require every slice in slices { slice.size > 0 }

  // Blank space counts for nothing, as a break does. Only repeated artwork can link slices across
  // it.
  claim result.strengths.size == slices.size
  claim every a in 0..slices.size {
    every b in 0..slices.size {
      fit = examine(slices[a], slices[b]).fit
      is_only_blank = touches_blank_space(slices[a], slices[b]) and fit is not :overlap(_, _)
      if is_only_blank or fit is :broken(_) { result.strengths[a][b] == 0 }
    }
  }

  strengths = parallel.map(slices, upper => slices.map(lower => strength_between(upper, lower)))
  Evidence { strengths }
}

fn strength_between(upper: [Row], lower: [Row]) -> Strength {
  // A slice overlaps its own copy, which doesn't show where either belongs.
  if upper == lower { return 0 }
  examine(upper, lower).fit.strength()
}

pub fn Evidence.slice_count(self) -> Size { @strengths.size }

// Whether two slices fit each other well, and clearly better than either fits any other.
fn Evidence.is_clear_match(self, upper: Size, lower: Size) -> Bool {
  rival_limit = @strengths[upper][lower] - margin
  @strengths[upper][lower] >= convincing and every other in 0..@slice_count() {
    (other == lower or @strengths[upper][other] <= rival_limit)
      and (other == upper or @strengths[other][lower] <= rival_limit)
  }
}

// The slice that follows each one: its clear match, or else the next in the upload if that fits.
fn Evidence.followers(self) -> List<Size?> {
  var followers = List<Size?>()
  for upper, row in @strengths {
    best = row.find_max_by(strength => strength)
    followers.push(if best is some(lower) and @is_clear_match(upper, lower) { lower } else { none })
  }

  for lower in 1..followers.size {
    are_free = followers[lower - 1] is none and not followers.has(lower)
    if are_free and @strengths[lower - 1][lower] > 0 { followers[lower - 1] = lower }
  }

  followers
}

// Slices that the artwork runs through, from top to bottom.
pub type Chain = List<Size>

// Puts each slice in one chain. Artwork that loops begins at whichever slice was uploaded first.
pub fn Evidence.chains(self) -> List<Chain> {
  followers = @followers()
  slices: List<Size> = List.filled_by(followers.size, slice => slice)
  heads = slices.filter(slice => not followers.has(slice))

  var chains = List<Chain>(), is_placed = List.filled(slices.size, false)
  for head in heads + slices {
    var chain = List<Size>(), next: Size? = head
    while next is some(slice) and not is_placed[slice] {
      chain.push(slice)
      is_placed[slice] = true
      next = followers[slice]
    }

    if not chain.is_empty() { chains.push(chain) }
  }

  chains
}
