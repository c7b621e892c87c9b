// What the pixels say about which slice follows which.
import parallel
import ./fit { Strength }
import ./grid { Row }
import ./seam { examine, touches_blank_space }

// Two choices whose strengths are closer than this fit about as well as each other.
pub const margin = 15

// Unrelated line art can come close to this strength by chance.
const convincing = 30

// Slices are numbered in the order of the upload. `strengths[a][b]` is for b directly below a.
pub data Evidence { strengths: List<List<Strength>> }

pub fn upload_order(slice_count: Size) -> List<Size> {
  claim result == range_list(0, slice_count)

  List.filled_by(slice_count, slice => slice)
}

pub fn gather(slices: [[Row]]) -> Evidence {
  require every slice in slices { slice.size > 0 }

  // Each pair scores what it would as a join, unless one is a copy of the other.
  claim result.strengths.size == slices.size
  claim every row in result.strengths { row.size == slices.size }
  claim every a in 0..slices.size {
    every b in 0..slices.size {
      as_join = if slices[a] == slices[b] {
        0
      } else {
        examine(slices[a], slices[b]).fit.strength()
      }

      result.strengths[a][b] == as_join
    }
  }

  // Blank space counts for nothing, as a break does. Only repeated artwork can link slices across
  // it.
  claim every a in 0..slices.size {
    every b in 0..slices.size {
      if result.strengths[a][b] > 0 {
        fit = examine(slices[a], slices[b]).fit
        is_only_blank = touches_blank_space(slices[a], slices[b]) and fit is not :overlap(_, _)
        not is_only_blank and fit is not :broken(_)
      }
    }
  }

  strengths = parallel.map(slices, upper => slices.map(lower => strength_between(upper, lower)))
  Evidence { strengths }
}

fn strength_between(upper: [Row], lower: [Row]) -> Strength {
  // A slice overlaps its own copy, which doesn't show where either belongs.
  if upper == lower { return 0 }
  examine(upper, lower).fit.strength()
}

pub fn Evidence.slice_count(self) -> Size { @strengths.size }

pub spec fn strength(evidence: Evidence, upper: Int, lower: Int) -> Int {
  if evidence.strengths.get(upper) is some(row) and row.get(lower) is some(found) {
    found
  } else {
    0
  }
}

// Two slices fit each other well, and clearly better than either fits any other.
pub spec fn fit_best(evidence: Evidence, upper: Int, lower: Int) -> Bool {
  own = strength(evidence, upper, lower)
  own >= convincing and every other in 0..evidence.strengths.size {
    (other == lower or strength(evidence, upper, other) + margin <= own)
      and (other == upper or strength(evidence, other, lower) + margin <= own)
  }
}

fn Evidence.is_clear_match(self, upper: Size, lower: Size) -> Bool {
  claim result == fit_best(self, upper, lower)

  limit_for_others = @strengths[upper][lower] - margin
  @strengths[upper][lower] >= convincing and every other in 0..@slice_count() {
    (other == lower or @strengths[upper][other] <= limit_for_others)
      and (other == upper or @strengths[other][lower] <= limit_for_others)
  }
}

// The slice that follows each one: its clear match, or else the next in the upload if that fits.
fn Evidence.followers(self) -> List<Size?> {
  claim every upper, follower in result {
    if follower is some(lower) { lower == upper + 1 or fit_best(self, upper, lower) }
  }

  var followers = List<Size?>()
  for upper, row in @strengths {
    best = row.find_max_by(it => it)
    followers.push(if best is some(lower) and @is_clear_match(upper, lower) { lower } else { none })
  }

  for lower in 1..followers.size {
    are_free = followers[lower - 1] is none and not followers.has(lower)
    if are_free and @strengths[lower - 1][lower] > 0 { followers[lower - 1] = lower }
  }

  followers
}

// Slices that the artwork runs through, from top to bottom.
pub type Chain = List<Size>

// Only a clear match brings together slices that weren't uploaded together.
pub spec fn is_well_linked(evidence: Evidence, chain: [Size]) -> Bool {
  every at in 1..chain.size {
    chain[at] == chain[at - 1] + 1 or fit_best(evidence, chain[at - 1], chain[at])
  }
}

// Cuts a chain at each join that scores about as well as blank space would.
pub fn Evidence.firm_parts(self, chain: [Size]) -> List<Chain> {
  var parts = List<Chain>(), start = 0
  for end in 1..=chain.size {
    if end == chain.size or @strengths[chain[end - 1]][chain[end]] < margin {
      parts.push(copy chain[start..end])
      start = end
    }
  }

  parts
}

// Puts each slice in one chain. A loop is opened at its weakest join, if chance could have made
// that one. Otherwise it begins at whichever slice was uploaded first.
pub fn Evidence.chains(self) -> List<Chain> {
  claim every chain in result { is_well_linked(self, chain) }

  followers = @followers()
  slices = upload_order(followers.size)
  heads = slices.sorted_by(lower => {
    if followers.find(lower) is some(upper) { min(@strengths[upper][lower], convincing) } else { 0 }
  })

  var chains = List<Chain>(), is_placed = List.filled(slices.size, false)
  for head in heads {
    var chain = List<Size>(), next: Size? = head
    while next is some(slice) and not is_placed[slice] {
      chain.push(slice)
      is_placed[slice] = true
      next = followers[slice]
    }

    if not chain.is_empty() { chains.push(chain) }
  }

  chains
}
