// Finds how far one row has slid sideways from the row above it.
import ./grid { Gray }
import ./rows { difference }

// The wider the search, the likelier it is that unrelated lines meet by chance.
const max_shift = 64

// The columns that two rows share, if the lower one has slid right by `offset`.
pub fn aligned(above: [Gray], below: [Gray], offset: Int) -> ([Gray], [Gray]) {
  shared = above.size - offset.abs()
  if offset >= 0 { (above[..shared], below[offset..]) } else { (above[-offset..], below[..shared]) }
}

// The offset at which the rows are closest, if it removes over a third of their difference. A
// tie goes to the shorter slide.
pub fn best_offset(above: [Gray], below: [Gray]) -> Int? {
  var best: Int? = none, least = difference(above, below) * 2 / 3
  for size in 1..=min(max_shift, above.size / 4) {
    for offset in [size, -size] {
      (top, bottom) = aligned(above, below, offset)
      change = difference(top, bottom)
      if change < least { (best, least) = (offset, change) }
    }
  }

  best
}
