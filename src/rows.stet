// Measures of single rows, and of the change from one row to the next.
import ./grid { Gray, Row }

// One step on the usual scale of 0 to 255.
pub const level = 257

// Grays this close count as one shade, since compression leaves a little noise in blank space.
pub const shade_tolerance = 8 * level

// Leaves out a sliver at each side, so that a thin frame doesn't turn blank space into artwork.
fn without_sides(row: [Gray]) -> [Gray] { row[row.size / 200..row.size - row.size / 200] }

// A blank row is all one shade, which needn't be white.
pub spec fn is_one_shade(row: [Gray]) -> Bool {
  inner = row[row.size / 200..row.size - row.size / 200]
  every a in inner {
    every b in inner { Int(a) - Int(b) <= shade_tolerance }
  }
}

pub fn is_blank(row: [Gray]) -> Bool {
  claim result == is_one_shade(row)

  inner = without_sides(row)
  (some(darkest), some(lightest)) = (inner.min(), inner.max()) else return true
  Int(lightest) - Int(darkest) <= shade_tolerance
}

pub fn are_blank(rows: [Row]) -> Bool { rows.all(row => is_blank(row)) }

// A band that's any thicker is blank space, or part of the drawing.
pub const max_hairline_rows = 4

pub fn distance(a: Gray, b: Gray) -> Gray { max(a, b) - min(a, b) }

pub spec fn looks_like(row: [Gray], line: [Gray]) -> Bool {
  every x in 0..min(row.size, line.size) { (Int(row[x]) - Int(line[x])).abs() <= shade_tolerance }
}

pub fn differs_visibly(a: [Gray], b: [Gray]) -> Bool {
  claim result == not looks_like(a, b)

  any x in 0..a.size { distance(a[x], b[x]) > shade_tolerance }
}

// The average distance between pixels in the same column.
pub simd fn difference(a: [Gray], b: [Gray]) -> Int {
  require a.size == b.size, a.size > 0

  var total = 0
  for x in 0..a.size { total += distance(a[x], b[x]) }
  total / a.size
}

pub simd fn brightness(row: [Gray]) -> Gray {
  require row.size > 0

  var total = 0
  for gray in row { total += gray }
  u16(total / row.size)
}

// The average distance of a row's pixels from its brightness. A row of unrelated artwork would
// differ from it by about this much, or more.
pub simd fn contrast(row: [Gray]) -> Int {
  middle = brightness(row)
  var total = 0
  for gray in row { total += distance(gray, middle) }
  total / row.size
}

// Averages some rows into one, a square at a time.
pub fn blurred(rows: [Row]) -> Row {
  width = rows[0].size
  var merged = List<Gray>()
  for left in 0..width by rows.size {
    right = min(left + rows.size, width)
    total = rows.sum(row => Int(brightness(row[left..right])))
    merged.grow_to(right, u16(total / rows.size))
  }

  merged
}

// How many rows on each side of a join count as nearby.
const nearby_rows = 9

// The differences between neighboring rows near a join, leaving out the join itself.
pub fn nearby_changes(upper: [Row], lower: [Row]) -> List<Int> {
  var changes = List<Int>()
  for side in [upper.last_items(nearby_rows), lower.first_items(nearby_rows)] {
    for y in 1..side.size { changes.push(difference(side[y - 1], side[y])) }
  }

  changes
}

// The largest change that's ordinary near a join. The top sixth are left out, so that the two edges
// of a ruled line don't excuse a bad join. It's none if each side has only one row.
pub fn ordinary_change(upper: [Row], lower: [Row]) -> Int? {
  changes = nearby_changes(upper, lower).sorted()
  changes.get(changes.size - 1 - changes.size / 6)
}

// The ordinary change in the artwork that touches a join. It stops at a gutter, whose edges would
// pass for ordinary. A thinner blank band may be part of the drawing, as it is between dots.
pub fn ordinary_in_artwork(upper: [Row], lower: [Row]) -> Int? {
  depth = max_hairline_rows + 1
  var up = 0, down = 0
  while up < nearby_rows and not are_blank(upper[..upper.size - up].last_items(depth)) { up += 1 }
  while down < nearby_rows and not are_blank(lower[down..].first_items(depth)) { down += 1 }
  ordinary_change(upper.last_items(up), lower.first_items(down))
}
