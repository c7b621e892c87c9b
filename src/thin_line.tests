import ./drawing { artwork, flat, slid }
import ./grid { white }

test "a thin line is measured on each side of the join" (seed: u16, shades: (u8, u8)) {
  thickness = each(1..=4)
  above = each(0..=thickness)
  (art, below) = (artwork(seed, 30), thickness - above)
  expect find_thin_line(art[..10] + flat(shades.0, above), flat(shades.1, below) + art[20..])
    == Band { above, below }
}

test "a thin line needs artwork on both sides, and a break between them" {
  (art, line) = (artwork(1, 30), flat(255, 1))
  expect find_thin_line(art, line) is none and find_thin_line(line, art) is none
  expect find_thin_line(art[..1] + line, art[29..]) is none
  expect find_thin_line(art[..10] + line, slid(art[10..], each(0, 5))) is none
}

test "a hairline behind the blank rows is no break" {
  var art = artwork(1, 20)
  for edit gray in art[9] { gray = gray / 2 + white / 2 }
  expect find_thin_line(art[..10] + flat(255, 4), art[10..]) is none
}

// Whether a thin line is still found with `behind` drawn `gap` rows from it, in either slice.
fn is_found_near(line: [Row], gap: Size, behind: [Row]) -> Bool {
  (near, other) = (line + artwork(1, gap) + behind, artwork(2, 10))
  is_found = find_thin_line(other, near) is not none
  expect is_found == (find_thin_line(near.reversed(), other.reversed()) is not none)
  is_found
}

test "only a line just like it, nearby and inside a slice, excuses a thin line" {
  (line, art) = (flat(255, 1), artwork(3, 5))
  expect not is_found_near(line, each(12, 30), line + art)
  expect not is_found_near(line, 12, flat(255, 4) + art)
  expect is_found_near(line, 31, line + art)
  expect is_found_near(line, 12, line)
  expect is_found_near(line, 12, flat(255, 5) + art)
  expect is_found_near(line, 12, flat(0, 1) + art)
  expect is_found_near(line + flat(0, 1), 12, line + art)
}
