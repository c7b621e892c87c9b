import ./drawing { artwork, bare_frame, dotted, flat, slid, width }
import ./grid { white }
import ./rows { level }
import ./thin_line { find_thin_line }

test "a hairline is measured on each side of the join" (seed: u16, shade: u8) {
  art = artwork(seed, 20)
  (above, below) = each((1, 0), (0, 1), (1, 1), (2, 2), (0, 4))
  seam = examine(art[..10] + flat(shade, above), flat(shade, below) + art[10..])
  expect seam.hairline == Band { above, below } and seam.fit is :continues(_)
}

test "a half-transparent edge row is a hairline" {
  var art = artwork(1, 20)
  for edit gray in art[9] { gray = gray / 2 + white / 2 }
  expect examine(art[..10], art[10..]).hairline == Band { above: 1 }
}

test "a column stands out only by more than 8 levels, and from both sides at once" {
  // The line is black in 47 of the 96 columns, so column 60 decides.
  (own, above, below, rows) =
    each((246, 255, 255, 1), (247, 255, 255, 0), (246, 254, 255, 0), (246, 255, 254, 0))

  var upper = bare_frame(10), line = bare_frame(1), lower = bare_frame(10)
  for x in 5..52 { line[0][x] = 0 }
  line[0][60] = u16(own * level)

  // In columns 70 and 71, the line differs from just one side.
  for edit row in upper { (row[60], row[70]) = (u16(above * level), 246 * level) }
  for edit row in lower { (row[60], row[71]) = (u16(below * level), 246 * level) }
  expect examine(upper + line, lower).hairline.rows() == rows
}

test "a line across blank space is a hairline" {
  expect examine(flat(255, 9), flat(200, 1) + flat(255, 9))
    == Seam { hairline: Band { below: 1 }, fit: :blank }
}

test "a shift or an overlap is found behind a hairline" {
  art = artwork(1, 20)
  expect examine(art[..10] + flat(0, 1), slid(art[10..], 5)).fit is :shifted(5, _)
  expect examine(art[..10] + flat(0, 1), art[6..]).fit == :overlap(4, 51)
}

test "an overlap is found behind a faint hairline, even if it scores nothing" {
  ink: List<Row> = List.filled_by(4, y => List.filled_by(width, x => u16(white * Int(x != 9 + y))))
  expect examine(flat(255, 9) + ink + flat(255, 1), ink + flat(0, 9))
    == Seam { hairline: Band { above: 1 }, fit: :overlap(4, 0) }
}

test "an overlap that ends in a line stays one, unless the line alone explains it" {
  (line, frame, art) = (flat(0, 1), bare_frame(40), artwork(1, 9))
  expect examine(art + frame + line, frame + line + art)
    == Seam { hairline: Band { above: 1 }, fit: :continues(0) }

  // Its other rows aren't quite identical.
  var marked = copy frame
  marked[each(0, 20, 39)][50] -= 1
  expect_only_overlap(art + marked + line, marked + line + art, 41)

  // Another line like it is drawn nearby, so it's no hairline.
  expect_only_overlap(art + frame[..30] + line, frame[..30] + line + art, 31)

  // There's an overlap behind the line too.
  panel = frame + line + art + frame
  expect_only_overlap(panel + line, panel + artwork(2, 9), 41)
}

test "a drawn line that's all of an overlap isn't a hairline on both sides of the cut" {
  var art = artwork(1, 20)
  for edit gray in art[9] { gray = gray / 2 + white / 2 }
  expect_only_overlap(art[..10], art[9..], 1)
}

// The same goes for the picture upside down.
fn expect_only_overlap(upper: [Row], lower: [Row], size: Size) {
  for seam in [examine(upper, lower), examine(lower.reversed(), upper.reversed())] {
    expect seam.hairline.rows() == 0 and seam.fit is :overlap(count, _) and count == size
  }
}

test "a gutter, however thin, or a panel's own border is no hairline" {
  art = artwork(1, 20)
  blank = Seam { hairline: Band {}, fit: :blank }
  expect examine(art + flat(255, 1), flat(255, 1) + artwork(2, 9)) == blank
  expect examine(art[..10] + flat(255, 5), art[10..]) == blank
  expect examine(art + flat(0, 1), flat(255, 9)) == blank
}

test "fine stripes are no hairline" {
  var art = artwork(1, 20)
  for y in 0..20 by 2 {
    for edit gray in art[y] { gray /= 2 }
  }

  expect examine(art[..10], art[10..]).hairline.rows() == 0
}

type Pitch = Int where 4 <= it <= 24
type Thickness = Int where 1 <= it <= 4

test "no sound cut through dots or ruled lines is a hairline, a thin line or an overlap" (
  pitch: Pitch,
  thickness: Thickness,
  shade: u8,
) {
  (height, line) = (5 * pitch, min(thickness, pitch - 2))
  dots = dotted(pitch, pitch - line, height)
  fading = [4, 3, 2, 1].flat_map(step => slid(dotted(pitch + 5, pitch + step, pitch + 5), step))
  behind = each(flat(255, height), artwork(1, height))
  ruled = List.filled_by(height, y => if y % pitch < line { flat(shade, 1)[0] } else { behind[y] })
  page = each(dots, fading, ruled)
  for cut in 1..page.size {
    seam = examine(page[..cut], page[cut..])
    expect seam.hairline.rows() == 0 and seam.fit is not :overlap(_, _)
    expect find_thin_line(page[..cut], page[cut..]) is none
  }
}

test "a hairline is found near a gutter, another hairline or unlike lines" {
  (art, line) = (artwork(1, 30), flat(255, 1))
  nearby = each(artwork(2, 3) + flat(255, 5), line, artwork(2, 3) + flat(0, 1))
  expect examine(nearby + art[..15] + line, art[15..]).hairline == Band { above: 1 }
}

test "slices of any small shape can be examined" (pixels: [u16; 36], size: u8, cut: u8) {
  rows: List<Row> = pixels.chunks(1 + Int(size) % 4).map(row => copy row)
  at = 1 + Int(cut) % (rows.size - 1)
  expect examine(rows[..at], rows[at..]).hairline.rows() <= 4
}

test "a thin gutter of any shade doesn't link two pictures" (seed: u16, shade: u8) {
  thickness = each(1..=4)
  above = each(0..=thickness)
  upper = artwork(seed, 10) + flat(shade, above)
  lower = flat(shade, thickness - above) + artwork(-1, 10)
  expect examine(upper, lower) == Seam { hairline: Band {}, fit: :blank }
}

test "a thin blank band doesn't change the score of artwork that goes on" (seed: u16, shade: u8) {
  thickness = each(1..=4)
  above = each(0..=thickness)
  art = artwork(seed, 20)
  seam = examine(art[..10] + flat(shade, above), flat(shade, thickness - above) + art[10..])
  expect seam.fit == examine(art[..10], art[10..]).fit
}
