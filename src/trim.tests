import random
import ./drawing { artwork, bare_frame, flat, hatched, slices_of, slid, width }
import ./evidence { upload_order }
import ./grid { white }

// The rows that are left of each picture, in the given order.
fn trimmed(pictures: [List<Row>]) -> List<List<Row>> {
  cuts = trim(slices_of(pictures), upload_order(pictures.size))
  cuts.map(cut => copy pictures[cut.slice][cut.start..cut.end])
}

fn expect_trimmed(pictures: [List<Row>], expected: [List<Row>]) {
  expect trimmed(pictures) == expected
}

fn expect_overlap(upper: [Row], lower: [Row], size: Size) {
  expect examine(upper, lower).fit is :overlap(count, _) and count == size
}

test "a hairline goes from both slices, and an overlap from the lower one" {
  art = artwork(1, 20)
  expect_trimmed([art[..10] + flat(0, 1), flat(0, 2) + art[7..]], [art[..10], art[10..]])
}

test "joins are judged in the order that's used" {
  art = artwork(1, 20)
  expect trim(slices_of([art[7..], art[..10]]), [1, 0])
    == [Cut { slice: 1, start: 0, end: 10 }, Cut { slice: 0, start: 3, end: 13 }]
}

test "a slice that's left out still has its lower join judged, whole" {
  art = artwork(1, 20)
  expect_trimmed([art[..10], art[..10], art[..10], art[7..]], [art[..10], [], [], art[10..]])
}

test "a row that both joins remove goes once" {
  art = artwork(1, 20)
  lined = art[..10] + flat(0, 1)
  expect_trimmed([lined, lined, art[10..]], [lined, [], art[10..]])
}

test "a panel that's drawn twice stays, even as a whole slice" {
  panel = flat(255, each(1, 5)) + artwork(1, 10) + flat(each(0, 255), each(1, 5))
  upper = artwork(2, each(0, 8)) + panel
  lower = panel + artwork(3, each(0, 8))
  expect_overlap(upper, lower, panel.size)
  expect_trimmed([upper, lower], [upper, lower])
}

test "an overlap that's blank at just one end goes" {
  page = artwork(1, 10) + flat(255, 6) + artwork(2, 10)
  (start, end) = each((5, 12), (12, 20))
  expect_trimmed([page[..end], page[start..]], [page[..end], page[end..]])
}

test "a pattern stays just if its run comes twice in full" {
  size = each(13, 23, 25, 35)
  (upper, lower) = (artwork(1, 8) + hatched(size), hatched(size) + artwork(2, 8))
  expect_overlap(upper, lower, size)
  expect_trimmed([upper, lower], [upper, if size < 24 { artwork(2, 8) } else { lower }])
}

test "a hairline goes, though the pattern behind it stays" {
  (upper, lower) = (artwork(1, 8) + hatched(25), hatched(25) + artwork(2, 8))
  expect_trimmed([upper + flat(0, 1), lower], [upper, lower])
}

test "breaks, thin lines, shifts, widths and distant repeats all stay" {
  art = artwork(1, 80)
  pictures: List<List<Row>> = [
    art[..10],
    art[30..40] + flat(255, 1),
    art[60..70],
    slid(art[70..], 3),
    [[0, 0]],
    art[..10],
  ]
  expect_trimmed(pictures, pictures)
}

test "a page comes back exactly, however its cuts overlap or are lined" (seed: u16) {
  var rng = random.new(seed), pictures = List<List<Row>>()
  page = artwork(seed, 60)
  for top in 0..60 by 12 {
    repeated = if top > 0 { rng.below(13) } else { 0 }
    above = flat(0, if top > 0 { rng.below(3) } else { 0 })
    below = flat(255, if top < 48 { rng.below(3) } else { 0 })
    pictures.push(above + page[top - repeated..top + 12] + below)
  }

  expect trimmed(pictures).flat_map(rows => rows) == page
}

type Thickness = Int where 1 <= it <= 4

test "a stroke at a cut is removed just if it spans half of the width" (
  thickness: Thickness,
  seed: u16,
) {
  var rng = random.new(seed)
  frame = bare_frame(12)
  for length in [rng.between(1, 46), 47, 48, rng.between(49, 86)] {
    var stroke = bare_frame(thickness)
    left = rng.between(5, 91 - length)
    for edit row in stroke {
      for x in left..left + length { row[x] = 0 }
    }

    cut = rng.between(0, thickness)
    slices = [frame + stroke[..cut], stroke[cut..] + frame]
    expect_trimmed(slices, if 2 * length < width { slices } else { [frame, frame] })
  }
}

type Period = Int where 2 <= it <= 20

test "no sound cut loses a row of a pattern that comes more than twice" (
  period: Period,
  seed: u16,
) {
  var rng = random.new(seed)
  tile = artwork(seed, period).flat_map(row => List.filled(rng.between(1, 3), row))
  for size in [2 * tile.size + 1, rng.between(2 * tile.size + 1, 4 * tile.size)] {
    page = artwork(-1, 8) + List.filled_by(size, y => tile[y % tile.size]) + artwork(-2, 8)
    for cut in 1..page.size {
      expect_trimmed([page[..cut], page[cut..]], [page[..cut], page[cut..]])
    }
  }
}

test "an overlap stays just if its repeat goes on, above or below, even behind a hairline" {
  (before, after) = (each(0, 1), each(0, 1))
  upper = artwork(1, each(0, 8)) + hatched(24)[12 - before..]
  lower = hatched(12 + after) + artwork(2, each(0, 8))
  (top, bottom) = (upper + flat(0, each(0, 1)), flat(0, each(0, 2)) + lower)
  expect_overlap(top, bottom, 12)
  expect_trimmed([top, bottom], [upper, if before + after > 0 { lower } else { lower[12..] }])
}

// A border that's any nearer may be a line just like the hairline, drawn nearby.
type Distance = Int where 32 <= it <= 80

test "an empty panel comes back exactly, though a hairline looks just like its borders" (
  distances: (Distance, Distance),
  shade: u8,
) {
  // The line is blank, or only runs between the frame's sides.
  inset: Row = List.filled_by(width, x => u16(if 4 <= x <= 91 { 0 } else { white }))
  line = List.filled(4, each(flat(shade, 1)[0], inset))

  // The frame's rows average 249.7, and a line that's within a level of that is never a hairline.
  is_too_faint = line[0] != inset and shade is 249 | 250
  for (up, down) in [distances, (distances.0, distances.0)] {
    upper = artwork(1, 5) + line + bare_frame(up)
    lower = bare_frame(down) + line + artwork(2, 5)
    for above in 0..=4 {
      for below in 0..=4 - above {
        (top, bottom) = (upper + line[..above], line[..below] + lower)
        if is_too_faint {
          expect examine(top, bottom).hairline.rows() == 0
        } else {
          expect_trimmed([top, bottom], [upper, lower])
        }
      }
    }
  }
}
