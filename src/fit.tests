import ./drawing { artwork, flat, slid, static, width }
import ./grid { Row, white }

type Cut = Int where 1 <= it <= 29

test "artwork continues wherever it's cut" (seed: u16, cut: Cut) {
  art = artwork(seed, 30)
  expect compare(art[..cut], art[cut..]) is :continues(strength) and strength >= 40
}

test "a missing strip breaks the join" (seed: u16) {
  art = artwork(seed, 30)
  expect compare(art[..10], art[each(13, 20)..]) is :broken(_)
}

test "gutters a few rows off don't hide a missing strip" {
  (art, gutter) = (artwork(1, 30), flat(255, 5))
  expect compare(artwork(2, 9) + gutter + art[..3], art[27..] + gutter) is :broken(_)
}

type Depth = Int where 2 <= it <= 9

test "a join is judged as if its slices ended at the nearest gutters" (
  seed: u16,
  depths: (Depth, Depth),
  shade: u8,
) {
  art = artwork(seed, 30)
  upper = art[10 - depths.0..10]
  lower = slid(art[each(10, 11, 20)..][..depths.1], each(0, 5))
  gutter = flat(shade, each(5, 6, 20))
  expect compare(artwork(-1, 9) + gutter + upper, lower + gutter + artwork(-2, 9))
    == compare(upper, lower)
}

test "a break says how large it is and which columns it's in" {
  upper = List.filled(3, artwork(1, 1)[0])
  var lower = copy upper
  for edit row in lower {
    for x in 24..48 { row[x] += 40 * level }
  }

  expect compare(upper, lower)
    == :broken(Break { change: 10 * level, ordinary: 0, first_column: 24, last_column: 47 })
}

test "blank space on either side says nothing" (shade: u8, other: u8) {
  expect compare(flat(shade, 6), artwork(1, 6)) == :blank
  expect compare(artwork(1, 6), flat(shade, 6)) == :blank
  expect compare(flat(shade, 6), flat(other, 6)) == :blank
}

test "a noisy edge isn't evidence for whatever comes next" (seed: u16) {
  expect compare(static(seed, 9), artwork(1, 9)).strength() == 0
  expect compare(static(seed, 9), static(-1, 9)).strength() <= 1
}

test "two noisy edges that are close by chance score as a screentone does" {
  expect compare(static(22_680, 9), static(-1, 9)) == :continues(1)
}

test "two single rows can't be judged" { expect compare(artwork(1, 1), artwork(2, 1)) == :too_thin }

test "a sideways shift is measured to the pixel" (seed: u16) {
  art = artwork(seed, 20)
  offset = each(-24, -2, -1, 1, 2, 7, 24)
  expect compare(art[..10], slid(art[10..], offset)) is :shifted(found, _) and found == offset
}

test "a shift is found up to 64 px in a wide slice, and a larger one is a break" {
  parts = List.filled_by(4, seed => artwork(seed, 20))
  art: List<Row> = List.filled_by(20, y => parts.flat_map(part => part[y]))
  expect compare(art[..10], slid(art[10..], 64)) is :shifted(64, _)
  expect compare(art[..10], slid(art[10..], 66)) is :broken(_)
}

test "an overlap scores as the better of the joins that trimming it would leave" (seed: u16) {
  art = artwork(seed, 40)
  trimmed = max(compare(art[..15], art[15..]).strength(), compare(art[..25], art[25..]).strength())
  expect compare(art[..25], art[15..]) == :overlap(10, trimmed)
}

test "a shifted join scores half" { expect Fit.shifted(3, 80).strength() == 40 }

test "slanted artwork isn't a shift" {
  first = artwork(1, 1)
  slanted = List.filled_by(20, y => slid(first, 2 * y)[0])
  expect compare(slanted[..10], slanted[10..]) is :continues(_)
}

test "a screentone may be cut anywhere, but may not jump to other columns" {
  dotted: List<Row> = List.filled_by(80, y => {
    List.filled_by(width, x => if x < 48 and (x + 2 * y) % 4 < 2 { u16(0) } else { u16(white) })
  })

  cut = each(38..42)
  expect compare(dotted[..cut], dotted[cut..]) == :continues(0)
  expect compare(dotted[..cut], slid(dotted[cut..], 48)) is :broken(_)
  expect compare(dotted[cut - 32..cut], slid(dotted[cut..cut + 32], 48)) is :broken(_)
}

test "an empty frame or a panel's border isn't evidence" {
  is_border = each(false, true)
  row: Row = List.filled_by(width, x => {
    if x is 6 | 89 or (is_border and 6 < x < 89) { u16(0) } else { u16(white) }
  })

  expect compare([row, row, row], [row, row]) == :continues(0)
  expect compare(flat(255, 9) + [row], flat(255, 6) + [row]) == :overlap(7, 0)
}

test "a narrow panel's frame or border is next to no evidence, even with soft edges" {
  (is_border, soft_edge) = (each(false, true), each(u16(white), u16(white / 2)))
  row: Row = List.filled_by(width, x => {
    is_ink = x is 20 | 60 or (is_border and 20 < x < 60)
    if is_ink { u16(0) } else if x is 19 | 61 { soft_edge } else { u16(white) }
  })

  expect compare([row, row, row], [row, row]) == :continues(1)
  expect compare(flat(255, 9) + [row], flat(255, 6) + [row]) == :overlap(7, 0)
}

fn tone_patch(columns: Int, height: Size) -> List<Row> {
  List.filled_by(height, y => {
    List.filled_by(width, x => if x < columns and (x + y / 2 * 2) % 4 < 2 {
      u16(0)
    } else {
      u16(white)
    })
  })
}

test "two patches of the same screentone are next to no evidence" {
  expect compare(tone_patch(56, 41), tone_patch(68, 41)[1..]) == :continues(1)
}
