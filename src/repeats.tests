import ./drawing { artwork, flat }

test "repeated artwork is counted, from one row to a whole slice" {
  art = artwork(1, 30)
  count = each(1..=12)
  expect overlap_to_report(art[..12], art[12 - count..]) == count
}

test "blank rows count when they're repeated along with artwork" {
  page = artwork(1, 5) + flat(255, 9) + artwork(2, 4) + flat(255, 9) + artwork(3, 5)
  expect overlap_to_report(page[..21], page[12..]) == 2 + 4 + 3
}

test "rows that differ in one pixel aren't identical" {
  art = artwork(1, 20)
  var lower = copy art[5..]
  lower[each(0..5)][50] += 1
  expect overlap_to_report(art[..10], lower) is none
}

test "a correct cut through blank space, upright lines or a screentone is no overlap" {
  tile = each(flat(255, 1), artwork(1, 1), artwork(1, 4))
  page = artwork(2, 5) + List.filled_by(14, y => tile[y % tile.size]) + artwork(3, 5)
  cut = each(1..24)
  expect overlap_to_report(page[..cut], page[cut..]) is none
}

test "a correct cut through enlarged pixel art is no overlap" {
  page = artwork(1, 10).flat_map(row => [row, row])
  cut = each(1..20)
  expect overlap_to_report(page[..cut], page[cut..]) is none
}
