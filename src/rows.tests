import ./grid { white }

test "a row of any one shade is blank, despite noise or a thin frame" {
  expect is_blank([0, 8 * level, 0]) and is_blank([white, white])
  expect not is_blank([0, 9 * level, 0])

  var framed = List.filled(800, u16(white))
  framed[3] = 0
  framed[796] = 0
  expect is_blank(framed)
  framed[each(4, 795)] = 0
  expect not is_blank(framed)
}

test "a ruled line near a join isn't an ordinary change" {
  var ramp: List<Row> = List.filled_by(18, y => [u16(10 * y)])
  ramp[4] = [white]
  expect ordinary_change(ramp[..9], ramp[9..]) == 10
  expect ordinary_change(ramp[..1], ramp[1..2]) is none
}
