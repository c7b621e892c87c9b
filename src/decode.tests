test "each format gives the same grid" {
  expected = Grid { rows: [[0, 2570], [8224, white]] }
  expect decode("0 10\n32 255\n") == expected
  expect decode("\u{feff}# a comment\r\n 0\t10 # another\r\n\r\n32 255") == expected
  expect decode("P2\n# a comment\n2 2\n255\n0 10 32\n255\n") == expected
  expect decode(concat(["P5 2 2 255\n", [0, 10, 32, 255]])) == expected
  expect decode(concat(["P5 2 2 255# a comment\n", [0, 10, 32, 255]])) == expected
  expect decode(concat(["P5 2 2 65535\n", [0, 0, 10, 10, 32, 32, 255, 255]])) == expected
}

test "raw pixels may look like white space or a comment" {
  expect decode("P5 3 1 255\n\n #") == decode("10 32 35")
}

test "different values stay different" (max_value: MaxValue, number: u16) {
  value = Int(number) % max_value
  expect to_gray(value, max_value, 0, 0) < to_gray(value + 1, max_value, 0, 0)
}

test "a damaged file is refused" {
  expect decode(each("", " \n# nothing", "P2 0 1 255")) fails :no_pixels
  expect decode(each("P6 1 1 255\nabc", "hello")) fails :unknown_format
  expect decode([0x89, 'P', 'N', 'G']) fails :unknown_format
  expect decode(each("P2 1", "P2 -1 1 9", "P2 1 1 0 0", "P2 1 1 65536 0")) fails :bad_header
  expect decode(each("1 2\n3 256", "1 2\n3 -1", "1 2\n3 x")) fails :bad_value(1, 1, 255)
  expect decode(each("P2 1 1 9 10", "P5 1 1 9 a")) fails :bad_value(0, 0, 9)
  expect decode("1 2\n3") fails :uneven_row(1, 1, 2)
  expect decode(each("P2 1 1 9 1 2", "P5 1 1 255 ab")) fails :extra_data
  expect decode(each("P2 2 1 9 1", "P5 2 1 255 a", "P5 1 1 255")) fails :cut_short
  expect decode("{each("P2", "P5")} 99999999999999 99999999999999 255 1") fails :cut_short
}

test "no damage causes a panic" (position: u8, new_byte: u8?) {
  var file = copy each("1 2\n3 4\n", "P2 2 1 #c\n9 1 2", "P5 2 1 999\n\t\t\t\t").bytes
  at = Int(position) % file.size
  if new_byte is some(byte) { file[at] = byte } else { file.truncate(at) }
  _ = decode(file) catch problem { expect not problem.message().is_empty() }
}
