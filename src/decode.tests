test "each format gives the same grid" {
  expected = Grid { rows: [[0, 2570], [8224, white]] }
  expect decode("0 10\n32 255\n") == expected
  expect decode("\u{feff}# a comment\r\n 0\t10 # another\r\n\r\n32 255") == expected
  expect decode("P2\n# a comment\n2 2\n255\n0 10 32\n255\n") == expected
  expect decode(concat(["P5 2 2 255\n", [0, 10, 32, 255]])) == expected
  expect decode(concat(["P5 2 2 255# a comment\n", [0, 10, 32, 255]])) == expected
  expect decode(concat(["P5 2 2 65535\n", [0, 0, 10, 10, 32, 32, 255, 255]])) == expected
}

test "a row of text may end in a lone carriage return" {
  expect decode("0 10\r32 255\r") == decode("0 10\n32 255\n")
}

test "raw pixels may look like white space or a comment" {
  expect decode("P5 3 1 255\n\n #") == decode("10 32 35")
}

test "different values stay different" (max_value: MaxValue, number: u16) {
  value = Int(number) % max_value
  expect to_gray(value, max_value, 0, 0) < to_gray(value + 1, max_value, 0, 0)
}

test "a damaged file is refused" {
  expect decode(each("", " \n# nothing", "P2 0 1 255")) fails :no_pixels
  expect decode(each("P6 1 1 255\nabc", "hello")) fails :unknown_format
  expect decode([0x89, 'P', 'N', 'G']) fails :unknown_format
  expect decode(each("P2 1", "P2 -1 1 9", "P2 1 1 0 0", "P2 1 1 65536 0")) fails :bad_header
  expect decode(each("1 2\n3 256", "1 2\n3 -1", "1 2\n3 x")) fails :bad_value(1, 1, 255)
  expect decode(each("P2 1 1 9 10", "P5 1 1 9 a")) fails :bad_value(0, 0, 9)
  expect decode("1 2\n3") fails :uneven_row(1, 1, 2)
  expect decode(each("P2 1 1 9 1 2", "P5 1 1 255 ab")) fails :extra_data
  expect decode(each("P2 2 1 9 1", "P5 2 1 255 a", "P5 1 1 255")) fails :cut_short
  expect decode("{each("P2", "P5")} 99999999999999 99999999999999 255 1") fails :cut_short
}

test "a PGM picture is refused wherever it's cut, unless no pixel is lost" (
  numbers: [u16; 4],
  max_value: MaxValue,
) {
  values = numbers.map(number => u16(Int(number) % (max_value + 1)))
  var raster = List<u8>()
  for value in values {
    if max_value > 255 { raster.put_be16(value) } else { raster.push(u8(value)) }
  }

  digits = each(1, 5)
  plain = values.map(value => Int(value).zero_pad(digits)).join(" ")
  file = each(concat(["P2 2 2 {max_value}\n{plain}\n"]), concat(["P5 2 2 {max_value}\n", raster]))
  whole = decode(file)
  for size in 0..file.size {
    grid = decode(file[..size]) catch _ { continue }
    expect grid == whole
  }
}

test "text that's cut never gives a wrong pixel, or part of a later row" (values: [[u8; 2]; 3]) {
  line_end = each("\n", "\r\n", "\r")
  file = values.map(row => "{row[0]} {row[1]}{line_end}").join("")
  whole = decode(file).rows
  expect whole == values.map(row => row.map(value => u16(value) * 257))
  for size in 0..file.size {
    rows = (decode(file[..size]) catch _ { continue }).rows
    expect rows == whole[..rows.size] or rows == [whole[0][..1]]
  }
}

test "a last number needs something after it, if it could have had another digit" {
  expect decode(each("1 2\n3 1", "1 2\n3 25", "P2 1 1 255 25", "P2 1 1 250 25")) fails :open_number
  expect decode("1 2\n3 25{each("\n", "\r", " ", "#", "\n# 1")}") succeeds
  expect decode(each("1 2\n3 0", "1 2\n3 26", "P2 1 1 255 26", "P2 1 1 249 25")) succeeds
}

test "no damage causes a panic" (position: u8, new_byte: u8?) {
  var file = copy each("1 2\n3 4\n", "P2 2 1 #c\n9 1 2", "P5 2 1 999\n\t\t\t\t").bytes
  at = Int(position) % file.size
  if new_byte is some(byte) { file[at] = byte } else { file.truncate(at) }
  _ = decode(file) catch problem { expect not problem.message().is_empty() }
}
