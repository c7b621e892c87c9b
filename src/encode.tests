import ./decode { decode }

test "the maximum is 255 just if that holds every gray" {
  expect encode(decode("0 10 32\n35 13 255\n"))
    == concat(["P5\n3 2\n255\n", [0, 10, 32, 35, 13, 255]])
  expect encode(decode("P2 2 1 15 1 15\n")) == concat(["P5\n2 1\n255\n", [17, 255]])
  expect encode(decode("P2 1 2 65535 257 514\n")) == concat(["P5\n1 2\n255\n", [1, 2]])
  expect encode(decode("P2 1 2 65535 257 515\n")) == concat(["P5\n1 2\n65535\n", [1, 1, 2, 3]])
  expect encode(decode("P2 2 1 100 0 50\n")) == concat(["P5\n2 1\n65535\n", [0, 0, 127, 255]])
}

test "any grays read back exactly" (grays: [u16; 6]) {
  grid = Grid { rows: grays.chunks(each(1, 2, 3, 6)).map(row => copy row) }
  expect decode(encode(grid)) == grid
}

test "each of the 256 levels reads back, even if its byte looks like part of the header" {
  for value in 0..=255 {
    grid = decode("{value} {value}\n")
    expect encode(grid).starts_with("P5\n2 1\n255\n") and decode(encode(grid)) == grid
  }
}
