import ./drawing { artwork, fitting, flat }

fn chains_of(slices: [[Row]]) -> List<Chain> { gather(slices).chains() }

test "artwork links slices, and blank space doesn't" {
  art = flat(255, 6) + artwork(1, 30) + flat(0, 6)
  expect chains_of([art[26..], flat(0, 9), art[..16], flat(255, 9), art[16..26]])
    == [[1], [2, 4, 0], [3]]
}

test "a match needs a clear lead over its rivals, above and below" {
  expect fitting(3, [(2, 0, 80), (2, 1, 65)]).chains() == [[1], [2, 0]]
  expect fitting(3, [(2, 0, 80), (2, 1, 66)]).chains() == [[0], [1], [2]]
  expect fitting(3, [(2, 0, 80), (1, 0, 66)]).chains() == [[0], [1], [2]]
}

test "the upload settles a tie, and where a loop begins" {
  expect fitting(3, [(0, 1, 75), (0, 2, 80)]).chains() == [[0, 1], [2]]
  expect fitting(3, [(0, 1, 70), (1, 2, 80), (2, 0, 90)]).chains() == [[0, 1, 2]]
}

test "a loop is opened at its weakest join, if that's unconvincing" {
  expect fitting(3, [(0, 1, 29), (1, 2, 80), (2, 0, 90)]).chains() == [[1, 2, 0]]
  expect fitting(3, [(0, 1, 29), (1, 2, 28), (2, 0, 90)]).chains() == [[2, 0, 1]]
  expect fitting(3, [(0, 1, 30), (1, 2, 80), (2, 0, 90)]).chains() == [[0, 1, 2]]
}

test "a weak fit keeps a join together, but doesn't make a new one" {
  expect fitting(3, [(0, 1, 5), (2, 0, 29)]).chains() == [[0, 1], [2]]
  expect fitting(3, [(0, 1, 5), (2, 0, 30)]).chains() == [[2, 0, 1]]
}
