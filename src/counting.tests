import random

test "every name is counted, and equal names keep their order" {
  expect counting_order([]) == []
  expect counting_order(["b/1", "a/10.png", "a/2", ".3"]) == [3, 2, 1, 0]
  expect counting_order(["1", "a", "01", "1", "A", "01"]) == [2, 5, 0, 3, 4, 1]
}

test "text sorts by the alphabet, and a name comes before a longer one that begins with it" {
  names: List<Text> = ["p", "p-1", "p1", "p1.2", "p1.10", "p1a", "P1B", "p1c", "p2", "pa"]
  expect counting_order(names.reversed()) == [9, 8, 7, 6, 5, 4, 3, 2, 1, 0]
}

// These are in counting order.
const stems: List<Text> = [
  "2", "2 (2)", "2-2", "2.5", "2.10", "2.psd", "2b", "10", "e", "ep", "ep (2)", "ep.png/1", "ep/1",
  "ep/1!", "ep/1.", "ep/1.jp", "ep/1.txt2",
]

test "no endings, in any case, change the order of different names" (seed: u16) {
  var rng = random.new(seed), names = copy stems
  endings = [".pgm", ".txt", ".png", ".jpg", ".jpeg", ".PGM", ".Txt", ".pNg", ".JPG", ".JPEG"]
  for edit name in names {
    for _ in 0..rng.below(4) { name += endings[rng.below(endings.size)] }
  }

  var upload = copy names
  rng.shuffle(edit upload)
  expect counting_order(upload).map(at => upload[at]) == names
}

test "ties go by the endings, and only then by case and leading zeros" {
  names: List<Text> = ["p1", "p1.pgm", "p01.png.txt", "P1.txt", "p01.txt", "p1.TXT", "p1.txt"]
  expect counting_order(names.reversed()) == [6, 5, 4, 3, 2, 1, 0]
}
