import random

// These are in counting order.
const stems: List<Text> = [
  "2", "2 (2)", "2-2", "2.5", "2.10", "2.psd", "2b", "10", "e", "ep", "ep (2)", "ep.png/1", "ep/1",
  "ep/1!", "ep/1.", "ep/1.jp", "ep/1.txt2",
]

test "no endings, in any case, change the order of different names" (seed: u16) {
  var rng = random.new(seed), names = copy stems
  endings = [".pgm", ".txt", ".png", ".jpg", ".jpeg", ".PGM", ".Txt", ".pNg", ".JPG", ".JPEG"]
  for edit name in names {
    for _ in 0..rng.below(4) { name += endings[rng.below(endings.size)] }
  }

  var upload = copy names
  rng.shuffle(edit upload)
  expect counting_order(upload).map(at => upload[at]) == names
}
