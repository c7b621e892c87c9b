// Picks the slices out of a folder's listing, and puts names in counting order.

pub fn slice_names(names: [Text]) -> List<Text> {
  slices = names.filter(name => is_slice(name))
  counting_order(slices).map(at => slices[at])
}

// The positions of the names, once they're sorted. Numbers sort by value, so that 2.pgm comes
// before 10.pgm. Equal names keep their order.
pub fn counting_order(names: [Text]) -> List<Size> {
  longest = names.map(name => name.size).max() else return []
  keys = names.map(name => padded(name.lower_ascii(), longest))
  positions: List<Size> = List.filled_by(names.size, at => at)
  positions.sorted_by(at => (keys[at][..], names[at][..]))
}

// Archives from a Mac have a hidden file, such as ._01.pgm, beside each real one.
fn is_slice(name: Str) -> Bool {
  lower = name.lower_ascii()
  not lower.starts_with(".") and (lower.ends_with(".pgm") or lower.ends_with(".txt"))
}

// Pads each run of digits with zeros.
fn padded(name: Str, digits: Size) -> List<u8> {
  var key = List<u8>()
  for run in name.bytes.chunks_by(byte => byte.is_digit()) {
    if run[0].is_digit() { key.grow_by(digits - run.size, '0') }
    key.extend(run)
  }

  key
}

test "slices are listed in counting order, without other files" {
  names: List<Text> = ["e2-10.pgm", "E2-9.PGM", "._1.pgm", "e10-1.txt", "cover.png", "e2-001.pgm"]
  expect slice_names(names).join(" ") == "e2-001.pgm E2-9.PGM e2-10.pgm e10-1.txt"
}

test "every name is counted, and equal names keep their order" {
  expect counting_order([]) == []
  expect counting_order(["b/1", "a/10.png", "a/2", ".3"]) == [3, 2, 1, 0]
  expect counting_order(["1", "a", "01", "1", "A", "01"]) == [2, 5, 0, 3, 4, 1]
}
