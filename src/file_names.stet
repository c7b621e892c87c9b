// Picks the slices out of a folder's listing.

// Numbers sort by value, so that 2.pgm comes before 10.pgm.
pub fn slice_names(names: [Text]) -> List<Text> {
  longest = names.map(name => name.size).max() else return []
  names
    .filter(name => is_slice(name))
    .sorted_by(name => (padded(name.lower_ascii(), longest), name))
}

// Archives from a Mac have a hidden file, such as ._01.pgm, beside each real one.
fn is_slice(name: Str) -> Bool {
  lower = name.lower_ascii()
  not lower.starts_with(".") and (lower.ends_with(".pgm") or lower.ends_with(".txt"))
}

// Pads each run of digits with zeros.
fn padded(name: Str, digits: Size) -> List<u8> {
  var key = List<u8>()
  for run in name.bytes.chunks_by(byte => byte.is_digit()) {
    if run[0].is_digit() { key.grow_by(digits - run.size, '0') }
    key.extend(run)
  }

  key
}

test "slices are listed in counting order, without other files" {
  names: List<Text> = ["e2-10.pgm", "E2-9.PGM", "._1.pgm", "e10-1.txt", "cover.png", "e2-001.pgm"]
  expect slice_names(names).join(" ") == "e2-001.pgm E2-9.PGM e2-10.pgm e10-1.txt"
}
