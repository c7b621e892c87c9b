// Picks the slices out of a folder's listing, and puts names in counting order.
part proofs/file_names

pub fn slice_names(names: [Text]) -> List<Text> {
  slices = names.filter(name => is_slice(name))
  counting_order(slices).map(at => slices[at])
}

// A name without its case, cut into numbers and the text between them.
spec fn runs_of(name: Str) -> [List<u8>] {
  name.lower_ascii().bytes.chunks_by(byte => byte.is_digit())
}

spec fn is_number(run: [u8]) -> Bool {
  every byte in run { '0' <= byte <= '9' }
}

// The first difference between two names is in the value of a number, and `a` has the lower one.
spec fn has_lower_number(a: [List<u8>], b: [List<u8>]) -> Bool {
  if a.size == 0 or b.size == 0 { return false }
  if not (is_number(a[0]) and is_number(b[0])) {
    return a[0] == b[0] and has_lower_number(a[1..], b[1..])
  }

  (own, other) = (value_of_digits(a[0], 10), value_of_digits(b[0], 10))
  own < other or (own == other and has_lower_number(a[1..], b[1..]))
}

// The positions of the names, once they're sorted.
pub fn counting_order(names: [Text]) -> List<Size> {
  claim result.size == names.size
  claim every at in 0..names.size { result.count(each => each == at) == 1 }

  // Numbers sort by value, so that 2.pgm comes before 10.pgm.
  claim every later in 0..result.size {
    every earlier in 0..later {
      not has_lower_number(runs_of(names[result[later]]), runs_of(names[result[earlier]]))
    }
  }

  // Equal names keep their order.
  claim every later in 0..result.size {
    every earlier in 0..later {
      if names[result[earlier]] == names[result[later]] { result[earlier] < result[later] }
    }
  }

  longest = names.map(name => name.size).max() else return []
  keys = names.map(name => padded(name.lower_ascii(), longest))
  prove every a in 0..names.size {
    every b in 0..names.size {
      if has_lower_number(runs_of(names[a]), runs_of(names[b])) { keys[a].less(keys[b]) }
    }
  } by {
    lower_number_has_lower_key(runs_of(names[a]), runs_of(names[b]), longest)
  }

  positions: List<Size> = List.filled_by(names.size, at => at)
  positions.sorted_by(at => (keys[at][..], names[at][..]))
}

// Archives from a Mac have a hidden file, such as ._01.pgm, beside each real one.
fn is_slice(name: Str) -> Bool {
  lower = name.lower_ascii()
  not lower.starts_with(".") and (lower.ends_with(".pgm") or lower.ends_with(".txt"))
}

// Pads each run of digits with zeros.
fn padded(name: Str, digits: Size) -> List<u8> {
  claim result == padded_runs(name.bytes.chunks_by(byte => byte.is_digit()), digits)

  var key = List<u8>()
  for run in name.bytes.chunks_by(byte => byte.is_digit()) {
    if run[0].is_digit() { key.grow_by(digits - run.size, '0') }
    key.extend(run)
  }

  key
}

test "slices are listed in counting order, without other files" {
  names: List<Text> = ["e2-10.pgm", "E2-9.PGM", "._1.pgm", "e10-1.txt", "cover.png", "e2-001.pgm"]
  expect slice_names(names).join(" ") == "e2-001.pgm E2-9.PGM e2-10.pgm e10-1.txt"
}

test "every name is counted, and equal names keep their order" {
  expect counting_order([]) == []
  expect counting_order(["b/1", "a/10.png", "a/2", ".3"]) == [3, 2, 1, 0]
  expect counting_order(["1", "a", "01", "1", "A", "01"]) == [2, 5, 0, 3, 4, 1]
}

test "text sorts by the alphabet, and a name comes before a longer one that begins with it" {
  names: List<Text> = ["p", "p-1", "p1", "p1.2", "p1.10", "p1a", "P1B", "p1c", "p2", "pa"]
  expect counting_order(names.reversed()) == [9, 8, 7, 6, 5, 4, 3, 2, 1, 0]
}
