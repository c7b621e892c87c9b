// Puts names in counting order, in which 2 comes before 10.
part proofs/counting

import ./endings { stem_of, without_endings }

// A name without its case or its endings, cut into numbers and the text between them.
spec fn runs_of(name: Str) -> [List<u8>] {
  stem_of(name.lower_ascii().bytes).chunks_by(byte => byte.is_digit())
}

spec fn is_number(run: [u8]) -> Bool {
  every byte in run { '0' <= byte <= '9' }
}

// The first difference between two names is that `a` has a lower number, or that it ends first.
spec fn counts_before(a: [List<u8>], b: [List<u8>]) -> Bool {
  if a.size == 0 or b.size == 0 { return b.size > 0 }
  if not (is_number(a[0]) and is_number(b[0])) {
    return a[0] == b[0] and counts_before(a[1..], b[1..])
  }

  (own, other) = (value_of_digits(a[0], 10), value_of_digits(b[0], 10))
  own < other or (own == other and counts_before(a[1..], b[1..]))
}

// The positions of the names, once they're sorted.
pub fn counting_order(names: [Text]) -> List<Size> {
  claim result.size == names.size
  claim every at in 0..names.size { result.count(each => each == at) == 1 }

  // Numbers sort by value, so that 2.pgm comes before 10.pgm. It comes before 2.5.pgm too.
  claim every later in 0..result.size {
    every earlier in 0..later {
      not counts_before(runs_of(names[result[later]]), runs_of(names[result[earlier]]))
    }
  }

  // Equal names keep their order.
  claim every later in 0..result.size {
    every earlier in 0..later {
      if names[result[earlier]] == names[result[later]] { result[earlier] < result[later] }
    }
  }

  longest = names.map(name => name.size).max() else return []
  keys = names.map(name => padded(without_endings(name.lower_ascii()), longest))
  prove every a in 0..names.size {
    every b in 0..names.size {
      if counts_before(runs_of(names[a]), runs_of(names[b])) { keys[a].less(keys[b]) }
    }
  } by {
    earlier_name_has_lower_key(runs_of(names[a]), runs_of(names[b]), longest)
  }

  // The endings only break ties, and then so do case and leading zeros.
  whole_keys = names.map(name => padded(name.lower_ascii(), longest))
  positions: List<Size> = List.filled_by(names.size, at => at)
  positions.sorted_by(at => (keys[at][..], whole_keys[at][..], names[at][..]))
}

// Pads each run of digits with zeros.
fn padded(name: Str, digits: Size) -> List<u8> {
  claim result == padded_runs(name.bytes.chunks_by(byte => byte.is_digit()), digits)

  var key = List<u8>()
  for run in name.bytes.chunks_by(byte => byte.is_digit()) {
    if run[0].is_digit() { key.grow_by(digits - run.size, '0') }
    key.extend(run)
  }

  key
}
