// Picks the slices out of a folder's listing, and puts names in counting order.
part proofs/file_names

import unicode

const slice_endings: List<Text> = [".pgm", ".txt"]
const picture_endings: List<Text> = [".png", ".jpg", ".jpeg"]

pub fn slice_names(names: [Text]) -> List<Text> { visible_names(names, slice_endings) }

// The pictures that are numbered like some slice but have no slice of their own, in counting order.
pub fn unconverted_names(names: [Text]) -> List<Text> {
  slices = slice_names(names).map(name => page_of(name))
  converted = Set.of(slices)
  series = Set.of(slices.map(page => page.series))
  visible_names(names, picture_endings).filter(name => {
    page = page_of(name)
    series.has(page.series) and not converted.has(page)
  })
}

// A name without its case or its endings. The series has a 0 in place of each number, and the
// numbers have no leading zeros.
data Page { series: List<u8> = [], numbers: List<List<u8>> = [] }

fn page_of(name: Str) -> Page {
  folded = unicode.fold_simple(name)
  var page = Page {}
  for run in without_endings(folded).bytes.chunks_by(byte => byte.is_digit()) {
    if run[0].is_digit() {
      page.series.push('0')
      page.numbers.push(run[run.skip(0, "0")..])
    } else {
      page.series.extend(run)
    }
  }

  page
}

fn without_endings(name: Str) -> Str {
  claim result.bytes == stem_of(name.bytes)

  endings = slice_endings + picture_endings
  var stem = name
  while endings.first_where(each => stem.ends_with(each)) is some(ending) {
    invariant stem_of(stem.bytes) == stem_of(name.bytes)

    stem = stem.trim_suffix(ending)
  }

  stem
}

// A name in lower case, without all of its final endings.
spec fn stem_of(name: [u8]) -> [u8] {
  decreases name.size
  claim result.size <= name.size

  if name.ends_with(".jpeg") { return stem_of(name[..name.size - 5]) }
  is_slice = name.ends_with(".pgm") or name.ends_with(".txt")
  is_picture = name.ends_with(".png") or name.ends_with(".jpg")
  if is_slice or is_picture { stem_of(name[..name.size - 4]) } else { name }
}

// A name without its case or its endings, cut into numbers and the text between them.
spec fn runs_of(name: Str) -> [List<u8>] {
  stem_of(name.lower_ascii().bytes).chunks_by(byte => byte.is_digit())
}

spec fn is_number(run: [u8]) -> Bool {
  every byte in run { '0' <= byte <= '9' }
}

// The first difference between two names is that `a` has a lower number, or that it ends first.
spec fn counts_before(a: [List<u8>], b: [List<u8>]) -> Bool {
  if a.size == 0 or b.size == 0 { return b.size > 0 }
  if not (is_number(a[0]) and is_number(b[0])) {
    return a[0] == b[0] and counts_before(a[1..], b[1..])
  }

  (own, other) = (value_of_digits(a[0], 10), value_of_digits(b[0], 10))
  own < other or (own == other and counts_before(a[1..], b[1..]))
}

// The positions of the names, once they're sorted.
pub fn counting_order(names: [Text]) -> List<Size> {
  claim result.size == names.size
  claim every at in 0..names.size { result.count(each => each == at) == 1 }

  // Numbers sort by value, so that 2.pgm comes before 10.pgm. It comes before 2.5.pgm too.
  claim every later in 0..result.size {
    every earlier in 0..later {
      not counts_before(runs_of(names[result[later]]), runs_of(names[result[earlier]]))
    }
  }

  // Equal names keep their order.
  claim every later in 0..result.size {
    every earlier in 0..later {
      if names[result[earlier]] == names[result[later]] { result[earlier] < result[later] }
    }
  }

  longest = names.map(name => name.size).max() else return []
  keys = names.map(name => padded(without_endings(name.lower_ascii()), longest))
  prove every a in 0..names.size {
    every b in 0..names.size {
      if counts_before(runs_of(names[a]), runs_of(names[b])) { keys[a].less(keys[b]) }
    }
  } by {
    earlier_name_has_lower_key(runs_of(names[a]), runs_of(names[b]), longest)
  }

  // The endings only break ties, and then so do case and leading zeros.
  whole_keys = names.map(name => padded(name.lower_ascii(), longest))
  positions: List<Size> = List.filled_by(names.size, at => at)
  positions.sorted_by(at => (keys[at][..], whole_keys[at][..], names[at][..]))
}

// The names with one of these endings, in counting order. Hidden ones are left out, since archives
// from a Mac have a file such as ._01.pgm beside each real one.
fn visible_names(names: [Text], endings: [Text]) -> List<Text> {
  chosen = names.filter(name => {
    lower = name.lower_ascii()
    not lower.starts_with(".") and endings.any(ending => lower.ends_with(ending))
  })

  counting_order(chosen).map(at => chosen[at])
}

// Pads each run of digits with zeros.
fn padded(name: Str, digits: Size) -> List<u8> {
  claim result == padded_runs(name.bytes.chunks_by(byte => byte.is_digit()), digits)

  var key = List<u8>()
  for run in name.bytes.chunks_by(byte => byte.is_digit()) {
    if run[0].is_digit() { key.grow_by(digits - run.size, '0') }
    key.extend(run)
  }

  key
}

test "slices are listed in counting order, without other files" {
  names: List<Text> = ["e2-10.pgm", "E2-9.PGM", "._1.pgm", "e10-1.txt", "cover.png", "e2-001.pgm"]
  expect slice_names(names).join(" ") == "e2-001.pgm E2-9.PGM e2-10.pgm e10-1.txt"
}

test "a picture is unconverted only if a slice's name differs just in the values of its numbers" {
  expect unconverted_names(["e1-12.pgm", "e11-2.png", "e2-12.png"]) == ["e2-12.png", "e11-2.png"]
  for other in ["p.png", "p2a.png", "p1.5.png", "p2.psd.png", "p2.png.bak", "p.png2.png", "2.png"] {
    expect unconverted_names(["p0.pgm", "p1.pgm", other]) == []
  }
}

test "only a slice counts as a picture's conversion, or as one of its series" {
  expect unconverted_names(["1.pgm", "2.png", "2.jpg", "._2.pgm", "2"]) == ["2.jpg", "2.png"]
  expect unconverted_names(["a.pgm", "1", "2.png", "3.png"]) == []
}

test "every name is counted, and equal names keep their order" {
  expect counting_order([]) == []
  expect counting_order(["b/1", "a/10.png", "a/2", ".3"]) == [3, 2, 1, 0]
  expect counting_order(["1", "a", "01", "1", "A", "01"]) == [2, 5, 0, 3, 4, 1]
}

test "text sorts by the alphabet, and a name comes before a longer one that begins with it" {
  names: List<Text> = ["p", "p-1", "p1", "p1.2", "p1.10", "p1a", "P1B", "p1c", "p2", "pa"]
  expect counting_order(names.reversed()) == [9, 8, 7, 6, 5, 4, 3, 2, 1, 0]
}
