// Each letter stands for a row.
fn lettered(letters: Str) -> List<Row> { letters.bytes.map(letter => [u16(letter)]) }

test "the longest overlap is the one that's counted" {
  expect identical_rows(lettered("xabab"), lettered("ababy")) == 4
  expect identical_rows(lettered("aabaa"), lettered("aaaba")) == 2
  expect identical_rows(lettered("abc"), lettered("abc")) == 3
  expect identical_rows(lettered(each("abc", "")), lettered(each("def", ""))) == 0
}
