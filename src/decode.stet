// Reads a slice from a PGM picture (P2 or P5), or from text with a row of numbers on each line.
import ./grid { Gray, Grid, Row, white }

pub type Problem =
  | unknown_format
  | no_pixels
  | bad_header
  | bad_value(row: Int, column: Int, max_value: Int)
  | uneven_row(row: Int, size: Int, width: Int)
  | cut_short
  | open_number
  | extra_data

pub fn Problem.message(self) -> Text {
  match self {
    :unknown_format => "not a PGM picture or a grid of numbers, so convert it to PGM first"
    :no_pixels => "there are no pixels"
    :bad_header => "a PGM header needs a width, a height and a largest value from 1 to 65535"
    :bad_value(row, column, max_value) =>
      "row {row}, column {column} isn't a whole number from 0 to {max_value}"
    :uneven_row(row, size, width) =>
      "row {row} has {size.with_noun("value", "values")}, but row 0 has {width}"
    :cut_short => "the file ends before its last pixel"
    :open_number => "the last number may be cut short, so add a line break if the file is whole"
    :extra_data => "the file goes on after its last pixel"
  }
}

// The value that stands for white in a file.
type MaxValue = Int where 1 <= it <= white
type Length = Int where 1 <= it
type Header { width: Length, height: Length, max_value: MaxValue }

const text_max_value = 255
const line_breaks = ascii_set("\r\n")

pub fn decode(file: [u8]) -> Grid {
  var words = Words { rest: file }
  magic = words.next() else fail Problem.no_pixels
  if magic == "P2".bytes { return plain_pgm(read_header(edit words), edit words) }
  if magic == "P5".bytes { return raw_pgm(read_header(edit words), words.raster()) }

  text_grid(file.utf8() else fail Problem.unknown_format)
}

// Splits bytes at white space, and leaves out comments, which run from # to the end of the line.
type Words { rest: [u8] }

fn Words.next(edit self) -> [u8]? {
  while @rest.first() is some(byte) and ends_word(byte) {
    if byte == '#' { @skip_comment() } else { @rest = @rest[1..] }
  }

  if @rest.is_empty() { return none }
  word = @rest[..@rest.find_where(ends_word) else @rest.size]
  @rest = @rest[word.size..]
  word
}

fn ends_word(byte: u8) -> Bool { byte is ' ' | '\t'..='\r' | '#' }

fn Words.skip_comment(edit self) {
  @rest = @rest[(@rest.find_where(byte => byte is '\n' | '\r') else @rest.size)..]
}

// Exactly one byte of white space follows a P5 header. Any more would be pixels.
fn Words.raster(edit self) -> [u8] {
  if @rest.starts_with("#") { @skip_comment() }
  if @rest.is_empty() { fail Problem.cut_short }
  @rest[1..]
}

fn read_header(edit words: Words) -> Header {
  width = Length.of(header_number(edit words)) else fail Problem.no_pixels
  height = Length.of(header_number(edit words)) else fail Problem.no_pixels
  max_value = MaxValue.of(header_number(edit words)) else fail Problem.bad_header
  Header { width, height, max_value }
}

fn header_number(edit words: Words) -> Size {
  word = words.next() else fail Problem.bad_header
  Size.of(word.to_int() else fail Problem.bad_header) else fail Problem.bad_header
}

fn to_gray(number: Int?, max_value: MaxValue, row: Int, column: Int) -> Gray {
  if number is some(value) and 0 <= value <= max_value { return u16(value * white / max_value) }
  fail Problem.bad_value(row, column, max_value)
}

// Whether a word could be the start of a longer value. If the file ends there, it may have been
// cut.
fn could_go_on(word: [u8], max_value: MaxValue) -> Bool {
  word.to_int() is some(value) and value <= max_value / 10
}

fn plain_pgm(header: Header, edit words: Words) -> Grid {
  claim if succeeds {
    result.height() == header.height and result.width() == header.width
  }

  var rows = List<Row>(), is_open = false
  for y in 0..header.height {
    var row = List<Gray>()
    for x in 0..header.width {
      word = words.next() else fail Problem.cut_short
      row.push(to_gray(word.to_int(), header.max_value, y, x))
      is_open = words.rest.is_empty() and could_go_on(word, header.max_value)
    }

    rows.push(row)
  }

  if is_open { fail Problem.open_number }
  if words.next() is not none { fail Problem.extra_data }
  Grid { rows }
}

fn raw_pgm(header: Header, raster: [u8]) -> Grid {
  // The file has exactly the pixels that its header promises.
  claim if succeeds {
    result.height() == header.height
      and result.width() == header.width
      and raster.size == header.width * header.height * if header.max_value < 256 { 1 } else { 2 }
  }

  pixel_size = if header.max_value > 255 { 2 } else { 1 }

  // Dividing can't overflow, whatever size the header gives.
  if raster.size / pixel_size / header.width < header.height { fail Problem.cut_short }
  row_size = header.width * pixel_size
  if raster.size > row_size * header.height { fail Problem.extra_data }

  var rows = List<Row>()
  for y in 0..header.height {
    bytes = raster[y * row_size..(y + 1) * row_size]
    var row = List.filled(header.width, u16(0))
    for x in 0..header.width {
      value = if pixel_size == 1 { Int(bytes[x]) } else { Int(bytes.load_be16(2 * x)) }
      row[x] = to_gray(value, header.max_value, y, x)
    }

    rows.push(row)
  }

  Grid { rows }
}

fn text_grid(text: Str) -> Grid {
  var rows = List<Row>(), is_open = false
  for line in text.trim_prefix("\u{feff}").split_in(line_breaks) {
    var words = Words { rest: line.bytes }, row = List<Gray>()
    is_open = false
    while words.next() is some(word) {
      if rows.is_empty() and row.is_empty() and word.to_float() is none {
        fail Problem.unknown_format
      }

      row.push(to_gray(word.to_int(), text_max_value, rows.size, row.size))

      // Whole text often lacks its last line break, so a lone 0 is taken for black.
      is_open = words.rest.is_empty() and word != "0".bytes and could_go_on(word, text_max_value)
    }

    if row.is_empty() { continue }
    if rows.first() is some(first) and first.size != row.size {
      fail Problem.uneven_row(rows.size, row.size, first.size)
    }

    rows.push(row)
  }

  if rows.is_empty() { fail Problem.no_pixels }
  if is_open { fail Problem.open_number }
  Grid { rows }
}
