// These tests run the real main on a simulated machine.
import random
import server/scenarios { run_command, write_file }
import ./command/harness { expect_output, expect_refusal, with_tool, write_slice }
import ./drawing { artwork, dotted, flat, hatched, slid, striped_panel, width }
import ./grid { Row, white }
import ./rows { level }

test "a slice that can't be read is refused" with scenarios {
  with_tool(() => {
    write_file("short", "P2 2 2 255 1 2 3")
    expect_refusal("short", "short: the file ends before its last pixel")
    write_file("whole", "1 2\n3 255\n")
    write_file("cut", "1 2\n3 25")
    expect_refusal(
      "whole cut",
      "cut: the last number may be cut short, so add a line break if the file is whole",
    )
    expect_refusal("absent", "absent: no such file or folder")
    expect run_command("").exit_code == 2
  })
}

test "text is read whatever its name, and needn't end in a line break" with scenarios {
  with_tool(() => {
    write_file("ep/1.pgm", "1 2\n3 255")
    expect_output("ep", 0, "1 slice, 2 px tall. No suspect joins.")
  })
}

// Checks the slices, as files named a, b, c and so on.
fn expect_report(slices: [List<Row>], exit_code: u8, expected: Str) {
  names = List.filled_by(slices.size, at => "{Char('a' + u8(at))}")
  expect_named_report(names.join(" "), slices, exit_code, expected)
}

// `names` is the command line, with a word for each slice.
fn expect_named_report(names: Str, slices: [List<Row>], exit_code: u8, expected: Str) {
  with_tool(() => {
    for at, name in names.words().list() { write_slice(name, slices[at]) }
    expect_output(names, exit_code, expected)
  })
}

test "a sound episode passes, and its blank joins are named" with scenarios {
  art = artwork(1, 30)
  expect_report([art[..10], art[10..] + flat(255, 6), flat(255, 6), artwork(2, 8)], 0, """
    4 slices, 50 px tall. No suspect joins.
    Not judged, at blank space: joins 2, 3.
    """)
}

test "one slice has no joins" with scenarios {
  expect_report([artwork(1, 1)], 0, "1 slice, 1 px tall. No suspect joins.")
}

test "a missing strip and a change of width are reported" with scenarios {
  art = artwork(1, 40)
  expect_report([art[..7], art[7..12], art[30..], [[0, 0]]], 1, """
    4 slices, 23 px tall. 2 suspect joins.

    Join 2 at y=12, between b and c
      break: at x=0-95, so a strip may be missing or out of order
        the rows differ by 60.2 gray levels on average, against 4.0 nearby

    Join 3 at y=22, between c and d
      width: 96 px above, but 2 px below
    """)
}

test "an overlap is reported with its exact size" with scenarios {
  art = artwork(1, 40)
  expect_report([art[..15], art[8..25], art[24..]], 1, """
    3 slices, 48 px tall. 2 suspect joins.

    Join 1 at y=15, between a and b
      overlap: 7 identical rows, at y=8-14 and again at y=15-21

    Join 2 at y=32, between b and c
      overlap: 1 identical row, at y=31 and again at y=32
    """)
}

test "a slice that's uploaded twice is found at any distance, unless it's blank" with scenarios {
  panel = flat(255, 5) + artwork(1, 10) + flat(255, 5)
  expect_report([panel, flat(255, 8), panel, flat(255, 8)], 1, """
    4 slices, 56 px tall. No suspect joins. Some slices are repeated.
    Not judged, at blank space: joins 1, 2, 3.

    Repeated slices
      c at y=28 is identical to a at y=0
    """)
}

test "a long patterned background isn't a repeated slice" with scenarios {
  page = hatched(120)
  expect_report([page[..30], page[30..60], page[60..90], page[90..]], 0, """
    4 slices, 120 px tall. No suspect joins.
    """)
}

test "a slice that has slid sideways is reported at both its joins" with scenarios {
  art = artwork(1, 30)
  expect_report([art[..10], slid(art[10..20], 3), art[20..]], 1, """
    3 slices, 30 px tall. 2 suspect joins.

    Join 1 at y=10, between a and b
      shift: the artwork below sits 3 px to the right

    Join 2 at y=20, between b and c
      shift: the artwork below sits 3 px to the left
    """)
}

test "a hairline is reported, and the overlap behind it" with scenarios {
  art = artwork(1, 20)
  expect_report([art[..10] + flat(0, 1), flat(0, 2) + art[7..]], 1, """
    2 slices, 26 px tall. 1 suspect join.

    Join 1 at y=11, between a and b
      hairline: 1 px at the bottom of a, at y=10
      hairline: 2 px at the top of b, at y=11-12
      overlap: 3 identical rows, at y=7-9 and again at y=13-15
    """)
}

test "a hairline of one row is suspect by itself" with scenarios {
  art = artwork(1, 20)
  expect_report([art[..10], flat(0, 1) + art[10..]], 1, """
    2 slices, 21 px tall. 1 suspect join.

    Join 1 at y=10, between a and b
      hairline: 1 px at the top of b, at y=10
    """)
}

test "a sound cut between the dots of a screentone is no hairline or overlap" with scenarios {
  page = artwork(1, 10) + dotted(8, 5, 64) + artwork(2, 10)
  expect_report([page[..42], page[42..]], 0, """
    2 slices, 84 px tall. No suspect joins.
    Not judged, at blank space: join 1.
    """)
}

test "a join between single rows is named as not judged" with scenarios {
  expect_report([artwork(1, 1), artwork(2, 1)], 0, """
    2 slices, 2 px tall. No suspect joins.
    Not judged, with too few rows nearby: join 1.
    """)
}

test "misplaced slices get moves and a likely order" with scenarios {
  art = flat(255, 6) + artwork(1, 48) + flat(255, 6)
  expect_report([art[24..36], art[36..48], art[48..], art[..12], art[12..24]], 1, """
    5 slices, 60 px tall. No suspect joins. Some slices fit better elsewhere.
    Not judged, at blank space: join 3.

    Suggested moves
      move d, e to the top

    Likely order (as uploaded, wherever the artwork doesn't say)
      d
      e
      a
      b
      c
    """)
}

test "swapped slices are found though their wrong join is an empty frame" with scenarios {
  frame: Row = List.filled_by(width, x => u16(if x is 20 | 75 { 0 } else { white }))
  panel = List.filled(6, frame) + artwork(1, 20) + List.filled(9, frame)
  expect_report([panel[16..], panel[..16]], 1, """
    2 slices, 35 px tall. No suspect joins. Some slices fit better elsewhere.

    Suggested moves
      move b to the top

    Likely order (as uploaded, wherever the artwork doesn't say)
      b
      a
    """)
}

test "a better fit is still named if it doesn't settle the order" with scenarios {
  art = artwork(1, 20)
  expect_report([art[..10], flat(255, 10), art[10..]], 1, """
    3 slices, 30 px tall. No suspect joins. Some slices fit better elsewhere.
    Not judged, at blank space: joins 1, 2.

    Better fits that don't settle an order
      c fits just after a
    """)
}

test "a logo at both ends of a sound episode doesn't put its ending first" with scenarios {
  (gutter, logo) = (flat(255, 8), artwork(9, 10))
  first = gutter + logo + gutter + artwork(1, 20) + gutter
  last = gutter + artwork(3, 20) + gutter + logo + gutter
  expect_report([first[..36], first[36..], gutter + artwork(2, 20) + gutter, last], 0, """
    4 slices, 144 px tall. No suspect joins.
    Not judged, at blank space: joins 2, 3.
    """)
}

test "a panel that's drawn twice doesn't get a sound episode rearranged" with scenarios {
  page = [1, 7, 2, 7, 3].flat_map(seed => flat(255, 10) + artwork(seed, 30))
  expect_report([page[..45], page[45..70], page[70..105], page[105..140], page[140..]], 0, """
    5 slices, 200 px tall. No suspect joins.
    Not judged, at blank space: join 1.
    """)
}

test "a folder's slices are taken in counting order" with scenarios {
  with_tool(() => {
    write_file("episode/cover.png", "")
    expect_refusal("episode", "episode: there are no .pgm or .txt slices")

    art = artwork(1, 20)
    write_slice("episode/9.txt", art[..10])
    write_slice("episode/10.txt", art[10..])
    expect_output("episode", 0, "2 slices, 20 px tall. No suspect joins.")

    write_file("episode/11.txt", "")
    expect_refusal("episode/", "episode/11.txt: there are no pixels")
  })
}

const opening = striped_panel(
  [68, 291, 32, 130, 60, 253, 230, 241, 333, 194, 107, 48],
  [7, 4, 7, 7, 4, 7, 6, 5, 4, 6, 4, 4],
  18,
)

const ending = striped_panel(
  [28, 46, 43, 184, 86, 342, 157, 128, 310, 108, 310, 18],
  [5, 7, 7, 6, 7, 6, 4, 4, 6, 7, 6, 7],
  12,
)

// Two panels, whose slices 1, 2, 3 and 10, 11 are in the order that a shell lists them.
fn sorted_as_text() -> List<List<Row>> {
  [opening[..11], ending[..11], ending[11..], opening[11..17], opening[17..]]
}

test "the ending isn't put first when the names' order fits as well" with scenarios {
  expect_named_report("1.txt 10.txt 11.txt 2.txt 3.txt", sorted_as_text(), 1, """
    5 slices, 50 px tall. No suspect joins. Some slices fit better elsewhere.
    Not judged, at blank space: joins 1, 3.

    Better fits that don't settle an order
      2.txt fits just after 1.txt

    The names' counting order fits about as well or better
      1.txt
      2.txt
      3.txt
      10.txt
      11.txt
    """)
}

test "names are counted inside a path, and suspect joins are still reported" with scenarios {
  first = striped_panel(
    [121, 303, 278, 66, 189, 309, 242, 320, 297, 33, 310, 6],
    [7, 6, 5, 5, 7, 7, 7, 5, 5, 5, 7, 4],
    36,
  )

  second = striped_panel(
    [120, 155, 52, 202, 245, 79, 46, 34, 10, 205, 281, 148],
    [4, 5, 6, 6, 5, 4, 6, 5, 4, 6, 6, 5],
    12,
  )

  third = striped_panel(
    [318, 130, 183, 353, 333, 271, 14, 238, 127, 332, 26, 80],
    [4, 6, 7, 5, 7, 4, 5, 4, 5, 7, 6, 5],
    12,
  )

  names = [1, 10, 11, 2, 20, 21, 3, 4, 5, 6].map(number => "ep7/p{number}.txt")
  slices: List<List<Row>> = [
    first[..11],
    second[..11],
    second[11..],
    first[11..17],
    third[..11],
    third[11..17],
    first[17..23],
    first[23..29],
    first[29..35],
    first[35..],
  ]

  expect_named_report(names.join(" "), slices, 1, """
    10 slices, 85 px tall. 1 suspect join. Some slices fit better elsewhere.
    Not judged, at blank space: joins 1, 3, 4.

    Join 6 at y=56, between ep7/p21.txt and ep7/p3.txt
      break: at x=0-11, so a strip may be missing or out of order
        the rows differ by 79.8 gray levels on average, against 5.8 nearby

    Better fits that don't settle an order
      ep7/p2.txt fits just after ep7/p1.txt
      ep7/p3.txt fits just after ep7/p2.txt

    The names' counting order fits about as well or better
      ep7/p1.txt
      ep7/p2.txt
      ep7/p3.txt
      ep7/p4.txt
      ep7/p5.txt
      ep7/p6.txt
      ep7/p10.txt
      ep7/p11.txt
      ep7/p20.txt
      ep7/p21.txt
    """)
}

test "the episode that a shell scrambles passes as a folder" with scenarios {
  with_tool(() => {
    slices = sorted_as_text()
    for at, number in [1, 10, 11, 2, 3] { write_slice("ep/{number}.txt", slices[at]) }
    expect_output("ep", 0, """
      5 slices, 50 px tall. No suspect joins.
      Not judged, at blank space: join 3.
      """)
  })
}

const unbroken = striped_panel(
  [293, 41, 248, 133, 18, 0, 74, 339, 300, 240, 191, 163],
  [4, 6, 7, 5, 7, 4, 5, 6, 4, 7, 6, 4],
  30,
)

test "an order that the names agree with is suggested" with scenarios {
  slices: List<List<Row>> = [
    unbroken[..11],
    unbroken[23..29],
    unbroken[29..],
    unbroken[11..17],
    unbroken[17..23],
  ]
  expect_named_report("1.txt 10.txt 11.txt 2.txt 3.txt", slices, 1, """
    5 slices, 40 px tall. 1 suspect join. Some slices fit better elsewhere.
    Not judged, at blank space: join 3.

    Join 1 at y=11, between 1.txt and 10.txt
      break: at x=0-11, so a strip may be missing or out of order
        the rows differ by 60.6 gray levels on average, against 5.4 nearby

    Suggested moves
      move 2.txt, 3.txt to just after 1.txt

    Likely order (as uploaded, wherever the artwork doesn't say)
      1.txt
      2.txt
      3.txt
      10.txt
      11.txt
    """)
}

test "an order that fits clearly better than the names' is suggested" with scenarios {
  slices: List<List<Row>> = [
    unbroken[..11],
    unbroken[23..29],
    unbroken[29..],
    unbroken[17..23],
    unbroken[11..17],
  ]
  expect_named_report("1.txt 10.txt 11.txt 2.txt 3.txt", slices, 1, """
    5 slices, 40 px tall. 2 suspect joins. Some slices fit better elsewhere.
    Not judged, at blank space: join 3.

    Join 1 at y=11, between 1.txt and 10.txt
      break: at x=0-11, so a strip may be missing or out of order
        the rows differ by 60.6 gray levels on average, against 5.4 nearby

    Join 4 at y=34, between 2.txt and 3.txt
      break: at x=0-11, so a strip may be missing or out of order
        the rows differ by 54.1 gray levels on average, against 5.4 nearby

    Suggested moves
      move 3.txt to just after 1.txt
      move 2.txt to just after 3.txt

    Likely order (as uploaded, wherever the artwork doesn't say)
      1.txt
      3.txt
      2.txt
      10.txt
      11.txt
    """)
}

test "names that only repeat the upload's order don't hold up a move" with scenarios {
  expect_named_report("a.txt b.txt c.txt d.txt e.txt", sorted_as_text(), 1, """
    5 slices, 50 px tall. No suspect joins. Some slices fit better elsewhere.
    Not judged, at blank space: joins 1, 3.

    Suggested moves
      move a.txt to just after c.txt

    Likely order (as uploaded, wherever the artwork doesn't say)
      b.txt
      c.txt
      a.txt
      d.txt
      e.txt
    """)
}

test "the names' order isn't given if no order would have been suggested" with scenarios {
  slices: List<List<Row>> = [
    opening[..11],
    ending[..11] + ending[17..],
    opening[11..17] + opening[23..],
  ]
  expect_named_report("1.txt 10.txt 2.txt", slices, 1, """
    3 slices, 38 px tall. No suspect joins. Some slices fit better elsewhere.
    Not judged, at blank space: joins 1, 2.

    Better fits that don't settle an order
      2.txt fits just after 1.txt
    """)
}

fn rows_of(text: Str) -> List<Row> {
  text.lines()
    .map(line => line.words().map(gray => u16((gray.to_int() else panic("no gray")) * level)))
}

const waves = rows_of("""
  128 198 88 215 215 84 203 139 206 74 208 206
  133 195 83 217 213 91 207 130 210 82 204 211
  139 191 77 218 210 98 211 121 213 90 198 214
  144 186 72 218 207 105 214 113 216 99 191 217
  149 182 67 218 203 113 216 105 217 108 184 218
  155 177 63 217 199 120 217 97 218 117 176 218
  160 172 59 216 194 128 218 89 218 127 167 217
  165 167 55 215 189 136 218 81 217 136 158 214
  170 161 51 212 184 143 217 74 214 146 148 211
  174 156 48 210 178 151 216 67 212 155 138 206
  179 150 46 207 172 158 214 61 208 164 129 200
  183 145 43 203 165 165 211 56 203 172 119 194
  187 139 41 199 159 172 207 51 198 180 109 186
  191 133 40 195 152 179 203 47 192 187 99 178
  195 127 39 190 145 185 198 44 185 194 90 169
  198 121 38 185 138 190 193 41 178 200 81 160
  202 115 38 180 131 196 187 39 170 205 73 150
  205 110 38 174 123 200 181 38 162 210 66 140
  207 104 39 169 116 205 174 38 154 213 59 129
  210 98 40 162 109 208 167 39 145 216 53 119
  212 93 42 156 102 212 159 40 136 217 48 109
  214 88 44 150 95 214 152 42 127 218 44 99
  215 83 46 143 89 216 144 45 118 218 41 89
  216 78 49 136 82 217 136 49 109 216 39 80
  217 73 52 130 76 218 128 53 101 214 38 72
  218 68 56 123 71 218 120 58 92 211 38 64
  218 64 60 116 65 217 112 64 84 206 40 57
  218 60 64 109 60 216 104 70 76 201 42 51
  217 56 68 103 56 214 96 77 69 195 45 46
  217 53 73 96 52 211 89 85 63 189 50 43
  216 50 78 90 48 208 82 92 57 181 55 40
  214 47 84 84 45 204 75 100 52 173 61 38
  213 45 89 78 43 200 68 108 47 165 68 38
  211 43 95 73 41 195 63 117 44 156 76 39
  208 41 101 68 39 190 57 125 41 147 84 41
  206 40 107 63 38 184 53 134 39 138 93 44
  203 39 113 58 38 178 49 142 38 128 102 48
  200 38 120 54 38 172 45 151 38 119 112 54
  196 38 126 51 39 165 42 159 39 110 122 60
  193 38 132 47 41 158 40 167 41 101 132 67
  """)

const other_waves = rows_of("""
  151 56 184 40 76 91 53 215 90 42 205 154
  146 60 189 42 83 84 58 217 99 40 210 164
  141 64 194 44 89 77 63 218 107 39 213 173
  135 68 198 46 95 71 69 218 116 38 216 182
  130 73 202 50 102 65 76 217 125 38 218 190
  125 77 205 53 109 60 83 216 134 40 218 197
  119 82 208 57 116 55 90 214 143 42 217 203
  114 88 211 61 124 51 97 211 152 46 216 208
  """)

// Blank rows as wide as the waves.
fn band(shade: u8, height: Size) -> List<Row> { flat(shade, height).map(row => copy row[..12]) }

test "a thin line doesn't hide a missing strip" with scenarios {
  expect_named_report("1.txt 2.txt", [waves[..8] + band(255, 1), waves[24..32]], 1, """
    2 slices, 17 px tall. 1 suspect join.

    Join 1 at y=9, between 1.txt and 2.txt
      thin line: 1 px at y=8, between different pictures, so a strip may be missing
    """)
}

test "a thin line has up to 4 rows, counting both sides of the join" with scenarios {
  slices = [
    waves[..8] + band(0, 3),
    band(0, 1) + waves[24..32] + band(255, 3),
    band(255, 2) + other_waves,
  ]
  expect_named_report("1.txt 2.txt 3.txt", slices, 1, """
    3 slices, 33 px tall. 1 suspect join.
    Not judged, at blank space: join 2.

    Join 1 at y=11, between 1.txt and 2.txt
      thin line: 4 px at y=8-11, between different pictures, so a strip may be missing
    """)
}

test "a thin line isn't suspect if one like it is drawn nearby" with scenarios {
  ruled = waves[..4] + band(255, 1) + waves[5..16] + band(255, 1)
  expect_named_report("1.txt 2.txt", [ruled, waves[32..]], 0, """
    2 slices, 25 px tall. No suspect joins.
    Not judged, at blank space: join 1.
    """)
}

test "a line at the end of every slice excuses no other, and changes no move" with scenarios {
  lined = [0, 16, 8, 24].map(top => waves[top..top + 8] + band(255, 1))
  expect_named_report("1.txt 2.txt 3.txt 4.txt 5.txt", lined + [copy waves[32..]], 1, """
    5 slices, 44 px tall. 4 suspect joins. Some slices fit better elsewhere.

    Join 1 at y=9, between 1.txt and 2.txt
      thin line: 1 px at y=8, between different pictures, so a strip may be missing

    Join 2 at y=18, between 2.txt and 3.txt
      thin line: 1 px at y=17, between different pictures, so a strip may be missing

    Join 3 at y=27, between 3.txt and 4.txt
      thin line: 1 px at y=26, between different pictures, so a strip may be missing

    Join 4 at y=36, between 4.txt and 5.txt
      hairline: 1 px at the bottom of 4.txt, at y=35

    Suggested moves
      move 3.txt to just after 1.txt

    Likely order (as uploaded, wherever the artwork doesn't say)
      1.txt
      3.txt
      2.txt
      4.txt
      5.txt
    """)
}

// Writes two slices that were cut in a gutter, and some other files, into the folder ep.
fn write_folder(first: Str, second: Str, others: [Str]) {
  write_slice("ep/{first}", waves[..8] + band(255, 5))
  write_slice("ep/{second}", band(255, 5) + waves[24..32])
  for name in others { write_file("ep/{name}", "a picture\n") }
}

const gutter_passes = "2 slices, 26 px tall. No suspect joins.\nNot judged, at blank space: join 1."
const unconverted = "this looks like a slice, so convert it to PGM or move it out of the folder"

test "an unconverted slice is refused in a folder, but not beside named slices" with scenarios {
  with_tool(() => {
    write_folder("1.txt", "3.txt", ["2.png"])
    expect_output("ep/1.txt ep/3.txt", 0, gutter_passes)
    for operands in ["ep", "ep/", "ep/1.txt ep"] {
      expect_refusal(operands, "ep/2.png: {unconverted}")
    }
  })
}

test "the first unconverted slice in counting order is named" with scenarios {
  with_tool(() => {
    write_folder("e7-08.png.txt", "e7-11.png.txt", ["E7-9.JPEG", "e7-10.jpg"])
    expect_refusal("ep", "ep/E7-9.JPEG: {unconverted}")
  })
}

test "covers, and originals beside their conversions, are passed over" with scenarios {
  with_tool(() => {
    others = ["P01.PNG", "p2.jpg", "cover.png", "thumb7.jpg", "._p3.png", "p4.psd"]
    write_folder("p1.txt", "p2.jpg.txt", others)
    expect_output("ep", 0, gutter_passes)
  })
}

test "a subfolder is no unconverted slice, and doesn't hide one" with scenarios {
  with_tool(() => {
    write_folder("1.txt", "4.txt", ["2.png/layers"])
    expect_output("ep", 0, gutter_passes)
    write_file("ep/3.png", "")
    expect_refusal("ep", "ep/3.png: {unconverted}")
  })
}

fn one_of(edit rng: random.Rng, choices: [Str]) -> Text { choices[rng.below(choices.size)] }

// Spells a page's name in any case, with any leading zeros, and any endings before its last.
fn spelled(edit rng: random.Rng, prefixes: [Str], number: Str, last_endings: [Str]) -> Text {
  var name = one_of(edit rng, prefixes) + "0".repeat(rng.below(3)) + number
  for _ in 0..rng.below(3) {
    name += one_of(edit rng, [".pgm", ".TXT", ".png", ".Jpg", ".jpeg"])
  }

  name + one_of(edit rng, last_endings)
}

test "a folder is refused just if a page in a series of slices is only a picture" (seed: u16)
    with scenarios {
  with_tool(() => {
    var rng = random.new(seed), left_out = List<Text>(), slice_count = 2
    write_folder("first.txt", "last.txt", [])

    // Each series has two spellings. The series and the numbers are both in counting order.
    for prefixes in [["", ""], ["e7-", "E07-"], ["p", "P"], ["é", "É"]] {
      var has_slices = false, only_pictures = List<Text>()
      for number in ["0", "2", "10", "20", "123456789012345678901"] {
        is_converted = rng.chance(0.3)
        if is_converted {
          write_slice("ep/{spelled(edit rng, prefixes, number, [".txt", ".PGM"])}", band(255, 5))
          has_slices = true
          slice_count += 1
        }

        if rng.chance(if is_converted { 0.5 } else { 0.1 }) {
          picture = spelled(edit rng, prefixes[..1], number, [".png", ".JPG", ".jpeg"])
          write_file("ep/{picture}", "a picture\n")
          if not is_converted { only_pictures.push(picture) }
        }
      }

      if has_slices { left_out += only_pictures }
    }

    if left_out.first() is some(name) {
      expect_refusal("ep", "ep/{name}: {unconverted}")
    } else {
      outcome = run_command("ep")
      expect outcome.exit_code == 0 and outcome.stdout.starts_with("{slice_count} slices,")
    }
  })
}
