// These tests run the real main on a simulated machine.
import random
import server/scenarios { run_command, write_file }
import ./command/harness { expect_output, expect_refusal, with_tool, write_slice }
import ./command/pictures {
  blank, ending, gutter, morning, night, noon, opening, other_waves, tower, waves,
}
import ./drawing { artwork, dotted, flat, hatched, slid, width }
import ./grid { Row, white }

test "a slice that can't be read is refused" with scenarios {
  with_tool(() => {
    write_file("short", "P2 2 2 255 1 2 3")
    expect_refusal("short", "short: the file ends before its last pixel")
    write_file("whole", "1 2\n3 255\n")
    write_file("cut", "1 2\n3 25")
    expect_refusal(
      "whole cut",
      "cut: the last number may be cut short, so add a line break if the file is whole",
    )
    expect_refusal("absent", "absent: no such file or folder")
    expect run_command("").exit_code == 2
  })
}

test "text is read whatever its name, and needn't end in a line break" with scenarios {
  with_tool(() => {
    write_file("ep/1.pgm", "1 2\n3 255")
    expect_output("ep", 0, "1 slice, 2 px tall. No suspect joins.")
  })
}

// Checks the slices, as files named a, b, c and so on.
fn expect_report(slices: [List<Row>], exit_code: u8, expected: Str) {
  names = List.filled_by(slices.size, at => "{Char('a' + u8(at))}")
  expect_named_report(names.join(" "), slices, exit_code, expected)
}

// `names` is the command line, with a word for each slice.
fn expect_named_report(names: Str, slices: [List<Row>], exit_code: u8, expected: Str) {
  with_tool(() => {
    for at, name in names.words().list() { write_slice(name, slices[at]) }
    expect_output(names, exit_code, expected)
  })
}

test "a sound episode passes, and its blank joins are named" with scenarios {
  art = artwork(1, 30)
  expect_report([art[..10], art[10..] + flat(255, 6), flat(255, 6), artwork(2, 8)], 0, """
    4 slices, 50 px tall. No suspect joins.
    Not judged, at blank space: joins 2, 3.
    """)
}

test "one slice has no joins" with scenarios {
  expect_report([artwork(1, 1)], 0, "1 slice, 1 px tall. No suspect joins.")
}

test "a missing strip and a change of width are reported" with scenarios {
  art = artwork(1, 40)
  expect_report([art[..7], art[7..12], art[30..], [[0, 0]]], 1, """
    4 slices, 23 px tall. 2 suspect joins.

    Join 2 at y=12, between b and c
      break: at x=0-95, so a strip may be missing or out of order
        the rows differ by 60.2 gray levels on average, against 4.0 nearby

    Join 3 at y=22, between c and d
      width: 96 px above, but 2 px below
    """)
}

test "an overlap is reported with its exact size" with scenarios {
  art = artwork(1, 40)
  expect_report([art[..15], art[8..25], art[24..]], 1, """
    3 slices, 48 px tall. 2 suspect joins.

    Join 1 at y=15, between a and b
      overlap: 7 identical rows, at y=8-14 and again at y=15-21

    Join 2 at y=32, between b and c
      overlap: 1 identical row, at y=31 and again at y=32
    """)
}

test "a slice that's uploaded twice is found at any distance, unless it's blank" with scenarios {
  panel = flat(255, 5) + artwork(1, 10) + flat(255, 5)
  expect_report([panel, flat(255, 8), panel, flat(255, 8)], 1, """
    4 slices, 56 px tall. No suspect joins. Some slices are repeated.
    Not judged, at blank space: joins 1, 2, 3.

    Repeated slices
      c at y=28 is identical to a at y=0
    """)
}

test "a long patterned background isn't a repeated slice" with scenarios {
  page = hatched(120)
  expect_report([page[..30], page[30..60], page[60..90], page[90..]], 0, """
    4 slices, 120 px tall. No suspect joins.
    """)
}

test "a slice that has slid sideways is reported at both its joins" with scenarios {
  art = artwork(1, 30)
  expect_report([art[..10], slid(art[10..20], 3), art[20..]], 1, """
    3 slices, 30 px tall. 2 suspect joins.

    Join 1 at y=10, between a and b
      shift: the artwork below sits 3 px to the right

    Join 2 at y=20, between b and c
      shift: the artwork below sits 3 px to the left
    """)
}

test "a hairline is reported, and the overlap behind it" with scenarios {
  art = artwork(1, 20)
  expect_report([art[..10] + flat(0, 1), flat(0, 2) + art[7..]], 1, """
    2 slices, 26 px tall. 1 suspect join.

    Join 1 at y=11, between a and b
      hairline: 1 px at the bottom of a, at y=10
      hairline: 2 px at the top of b, at y=11-12
      overlap: 3 identical rows, at y=7-9 and again at y=13-15
    """)
}

test "a hairline of one row is suspect by itself" with scenarios {
  art = artwork(1, 20)
  expect_report([art[..10], flat(0, 1) + art[10..]], 1, """
    2 slices, 21 px tall. 1 suspect join.

    Join 1 at y=10, between a and b
      hairline: 1 px at the top of b, at y=10
    """)
}

test "a sound cut between the dots of a screentone is no hairline or overlap" with scenarios {
  page = artwork(1, 10) + dotted(8, 5, 64) + artwork(2, 10)
  expect_report([page[..42], page[42..]], 0, """
    2 slices, 84 px tall. No suspect joins.
    Not judged, at blank space: join 1.
    """)
}

test "a join between single rows is named as not judged" with scenarios {
  expect_report([artwork(1, 1), artwork(2, 1)], 0, """
    2 slices, 2 px tall. No suspect joins.
    Not judged, with too few rows nearby: join 1.
    """)
}

test "misplaced slices get moves and a likely order" with scenarios {
  art = flat(255, 6) + artwork(1, 48) + flat(255, 6)
  expect_report([art[24..36], art[36..48], art[48..], art[..12], art[12..24]], 1, """
    5 slices, 60 px tall. No suspect joins. Some slices fit better elsewhere.
    Not judged, at blank space: join 3.

    Suggested moves
      move d, e to the top

    Likely order (as uploaded, wherever the artwork doesn't say)
      d
      e
      a
      b
      c
    """)
}

test "swapped slices are found though their wrong join is an empty frame" with scenarios {
  frame: Row = List.filled_by(width, x => u16(if x is 20 | 75 { 0 } else { white }))
  panel = List.filled(6, frame) + artwork(1, 20) + List.filled(9, frame)
  expect_report([panel[16..], panel[..16]], 1, """
    2 slices, 35 px tall. No suspect joins. Some slices fit better elsewhere.

    Suggested moves
      move b to the top

    Likely order (as uploaded, wherever the artwork doesn't say)
      b
      a
    """)
}

test "a better fit is still named if it doesn't settle the order" with scenarios {
  art = artwork(1, 20)
  expect_report([art[..10], flat(255, 10), art[10..]], 1, """
    3 slices, 30 px tall. No suspect joins. Some slices fit better elsewhere.
    Not judged, at blank space: joins 1, 2.

    Better fits that don't settle an order
      c fits just after a
    """)
}

test "a logo at both ends of a sound episode doesn't put its ending first" with scenarios {
  (space, logo) = (flat(255, 8), artwork(9, 10))
  first = space + logo + space + artwork(1, 20) + space
  last = space + artwork(3, 20) + space + logo + space
  expect_report([first[..36], first[36..], space + artwork(2, 20) + space, last], 0, """
    4 slices, 144 px tall. No suspect joins.
    Not judged, at blank space: joins 2, 3.
    """)
}

test "a panel that's drawn twice doesn't get a sound episode rearranged" with scenarios {
  page = [1, 7, 2, 7, 3].flat_map(seed => flat(255, 10) + artwork(seed, 30))
  expect_report([page[..45], page[45..70], page[70..105], page[105..140], page[140..]], 0, """
    5 slices, 200 px tall. No suspect joins.
    Not judged, at blank space: join 1.
    """)
}

test "a folder's slices are taken in counting order" with scenarios {
  with_tool(() => {
    write_file("episode/cover.png", "")
    expect_refusal("episode", "episode: there are no .pgm or .txt slices")

    art = artwork(1, 20)
    write_slice("episode/9.txt", art[..10])
    write_slice("episode/10.txt", art[10..])
    expect_output("episode", 0, "2 slices, 20 px tall. No suspect joins.")

    write_file("episode/11.txt", "")
    expect_refusal("episode/", "episode/11.txt: there are no pixels")
  })
}

// Two panels, whose slices 1, 2, 3 and 10, 11 are in the order that a shell lists them.
fn sorted_as_text() -> List<List<Row>> {
  [
    gutter + opening[..6],
    gutter + ending[..6],
    ending[6..] + gutter,
    opening[6..12],
    opening[12..] + gutter,
  ]
}

test "the ending isn't put first when the names' order fits as well" with scenarios {
  expect_named_report("1.txt 10.txt 11.txt 2.txt 3.txt", sorted_as_text(), 1, """
    5 slices, 50 px tall. No suspect joins. Some slices fit better elsewhere.
    Not judged, at blank space: joins 1, 3.

    Better fits that don't settle an order
      2.txt fits just after 1.txt

    The names' counting order fits about as well or better
      1.txt
      2.txt
      3.txt
      10.txt
      11.txt
    """)
}

test "names are counted inside a path, and suspect joins are still reported" with scenarios {
  names = [1, 10, 11, 2, 20, 21, 3, 4, 5, 6].map(number => "ep7/p{number}.txt")
  slices: List<List<Row>> = [
    gutter + morning[..6],
    gutter + noon[..6],
    noon[6..] + gutter,
    morning[6..12],
    gutter + night[..6],
    night[6..12],
    morning[12..18],
    morning[18..24],
    morning[24..30],
    morning[30..] + gutter,
  ]

  expect_named_report(names.join(" "), slices, 1, """
    10 slices, 85 px tall. 1 suspect join. Some slices fit better elsewhere.
    Not judged, at blank space: joins 1, 3, 4.

    Join 6 at y=56, between ep7/p21.txt and ep7/p3.txt
      break: at x=0-11, so a strip may be missing or out of order
        the rows differ by 79.8 gray levels on average, against 5.8 nearby

    Better fits that don't settle an order
      ep7/p2.txt fits just after ep7/p1.txt
      ep7/p3.txt fits just after ep7/p2.txt

    The names' counting order fits about as well or better
      ep7/p1.txt
      ep7/p2.txt
      ep7/p3.txt
      ep7/p4.txt
      ep7/p5.txt
      ep7/p6.txt
      ep7/p10.txt
      ep7/p11.txt
      ep7/p20.txt
      ep7/p21.txt
    """)
}

test "the episode that a shell scrambles passes as a folder" with scenarios {
  with_tool(() => {
    slices = sorted_as_text()
    for at, number in [1, 10, 11, 2, 3] { write_slice("ep/{number}.txt", slices[at]) }
    expect_output("ep", 0, """
      5 slices, 50 px tall. No suspect joins.
      Not judged, at blank space: join 3.
      """)
  })
}

test "an order that the names agree with is suggested" with scenarios {
  slices: List<List<Row>> = [
    gutter + tower[..6],
    tower[18..24],
    tower[24..] + gutter,
    tower[6..12],
    tower[12..18],
  ]
  expect_named_report("1.txt 10.txt 11.txt 2.txt 3.txt", slices, 1, """
    5 slices, 40 px tall. 1 suspect join. Some slices fit better elsewhere.
    Not judged, at blank space: join 3.

    Join 1 at y=11, between 1.txt and 10.txt
      break: at x=0-11, so a strip may be missing or out of order
        the rows differ by 60.6 gray levels on average, against 5.4 nearby

    Suggested moves
      move 2.txt, 3.txt to just after 1.txt

    Likely order (as uploaded, wherever the artwork doesn't say)
      1.txt
      2.txt
      3.txt
      10.txt
      11.txt
    """)
}

test "an order that fits clearly better than the names' is suggested" with scenarios {
  slices: List<List<Row>> = [
    gutter + tower[..6],
    tower[18..24],
    tower[24..] + gutter,
    tower[12..18],
    tower[6..12],
  ]
  expect_named_report("1.txt 10.txt 11.txt 2.txt 3.txt", slices, 1, """
    5 slices, 40 px tall. 2 suspect joins. Some slices fit better elsewhere.
    Not judged, at blank space: join 3.

    Join 1 at y=11, between 1.txt and 10.txt
      break: at x=0-11, so a strip may be missing or out of order
        the rows differ by 60.6 gray levels on average, against 5.4 nearby

    Join 4 at y=34, between 2.txt and 3.txt
      break: at x=0-11, so a strip may be missing or out of order
        the rows differ by 54.1 gray levels on average, against 5.4 nearby

    Suggested moves
      move 3.txt to just after 1.txt
      move 2.txt to just after 3.txt

    Likely order (as uploaded, wherever the artwork doesn't say)
      1.txt
      3.txt
      2.txt
      10.txt
      11.txt
    """)
}

test "names that only repeat the upload's order don't hold up a move" with scenarios {
  expect_named_report("a.txt b.txt c.txt d.txt e.txt", sorted_as_text(), 1, """
    5 slices, 50 px tall. No suspect joins. Some slices fit better elsewhere.
    Not judged, at blank space: joins 1, 3.

    Suggested moves
      move a.txt to just after c.txt

    Likely order (as uploaded, wherever the artwork doesn't say)
      b.txt
      c.txt
      a.txt
      d.txt
      e.txt
    """)
}

test "the names' order isn't given if no order would have been suggested" with scenarios {
  slices: List<List<Row>> = [
    gutter + opening[..6],
    gutter + ending[..6] + gutter,
    opening[6..12] + gutter,
  ]
  expect_named_report("1.txt 10.txt 2.txt", slices, 1, """
    3 slices, 38 px tall. No suspect joins. Some slices fit better elsewhere.
    Not judged, at blank space: joins 1, 2.

    Better fits that don't settle an order
      2.txt fits just after 1.txt
    """)
}

test "a thin line doesn't hide a missing strip" with scenarios {
  expect_named_report("1.txt 2.txt", [waves[..8] + blank(255, 1), waves[24..32]], 1, """
    2 slices, 17 px tall. 1 suspect join.

    Join 1 at y=9, between 1.txt and 2.txt
      thin line: 1 px at y=8, between different pictures, so a strip may be missing
    """)
}

test "a thin line has up to 4 rows, counting both sides of the join" with scenarios {
  slices = [
    waves[..8] + blank(0, 3),
    blank(0, 1) + waves[24..32] + blank(255, 3),
    blank(255, 2) + other_waves,
  ]
  expect_named_report("1.txt 2.txt 3.txt", slices, 1, """
    3 slices, 33 px tall. 1 suspect join.
    Not judged, at blank space: join 2.

    Join 1 at y=11, between 1.txt and 2.txt
      thin line: 4 px at y=8-11, between different pictures, so a strip may be missing
    """)
}

test "a thin line isn't suspect if one like it is drawn nearby" with scenarios {
  ruled = waves[..4] + blank(255, 1) + waves[5..16] + blank(255, 1)
  expect_named_report("1.txt 2.txt", [ruled, waves[32..]], 0, """
    2 slices, 25 px tall. No suspect joins.
    Not judged, at blank space: join 1.
    """)
}

test "a line at the end of every slice excuses no other, and changes no move" with scenarios {
  lined = [0, 16, 8, 24].map(top => waves[top..top + 8] + blank(255, 1))
  expect_named_report("1.txt 2.txt 3.txt 4.txt 5.txt", lined + [copy waves[32..]], 1, """
    5 slices, 44 px tall. 4 suspect joins. Some slices fit better elsewhere.

    Join 1 at y=9, between 1.txt and 2.txt
      thin line: 1 px at y=8, between different pictures, so a strip may be missing

    Join 2 at y=18, between 2.txt and 3.txt
      thin line: 1 px at y=17, between different pictures, so a strip may be missing

    Join 3 at y=27, between 3.txt and 4.txt
      thin line: 1 px at y=26, between different pictures, so a strip may be missing

    Join 4 at y=36, between 4.txt and 5.txt
      hairline: 1 px at the bottom of 4.txt, at y=35

    Suggested moves
      move 3.txt to just after 1.txt

    Likely order (as uploaded, wherever the artwork doesn't say)
      1.txt
      3.txt
      2.txt
      4.txt
      5.txt
    """)
}

// Writes two slices that were cut in a gutter, and some other files, into the folder ep.
fn write_folder(first: Str, second: Str, others: [Str]) {
  write_slice("ep/{first}", waves[..8] + gutter)
  write_slice("ep/{second}", gutter + waves[24..32])
  for name in others { write_file("ep/{name}", "a picture\n") }
}

const gutter_passes = "2 slices, 26 px tall. No suspect joins.\nNot judged, at blank space: join 1."
const unconverted = "this looks like a slice, so convert it to PGM or move it out of the folder"

test "an unconverted slice is refused in a folder, but not beside named slices" with scenarios {
  with_tool(() => {
    write_folder("1.txt", "3.txt", ["2.png"])
    expect_output("ep/1.txt ep/3.txt", 0, gutter_passes)
    for operands in ["ep", "ep/", "ep/1.txt ep"] {
      expect_refusal(operands, "ep/2.png: {unconverted}")
    }
  })
}

test "the first unconverted slice in counting order is named" with scenarios {
  with_tool(() => {
    write_folder("e7-08.png.txt", "e7-11.png.txt", ["E7-9.JPEG", "e7-10.jpg"])
    expect_refusal("ep", "ep/E7-9.JPEG: {unconverted}")
  })
}

test "covers, and originals beside their conversions, are passed over" with scenarios {
  with_tool(() => {
    others = ["P01.PNG", "p2.jpg", "cover.png", "thumb7.jpg", "._p3.png", "p4.psd"]
    write_folder("p1.txt", "p2.jpg.txt", others)
    expect_output("ep", 0, gutter_passes)
  })
}

test "a subfolder is no unconverted slice, and doesn't hide one" with scenarios {
  with_tool(() => {
    write_folder("1.txt", "4.txt", ["2.png/layers"])
    expect_output("ep", 0, gutter_passes)
    write_file("ep/3.png", "")
    expect_refusal("ep", "ep/3.png: {unconverted}")
  })
}

fn one_of(edit rng: random.Rng, choices: [Str]) -> Text { choices[rng.below(choices.size)] }

// Spells a page's name in any case, with any leading zeros, and any endings before its last.
fn spelled(edit rng: random.Rng, prefixes: [Str], number: Str, last_endings: [Str]) -> Text {
  var name = one_of(edit rng, prefixes) + "0".repeat(rng.below(3)) + number
  for _ in 0..rng.below(3) {
    name += one_of(edit rng, [".pgm", ".TXT", ".png", ".Jpg", ".jpeg"])
  }

  name + one_of(edit rng, last_endings)
}

test "a folder is refused just if a page in a series of slices is only a picture" (seed: u16)
    with scenarios {
  with_tool(() => {
    var rng = random.new(seed), left_out = List<Text>(), slice_count = 2
    write_folder("first.txt", "last.txt", [])

    // Each series has two spellings. The series and the numbers are both in counting order.
    for prefixes in [["", ""], ["e7-", "E07-"], ["p", "P"], ["é", "É"]] {
      var has_slices = false, only_pictures = List<Text>()
      for number in ["0", "2", "10", "20", "123456789012345678901"] {
        is_converted = rng.chance(0.3)
        if is_converted {
          write_slice("ep/{spelled(edit rng, prefixes, number, [".txt", ".PGM"])}", gutter)
          has_slices = true
          slice_count += 1
        }

        if rng.chance(if is_converted { 0.5 } else { 0.1 }) {
          picture = spelled(edit rng, prefixes[..1], number, [".png", ".JPG", ".jpeg"])
          write_file("ep/{picture}", "a picture\n")
          if not is_converted { only_pictures.push(picture) }
        }
      }

      if has_slices { left_out += only_pictures }
    }

    if left_out.first() is some(name) {
      expect_refusal("ep", "ep/{name}: {unconverted}")
    } else {
      outcome = run_command("ep")
      expect outcome.exit_code == 0 and outcome.stdout.starts_with("{slice_count} slices,")
    }
  })
}
