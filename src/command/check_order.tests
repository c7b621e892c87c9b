// What a check says about the order of the slices.
import server/scenarios
import ../drawing { artwork, flat, width }
import ../grid { Row, white }
import ./harness {
  expect_named_report, expect_output, expect_report, with_tool, write_episode, write_slice,
}
import ./pictures { ending, gutter, morning, night, noon, opening, stairs, tower }

test "misplaced slices get moves and a likely order" with scenarios {
  art = flat(255, 6) + artwork(1, 48) + flat(255, 6)
  expect_report([art[24..36], art[36..48], art[48..], art[..12], art[12..24]], 1, """
    5 slices, 60 px tall. No suspect joins. Some slices fit better elsewhere.
    Not judged, at blank space: join 3.

    Suggested moves
      move d, e to the top

    Likely order (as uploaded, wherever the artwork doesn't say)
      d
      e
      a
      b
      c
    """)
}

test "a first slice that's uploaded last goes to the top" with scenarios {
  with_tool(() => {
    write_episode("ep", [
      stairs[8..16],
      stairs[16..24],
      stairs[24..] + gutter,
      gutter + stairs[..8],
    ])
    expect_output("ep", 1, """
      4 slices, 42 px tall. No suspect joins. Some slices fit better elsewhere.
      Not judged, at blank space: join 3.

      Suggested moves
        move ep/4.txt to the top

      Likely order (as uploaded, wherever the artwork doesn't say)
        ep/4.txt
        ep/1.txt
        ep/2.txt
        ep/3.txt
      """)
  })
}

test "swapped slices are found though their wrong join is an empty frame" with scenarios {
  frame: Row = List.filled_by(width, x => u16(if x is 20 | 75 { 0 } else { white }))
  panel = List.filled(6, frame) + artwork(1, 20) + List.filled(9, frame)
  expect_report([panel[16..], panel[..16]], 1, """
    2 slices, 35 px tall. No suspect joins. Some slices fit better elsewhere.

    Suggested moves
      move b to the top

    Likely order (as uploaded, wherever the artwork doesn't say)
      b
      a
    """)
}

test "a better fit is still named if it doesn't settle the order" with scenarios {
  art = artwork(1, 20)
  expect_report([art[..10], flat(255, 10), art[10..]], 1, """
    3 slices, 30 px tall. No suspect joins. Some slices fit better elsewhere.
    Not judged, at blank space: joins 1, 2.

    Better fits that don't settle an order
      c fits just after a
    """)
}

test "a logo at both ends of a sound episode doesn't put its ending first" with scenarios {
  (space, logo) = (flat(255, 8), artwork(9, 10))
  first = space + logo + space + artwork(1, 20) + space
  last = space + artwork(3, 20) + space + logo + space
  expect_report([first[..36], first[36..], space + artwork(2, 20) + space, last], 0, """
    4 slices, 144 px tall. No suspect joins.
    Not judged, at blank space: joins 2, 3.
    """)
}

test "a panel that's drawn twice doesn't get a sound episode rearranged" with scenarios {
  page = [1, 7, 2, 7, 3].flat_map(seed => flat(255, 10) + artwork(seed, 30))
  expect_report([page[..45], page[45..70], page[70..105], page[105..140], page[140..]], 0, """
    5 slices, 200 px tall. No suspect joins.
    Not judged, at blank space: join 1.
    """)
}

// Two panels, whose slices 1, 2, 3 and 10, 11 are in the order that a shell lists them.
fn sorted_as_text() -> List<List<Row>> {
  [
    gutter + opening[..6],
    gutter + ending[..6],
    ending[6..] + gutter,
    opening[6..12],
    opening[12..] + gutter,
  ]
}

test "the ending isn't put first when the names' order fits as well" with scenarios {
  expect_named_report("1.txt 10.txt 11.txt 2.txt 3.txt", sorted_as_text(), 1, """
    5 slices, 50 px tall. No suspect joins. Some slices fit better elsewhere.
    Not judged, at blank space: joins 1, 3.

    Better fits that don't settle an order
      2.txt fits just after 1.txt

    The names' counting order fits about as well or better
      1.txt
      2.txt
      3.txt
      10.txt
      11.txt
    """)
}

test "names are counted inside a path, and suspect joins are still reported" with scenarios {
  names = [1, 10, 11, 2, 20, 21, 3, 4, 5, 6].map(number => "ep7/p{number}.txt")
  slices: List<List<Row>> = [
    gutter + morning[..6],
    gutter + noon[..6],
    noon[6..] + gutter,
    morning[6..12],
    gutter + night[..6],
    night[6..12],
    morning[12..18],
    morning[18..24],
    morning[24..30],
    morning[30..] + gutter,
  ]

  expect_named_report(names.join(" "), slices, 1, """
    10 slices, 85 px tall. 1 suspect join. Some slices fit better elsewhere.
    Not judged, at blank space: joins 1, 3, 4.

    Join 6 at y=56, between ep7/p21.txt and ep7/p3.txt
      break: at x=0-11, so a strip may be missing or out of order
        the rows differ by 79.8 gray levels on average, against 5.8 nearby

    Better fits that don't settle an order
      ep7/p2.txt fits just after ep7/p1.txt
      ep7/p3.txt fits just after ep7/p2.txt

    The names' counting order fits about as well or better
      ep7/p1.txt
      ep7/p2.txt
      ep7/p3.txt
      ep7/p4.txt
      ep7/p5.txt
      ep7/p6.txt
      ep7/p10.txt
      ep7/p11.txt
      ep7/p20.txt
      ep7/p21.txt
    """)
}

test "the episode that a shell scrambles passes as a folder" with scenarios {
  with_tool(() => {
    slices = sorted_as_text()
    for at, number in [1, 10, 11, 2, 3] { write_slice("ep/{number}.txt", slices[at]) }
    expect_output("ep", 0, """
      5 slices, 50 px tall. No suspect joins.
      Not judged, at blank space: join 3.
      """)
  })
}

test "an order that the names agree with is suggested" with scenarios {
  slices: List<List<Row>> = [
    gutter + tower[..6],
    tower[18..24],
    tower[24..] + gutter,
    tower[6..12],
    tower[12..18],
  ]
  expect_named_report("1.txt 10.txt 11.txt 2.txt 3.txt", slices, 1, """
    5 slices, 40 px tall. 1 suspect join. Some slices fit better elsewhere.
    Not judged, at blank space: join 3.

    Join 1 at y=11, between 1.txt and 10.txt
      break: at x=0-11, so a strip may be missing or out of order
        the rows differ by 60.6 gray levels on average, against 5.4 nearby

    Suggested moves
      move 2.txt, 3.txt to just after 1.txt

    Likely order (as uploaded, wherever the artwork doesn't say)
      1.txt
      2.txt
      3.txt
      10.txt
      11.txt
    """)
}

test "an order that fits clearly better than the names' is suggested" with scenarios {
  slices: List<List<Row>> = [
    gutter + tower[..6],
    tower[18..24],
    tower[24..] + gutter,
    tower[12..18],
    tower[6..12],
  ]
  expect_named_report("1.txt 10.txt 11.txt 2.txt 3.txt", slices, 1, """
    5 slices, 40 px tall. 2 suspect joins. Some slices fit better elsewhere.
    Not judged, at blank space: join 3.

    Join 1 at y=11, between 1.txt and 10.txt
      break: at x=0-11, so a strip may be missing or out of order
        the rows differ by 60.6 gray levels on average, against 5.4 nearby

    Join 4 at y=34, between 2.txt and 3.txt
      break: at x=0-11, so a strip may be missing or out of order
        the rows differ by 54.1 gray levels on average, against 5.4 nearby

    Suggested moves
      move 3.txt to just after 1.txt
      move 2.txt to just after 3.txt

    Likely order (as uploaded, wherever the artwork doesn't say)
      1.txt
      3.txt
      2.txt
      10.txt
      11.txt
    """)
}

test "names that only repeat the upload's order don't hold up a move" with scenarios {
  expect_named_report("a.txt b.txt c.txt d.txt e.txt", sorted_as_text(), 1, """
    5 slices, 50 px tall. No suspect joins. Some slices fit better elsewhere.
    Not judged, at blank space: joins 1, 3.

    Suggested moves
      move a.txt to just after c.txt

    Likely order (as uploaded, wherever the artwork doesn't say)
      b.txt
      c.txt
      a.txt
      d.txt
      e.txt
    """)
}

test "the names' order isn't given if no order would have been suggested" with scenarios {
  slices: List<List<Row>> = [
    gutter + opening[..6],
    gutter + ending[..6] + gutter,
    opening[6..12] + gutter,
  ]
  expect_named_report("1.txt 10.txt 2.txt", slices, 1, """
    3 slices, 38 px tall. No suspect joins. Some slices fit better elsewhere.
    Not judged, at blank space: joins 1, 2.

    Better fits that don't settle an order
      2.txt fits just after 1.txt
    """)
}
