// What a check reports of hairlines and thin lines.
import server/scenarios
import ../drawing { artwork, dotted, flat }
import ../rows { level }
import ./harness { expect_named_report, expect_output, expect_report, with_tool, write_episode }
import ./pictures { blank, cellar, frame, gutter, inked, meadow, other_waves, waves }

test "a hairline of one row is suspect by itself" with scenarios {
  art = artwork(1, 20)
  expect_report([art[..10], flat(0, 1) + art[10..]], 1, """
    2 slices, 21 px tall. 1 suspect join.

    Join 1 at y=10, between a and b
      hairline: 1 px at the top of b, at y=10
    """)
}

test "a hairline is reported, and the overlap behind it" with scenarios {
  art = artwork(1, 20)
  expect_report([art[..10] + flat(0, 1), flat(0, 2) + art[7..]], 1, """
    2 slices, 26 px tall. 1 suspect join.

    Join 1 at y=11, between a and b
      hairline: 1 px at the bottom of a, at y=10
      hairline: 2 px at the top of b, at y=11-12
      overlap: 3 identical rows, at y=7-9 and again at y=13-15
    """)
}

test "a line across half of the columns is a hairline, and a shorter one isn't" with scenarios {
  with_tool(() => {
    (half, shorter) = (inked(".#.######.#.", 1), inked(".#..####..#.", 1))
    write_episode("ep", [frame(40) + half, frame(40), shorter + frame(41)])
    expect_output("ep", 1, """
      3 slices, 123 px tall. 2 suspect joins.

      Join 1 at y=41, between ep/1.txt and ep/2.txt
        hairline: 1 px at the bottom of ep/1.txt, at y=40

      Join 2 at y=81, between ep/2.txt and ep/3.txt
        break: at x=4-7, so a strip may be missing or out of order
          the rows differ by 85.0 gray levels on average, against 0.0 nearby
      """)
  })
}

test "a column counts toward a line's half only if it stands out from both sides" with scenarios {
  with_tool(() => {
    // The line has 11 of the 24 columns. Either faint stroke would make it 12, if that counted.
    var above = inked(".#....................#.", 10), below = copy above
    for edit row in above { row[15] = 245 * level }
    for edit row in below { row[16] = 245 * level }
    write_episode("ep", [above + inked(".#.###########........#.", 1), below])
    expect_output("ep", 1, """
      2 slices, 21 px tall. 1 suspect join.

      Join 1 at y=11, between ep/1.txt and ep/2.txt
        break: at x=3-16, so a strip may be missing or out of order
          the rows differ by 117.3 gray levels on average, against 0.0 nearby
      """)
  })
}

test "a line that's once on each side of the cut is an overlap" with scenarios {
  with_tool(() => {
    var art = copy meadow
    for edit gray in art[9] { gray = (gray / level / 2 + 127) * level }  // It's halfway to white.
    write_episode("ep", [art[..10], art[9..]])
    expect_output("ep", 1, """
      2 slices, 21 px tall. 1 suspect join.

      Join 1 at y=10, between ep/1.txt and ep/2.txt
        overlap: 1 identical row, at y=9 and again at y=10
      """)
  })
}

test "a line below the cut is a hairline too, unless artwork is repeated with it" with scenarios {
  with_tool(() => {
    line = blank(0, 1)
    write_episode("ep", [
      gutter + blank(0, 3) + frame(40),
      line + frame(45) + cellar[..12] + line,
      cellar[9..12] + line + cellar[12..],
    ])

    expect_output("ep", 1, """
      3 slices, 123 px tall. 2 suspect joins.

      Join 1 at y=48, between ep/1.txt and ep/2.txt
        hairline: 1 px at the top of ep/2.txt, at y=48

      Join 2 at y=107, between ep/2.txt and ep/3.txt
        overlap: 4 identical rows, at y=103-106 and again at y=107-110
      """)
  })
}

test "a sound cut between the dots of a screentone is no hairline or overlap" with scenarios {
  page = artwork(1, 10) + dotted(8, 5, 64) + artwork(2, 10)
  expect_report([page[..42], page[42..]], 0, """
    2 slices, 84 px tall. No suspect joins.
    Not judged, at blank space: join 1.
    """)
}

test "a thin line doesn't hide a missing strip" with scenarios {
  expect_named_report("1.txt 2.txt", [waves[..8] + blank(255, 1), waves[24..32]], 1, """
    2 slices, 17 px tall. 1 suspect join.

    Join 1 at y=9, between 1.txt and 2.txt
      thin line: 1 px at y=8, between different pictures, so a strip may be missing
    """)
}

test "a thin line has up to 4 rows, counting both sides of the join" with scenarios {
  slices = [
    waves[..8] + blank(0, 3),
    blank(0, 1) + waves[24..32] + blank(255, 3),
    blank(255, 2) + other_waves,
  ]
  expect_named_report("1.txt 2.txt 3.txt", slices, 1, """
    3 slices, 33 px tall. 1 suspect join.
    Not judged, at blank space: join 2.

    Join 1 at y=11, between 1.txt and 2.txt
      thin line: 4 px at y=8-11, between different pictures, so a strip may be missing
    """)
}

test "a thin line isn't suspect if one like it is drawn nearby" with scenarios {
  ruled = waves[..4] + blank(255, 1) + waves[5..16] + blank(255, 1)
  expect_named_report("1.txt 2.txt", [ruled, waves[32..]], 0, """
    2 slices, 25 px tall. No suspect joins.
    Not judged, at blank space: join 1.
    """)
}

test "a line at the end of every slice excuses no other, and changes no move" with scenarios {
  lined = [0, 16, 8, 24].map(top => waves[top..top + 8] + blank(255, 1))
  expect_named_report("1.txt 2.txt 3.txt 4.txt 5.txt", lined + [copy waves[32..]], 1, """
    5 slices, 44 px tall. 4 suspect joins. Some slices fit better elsewhere.

    Join 1 at y=9, between 1.txt and 2.txt
      thin line: 1 px at y=8, between different pictures, so a strip may be missing

    Join 2 at y=18, between 2.txt and 3.txt
      thin line: 1 px at y=17, between different pictures, so a strip may be missing

    Join 3 at y=27, between 3.txt and 4.txt
      thin line: 1 px at y=26, between different pictures, so a strip may be missing

    Join 4 at y=36, between 4.txt and 5.txt
      hairline: 1 px at the bottom of 4.txt, at y=35

    Suggested moves
      move 3.txt to just after 1.txt

    Likely order (as uploaded, wherever the artwork doesn't say)
      1.txt
      3.txt
      2.txt
      4.txt
      5.txt
    """)
}
