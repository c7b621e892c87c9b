// What a check reports of sound joins, breaks, shifts, widths, overlaps and repeated slices.
import server/scenarios { write_file }
import ../drawing { artwork, flat, hatched, slid }
import ../grid { Row }
import ./harness { expect_output, expect_report, with_tool, write_episode, write_slice }
import ./pictures { market, panorama }

test "a sound episode passes, and its blank joins are named" with scenarios {
  art = artwork(1, 30)
  expect_report([art[..10], art[10..] + flat(255, 6), flat(255, 6), artwork(2, 8)], 0, """
    4 slices, 50 px tall. No suspect joins.
    Not judged, at blank space: joins 2, 3.
    """)
}

test "one slice has no joins" with scenarios {
  expect_report([artwork(1, 1)], 0, "1 slice, 1 px tall. No suspect joins.")
}

test "a join between single rows is named as not judged" with scenarios {
  expect_report([artwork(1, 1), artwork(2, 1)], 0, """
    2 slices, 2 px tall. No suspect joins.
    Not judged, with too few rows nearby: join 1.
    """)
}

test "single rows aren't judged, however much they differ" with scenarios {
  with_tool(() => {
    write_file("a.txt", "0 100 200 50\n")
    write_file("b.txt", "200 30 0 150\n")
    expect_output("a.txt b.txt", 0, """
      2 slices, 2 px tall. No suspect joins.
      Not judged, with too few rows nearby: join 1.
      """)
  })
}

test "a missing strip and a change of width are reported" with scenarios {
  art = artwork(1, 40)
  expect_report([art[..7], art[7..12], art[30..], [[0, 0]]], 1, """
    4 slices, 23 px tall. 2 suspect joins.

    Join 2 at y=12, between b and c
      break: at x=0-95, so a strip may be missing or out of order
        the rows differ by 60.2 gray levels on average, against 4.0 nearby

    Join 3 at y=22, between c and d
      width: 96 px above, but 2 px below
    """)
}

test "a slice that has slid sideways is reported at both its joins" with scenarios {
  art = artwork(1, 30)
  expect_report([art[..10], slid(art[10..20], 3), art[20..]], 1, """
    3 slices, 30 px tall. 2 suspect joins.

    Join 1 at y=10, between a and b
      shift: the artwork below sits 3 px to the right

    Join 2 at y=20, between b and c
      shift: the artwork below sits 3 px to the left
    """)
}

fn columns(rows: [Row], start: Size, end: Size) -> List<Row> {
  rows.map(row => copy row[start..end])
}

test "a slice that's cropped further left is shifted to the right" with scenarios {
  with_tool(() => {
    (usual, further_left) = (columns(panorama, 2, 14), columns(panorama, 0, 12))
    write_episode("ep", [usual[..8], further_left[8..16], usual[16..]])
    expect_output("ep", 1, """
      3 slices, 24 px tall. 2 suspect joins.

      Join 1 at y=8, between ep/1.txt and ep/2.txt
        shift: the artwork below sits 2 px to the right

      Join 2 at y=16, between ep/2.txt and ep/3.txt
        shift: the artwork below sits 2 px to the left
      """)
  })
}

test "an overlap is reported with its exact size" with scenarios {
  art = artwork(1, 40)
  expect_report([art[..15], art[8..25], art[24..]], 1, """
    3 slices, 48 px tall. 2 suspect joins.

    Join 1 at y=15, between a and b
      overlap: 7 identical rows, at y=8-14 and again at y=15-21

    Join 2 at y=32, between b and c
      overlap: 1 identical row, at y=31 and again at y=32
    """)
}

test "a 16-bit picture can overlap a text slice, and a narrower slice is reported" with scenarios {
  with_tool(() => {
    grays = market[..8].map(row => row.map(gray => "{gray}").join(" ")).join("\n")
    write_file("ep/1.pgm", "P2\n# exported\n12 8\n65535\n{grays}\n")
    write_slice("ep/2.txt", market[5..14])
    write_slice("ep/3.txt", columns(market[14..], 0, 10))
    expect_output("ep", 1, """
      3 slices, 23 px tall. 2 suspect joins.

      Join 1 at y=8, between ep/1.pgm and ep/2.txt
        overlap: 3 identical rows, at y=5-7 and again at y=8-10

      Join 2 at y=17, between ep/2.txt and ep/3.txt
        width: 12 px above, but 10 px below
      """)
  })
}

test "a slice that's uploaded twice is found at any distance, unless it's blank" with scenarios {
  panel = flat(255, 5) + artwork(1, 10) + flat(255, 5)
  expect_report([panel, flat(255, 8), panel, flat(255, 8)], 1, """
    4 slices, 56 px tall. No suspect joins. Some slices are repeated.
    Not judged, at blank space: joins 1, 2, 3.

    Repeated slices
      c at y=28 is identical to a at y=0
    """)
}

test "a long patterned background isn't a repeated slice" with scenarios {
  page = hatched(120)
  expect_report([page[..30], page[30..60], page[60..90], page[90..]], 0, """
    4 slices, 120 px tall. No suspect joins.
    """)
}
