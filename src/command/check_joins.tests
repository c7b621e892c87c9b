// What a check reports of sound joins, breaks, shifts, widths, overlaps and repeated slices.
import server/scenarios
import ../drawing { artwork, flat, hatched, slid }
import ./harness { expect_report }

test "a sound episode passes, and its blank joins are named" with scenarios {
  art = artwork(1, 30)
  expect_report([art[..10], art[10..] + flat(255, 6), flat(255, 6), artwork(2, 8)], 0, """
    4 slices, 50 px tall. No suspect joins.
    Not judged, at blank space: joins 2, 3.
    """)
}

test "one slice has no joins" with scenarios {
  expect_report([artwork(1, 1)], 0, "1 slice, 1 px tall. No suspect joins.")
}

test "a join between single rows is named as not judged" with scenarios {
  expect_report([artwork(1, 1), artwork(2, 1)], 0, """
    2 slices, 2 px tall. No suspect joins.
    Not judged, with too few rows nearby: join 1.
    """)
}

test "a missing strip and a change of width are reported" with scenarios {
  art = artwork(1, 40)
  expect_report([art[..7], art[7..12], art[30..], [[0, 0]]], 1, """
    4 slices, 23 px tall. 2 suspect joins.

    Join 2 at y=12, between b and c
      break: at x=0-95, so a strip may be missing or out of order
        the rows differ by 60.2 gray levels on average, against 4.0 nearby

    Join 3 at y=22, between c and d
      width: 96 px above, but 2 px below
    """)
}

test "a slice that has slid sideways is reported at both its joins" with scenarios {
  art = artwork(1, 30)
  expect_report([art[..10], slid(art[10..20], 3), art[20..]], 1, """
    3 slices, 30 px tall. 2 suspect joins.

    Join 1 at y=10, between a and b
      shift: the artwork below sits 3 px to the right

    Join 2 at y=20, between b and c
      shift: the artwork below sits 3 px to the left
    """)
}

test "an overlap is reported with its exact size" with scenarios {
  art = artwork(1, 40)
  expect_report([art[..15], art[8..25], art[24..]], 1, """
    3 slices, 48 px tall. 2 suspect joins.

    Join 1 at y=15, between a and b
      overlap: 7 identical rows, at y=8-14 and again at y=15-21

    Join 2 at y=32, between b and c
      overlap: 1 identical row, at y=31 and again at y=32
    """)
}

test "a slice that's uploaded twice is found at any distance, unless it's blank" with scenarios {
  panel = flat(255, 5) + artwork(1, 10) + flat(255, 5)
  expect_report([panel, flat(255, 8), panel, flat(255, 8)], 1, """
    4 slices, 56 px tall. No suspect joins. Some slices are repeated.
    Not judged, at blank space: joins 1, 2, 3.

    Repeated slices
      c at y=28 is identical to a at y=0
    """)
}

test "a long patterned background isn't a repeated slice" with scenarios {
  page = hatched(120)
  expect_report([page[..30], page[30..60], page[60..90], page[90..]], 0, """
    4 slices, 120 px tall. No suspect joins.
    """)
}
