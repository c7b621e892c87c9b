// These tests run the real main on a simulated machine.
import server/scenarios { CommandResult, run_command, write_file }
import ./drawing { artwork, flat, slid }
import ./grid { Row }
import ./rows { level }

fn with_tool(scene: fn()) { scenarios.run(main, autostart: false, scene) }

fn refusal(message: Str) -> CommandResult {
  CommandResult { exit_code: 2, stderr: "seams: {message}\n" }
}

test "a slice that can't be read is refused" with scenarios {
  with_tool(() => {
    write_file("short", "P2 2 2 255 1 2 3")
    expect run_command("short") == refusal("short: the file ends before its last pixel")
    expect run_command("absent") == refusal("absent: no such file or folder")
    expect run_command("").exit_code == 2
  })
}

fn write_slice(name: Str, rows: [Row]) {
  write_file(name, rows.map(row => row.map(gray => "{gray / level}").join(" ")).join("\n"))
}

// Checks the slices, as files named a, b, c and so on.
fn expect_report(slices: [List<Row>], exit_code: u8, expected: Str) {
  with_tool(() => {
    names = List.filled_by(slices.size, at => "{Char('a' + u8(at))}")
    for at, name in names { write_slice(name, slices[at]) }
    expect run_command(names.join(" ")) == CommandResult { exit_code, stdout: "{expected}\n" }
  })
}

test "a sound episode passes, and its blank joins are named" with scenarios {
  art = artwork(1, 30)
  expect_report([art[..10], art[10..] + flat(255, 6), flat(255, 6), artwork(2, 8)], 0, """
    4 slices, 50 px tall. No suspect joins.
    Not judged, at blank space: joins 2, 3.
    """)
}

test "one slice has no joins" with scenarios {
  expect_report([artwork(1, 1)], 0, "1 slice, 1 px tall. No suspect joins.")
}

test "a missing strip and a change of width are reported" with scenarios {
  art = artwork(1, 40)
  expect_report([art[..7], art[7..12], art[30..], [[0, 0]]], 1, """
    4 slices, 23 px tall. 2 suspect joins.

    Join 2 at y=12, between b and c
      break: at x=0-95, so a strip may be missing or out of order
        the rows differ by 60.2 gray levels on average, against 4.0 nearby

    Join 3 at y=22, between c and d
      width: 96 px above, but 2 px below
    """)
}

test "an overlap is reported with its exact size" with scenarios {
  art = artwork(1, 40)
  expect_report([art[..15], art[8..25], art[24..]], 1, """
    3 slices, 48 px tall. 2 suspect joins.

    Join 1 at y=15, between a and b
      overlap: 7 identical rows, at y=8-14 and again at y=15-21

    Join 2 at y=32, between b and c
      overlap: 1 identical row, at y=31 and again at y=32
    """)
}

test "a slice that's uploaded twice is found at any distance, unless it's blank" with scenarios {
  panel = flat(255, 5) + artwork(1, 10) + flat(255, 5)
  expect_report([panel, flat(255, 8), panel, flat(255, 8)], 1, """
    4 slices, 56 px tall. No suspect joins. Some slices are repeated.
    Not judged, at blank space: joins 1, 2, 3.

    Repeated slices
      c at y=28 is identical to a at y=0
    """)
}

test "a slice that has slid sideways is reported at both its joins" with scenarios {
  art = artwork(1, 30)
  expect_report([art[..10], slid(art[10..20], 3), art[20..]], 1, """
    3 slices, 30 px tall. 2 suspect joins.

    Join 1 at y=10, between a and b
      shift: the artwork below sits 3 px to the right

    Join 2 at y=20, between b and c
      shift: the artwork below sits 3 px to the left
    """)
}

test "a hairline is reported, and the overlap behind it" with scenarios {
  art = artwork(1, 20)
  expect_report([art[..10] + flat(0, 1), flat(0, 2) + art[7..]], 1, """
    2 slices, 26 px tall. 1 suspect join.

    Join 1 at y=11, between a and b
      hairline: 1 px at the bottom of a, at y=10
      hairline: 2 px at the top of b, at y=11-12
      overlap: 3 identical rows, at y=7-9 and again at y=13-15
    """)
}

test "misplaced slices get moves and a likely order" with scenarios {
  art = flat(255, 6) + artwork(1, 48) + flat(255, 6)
  expect_report([art[24..36], art[36..48], art[48..], art[..12], art[12..24]], 1, """
    5 slices, 60 px tall. No suspect joins. Some slices fit better elsewhere.
    Not judged, at blank space: join 3.

    Suggested moves
      move d, e to the top

    Likely order (as uploaded, wherever the artwork doesn't say)
      d
      e
      a
      b
      c
    """)
}

test "a better fit is still named if it doesn't settle the order" with scenarios {
  art = artwork(1, 20)
  expect_report([art[..10], flat(255, 10), art[10..]], 1, """
    3 slices, 30 px tall. No suspect joins. Some slices fit better elsewhere.
    Not judged, at blank space: joins 1, 2.

    Better fits that don't settle an order
      c fits just after a
    """)
}

test "a folder's slices are taken in counting order" with scenarios {
  with_tool(() => {
    write_file("episode/cover.png", "")
    expect run_command("episode") == refusal("episode: there are no .pgm or .txt slices")

    art = artwork(1, 20)
    write_slice("episode/9.txt", art[..10])
    write_slice("episode/10.txt", art[10..])
    expect run_command("episode")
      == CommandResult { stdout: "2 slices, 20 px tall. No suspect joins.\n" }

    write_file("episode/11.txt", "")
    expect run_command("episode/") == refusal("episode/11.txt: there are no pixels")
  })
}
