// These tests run the real main on episodes that a careless repair would spoil.
import server/scenarios { run_command }
import ./command/harness { expect_output, expect_refusal, with_tool, write_episode, write_slice }
import ./command/pictures { blank, chase, escape, frame, garden, gutter, inked }
import ./grid { Row }

test "a mouth at the end of a slice is kept" with scenarios {
  with_tool(() => {
    write_episode("ep", [frame(12) + inked(".#...##...#.", 3), frame(12)])
    expect_output("--repair out ep", 1, """
      Repaired into out, in the given order, with 0 rows trimmed
        001.pgm is ep/1.txt, whole
        002.pgm is ep/2.txt, whole

      2 slices, 27 px tall. 1 suspect join.

      Join 1 at y=15, between out/001.pgm and out/002.pgm
        break: at x=5-6, so a strip may be missing or out of order
          the rows differ by 42.5 gray levels on average, against 0.0 nearby
      """)
  })
}

test "a slice that was added later follows the one that it's named for" with scenarios {
  with_tool(() => {
    for at, name in ["1", "2", "2.5", "3", "3-2", "4.png", "4 (2).png", "4b"] {
      write_slice("ep/{name}.txt", gutter + frame(at + 1) + gutter)
    }

    expect_output("--repair out ep", 0, """
      Repaired into out, in the given order, with 0 rows trimmed
        001.pgm is ep/1.txt, whole
        002.pgm is ep/2.txt, whole
        003.pgm is ep/2.5.txt, whole
        004.pgm is ep/3.txt, whole
        005.pgm is ep/3-2.txt, whole
        006.pgm is ep/4.png.txt, whole
        007.pgm is ep/4 (2).png.txt, whole
        008.pgm is ep/4b.txt, whole

      8 slices, 116 px tall. No suspect joins.
      Not judged, at blank space: joins 1, 2, 3, 4, 5, 6, 7.
      """)
  })
}

test "an episode that's numbered backwards is repaired only in the given order" with scenarios {
  with_tool(() => {
    drawn: List<List<Row>> = [
      gutter + chase[..8],
      chase[8..16],
      chase[16..] + gutter,
      gutter + escape[..8],
      escape[8..] + gutter,
    ]
    write_episode("ep", drawn.reversed())

    expect_output("ep", 1, """
      5 slices, 60 px tall. 1 suspect join. Some slices fit better elsewhere.
      Not judged, at blank space: joins 1, 3, 4.

      Join 2 at y=26, between ep/2.txt and ep/3.txt
        break: at x=1-11, so a strip may be missing or out of order
          the rows differ by 55.2 gray levels on average, against 5.6 nearby

      Better fits that don't settle an order
        ep/1.txt fits just after ep/2.txt
        ep/4.txt fits just after ep/5.txt
        ep/3.txt fits just after ep/4.txt

      The upload read backwards fits about as well or better
        ep/5.txt
        ep/4.txt
        ep/3.txt
        ep/2.txt
        ep/1.txt
      """)
    expect_refusal(
      "--repair out ep",
      "the order isn't settled, so name the slices in order or add --keep-order",
    )

    kept = run_command("--repair out --keep-order ep")
    expect kept.exit_code == 1 and kept.stdout.starts_with("Repaired into out, in the given order,")
  })
}

test "a patterned gutter keeps its rows, and a real overlap still goes" with scenarios {
  with_tool(() => {
    odd = inked(".#.#.#.#.#.#", 5, ink: 205, paper: 235)
    even = inked("#.#.#.#.#.#.", 5, ink: 205, paper: 235)
    tile = odd + even + even + odd
    write_episode("ep", [frame(40) + tile, tile + tile[..19] + garden[..12], garden[9..]])
    expect_output("--repair out ep", 1, """
      Repaired into out, in the given order, with 3 rows trimmed
        001.pgm is ep/1.txt, whole
        002.pgm is ep/2.txt, whole
        003.pgm is ep/3.txt, rows 3-14

      3 slices, 123 px tall. 1 suspect join.

      Join 1 at y=60, between out/001.pgm and out/002.pgm
        overlap: 20 identical rows, at y=40-59 and again at y=60-79
      """)
  })
}

test "only the hairline goes, though it looks like the panel's bottom border" with scenarios {
  with_tool(() => {
    write_episode("ep", [frame(60) + blank(0, 1), frame(50) + blank(0, 3) + blank(255, 20)])
    expect_output("--repair out ep", 0, """
      Repaired into out, in the given order, with 1 row trimmed
        001.pgm is ep/1.txt, rows 0-59
        002.pgm is ep/2.txt, whole

      2 slices, 133 px tall. No suspect joins.
      """)
  })
}
