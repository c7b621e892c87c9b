// Which order a repair uses, and when it refuses to choose one.
import server/scenarios { run_command, write_file }
import ../grid { Row }
import ./harness { expect_output, expect_refusal, with_tool, write_episode, write_slice }
import ./pictures { chase, escape, flashback, frame, gutter, narrow_gutter, river, street }

test "a slice that was added later follows the one that it's named for" with scenarios {
  with_tool(() => {
    for at, name in ["1", "2", "2.5", "3", "3-2", "4.png", "4 (2).png", "4b"] {
      write_slice("ep/{name}.txt", gutter + frame(at + 1) + gutter)
    }

    expect_output("--repair out ep", 0, """
      Repaired into out, in the given order, with 0 rows trimmed
        001.pgm is ep/1.txt, whole
        002.pgm is ep/2.txt, whole
        003.pgm is ep/2.5.txt, whole
        004.pgm is ep/3.txt, whole
        005.pgm is ep/3-2.txt, whole
        006.pgm is ep/4.png.txt, whole
        007.pgm is ep/4 (2).png.txt, whole
        008.pgm is ep/4b.txt, whole

      8 slices, 116 px tall. No suspect joins.
      Not judged, at blank space: joins 1, 2, 3, 4, 5, 6, 7.
      """)
  })
}

test "the given order can be kept" with scenarios {
  with_tool(() => {
    write_episode("ep", [street[..8], street[16..24], street[8..16], street[24..]])
    write_file("out/.keep", "")
    expect_output("--repair out --keep-order ep", 1, """
      Repaired into out, in the given order, with 0 rows trimmed
        001.pgm is ep/1.txt, whole
        002.pgm is ep/2.txt, whole
        003.pgm is ep/3.txt, whole
        004.pgm is ep/4.txt, whole

      4 slices, 32 px tall. 3 suspect joins. Some slices fit better elsewhere.

      Join 1 at y=8, between out/001.pgm and out/002.pgm
        break: at x=0-9, so a strip may be missing or out of order
          the rows differ by 53.0 gray levels on average, against 6.9 nearby

      Join 2 at y=16, between out/002.pgm and out/003.pgm
        break: at x=0-9, so a strip may be missing or out of order
          the rows differ by 82.8 gray levels on average, against 6.7 nearby

      Join 3 at y=24, between out/003.pgm and out/004.pgm
        break: at x=0-9, so a strip may be missing or out of order
          the rows differ by 56.9 gray levels on average, against 6.4 nearby

      Suggested moves
        move out/003.pgm to just after out/001.pgm

      Likely order (as uploaded, wherever the artwork doesn't say)
        out/001.pgm
        out/003.pgm
        out/002.pgm
        out/004.pgm
      """)
  })
}

test "an unsettled order is refused, unless the given one is to be kept" with scenarios {
  with_tool(() => {
    write_episode("ep", [river[..8], narrow_gutter + flashback + narrow_gutter, river[6..]])
    expect_refusal(
      "--repair out ep",
      "the order isn't settled, so name the slices in order or add --keep-order",
    )
    write_file("out/thumbnail.png", "thumbnail")
    expect_refusal(
      "--repair out ep",
      "the order isn't settled, so name the slices in order or add --keep-order",
    )
    expect_refusal("out", "out: there are no .pgm or .txt slices")
    expect_output("--repair out --keep-order ep", 1, """
      Repaired into out, in the given order, with 0 rows trimmed
        001.pgm is ep/1.txt, whole
        002.pgm is ep/2.txt, whole
        003.pgm is ep/3.txt, whole

      3 slices, 36 px tall. No suspect joins. Some slices fit better elsewhere.
      Not judged, at blank space: joins 1, 2.

      Better fits that don't settle an order
        out/003.pgm fits just after out/001.pgm
      """)
  })
}

test "an episode that's numbered backwards is repaired only in the given order" with scenarios {
  with_tool(() => {
    drawn: List<List<Row>> = [
      gutter + chase[..8],
      chase[8..16],
      chase[16..] + gutter,
      gutter + escape[..8],
      escape[8..] + gutter,
    ]
    write_episode("ep", drawn.reversed())

    expect_output("ep", 1, """
      5 slices, 60 px tall. 1 suspect join. Some slices fit better elsewhere.
      Not judged, at blank space: joins 1, 3, 4.

      Join 2 at y=26, between ep/2.txt and ep/3.txt
        break: at x=1-11, so a strip may be missing or out of order
          the rows differ by 55.2 gray levels on average, against 5.6 nearby

      Better fits that don't settle an order
        ep/1.txt fits just after ep/2.txt
        ep/4.txt fits just after ep/5.txt
        ep/3.txt fits just after ep/4.txt

      The upload read backwards fits about as well or better
        ep/5.txt
        ep/4.txt
        ep/3.txt
        ep/2.txt
        ep/1.txt
      """)
    expect_refusal(
      "--repair out ep",
      "the order isn't settled, so name the slices in order or add --keep-order",
    )

    kept = run_command("--repair out --keep-order ep")
    expect kept.exit_code == 1 and kept.stdout.starts_with("Repaired into out, in the given order,")
  })
}
