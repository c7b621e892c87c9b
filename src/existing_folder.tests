// These tests run the real main with --repair, into a folder that the editor has already made.
import server/scenarios { write_file }
import ./command/harness {
  expect_output, expect_refusal, has_folder, with_tool, write_episode, write_slice,
}
import ./command/pictures { credits, narrow_blank, street }
import ./grid { Row }

const overlap_and_hairline: List<List<Row>> = [
  street[..8],
  street[6..16] + narrow_blank(0, 1),
  street[16..24],
]

const out_of_order: List<List<Row>> = [street[..8], street[16..24], street[8..16], street[24..]]

test "the folder keeps its thumbnail and script" with scenarios {
  with_tool(() => {
    write_episode("ep", overlap_and_hairline)
    write_file("ep12/thumbnail.png", "thumbnail")
    write_file("ep12/script.md", "Episode 12")
    expect_output("--repair ep12 ep", 0, """
      Repaired into ep12, in the given order, with 3 rows trimmed
        001.pgm is ep/1.txt, whole
        002.pgm is ep/2.txt, rows 2-9
        003.pgm is ep/3.txt, whole

      3 slices, 24 px tall. No suspect joins.
      """)
  })
}

test "the folder may be above the slices" with scenarios {
  with_tool(() => {
    write_episode("ep12/raw", out_of_order)
    expect_output("--repair ep12/ ep12/raw", 0, """
      Repaired into ep12, in the likely order, with 0 rows trimmed
        001.pgm is ep12/raw/1.txt, whole
        002.pgm is ep12/raw/3.txt, whole
        003.pgm is ep12/raw/2.txt, whole
        004.pgm is ep12/raw/4.txt, whole

      4 slices, 32 px tall. No suspect joins.
      """)
  })
}

test "the given order can be kept" with scenarios {
  with_tool(() => {
    write_episode("ep", out_of_order)
    write_file("out/.keep", "")
    expect_output("--repair out --keep-order ep", 1, """
      Repaired into out, in the given order, with 0 rows trimmed
        001.pgm is ep/1.txt, whole
        002.pgm is ep/2.txt, whole
        003.pgm is ep/3.txt, whole
        004.pgm is ep/4.txt, whole

      4 slices, 32 px tall. 3 suspect joins. Some slices fit better elsewhere.

      Join 1 at y=8, between out/001.pgm and out/002.pgm
        break: at x=0-9, so a strip may be missing or out of order
          the rows differ by 53.0 gray levels on average, against 6.9 nearby

      Join 2 at y=16, between out/002.pgm and out/003.pgm
        break: at x=0-9, so a strip may be missing or out of order
          the rows differ by 82.8 gray levels on average, against 6.7 nearby

      Join 3 at y=24, between out/003.pgm and out/004.pgm
        break: at x=0-9, so a strip may be missing or out of order
          the rows differ by 56.9 gray levels on average, against 6.4 nearby

      Suggested moves
        move out/003.pgm to just after out/001.pgm

      Likely order (as uploaded, wherever the artwork doesn't say)
        out/001.pgm
        out/003.pgm
        out/002.pgm
        out/004.pgm
      """)
  })
}

test "the report takes in a credits slice" with scenarios {
  with_tool(() => {
    write_episode("ep", overlap_and_hairline)
    write_slice("out/credits.txt", narrow_blank(255, 6) + credits)
    expect_output("--repair out ep", 0, """
      Repaired into out, in the given order, with 3 rows trimmed
        001.pgm is ep/1.txt, whole
        002.pgm is ep/2.txt, rows 2-9
        003.pgm is ep/3.txt, whole

      4 slices, 34 px tall. No suspect joins.
      Not judged, at blank space: join 3.
      """)
  })
}

test "a file isn't taken for the folder, and the folders above it aren't made" with scenarios {
  with_tool(() => {
    write_slice("ep/1.txt", street[..8])
    write_file("out", "not a folder")
    expect_refusal("--repair out ep", "out: already exists")
    expect_refusal("--repair season2/ep12 ep", "season2/ep12: no such file or folder")
    expect not has_folder("season2")
  })
}
