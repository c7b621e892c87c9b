// These tests run the real main on episodes that a careless repair would spoil.
import server/scenarios { write_file }
import ./repair_command { expect_output, with_tool }

const frame = "255 0 255 255 255 255 255 255 255 255 0 255\n"
const white = "255 255 255 255 255 255 255 255 255 255 255 255\n"

test "a mouth at the end of a slice is kept" with scenarios {
  with_tool(() => {
    mouth = "255 0 255 255 255 0 0 255 255 255 0 255\n"
    write_file("ep/1.txt", frame.repeat(12) + mouth.repeat(3))
    write_file("ep/2.txt", frame.repeat(12))
    expect_output("--repair out ep", 1, """
      Repaired into out, in the given order, with 0 rows trimmed
        001.pgm is ep/1.txt, whole
        002.pgm is ep/2.txt, whole

      2 slices, 27 px tall. 1 suspect join.

      Join 1 at y=15, between out/001.pgm and out/002.pgm
        break: at x=5-6, so a strip may be missing or out of order
          the rows differ by 42.5 gray levels on average, against 0.0 nearby
      """)
  })
}

test "a line across half of the columns is a hairline, and a shorter one isn't" with scenarios {
  with_tool(() => {
    write_file("ep/1.txt", frame.repeat(40) + "255 0 255 0 0 0 0 0 0 255 0 255\n")
    write_file("ep/2.txt", frame.repeat(40))
    write_file("ep/3.txt", "255 0 255 255 0 0 0 0 255 255 0 255\n" + frame.repeat(41))
    expect_output("ep", 1, """
      3 slices, 123 px tall. 2 suspect joins.

      Join 1 at y=41, between ep/1.txt and ep/2.txt
        hairline: 1 px at the bottom of ep/1.txt, at y=40

      Join 2 at y=81, between ep/2.txt and ep/3.txt
        break: at x=4-7, so a strip may be missing or out of order
          the rows differ by 85.0 gray levels on average, against 0.0 nearby
      """)
  })
}

test "a slice that was added later follows the one that it's named for" with scenarios {
  with_tool(() => {
    for at, name in ["1", "2", "2.5", "3", "3-2", "4.png", "4 (2).png", "4b"] {
      write_file("ep/{name}.txt", white.repeat(5) + frame.repeat(at + 1) + white.repeat(5))
    }

    expect_output("--repair out ep", 0, """
      Repaired into out, in the given order, with 0 rows trimmed
        001.pgm is ep/1.txt, whole
        002.pgm is ep/2.txt, whole
        003.pgm is ep/2.5.txt, whole
        004.pgm is ep/3.txt, whole
        005.pgm is ep/3-2.txt, whole
        006.pgm is ep/4.png.txt, whole
        007.pgm is ep/4 (2).png.txt, whole
        008.pgm is ep/4b.txt, whole

      8 slices, 116 px tall. No suspect joins.
      Not judged, at blank space: joins 1, 2, 3, 4, 5, 6, 7.
      """)
  })
}
