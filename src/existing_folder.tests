// These tests run the real main with --repair, into a folder that the editor has already made.
import server/scenarios { write_file }
import ./command/harness { expect_output, expect_refusal, has_folder, with_tool }
import ./repair_command { write_lines }

// Four slices of one picture, from top to bottom.
const first = """
  128 227 102 35 177 208 58 66 214 168
  133 226 96 39 185 201 50 77 220 154
  138 225 89 43 193 194 43 88 225 139
  143 223 82 48 200 185 38 100 227 124
  148 221 76 53 206 176 33 112 228 109
  153 219 70 59 211 167 30 125 227 95
  158 216 64 65 216 157 28 138 224 81
  162 213 59 71 220 147 28 150 219 69
  """

const second = """
  167 210 54 78 223 136 29 162 212 57
  171 206 49 86 226 126 31 174 204 48
  176 202 45 93 227 116 35 185 195 40
  180 198 41 101 228 105 39 195 184 34
  184 193 38 109 228 95 45 204 172 30
  189 188 35 118 227 85 52 211 159 28
  192 183 33 126 225 76 60 218 146 29
  196 178 31 134 222 67 69 223 132 31
  """

const third = """
  200 173 29 142 218 59 79 226 118 36
  203 167 28 151 214 52 90 228 104 43
  206 162 28 159 208 46 101 228 91 52
  209 156 28 166 202 40 112 226 79 62
  212 150 29 174 196 36 123 223 67 74
  215 144 30 181 189 32 135 219 57 87
  217 138 32 188 181 30 146 213 48 101
  219 132 34 194 173 28 158 206 40 116
  """

const fourth = """
  221 126 37 200 164 28 169 197 35 131
  223 120 40 206 155 29 179 187 31 145
  224 114 43 211 146 31 188 176 28 160
  226 108 47 215 137 34 197 165 28 174
  227 102 52 219 127 38 205 153 30 186
  227 96 57 222 118 43 212 140 33 198
  228 90 62 225 109 49 218 128 38 208
  228 85 67 226 99 55 222 115 45 216
  """

fn write_with_overlap_and_hairline() {
  write_lines("ep/1.txt", first)
  write_lines("ep/2.txt", "{first.lines()[6..].join("\n")}\n{second}\n0 0 0 0 0 0 0 0 0 0")
  write_lines("ep/3.txt", third)
}

fn write_out_of_order(folder: Str) {
  for at, lines in [first, third, second, fourth] { write_lines("{folder}/{at + 1}.txt", lines) }
}

test "the folder keeps its thumbnail and script" with scenarios {
  with_tool(() => {
    write_with_overlap_and_hairline()
    write_lines("ep12/thumbnail.png", "thumbnail")
    write_lines("ep12/script.md", "Episode 12")
    expect_output("--repair ep12 ep", 0, """
      Repaired into ep12, in the given order, with 3 rows trimmed
        001.pgm is ep/1.txt, whole
        002.pgm is ep/2.txt, rows 2-9
        003.pgm is ep/3.txt, whole

      3 slices, 24 px tall. No suspect joins.
      """)
  })
}

test "the folder may be above the slices" with scenarios {
  with_tool(() => {
    write_out_of_order("ep12/raw")
    expect_output("--repair ep12/ ep12/raw", 0, """
      Repaired into ep12, in the likely order, with 0 rows trimmed
        001.pgm is ep12/raw/1.txt, whole
        002.pgm is ep12/raw/3.txt, whole
        003.pgm is ep12/raw/2.txt, whole
        004.pgm is ep12/raw/4.txt, whole

      4 slices, 32 px tall. No suspect joins.
      """)
  })
}

test "the given order can be kept" with scenarios {
  with_tool(() => {
    write_out_of_order("ep")
    write_file("out/.keep", "")
    expect_output("--repair out --keep-order ep", 1, """
      Repaired into out, in the given order, with 0 rows trimmed
        001.pgm is ep/1.txt, whole
        002.pgm is ep/2.txt, whole
        003.pgm is ep/3.txt, whole
        004.pgm is ep/4.txt, whole

      4 slices, 32 px tall. 3 suspect joins. Some slices fit better elsewhere.

      Join 1 at y=8, between out/001.pgm and out/002.pgm
        break: at x=0-9, so a strip may be missing or out of order
          the rows differ by 53.0 gray levels on average, against 6.9 nearby

      Join 2 at y=16, between out/002.pgm and out/003.pgm
        break: at x=0-9, so a strip may be missing or out of order
          the rows differ by 82.8 gray levels on average, against 6.7 nearby

      Join 3 at y=24, between out/003.pgm and out/004.pgm
        break: at x=0-9, so a strip may be missing or out of order
          the rows differ by 56.9 gray levels on average, against 6.4 nearby

      Suggested moves
        move out/003.pgm to just after out/001.pgm

      Likely order (as uploaded, wherever the artwork doesn't say)
        out/001.pgm
        out/003.pgm
        out/002.pgm
        out/004.pgm
      """)
  })
}

test "the report takes in a credits slice" with scenarios {
  with_tool(() => {
    write_with_overlap_and_hairline()
    write_lines(
      "out/credits.txt",
      """
        255 255 255 255 255 255 255 255 255 255
        255 255 255 255 255 255 255 255 255 255
        255 255 255 255 255 255 255 255 255 255
        255 255 255 255 255 255 255 255 255 255
        255 255 255 255 255 255 255 255 255 255
        255 255 255 255 255 255 255 255 255 255
        225 60 99 225 59 100 225 59 100 225
        224 55 106 223 53 110 222 50 114 220
        223 51 113 220 47 120 217 43 127 214
        221 47 120 217 42 131 211 37 141 205
        """,
    )
    expect_output("--repair out ep", 0, """
      Repaired into out, in the given order, with 3 rows trimmed
        001.pgm is ep/1.txt, whole
        002.pgm is ep/2.txt, rows 2-9
        003.pgm is ep/3.txt, whole

      4 slices, 34 px tall. No suspect joins.
      Not judged, at blank space: join 3.
      """)
  })
}

test "a file isn't taken for the folder, and the folders above it aren't made" with scenarios {
  with_tool(() => {
    write_lines("ep/1.txt", first)
    write_lines("out", "not a folder")
    expect_refusal("--repair out ep", "out: already exists")
    expect_refusal("--repair season2/ep12 ep", "season2/ep12: no such file or folder")
    expect not has_folder("season2")
  })
}
