// These tests run the real main on episodes that a careless repair would spoil.
import server/scenarios { run_command, write_file }
import ./command/harness { expect_output, expect_refusal, with_tool }
import ./repair_command { write_lines }

const frame = "255 0 255 255 255 255 255 255 255 255 0 255\n"
const black = "0 0 0 0 0 0 0 0 0 0 0 0\n"
const white = "255 255 255 255 255 255 255 255 255 255 255 255\n"

test "a mouth at the end of a slice is kept" with scenarios {
  with_tool(() => {
    mouth = "255 0 255 255 255 0 0 255 255 255 0 255\n"
    write_file("ep/1.txt", frame.repeat(12) + mouth.repeat(3))
    write_file("ep/2.txt", frame.repeat(12))
    expect_output("--repair out ep", 1, """
      Repaired into out, in the given order, with 0 rows trimmed
        001.pgm is ep/1.txt, whole
        002.pgm is ep/2.txt, whole

      2 slices, 27 px tall. 1 suspect join.

      Join 1 at y=15, between out/001.pgm and out/002.pgm
        break: at x=5-6, so a strip may be missing or out of order
          the rows differ by 42.5 gray levels on average, against 0.0 nearby
      """)
  })
}

test "a line across half of the columns is a hairline, and a shorter one isn't" with scenarios {
  with_tool(() => {
    write_file("ep/1.txt", frame.repeat(40) + "255 0 255 0 0 0 0 0 0 255 0 255\n")
    write_file("ep/2.txt", frame.repeat(40))
    write_file("ep/3.txt", "255 0 255 255 0 0 0 0 255 255 0 255\n" + frame.repeat(41))
    expect_output("ep", 1, """
      3 slices, 123 px tall. 2 suspect joins.

      Join 1 at y=41, between ep/1.txt and ep/2.txt
        hairline: 1 px at the bottom of ep/1.txt, at y=40

      Join 2 at y=81, between ep/2.txt and ep/3.txt
        break: at x=4-7, so a strip may be missing or out of order
          the rows differ by 85.0 gray levels on average, against 0.0 nearby
      """)
  })
}

test "a slice that was added later follows the one that it's named for" with scenarios {
  with_tool(() => {
    for at, name in ["1", "2", "2.5", "3", "3-2", "4.png", "4 (2).png", "4b"] {
      write_file("ep/{name}.txt", white.repeat(5) + frame.repeat(at + 1) + white.repeat(5))
    }

    expect_output("--repair out ep", 0, """
      Repaired into out, in the given order, with 0 rows trimmed
        001.pgm is ep/1.txt, whole
        002.pgm is ep/2.txt, whole
        003.pgm is ep/2.5.txt, whole
        004.pgm is ep/3.txt, whole
        005.pgm is ep/3-2.txt, whole
        006.pgm is ep/4.png.txt, whole
        007.pgm is ep/4 (2).png.txt, whole
        008.pgm is ep/4b.txt, whole

      8 slices, 116 px tall. No suspect joins.
      Not judged, at blank space: joins 1, 2, 3, 4, 5, 6, 7.
      """)
  })
}

test "an episode that's numbered backwards is repaired only in the given order" with scenarios {
  with_tool(() => {
    write_lines(
      "ep/1.txt",
      """
        197 131 126 81 107 193 199 38 49 103 69 167
        190 125 119 86 103 186 203 45 43 99 63 171
        183 119 112 91 99 179 207 52 37 95 57 175
        176 113 105 96 95 172 211 59 31 91 51 179
        169 107 98 101 91 165 215 66 25 87 45 183
        162 101 91 106 87 158 219 73 31 83 39 187
        155 95 84 111 83 151 223 80 37 79 33 191
        148 89 77 116 79 144 223 87 43 75 27 195
        255 255 255 255 255 255 255 255 255 255 255 255
        255 255 255 255 255 255 255 255 255 255 255 255
        255 255 255 255 255 255 255 255 255 255 255 255
        255 255 255 255 255 255 255 255 255 255 255 255
        255 255 255 255 255 255 255 255 255 255 255 255
        """,
    )
    write_lines(
      "ep/2.txt",
      """
        255 255 255 255 255 255 255 255 255 255 255 255
        255 255 255 255 255 255 255 255 255 255 255 255
        255 255 255 255 255 255 255 255 255 255 255 255
        255 255 255 255 255 255 255 255 255 255 255 255
        255 255 255 255 255 255 255 255 255 255 255 255
        197 179 182 41 139 201 167 68 97 135 117 135
        204 173 175 46 135 208 171 61 91 131 111 139
        211 167 168 51 131 215 175 54 85 127 105 143
        218 161 161 56 127 222 179 47 79 123 99 147
        225 155 154 61 123 221 183 40 73 119 93 151
        218 149 147 66 119 214 187 33 67 115 87 155
        211 143 140 71 115 207 191 26 61 111 81 159
        204 137 133 76 111 200 195 31 55 107 75 163
        """,
    )
    write_lines(
      "ep/3.txt",
      """
        213 46 170 145 31 101 174 102 167 130 94 131
        208 53 166 138 27 97 180 95 174 134 90 138
        203 60 162 131 27 93 186 88 181 138 86 145
        198 67 158 124 31 89 192 81 188 142 82 152
        193 74 154 117 35 85 198 74 195 146 78 159
        188 81 150 110 39 81 204 67 202 150 74 166
        183 88 146 103 43 77 210 60 209 154 70 173
        178 95 142 96 47 73 216 53 216 158 66 180
        255 255 255 255 255 255 255 255 255 255 255 255
        255 255 255 255 255 255 255 255 255 255 255 255
        255 255 255 255 255 255 255 255 255 255 255 255
        255 255 255 255 255 255 255 255 255 255 255 255
        255 255 255 255 255 255 255 255 255 255 255 255
        """,
    )
    write_lines(
      "ep/4.txt",
      """
        197 60 202 201 63 133 126 158 111 98 126 75
        202 53 198 194 59 129 132 151 118 102 122 82
        207 46 194 187 55 125 138 144 125 106 118 89
        212 39 190 180 51 121 144 137 132 110 114 96
        217 32 186 173 47 117 150 130 139 114 110 103
        222 25 182 166 43 113 156 123 146 118 106 110
        223 32 178 159 39 109 162 116 153 122 102 117
        218 39 174 152 35 105 168 109 160 126 98 124
        """,
    )
    write_lines(
      "ep/5.txt",
      """
        255 255 255 255 255 255 255 255 255 255 255 255
        255 255 255 255 255 255 255 255 255 255 255 255
        255 255 255 255 255 255 255 255 255 255 255 255
        255 255 255 255 255 255 255 255 255 255 255 255
        255 255 255 255 255 255 255 255 255 255 255 255
        157 116 216 193 95 165 78 214 55 66 158 31
        162 109 220 200 91 161 84 207 62 70 154 26
        167 102 224 207 87 157 90 200 69 74 150 33
        172 95 222 214 83 153 96 193 76 78 146 40
        177 88 218 221 79 149 102 186 83 82 142 47
        182 81 214 222 75 145 108 179 90 86 138 54
        187 74 210 215 71 141 114 172 97 90 134 61
        192 67 206 208 67 137 120 165 104 94 130 68
        """,
    )

    expect_output("ep", 1, """
      5 slices, 60 px tall. 1 suspect join. Some slices fit better elsewhere.
      Not judged, at blank space: joins 1, 3, 4.

      Join 2 at y=26, between ep/2.txt and ep/3.txt
        break: at x=1-11, so a strip may be missing or out of order
          the rows differ by 55.2 gray levels on average, against 5.6 nearby

      Better fits that don't settle an order
        ep/1.txt fits just after ep/2.txt
        ep/4.txt fits just after ep/5.txt
        ep/3.txt fits just after ep/4.txt

      The upload read backwards fits about as well or better
        ep/5.txt
        ep/4.txt
        ep/3.txt
        ep/2.txt
        ep/1.txt
      """)
    expect_refusal(
      "--repair out ep",
      "the order isn't settled, so name the slices in order or add --keep-order",
    )

    kept = run_command("--repair out --keep-order ep")
    expect kept.exit_code == 1 and kept.stdout.starts_with("Repaired into out, in the given order,")
  })
}

test "a patterned gutter keeps its rows, and a real overlap still goes" with scenarios {
  with_tool(() => {
    odd = "235 205 235 205 235 205 235 205 235 205 235 205\n"
    even = "205 235 205 235 205 235 205 235 205 235 205 235\n"
    tile = odd.repeat(5) + even.repeat(10) + odd.repeat(5)
    panel = """
      104 128 103 159 36 134 67 145 122 192 135 219
      100 124 109 164 41 141 71 151 128 188 139 212
      96 120 115 169 46 148 75 157 134 184 143 205
      92 116 121 174 51 155 79 163 140 180 147 198
      88 112 127 179 56 162 83 169 146 176 151 191
      84 108 133 184 61 169 87 175 152 172 155 184
      80 104 139 189 66 176 91 181 158 168 159 177
      76 100 145 194 71 183 95 187 164 164 163 170
      72 96 151 199 76 190 99 193 170 160 167 163
      68 92 157 204 81 197 103 199 176 156 171 156
      64 88 163 209 86 204 107 205 182 152 175 149
      60 84 169 214 91 211 111 211 188 148 179 142
      """

    write_file("ep/1.txt", frame.repeat(40) + tile)
    write_lines("ep/2.txt", tile + tile.trim_suffix(odd) + panel)
    write_lines(
      "ep/3.txt",
      """
        68 92 157 204 81 197 103 199 176 156 171 156
        64 88 163 209 86 204 107 205 182 152 175 149
        60 84 169 214 91 211 111 211 188 148 179 142
        56 80 175 219 96 218 115 217 194 144 183 135
        52 76 181 224 101 225 119 223 200 140 187 128
        48 72 187 221 106 218 123 221 206 136 191 121
        44 68 193 216 111 211 127 215 212 132 195 114
        40 64 199 211 116 204 131 209 218 128 199 107
        36 60 205 206 121 197 135 203 224 124 203 100
        32 56 211 201 126 190 139 197 220 120 207 93
        28 52 217 196 131 183 143 191 214 116 211 86
        26 48 223 191 136 176 147 185 208 112 215 79
        30 44 221 186 141 169 151 179 202 108 219 72
        34 40 215 181 146 162 155 173 196 104 223 65
        38 36 209 176 151 155 159 167 190 100 223 58
        """,
    )

    expect_output("--repair out ep", 1, """
      Repaired into out, in the given order, with 3 rows trimmed
        001.pgm is ep/1.txt, whole
        002.pgm is ep/2.txt, whole
        003.pgm is ep/3.txt, rows 3-14

      3 slices, 123 px tall. 1 suspect join.

      Join 1 at y=60, between out/001.pgm and out/002.pgm
        overlap: 20 identical rows, at y=40-59 and again at y=60-79
      """)
  })
}

test "only the hairline goes, though it looks like the panel's bottom border" with scenarios {
  with_tool(() => {
    write_file("ep/1.txt", frame.repeat(60) + black)
    write_file("ep/2.txt", frame.repeat(50) + black.repeat(3) + white.repeat(20))
    expect_output("--repair out ep", 0, """
      Repaired into out, in the given order, with 1 row trimmed
        001.pgm is ep/1.txt, rows 0-59
        002.pgm is ep/2.txt, whole

      2 slices, 133 px tall. No suspect joins.
      """)
  })
}

test "a line below the cut is a hairline too, unless artwork is repeated with it" with scenarios {
  with_tool(() => {
    write_file("ep/1.txt", white.repeat(5) + black.repeat(3) + frame.repeat(40))
    write_lines(
      "ep/2.txt",
      black + frame.repeat(45) + """
        105 70 173 194 27 70 146 179 191 215 30 106
        109 77 178 200 33 66 150 184 198 219 25 99
        113 84 183 206 39 62 154 189 205 223 30 92
        117 91 188 212 45 58 158 194 212 223 35 85
        121 98 193 218 51 54 162 199 219 219 40 78
        125 105 198 224 57 50 166 204 224 215 45 71
        129 112 203 220 63 46 170 209 217 211 50 64
        133 119 208 214 69 42 174 214 210 207 55 57
        137 126 213 208 75 38 178 219 203 203 60 50
        141 133 218 202 81 34 182 224 196 199 65 43
        145 140 223 196 87 30 186 221 189 195 70 36
        149 147 222 190 93 26 190 216 182 191 75 29
        0 0 0 0 0 0 0 0 0 0 0 0
        """,
    )
    write_lines(
      "ep/3.txt",
      """
        141 133 218 202 81 34 182 224 196 199 65 43
        145 140 223 196 87 30 186 221 189 195 70 36
        149 147 222 190 93 26 190 216 182 191 75 29
        0 0 0 0 0 0 0 0 0 0 0 0
        153 154 217 184 99 28 194 211 175 187 80 28
        157 161 212 178 105 32 198 206 168 183 85 35
        161 168 207 172 111 36 202 201 161 179 90 42
        165 175 202 166 117 40 206 196 154 175 95 49
        169 182 197 160 123 44 210 191 147 171 100 56
        173 189 192 154 129 48 214 186 140 167 105 63
        177 196 187 148 135 52 218 181 133 163 110 70
        181 203 182 142 141 56 222 176 126 159 115 77
        185 210 177 136 147 60 224 171 119 155 120 84
        189 217 172 130 153 64 220 166 112 151 125 91
        193 224 167 124 159 68 216 161 105 147 130 98
        197 219 162 118 165 72 212 156 98 143 135 105
        """,
    )

    expect_output("ep", 1, """
      3 slices, 123 px tall. 2 suspect joins.

      Join 1 at y=48, between ep/1.txt and ep/2.txt
        hairline: 1 px at the top of ep/2.txt, at y=48

      Join 2 at y=107, between ep/2.txt and ep/3.txt
        overlap: 4 identical rows, at y=103-106 and again at y=107-110
      """)
  })
}
