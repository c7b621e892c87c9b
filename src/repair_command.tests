// These tests run the real main with --repair, on a simulated machine.
import random
import server/scenarios { CommandResult, check_concurrent, main_host, run_command, write_file }
import ./command/harness {
  expect_kept, expect_output, expect_refusal, files, with_tool, write_slice,
}
import ./decode { decode }
import ./drawing { artwork, flat, hatched }
import ./grid { Row }

pub fn write_lines(path: Str, lines: Str) { write_file(path, "{lines}\n") }

test "an episode is reordered and trimmed, once" with scenarios {
  with_tool(() => {
    write_lines(
      "ep/1.txt",
      """
        201 53 35 225 132 159 52 38 183 147
        208 48 37 225 141 170 55 42 191 137
        214 44 40 223 150 180 58 47 198 126
        218 40 43 221 159 189 61 53 205 116
        222 38 48 218 168 198 65 61 210 106
        224 36 53 213 176 206 68 70 215 96
        225 35 59 208 184 212 72 79 219 87
        225 35 67 202 191 217 76 90 222 78
        """,
    )
    write_lines(
      "ep/2.txt",
      """
        225 35 59 208 184 212 72 79 219 87
        225 35 67 202 191 217 76 90 222 78
        223 36 74 194 198 221 80 101 224 70
        220 38 83 187 204 224 85 112 225 62
        216 41 92 178 210 225 89 124 225 55
        210 45 101 169 214 225 94 136 224 50
        204 49 111 159 218 223 98 148 221 45
        197 55 121 149 221 220 103 159 218 41
        188 61 131 139 223 216 108 170 214 38
        179 67 141 129 225 210 112 181 209 36
        """,
    )
    write_lines(
      "ep/3.txt",
      """
        94 137 208 57 203 132 151 225 143 60
        84 146 213 51 197 121 156 224 133 67
        74 155 217 46 190 109 161 222 123 75
        66 164 221 42 183 98 166 219 113 84
        58 173 223 38 175 87 170 214 104 93
        51 181 225 36 167 77 174 207 94 102
        46 188 225 35 158 68 179 200 85 112
        41 195 224 35 149 60 183 191 77 123
        38 202 222 36 140 53 187 182 69 133
        """,
    )
    write_lines(
      "ep/4.txt",
      """
        169 75 151 119 225 203 117 190 203 35
        159 83 160 109 224 195 122 199 196 35
        148 91 170 99 223 186 127 207 188 37
        137 100 179 90 221 177 132 213 180 39
        126 109 187 81 218 166 137 218 171 43
        115 118 195 72 214 155 142 222 162 48
        104 127 202 64 209 144 147 224 153 53
        94 137 208 57 203 132 151 225 143 60
        255 255 255 255 255 255 255 255 255 255
        """,
    )
    write_lines(
      "ep/5.txt",
      """
        36 208 220 38 131 46 191 171 61 143
        35 213 216 42 122 42 194 160 55 153
        36 217 211 46 112 38 198 149 49 163
        37 220 205 51 103 36 201 137 44 172
        40 223 199 57 95 35 204 125 41 181
        45 224 191 64 86 36 207 114 38 190
        50 225 183 72 78 38 210 102 36 197
        57 225 175 81 71 41 213 91 35 204
        """,
    )
    write_lines(
      "want.txt",
      """
        223 36 74 194 198 221 80 101 224 70
        220 38 83 187 204 224 85 112 225 62
        216 41 92 178 210 225 89 124 225 55
        210 45 101 169 214 225 94 136 224 50
        204 49 111 159 218 223 98 148 221 45
        197 55 121 149 221 220 103 159 218 41
        188 61 131 139 223 216 108 170 214 38
        179 67 141 129 225 210 112 181 209 36
        """,
    )

    expect_output("--repair out ep", 0, """
      Repaired into out, in the likely order, with 4 rows trimmed
        001.pgm is ep/1.txt, whole
        002.pgm is ep/2.txt, rows 2-9
        003.pgm is ep/4.txt, rows 0-7
        004.pgm is ep/3.txt, rows 1-8
        005.pgm is ep/5.txt, whole

      5 slices, 40 px tall. No suspect joins.
      """)
    expect_output("out/002.pgm want.txt", 1, """
      2 slices, 16 px tall. 1 suspect join. Some slices are repeated.

      Join 1 at y=8, between out/002.pgm and want.txt
        overlap: 8 identical rows, at y=0-7 and again at y=8-15

      Repeated slices
        want.txt at y=8 is identical to out/002.pgm at y=0
      """)
    expect_refusal("--repair out ep", "out/001.pgm: already exists")
    expect_output("--repair kept --keep-order ep", 1, """
      Repaired into kept, in the given order, with 2 rows trimmed
        001.pgm is ep/1.txt, whole
        002.pgm is ep/2.txt, rows 2-9
        003.pgm is ep/3.txt, whole
        004.pgm is ep/4.txt, whole
        005.pgm is ep/5.txt, whole

      5 slices, 42 px tall. 3 suspect joins. Some slices fit better elsewhere.

      Join 2 at y=16, between kept/002.pgm and kept/003.pgm
        break: at x=0-9, so a strip may be missing or out of order
          the rows differ by 56.7 gray levels on average, against 7.0 nearby

      Join 3 at y=25, between kept/003.pgm and kept/004.pgm
        break: at x=0-9, so a strip may be missing or out of order
          the rows differ by 95.7 gray levels on average, against 7.3 nearby

      Join 4 at y=34, between kept/004.pgm and kept/005.pgm
        thin line: 1 px at y=33, between different pictures, so a strip may be missing

      Suggested moves
        move kept/004.pgm to just after kept/002.pgm

      Likely order (as uploaded, wherever the artwork doesn't say)
        kept/001.pgm
        kept/002.pgm
        kept/004.pgm
        kept/003.pgm
        kept/005.pgm
      """)
  })
}

test "a slice that's uploaded twice is left out, and a break stays" with scenarios {
  with_tool(() => {
    write_lines(
      "ep/1.txt",
      """
        106 101 163 178 49 35 46 219 71 70
        97 113 173 186 45 35 43 214 80 77
        88 125 182 193 41 36 40 208 90 85
        80 137 191 199 39 39 38 200 101 93
        73 150 199 205 37 43 36 192 112 102
        66 162 206 210 35 48 35 183 123 110
        59 173 212 214 35 54 35 173 135 119
        54 183 217 218 35 61 36 162 146 128
        """,
    )
    write_lines(
      "ep/2.txt",
      """
        48 193 221 221 36 70 37 151 158 137
        44 202 223 223 38 79 39 139 168 146
        41 209 225 225 41 89 42 128 179 155
        38 215 225 225 44 99 45 116 188 164
        36 220 224 225 48 110 49 105 197 172
        35 223 222 223 53 121 54 94 205 180
        35 225 218 221 58 133 59 83 211 187
        36 225 213 219 64 144 65 73 216 194
        """,
    )
    write_lines(
      "ep/3.txt",
      """
        48 193 221 221 36 70 37 151 158 137
        44 202 223 223 38 79 39 139 168 146
        41 209 225 225 41 89 42 128 179 155
        38 215 225 225 44 99 45 116 188 164
        36 220 224 225 48 110 49 105 197 172
        35 223 222 223 53 121 54 94 205 180
        35 225 218 221 58 133 59 83 211 187
        36 225 213 219 64 144 65 73 216 194
        """,
    )
    write_lines(
      "ep/4.txt",
      """
        0 0 0 0 0 0 0 0 0 0
        35 223 222 223 53 121 54 94 205 180
        35 225 218 221 58 133 59 83 211 187
        36 225 213 219 64 144 65 73 216 194
        38 223 208 215 70 155 71 64 221 200
        40 220 201 211 77 166 78 57 223 206
        44 215 193 206 85 176 85 50 225 211
        48 209 185 200 92 186 92 44 225 216
        53 202 175 194 100 195 100 40 223 219
        58 193 166 187 108 202 108 37 221 222
        65 183 155 180 117 209 116 35 217 224
        72 173 145 172 125 215 124 35 211 225
        """,
    )
    write_lines(
      "ep/5.txt",
      """
        223 57 56 35 221 86 223 213 35 97
        224 66 63 35 219 77 221 218 35 89
        225 75 71 36 215 68 218 222 37 81
        225 86 80 37 211 59 215 224 40 74
        223 97 89 40 206 52 211 225 44 67
        221 109 100 43 201 46 206 225 49 60
        218 121 110 47 195 42 201 223 56 54
        215 133 121 51 189 38 195 220 64 49
        """,
    )

    expect_output("--repair out ep", 1, """
      Repaired into out, in the given order, with 12 rows trimmed
        001.pgm is ep/1.txt, whole
        002.pgm is ep/2.txt, whole
        ep/3.txt is left out
        003.pgm is ep/4.txt, rows 4-11
        004.pgm is ep/5.txt, whole

      4 slices, 32 px tall. 1 suspect join.

      Join 3 at y=24, between out/003.pgm and out/004.pgm
        break: at x=0-9, so a strip may be missing or out of order
          the rows differ by 129.9 gray levels on average, against 6.2 nearby
      """)
  })
}

test "overlaps that may be meant are kept" with scenarios {
  with_tool(() => {
    write_lines(
      "ep/1.txt",
      """
        225 187 187 209 169 185 84 40 36 224
        225 179 192 214 159 180 93 42 35 224
        225 169 197 219 148 174 102 44 35 225
        223 159 202 222 137 169 111 47 37 225
        255 255 255 255 255 255 255 255 255 255
        255 255 255 255 255 255 255 255 255 255
        255 255 255 255 255 255 255 255 255 255
        255 255 255 255 255 255 255 255 255 255
        255 255 255 255 255 255 255 255 255 255
        225 103 199 72 62 168 138 50 225 225
        225 95 204 77 54 158 132 46 223 225
        223 87 209 82 48 148 126 43 221 225
        220 79 213 88 43 138 120 40 217 224
        255 255 255 255 255 255 255 255 255 255
        255 255 255 255 255 255 255 255 255 255
        255 255 255 255 255 255 255 255 255 255
        255 255 255 255 255 255 255 255 255 255
        255 255 255 255 255 255 255 255 255 255
        """,
    )
    write_lines(
      "ep/2.txt",
      """
        255 255 255 255 255 255 255 255 255 255
        255 255 255 255 255 255 255 255 255 255
        255 255 255 255 255 255 255 255 255 255
        255 255 255 255 255 255 255 255 255 255
        255 255 255 255 255 255 255 255 255 255
        225 103 199 72 62 168 138 50 225 225
        225 95 204 77 54 158 132 46 223 225
        223 87 209 82 48 148 126 43 221 225
        220 79 213 88 43 138 120 40 217 224
        255 255 255 255 255 255 255 255 255 255
        255 255 255 255 255 255 255 255 255 255
        255 255 255 255 255 255 255 255 255 255
        255 255 255 255 255 255 255 255 255 255
        255 255 255 255 255 255 255 255 255 255
        63 35 39 98 35 87 147 150 98 53
        72 36 37 89 35 93 141 144 93 61
        81 37 36 81 36 99 135 138 88 69
        92 39 35 74 39 106 129 132 83 79
        40 40 220 220 40 40 220 220 40 40
        40 220 220 40 40 220 220 40 40 220
        220 220 40 40 220 220 40 40 220 220
        40 40 220 220 40 40 220 220 40 40
        40 220 220 40 40 220 220 40 40 220
        220 220 40 40 220 220 40 40 220 220
        40 40 220 220 40 40 220 220 40 40
        40 220 220 40 40 220 220 40 40 220
        220 220 40 40 220 220 40 40 220 220
        40 40 220 220 40 40 220 220 40 40
        """,
    )
    write_lines(
      "ep/3.txt",
      """
        220 220 40 40 220 220 40 40 220 220
        40 40 220 220 40 40 220 220 40 40
        40 220 220 40 40 220 220 40 40 220
        220 220 40 40 220 220 40 40 220 220
        40 40 220 220 40 40 220 220 40 40
        40 220 220 40 40 220 220 40 40 220
        220 220 40 40 220 220 40 40 220 220
        40 40 220 220 40 40 220 220 40 40
        40 220 220 40 40 220 220 40 40 220
        220 220 40 40 220 220 40 40 220 220
        39 45 138 225 130 48 147 35 198 36
        37 50 150 224 120 43 135 37 203 38
        36 56 161 223 111 39 122 39 208 41
        35 63 172 221 101 37 110 43 212 45
        """,
    )

    expect_output("--repair out ep", 1, """
      Repaired into out, in the given order, with 0 rows trimmed
        001.pgm is ep/1.txt, whole
        002.pgm is ep/2.txt, whole
        003.pgm is ep/3.txt, whole

      3 slices, 60 px tall. 2 suspect joins.

      Join 1 at y=18, between out/001.pgm and out/002.pgm
        overlap: 14 identical rows, at y=4-17 and again at y=18-31

      Join 2 at y=46, between out/002.pgm and out/003.pgm
        overlap: 8 identical rows, at y=38-45 and again at y=46-53
      """)
  })
}

test "an unsettled order is refused, unless the given one is to be kept" with scenarios {
  with_tool(() => {
    write_lines(
      "ep/1.txt",
      """
        215 207 52 172 108 201 164 125 152 168
        217 202 59 161 99 204 159 132 161 176
        219 196 67 149 91 207 154 139 169 184
        221 189 76 137 83 210 149 146 177 191
        222 182 85 126 75 213 144 152 184 197
        223 174 95 114 68 215 139 159 191 203
        224 166 105 102 61 217 134 166 198 209
        225 157 116 91 55 219 129 172 204 213
        """,
    )
    write_lines(
      "ep/2.txt",
      """
        255 255 255 255 255 255 255 255 255 255
        255 255 255 255 255 255 255 255 255 255
        255 255 255 255 255 255 255 255 255 255
        255 255 255 255 255 255 255 255 255 255
        255 255 255 255 255 255 255 255 255 255
        224 109 198 38 179 225 131 222 55 153
        225 118 194 36 186 224 141 220 51 159
        225 127 190 35 193 222 151 219 47 164
        224 136 186 35 199 219 161 217 43 169
        223 145 181 36 205 214 171 214 41 174
        221 154 176 39 210 208 180 211 38 179
        218 163 172 42 214 201 188 209 37 184
        215 171 167 47 218 193 196 205 35 188
        255 255 255 255 255 255 255 255 255 255
        255 255 255 255 255 255 255 255 255 255
        255 255 255 255 255 255 255 255 255 255
        255 255 255 255 255 255 255 255 255 255
        255 255 255 255 255 255 255 255 255 255
        """,
    )
    write_lines(
      "ep/3.txt",
      """
        224 166 105 102 61 217 134 166 198 209
        225 157 116 91 55 219 129 172 204 213
        225 149 127 80 50 221 124 178 209 217
        225 140 138 71 45 222 119 184 214 221
        225 131 149 62 42 223 114 189 217 223
        224 122 160 54 39 224 109 195 221 224
        223 113 170 47 37 225 104 200 223 225
        222 104 180 42 35 225 99 204 224 225
        221 96 189 38 35 225 94 208 225 224
        219 88 197 36 36 225 89 212 225 222
        """,
    )

    expect_refusal(
      "--repair out ep",
      "the order isn't settled, so name the slices in order or add --keep-order",
    )
    write_lines("out/thumbnail.png", "thumbnail")
    expect_refusal(
      "--repair out ep",
      "the order isn't settled, so name the slices in order or add --keep-order",
    )
    expect_refusal("out", "out: there are no .pgm or .txt slices")
    expect_output("--repair out --keep-order ep", 1, """
      Repaired into out, in the given order, with 0 rows trimmed
        001.pgm is ep/1.txt, whole
        002.pgm is ep/2.txt, whole
        003.pgm is ep/3.txt, whole

      3 slices, 36 px tall. No suspect joins. Some slices fit better elsewhere.
      Not judged, at blank space: joins 1, 2.

      Better fits that don't settle an order
        out/003.pgm fits just after out/001.pgm
      """)
  })
}

// Three slices, of which the last two are swapped and overlap.
fn write_episode() {
  art = artwork(1, 30)
  for at, rows in [art[..10], art[18..], art[10..20]] { write_slice("ep/{at + 1}.pgm", rows) }
}

const repaired = """
  Repaired into out, in the likely order, with 2 rows trimmed
    001.pgm is ep/1.pgm, whole
    002.pgm is ep/3.pgm, whole
    003.pgm is ep/2.pgm, rows 2-11

  3 slices, 30 px tall. No suspect joins.
  """

test "the folder is named without a final slash, and holds only the slices" with scenarios {
  with_tool(() => {
    write_episode()
    expect_output("--repair out/ ep", 0, repaired)
    expect files().keys().filter(path => not path.starts_with("ep/")).sorted()
      == ["out/001.pgm", "out/002.pgm", "out/003.pgm"]
    expect_refusal("--repair out/ ep", "out/001.pgm: already exists")
  })
}

test "a file at the folder's name is refused" with scenarios {
  with_tool(() => {
    write_episode()
    expect_refusal("--repair ep/1.pgm ep", "ep/1.pgm: already exists")
    expect_refusal("--repair ep/1.pgm/ ep", "ep/1.pgm: already exists")
  })
}

test "a folder that's already there is used" with scenarios {
  name = each("empty", ".", "/")
  with_tool(() => {
    write_episode()
    main_host().edit_disk(disk => { disk.folders["empty"] = true })
    expect_output("--repair {name} ep", 0, repaired.replace("into out", "into {name}"))
  })
}

test "a repair into its own source folder keeps the sources, and the check takes them in"
    with scenarios {
  with_tool(() => {
    write_episode()
    before = files()
    outcome = run_command("--repair ep ep")
    report = run_command("ep").stdout
    expect outcome.exit_code == 1 and outcome.stdout.ends_with("rows 2-11\n\n{report}")
    expect report.starts_with("6 slices, 62 px tall.")
    expect_kept(before)
    expect_refusal("--repair ep --keep-order ep", "ep/001.pgm: already exists")
  })
}

test "the slices stay if the check that follows can't be made" with scenarios {
  other = each("script.txt", "4.png")
  with_tool(() => {
    write_episode()
    write_file("out/{other}", "Episode 12\n")
    outcome = run_command("--repair out ep")
    stderr = run_command("out").stderr
    expect stderr.starts_with("seams: out/{other}: ")
    expect outcome
      == CommandResult { exit_code: 2, stdout: "{repaired.cut_text("\n\n").0}\n\n", stderr }
    expect files().keys().filter(path => path.starts_with("out/")).sorted()
      == ["out/001.pgm", "out/002.pgm", "out/003.pgm", "out/{other}"]
  })
}

test "whatever the check refuses, the repair refuses too" with scenarios {
  with_tool(() => {
    write_episode()
    write_file("ep/4.png", "a picture")
    write_file("bare/cover.png", "a picture")
    write_file("short", "P2 2 2 255 1 2 3")
    for operands in ["ep", "bare", "ep/1.pgm short", "ep/1.pgm absent"] {
      message = run_command(operands).stderr.trim_prefix("seams: ").trim_suffix("\n")
      expect_refusal("--repair out {operands}", message)
      expect_refusal("--repair out --keep-order {operands}", message)
    }

    expect_refusal("--keep-order ep/1.pgm", "--keep-order needs --repair (see --help)")
  })
}

test "a failure to write says why, and the repair can be run again" with scenarios {
  with_tool(() => {
    write_episode()
    expect_refusal("--repair absent/out ep", "absent/out: no such file or folder")
    main_host().edit_disk(disk => { disk.free_bytes = 1500 })
    expect_refusal("--repair out ep", "out/002.pgm: the disk is full")
    main_host().edit_disk(disk => { disk.free_bytes = 1_000_000 })
    expect_output("--repair out ep", 0, repaired)
  })
}

test "of two repairs into one folder, one is refused" with scenarios {
  is_there = each(false, true)
  with_tool(() => {
    write_episode()
    if is_there { write_file("out/script.md", "Episode 12") }
    check_concurrent("--repair out ep", "--repair out --keep-order ep")
  })
}

test "no kill, power cut or failing disk leaves a part that the check accepts" with scenarios {
  is_there = each(false, true)
  with_tool(() => {
    write_episode()
    if is_there { write_file("out/script.md", "Episode 12") }
    before = files()
    var outcome = CommandResult {}
    simulate(() => { outcome = run_command("--repair out ep") })

    checked = run_command("out")
    if outcome.exit_code == 0 or checked.exit_code != 2 {
      expect checked == CommandResult { stdout: "3 slices, 30 px tall. No suspect joins.\n" }
    }

    expect_kept(before)
  })
}

// Cuts a page of panels, gutters and patterns, with overlaps, lines, doubled slices and a stray.
// Some of its grays need 16 bits.
fn messy_episode(edit rng: random.Rng) -> List<List<Row>> {
  deep: List<Row> = artwork(3, 9).map(row => row.map(gray => gray + 1))
  parts: List<List<Row>> = [artwork(1, 7), artwork(2, 30), deep, hatched(30), flat(255, 6)]
  var page = List<Row>(), slices = List<List<Row>>(), top = 0
  for _ in 0..5 { page += parts[rng.below(parts.size)] }
  while top < page.size {
    bottom = min(top + rng.between(1, 25), page.size)
    repeated = if rng.chance(0.5) { rng.below(top + 1) } else { 0 }
    rows = flat(0, rng.below(2)) + page[top - repeated..bottom] + flat(0, rng.below(2))
    slices += List.filled(if rng.chance(0.2) { 2 } else { 1 }, rows)
    top = bottom
  }

  slices.insert(rng.below(slices.size), slices.remove(rng.below(slices.size)))
  slices
}

// Crops a slice as an editor would, by words such as "rows 2-9".
fn cropped(rows: [Row], words: Str) -> List<Row> {
  if words == "whole" { return copy rows }
  numbers = words.split_in(ascii_set(" -")).filter_map(word => word.to_int())
  copy rows[numbers[0]..numbers[numbers.size - 1] + 1]
}

test "the listed cuts give the files, and the check follows them" (seed: u16) with scenarios {
  with_tool(() => {
    var rng = random.new(seed), sources = Map<Text, List<Row>>()
    for at, rows in messy_episode(edit rng) { sources["ep/{at + 1}.pgm"] = rows }
    for name, rows in sources { write_slice(name, rows) }

    is_settled = not run_command("ep").stdout.contains("don't settle an order")
    if not is_settled { expect run_command("--repair out ep").exit_code == 2 }
    outcome = run_command("--repair out {if is_settled { "" } else { "--keep-order " }}ep")
    (list, some(report)) = outcome.stdout.cut_text("\n\n") else panic("there's no report")
    expect run_command("out") == CommandResult { exit_code: outcome.exit_code, stdout: report }

    var written = files(), trimmed = 0
    written.retain((path, _) => not sources.has(path))
    for line in list.lines()[1..] {
      (subject, some(rest)) = line.trim().cut_text(" is ") else panic("it's no cut")
      (source, words) = if rest == "left out" { (subject, none) } else { rest.cut_text(", ") }
      rows = sources.swap_remove(source) else panic("a slice is listed twice")
      trimmed += rows.size
      kept = cropped(rows, words else continue)
      expect decode(written.swap_remove("out/{subject}") else panic("it's not written")).rows
        == kept
      trimmed -= kept.size
    }

    expect sources.is_empty() and written.is_empty() and list.contains(", with {trimmed} row")
  })
}

// Repairs a messy episode into a folder that has these files, or isn't there if there are none.
fn list_and_slices(seed: u16, others: [Text]) -> (Text, Map<Text, List<u8>>) {
  var list = "", written = Map<Text, List<u8>>()
  with_tool(() => {
    var rng = random.new(seed)
    for at, rows in messy_episode(edit rng) { write_slice("ep/{at + 1}.pgm", rows) }
    for name in others { write_slice("out/{name}", artwork(1, 7)) }

    before = files()
    outcome = run_command("--repair out --keep-order ep")
    (cuts, some(report)) = outcome.stdout.cut_text("\n\n") else panic("there's no report")
    expect run_command("out") == CommandResult { exit_code: outcome.exit_code, stdout: report }

    list = cuts
    written = files()
    for path, contents in before { expect written.swap_remove(path) == contents }
  })

  (list, written)
}

test "the slices and the list are the same whether or not the folder was there" (seed: u16)
    with scenarios {
  others: List<Text> = ["000.pgm", "0001.pgm", "001.txt", "2.pgm", "999.pgm", "unfinished.pgm"]
  expect list_and_slices(seed, others) == list_and_slices(seed, [])
}
