// These tests run the real main with --repair, on a simulated machine.
import random
import server/scenarios { CommandResult, check_concurrent, main_host, run_command, write_file }
import ./command/harness {
  expect_kept, expect_output, expect_refusal, files, with_tool, write_episode, write_slice,
}
import ./command/pictures {
  flashback, forest, ground, harbor, inked, logo, narrow_blank, narrow_gutter, river, sky, title,
}
import ./decode { decode }
import ./drawing { artwork, flat, hatched }
import ./grid { Row }

test "an episode is reordered and trimmed, once" with scenarios {
  with_tool(() => {
    // Slices 3 and 4 are swapped, and rows 6, 7 and 23 come twice.
    write_episode("ep", [
      harbor[..8],
      harbor[6..16],
      harbor[23..32],
      harbor[16..24] + narrow_blank(255, 1),
      harbor[32..],
    ])
    write_slice("want.txt", harbor[8..16])

    expect_output("--repair out ep", 0, """
      Repaired into out, in the likely order, with 4 rows trimmed
        001.pgm is ep/1.txt, whole
        002.pgm is ep/2.txt, rows 2-9
        003.pgm is ep/4.txt, rows 0-7
        004.pgm is ep/3.txt, rows 1-8
        005.pgm is ep/5.txt, whole

      5 slices, 40 px tall. No suspect joins.
      """)
    expect_output("out/002.pgm want.txt", 1, """
      2 slices, 16 px tall. 1 suspect join. Some slices are repeated.

      Join 1 at y=8, between out/002.pgm and want.txt
        overlap: 8 identical rows, at y=0-7 and again at y=8-15

      Repeated slices
        want.txt at y=8 is identical to out/002.pgm at y=0
      """)
    expect_refusal("--repair out ep", "out/001.pgm: already exists")
    expect_output("--repair kept --keep-order ep", 1, """
      Repaired into kept, in the given order, with 2 rows trimmed
        001.pgm is ep/1.txt, whole
        002.pgm is ep/2.txt, rows 2-9
        003.pgm is ep/3.txt, whole
        004.pgm is ep/4.txt, whole
        005.pgm is ep/5.txt, whole

      5 slices, 42 px tall. 3 suspect joins. Some slices fit better elsewhere.

      Join 2 at y=16, between kept/002.pgm and kept/003.pgm
        break: at x=0-9, so a strip may be missing or out of order
          the rows differ by 56.7 gray levels on average, against 7.0 nearby

      Join 3 at y=25, between kept/003.pgm and kept/004.pgm
        break: at x=0-9, so a strip may be missing or out of order
          the rows differ by 95.7 gray levels on average, against 7.3 nearby

      Join 4 at y=34, between kept/004.pgm and kept/005.pgm
        thin line: 1 px at y=33, between different pictures, so a strip may be missing

      Suggested moves
        move kept/004.pgm to just after kept/002.pgm

      Likely order (as uploaded, wherever the artwork doesn't say)
        kept/001.pgm
        kept/002.pgm
        kept/004.pgm
        kept/003.pgm
        kept/005.pgm
      """)
  })
}

test "a slice that's uploaded twice is left out, and a break stays" with scenarios {
  with_tool(() => {
    write_episode("ep", [
      forest[..8],
      forest[8..16],
      forest[8..16],
      narrow_blank(0, 1) + forest[13..24],
      forest[44..],
    ])

    expect_output("--repair out ep", 1, """
      Repaired into out, in the given order, with 12 rows trimmed
        001.pgm is ep/1.txt, whole
        002.pgm is ep/2.txt, whole
        ep/3.txt is left out
        003.pgm is ep/4.txt, rows 4-11
        004.pgm is ep/5.txt, whole

      4 slices, 32 px tall. 1 suspect join.

      Join 3 at y=24, between out/003.pgm and out/004.pgm
        break: at x=0-9, so a strip may be missing or out of order
          the rows differ by 129.9 gray levels on average, against 6.2 nearby
      """)
  })
}

test "overlaps that may be meant are kept" with scenarios {
  with_tool(() => {
    panel = narrow_gutter + logo + narrow_gutter
    tile =
      ["##..##..##", "#..##..##.", "..##..##.."].flat_map(row => inked(row, 1, ink: 40, paper: 220))
    pattern = List.filled_by(12, y => tile[y % 3])

    // The panel is drawn twice, and the pattern is out of step across its cut.
    write_episode("ep", [title + panel, panel + sky + pattern[..10], pattern[2..] + ground])
    expect_output("--repair out ep", 1, """
      Repaired into out, in the given order, with 0 rows trimmed
        001.pgm is ep/1.txt, whole
        002.pgm is ep/2.txt, whole
        003.pgm is ep/3.txt, whole

      3 slices, 60 px tall. 2 suspect joins.

      Join 1 at y=18, between out/001.pgm and out/002.pgm
        overlap: 14 identical rows, at y=4-17 and again at y=18-31

      Join 2 at y=46, between out/002.pgm and out/003.pgm
        overlap: 8 identical rows, at y=38-45 and again at y=46-53
      """)
  })
}

test "an unsettled order is refused, unless the given one is to be kept" with scenarios {
  with_tool(() => {
    write_episode("ep", [river[..8], narrow_gutter + flashback + narrow_gutter, river[6..]])
    expect_refusal(
      "--repair out ep",
      "the order isn't settled, so name the slices in order or add --keep-order",
    )
    write_file("out/thumbnail.png", "thumbnail")
    expect_refusal(
      "--repair out ep",
      "the order isn't settled, so name the slices in order or add --keep-order",
    )
    expect_refusal("out", "out: there are no .pgm or .txt slices")
    expect_output("--repair out --keep-order ep", 1, """
      Repaired into out, in the given order, with 0 rows trimmed
        001.pgm is ep/1.txt, whole
        002.pgm is ep/2.txt, whole
        003.pgm is ep/3.txt, whole

      3 slices, 36 px tall. No suspect joins. Some slices fit better elsewhere.
      Not judged, at blank space: joins 1, 2.

      Better fits that don't settle an order
        out/003.pgm fits just after out/001.pgm
      """)
  })
}

// Three slices, of which the last two are swapped and overlap.
fn write_swapped_episode() {
  art = artwork(1, 30)
  for at, rows in [art[..10], art[18..], art[10..20]] { write_slice("ep/{at + 1}.pgm", rows) }
}

const repaired = """
  Repaired into out, in the likely order, with 2 rows trimmed
    001.pgm is ep/1.pgm, whole
    002.pgm is ep/3.pgm, whole
    003.pgm is ep/2.pgm, rows 2-11

  3 slices, 30 px tall. No suspect joins.
  """

test "the folder is named without a final slash, and holds only the slices" with scenarios {
  with_tool(() => {
    write_swapped_episode()
    expect_output("--repair out/ ep", 0, repaired)
    expect files().keys().filter(path => not path.starts_with("ep/")).sorted()
      == ["out/001.pgm", "out/002.pgm", "out/003.pgm"]
    expect_refusal("--repair out/ ep", "out/001.pgm: already exists")
  })
}

test "a file at the folder's name is refused" with scenarios {
  with_tool(() => {
    write_swapped_episode()
    expect_refusal("--repair ep/1.pgm ep", "ep/1.pgm: already exists")
    expect_refusal("--repair ep/1.pgm/ ep", "ep/1.pgm: already exists")
  })
}

test "a folder that's already there is used" with scenarios {
  name = each("empty", ".", "/")
  with_tool(() => {
    write_swapped_episode()
    main_host().edit_disk(disk => { disk.folders["empty"] = true })
    expect_output("--repair {name} ep", 0, repaired.replace("into out", "into {name}"))
  })
}

test "a repair into its own source folder keeps the sources, and the check takes them in"
    with scenarios {
  with_tool(() => {
    write_swapped_episode()
    before = files()
    outcome = run_command("--repair ep ep")
    report = run_command("ep").stdout
    expect outcome.exit_code == 1 and outcome.stdout.ends_with("rows 2-11\n\n{report}")
    expect report.starts_with("6 slices, 62 px tall.")
    expect_kept(before)
    expect_refusal("--repair ep --keep-order ep", "ep/001.pgm: already exists")
  })
}

test "the slices stay if the check that follows can't be made" with scenarios {
  other = each("script.txt", "4.png")
  with_tool(() => {
    write_swapped_episode()
    write_file("out/{other}", "Episode 12\n")
    outcome = run_command("--repair out ep")
    stderr = run_command("out").stderr
    expect stderr.starts_with("seams: out/{other}: ")
    expect outcome
      == CommandResult { exit_code: 2, stdout: "{repaired.cut_text("\n\n").0}\n\n", stderr }
    expect files().keys().filter(path => path.starts_with("out/")).sorted()
      == ["out/001.pgm", "out/002.pgm", "out/003.pgm", "out/{other}"]
  })
}

test "whatever the check refuses, the repair refuses too" with scenarios {
  with_tool(() => {
    write_swapped_episode()
    write_file("ep/4.png", "a picture")
    write_file("bare/cover.png", "a picture")
    write_file("short", "P2 2 2 255 1 2 3")
    for operands in ["ep", "bare", "ep/1.pgm short", "ep/1.pgm absent"] {
      message = run_command(operands).stderr.trim_prefix("seams: ").trim_suffix("\n")
      expect_refusal("--repair out {operands}", message)
      expect_refusal("--repair out --keep-order {operands}", message)
    }

    expect_refusal("--keep-order ep/1.pgm", "--keep-order needs --repair (see --help)")
  })
}

test "a failure to write says why, and the repair can be run again" with scenarios {
  with_tool(() => {
    write_swapped_episode()
    expect_refusal("--repair absent/out ep", "absent/out: no such file or folder")
    main_host().edit_disk(disk => { disk.free_bytes = 1500 })
    expect_refusal("--repair out ep", "out/002.pgm: the disk is full")
    main_host().edit_disk(disk => { disk.free_bytes = 1_000_000 })
    expect_output("--repair out ep", 0, repaired)
  })
}

test "of two repairs into one folder, one is refused" with scenarios {
  is_there = each(false, true)
  with_tool(() => {
    write_swapped_episode()
    if is_there { write_file("out/script.md", "Episode 12") }
    check_concurrent("--repair out ep", "--repair out --keep-order ep")
  })
}

test "no kill, power cut or failing disk leaves a part that the check accepts" with scenarios {
  is_there = each(false, true)
  with_tool(() => {
    write_swapped_episode()
    if is_there { write_file("out/script.md", "Episode 12") }
    before = files()
    var outcome = CommandResult {}
    simulate(() => { outcome = run_command("--repair out ep") })

    checked = run_command("out")
    if outcome.exit_code == 0 or checked.exit_code != 2 {
      expect checked == CommandResult { stdout: "3 slices, 30 px tall. No suspect joins.\n" }
    }

    expect_kept(before)
  })
}

// Cuts a page of panels, gutters and patterns, with overlaps, lines, doubled slices and a stray.
// Some of its grays need 16 bits.
fn messy_episode(edit rng: random.Rng) -> List<List<Row>> {
  deep: List<Row> = artwork(3, 9).map(row => row.map(gray => gray + 1))
  parts: List<List<Row>> = [artwork(1, 7), artwork(2, 30), deep, hatched(30), flat(255, 6)]
  var page = List<Row>(), slices = List<List<Row>>(), top = 0
  for _ in 0..5 { page += parts[rng.below(parts.size)] }
  while top < page.size {
    bottom = min(top + rng.between(1, 25), page.size)
    repeated = if rng.chance(0.5) { rng.below(top + 1) } else { 0 }
    rows = flat(0, rng.below(2)) + page[top - repeated..bottom] + flat(0, rng.below(2))
    slices += List.filled(if rng.chance(0.2) { 2 } else { 1 }, rows)
    top = bottom
  }

  slices.insert(rng.below(slices.size), slices.remove(rng.below(slices.size)))
  slices
}

// Crops a slice as an editor would, by words such as "rows 2-9".
fn cropped(rows: [Row], words: Str) -> List<Row> {
  if words == "whole" { return copy rows }
  numbers = words.split_in(ascii_set(" -")).filter_map(word => word.to_int())
  copy rows[numbers[0]..numbers[numbers.size - 1] + 1]
}

test "the listed cuts give the files, and the check follows them" (seed: u16) with scenarios {
  with_tool(() => {
    var rng = random.new(seed), sources = Map<Text, List<Row>>()
    for at, rows in messy_episode(edit rng) { sources["ep/{at + 1}.pgm"] = rows }
    for name, rows in sources { write_slice(name, rows) }

    is_settled = not run_command("ep").stdout.contains("don't settle an order")
    if not is_settled { expect run_command("--repair out ep").exit_code == 2 }
    outcome = run_command("--repair out {if is_settled { "" } else { "--keep-order " }}ep")
    (list, some(report)) = outcome.stdout.cut_text("\n\n") else panic("there's no report")
    expect run_command("out") == CommandResult { exit_code: outcome.exit_code, stdout: report }

    var written = files(), trimmed = 0
    written.retain((path, _) => not sources.has(path))
    for line in list.lines()[1..] {
      (subject, some(rest)) = line.trim().cut_text(" is ") else panic("it's no cut")
      (source, words) = if rest == "left out" { (subject, none) } else { rest.cut_text(", ") }
      rows = sources.swap_remove(source) else panic("a slice is listed twice")
      trimmed += rows.size
      kept = cropped(rows, words else continue)
      expect decode(written.swap_remove("out/{subject}") else panic("it's not written")).rows
        == kept
      trimmed -= kept.size
    }

    expect sources.is_empty() and written.is_empty() and list.contains(", with {trimmed} row")
  })
}

// Repairs a messy episode into a folder that has these files, or isn't there if there are none.
fn list_and_slices(seed: u16, others: [Text]) -> (Text, Map<Text, List<u8>>) {
  var list = "", written = Map<Text, List<u8>>()
  with_tool(() => {
    var rng = random.new(seed)
    for at, rows in messy_episode(edit rng) { write_slice("ep/{at + 1}.pgm", rows) }
    for name in others { write_slice("out/{name}", artwork(1, 7)) }

    before = files()
    outcome = run_command("--repair out --keep-order ep")
    (cuts, some(report)) = outcome.stdout.cut_text("\n\n") else panic("there's no report")
    expect run_command("out") == CommandResult { exit_code: outcome.exit_code, stdout: report }

    list = cuts
    written = files()
    for path, contents in before { expect written.swap_remove(path) == contents }
  })

  (list, written)
}

test "the slices and the list are the same whether or not the folder was there" (seed: u16)
    with scenarios {
  others: List<Text> = ["000.pgm", "0001.pgm", "001.txt", "2.pgm", "999.pgm", "unfinished.pgm"]
  expect list_and_slices(seed, others) == list_and_slices(seed, [])
}
