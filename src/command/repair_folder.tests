// Where a repair writes, what it leaves alone there, and what a refusal or a failure leaves.
import random
import server/scenarios { CommandResult, check_concurrent, main_host, run_command, write_file }
import ../drawing { artwork, messy_episode }
import ../grid { Row }
import ./harness {
  expect_kept, expect_output, expect_refusal, files, has_folder, with_tool, write_episode,
  write_slice,
}
import ./pictures { credits, narrow_blank, street }

// Three slices, of which the last two are swapped and overlap.
fn write_swapped_episode() {
  art = artwork(1, 30)
  for at, rows in [art[..10], art[18..], art[10..20]] { write_slice("ep/{at + 1}.pgm", rows) }
}

const repaired = """
  Repaired into out, in the likely order, with 2 rows trimmed
    001.pgm is ep/1.pgm, whole
    002.pgm is ep/3.pgm, whole
    003.pgm is ep/2.pgm, rows 2-11

  3 slices, 30 px tall. No suspect joins.
  """

test "the folder is named without a final slash, and holds only the slices" with scenarios {
  with_tool(() => {
    write_swapped_episode()
    expect_output("--repair out/ ep", 0, repaired)
    expect files().keys().filter(path => not path.starts_with("ep/")).sorted()
      == ["out/001.pgm", "out/002.pgm", "out/003.pgm"]
    expect_refusal("--repair out/ ep", "out/001.pgm: already exists")
  })
}

test "a folder that's already there is used" with scenarios {
  name = each("empty", ".", "/")
  with_tool(() => {
    write_swapped_episode()
    main_host().edit_disk(disk => { disk.folders["empty"] = true })
    expect_output("--repair {name} ep", 0, repaired.replace("into out", "into {name}"))
  })
}

const overlap_and_hairline: List<List<Row>> = [
  street[..8],
  street[6..16] + narrow_blank(0, 1),
  street[16..24],
]

test "the folder keeps its thumbnail and script" with scenarios {
  with_tool(() => {
    write_episode("ep", overlap_and_hairline)
    write_file("ep12/thumbnail.png", "thumbnail")
    write_file("ep12/script.md", "Episode 12")
    expect_output("--repair ep12 ep", 0, """
      Repaired into ep12, in the given order, with 3 rows trimmed
        001.pgm is ep/1.txt, whole
        002.pgm is ep/2.txt, rows 2-9
        003.pgm is ep/3.txt, whole

      3 slices, 24 px tall. No suspect joins.
      """)
  })
}

test "the folder may be above the slices" with scenarios {
  with_tool(() => {
    write_episode("ep12/raw", [street[..8], street[16..24], street[8..16], street[24..]])
    expect_output("--repair ep12/ ep12/raw", 0, """
      Repaired into ep12, in the likely order, with 0 rows trimmed
        001.pgm is ep12/raw/1.txt, whole
        002.pgm is ep12/raw/3.txt, whole
        003.pgm is ep12/raw/2.txt, whole
        004.pgm is ep12/raw/4.txt, whole

      4 slices, 32 px tall. No suspect joins.
      """)
  })
}

// Repairs a messy episode into a folder that has these files, or isn't there if there are none.
fn list_and_slices(seed: u16, others: [Text]) -> (Text, Map<Text, List<u8>>) {
  var list = "", written = Map<Text, List<u8>>()
  with_tool(() => {
    var rng = random.new(seed)
    for at, rows in messy_episode(edit rng) { write_slice("ep/{at + 1}.pgm", rows) }
    for name in others { write_slice("out/{name}", artwork(1, 7)) }

    before = files()
    outcome = run_command("--repair out --keep-order ep")
    (cuts, some(report)) = outcome.stdout.cut_text("\n\n") else panic("there's no report")
    expect run_command("out") == CommandResult { exit_code: outcome.exit_code, stdout: report }

    list = cuts
    written = files()
    for path, contents in before { expect written.swap_remove(path) == contents }
  })

  (list, written)
}

test "the slices and the list are the same whether or not the folder was there" (seed: u16)
    with scenarios {
  others: List<Text> = ["000.pgm", "0001.pgm", "001.txt", "2.pgm", "999.pgm", "unfinished.pgm"]
  expect list_and_slices(seed, others) == list_and_slices(seed, [])
}

test "the report takes in a credits slice" with scenarios {
  with_tool(() => {
    write_episode("ep", overlap_and_hairline)
    write_slice("out/credits.txt", narrow_blank(255, 6) + credits)
    expect_output("--repair out ep", 0, """
      Repaired into out, in the given order, with 3 rows trimmed
        001.pgm is ep/1.txt, whole
        002.pgm is ep/2.txt, rows 2-9
        003.pgm is ep/3.txt, whole

      4 slices, 34 px tall. No suspect joins.
      Not judged, at blank space: join 3.
      """)
  })
}

test "a repair into its own source folder keeps the sources, and the check takes them in"
    with scenarios {
  with_tool(() => {
    write_swapped_episode()
    before = files()
    outcome = run_command("--repair ep ep")
    report = run_command("ep").stdout
    expect outcome.exit_code == 1 and outcome.stdout.ends_with("rows 2-11\n\n{report}")
    expect report.starts_with("6 slices, 62 px tall.")
    expect_kept(before)
    expect_refusal("--repair ep --keep-order ep", "ep/001.pgm: already exists")
  })
}

test "the slices stay if the check that follows can't be made" with scenarios {
  other = each("script.txt", "4.png")
  with_tool(() => {
    write_swapped_episode()
    write_file("out/{other}", "Episode 12\n")
    outcome = run_command("--repair out ep")
    stderr = run_command("out").stderr
    expect stderr.starts_with("seams: out/{other}: ")
    expect outcome
      == CommandResult { exit_code: 2, stdout: "{repaired.cut_text("\n\n").0}\n\n", stderr }
    expect files().keys().filter(path => path.starts_with("out/")).sorted()
      == ["out/001.pgm", "out/002.pgm", "out/003.pgm", "out/{other}"]
  })
}

test "a file at the folder's name is refused" with scenarios {
  with_tool(() => {
    write_swapped_episode()
    expect_refusal("--repair ep/1.pgm ep", "ep/1.pgm: already exists")
    expect_refusal("--repair ep/1.pgm/ ep", "ep/1.pgm: already exists")
    expect_refusal("--repair ep/1.pgm absent", "ep/1.pgm: already exists")
  })
}

test "a file isn't taken for the folder, and the folders above it aren't made" with scenarios {
  with_tool(() => {
    write_slice("ep/1.txt", street[..8])
    write_file("out", "not a folder")
    expect_refusal("--repair out ep", "out: already exists")
    expect_refusal("--repair season2/ep12 ep", "season2/ep12: no such file or folder")
    expect not has_folder("season2")
  })
}

test "whatever the check refuses, the repair refuses too" with scenarios {
  with_tool(() => {
    write_swapped_episode()
    write_file("ep/4.png", "a picture")
    write_file("bare/cover.png", "a picture")
    write_file("short", "P2 2 2 255 1 2 3")
    for operands in ["ep", "bare", "ep/1.pgm short", "ep/1.pgm absent"] {
      message = run_command(operands).stderr.trim_prefix("seams: ").trim_suffix("\n")
      expect_refusal("--repair out {operands}", message)
      expect_refusal("--repair out --keep-order {operands}", message)
    }

    expect_refusal("--keep-order ep/1.pgm", "--keep-order needs --repair (see --help)")
  })
}

test "a failure to write says why, and the repair can be run again" with scenarios {
  with_tool(() => {
    write_swapped_episode()
    expect_refusal("--repair absent/out ep", "absent/out: no such file or folder")
    main_host().edit_disk(disk => { disk.free_bytes = 1500 })
    expect_refusal("--repair out ep", "out/002.pgm: the disk is full")
    main_host().edit_disk(disk => { disk.free_bytes = 1_000_000 })
    expect_output("--repair out ep", 0, repaired)
  })
}

test "of two repairs into one folder, one is refused" with scenarios {
  is_there = each(false, true)
  with_tool(() => {
    write_swapped_episode()
    if is_there { write_file("out/script.md", "Episode 12") }
    check_concurrent("--repair out ep", "--repair out --keep-order ep")
  })
}

test "no kill, power cut or failing disk leaves a part that the check accepts" with scenarios {
  is_there = each(false, true)
  with_tool(() => {
    write_swapped_episode()
    if is_there { write_file("out/script.md", "Episode 12") }
    before = files()
    var outcome = CommandResult {}
    simulate(() => { outcome = run_command("--repair out ep") })

    checked = run_command("out")
    if outcome.exit_code == 0 or checked.exit_code != 2 {
      expect checked == CommandResult { stdout: "3 slices, 30 px tall. No suspect joins.\n" }
    }

    expect_kept(before)
  })
}
