// Which rows a repair trims, and which it keeps.
import random
import server/scenarios { CommandResult, run_command }
import ../decode { decode }
import ../drawing { messy_episode }
import ../grid { Row }
import ./harness { expect_output, expect_refusal, files, with_tool, write_episode, write_slice }
import ./pictures {
  blank, bridge, forest, frame, garden, ground, harbor, inked, logo, narrow_blank, narrow_gutter,
  sky, title,
}

test "an episode is reordered and trimmed, once" with scenarios {
  with_tool(() => {
    // Slices 3 and 4 are swapped, and rows 6, 7 and 23 come twice.
    write_episode("ep", [
      harbor[..8],
      harbor[6..16],
      harbor[23..32],
      harbor[16..24] + narrow_blank(255, 1),
      harbor[32..],
    ])
    write_slice("want.txt", harbor[8..16])

    expect_output("--repair out ep", 0, """
      Repaired into out, in the likely order, with 4 rows trimmed
        001.pgm is ep/1.txt, whole
        002.pgm is ep/2.txt, rows 2-9
        003.pgm is ep/4.txt, rows 0-7
        004.pgm is ep/3.txt, rows 1-8
        005.pgm is ep/5.txt, whole

      5 slices, 40 px tall. No suspect joins.
      """)
    expect_output("out/002.pgm want.txt", 1, """
      2 slices, 16 px tall. 1 suspect join. Some slices are repeated.

      Join 1 at y=8, between out/002.pgm and want.txt
        overlap: 8 identical rows, at y=0-7 and again at y=8-15

      Repeated slices
        want.txt at y=8 is identical to out/002.pgm at y=0
      """)
    expect_refusal("--repair out ep", "out/001.pgm: already exists")
    expect_output("--repair kept --keep-order ep", 1, """
      Repaired into kept, in the given order, with 2 rows trimmed
        001.pgm is ep/1.txt, whole
        002.pgm is ep/2.txt, rows 2-9
        003.pgm is ep/3.txt, whole
        004.pgm is ep/4.txt, whole
        005.pgm is ep/5.txt, whole

      5 slices, 42 px tall. 3 suspect joins. Some slices fit better elsewhere.

      Join 2 at y=16, between kept/002.pgm and kept/003.pgm
        break: at x=0-9, so a strip may be missing or out of order
          the rows differ by 56.7 gray levels on average, against 7.0 nearby

      Join 3 at y=25, between kept/003.pgm and kept/004.pgm
        break: at x=0-9, so a strip may be missing or out of order
          the rows differ by 95.7 gray levels on average, against 7.3 nearby

      Join 4 at y=34, between kept/004.pgm and kept/005.pgm
        thin line: 1 px at y=33, between different pictures, so a strip may be missing

      Suggested moves
        move kept/004.pgm to just after kept/002.pgm

      Likely order (as uploaded, wherever the artwork doesn't say)
        kept/001.pgm
        kept/002.pgm
        kept/004.pgm
        kept/003.pgm
        kept/005.pgm
      """)
  })
}

test "a slice that's uploaded twice is left out, and a break stays" with scenarios {
  with_tool(() => {
    write_episode("ep", [
      forest[..8],
      forest[8..16],
      forest[8..16],
      narrow_blank(0, 1) + forest[13..24],
      forest[44..],
    ])

    expect_output("--repair out ep", 1, """
      Repaired into out, in the given order, with 12 rows trimmed
        001.pgm is ep/1.txt, whole
        002.pgm is ep/2.txt, whole
        ep/3.txt is left out
        003.pgm is ep/4.txt, rows 4-11
        004.pgm is ep/5.txt, whole

      4 slices, 32 px tall. 1 suspect join.

      Join 3 at y=24, between out/003.pgm and out/004.pgm
        break: at x=0-9, so a strip may be missing or out of order
          the rows differ by 129.9 gray levels on average, against 6.2 nearby
      """)
  })
}

test "a slice can be trimmed to a single row" with scenarios {
  with_tool(() => {
    write_episode("ep", [bridge[..8], bridge[5..9], bridge[9..]])
    expect_output("--repair out --keep-order ep", 0, """
      Repaired into out, in the given order, with 3 rows trimmed
        001.pgm is ep/1.txt, whole
        002.pgm is ep/2.txt, row 3
        003.pgm is ep/3.txt, whole

      3 slices, 17 px tall. No suspect joins.
      """)
  })
}

test "overlaps that may be meant are kept" with scenarios {
  with_tool(() => {
    panel = narrow_gutter + logo + narrow_gutter
    tile =
      ["##..##..##", "#..##..##.", "..##..##.."].flat_map(row => inked(row, 1, ink: 40, paper: 220))
    pattern = List.filled_by(12, y => tile[y % 3])

    // The panel is drawn twice, and the pattern is out of step across its cut.
    write_episode("ep", [title + panel, panel + sky + pattern[..10], pattern[2..] + ground])
    expect_output("--repair out ep", 1, """
      Repaired into out, in the given order, with 0 rows trimmed
        001.pgm is ep/1.txt, whole
        002.pgm is ep/2.txt, whole
        003.pgm is ep/3.txt, whole

      3 slices, 60 px tall. 2 suspect joins.

      Join 1 at y=18, between out/001.pgm and out/002.pgm
        overlap: 14 identical rows, at y=4-17 and again at y=18-31

      Join 2 at y=46, between out/002.pgm and out/003.pgm
        overlap: 8 identical rows, at y=38-45 and again at y=46-53
      """)
  })
}

test "a patterned gutter keeps its rows, and a real overlap still goes" with scenarios {
  with_tool(() => {
    odd = inked(".#.#.#.#.#.#", 5, ink: 205, paper: 235)
    even = inked("#.#.#.#.#.#.", 5, ink: 205, paper: 235)
    tile = odd + even + even + odd
    write_episode("ep", [frame(40) + tile, tile + tile[..19] + garden[..12], garden[9..]])
    expect_output("--repair out ep", 1, """
      Repaired into out, in the given order, with 3 rows trimmed
        001.pgm is ep/1.txt, whole
        002.pgm is ep/2.txt, whole
        003.pgm is ep/3.txt, rows 3-14

      3 slices, 123 px tall. 1 suspect join.

      Join 1 at y=60, between out/001.pgm and out/002.pgm
        overlap: 20 identical rows, at y=40-59 and again at y=60-79
      """)
  })
}

test "a mouth at the end of a slice is kept" with scenarios {
  with_tool(() => {
    write_episode("ep", [frame(12) + inked(".#...##...#.", 3), frame(12)])
    expect_output("--repair out ep", 1, """
      Repaired into out, in the given order, with 0 rows trimmed
        001.pgm is ep/1.txt, whole
        002.pgm is ep/2.txt, whole

      2 slices, 27 px tall. 1 suspect join.

      Join 1 at y=15, between out/001.pgm and out/002.pgm
        break: at x=5-6, so a strip may be missing or out of order
          the rows differ by 42.5 gray levels on average, against 0.0 nearby
      """)
  })
}

test "only the hairline goes, though it looks like the panel's bottom border" with scenarios {
  with_tool(() => {
    write_episode("ep", [frame(60) + blank(0, 1), frame(50) + blank(0, 3) + blank(255, 20)])
    expect_output("--repair out ep", 0, """
      Repaired into out, in the given order, with 1 row trimmed
        001.pgm is ep/1.txt, rows 0-59
        002.pgm is ep/2.txt, whole

      2 slices, 133 px tall. No suspect joins.
      """)
  })
}

// Crops a slice as an editor would, by words such as "rows 2-9".
fn cropped(rows: [Row], words: Str) -> List<Row> {
  if words == "whole" { return copy rows }
  numbers = words.split_in(ascii_set(" -")).filter_map(word => word.to_int())
  copy rows[numbers[0]..numbers[numbers.size - 1] + 1]
}

test "the listed cuts give the files, and the check follows them" (seed: u16) with scenarios {
  with_tool(() => {
    var rng = random.new(seed), sources = Map<Text, List<Row>>()
    for at, rows in messy_episode(edit rng) { sources["ep/{at + 1}.pgm"] = rows }
    for name, rows in sources { write_slice(name, rows) }

    is_settled = not run_command("ep").stdout.contains("don't settle an order")
    if not is_settled { expect run_command("--repair out ep").exit_code == 2 }
    outcome = run_command("--repair out {if is_settled { "" } else { "--keep-order " }}ep")
    (list, some(report)) = outcome.stdout.cut_text("\n\n") else panic("there's no report")
    expect run_command("out") == CommandResult { exit_code: outcome.exit_code, stdout: report }

    var written = files(), trimmed = 0
    written.retain((path, _) => not sources.has(path))
    for line in list.lines()[1..] {
      (subject, some(rest)) = line.trim().cut_text(" is ") else panic("it's no cut")
      (source, words) = if rest == "left out" { (subject, none) } else { rest.cut_text(", ") }
      rows = sources.swap_remove(source) else panic("a slice is listed twice")
      trimmed += rows.size
      kept = cropped(rows, words else continue)
      expect decode(written.swap_remove("out/{subject}") else panic("it's not written")).rows
        == kept
      trimmed -= kept.size
    }

    expect sources.is_empty() and written.is_empty() and list.contains(", with {trimmed} row")
  })
}
