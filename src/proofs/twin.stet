// Why a short run of like rows, other than the first or the last, is a line inside a slice.
part of twin

proof fn run_is_whole(rows: [Row], line: [Gray], at: Int) {
  spec runs = rows.chunks_by(row => not looks_like(row, line))

  require 0 <= at < runs.size
  decreases at

  spec start = runs[..at].sum(run => run.size)
  spec end = start + runs[at].size
  spec is_like = looks_like(runs[at][0], line)
  claim at <= start < end <= rows.size
  claim every y in start..end { looks_like(rows[y], line) == is_like }
  claim at == 0 or looks_like(rows[start - 1], line) != is_like
  claim at == runs.size - 1 or (end < rows.size and looks_like(rows[end], line) != is_like)

  if at > 0 { run_is_whole(rows[runs[0].size..], line, at - 1) }
}

proof fn inner_run_is_a_line(rows: [Row], line: [Gray], at: Int) {
  spec runs = rows.chunks_by(row => not looks_like(row, line))

  require 1 <= at < runs.size - 1

  claim if runs[at].size <= 4 and looks_like(runs[at][0], line) { has_line_like(line, rows) }

  run_is_whole(rows, line, at)
}
