// Why a short run of like rows, other than the first or the last, is a line inside a slice.
part of seam

proof fn band_is_whole(rows: [Row], line: [Gray], at: Int) {
  spec bands = rows.chunks_by(row => not looks_like(row, line))

  require 0 <= at < bands.size
  decreases at

  spec start = bands[..at].sum(band => band.size)
  spec end = start + bands[at].size
  spec is_like = looks_like(bands[at][0], line)
  claim at <= start < end <= rows.size
  claim every y in start..end { looks_like(rows[y], line) == is_like }
  claim at == 0 or looks_like(rows[start - 1], line) != is_like
  claim at == bands.size - 1 or (end < rows.size and looks_like(rows[end], line) != is_like)

  if at > 0 { band_is_whole(rows[bands[0].size..], line, at - 1) }
}

proof fn inner_band_is_a_line(rows: [Row], line: [Gray], at: Int) {
  spec bands = rows.chunks_by(row => not looks_like(row, line))

  require 1 <= at < bands.size - 1

  claim if bands[at].size <= 4 and looks_like(bands[at][0], line) { has_line_like(line, rows) }

  band_is_whole(rows, line, at)
}
