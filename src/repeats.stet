// Tells artwork that was uploaded twice from rows that repeat by nature.
import ./grid { Row }
import ./overlap { identical_rows, repeats_at }
import ./rows { are_blank, is_blank, is_one_shade, nearby_changes }

// The number of identical rows across a join, unless a correct cut would explain them.
pub fn repeated_artwork(upper: [Row], lower: [Row]) -> Size? {
  count = identical_rows(upper, lower)
  if not is_distinctive(lower[..count]) or pattern_goes_on(upper, lower, count) { return none }

  // Enlarged pixel art doubles rows everywhere.
  if count == 1 and nearby_changes(upper, lower).has(0) { return none }

  count
}

// Rows are distinctive if they aren't all blank, and aren't a shorter run of rows over and over.
// A pattern that stops partway through its run counts, since a correct cut keeps it in step.
fn is_distinctive(rows: [Row]) -> Bool {
  if are_blank(rows) { return false }
  period = period_of(rows)
  period == rows.size or rows.size % period != 0
}

// Whether a slice is only blank space or a pattern, so that a sound episode may have it twice.
pub fn is_background(rows: [Row]) -> Bool { are_blank(rows) or is_pattern(rows) }

// One shorter run of rows over and over, at least twice in full, perhaps stopping partway.
spec fn repeats_a_run(rows: [Row]) -> Bool {
  any run in 1..=rows.size / 2 {
    every y in run..rows.size { rows[y] == rows[y - run] }
  }
}

pub spec fn is_panel_or_pattern(rows: [Row]) -> Bool {
  rows.size > 0
    and ((is_one_shade(rows[0]) and is_one_shade(rows[rows.size - 1])) or repeats_a_run(rows))
}

// The row just above an overlap's first copy is its last row again, or the row just below its
// second copy is its first.
pub spec fn repeats_beyond_its_copies(upper: [Row], lower: [Row], count: Int) -> Bool {
  (upper.get(upper.size - count - 1) is some(before) and lower.get(count - 1) == before)
    or (lower.get(count) is some(after) and lower.first() == after)
}

// Whether the artist may have drawn an overlap's rows twice, as a panel or as a pattern.
pub fn may_be_meant(upper: [Row], lower: [Row], count: Size) -> Bool {
  claim result
    == (is_panel_or_pattern(lower[..count]) or repeats_beyond_its_copies(upper, lower, count))

  (first, last) = (lower[0], lower[count - 1])
  (is_blank(first) and is_blank(last))
    or is_pattern(lower[..count])
    or (count < upper.size and upper[upper.size - count - 1] == last)
    or (count < lower.size and lower[count] == first)
}

fn is_pattern(rows: [Row]) -> Bool {
  require rows.size > 0
  claim result == repeats_a_run(rows)

  prove every run in 1..=rows.size {
    repeats_at(rows[1..], rows.size - 1, rows, rows.size - run)
      == every y in run..rows.size { rows[y] == rows[y - run] }
  }

  period = period_of(rows)
  prove 1 <= period <= rows.size and every y in period..rows.size { rows[y] == rows[y - period] }
  2 * period <= rows.size
}

fn period_of(rows: [Row]) -> Int { rows.size - identical_rows(rows[1..], rows) }

// Whether the repeated rows come round a third time, counting both above and below, as the rows of
// a screentone do.
fn pattern_goes_on(upper: [Row], lower: [Row], period: Size) -> Bool {
  var top = upper.size - period, bottom = period
  while top > 0 and upper[top - 1] == upper[top - 1 + period] { top -= 1 }
  while bottom < lower.size and lower[bottom] == lower[bottom - period] { bottom += 1 }
  upper.size - top + bottom >= 3 * period
}
