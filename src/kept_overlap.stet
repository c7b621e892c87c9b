// Decides which of the reported overlaps a repair keeps. It has no say in the report.
import ./grid { Row }
import ./pattern { is_pattern, repeats_a_run }
import ./rows { is_blank, is_one_shade }

pub spec fn is_panel_or_pattern(rows: [Row]) -> Bool {
  rows.size > 0
    and ((is_one_shade(rows[0]) and is_one_shade(rows[rows.size - 1])) or repeats_a_run(rows))
}

// The row just above an overlap's first copy is its last row again, or the row just below its
// second copy is its first.
pub spec fn repeats_beyond_its_copies(upper: [Row], lower: [Row], count: Int) -> Bool {
  (upper.get(upper.size - count - 1) is some(before) and lower.get(count - 1) == before)
    or (lower.get(count) is some(after) and lower.first() == after)
}

// An overlap is kept if the artist may have meant it, as a panel that's drawn twice, as a pattern,
// or as part of a longer repeat.
pub fn repair_keeps_overlap(upper: [Row], lower: [Row], count: Size) -> Bool {
  claim result
    == (is_panel_or_pattern(lower[..count]) or repeats_beyond_its_copies(upper, lower, count))

  repeated = lower[..count]
  is_blank_at_both_ends(repeated) or is_pattern(repeated) or repeat_goes_on(upper, lower, count)
}

fn is_blank_at_both_ends(rows: [Row]) -> Bool {
  is_blank(rows[0]) and is_blank(rows[rows.size - 1])
}

// Whether another copy seems to end just above the overlap's two, or to begin just below them.
fn repeat_goes_on(upper: [Row], lower: [Row], count: Size) -> Bool {
  (above_copies, below_copies) = (upper[..upper.size - count], lower[count..])
  (first_row, last_row) = (lower[0], lower[count - 1])
  above_copies.last() == last_row or below_copies.first() == first_row
}
