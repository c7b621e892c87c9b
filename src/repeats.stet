// Decides which repeats the report lists, since blank space and patterns repeat by nature. Which of
// those a repair then keeps is up to ./kept_overlap.
import ./grid { Row }
import ./overlap { identical_rows }
import ./pattern { is_pattern, period_of }
import ./rows { are_blank, nearby_changes }

// The number of identical rows across a join, unless a correct cut would explain them.
pub fn overlap_to_report(upper: [Row], lower: [Row]) -> Size? {
  count = identical_rows(upper, lower)
  repeated = lower[..count]
  if are_blank(repeated) or stays_in_step(repeated) or comes_a_third_time(upper, lower, count) {
    return none
  }

  // Enlarged pixel art doubles rows everywhere.
  if count == 1 and nearby_changes(upper, lower).has(0) { return none }

  count
}

// Whether the rows are a whole number of shorter runs. A correct cut keeps a pattern in step, so
// one that stops partway through its run is still reported.
fn stays_in_step(rows: [Row]) -> Bool {
  period = period_of(rows)
  period != rows.size and rows.size % period == 0
}

// Whether the repeated rows come round a third time, counting both above and below, as the rows of
// a screentone do.
fn comes_a_third_time(upper: [Row], lower: [Row], period: Size) -> Bool {
  var top = upper.size - period, bottom = period
  while top > 0 and upper[top - 1] == upper[top - 1 + period] { top -= 1 }
  while bottom < lower.size and lower[bottom] == lower[bottom - period] { bottom += 1 }
  upper.size - top + bottom >= 3 * period
}

// Whether a slice is reported if it comes twice. A sound episode may have a background twice.
pub fn is_duplicate_to_report(rows: [Row]) -> Bool { not are_blank(rows) and not is_pattern(rows) }
