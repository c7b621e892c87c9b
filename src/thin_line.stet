// Finds a thin line, which is up to 4 blank rows at a join, with a break behind them.
import ./band { Band }
import ./grid { Row }
import ./rows { is_blank, is_one_shade, max_hairline_rows }
import ./seam { examine }
import ./twin { has_twin_nearby, is_drawn_nearby }

// The line's rows are blank, and each slice has artwork right behind them.
pub spec fn is_whole_band(upper: [Row], lower: [Row], line: Band) -> Bool {
  start = upper.size - line.above
  start > 0
    and line.below < lower.size
    and not is_one_shade(upper[start - 1])
    and not is_one_shade(lower[line.below])
    and (every y in start..upper.size { is_one_shade(upper[y]) })
    and every y in 0..line.below { is_one_shade(lower[y]) }
}

// A thin line has no part in a join's score, so `examine` doesn't look for one.
pub fn find_thin_line(upper: [Row], lower: [Row]) -> Band? {
  // It's the whole blank band, and there's a break behind it.
  claim if result is some(line) {
    1 <= line.above + line.below <= 4 and is_whole_band(upper, lower, line)
  }

  claim if result is some(line) {
    examine(upper[..upper.size - line.above], lower[line.below..]).fit is :broken(_)
  }

  // Such a band is always found, unless each of its rows has a twin nearby.
  claim every line: Band {
    if 1 <= line.above + line.below <= 4 and is_whole_band(upper, lower, line) {
      (over, under) = (upper[..upper.size - line.above], lower[line.below..])
      result == line
        or examine(over, under).fit is not :broken(_)
        or every row in upper[over.size..] + lower[..line.below] {
          has_twin_nearby(row, over, under)
        }
    }
  }

  above = upper.size - 1 - (try upper.find_last_where(row => not is_blank(row)))
  below = try lower.find_where(row => not is_blank(row))
  if not (1 <= above + below <= max_hairline_rows) { return none }

  top = upper[..upper.size - above]
  bottom = lower[below..]
  if examine(top, bottom).fit is not :broken(_) { return none }

  band = upper[top.size..] + lower[..below]
  if band.all(row => is_drawn_nearby(row, top, bottom)) { none } else { Band { above, below } }
}
