// Looks for a line's twin, which is a line just like it that's drawn nearby. A line that has one is
// part of the artwork, so it's neither a hairline nor a thin line.
part proofs/twin

import ./grid { Gray, Row }
import ./rows { differs_visibly, looks_like, max_hairline_rows }

// How far from a line another like it makes the two a pattern.
const pattern_rows = 32

// From 1 to 4 rows look like the line, between two rows that don't.
spec fn has_line_like(line: [Gray], rows: [Row]) -> Bool {
  any start in 1..rows.size {
    any end in start + 1..min(start + 5, rows.size) {
      not looks_like(rows[start - 1], line)
        and not looks_like(rows[end], line)
        and every y in start..end { looks_like(rows[y], line) }
    }
  }
}

// A line just like this one is drawn within 32 rows, inside either slice.
pub spec fn has_twin_nearby(line: [Gray], top: [Row], bottom: [Row]) -> Bool {
  has_line_like(line, top.last_items(32)) or has_line_like(line, bottom.first_items(32))
}

// The paper between a screentone's dots is a thin line too, and so is a ruled line. But those come
// round again inside a slice, where no cut could have left them.
pub fn is_drawn_nearby(line: [Gray], top: [Row], bottom: [Row]) -> Bool {
  claim if result { has_twin_nearby(line, top, bottom) }

  [top.last_items(pattern_rows), bottom.first_items(pattern_rows)].any(side => {
    runs = side.chunks_by(row => differs_visibly(row, line))
    prove runs == side.chunks_by(row => not looks_like(row, line))
    prove every at in 1..runs.size - 1 {
      if runs[at].size <= 4 and looks_like(runs[at][0], line) { has_line_like(line, side) }
    } by {
      inner_run_is_a_line(side, line, at)
    }

    any at in 1..runs.size - 1 {
      runs[at].size <= max_hairline_rows and not differs_visibly(runs[at][0], line)
    }
  })
}
