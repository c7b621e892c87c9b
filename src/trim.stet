// Decides which rows of each slice a repair keeps.
import ./band { Band }
import ./episode { Slice }
import ./grid { Row }
import ./kept_overlap { is_panel_or_pattern, repair_keeps_overlap, repeats_beyond_its_copies }
import ./seam { Seam, examine }

// A slice, by its position in the upload, keeps its rows `start..end`.
pub data Cut { slice: Size, start: Size, end: Size } where start <= end

pub fn Cut.is_left_out(self) -> Bool { @start == @end }

// Row `y` of the upper slice is a hairline's.
spec fn removes_from_upper(upper: [Row], lower: [Row], y: Int) -> Bool {
  y >= upper.size - examine(upper, lower).hairline.above
}

// Row `y` of the lower slice is a hairline's, or in an overlap that can't have been meant.
spec fn removes_from_lower(upper: [Row], lower: [Row], y: Int) -> Bool {
  seam = examine(upper, lower)
  top = seam.hairline.below
  y < top
    or (seam.fit is :overlap(count, _)
      and y < top + count
      and not is_panel_or_pattern(lower[top..top + count])
      and not repeats_beyond_its_copies(
        upper[..upper.size - seam.hairline.above],
        lower[top..],
        count,
      ))
}

pub fn trim(slices: [Slice], order: [Size]) -> List<Cut> {
  require order.size > 0
  claim result.size == order.size
  claim every at, cut in result {
    cut.slice == order[at] and cut.end <= slices[cut.slice].grid.rows.size
  }

  // A row goes just if either of its slice's joins removes it.
  claim every at, cut in result {
    rows = slices[order[at]].grid.rows
    every y in 0..rows.size {
      goes_at_top = at > 0 and removes_from_lower(slices[order[at - 1]].grid.rows, rows, y)
      goes_at_bottom =
        at + 1 < order.size and removes_from_upper(rows, slices[order[at + 1]].grid.rows, y)
      (cut.start <= y < cut.end) == not (goes_at_top or goes_at_bottom)
    }
  }

  losses = List.filled_by(order.size - 1, at => {
    loss_at(slices[order[at]].grid.rows, slices[order[at + 1]].grid.rows)
  })

  List.filled_by(order.size, at => {
    start = if at > 0 { losses[at - 1].below } else { 0 }
    end = slices[order[at]].grid.height() - if at < losses.size { losses[at].above } else { 0 }

    // A slice's two joins may remove some of the same rows.
    Cut { slice: order[at], start, end: max(start, end) }
  })
}

// Row `y` of the slice at position `at` of the order is part of a hairline.
spec fn is_in_hairline(slices: [Slice], order: [Size], at: Int, y: Int) -> Bool {
  rows = slices[order[at]].grid.rows
  (at > 0 and y < examine(slices[order[at - 1]].grid.rows, rows).hairline.below)
    or (at + 1 < order.size and removes_from_upper(rows, slices[order[at + 1]].grid.rows, y))
}

// Some slice has a row with just these pixels, which is kept or else is part of a hairline.
spec fn is_accounted_for(slices: [Slice], order: [Size], cuts: [Cut], pixels: Row) -> Bool {
  any at, cut in cuts {
    any y, row in slices[order[at]].grid.rows {
      row == pixels and (cut.start <= y < cut.end or is_in_hairline(slices, order, at, y))
    }
  }
}

// Trimming never takes the last copy of a row, other than a hairline's. That holds even where the
// first copy of an overlap is itself trimmed, as the second copy of another.
pub proof fn no_artwork_is_lost(slices: [Slice], order: [Size], at: Size, y: Size) {
  require every slice in order { slice < slices.size }
  require at < order.size, y < slices[order[at]].grid.rows.size
  decreases at

  spec rows = slices[order[at]].grid.rows
  claim if trim(slices, order) returns cuts { is_accounted_for(slices, order, cuts, rows[y]) }

  if trim(slices, order) returns cuts
      and not (cuts[at].start <= y < cuts[at].end)
      and not is_in_hairline(slices, order, at, y) {
    upper = slices[order[at - 1]].grid.rows
    seam = examine(upper, rows)
    if seam.fit is :overlap(count, _) {
      first_copy = upper.size - seam.hairline.above - count + y - seam.hairline.below
      prove upper[first_copy] == rows[y]
      no_artwork_is_lost(slices, order, at - 1, first_copy)
    }
  }
}

// The rows that a join removes.
fn loss_at(upper: [Row], lower: [Row]) -> Band {
  claim examine(upper, lower) returns _ and result.above < upper.size and result.below <= lower.size
  claim every y in 0..upper.size {
    (y >= upper.size - result.above) == removes_from_upper(upper, lower, y)
  }

  claim every y in 0..lower.size { (y < result.below) == removes_from_lower(upper, lower, y) }

  Seam { hairline, fit } = examine(upper, lower)
  Band { above, below } = hairline
  (top, bottom) = (upper[..upper.size - above], lower[below..])
  if fit is :overlap(count, _) and not repair_keeps_overlap(top, bottom, count) {
    return Band { above, below: below + count }
  }

  Band { above, below }
}
