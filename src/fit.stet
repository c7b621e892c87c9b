// Decides how one run of rows fits above another.
import ./grid { Gray, Row }
import ./overlap { identical_rows, is_exact_overlap }
import ./repeats { overlap_to_report }
import ./rows {
  blurred, contrast, difference, distance, is_blank, is_one_shade, level, ordinary_change,
  ordinary_in_artwork, shade_tolerance,
}
import ./shift { aligned, best_offset }

// How strongly a join says that its two slices belong together.
pub type Strength = Int where 0 <= it <= 100

pub type Fit =
  | blank     // Blank space touches the join, so it says nothing.
  | too_thin  // There are no nearby rows to compare the join with.
  | unequal_widths(upper: Size, lower: Size)
  | continues(Strength)
  | shifted(right_by: Int, strength: Strength)
  | overlap(rows: Size, strength: Strength)
  | broken(Break)

// The columns are the first and last that differ by more than is allowed.
pub data Break { change: Int, ordinary: Int, first_column: Size, last_column: Size }

// A broken join counts for the same as a blank one. If it counted for less, hiding it behind blank
// space would look like an improvement.
pub fn Fit.strength(self) -> Strength {
  match self {
    :blank | :too_thin | :unequal_widths(_, _) | :broken(_) => 0
    :continues(strength) | :overlap(_, strength) => strength
    // One of many offsets is likelier to fit by chance.
    :shifted(_, strength) => strength / 2
  }
}

// An average difference this small may be compression noise alone.
const noise = level

pub fn allowed_change(ordinary: Int) -> Int { 2 * ordinary + noise }

pub fn compare(upper: [Row], lower: [Row]) -> Fit {
  require upper.size > 0, lower.size > 0
  claim if result is :overlap(count, _) { is_exact_overlap(upper, lower, count) }

  // Blank rows alone are no overlap, and they neither continue nor break the artwork.
  claim if result is :overlap(count, _) {
    any row in lower[..count] { not is_one_shade(row) }
  }

  claim if is_one_shade(upper[upper.size - 1]) or is_one_shade(lower[0]) {
    result is :blank | :unequal_widths(_, _) | :overlap(_, _)
  }

  // Anything between two gutters may have been drawn twice, so repeating it shows no order.
  claim if result is :overlap(_, strength) and strength > 0 {
    not is_one_shade(upper[upper.size - 1]) or not is_one_shade(lower[0])
  }

  if upper[0].size != lower[0].size { return :unequal_widths(upper[0].size, lower[0].size) }
  if overlap_to_report(upper, lower) is some(count) {
    return :overlap(count, trimmed_strength(upper, lower, count))
  }

  // Two copies of a row match better than true neighbors do, even if they're no overlap.
  fit = compare_edges(upper, lower)
  if fit is :continues(strength) and upper[upper.size - 1] == lower[0] {
    return :continues(min(strength, trimmed_strength(upper, lower, identical_rows(upper, lower))))
  }

  fit
}

// Repeated rows may have been drawn twice, as a logo, a reused panel or a pattern is. So they count
// only for the join that's left once one copy is trimmed. If the copies really are in two places,
// the slice that does belong at that join scores the same.
fn trimmed_strength(upper: [Row], lower: [Row], count: Size) -> Strength {
  trims = [(upper[..upper.size - count], lower), (upper, lower[count..])]
  var best: Strength = 0
  for (top, bottom) in trims {
    if top.size > 0 and bottom.size > 0 { best = max(best, compare_edges(top, bottom).strength()) }
  }

  best
}

fn compare_edges(upper: [Row], lower: [Row]) -> Fit {
  above = upper[upper.size - 1]
  below = lower[0]
  if is_blank(above) or is_blank(below) { return :blank }

  ordinary = ordinary_in_artwork(upper, lower) else return :too_thin
  change = difference(above, below)

  // A small shift changes less than a break does, so the search for one starts sooner.
  if change > ordinary + (ordinary + noise) / 4 and best_offset(above, below) is some(offset) {
    (top, bottom) = aligned(above, below, offset)
    strength = strength_of(top, bottom, ordinary)
    if strength > 0 { return :shifted(offset, strength) }
  }

  if change > allowed_change(ordinary) { return :broken(measure_break(above, below, ordinary)) }

  strength = strength_of(above, below, ordinary)
  if strength == 0 and break_in_texture(upper, lower) is some(found) { return :broken(found) }
  :continues(strength)
}

// In a screentone or heavy grain, any change between two rows is ordinary. Blurring evens those
// out, and leaves the shapes that they fill.
fn break_in_texture(upper: [Row], lower: [Row]) -> Break? {
  block = 8
  depth = 4 * block
  if upper.size < depth or lower.size < depth { return none }

  top = upper.last_items(depth).chunks(block).map(rows => blurred(rows))
  bottom = lower.first_items(depth).chunks(block).map(rows => blurred(rows))
  ordinary = try ordinary_change(top, bottom)
  if difference(top[top.size - 1], bottom[0]) <= allowed_change(ordinary) { return none }
  measure_break(top[top.size - 1], bottom[0], ordinary)
}

// Rows are evidence as far as they're closer than is allowed, and closer than chance would bring
// them. Without the second test, a noisy edge would fit anything.
fn strength_of(above: [Gray], below: [Gray], ordinary: Int) -> Strength {
  ceiling = min(allowed_change(ordinary), min(contrast(middle(above)), contrast(middle(below))))
  change = max(difference(above, below), difference(middle(above), middle(below)))
  if change >= ceiling { return 0 }
  if is_screentone(above, ordinary) and is_screentone(below, ordinary) { return 1 }
  if is_bare_frame(above) or is_bare_frame(below) { return 1 }
  100 * (ceiling - change) / (ceiling + noise)
}

// A screentone has many dots, which change a lot from row to row. Two unrelated patches can then
// match better than true neighbors do, so a close match is next to no evidence.
fn is_screentone(row: [Gray], ordinary: Int) -> Bool {
  var edges = 0
  for x in 1..row.size { edges += Int(distance(row[x - 1], row[x]) > 128 * level) }
  edges >= 24 and 4 * ordinary > contrast(row)
}

// Margins and frames are alike in every panel, so evidence has to come from between them.
fn middle(row: [Gray]) -> [Gray] { row[row.size / 8..row.size - row.size / 8] }

// A narrow panel has its frame in the middle too. A row of it is one or two solid marks on plain
// paper, which any other panel of that width would match.
fn is_bare_frame(row: [Gray]) -> Bool {
  runs = row.chunks_by(gray => distance(gray, row[0]) > shade_tolerance)

  // The pixel at each end of a mark may be a soft edge.
  runs.size is 3 | 5 and runs.all(run => run.size <= 2 or is_blank(run[1..run.size - 1]))
}

fn measure_break(above: [Gray], below: [Gray], ordinary: Int) -> Break {
  differs = List.filled_by(above.size, x => distance(above[x], below[x]) > allowed_change(ordinary))
  (some(first_column), some(last_column)) = (
    differs.find(true),
    differs.find_last_where(it => it),
  ) else {
    panic("some column differs by at least the average")
  }

  Break { change: difference(above, below), ordinary, first_column, last_column }
}
