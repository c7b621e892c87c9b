// Decides whether some rows at a join are a hairline, which is a border that was left on a slice.
import ./band { Band }
import ./fit { Fit, allowed_change, compare }
import ./grid { Gray, Row }
import ./rows {
  brightness, differs_visibly, distance, is_blank, is_one_shade, ordinary_in_artwork,
  shade_tolerance,
}
import ./twin { is_drawn_nearby }

// The rows that may be a hairline, from each slice, and the rows that touch them.
type Line { row_above: [Gray], parts: [[Row]; 2], row_below: [Gray] }

fn Line.all(self, holds: fn([Gray]) -> Bool) -> Bool {
  @parts.all(part => part.all(row => holds(row)))
}

// The fit across a hairline, or none if those rows aren't one. They are only if the same picture
// goes on behind them. A line between two different things is a panel's border or a thin gutter.
pub fn fit_across(upper: [Row], lower: [Row], hairline: Band) -> Fit? {
  if hairline.above >= upper.size or hairline.below >= lower.size { return none }
  top = upper[..upper.size - hairline.above]
  bottom = lower[hairline.below..]
  line = Line {
    row_above: top[top.size - 1],
    parts: [upper[top.size..], lower[..hairline.below]],
    row_below: bottom[0],
  }

  // A row that a reader couldn't see is no line. Nearly all rows stop here, so this comes first.
  if not line.all(row => line.is_visible(row)) { return none }

  // A short stroke, such as a mouth, makes its row visible too. But a repair mustn't remove that.
  if not line.all(row => line.is_wide(row)) { return none }

  // In busy artwork, ordinary rows pass both those tests. So each row also has to change more than
  // the rows nearby do, or else wipe out strokes that do go on behind it.
  fit = compare(top, bottom)
  is_hairline = match fit {
    :too_thin | :unequal_widths(_, _) | :broken(_) => false
    :blank => line.crosses_blank_space()
    :continues(_) | :shifted(_, _) | :overlap(_, _) => {
      allowed = allowed_change(try ordinary_in_artwork(top, bottom))
      goes_on = fit is :overlap(_, _) or fit.strength() > 0
      line.all(row => line.tint(row) > allowed or (goes_on and line.wipes_out(row)))
    }
  }

  if is_hairline and not line.all(row => is_drawn_nearby(row, top, bottom)) { fit } else { none }
}

fn Line.is_visible(self, row: [Gray]) -> Bool { @wipes_out(row) or @tint(row) > shade_tolerance }

// How much lighter a row is than both sides, or darker than both.
fn Line.tint(self, row: [Gray]) -> Int {
  above = Int(brightness(@row_above))
  below = Int(brightness(@row_below))
  own = Int(brightness(row))
  max(own - max(above, below), min(above, below) - own)
}

// A white line over sparse ink hardly changes the brightness, but it cuts every stroke.
fn Line.wipes_out(self, row: [Gray]) -> Bool {
  is_blank(row) and differs_visibly(row, @row_above) and differs_visibly(row, @row_below)
}

// The row is blank, or else stands out from both of the others in at least half of its columns.
pub spec fn cuts_across(row: [Gray], above: [Gray], below: [Gray]) -> Bool {
  standing_out = range_list(0, row.size).count(x => {
    (x < above.size and (Int(row[x]) - Int(above[x])).abs() > 8 * 257)
      and (x < below.size and (Int(row[x]) - Int(below[x])).abs() > 8 * 257)
  })

  is_one_shade(row) or 2 * standing_out >= row.size
}

fn Line.is_wide(self, row: [Gray]) -> Bool {
  claim result == cuts_across(row, @row_above, @row_below)

  if is_blank(row) { return true }

  var standing_out = 0
  for x in 0..row.size {
    nearest = min(distance(row[x], @row_above[x]), distance(row[x], @row_below[x]))
    if nearest > shade_tolerance { standing_out += 1 }
  }

  2 * standing_out >= row.size
}

fn Line.crosses_blank_space(self) -> Bool {
  is_blank(@row_above)
    and is_blank(@row_below)
    and distance(brightness(@row_above), brightness(@row_below)) <= shade_tolerance
    and @all(row => is_blank(row) and @tint(row) > shade_tolerance)
}
