// Examines a join, and looks past a hairline border or a thin blank line if there is one.
part proofs/seam

import ./band { Band }
import ./fit { Fit, allowed_change, compare }
import ./grid { Gray, Row }
import ./overlap { is_exact_overlap }
import ./rows {
  are_blank, brightness, distance, is_blank, is_one_shade, max_hairline_rows, ordinary_in_artwork,
  shade_tolerance,
}

// The fit is that of the slices without their hairline, which has no rows if there is none.
pub data Seam { hairline: Band, fit: Fit }

// One side of the join is blank for more rows than a hairline has, or all the way through.
pub spec fn touches_blank_space(upper: [Row], lower: [Row]) -> Bool {
  depth = max_hairline_rows + 1
  (every y in max(upper.size - depth, 0)..upper.size { is_one_shade(upper[y]) })
    or every y in 0..min(depth, lower.size) { is_one_shade(lower[y]) }
}

// The row is blank, or else stands out from both of the others in at least half of its columns.
spec fn cuts_across(row: [Gray], above: [Gray], below: [Gray]) -> Bool {
  standing_out = range_list(0, row.size).count(x => {
    (x < above.size and (Int(row[x]) - Int(above[x])).abs() > 8 * 257)
      and (x < below.size and (Int(row[x]) - Int(below[x])).abs() > 8 * 257)
  })

  is_one_shade(row) or 2 * standing_out >= row.size
}

pub fn examine(upper: [Row], lower: [Row]) -> Seam {
  require upper.size > 0, lower.size > 0
  claim result.hairline.above < upper.size and result.hairline.below < lower.size
  claim if result.fit is :overlap(count, _) {
    is_exact_overlap(
      upper[..upper.size - result.hairline.above],
      lower[result.hairline.below..],
      count,
    )
  }

  claim if result.fit is :overlap(count, _) {
    any row in lower[result.hairline.below..][..count] { not is_one_shade(row) }
  }

  claim if touches_blank_space(upper, lower) {
    result.fit is :blank | :unequal_widths(_, _) | :overlap(_, _)
  }

  // A thinner band is either blank space or a hairline. If it's a hairline, its rows are left out,
  // and the join is judged just as if they had never been there.
  spec top = upper[..upper.size - result.hairline.above]
  spec bottom = lower[result.hairline.below..]
  claim result.hairline.rows() <= 4 and result.fit == compare(top, bottom)
  claim if result.fit is :broken(_) { result.hairline.rows() == 0 }

  // So however thin a band is, a join only scores or breaks where artwork meets artwork.
  claim if result.fit is :continues(_) | :shifted(_, _) | :broken(_) {
    not is_one_shade(top[top.size - 1]) and not is_one_shade(bottom[0])
  }

  // No row of a hairline is a short stroke of the artwork.
  claim every row in upper[top.size..] { cuts_across(row, top[top.size - 1], bottom[0]) }
  claim every row in lower[..result.hairline.below] {
    cuts_across(row, top[top.size - 1], bottom[0])
  }

  // An overlap gives way only to a hairline alone, and only if it has nothing else to show.
  claim if compare(upper, lower) is :overlap(count, _) and result.hairline.rows() > 0 {
    (start, end) = (result.hairline.below, count - result.hairline.above)
    result.fit is not :overlap(_, _)
      and start <= end
      and ((every y in start..end { is_one_shade(lower[y]) })
        or every y in start..end { lower[y] == lower[start] })
  }

  as_given = Seam { hairline: Band {}, fit: compare(upper, lower) }
  if as_given.fit is :unequal_widths(_, _) { return as_given }

  // No line could explain most overlaps, so those are spared the search for one.
  if as_given.fit is :overlap(count, _)
      and lower.slice(max_hairline_rows, count - max_hairline_rows) is some(middle)
      and not are_featureless(middle) {
    return as_given
  }

  lined = find_hairline(upper, lower) else return as_given
  if as_given.fit is :overlap(count, _) and not lined.explains(lower[..count]) { return as_given }
  lined
}

fn find_hairline(upper: [Row], lower: [Row]) -> Seam? {
  for thickness in 1..=max_hairline_rows {
    for above in 0..=thickness {
      hairline = Band { above, below: thickness - above }
      if fit_across(upper, lower, hairline) is some(fit) { return Seam { hairline, fit } }
    }
  }

  none
}

// Whether the hairline is all that makes these rows end one slice and begin the next. A line across
// a bare frame can match the panel's border, and then the rows between them match too.
fn Seam.explains(self, repeated: [Row]) -> Bool {
  if @fit is :overlap(_, _) { return false }
  others = repeated.slice(@hairline.below, repeated.size - @hairline.above) else return false
  are_featureless(others)
}

fn are_featureless(rows: [Row]) -> Bool { are_blank(rows) or rows.all(row => row == rows[0]) }

// A blank band of any thickness, shared between the slices in any way, is never a break. Unless
// artwork is repeated, it scores nothing, or what the rows behind it score with all of it removed.
pub proof fn blank_band_is_no_evidence(upper: [Row], lower: [Row], above: Size, below: Size) {
  require upper.size > 0, lower.size > 0, above <= upper.size, below <= lower.size
  require above + below > 0
  require every y in upper.size - above..upper.size { is_one_shade(upper[y]) }
  require every y in 0..below { is_one_shade(lower[y]) }

  claim if examine(upper, lower) returns seam { seam.fit is not :broken(_) }
  claim if examine(upper, lower) returns seam and seam.fit.strength() > 0 {
    removed = seam.hairline
    seam.fit is :overlap(_, _)
      or (above + below <= 4
        and above <= removed.above
        and below <= removed.below
        and seam.fit == compare(upper[..upper.size - removed.above], lower[removed.below..]))
  }
}

// The fit across a hairline, or none if those rows aren't one. They are only if the same picture
// goes on behind them. A line between two different things is a panel's border or a thin gutter.
fn fit_across(upper: [Row], lower: [Row], hairline: Band) -> Fit? {
  if hairline.above >= upper.size or hairline.below >= lower.size { return none }
  top = upper[..upper.size - hairline.above]
  bottom = lower[hairline.below..]
  line = Line {
    above: top[top.size - 1],
    parts: [upper[top.size..], lower[..hairline.below]],
    below: bottom[0],
  }

  if not line.all(row => line.wipes_out(row) or line.tint(row) > shade_tolerance) { return none }
  if not line.all(row => line.is_wide(row)) { return none }

  fit = compare(top, bottom)
  is_hairline = match fit {
    :too_thin | :unequal_widths(_, _) | :broken(_) => false
    :blank => line.crosses_blank_space()
    :continues(_) | :shifted(_, _) | :overlap(_, _) => {
      allowed = allowed_change(try ordinary_in_artwork(top, bottom))
      goes_on = fit is :overlap(_, _) or fit.strength() > 0
      line.all(row => line.tint(row) > allowed or (goes_on and line.wipes_out(row)))
    }
  }

  if is_hairline and not line.all(row => is_drawn_nearby(row, top, bottom)) { fit } else { none }
}

// A line that hides a break. It has no part in a join's score, so `examine` doesn't look for one.
pub fn find_thin_line(upper: [Row], lower: [Row]) -> Band? {
  // It's the whole blank band, and there's a break behind it.
  claim if result is some(line) { 1 <= line.rows() <= 4 and is_whole_band(upper, lower, line) }

  claim if result is some(line) {
    examine(upper[..upper.size - line.above], lower[line.below..]).fit is :broken(_)
  }

  // Such a band is always found, unless each of its rows has a twin nearby.
  claim every line: Band {
    if 1 <= line.rows() <= 4 and is_whole_band(upper, lower, line) {
      (over, under) = (upper[..upper.size - line.above], lower[line.below..])
      result == line
        or examine(over, under).fit is not :broken(_)
        or every row in upper[over.size..] + lower[..line.below] {
          has_twin_nearby(row, over, under)
        }
    }
  }

  above = upper.size - 1 - (try upper.find_last_where(row => not is_blank(row)))
  below = try lower.find_where(row => not is_blank(row))
  if not (1 <= above + below <= max_hairline_rows) { return none }

  top = upper[..upper.size - above]
  bottom = lower[below..]
  if examine(top, bottom).fit is not :broken(_) { return none }

  band = upper[top.size..] + lower[..below]
  if band.all(row => is_drawn_nearby(row, top, bottom)) { none } else { Band { above, below } }
}

// The line's rows are blank, and each slice has artwork right behind them.
pub spec fn is_whole_band(upper: [Row], lower: [Row], line: Band) -> Bool {
  start = upper.size - line.above
  start > 0
    and line.below < lower.size
    and not is_one_shade(upper[start - 1])
    and not is_one_shade(lower[line.below])
    and (every y in start..upper.size { is_one_shade(upper[y]) })
    and every y in 0..line.below { is_one_shade(lower[y]) }
}

// How far from a line another like it makes the two a pattern.
const pattern_rows = 32

spec fn looks_like(row: [Gray], line: [Gray]) -> Bool {
  every x in 0..min(row.size, line.size) { (Int(row[x]) - Int(line[x])).abs() <= shade_tolerance }
}

// From 1 to 4 rows look like the line, between two rows that don't.
spec fn has_line_like(line: [Gray], rows: [Row]) -> Bool {
  any start in 1..rows.size {
    any end in start + 1..min(start + 5, rows.size) {
      not looks_like(rows[start - 1], line)
        and not looks_like(rows[end], line)
        and every y in start..end { looks_like(rows[y], line) }
    }
  }
}

// A line just like this one is drawn within 32 rows, inside either slice.
pub spec fn has_twin_nearby(line: [Gray], top: [Row], bottom: [Row]) -> Bool {
  has_line_like(line, top.last_items(32)) or has_line_like(line, bottom.first_items(32))
}

// The paper between a screentone's dots is a thin line too, and so is a ruled line. But those come
// round again inside a slice, where no cut could have left them.
fn is_drawn_nearby(line: [Gray], top: [Row], bottom: [Row]) -> Bool {
  claim if result { has_twin_nearby(line, top, bottom) }

  [top.last_items(pattern_rows), bottom.first_items(pattern_rows)].any(side => {
    bands = side.chunks_by(row => differs_visibly(row, line))
    prove bands == side.chunks_by(row => not looks_like(row, line))
    prove every at in 1..bands.size - 1 {
      if bands[at].size <= 4 and looks_like(bands[at][0], line) { has_line_like(line, side) }
    } by {
      inner_band_is_a_line(side, line, at)
    }

    any at in 1..bands.size - 1 {
      bands[at].size <= max_hairline_rows and not differs_visibly(bands[at][0], line)
    }
  })
}

// The rows that may be a hairline, from each slice, and the rows that touch them.
type Line { above: [Gray], parts: [[Row]; 2], below: [Gray] }

fn Line.all(self, holds: fn([Gray]) -> Bool) -> Bool {
  @parts.all(part => part.all(row => holds(row)))
}

// How much lighter a row is than both sides, or darker than both.
fn Line.tint(self, row: [Gray]) -> Int {
  above = Int(brightness(@above))
  below = Int(brightness(@below))
  own = Int(brightness(row))
  max(own - max(above, below), min(above, below) - own)
}

// A white line over sparse ink hardly changes the brightness, but it cuts every stroke.
fn Line.wipes_out(self, row: [Gray]) -> Bool {
  is_blank(row) and differs_visibly(row, @above) and differs_visibly(row, @below)
}

// A row that stands out in under half of its columns has a drawn stroke in it, such as a mouth.
fn Line.is_wide(self, row: [Gray]) -> Bool {
  claim result == cuts_across(row, @above, @below)

  if is_blank(row) { return true }

  var standing_out = 0
  for x in 0..row.size {
    nearest = min(distance(row[x], @above[x]), distance(row[x], @below[x]))
    if nearest > shade_tolerance { standing_out += 1 }
  }

  2 * standing_out >= row.size
}

fn Line.crosses_blank_space(self) -> Bool {
  is_blank(@above)
    and is_blank(@below)
    and distance(brightness(@above), brightness(@below)) <= shade_tolerance
    and @all(row => is_blank(row) and @tint(row) > shade_tolerance)
}

fn differs_visibly(a: [Gray], b: [Gray]) -> Bool {
  claim result == not looks_like(a, b)

  any x in 0..a.size { distance(a[x], b[x]) > shade_tolerance }
}
