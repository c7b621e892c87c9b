// Examines a join, and looks past a hairline if there is one.
import ./band { Band }
import ./fit { Fit, compare }
import ./grid { Row }
import ./hairline { cuts_across, fit_across }
import ./overlap { is_exact_overlap }
import ./rows { are_blank, is_one_shade, max_hairline_rows }

// The fit is that of the slices without their hairline, which has no rows if there is none.
pub data Seam { hairline: Band, fit: Fit }

// One side of the join is blank for more rows than a hairline has, or all the way through.
pub spec fn touches_blank_space(upper: [Row], lower: [Row]) -> Bool {
  depth = max_hairline_rows + 1
  (every y in max(upper.size - depth, 0)..upper.size { is_one_shade(upper[y]) })
    or every y in 0..min(depth, lower.size) { is_one_shade(lower[y]) }
}

pub fn examine(upper: [Row], lower: [Row]) -> Seam {
  require upper.size > 0, lower.size > 0
  claim result.hairline.above < upper.size and result.hairline.below < lower.size
  claim if result.fit is :overlap(count, _) {
    is_exact_overlap(
      upper[..upper.size - result.hairline.above],
      lower[result.hairline.below..],
      count,
    )
  }

  claim if result.fit is :overlap(count, _) {
    any row in lower[result.hairline.below..][..count] { not is_one_shade(row) }
  }

  claim if touches_blank_space(upper, lower) {
    result.fit is :blank | :unequal_widths(_, _) | :overlap(_, _)
  }

  // A thinner band is either blank space or a hairline. If it's a hairline, its rows are left out,
  // and the join is judged just as if they had never been there.
  spec top = upper[..upper.size - result.hairline.above]
  spec bottom = lower[result.hairline.below..]
  claim result.hairline.rows() <= 4 and result.fit == compare(top, bottom)
  claim if result.fit is :broken(_) { result.hairline.rows() == 0 }

  // So however thin a band is, a join only scores or breaks where artwork meets artwork.
  claim if result.fit is :continues(_) | :shifted(_, _) | :broken(_) {
    not is_one_shade(top[top.size - 1]) and not is_one_shade(bottom[0])
  }

  // No row of a hairline is a short stroke of the artwork.
  claim every row in upper[top.size..] { cuts_across(row, top[top.size - 1], bottom[0]) }
  claim every row in lower[..result.hairline.below] {
    cuts_across(row, top[top.size - 1], bottom[0])
  }

  // An overlap gives way only to a hairline alone, and only if it has nothing else to show.
  claim if compare(upper, lower) is :overlap(count, _) and result.hairline.rows() > 0 {
    (start, end) = (result.hairline.below, count - result.hairline.above)
    result.fit is not :overlap(_, _)
      and start <= end
      and ((every y in start..end { is_one_shade(lower[y]) })
        or every y in start..end { lower[y] == lower[start] })
  }

  as_given = Seam { hairline: Band {}, fit: compare(upper, lower) }
  match as_given.fit {
    :unequal_widths(_, _) => as_given
    :overlap(count, _) => find_hairline_alone(upper, lower, count) else as_given
    else => find_hairline(upper, lower) else as_given
  }
}

fn find_hairline(upper: [Row], lower: [Row]) -> Seam? {
  for thickness in 1..=max_hairline_rows {
    for above in 0..=thickness {
      hairline = Band { above, below: thickness - above }
      if fit_across(upper, lower, hairline) is some(fit) { return Seam { hairline, fit } }
    }
  }

  none
}

// A hairline alone is one that's the only reason for `count` identical rows. A line across a bare
// frame can match the panel's border, and then the featureless rows between them match too.
fn find_hairline_alone(upper: [Row], lower: [Row], count: Size) -> Seam? {
  // This spares most overlaps the slow search. It can't change the answer: no hairline reaches the
  // middle rows, so they would be among `others` below, and fail the same test there.
  middle = lower.slice(max_hairline_rows, count - max_hairline_rows)
  if middle is some(rows) and not are_featureless(rows) { return none }

  lined = try find_hairline(upper, lower)
  others = try lower.slice(lined.hairline.below, count - lined.hairline.above)
  if lined.fit is not :overlap(_, _) and are_featureless(others) { lined } else { none }
}

fn are_featureless(rows: [Row]) -> Bool { are_blank(rows) or rows.all(row => row == rows[0]) }

// A blank band of any thickness, shared between the slices in any way, is never a break. Unless
// artwork is repeated, it scores nothing, or what the rows behind it score with all of it removed.
pub proof fn blank_band_is_no_evidence(upper: [Row], lower: [Row], above: Size, below: Size) {
  require upper.size > 0, lower.size > 0, above <= upper.size, below <= lower.size
  require above + below > 0
  require every y in upper.size - above..upper.size { is_one_shade(upper[y]) }
  require every y in 0..below { is_one_shade(lower[y]) }

  claim if examine(upper, lower) returns seam { seam.fit is not :broken(_) }
  claim if examine(upper, lower) returns seam and seam.fit.strength() > 0 {
    removed = seam.hairline
    seam.fit is :overlap(_, _)
      or (above + below <= 4
        and above <= removed.above
        and below <= removed.below
        and seam.fit == compare(upper[..upper.size - removed.above], lower[removed.below..]))
  }
}
