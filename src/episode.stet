// Inspects a whole episode.
part proofs/episode

import printf
import ./band { Band }
import ./counting { counting_order }
import ./evidence
import ./grid { Grid, Row }
import ./order { Advice, advise }
import ./overlap { is_exact_overlap }
import ./plan { is_sound }
import ./repeats { is_duplicate_to_report }
import ./rows { is_one_shade }
import ./seam { Seam, examine }
import ./thin_line { find_thin_line, is_whole_band }
import ./twin { has_twin_nearby }

pub data Slice { name: Text, grid: Grid }

pub fn Slice.printed_name(self) -> Text { printf.replace_control_chars(@name) }

// Join i is between slices i and i + 1. y is the first row below it, in the whole picture.
pub data Join { y: Int, seam: Seam, thin_line: Band? }

// Two slices with the same pixels, by their positions in the upload.
pub data Duplicate { first: Size, again: Size }

pub data Findings { height: Int, joins: List<Join>, duplicates: List<Duplicate>, advice: Advice }

pub fn Join.is_suspect(self) -> Bool {
  // No overlap, hairline or thin line that was found is kept from the editor.
  claim result or (@seam.fit is not :overlap(_, _) and @seam.hairline == Band {})
  claim result or @thin_line is none

  match @seam.fit {
    :blank | :too_thin | :continues(_) => @seam.hairline.rows() > 0 or @thin_line is not none
    :unequal_widths(_, _) | :shifted(_, _) | :overlap(_, _) | :broken(_) => true
  }
}

pub fn Findings.is_clean(self) -> Bool {
  @advice.is_empty() and @duplicates.is_empty() and not @joins.any(join => join.is_suspect())
}

// Where a slice begins in the whole picture.
pub fn Findings.top_of(self, slice: Size) -> Int {
  if slice == 0 { 0 } else { @joins[slice - 1].y }
}

// The episode as its readers see it.
spec fn tall_picture(slices: [Slice]) -> [Row] { slices.flat_map(slice => slice.grid.rows) }

spec fn shows_at(picture: [Row], y: Int, rows: [Row]) -> Bool {
  0 <= y and y + rows.size <= picture.size and picture[y..y + rows.size] == rows
}

// The join's y, and the ranges that the report works out from it, point at the right rows.
spec fn is_located(picture: [Row], upper: [Row], lower: [Row], join: Join) -> Bool {
  Band { above, below } = join.seam.hairline
  shows_at(picture, join.y - upper.size, upper)
    and shows_at(picture, join.y, lower)
    and shows_at(picture, join.y - above, upper.last_items(above))
    and shows_at(picture, join.y, lower.first_items(below))
    and if join.seam.fit is :overlap(count, _) {
      lower.slice(below, below + count) is some(repeated)
        and shows_at(picture, join.y - above - count, repeated)
        and shows_at(picture, join.y + below, repeated)
    } else {
      true
    }
}

pub fn inspect(slices: [Slice]) -> Findings {
  // Every position is right for the tall picture.
  spec picture = tall_picture(slices)
  claim result.height == picture.size and result.joins.size == max(slices.size - 1, 0)
  claim every at, slice in slices { shows_at(picture, result.top_of(at), slice.grid.rows) }
  claim every at, join in result.joins {
    (upper, lower) = (slices[at].grid.rows, slices[at + 1].grid.rows)
    examine(upper, lower) returns _
      and join.seam == examine(upper, lower)
      and is_located(picture, upper, lower, join)
  }

  // A thin line is looked for at just the blank joins that have no hairline.
  claim every at, join in result.joins {
    (upper, lower) = (slices[at].grid.rows, slices[at + 1].grid.rows)
    if join.seam.fit is :blank and join.seam.hairline.rows() == 0 {
      find_thin_line(upper, lower) returns _ and join.thin_line == find_thin_line(upper, lower)
    } else {
      join.thin_line is none
    }
  }

  claim every pair in result.duplicates {
    pair.first < pair.again < slices.size and slices[pair.first].grid == slices[pair.again].grid
  }

  // The advice comes from these slices' pixels, and from their names as they're printed.
  spec scores = evidence.gather(slices.map(slice => slice.grid.rows[..]))
  spec by_name = counting_order(slices.map(slice => slice.printed_name()))
  claim result.advice == advise(scores, by_name)
  claim if result.advice.plan is some(plan) {
    is_sound(scores, plan)
      and plan.order.size == slices.size
      and every slice in 0..slices.size { plan.order.count(each => each == slice) == 1 }
  }

  prove every at, slice in slices {
    shows_at(picture, slices[..at].sum(each => each.grid.rows.size), slice.grid.rows)
  } by {
    slice_is_below_the_earlier_ones(slices, at)
  }

  joins = inspect_joins(slices)

  // Each slice but the first begins at the join above it.
  prove every at in 1..slices.size { shows_at(picture, joins[at - 1].y, slices[at].grid.rows) }
  prove every at, join in joins {
    is_located(picture, slices[at].grid.rows, slices[at + 1].grid.rows, join)
  } by {
    join_is_located(picture, slices[at].grid.rows, slices[at + 1].grid.rows, join)
  }

  Findings {
    height: slices.sum(slice => slice.grid.height()),
    joins,
    duplicates: find_duplicates(slices),
    advice: advise(
      evidence.gather(slices.map(slice => slice.grid.rows[..])),
      counting_order(slices.map(slice => slice.printed_name())),
    ),
  }
}

// A blank line of up to 4 px, shared between two slices in any way, never lets a break pass as
// sound, unless one like it is drawn nearby.
pub proof fn thin_line_hides_no_break(slices: [Slice], at: Size, above: Size, below: Size) {
  require at + 1 < slices.size

  spec upper = slices[at].grid.rows
  spec lower = slices[at + 1].grid.rows

  require 1 <= above + below <= 4, above < upper.size, below < lower.size
  require every y in upper.size - above..upper.size { is_one_shade(upper[y]) }
  require every y in 0..below { is_one_shade(lower[y]) }

  spec top = upper[..upper.size - above]
  spec bottom = lower[below..]

  require any row in upper[top.size..] + lower[..below] { not has_twin_nearby(row, top, bottom) }

  claim if examine(top, bottom) returns behind and behind.fit is :broken(_) {
    if inspect(slices) returns found { found.joins[at].is_suspect() and not found.is_clean() }
  }

  if examine(top, bottom) returns behind and behind.fit is :broken(_) {
    line = Band { above, below }
    prove is_whole_band(upper, lower, line)
    prove if find_thin_line(upper, lower) returns found { found == line }
    prove if examine(upper, lower) returns seam and seam.hairline.rows() == 0 {
      seam.fit is :blank | :unequal_widths(_, _) | :overlap(_, _)
    }
  }
}

fn inspect_joins(slices: [Slice]) -> List<Join> {
  // Every join is there, below all the rows of the slices that come before it.
  claim result.size == max(slices.size - 1, 0)
  claim every at in 0..result.size {
    result[at].y == slices[..at + 1].sum(slice => slice.grid.rows.size)
  }

  claim every at, join in result {
    (upper, lower) = (slices[at].grid.rows, slices[at + 1].grid.rows)
    inspect_join(upper, lower, join.y) returns _ and join == inspect_join(upper, lower, join.y)
  }

  var joins = List<Join>(), y = 0
  for at in 0..slices.size - 1 {
    y += slices[at].grid.height()
    joins.push(inspect_join(slices[at].grid.rows, slices[at + 1].grid.rows, y))
  }

  joins
}

pub fn inspect_join(upper: [Row], lower: [Row], y: Int) -> Join {
  seam = examine(upper, lower)
  is_only_blank = seam.fit is :blank and seam.hairline.rows() == 0
  Join { y, seam, thin_line: if is_only_blank { find_thin_line(upper, lower) } else { none } }
}

fn find_duplicates(slices: [Slice]) -> List<Duplicate> {
  var duplicates = List<Duplicate>()
  for again, slice in slices {
    first = slices[..again].find_where(earlier => earlier.grid == slice.grid) else continue
    if is_duplicate_to_report(slice.grid.rows) { duplicates.push(Duplicate { first, again }) }
  }

  duplicates
}
