// Decides which rows of each slice a repair keeps.
import ./episode { Slice }
import ./grid { Row }
import ./repeats { may_be_meant }
import ./seam { Hairline, Seam, examine }

// A slice, by its position in the upload, keeps its rows `start..end`.
pub data Cut { slice: Size, start: Size, end: Size } where start <= end

pub fn Cut.is_left_out(self) -> Bool { @start == @end }

// Gives a cut for each slice of `order`.
pub fn trim(slices: [Slice], order: [Size]) -> List<Cut> {
  require order.size > 0

  losses = List.filled_by(order.size - 1, at => {
    loss_at(slices[order[at]].grid.rows, slices[order[at + 1]].grid.rows)
  })

  List.filled_by(order.size, at => {
    start = if at > 0 { losses[at - 1].below } else { 0 }
    end = slices[order[at]].grid.height() - if at < losses.size { losses[at].above } else { 0 }

    // A slice's two joins may remove some of the same rows.
    Cut { slice: order[at], start, end: max(start, end) }
  })
}

// How many rows a join removes on each side.
data Loss { above: Size, below: Size }

fn loss_at(upper: [Row], lower: [Row]) -> Loss {
  Seam { hairline, fit } = examine(upper, lower)
  Hairline { above, below } = hairline
  if fit is :overlap(count, _) and not may_be_meant(lower[below..][..count]) {
    return Loss { above, below: below + count }
  }

  Loss { above, below }
}
