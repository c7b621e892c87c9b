// Inspects a whole episode.
import ./fit { Fit, compare }
import ./grid { Grid }

pub data Slice { name: Text, grid: Grid }

// Join i is between slices i and i + 1. y is the first row below it, in the whole picture.
pub data Join { y: Int, fit: Fit }

pub data Findings { height: Int, joins: List<Join> }

pub fn Join.is_suspect(self) -> Bool {
  match @fit {
    :blank | :too_thin | :continues(_) => false
    :unequal_widths(_, _) | :overlap(_) | :broken(_) => true
  }
}

pub fn Findings.is_clean(self) -> Bool { not @joins.any(join => join.is_suspect()) }

pub fn inspect(slices: [Slice]) -> Findings {
  Findings { height: slices.sum(slice => slice.grid.height()), joins: inspect_joins(slices) }
}

fn inspect_joins(slices: [Slice]) -> List<Join> {
  // Every join is there, below all the rows of the slices that come before it.
  claim result.size == max(slices.size - 1, 0)
  claim every at in 0..result.size {
    result[at].y == slices[..at + 1].sum(slice => slice.grid.rows.size)
  }

  var joins = List<Join>(), y = 0
  for at in 0..slices.size - 1 {
    y += slices[at].grid.height()
    joins.push(Join { y, fit: compare(slices[at].grid.rows, slices[at + 1].grid.rows) })
  }

  joins
}
