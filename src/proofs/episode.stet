// Why the positions are right for the tall picture.
part of episode

proof fn slice_is_below_the_earlier_ones(slices: [Slice], at: Int) {
  require 0 <= at < slices.size

  spec top = slices[..at].sum(slice => slice.grid.rows.size)
  claim shows_at(tall_picture(slices), top, slices[at].grid.rows)

  prove tall_picture(slices[..at]).size == top
  prove tall_picture(slices)
    == tall_picture(slices[..at]) + slices[at].grid.rows + tall_picture(slices[at + 1..])
}

proof fn join_is_located(picture: [Row], upper: [Row], lower: [Row], join: Join) {
  spec above = join.seam.hairline.above
  spec below = join.seam.hairline.below

  require above < upper.size, below < lower.size
  require shows_at(picture, join.y - upper.size, upper), shows_at(picture, join.y, lower)
  require if join.seam.fit is :overlap(count, _) {
    is_exact_overlap(upper[..upper.size - above], lower[below..], count)
  }

  claim is_located(picture, upper, lower, join)
}
