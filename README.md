# seams

Checks the joins between the slices of a vertical comic. It lists the suspect joins with their pixel
positions, and gives a likely order where the artwork settles one.

## Running it

    stet build -o tmp/seams
    tmp/seams example

Name the slices from top to bottom, or name a folder, whose .pgm and .txt files are taken in
counting order (2 before 10). A slice is a PGM picture (P2 or P5), or text with one row of gray
values from 0 to 255 on each line. Convert PNG and JPEG files to PGM first.

A file that was cut short is refused, as far as it can show that. In a PGM picture, any lost pixel
shows. A P2 or text file is also refused if it stops right at a number that could have had another
digit, such as 25, so end each file with a line break. But text doesn't state its size. If it's cut
at a row's end, between the numbers of its first row, or after the first 0 of a zero-padded number
that's in the first row or ends a row, it passes for a smaller slice. Use PGM where that matters.

The example prints:

```
6 slices, 51 px tall. 5 suspect joins. Some slices fit better elsewhere.

Join 1 at y=10, between example/1.txt and example/2.txt
  overlap: 2 identical rows, at y=8-9 and again at y=10-11

Join 2 at y=18, between example/2.txt and example/3.txt
  break: at x=1-15, so a strip may be missing or out of order
    the rows differ by 61.7 gray levels on average, against 6.4 nearby

Join 3 at y=26, between example/3.txt and example/4.txt
  break: at x=1-15, so a strip may be missing or out of order
    the rows differ by 93.6 gray levels on average, against 7.0 nearby

Join 4 at y=34, between example/4.txt and example/5.txt
  break: at x=0-15, so a strip may be missing or out of order
    the rows differ by 55.1 gray levels on average, against 7.1 nearby

Join 5 at y=43, between example/5.txt and example/6.txt
  hairline: 1 px at the bottom of example/5.txt, at y=42

Suggested moves
  move example/4.txt to just after example/2.txt

Likely order (as uploaded, wherever the artwork doesn't say)
  example/1.txt
  example/2.txt
  example/4.txt
  example/3.txt
  example/5.txt
  example/6.txt
```

Positions count from 0, at the top left of the whole picture as it was uploaded, and a range includes
both ends. The exit code is 0 if nothing is suspect, 1 if something is, and 2 if the check couldn't
be made.

| Finding | Meaning |
|-|-|
| break | The change across the join is more than twice the ordinary row-to-row change nearby. |
| overlap | The same rows end one slice and begin the next. |
| shift | The artwork continues, but to one side. |
| hairline | A line of up to 4 px cuts across a picture that goes on behind it. |
| width | The two slices have different widths. |
| repeated slice | Two slices, anywhere in the episode, have the same pixels. |

A join that touches blank space says nothing about the order, so a strip that's missing there isn't
found. The report names those joins. Screentone, grain and very sparse line art can hide a break or a
small shift, and a correct cut along a drawn edge can look like a break. Two patches of the same
screentone can, rarely, pass for neighbors. NOTES.md has the exact rules.

Before an order is suggested, it's weighed against the counting order of the slices' names, since
`seams *.txt` lists them as 1, 10, 11, 2, 3. If the names' order differs from both that order and
the upload, and fits about as well or better, there are no moves and no likely order. The report
lists every better fit, and ends with the names' order. Where neither the artwork nor the names
tell, whole panels can still come out in the wrong order, and a second check will pass them.

## What's proved and what's tested

Proved:
- An overlap's count is exact: leaving out any hairline, that many rows are identical, and no longer
  run is. They're never all blank.
- A join with five or more blank rows on one side, or a whole blank slice, counts for nothing in an
  order, unless artwork is repeated across it. A break counts for nothing either, so nothing is
  gained by hiding one behind blank space.
- Every join's y is the total height of the slices above it.
- A suggested order scores clearly higher than the names' counting order, unless the names' order is
  that same order or the upload. Sorting the names is only tested.
- Names never cause a move. The order that the artwork alone gives is still suggested if it scores
  clearly higher than theirs, or if theirs is that same order or the upload.

Checked on every run, by a check that's proved to enforce these rules. An order that fails it isn't
suggested:
- The order has each slice once, and its joins score higher than the upload's.
- Each moved slice, and each group that moves together, would score clearly lower in every other
  position. All other slices keep their order.
- It follows, by proof, that a slice that fits neither of its new neighbors is never moved.

Only tested, on generated pictures: reading the files, finding breaks, shifts, hairlines and repeated
slices, telling an overlap from a pattern, how well a score reflects the artwork, finding an order,
and the printed report.
