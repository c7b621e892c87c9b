# Notes

## Open questions
- **Should a doubled slash in a folder's name be shown alike everywhere?** It's left as it was. With
  `a//ep`, a report and a repair's list keep both slashes, but "already exists" shows one.

## Rules that must always hold
1. Blank space between panels is never evidence for or against an order.
2. A reported overlap gives the exact number of identical rows.
3. Moving a slice is suggested only when it improves the joins, and no other position fits about as
   well. A gain in one part of an episode never pays for a loss in another.
4. No order is suggested if a rival differs from it and fits about as well or better. The rivals are
   the upload read backwards, and the names' counting order unless that's just the upload. Names alone
   never cause a move, or block one that fits clearly better than their order.
5. A suggested order has every slice exactly once, and making the listed moves in turn gives it.
6. A reported pixel position is where the join really is in the tall picture.
7. A file that can't be read in full is refused, and so is a folder with an unconverted slice. Neither
   ever gets a report as if it were whole.
8. A blank line of up to 4 px at a join never lets a break pass as sound, unless one like it is drawn
   nearby, or it takes up a whole slice.
9. A repair loses no artwork. Each row that it removes is a hairline's, or in the second copy of an
   overlap. It never takes a row of artwork for a hairline if that row stands out in under half of its
   columns. It never trims an overlap that may be meant, such as one whose repeat goes on beyond its
   two copies. Every other row is written once, unchanged, just as the list says.
10. A repair never changes, replaces or removes anything that was there before it.
11. A repair that fails or is stopped partway never leaves part of an episode that the check would
    accept.

## Other rules that a user would notice
Neither SPEC.md nor README.md gives these.

### Files and names
- A row of text may end in LF, CR LF or CR.
- The last number of a text file, with no line break after it, counts as cut short just if it's 25 or
  less and isn't a lone 0.
- In a folder, hidden files are passed over. A subfolder is never an unconverted slice, whatever its
  name. A slice that's a link out of the folder is refused.
- Counting order goes by the whole name as it's printed, folders included. Ties go first by the
  endings, so 1.pgm comes before 01.txt, and then by case and leading zeros. Equal names stay as
  uploaded.
- The search for unconverted slices ignores case in any alphabet. Counting order does only for A to Z.

### Blank space, breaks and shifts
- A row is blank if its grays are within 8 levels of each other, in any shade. The outer 1/200 of the
  width on each side is ignored. So a gutter that fades from top to bottom counts as blank. One that's
  textured, patterned or graded from side to side counts as artwork.
- The ordinary change is the largest between the 9 rows on each side of a join, leaving out the top
  sixth. It stops at a gutter, which is five or more blank rows, or fewer that reach the slice's far
  end. A break needs twice that, plus one gray level.
- Rows that are too busy or too flat to tell are compared again in 8 px squares, if both slices have 32
  rows. Blank rows count there. The break's figures and columns are then those of the squares.
- A join with just one row of artwork on each side isn't judged.
- Shifts are looked for up to 64 px, or a quarter of the width if that's less. A larger one is a break.
- Slices of different widths aren't compared any further.

### Hairlines and thin lines
- A thin line is all the blank rows that touch a join, and needs artwork behind it in both slices. So a
  whole slice of 1 to 4 blank rows can hide a missing strip, and both its joins are listed as not judged.
- A join that has a hairline or an overlap gets no thin line. Nor does one that would have a hairline,
  a shift or an overlap without those rows, since that's no break.
- Lines down a slice's sides aren't reported. A gutter of up to 4 px between two matching borders
  passes for a hairline.
- A like line is nearby if it has 1 to 4 rows, and a different row on each side of it, all within 32
  rows and in one slice. So one at a slice's far end doesn't count. Nor does one that ends on the 32nd
  row, so lines that are ruled exactly 32 px apart don't excuse each other. A line of several shades
  needs a like line for each.

### Repeats
- Blank space, upright lines and regular patterns repeat across a correct cut too, so they alone are
  no overlap. A pattern that's out of step is reported, with all its identical rows, though far fewer
  may be repeated or missing.
- One repeated row isn't an overlap if other rows nearby are doubled too, even blank ones. Rows that
  were compressed separately may no longer be identical, and then show at most as a break.
- Identical rows that are just a line, once on each side of the cut, are an overlap and not a hairline,
  since a drawn line may have been exported twice. So a repair never removes both copies.
- Identical rows that count as a hairline alone are no overlap, so a repair removes the line even if
  their repeat goes on, or they're blank at both ends.
- A slice that's blank, or only the same rows twice or more, isn't reported as repeated.

### Order
- Two slices are brought together only if their join scores 30 or more. A shifted join scores half.
  Frames and margins, in the outer eighth on each side, and screentone aren't enough to bring slices
  together. Nor is a row with just one or two solid marks on plain paper, which could be a narrow
  panel's frame.
- Repeated rows may have been drawn twice, as a logo or a reused panel is. So they score only what the
  join would with one copy trimmed.
- Across blank space, the order is the one that moves the fewest slices that the search can find. If
  that's a tie, or half of the slices involved would move, they're left alone, and their better fits
  are listed. The same goes if the order would differ with joins that score under 15 taken as blank.
- Fits that run in a loop are opened at the weakest join, if it scores under 30. Otherwise they begin
  at whichever slice was uploaded first.
- A rival is weighed as a whole. So if it wins back in one part what it loses in another, no move is
  suggested in either.

### Repairs
- A repaired episode can still have a hairline or an overlap that the trimming uncovered. A hairline
  goes even if it's in or beside an overlap that's kept.
- A repaired slice's maximum depends only on its own kept rows. Its name has as many digits as the
  number of slices that are written, and at least three.
- The total of trimmed rows has no commas, like an overlap's count.
- A link at FOLDER is refused even if it leads to a folder or nowhere, and even with a final slash.
- `--repair ep12 ep12/raw` is refused with "access is denied" if raw is a link that leads out of ep12,
  though `seams ep12/raw` works. Name the place that the link leads to instead.
- If FOLDER already has an unfinished.part, the draft takes the first free name of unfinished-2.part,
  unfinished-3.part and so on.
- Repairs into one folder take turns to write, unless its disk has no locks.
- A repair whose list can't be printed exits with 2, and leaves the whole repaired episode.
