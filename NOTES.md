# Notes

## Open questions
- **Must a hairline differ from the rows above and below it in the same columns?** Taken as yes, which
  keeps more artwork. A column counts toward the half only if it stands out from both.
- **Is it a hairline if the identical rows are just a line, once on each side of the cut?** The rule for a
  hairline alone speaks of a line and other rows. Taken as still an overlap, since it may be a drawn line
  that was exported twice. A repair then removes one copy, and not both.

## Rules that must always hold
1. Blank space between panels is never evidence for or against an order.
2. A reported overlap gives the exact number of identical rows.
3. Moving a slice is suggested only when it improves the joins. A gain in one part of an episode
   never pays for a loss in another.
4. Moving a slice is suggested only when no other position fits about as well.
5. A suggested order has every slice exactly once, and making the listed moves in turn gives it.
6. A reported pixel position is where the join really is in the tall picture.
7. A file that can't be read in full is refused, and never checked as if it were whole.
8. No order is suggested if a different counting order of the names, other than the upload, fits
   about as well or better.
9. Names alone never cause a move, or block one that fits clearly better than their order.
10. A blank line of up to 4 px at a join never lets a break pass as sound, unless one like it is
    drawn nearby, or it takes up a whole slice.
11. Reporting a thin line changes no score, move, likely order or better fit.
12. A folder with an unconverted slice never gets a report.
13. A repair loses no artwork. Each row that it removes is a hairline's, or the second copy of an
    overlap, and never of one that may be meant. Every other row is written once, unchanged, just as
    the list says.
14. A repair never changes, replaces or removes anything that was there before it.
15. A repair that fails or is stopped partway never leaves part of an episode that the check would
    accept.
16. A repair never removes, as a hairline, a row of artwork that stands out in under half of its
    columns.
17. No order is suggested if the upload read backwards differs from it and fits about as well or
    better.
18. A repair never trims an overlap whose repeat goes on beyond its two copies.

## Other rules that a user would notice
- A slice is a PGM picture, or a text file with a row of numbers on each line. PNG and JPEG have to be
  converted first.
- Text that ends in a number, with no line break, is whole unless that number is 25 or less and isn't
  a lone 0, so that it could have lost a digit. A whole file that ends like that is refused too, until
  a line break is added.
- A row is blank if its grays are within 8 levels of each other, in any shade. The outer 1/200 of the
  width on each side is ignored. A textured, patterned or graded gutter counts as artwork. So an
  episode that begins and ends in one can be told that its first slice fits after its last.
- Artwork that stops dead against blank space isn't suspect, since a panel may end exactly at a cut.
  So a strip that's missing beside blank space is only found behind a thin line.
- A sound cut along a drawn edge can be a break. In pixel art that's enlarged 8 times, that can be
  every cut.
- The ordinary change is the largest between the 9 rows on each side of a join, leaving out the top
  sixth. It stops at a gutter, which is five or more blank rows, or fewer that reach the slice's far
  end. A break needs twice that, plus one gray level.
- Rows that are too busy to tell are compared again in 8 px squares, if both slices have 32 rows.
  Blank rows count there. The break's figures and columns are then those of the squares.
- A join with just one row of artwork on each side isn't judged.
- Shifts are looked for up to 64 px, or a quarter of the width if that's less. A larger one is a break.
- A thin line is all the blank rows that touch a join, and needs artwork behind it in both slices. A
  join that has a hairline or an overlap gets no thin line. Nor does one that would have a hairline,
  a shift or an overlap without those rows, since that's no break.
- A whole slice of 1 to 4 blank rows is no thin line, so it can hide a missing strip. Both its joins
  are listed as not judged.
- Lines down a slice's sides aren't reported. A gutter of up to 4 px between two matching borders
  passes for a hairline.
- A line isn't a hairline or a thin line if another just like it is drawn within 32 rows, as in a
  screentone or on ruled paper. That one has 1 to 4 rows, and a different row on each side of it, all
  within those 32 rows of one slice. So one at a slice's far end doesn't count. A line of several
  shades needs one for each. One that ends on the 32nd row doesn't count either, so lines that are
  ruled exactly 32 px apart don't excuse each other.
- Blank space, upright lines and regular patterns repeat across a correct cut too, so they alone are
  no overlap. A pattern that's out of step is reported, with all its identical rows, though far fewer
  may be repeated or missing.
- Identical rows that count as a hairline alone are no overlap, so a repair removes the line even if
  their repeat goes on, or they're blank at both ends.
- One repeated row isn't an overlap if other rows nearby are doubled too, even blank ones. Rows that
  were compressed separately may no longer be identical, and then show at most as a break.
- A slice that's blank, or only the same rows twice or more, isn't reported as repeated.
- Slices of different widths aren't compared any further.
- A join scores from 0 to 100. Two slices are brought together only at 30 or more, and anything within
  15 of the best "fits about as well". A shifted join scores half. Frames and margins, in the outer
  eighth on each side, and screentone aren't enough to bring slices together. Nor is a row with just
  one or two solid marks on plain paper, which could be a narrow panel's frame.
- Repeated rows may have been drawn twice, as a logo or a reused panel is. So they score only what the
  join would with one copy trimmed, and nothing if they begin and end in blank space.
- Across blank space, the order is the one that moves the fewest slices that the search can find. If
  that's a tie, or half of the slices involved would move, they're left alone, and their better fits
  are listed. The same goes if the order would differ with joins that score under 15 taken as blank.
- Moving the fewest slices decides which panel comes first. If two or three slices stray together and
  the names don't help, about 1 in 10 or 1 in 5 such episodes of generated line art gets a wrong order.
- Fits that run in a loop are opened at the weakest join, if it scores under 30. Otherwise they begin
  at whichever slice was uploaded first, and the fit that would close the loop isn't listed.
- An order fits clearly better than the names' if its joins, added up, score at least 15 more. Whole
  orders are weighed, so if the names' order wins back in one part what it loses in another, no move
  is suggested in either.
- Counting order goes by the whole name as it's printed, folders included. Ties go first by the
  endings, so 1.pgm comes before 01.txt, and then by case and leading zeros. Equal names stay as
  uploaded.
- In a folder, hidden files are passed over, and so are files with other endings, unless they're
  unconverted slices. A subfolder isn't one, whatever its name. A slice that's a link out of the folder
  is refused.
- The search for unconverted slices ignores case in any alphabet. Counting order does only for A to Z.
- A row of text may end in LF, CR LF or CR.
- A repair is refused if any better fit is unsettled, even when another part has a likely order.
- A repair judges each join just once, so the repaired episode can still have a hairline or an overlap.
  A hairline goes even if it's in or beside an overlap that's kept.
- A repaired slice's maximum depends only on its own kept rows. Its name has as many digits as the
  number of slices that are written, and at least three.
- The total of trimmed rows has no commas, like an overlap's count.
- A repair uses a folder that's at FOLDER, and makes one if nothing is. A file or a link there is
  refused, even a link that leads to a folder or nowhere, and even with a final slash.
- A repair that needs a taken name is refused, as in "ep12/001.pgm: already exists", even if an earlier
  repair wrote that very file.
- `--repair ep12 ep12/raw` is refused with "access is denied" if raw is a link that leads out of ep12,
  though `seams ep12/raw` works. Name the place that the link leads to instead.
- A repair doesn't make the folders above FOLDER. If one is missing, that's a failure to write.
- A repair that fails removes FOLDER only if it made it.
- The check after a repair takes in every slice in FOLDER, even an old 007.pgm after six new slices, or
  the source slices if they lie in FOLDER itself. If that check can't be made, the list is still
  printed, the repaired slices stay, and the exit code is 2.
- If FOLDER already has an unfinished.pgm, it stays, and a repair marks its own work with the first
  free name of unfinished-2.pgm, unfinished-3.pgm and so on. The same goes for unfinished.part, which
  holds each slice until it's whole.
- Repairs into one folder take turns to write, unless its disk has no locks.
- A repair whose list can't be printed exits with 2, and leaves the whole repaired episode.
