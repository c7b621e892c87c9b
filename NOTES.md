# Notes

## Open questions
- **Which files are "plain grids of gray values"?** Taken to be PGM pictures, and text files with a
  row of numbers on each line. PNG and JPEG have to be converted first.
- **Is artwork that stops dead against blank space suspect?** Taken as no, since a panel may end
  exactly at a cut. So a strip that's missing beside blank space isn't found.
- **Do identical rows always count as an overlap?** Taken as no. Blank space, upright lines and
  regular patterns repeat across a correct cut too, so they alone aren't reported.

## Rules that must always hold
1. Blank space between panels is never evidence for or against an order.
2. A reported overlap gives the exact number of identical rows.
3. Moving a slice is suggested only when it improves the joins.
4. Moving a slice is suggested only when no other position fits about as well.
5. A suggested order has every slice exactly once.
6. A reported pixel position is where the join really is in the tall picture.
7. A file that can't be read in full is refused, and never checked as if it were whole.
