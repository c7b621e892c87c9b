# Reviews

Each review describes the commit that it names. Bugs 3 and 6 are still open. Bugs 1, 2, 4 and 5 have
since been fixed, and so has the wrong order for an episode that's numbered backwards.

## 2027-01-08, at b3ac79f

Three bugs. In the first two, a repair leaves out artwork and exits with 0. The sources stay intact.

### What was tried

- 200 generated episodes, 800 px wide, with frames, shapes, balloons and lettering. Each was repaired
  sound, reversed, with hairlines, with overlaps, and with a stray, swapped, doubled or missing slice.
  Also 19,000 single sound cuts, and 7,800 cuts with each of three hairlines and an overlap.
- FOLDER as `.`, `..`, above, below or the same as the sources, and holding links, a pipe, a script,
  old slices or names that aren't UTF-8. Odd, huge and cut-short headers, and slices from pipes.
- 2,124 repairs with a kill or a disk error at one file call after another, and 50 races of four
  repairs. None removed a slice that was there before, or left part of an episode that the check accepts.
- 300 slices of 800 x 1,280 px take 4 s to check, even shuffled, or 13 s if they're nearly blank, and
  8 s to repair. 1,000 slices of 800 x 300 px take 17 s to check.

### Bugs

The inputs use these:

    rows() { yes "$2" | head -n "$1"; }
    frame='255 0 255 255 255 255 255 255 255 255 0 255'
    mouth='255 0 255 255 255 0 0 255 255 255 0 255'
    black='0 0 0 0 0 0 0 0 0 0 0 0'
    white='255 255 255 255 255 255 255 255 255 255 255 255'

**1. Repairing a sound episode erases a short, level stroke that touches a cut.**

    mkdir a
    { rows 40 "$frame"; rows 3 "$mouth"; } > a/1.txt
    rows 40 "$frame" > a/2.txt
    seams a; seams --repair a-out a

- Right: no hairline, and both slices written whole. README.md's hairline "cuts across a picture".
  This mark has 2 of the 12 columns, and the rest of its rows are just like their neighbors. By rule 13
  in NOTES.md, a repair loses no artwork.
- Seen: "hairline: 3 px at the bottom of a/1.txt". The repair keeps "rows 0-39", so the mark is gone.
  It then says "No suspect joins", and exits with 0.
- At 800 px wide, a face lost its whole mouth, a stroke of 60 x 3 px. Of the 200 sound episodes, cut
  every 800, 1,000 or 1,280 rows, 5 lost a drawn line that spans under half of the width.

**2. A hairline is taken for a long overlap, so the repair keeps it and removes part of the panel.**

    mkdir b
    { rows 60 "$frame"; rows 1 "$black"; } > b/1.txt
    { rows 50 "$frame"; rows 3 "$black"; rows 20 "$white"; } > b/2.txt
    seams b; seams --repair b-out b

- Right: a hairline of 1 px at y=60, and just that row trimmed. The picture goes on behind the line,
  and without it the episode passes. The panel's bottom border is 50 rows off, so it's no like line
  "within 32 rows". The other rows that match are only upright lines, which NOTES.md says are no overlap.
- Seen: "overlap: 51 identical rows", and no hairline. The repair keeps the line, and removes the
  panel's last 50 rows and a row of its border. It then says "No suspect joins", and exits with 0.
- It's rare. With a black hairline, 12 of the 7,800 cuts got such an overlap, of 4 to 49 rows. With a
  white one, 8 got an overlap of 2 rows.

**3. A folder whose name is given with a final `/.` can't be repaired into.** This is minor.

    mkdir c; seams --repair c/. example

- Right: the repair goes into c, since FOLDER "is already a folder" (TICKET.md). `--repair .`,
  `--repair c/./` and `seams example/.` all work.
- Seen: exit code 2, with "seams: (an invalid path, such as one with a name that's empty, . or .., or
  contains a slash): the path or the operation is invalid".

### For the owner to decide

These follow the written rules or a named gap, but could hurt a user. Each was seen.

- **An episode that's numbered backwards gets a wrong likely order.** Each run of artwork is turned
  round, but the runs stay last to first. That happened to 198 of 200, and 128 of those repairs exited
  with 0. If the names count the right way, no order is suggested. Should this be "not settled" too?
- **A panel that's drawn twice loses one copy if the cuts are at its bottom border**, since that
  overlap's last row isn't blank. The list says "left out", and the exit code is 0. Cut in the gutters,
  both copies stay, even if the slice was uploaded twice by mistake.
- **A drawn line across the whole width goes as a hairline** if it touches a cut. One of the 200 sound
  episodes lost a 3 px border that way. Unlike in bug 1, the pixels can't tell.
- **Faults at blank space pass with exit code 0**, listed only as not judged: 18 of 60 missing slices,
  and 17 of 200 repairs of two swapped neighbors. So does a 3 px border on the top and bottom of every
  slice, since together they make 6 px.
- **The check after a repair takes in all that's in FOLDER.** TICKET.md keeps a script and a thumbnail
  there, but a script.txt or a 12.png makes it exit with 2. An old 006.pgm becomes part of the episode.
  `--repair ep ep` leaves every slice there twice, as 001.pgm, 1.txt, 002.pgm and so on.

## 2027-01-08, at 6a58446

A second look at the same code, where the first didn't look. Three more bugs, numbered on from those
above. In the first two, a repair spoils a sound episode and exits with 0. The sources stay intact.

### What was tried

- 210 generated episodes, 800 px wide, in seven styles, such as soft-edged ink, shaded paint, dark
  scenes, borderless panels and fades. Each was checked as drawn and after JPEG at quality 85: sound,
  with a missing or stray slice, and with a shift, a white line or both at its cuts. None got a wrong move.
- 240 sound episodes on a dotted background, or one that's graded from left to right.
- 6,000 small random episodes, from 1 px wide or tall, and from 1 to 16 bits deep. None panicked. In the
  4,245 whose order was settled, the repair's files, total and closing check all agreed with its list.
- Names of inserted slices, odd characters in names, odd options, `..` in paths, links within a folder,
  400 slices named one by one, an episode given twice, and a report saved among the slices.
- 150 slices with a border on each, 20 of 800 x 20,000 px, and 60 of 2,400 x 3,840 px: under 5 s each.

### Bugs

The inputs use `rows`, `frame`, `mouth` and `white` from above.

**4. Counting order puts 2.5 before 2, so a repair saves the panels in the wrong order.**

    mkdir d; n=5
    for name in 1 2 2.5 3 3-2; do
      n=$((n + 1))
      { rows 6 "$white"; rows $n "$frame"; rows 6 "$white"; } > d/$name.txt
    done
    seams --repair d-out d

- Right: 1, 2, 2.5, 3, 3-2. README.md says that a folder is "taken in counting order", and these are
  ordinary names for a slice that was added later. `ls -v` agrees. So does the project's own test that
  "a name comes before a longer one that begins with it", whose names have no endings.
- Seen: 1, 2.5, 2, 3-2, 3, saved as 001.pgm to 005.pgm "in the given order". The cuts are in gutters, so
  it then says "No suspect joins", and exits with 0.
- Likewise, "ep.txt" comes last, after "ep (2).txt" and "ep (3).txt". But 4b does follow 4.

**5. A sound cut in a patterned background is called an overlap, and a repair removes those rows.**

    mkdir e
    odd='235 205 235 205 235 205 235 205 235 205 235 205'
    even='205 235 205 235 205 235 205 235 205 235 205 235'
    tile() { rows 5 "$odd"; rows 10 "$even"; rows 5 "$odd"; }
    { tile; tile; tile; rows 40 "$frame"; tile; } > e/1.txt
    { tile; tile | head -n 19; rows 40 "$mouth"; } > e/2.txt
    seams e; seams --repair e-out e

- Right: no overlap, and both slices written whole. The pattern stays in step for the gutter's 59 rows.
  NOTES.md says that "regular patterns repeat across a correct cut too, so they alone are no overlap".
- Seen: "overlap: 20 identical rows". The repair trims them, says "No suspect joins", and exits with 0.
  With one more row of the pattern, the episode passes.
- With gutters of 150 to 550 px and dots that repeat every 200 px, 27 of 60 sound episodes got such an
  overlap. So did 12 of 60 with dots every 128 px, and 2 of 60 with dots every 32 px.

**6. A sound cut between identical rows is a break, if a flat panel ends up to 7 rows away.** This is minor.

    mkdir f
    gray='255 99 99 99 99 99 99 99 99 99 99 255'
    rows 40 "$gray" > f/1.txt
    { rows 4 "$gray"; rows 40 "$white"; } > f/2.txt
    seams f

- Right: no suspect join, since nothing changes across it. The cut isn't along the panel's edge, and
  NOTES.md compares squares only for rows "that are too busy to tell". With 0 or 8 rows for 4, it passes.
- Seen: "break: at x=0-11", "the rows differ by 65.0 gray levels on average", and exit code 1.
- It's rare: at most 2 of a style's 624 sound cuts.

### For the owner to decide

These follow the written rules or a named gap, but could hurt a user. Each was seen.

- **On a patterned background, a repair can put the end of a sound episode first.** NOTES.md warns only
  that the first slice may be said to fit after the last. But 4 of the 180 dotted episodes, all named
  in the right order, got a likely order too. In one, the last 7 of 21 slices went to the top, and in
  another the first went to the end. Both repairs exited with 0. Should such a gutter count as blank?
- **A gutter that fades from top to bottom counts as blank**, though NOTES.md says that a graded one is
  artwork. With 51 rows of a fade repeated, the gray jumps back 50 levels, and the exit code is 0.
- **JPEG hides white lines.** On ink, a white hairline that was compressed with its slice passed at 56
  of 464 cuts, against 12 without JPEG. At 170 more it was flagged, but not as a 1 px hairline. The
  specks beside a panel's border can also pass for a line "drawn nearby". So a white line hid 13 of 707
  missing strips, with exit code 0, against none of 711 without JPEG.
- **A slice in any other format is passed over in silence**, such as 3.webp, 3.ppm or 3.pnm between
  2.txt and 4.txt. Only PNG and JPEG names count as unconverted.
- **A shift's size can be off by up to 3 px**, though it's printed as if exact. On shaded paint, that
  happened to 13 of 443 shifts of 10 px, and to 16 of 440 after JPEG. A sound cut between two rows
  of a checkerboard's squares is called a shift too.
- **`seams ep > ep/report.txt` exits with 2**, since the report is taken for a slice with no pixels.
