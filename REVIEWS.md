# Reviews

## 2027-01-08, at b3ac79f

Three bugs. In the first two, a repair leaves out artwork and exits with 0. The sources stay intact.

### What was tried

- 200 generated episodes, 800 px wide, with frames, shapes, balloons and lettering. Each was repaired
  sound, reversed, with hairlines, with overlaps, and with a stray, swapped, doubled or missing slice.
  Also 19,000 single sound cuts, and 7,800 cuts with each of three hairlines and an overlap.
- FOLDER as `.`, `..`, above, below or the same as the sources, and holding links, a pipe, a script,
  old slices or names that aren't UTF-8. Odd, huge and cut-short headers, and slices from pipes.
- 2,124 repairs with a kill or a disk error at one file call after another, and 50 races of four
  repairs. None removed a slice that was there before, or left part of an episode that the check accepts.
- 300 slices of 800 x 1,280 px take 4 s to check, even shuffled, or 13 s if they're nearly blank, and
  8 s to repair. 1,000 slices of 800 x 300 px take 17 s to check.

### Bugs

The inputs use these:

    rows() { yes "$2" | head -n "$1"; }
    frame='255 0 255 255 255 255 255 255 255 255 0 255'
    mouth='255 0 255 255 255 0 0 255 255 255 0 255'
    black='0 0 0 0 0 0 0 0 0 0 0 0'
    white='255 255 255 255 255 255 255 255 255 255 255 255'

**1. Repairing a sound episode erases a short, level stroke that touches a cut.**

    mkdir a
    { rows 40 "$frame"; rows 3 "$mouth"; } > a/1.txt
    rows 40 "$frame" > a/2.txt
    seams a; seams --repair a-out a

- Right: no hairline, and both slices written whole. README.md's hairline "cuts across a picture".
  This mark has 2 of the 12 columns, and the rest of its rows are just like their neighbors. By rule 13
  in NOTES.md, a repair loses no artwork.
- Seen: "hairline: 3 px at the bottom of a/1.txt". The repair keeps "rows 0-39", so the mark is gone.
  It then says "No suspect joins", and exits with 0.
- At 800 px wide, a face lost its whole mouth, a stroke of 60 x 3 px. Of the 200 sound episodes, cut
  every 800, 1,000 or 1,280 rows, 5 lost a drawn line that spans under half of the width.

**2. A hairline is taken for a long overlap, so the repair keeps it and removes part of the panel.**

    mkdir b
    { rows 60 "$frame"; rows 1 "$black"; } > b/1.txt
    { rows 50 "$frame"; rows 3 "$black"; rows 20 "$white"; } > b/2.txt
    seams b; seams --repair b-out b

- Right: a hairline of 1 px at y=60, and just that row trimmed. The picture goes on behind the line,
  and without it the episode passes. The panel's bottom border is 50 rows off, so it's no like line
  "within 32 rows". The other rows that match are only upright lines, which NOTES.md says are no overlap.
- Seen: "overlap: 51 identical rows", and no hairline. The repair keeps the line, and removes the
  panel's last 50 rows and a row of its border. It then says "No suspect joins", and exits with 0.
- It's rare. With a black hairline, 12 of the 7,800 cuts got such an overlap, of 4 to 49 rows. With a
  white one, 8 got an overlap of 2 rows.

**3. A folder whose name is given with a final `/.` can't be repaired into.** This is minor.

    mkdir c; seams --repair c/. example

- Right: the repair goes into c, since FOLDER "is already a folder" (TICKET.md). `--repair .`,
  `--repair c/./` and `seams example/.` all work.
- Seen: exit code 2, with "seams: (an invalid path, such as one with a name that's empty, . or .., or
  contains a slash): the path or the operation is invalid".

### For the owner to decide

These follow the written rules or a named gap, but could hurt a user. Each was seen.

- **An episode that's numbered backwards gets a wrong likely order.** Each run of artwork is turned
  round, but the runs stay last to first. That happened to 198 of 200, and 128 of those repairs exited
  with 0. If the names count the right way, no order is suggested. Should this be "not settled" too?
- **A panel that's drawn twice loses one copy if the cuts are at its bottom border**, since that
  overlap's last row isn't blank. The list says "left out", and the exit code is 0. Cut in the gutters,
  both copies stay, even if the slice was uploaded twice by mistake.
- **A drawn line across the whole width goes as a hairline** if it touches a cut. One of the 200 sound
  episodes lost a 3 px border that way. Unlike in bug 1, the pixels can't tell.
- **Faults at blank space pass with exit code 0**, listed only as not judged: 18 of 60 missing slices,
  and 17 of 200 repairs of two swapped neighbors. So does a 3 px border on the top and bottom of every
  slice, since together they make 6 px.
- **The check after a repair takes in all that's in FOLDER.** TICKET.md keeps a script and a thumbnail
  there, but a script.txt or a 12.png makes it exit with 2. An old 006.pgm becomes part of the episode.
  `--repair ep ep` leaves every slice there twice, as 001.pgm, 1.txt, 002.pgm and so on.
