# seams

A vertical comic is uploaded as dozens of slices, which readers scroll through as one tall picture.
`seams` is a command that helps an editor check an episode before it goes out. It compares the pixels
at each join between two slices, and finds strips that are missing, repeated, shifted or out of order,
and hairline borders that were left on a slice. It can also write a repaired copy of the episode.

## Checking an episode

Run these commands in the project's top folder. They build the program, and check the small episode in
the folder example.

    stet build -o tmp/seams
    tmp/seams example

The check prints this report:

```
6 slices, 51 px tall. 5 suspect joins. Some slices fit better elsewhere.

Join 1 at y=10, between example/1.txt and example/2.txt
  overlap: 2 identical rows, at y=8-9 and again at y=10-11

Join 2 at y=18, between example/2.txt and example/3.txt
  break: at x=1-15, so a strip may be missing or out of order
    the rows differ by 61.7 gray levels on average, against 6.4 nearby

Join 3 at y=26, between example/3.txt and example/4.txt
  break: at x=1-15, so a strip may be missing or out of order
    the rows differ by 93.6 gray levels on average, against 7.0 nearby

Join 4 at y=34, between example/4.txt and example/5.txt
  break: at x=0-15, so a strip may be missing or out of order
    the rows differ by 55.1 gray levels on average, against 7.0 nearby

Join 5 at y=43, between example/5.txt and example/6.txt
  hairline: 1 px at the bottom of example/5.txt, at y=42

Suggested moves
  move example/4.txt to just after example/2.txt

Likely order (as uploaded, wherever the artwork doesn't say)
  example/1.txt
  example/2.txt
  example/4.txt
  example/3.txt
  example/5.txt
  example/6.txt
```

In this episode, slice 2 repeats the last two rows of slice 1, and slice 5 ends in a stray line. Slices
3 and 4 are swapped, which causes all three breaks.

Positions count from 0, at the top left of the whole picture as it was uploaded, and a range includes
both ends. The exit code is 0 if nothing is suspect, 1 if something is, and 2 if the check couldn't
be made.

You can also name the slices one by one, from top to bottom:

    tmp/seams example/2.txt example/4.txt example/3.txt

```
3 slices, 24 px tall. No suspect joins.
```

To check your own episode, first convert its PNG or JPEG slices to PGM. A slice is a PGM picture (P2 or
P5), or text with one row of gray values from 0 to 255 on each line. If you name a folder, its .pgm and
.txt files are taken in counting order, so 2 comes before 10.

## Repairing an episode

This command reorders and trims the example's slices, and writes them to the folder out. It never
changes the originals, and never replaces a file, so move the new slices away before you run it again.

    tmp/seams --repair out example

```
Repaired into out, in the likely order, with 3 rows trimmed
  001.pgm is example/1.txt, whole
  002.pgm is example/2.txt, rows 2-7
  003.pgm is example/4.txt, whole
  004.pgm is example/3.txt, whole
  005.pgm is example/5.txt, rows 0-7
  006.pgm is example/6.txt, whole

6 slices, 48 px tall. No suspect joins.
```

The repair lists its cuts, so that you can make them in the color originals too. The ranges are the rows
that are kept, counted from 0 within each source slice. Then it prints what `seams out` would, and exits
with that check's code.

**A likely order can be wrong, and so can a cut, so look over the list.** The check that follows can't
tell if whole panels are in the wrong order. [Limits](#limits) says what to look for. To trim the slices
but leave them in the order that you gave, add `--keep-order`:

    tmp/seams --repair tmp/kept --keep-order example

Slices 3 and 4 then stay swapped, so the check that follows reports their breaks, and exits with 1.

## What's proved and what's tested

Some rules are proved, which means that the compiler has shown that they hold for every input. An
overlap's count is exact, and a join is reported where it really is. A repair removes only rows that it
took for a hairline or for an overlap's second copy, and saving a slice can't replace a file.

Some rules are checked on every run, by code that's proved. An order is suggested only if it has each
slice once, improves the joins, and leaves no moved slice with another position that fits about as well.

The rest is only tested, on generated pictures. That includes whether a suggested order is the true one,
and whether what a repair took for a fault was really artwork.

The proofs are about the slices as they were read, and the faults as they were found. It's only tested
that the command passes on your options, reads every slice that you name in your order, and finds the
real faults and no others. [The guarantees in full](#the-guarantees-in-full) has each rule.

To run the proofs and the tests, use `stet prove --thorough` and then `stet test --thorough --scripts`.
A module's own tests are beside it in src. The tests of the whole command are in src/command, and the
scripts in test run the built program.

## How a check works

The rest of this page is the fine print. NOTES.md has the exact thresholds and the rarer cases.

### Findings

| Finding | Meaning |
|-|-|
| break | The change across the join is more than twice the ordinary row-to-row change nearby. |
| overlap | The same rows end one slice and begin the next. |
| shift | The artwork continues, but to one side. |
| hairline | A line of up to 4 px cuts across a picture that goes on behind it. |
| thin line | From 1 to 4 blank rows touch the join, and without them it would be a break. |
| width | The two slices have different widths. |
| repeated slice | Two slices, anywhere in the episode, have the same pixels. |

Each row of a hairline is blank, or else stands out in at least half of its columns. A column stands out
if it differs by more than 8 gray levels from both the row above the line and the row below it. Any other
line is artwork, such as a mouth. Its join is judged with those rows in, so it may be a break. A line is
neither a hairline nor a thin line if one just like it is drawn nearby, as on ruled paper.

A line across a bare frame can match the panel's border, and then the rows between them match too. So
where the identical rows are only a line at the cut and other rows that are all blank or all identical,
and that line would otherwise be a hairline with no overlap behind it, it's a hairline alone.

A join that touches blank space says nothing about the order, even if it has a thin line. Artwork that
stops dead there isn't suspect, since a panel may end at a cut. So a strip that's missing there is only
found behind a thin line, and the report names the other such joins as not judged.

### Order

Before an order is suggested, it's weighed against the counting order of the slices' names, since
`seams *.txt` lists them as 1, 10, 11, 2, 3. If the names' order differs from both that order and
the upload, and fits about as well or better, there are no moves and no likely order. The report
lists every better fit, and ends with the names' order. If the names don't block the order, the upload
read backwards is weighed in the same way, since an episode may be numbered from the bottom up.

Counting order compares names without all their final .pgm, .txt, .png, .jpg and .jpeg endings, in any
case. So a name comes before a longer one that begins with it, as 2.txt does before 2.5.txt.

### Files that are refused

A folder with an unconverted slice is refused, and the first one in counting order is named. That's a
visible .png, .jpg or .jpeg file whose name no slice in the folder has, though some slice's name
differs from it only in the values of its numbers. Names are compared without their case, leading
zeros or any of those five endings, so P02.png.pgm is p2. Covers, and originals beside their
conversions, are passed over. Slices that are named one by one are checked whatever lies beside them.

A file that was cut short is refused, as far as it can show that. In a PGM picture, any lost pixel
shows. A P2 or text file is also refused if it stops right at a number that could have had another
digit, such as 25, so end each file with a line break. But text doesn't state its size. If it's cut
at a row's end, between the numbers of its first row, or after the first 0 of a zero-padded number
that's in the first row or ends a row, it passes for a smaller slice. Use PGM where that matters.

## How a repair works

### Order and cuts

A repair uses the likely order, or the given one if there's no likely one or you add `--keep-order`.
Without that option, it's refused if the check lists any better fit that doesn't settle an order, even
when another part of the episode has a likely order.

Each join of that order is judged once, between its two whole slices. Any hairline is removed, and so
is the lower slice's copy of any overlap. But an overlap may be meant, and is kept, if its first and
last rows are both blank, if it's one shorter run of rows at least twice over, or if the repeat goes on
beyond its two copies. That is, the row just above the first copy is identical to the copy's last row,
or the row just below the second copy is identical to its first.

A slice with no rows left is left out. Breaks, shifts, thin lines, widths and repeated slices that
aren't neighbors all stay. The files are P5 pictures, with a maximum of 255 if that holds their grays
exactly, and otherwise 65535.

### The folder

The folder needn't be new or empty, and may be above the slices, as in `seams --repair ep12 ep12/raw`.
If it's missing it's made, but the folder above it has to exist. The check that follows takes in every
slice there, such as a credits slice, or one that's left from an earlier repair. If it can't be made,
say because a script.txt isn't a slice, the repair says why and exits with 2, but keeps its slices.

A repair never replaces anything. It's refused if the folder already has a name that it needs, such
as 001.pgm, so move the earlier slices out before you repair again. It's also refused if a file or a
link is at the folder's name, or if the check would refuse the slices that you name. It then exits
with 2 and writes nothing.

Until every slice is saved, the folder also holds an empty file, unfinished.pgm, so the check refuses
it. If that name is taken, it's unfinished-2.pgm, and so on. If a write fails, the repair removes what
it wrote, as far as it can, and exits with 2. If it's stopped partway, remove the numbered slices
that it wrote and its draft, unfinished.part, and then that empty file, before you try again.

## Limits

### Faults that a check can miss

- Screentone, grain and very sparse line art can hide a break or a small shift.
- Borders that add up to 5 px or more at a join pass as blank space, so that join isn't judged.
- The specks that JPEG leaves can hide a white line.
- A real hairline that isn't blank, and stands out in under half of the columns, is taken for artwork.
- An episode that's numbered backwards passes if all its cuts are in gutters.

### Findings that can be wrong

- A sound cut along a drawn edge can look like a break. In pixel art that's enlarged 8 times, that can be
  every cut.
- A sound cut can be a break if a flat panel ends within 7 rows of it.
- A sound cut at a very thin gutter is reported as a thin line, since the pixels can't tell them apart.
- On shaded paint, a shift's size can be off by up to 3 px.

### Orders that can be wrong

- Where neither the artwork nor the names tell, whole panels can come out in the wrong order, and a
  second check will pass them. That's rare for one stray slice. If two or three stray together, about 1
  in 10 or 1 in 5 such episodes of generated line art gets a wrong order.
- A patterned gutter can make a sound episode's first slice seem to fit after its last. That can get the
  episode a likely order, which a repair then follows.
- Two patches of the same screentone can, rarely, pass for neighbors. So can two lone strokes in the
  same columns.
- An episode that's numbered backwards, and also has a stray slice, can get a wrong order.
- If two neighbors are swapped in a longer episode whose other cuts are all in gutters, the upload read
  backwards fits as well, so the order isn't settled.
- Slices that are cut in gutters are ordered only by their names. A dot in a name isn't a decimal point,
  so 2.5 comes before 2.25.

### Cuts that can be wrong

The check that follows a repair may pass these too.

- A wide drawn line at a cut is removed as a hairline if it's up to 4 px thick, and is blank or stands
  out in half of the columns. A panel's border or a horizon can go that way.
- A hairline can pass for an overlap with a border that looks just like it. That happens if the border
  is a line drawn within 32 rows, if the hairline lies in blank space and isn't blank itself, or if it
  crosses a bare frame whose rows average within a gray level of it. The repair then keeps the upper
  line, and removes the rows from there through the lower one.
- Artwork that's drawn just twice, with the cut between the two, loses one copy unless that overlap may
  be meant. That happens to a panel that's drawn twice and cut at its bottom border, and to a patterned
  gutter of exactly two runs.
- A real overlap is kept if its repeat happens to go on, as when it begins and ends in the same bare
  frame. It's still reported, so trim it by hand.

### Files and folders

- A slice in another format, such as 3.webp, is passed over in silence in a folder. Only PNG and JPEG
  names count as unconverted.
- A report that's saved among the slices as a .txt file is taken for a slice, so
  `seams ep > ep/report.txt` exits with 2. Save it somewhere else.
- `--repair ep ep` leaves every slice there twice, once as it was and once repaired.
- `--repair c/.` is refused, because of its final `/.`. Write `--repair c` instead.

## The guarantees in full

Each join gets a score from 0 to 100 for how well the artwork goes on across it. An order's score is
the sum for its joins, and "clearly" means by 15 or more. Anything closer "fits about as well". How well
a score reflects the artwork is only tested.

### Proved of a check

- **Refusals.** There's no report if a file couldn't be read or was refused, or if an unconverted slice
  was found in a folder. Telling an unconverted slice by its name is only tested.
- **Files.** A PGM picture gets the size that was read from its header, and a P5 file has just that many
  pixels. Reading the numbers, and noticing that a P2 or text file was cut short, are only tested.
- **Overlaps.** The count is exact: leaving out any hairline, that many rows are identical, and no
  longer run is. They're never all blank. An overlap gives way to a hairline only if none is found behind
  the line, and its other rows are all blank or all identical. That it then does is only tested.
- **Positions.** The printed y of a join, an overlap, a hairline or a repeated slice is where it is in
  the tall picture. A break's columns and a shift's size are only tested.
- **Blank space.** A join that a blank row touches is never a break. Like a break, it scores nothing,
  with two exceptions. If the blank rows are taken for a hairline, the artwork behind them is scored.
  And an overlap can score, unless it both begins and ends in blank space. That a gutter near a join,
  but not touching it, changes no score is only tested. A band of 1 to 4 blank rows there can change one.
- **Thin lines.** If 1 to 4 blank rows at a join hide a break, the episode doesn't pass, unless a line
  like them is drawn nearby, or they take up a whole slice. A reported thin line is the whole blank
  band, and has a break behind it. That a line nearby does excuse it is only tested.
- **Advice.** Moves, the likely order and better fits depend only on the upload's order, the scores and
  the counting order of the printed names.
- **Better fits.** The two slices of a listed fit aren't already joined that way, and fit each other
  clearly better than either fits any other on that side. That the list is complete is only tested, and
  it leaves off a fit that would close a loop.
- **Counting order.** It has each name once. Where two names first differ in the value of a number,
  the lower comes first. Leaving out their endings, a name that ends in a number comes before one that
  goes on after that number, as 2 does before 2.5. Equal names stay as uploaded. The order of other
  text, and of other ties, is only tested.
- **Names.** Names never cause a move. They block an order just when their counting order differs from
  both that order and the upload, and doesn't score clearly lower than that order.
- **The upload read backwards.** Weighing it never causes a move. It blocks an order that the names
  allow just when it differs from that order and doesn't score clearly lower. That a blocked order
  always leaves a better fit unsettled, so that a repair is refused, is only tested.
- **The report.** It has every overlap, hairline, thin line, repeated slice, move, order and better
  fit that was found, under the right names, though two names may print alike. Its summary, its layout
  and its lines on breaks, shifts and widths are only tested.

### Proved of a repair

- **Order.** It has each slice once. It's the likely order, or the given one if there's none or you ask
  to keep it. Unless you ask that, there's no repair while a better fit is unsettled.
- **Trimming.** A repair removes just the rows that were taken for a hairline, and the lower copy of each
  overlap that isn't blank at both ends, a pattern, or a repeat that goes on beyond its two copies. Each
  row of a hairline is blank, or stands out from both sides in at least half of its columns. **That
  doesn't prove that no artwork is lost.** A wide drawn line at a cut can be taken for a hairline, and
  rows that only happen to match for an overlap, so look over the cuts.
- **The new slices.** One picture is made from the kept rows of each remaining slice, in order, and all
  are saved before the list is printed. The pictures and the list are the same whether or not the folder
  was there. That they read back with the same grays is only tested. So are their names, the list's
  wording and figures, and the check that follows.
- **When it writes.** Nothing is written without `--repair`, or if a source slice or folder was refused.
  No file is written unless every new slice's name was found free. It's only tested that a file or a
  link is never taken for the folder, and that one of two racing repairs is refused.
- **What it leaves alone.** A repair never replaces or removes what was there before. It's proved that
  saving a slice can't replace a file, that a repair picks only its own files to remove, and that it
  removes the folder only if it made it. That removing those files touches no others is only tested.
- **If it stops partway.** The empty marker file comes before any slice, and stays until the new slices
  are all saved or all removed. That the check refuses what's left, after a simulated kill, power cut or
  disk failure, is only tested.

### Checked on every run

An order is suggested only if it passes these rules, and the code that applies them is proved. That the
search finds an order which passes is only tested.

- The order has each slice once, and its joins score higher than the upload's.
- Wherever a stretch of slices only trade places with each other, leaving them as uploaded would
  score lower. So a gain in one part can't pay for a loss in another.
- Each moved slice, and each group that moves together, would score clearly lower in every other
  position. All other slices keep their order.
- Making the listed moves in turn gives the likely order.
- It follows, by proof, that a slice that fits neither of its new neighbors is never moved.

### Only tested

Choosing a folder's files, and finding breaks, shifts, hairlines, overlaps and repeated slices, are
only tested. So is leaving a sound episode alone when it reuses a panel or has a screentone, and
whether a suggested order is the true one. All the pictures are generated. On framed line art with
gutters, 800 px wide, the tests fail if any of these counts grows:

| Mistake | Cases |
|-|-|
| A sound cut is called a break | 21 of 2,851 |
| A missing strip of 3, 10 or 40 rows isn't called a break | 106 of 301, 45 of 293, 7 of 258 |
| A white line hides a missing strip of 40 rows that's found without it | none |
| A shift of 2, 5 or 20 px isn't measured | 22, 8 and 9, each of 304 |
| A white hairline isn't found | 3 of 304 |
| An overlap of 10 or 40 rows isn't counted | none |
| A stray slice isn't put back | 4 of 30 |
| A stray is put in a wrong place, or a sound episode gets advice | none |
