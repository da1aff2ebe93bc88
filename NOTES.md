# Notes

## Open questions
1. Is every line of nine cells a row of holes.csv? The ticket says so, but a spreadsheet saves a
   line of notes with nine cells too, and rule 11 protects that. So a row also needs whole numbers
   for its column and row, and a file with any other line is refused.

## Rules that always hold
1. Mounts never overlap, share a screw hole or hang over the table's edge, counting a cube's
   corners.
2. Every beam ends at a named object, a flagged loop or a flagged table edge, and none passes
   through a mount unnoticed.
3. Two paths are called matchable only if their difference lies within the slide's range. If I move
   the slide as I'm told, it stays between its stops and the photons arrive together.
4. A path's length counts all of its air, and the extra delay of all of its glass.
5. The export gives the holes that I see on the screen.
6. My saved layout is never lost: not by a refused edit, a crash, an export or a second window.
7. When I leave, any work that couldn't be saved is in a copy that replaced nothing, or else is
   printed. After a signal, every edit that the program has taken is in the file or that copy,
   however long the terminal stays frozen.
8. At a meeting splitter, I'm warned exactly when the two compared routes have no way out in common.
9. A scan never passes a stop. Whenever my table is within the tolerance, one of its positions is
   within a quarter of the dip's width of the true match. If it's called cut short, that holds when
   the true match lies between its ends.
10. The exported positions are those that the scan's page gives, for the layout as it now is.
11. An export never replaces a file to which I've added a column or a line of notes.
12. Undoing an edit at once gives back the comparison that I had.

## Other rules
### The table
- Hole 1,1 is at the front left, and exported millimeters are measured from it. Angles run
  counterclockwise, from 0° toward the right. A table has up to 240 by 80 holes (6 m by 2 m).
- A small mount takes the 25 mm square around its hole. A source takes 2 by 2 holes, and a slide 2
  across and enough in length for its travel. Those two have a screw in each corner, and are listed
  by their front left hole.
- A cube of 17.678 mm or more that faces 0°, 90°, 180° or 270° also needs the four holes beside it
  to be on the table, and under no other mount. Two such cubes may share a free hole. Beams cross
  those holes, and the cube has one screw.
- Mirrors turn by 22.5°, sources and slides by 90°, and the rest by 45°.
- A new mount is turned to meet the beam that it's put on. If it doesn't fit, it stays in hand.
- A name is a letter and up to 11 more ASCII letters, digits, - or _.
- Lengths are typed to 1 µm, with a point or a comma. Glass is up to 25 mm thick, and a slide
  travels up to 600 mm.

### The light
- Beams run along the grid or its diagonals. A diagonal one passes between mounts whose corners
  touch.
- The colors are 405, 532, 633, 810 and 1550 nm. A filter passes just one of them.
- A mirror reflects only on its face. Glass, filters and splitter cubes take a beam only square on
  a face, a slide only straight from the front, and a detector within 45° of the front. Any other
  beam ends on that mount's housing.
- Glass adds its thickness times its group index less 1.
- A path runs from the source's front hole to the photon's first arrival at the center of the
  meeting point. At a splitter, that's through half of the cube's glass.
- A photon's routes are numbered from the shortest, as if every slide stood at 0, and each lap of a
  loop is another route. `1+` means that there are longer ones.
- Routes are numbered up to 99. `a` and `b` stop there, and say so.
- A route's number stays chosen until another source or meeting point is compared. While there are
  fewer routes than that, the last is shown. Choosing one is no step for undo.
- An undo or a redo that changes the source or the meeting point brings back the routes that were
  chosen when I left that pair, at that point of the history. One that changes neither leaves the
  routes as they are. Any other change of either starts on route 1.
- If the compared routes enter the meeting splitter by faces that share no way out, the panel warns
  under the verdict: that they enter head on, or for neighboring faces, to turn it by 90°. The
  verdict and `=` are the same either way. There's no warning at a detector, or if a photon doesn't
  arrive.
- The warning, any verdict and both kinds of flag fit together at 80 by 24. If the panel is short
  of room, it drops its blank rows first, and then the last rows of the lengths.
- With several sources, the first is compared until `*` is pressed on another.
- Of several slides that could match, the one with the shortest move is advised. If none can, the
  one that falls least short is named. Of two that tie, it's the one that was placed first.
- "Back" is away from the beam, which lengthens the path.

### The scan
- A source or a filter has a bandwidth of 0.1 to 50 nm, to 3 decimals, and 10 unless set. The
  layout has a tolerance of 0 to 100 mm, and 2 unless set. Both are saved and undone like any edit,
  and neither changes a beam, a length or a verdict.
- The same goes for the layout's step, which is a whole number from 0 to 1000 µm of the slide's
  travel, and 0 unless set. Any step in that range is kept, whether or not it gives a scan.
- With no scan, `i` and `E` give the first of these that fails:
  1. Both photons reach the meeting point.
  2. They enter a splitter by two faces, and leave it together.
  3. They have the same color.
  4. The light from each way out reaches a detector of its own, without meeting a splitter again.
  5. A slide can match the paths.
  6. A quarter of the dip's width is at least 1 µm of travel, whatever step is set.
  7. The step that I've set can't miss the dip, whether or not a stop is in the way. It can't if it's
     at most half the dip's width, or if the tolerance is so small that the advised position is
     always near enough. Otherwise I'm told the largest step that's at most half the width.
- The bandwidth that counts is the narrowest of the compared source's, and of the filters on the two
  routes or on the ways to the two detectors. Those are named in the order that they were placed.
- The advised slide is scanned by the layout's step, and the page's second line says that it's set.
  If that's 0, the step is a quarter of the dip's width in the slide's travel, rounded down to 1 µm.
  The positions are the advised one, and to each side the fewest whole steps that cover a path
  difference of the tolerance plus two dip widths.
- Positions past a stop are left out, and one right at a stop is kept. For each stop that cuts the
  scan short, front first, the page and `E` say how far past it the farthest position lay.
- While a mount is carried, `i` is about the table that's shown, as `w` is, and `o` and `I` do
  nothing.
- `E` on the scan's page closes it, and does what it does on the table, with the same message. The
  page's title offers it, except while a mount is carried, when it does nothing.
- The scan's export has a row for each position, in rising order, with how much later B would arrive
  than A. A delay that rounds to nothing is 0.000, with no sign.

### Files
- A change is saved within a quarter of a second, and again on leaving. A new file is only made once
  something is placed, or the tolerance or the step is changed.
- Both route numbers are saved, like any other change. A file without them opens on route 1, and
  one without a bandwidth, a tolerance or a step gets the usual value.
- A file that's damaged or breaks a rule is refused, and left as it is. That includes a route number
  outside 1 to 99, a bandwidth, a tolerance or a step that's out of range, and an older file whose
  cubes have too little room.
- If a save fails, or finds that something else has changed the file, the screen says NOT SAVED.
- If the last save fails on leaving, by a key or a signal, the layout is written beside FILE as
  FILE.unsaved, or the first free one of FILE.unsaved-2, -3 and so on. Standard error names it, and
  says why the save failed. The layout is only printed if that fails too. Either way the exit code
  is 1, unless a signal ended the program.
- After a signal, keys that are still waiting are dropped, and the program has 30 seconds to finish.
- The last save, or the copy, is made before the terminal is put back. If that's frozen, the program
  then waits for it, and after a signal ends in about 35 seconds without having named the copy.
- An export only replaces a file that's empty or has just its own form, and does so without asking.
  That's its headings, and then only rows of its own cells, from any layout: two numbers with three
  decimals each for a scan, and nine cells that give a hole for the holes. Lines end in CRLF or LF,
  and the last needs no end. Any other file is refused and left as it is, even for a blank line.
- `e` and `E` do nothing while a mount is carried, and are refused while the layout has no file.
