# Notes

## Rules that always hold
1. Mounts never overlap, share a screw hole or hang over the table's edge, counting a cube's
   corners.
2. Every beam ends at a named object, a flagged loop or a flagged table edge, and none passes
   through a mount unnoticed.
3. Two paths are called matchable only if their difference lies within the slide's range. If I move
   the slide as I'm told, it stays between its stops and the photons arrive together.
4. A path's length counts all of its air, and the extra delay of all of its glass.
5. At a meeting splitter, I'm warned exactly when the two compared routes have no way out in common.
6. A scan never passes a stop. Whenever my table is within the tolerance, one of its positions is
   within a quarter of the dip's width of the true match. If it's called cut short, that holds when
   the true match lies between its ends.
7. An export gives what I see, for the layout as it now is: the holes on the screen, or the
   positions on the scan's page.
8. An export never replaces a file to which I've added a column or a line of notes.
9. My saved layout is never lost: not by a refused edit, a crash, an export or a second window.
10. When I leave, any work that couldn't be saved is in a copy that replaced nothing, or else is
    printed. After a signal, every edit that the program has taken is in the file or that copy,
    however long the terminal stays frozen.
11. Undoing an edit at once gives back the comparison that I had.

## Other rules
### The table
- Hole 1,1 is at the front left, and exported millimeters are measured from it. Angles run
  counterclockwise, from 0° toward the right. A table has up to 240 by 80 holes (6 m by 2 m).
- A small mount takes the 25 mm square around its hole. A source takes 2 by 2 holes, and a slide 2
  across and enough in length for its travel. Those two have a screw in each corner, and are listed
  by their front left hole.
- A cube of 17.678 mm or more that faces 0°, 90°, 180° or 270° also needs the four holes beside it
  to be on the table, and under no other mount. Two such cubes may share a free hole. Beams cross
  those holes, and the cube has one screw.
- Mirrors turn by 22.5°, sources and slides by 90°, and the rest by 45°.
- A new mount is turned to meet the beam that it's put on. If it doesn't fit, it stays in hand.
- While I carry a mount, I can move it, turn it, put it down or back, open a page or quit. The other
  keys do nothing, even `E` on the scan's page, whose title then doesn't offer it. The panel and the
  pages are about the table that's shown.
- A name is a letter and up to 11 more ASCII letters, digits, - or _.
- Lengths are typed to 1 µm, with a point or a comma. Glass is up to 25 mm thick, and a slide
  travels up to 600 mm.

### The light
- Beams run along the grid or its diagonals. A diagonal one passes between mounts whose corners
  touch.
- The colors are 405, 532, 633, 810 and 1550 nm. A filter passes just one of them.
- A mirror reflects only on its face. Glass, filters and splitter cubes take a beam only square on
  a face, a slide only straight from the front, and a detector within 45° of the front. Any other
  beam ends on that mount's housing.
- Glass adds its thickness times its group index less 1.
- A path runs from the source's front hole to the center of the meeting point.
- With several sources, the first is compared until `*` is pressed on another.
- Routes are numbered as if every slide stood at 0, and each lap of a loop is another route. `1+`
  means that there are longer ones. While there are fewer routes than the chosen number, the last is
  shown. At route 99, `a` and `b` say that they go no further.
- The chosen routes last through every edit, undo and redo that keeps the source and the meeting
  point. An edit that changes either starts on route 1. An undo or a redo that changes either brings
  back the routes that I left at that point of the history. Choosing a route is no step for undo.
- The warning that the photons leave a splitter apart stands under the verdict. It says that they
  enter head on, or for neighboring faces, to turn the splitter by 90°.
- The warning, any verdict and both kinds of flag fit together at 80 by 24. If the panel is short
  of room, it drops its blank rows first, and then the last rows of the lengths.
- Of two slides that tie, the panel names the one that was placed first.

### The scan
- A source or a filter has a bandwidth of 0.1 to 50 nm, to 3 decimals, and 10 unless set. The
  layout has a tolerance of 0 to 100 mm, 2 unless set, and a step that's 0 unless set. All three are
  saved and undone like any edit, and a step is kept whether or not it gives a scan.
- With no scan, `i` and `E` give the first of these that fails:
  1. Both photons reach the meeting point.
  2. They enter a splitter by two faces, and leave it together.
  3. They have the same color.
  4. The light from each way out reaches a detector of its own, without meeting a splitter again.
  5. A slide can match the paths.
  6. A quarter of the dip's width is at least 1 µm of travel, whatever step is set.
  7. The step that I've set can't miss the dip. If it could, I'm told the largest step that's at
     most half the dip's width.
- The filters whose bandwidths count are those on the two routes, and on the ways to the two
  detectors. The detectors are named in the order that they were placed.
- The program's own step is rounded down to 1 µm. To each side of the advised position, a scan takes
  the fewest whole steps that cover enough.
- A position right at a stop is kept. For each stop that cuts the scan short, front first, the page
  and `E` say how far past it the farthest position lay.
- `E` on the scan's page closes it, and does what it does on the table, with the same message.
- The scan is exported in rising order. A delay that rounds to nothing is 0.000, with no sign.

### Files
- A change is saved within a quarter of a second. If that fails, or finds that something else has
  changed the file, the screen says NOT SAVED.
- A new file is only made once something is placed, or the tolerance or the step is changed. Until
  then, exports are refused.
- A file without route numbers opens on route 1, and one without a bandwidth, a tolerance or a step
  gets the usual value.
- A file that's damaged or breaks a rule is refused, and left as it is. That includes an older file
  whose cubes have too little room.
- On leaving, by a key or a signal, the layout is saved once more before the terminal is put back.
  If that fails, the copy takes the first free name, standard error names it and says why, and the
  exit code is 1 unless a signal ended the program. After a signal, keys that are still waiting are
  dropped, and the program has 30 seconds to finish. It waits for a frozen terminal, so after a
  signal it may end without having named the copy.
- An export replaces a file that's empty or has just its own form, without asking. A row of
  holes.csv needs whole numbers for its column and row, since a spreadsheet pads a line of notes to
  nine cells too. Lines end in CRLF or LF, and the last needs no end. Any other file is refused and
  left as it is, even for a blank line.
