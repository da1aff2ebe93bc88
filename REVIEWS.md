# Reviews

## 2027-01-07, of 0434c32
"The example" is examples/hong-ou-mandel.json, copied to lab.json. Everything below was seen in the
built program, on a real terminal.

### Bugs
**1. `E` destroys a scan that has a column of counts added.** Open the example and press `E`. Add a
column with its heading, and press `E` again:

    (echo counts; seq 5001 5687) > counts.txt
    paste -d, scan.csv counts.txt > t && mv t scan.csv

- *Right:* `E` is refused, and the file is left as it is. README.md says "If you add a column of
  counts to that file, `E` won't replace it", and NOTES.md says the same under Files.
- *Seen:* "Exported 687 positions to scan.csv." All 687 counts are gone, with no question and no
  copy. In the lab that's about two hours of counting.
- The same happens if `awk` or `sed` adds the column, and for `e` with a column that `sed` added to
  holes.csv. After `paste`, the first line is `position_mm,b_later_ps\r,counts\n`.
- It also happens if the counts are typed at the ends of the rows in an editor, with no heading
  (`64.102,-6.867,5120\r\n`), or in a table of their own under the last row. NOTES.md does say that
  an export is known by its headings, but README.md's promise has no such condition.
- The counts were only kept when the first line was `position_mm,b_later_ps,counts\r\n`.

### For the owner to decide
These are as README.md or NOTES.md describes them, or look deliberate, but could hurt a user.
1. **A step that's refused is accepted once it's longer still** (NOTES.md, question 2). In the
   example, set T1's travel to 66.165 mm. A step of 10 µm "could miss the dip". A step of 50 gives
   42 positions across a dip that's 14.4 µm wide, and only warns "CUT SHORT by 0.016 mm at the back
   stop." That reads as harmless, but the positions span the whole tolerance and would miss the dip
   about seven times in ten. With a travel of 66.5 mm, 100 is refused and 1000 gives 4 positions.
2. **The example has no scan for a step of 8 to 1000 µm** (question 1), though the ticket says that
   any scan goes by the step. The page says why, and what step will do.
3. **`=` can move the scan to another slide, and halve it.** In the example, remove G1, and give T1
   a travel of 125 mm. Put M1 on 18,16 facing 315°, M3 on 7,13 and M4 on 7,10. First in the file,
   put a slide T0 on 20,15, facing 180°, at 0 of 50 mm. The scan is of T1, and whole. After `=` has
   moved T1, it's "Scan T0 from 0.000 to 1.029 mm" and CUT SHORT, by the rule for ties.
4. **Removing the meeting splitter and undoing that loses the chosen routes.** To the example, add
   12.7 mm cubes on 10,15 facing 135° and 14,15 facing 45°, and mirrors on 10,16 facing 315° and
   14,16 facing 225°. Press `a` and `=`: MATCHED at 96.815 mm. Press `x` on BS1, and then `u`. It
   now advises and scans around 71.815 mm, and route 1 is saved. A test asks for this, but NOTES.md
   keeps a route "until another source or meeting point is compared", and no other one was.
5. **Quitting doesn't notice that the file is gone.** Press `=`, wait a second, and then delete or
   empty lab.json, or copy an older one over it. `q` exits with 0 and says nothing, and the work is
   nowhere. README.md's limits say that the file isn't watched, but NOTES.md says that a change is
   saved "again on leaving". After the deletion, `e` says "nothing is saved yet."
6. **Closing the terminal loses the work if the layout's folder is gone.** Rename the folder, press
   `=`, and close the terminal. The screen had said NOT SAVED, but no copy can be made beside the
   file, and the layout is printed to a terminal that's no longer there.

### Tried, with nothing found
- An independent model against the scan's page and every row of scan.csv, on 300 random matchable
  tables, with diagonal beams, all colors, and mixed bandwidths, tolerances and steps. 299 agreed,
  and the other was 1 µm apart, at a tie in rounding.
- Steps at and past their limits, and oddly typed. 20 files that were cut short, doubled or oddly
  written. A scan of 87,757 positions on a table of 240 by 80, with 15,000 mounts.
- Layouts and exports through symbolic, hard and dangling links, and exports to a pipe, a folder and
  each other's file. Two windows, and an edit after the file was replaced. Ctrl-C in a prompt, and
  the keys while a mount is carried.
- 40 sessions of 200 random keys, with resizes down to 1 by 1. None panicked, and each file opened
  again with the same beams.
