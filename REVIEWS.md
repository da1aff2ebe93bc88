# Reviews

## 2027-01-07, of 0434c32
"The example" is examples/hong-ou-mandel.json, copied to lab.json. Everything below was seen in the
built program, on a real terminal.

### Bugs
**1. `E` destroys a scan that has a column of counts added.** Open the example and press `E`. Add a
column with its heading, and press `E` again:

    (echo counts; seq 5001 5687) > counts.txt
    paste -d, scan.csv counts.txt > t && mv t scan.csv

- *Right:* `E` is refused, and the file is left as it is. README.md says "If you add a column of
  counts to that file, `E` won't replace it", and NOTES.md says the same under Files.
- *Seen:* "Exported 687 positions to scan.csv." All 687 counts are gone, with no question and no
  copy. In the lab that's about two hours of counting.
- The same happens if `awk` or `sed` adds the column, and for `e` with a column that `sed` added to
  holes.csv. After `paste`, the first line is `position_mm,b_later_ps\r,counts\n`.
- It also happens if the counts are typed at the ends of the rows in an editor, with no heading
  (`64.102,-6.867,5120\r\n`), or in a table of their own under the last row. NOTES.md does say that
  an export is known by its headings, but README.md's promise has no such condition.
- The counts were only kept when the first line was `position_mm,b_later_ps,counts\r\n`.

### For the owner to decide
These are as README.md or NOTES.md describes them, or look deliberate, but could hurt a user.
1. **A step that's refused is accepted once it's longer still** (NOTES.md, question 2). In the
   example, set T1's travel to 66.165 mm. A step of 10 µm "could miss the dip". A step of 50 gives
   42 positions across a dip that's 14.4 µm wide, and only warns "CUT SHORT by 0.016 mm at the back
   stop." That reads as harmless, but the positions span the whole tolerance and would miss the dip
   about seven times in ten. With a travel of 66.5 mm, 100 is refused and 1000 gives 4 positions.
2. **The example has no scan for a step of 8 to 1000 µm** (question 1), though the ticket says that
   any scan goes by the step. The page says why, and what step will do.
3. **`=` can move the scan to another slide, and halve it.** In the example, remove G1, and give T1
   a travel of 125 mm. Put M1 on 18,16 facing 315°, M3 on 7,13 and M4 on 7,10. First in the file,
   put a slide T0 on 20,15, facing 180°, at 0 of 50 mm. The scan is of T1, and whole. After `=` has
   moved T1, it's "Scan T0 from 0.000 to 1.029 mm" and CUT SHORT, by the rule for ties.
4. **Removing the meeting splitter and undoing that loses the chosen routes.** To the example, add
   12.7 mm cubes on 10,15 facing 135° and 14,15 facing 45°, and mirrors on 10,16 facing 315° and
   14,16 facing 225°. Press `a` and `=`: MATCHED at 96.815 mm. Press `x` on BS1, and then `u`. It
   now advises and scans around 71.815 mm, and route 1 is saved. A test asks for this, but NOTES.md
   keeps a route "until another source or meeting point is compared", and no other one was.
5. **Quitting doesn't notice that the file is gone.** Press `=`, wait a second, and then delete or
   empty lab.json, or copy an older one over it. `q` exits with 0 and says nothing, and the work is
   nowhere. README.md's limits say that the file isn't watched, but NOTES.md says that a change is
   saved "again on leaving". After the deletion, `e` says "nothing is saved yet."
6. **Closing the terminal loses the work if the layout's folder is gone.** Rename the folder, press
   `=`, and close the terminal. The screen had said NOT SAVED, but no copy can be made beside the
   file, and the layout is printed to a terminal that's no longer there.

### Tried, with nothing found
- An independent model against the scan's page and every row of scan.csv, on 300 random matchable
  tables, with diagonal beams, all colors, and mixed bandwidths, tolerances and steps. 299 agreed,
  and the other was 1 µm apart, at a tie in rounding.
- Steps at and past their limits, and oddly typed. 20 files that were cut short, doubled or oddly
  written. A scan of 87,757 positions on a table of 240 by 80, with 15,000 mounts.
- Layouts and exports through symbolic, hard and dangling links, and exports to a pipe, a folder and
  each other's file. Two windows, and an edit after the file was replaced. Ctrl-C in a prompt, and
  the keys while a mount is carried.
- 40 sessions of 200 random keys, with resizes down to 1 by 1. None panicked, and each file opened
  again with the same beams.

## 2027-01-07, a second review, of 173a9e9
The code is the same as above, so those findings stand. This one looked at the terminal, signals,
the command line, and the beams and routes. Everything was seen in the built program.

### Bugs
**1. Killing the program while its terminal is frozen loses NOT SAVED work, with no copy.** Open the
example on a pseudo-terminal of 80 by 24, as test/hangup.py does. Run `echo >> lab.json`, press `=`,
and wait for NOT SAVED. Stop reading the program's output, as a terminal that hangs does, but keep
it open. Send 40 `Tab`s, 50 ms apart, and then SIGTERM, as `kill` or a shutdown would.

- *Right:* lab.json.unsaved has T1 at 65.131 mm. Rule 7 in NOTES.md promises a copy of any work
  that couldn't be saved, and Files says that this holds on leaving "by a key or a signal". The
  folder can be written to.
- *Seen:* the program ends by the signal about 35 seconds later. There's no lab.json.unsaved, and
  lab.json has T1 at 25 mm. All the work since the last good save is gone.
- With the output stopped by `tcflow(TCOOFF)`, it takes no keys, and SIGHUP does the same.
- Saving stops too while the terminal is frozen, though a change is to be saved within a quarter of
  a second. With an untouched file and the output unread, press `+` on T1 every 350 ms. The 14th
  wasn't in the file 350 ms later, and was once the terminal had been closed.
- The copy is made if the frozen terminal is closed instead, or reads again 5 seconds after the
  signal. So this will be rare.

### For the owner to decide
1. **`E` does nothing on the scan's page, and doesn't say so.** In the example press `E`, set a step
   of 5, and press `i` and `E`. The page has 413 positions, and scan.csv still has the old 687. A
   test asks that the page take the keys, but that's where a user is likely to press `E`.
2. **Two layouts share their exports.** Press `e` in the example. From the same folder, open a new
   other.json, and press `m` and `e`. holes.csv is replaced without a question, as NOTES.md allows,
   and nothing in it says which table it's for.
3. **"Turn it by 90°" can't always be done with `r`.** In the example, make BS1 a 25 mm cube facing
   45°, and put F2 on 12,6. The panel gives that advice, but `r` and `R` both say "it would overlap
   F2", though it fits at 135°. It only works while the cube is carried: `Space`, `r`, `r`, `Space`.
4. **Ctrl-Z right after an edit suspends the program before it saves.** After `=` and Ctrl-Z, the
   file stays as it was while the job is stopped. It was saved when the terminal closed.

### Tried, with nothing found
- An independent model against every beam in `w`, the routes' numbers and lengths, the verdict and
  holes.csv, on 450 random tables with loops, diagonals, all colors and several slides. About half
  were first edited by random keys. All agreed, but for a tie of three slides, where the program
  named the first placed, as NOTES.md says.
- 25 runs of keys, sent one by one and all at once, which left the same files. Pasted text, keys
  with Ctrl and Alt, and 18 odd ways to type a position, a travel and a tolerance.
- SIGTERM, SIGHUP, SIGINT and SIGQUIT just after an edit. Ctrl-Z with NOT SAVED work, and then `fg`,
  `bg`, `kill %1`, `exit` or closing the terminal. Each kept the work.
- Odd, long and non-UTF-8 file names, a missing folder, a file's mode, a limit on file size, unknown
  names in the JSON, and redirected input and output.
- Routes 99 and 98 through a chain of slides and glass. An edit and an export took 0.2 seconds with
  1,116 mounts, and 6 seconds and 650 MB with 16,952.
