# Optical Table Layout

This is a full-screen terminal program for planning a two-photon experiment on an optical table.

In such an experiment, a source sends out two photons at once, A and B. Mirrors bring them together
again at a beam splitter, which has a detector behind each of its two ways out. Both detectors often
click together, which is called a coincidence. But if two identical photons reach the splitter at
the same moment, they interfere and always leave by the same way, so the coincidences drop. That
drop is the *dip*, and to see it, the two paths have to be equal to within some micrometers.

You place the parts on the table's grid of screw holes, and the program traces the beams. It adds up
both paths, with the extra delay in glass, and tells you how to make them equal. It then exports the
holes to build from, and the positions to try as you look for the dip.

These are the words that it uses:
- A *mount* is anything that's screwed to the table, such as a source, a mirror or a detector. The
  *layout* is the table with all of its mounts.
- The *meeting point* is the splitter or detector that both photons should reach at the same moment.
- A *route* is one way that a photon can take from its source to its first arrival at the meeting
  point. Splitters can give a photon several routes, which are numbered from the shortest.
- A *slide* is a pair of mirrors on a stage that travels between two stops. Moving it *back*, away
  from the beam, makes a path longer.
- The *tolerance* is how far the difference between the paths may be off, once the table is built.
- A *scan* is a row of slide positions, one *step* apart, at each of which you count coincidences.

## From a layout to a scan
You need a terminal of about 80 by 24 or more. The table is drawn larger if there's room.

**1. Open a layout.** Build the program and open a copy of the example:

    stet build
    cp examples/hong-ou-mandel.json tmp/lab.json
    tmp/main tmp/lab.json

         1   3   5         10        15        20          S1 to BS1, in mm
       ┌─────────────────────────────────────────────────┐               A         B
    18 │ · · · · · · · · · · · · · · · · · · · · · · · · │ route         1         1
    17 │ · · · · · · · · · · · · · · · · · · · · · · · · │ air     725.000   650.000
    16 │ · S1· · · · G1· · · · · · · · · · M1· · · · · · │ glass     8.604     3.342
    15 │ · ░░A→━━→━━━│G━━━━━━━━━→━━━━━━━━━━◥ · · · · · · │ total   733.604   653.342
    14 │ · ░░B→━━━━━━━→━━━━━━━━══◥ ══════· ┃ · · · · · · │
    13 │ · · · · · · M3◤ ━━←━━━══◢ ══════· ┃ · · · · · · │ A is 80.263 mm longer,
    12 │ · · · · · · · ↓ · · · T1· · · · · ┃ · · · · · · │ so 267.727 ps later.
    11 │ · · · · · · · ┃ · · · M5· · · · · ↓ · · · · · · │
    10 │ · · · · · · · ◣ ━━→━━━◥ · · · · · ┃ · · · · · · │ MATCHABLE (press =)
     9 │ · · + · · · · M4· · · ↓ · · · · · ┃ · · · · · · │ Slide T1 40.131 mm back,
     8 │ · · · · · D1· · F1· · ┃BS1· · · · ┃ · · · · · · │ to 65.131 mm.
     7 │ · · · · · D→─←──│F─←──╱ ━━━━←━━━━━◢ · · · · · · │ ├─────●────────○────────┤
     6 │ · · · · · · · · · · · │ · · · · · M2· · · · · · │
     5 │ · · · · · · · · · · · ─FF2· · · · · · · · · · · │ No stray beams.
     4 │ · · · · · · · · · · · │ · · · · · · · · · · · · │
     3 │ · · · · · · · · · · · D↑· · · · · · · · · · · · │
     2 │ · · · · · · · · · · · D2· · · · · · · · · · · · │
     1 │ · · · · · · · · · · · · · · · · · · · · · · · · │
       └─────────────────────────────────────────────────┘

The source S1 is at the upper left, and the meeting point is the splitter BS1. Photon A goes through
the glass G1, and photon B through the slide T1. Their routes are drawn heavy, and the panel on the
right compares them. A's is the longer, so T1 has to go back.

**2. Match the paths.** Press `=`. The slide moves, and the panel says:

    MATCHED
    Leave T1 at 65.131 mm.

**3. Export the holes.** Press `e`. That writes holes.csv in the folder that you started from, with a
row for each of the 13 mounts:

    name,kind,column,row,x_mm,y_mm,facing_degrees,screw_holes,settings
    "S1","source","3","15","50","350","0","(2,14) (3,14) (2,15) (3,15)","A 810 nm, B 810 nm, 10 nm wide"
    "G1","glass","7","15","150","350","180","(7,15)","10 mm thick"

**4. Plan the scan.** No table is built exactly, so the dip will only be somewhere near that
position. Press `i` to see where to look for it:

    Count coincidences between D1 and D2.
    Bandwidth 10 nm. Tolerance 2 mm.
    The dip is 14.4 µm wide in T1's travel.
    Scan T1 from 64.102 to 66.160 mm: 687 positions, 3 µm apart.

**5. Export the scan.** Press `E`. That closes the page and writes scan.csv, which gives each
position, and how many picoseconds later B would arrive than A:

    position_mm,b_later_ps
    64.102,-6.867
    64.105,-6.847

**6. Quit.** Press `q`. The matched layout has already been saved in tmp/lab.json.

## Laying out your own table
A file that doesn't exist yet starts as an empty table, of 24 by 18 holes unless you say otherwise.
`--export` and `--scan` give the two exports other names:

    tmp/main tmp/new.json --columns 48 --rows 36 --export tmp/holes.csv --scan tmp/scan.csv

Place a source, and guide its photons to a splitter with mirrors, with a slide in one of the paths.
Put a detector behind each way out, press `*` on the splitter, and go on from step 2 above.

| Keys | |
|-|-|
| arrows, `Tab` | move the cursor, or go to the next mount |
| `p` `m` `s` `t` | place a source of photon pairs, a mirror, a splitter or a slide |
| `f` `g` `d` `k` | place a filter, glass, a detector or a beam block |
| `r` `R`, `Space`, `x` | turn, carry or remove a mount |
| `n` `c` `v` `l` | set its name, its color, its thickness or position, or its bandwidth or travel |
| `*` | make a splitter or a detector the meeting point |
| `a` `b` | compare a photon's next route, if it has several, up to 99. The choice is saved |
| `w` | list the paths leg by leg, and where each beam ends |
| `i` | plan the scan that finds the dip |
| `e` `E` | export the hole positions, or the scan |
| `o` | set the tolerance, which is how far the built paths' difference may be off |
| `I` | set the scan's step, in whole micrometers up to 1000, or 0 to leave it to the program |
| `u` `U`, `?` | undo and redo, and all the keys |

A `!` on the border flags a beam that leaves the table, and `∞` flags one that closes a loop. The
panel warns if the two photons leave the meeting splitter apart, since they then can't interfere.
You can still match their paths.

### How the scan is planned
The *bandwidth* is the spread of wavelengths that a source sends out or a filter passes. The dip's
width in path is taken as 0.44 × wavelength² ÷ bandwidth, with the narrowest bandwidth of the source
and the filters that its light goes through. That's an estimate, and the dip's depth isn't modeled.

The scan covers the tolerance and two widths to each side of the advised position, in steps of a
quarter of a width. It says CUT SHORT if a stop is in the way. If there can be no scan, `i` says why.

`I` sets a step of your own. With a round 5 µm, the example's page says:

    Bandwidth 10 nm. Tolerance 2 mm. Step set to 5 µm.
    The dip is 14.4 µm wide in T1's travel.
    Scan T1 from 64.101 to 66.161 mm: 413 positions, 5 µm apart.

A step of more than half the dip's width could jump over it. There's then no scan, and the page says
what step will do, whether or not a stop is in the way. Such a step is only taken if the tolerance is
so small that the advised position is sure to be in the dip.

### How your work is kept
Changes are saved in the layout's file as you make them. If the screen still says NOT SAVED when you
leave or close the terminal, your work goes to a copy beside the file, such as tmp/lab.json.unsaved
(or .unsaved-2, and so on), which opens like any layout. So it does if the terminal hangs and you
`kill` the program, though that then takes about 35 seconds to end.

An export replaces an earlier one. But if you've added a column of counts or a line of notes to the
file, the export is refused and the file is left alone.

## Limits
- Only one slide closes a difference. A slide is two mirrors on one stage, so 1 mm of travel adds
  2 mm of path.
- Air's index is 1 for every color.
- Holes are 25 mm apart, all glass is N-BK7, and a cube is 25 mm at most.
- Brightness and polarization aren't modeled.
- A large cube with a neighbor may only turn while it's carried. It needs more room halfway through
  a quarter turn, so `r` can be refused though the end of the turn would fit. Press `Space`, `r`,
  `r` and `Space` instead.

These could cost you work:
- An earlier export is known by its form: its headings, and then only rows of two numbers with three
  decimals each, or of nine cells that give a hole. A change inside a cell that keeps this form,
  such as a word in a mirror's empty settings, can't be told, and the next export replaces it. So it
  does a row that you've added in just that form.
- Two layouts that are run from one folder replace each other's holes.csv and scan.csv without
  asking, and neither file says which table it's for. Give each its own `--export` and `--scan`.
- The file isn't watched between saves. A change from outside is only noticed at the next one. If
  the file is deleted, emptied or replaced after your last edit was saved, quitting says nothing,
  and your work is nowhere, since a layout that's already saved isn't written again on leaving.
- The copy can only go beside the file. If that folder is gone or its disk is full, NOT SAVED work
  is just printed, so it's lost if the terminal is closed or frozen. Leave by `q` then.
- Ctrl-Z right after an edit suspends the program before it has saved. The edit isn't in the file
  until the program runs again.
- Ctrl-Z at the instant when the terminal freezes may hold up the last save.
- `kill -9` or a power cut leaves no copy of NOT SAVED work, so end a hung program by plain `kill`.
- If two slides can match the paths, `=` can move the scan to the other one, where it may be cut
  short. Look at `i` again after `=`.

## What's proved
The compiler proves these statements for every layout. They're about work that finishes without a
panic, which is a stop on an internal error. The proofs don't rule one out, and only the tracing of
beams is proved to finish.

**Mounts**
- No two mounts overlap, or share a screw hole or a name, and none hangs over the edge. That counts
  the corners of a turned cube, and holds for a file that was edited by hand too.
- A mount that has room and a free name is always accepted.

**Beams**
- Both photons of every source are traced, and so is all the light that a mount sends on.
- Each beam runs straight to the first mount in its way, or else to the table's edge.
- In every loop, some beam is marked as closing it.

**Routes**
- The two compared routes start at the source's photons A and B, follow the traced beams, and end
  where they first arrive at the meeting point.
- A photon is only said not to arrive if no beams lead there.
- A route's length has all of its air, and a delay for each piece of glass. That includes half of
  the splitter in which the photons meet.
- The photons are found to leave apart exactly when both routes arrive at a splitter and have no way
  out of it in common.

**Matching**
- Two routes are called matchable exactly when one slide can take their difference through zero
  between its stops.
- The advised position is between the stops, and no slide that could match has a move that's shorter
  by a micrometer or more.
- If no slide can match, the one that comes nearest is named, with how far past its stop it would
  have to go, rounded up to a micrometer.
- Moving a slide changes no beam and no route's number. It adds twice the move to a route for each
  time that the route goes through the slide.
- `=` moves the advised slide and no other mount. The same two routes then differ by at most 1 µm for
  each time that one goes through the slide more than the other. If they aren't matchable, `=` leaves
  the layout alone.

**The scan**
- A scan is of the advised slide, around the advised position, for the table that's shown.
- It goes by your step, or else by a quarter of the dip's width, and covers the tolerance and two
  widths to each side.
- Only positions past a stop are left out, and the scan is cut short exactly when there are any.
- If your table is within the tolerance, one position is within a quarter of the dip's width of the
  true match. For a scan that's cut short, that holds if the true match lies between its ends.
- The program's own step is never refused as too long. Yours is checked each time, and gives no scan
  if it could miss the dip.

**Editing**
- After every edit, undo and redo, the beams and the comparison are those of the layout as it now is.
- Undoing an edit at once gives back the layout, the chosen routes and the comparison that you had.
  For a move, those are the ones from before you picked the mount up.

**Files**
- Only saving and exporting write to the disk.
- A changed layout only counts as saved once a write has succeeded.
- If the save on leaving fails, the layout is written to a copy that replaces nothing, or else it's
  printed.
- An export is made from the layout whose beams are shown, or from its scan, and never while a mount
  is carried.
- An export is only written after two checks: that the file isn't the layout's own, and that it
  holds no other work.

## What's only tested
**Mounts and beams**
- Tests check which holes each mount takes, and that a cube asks for no more than it needs.
- They check what each kind of mount does to light, and that only real loops are marked.

**Routes and matching**
- The size of the delay in glass is compared with the glass's dispersion formula.
- Plain versions and examples check that routes are numbered from the shortest, and that light on a
  mount's housing hasn't arrived.
- Random tables check how long a choice of routes lasts, and that a bandwidth, a tolerance or a step
  changes no beam, length or verdict.

**The scan**
- Tests check when there's a scan at all, which detectors it names, and which bandwidth sets the
  dip's width.
- They check that your step is only refused when a whole scan by it could miss the dip.

**The screen and the keys**
- Everything between the proved results and the screen is only tested. That includes the words and
  numbers on the panel and the pages, such as which photon is late, which way the slide goes and
  which warning is shown. It also includes that they fit, and how the table is drawn.
- Tests check which key does what, how typed values are read, and the table that's shown while a
  mount is carried.
- They check that each key's edit is one step for undo, and they try redo and longer runs of both.

**Files**
- The rows of both exports are tested on random tables. The holes are compared with those that are
  drawn, the scan's ends and count with the page's, and its delays with those found by moving the
  slide and tracing again.
- Whether a file holds other work is tested with columns, cells and notes of many kinds, added to
  both exports.
- What a save writes is only tested. Tests check that a layout reads back the same, with its routes,
  bandwidths, tolerance and step, and that it survives kills, power cuts, disk faults, a second
  window and an edit by hand.
- They check the copy's name, and that every way of leaving gets as far as the last save, even a
  signal on a frozen terminal.

**The example**
- A test follows the steps above and compares what they show. Another checks that each of the
  example's detectors sees both photons.

## What's checked as it runs
A length, a bandwidth, a tolerance, a step, a name, an angle or a route's number that's typed or read
from a file is refused if it's out of range. So is a slide's position past its travel.
