# Optical Table Layout

A full-screen terminal program for planning a two-photon experiment. You put mounts on the table's
screw holes and turn them, and the beams trace themselves. It totals both photons' paths to a
meeting point, with the delay in glass, and says how far a sliding mirror has to travel.

         1   3   5         10        15        20          S1 to BS1, in mm
       ┌─────────────────────────────────────────────────┐               A         B
    18 │ · · · · · · · · · · · · · · · · · · · · · · · · │ route         1         1
    17 │ · · · · · · · · · · · · · · · · · · · · · · · · │ air     725.000   650.000
    16 │ · S1· · · · G1· · · · · · · · · · M1· · · · · · │ glass     8.604     3.342
    15 │ · ░░A→━━→━━━│G━━━━━━━━━→━━━━━━━━━━◥ · · · · · · │ total   733.604   653.342
    14 │ · ░░B→━━━━━━━→━━━━━━━━══◥ ══════· ┃ · · · · · · │
    13 │ · · · · · · M3◤ ━━←━━━══◢ ══════· ┃ · · · · · · │ A is 80.263 mm longer,
    12 │ · · · · · · · ↓ · · · T1· · · · · ┃ · · · · · · │ so 267.727 ps later.
    11 │ · · · · · · · ┃ · · · M5· · · · · ↓ · · · · · · │
    10 │ · · · · · · · ◣ ━━→━━━◥ · · · · · ┃ · · · · · · │ MATCHABLE (press =)
     9 │ · · + · · · · M4· · · ↓ · · · · · ┃ · · · · · · │ Slide T1 40.131 mm back,
     8 │ · · · · · D1· · F1· · ┃BS1· · · · ┃ · · · · · · │ to 65.131 mm.
     7 │ · · · · · D→─←──│F─←──╱ ━━━━←━━━━━◢ · · · · · · │ ├─────●────────○────────┤
     6 │ · · · · · · · · · · · │ · · · · · M2· · · · · · │
     5 │ · · · · · · · · · · · ─FF2· · · · · · · · · · · │ No stray beams.
     4 │ · · · · · · · · · · · │ · · · · · · · · · · · · │
     3 │ · · · · · · · · · · · D↑· · · · · · · · · · · · │
     2 │ · · · · · · · · · · · D2· · · · · · · · · · · · │
     1 │ · · · · · · · · · · · · · · · · · · · · · · · · │
       └─────────────────────────────────────────────────┘

## Running it
It needs a terminal of about 80 by 24 or more, and draws the table larger if there's room.

    stet build
    cp examples/hong-ou-mandel.json tmp/lab.json
    tmp/main tmp/lab.json

That gives the screen above. Press `=` to move the slide, `e` to export the hole positions to
holes.csv, and `q` to quit. Changes are saved in the file as you make them. If the screen still says
NOT SAVED when you leave or close the terminal, your work goes to tmp/lab.json.unsaved (or
.unsaved-2, and so on), which opens like any layout. So it does if the terminal hangs and you `kill`
the program, though that then takes about 35 seconds to end.

A file that doesn't exist yet starts as an empty table, of 24 by 18 holes unless you say otherwise:

    tmp/main tmp/new.json --columns 48 --rows 36 --export tmp/new.csv

| Keys | |
|-|-|
| arrows, `Tab` | move the cursor, or go to the next mount |
| `p` `m` `s` `t` | place a source of photon pairs, a mirror, a splitter or a slide |
| `f` `g` `d` `k` | place a filter, glass, a detector or a beam block |
| `r` `R`, `Space`, `x` | turn, carry or remove a mount |
| `n` `c` `v` `l` | set its name, its color, its thickness or position, or its bandwidth or travel |
| `*` | make a splitter or a detector the meeting point |
| `a` `b` | compare a photon's next route, if it has several, up to 99. The choice is saved |
| `w` | list the paths leg by leg, and where each beam ends |
| `i` | plan the scan that finds the dip |
| `e` `E` | export the hole positions, or the scan |
| `o` | set the tolerance, which is how far the built paths' difference may be off |
| `I` | set the scan's step, in whole micrometers up to 1000, or 0 to leave it to the program |
| `u` `U`, `?` | undo and redo, and all the keys |

A `!` on the border flags a beam that leaves the table, and `∞` one that closes a loop.
The panel warns if the two photons leave the meeting splitter apart, since they then can't interfere.

## Scanning for the dip
No table is built exactly, so you step the slide and watch for a dip in two detectors' coincidences.
`i` plans that scan, or says why there's none. For the example:

    Count coincidences between D1 and D2.
    Bandwidth 10 nm. Tolerance 2 mm.
    The dip is 14.4 µm wide in T1's travel.
    Scan T1 from 64.102 to 66.160 mm: 687 positions, 3 µm apart.

The dip's width in path is taken as 0.44 × wavelength² ÷ bandwidth, with the narrowest bandwidth of
the source and the filters that its light goes through. That's an estimate, and the dip's depth
isn't modeled. The scan covers the tolerance and two widths to each side of the advised position, in
steps of a quarter of a width. It says CUT SHORT if a stop is in the way.

`I` sets a step of your own, such as a round 5 µm, which is saved with the layout:

    Bandwidth 10 nm. Tolerance 2 mm. Step set to 5 µm.
    The dip is 14.4 µm wide in T1's travel.
    Scan T1 from 64.101 to 66.161 mm: 413 positions, 5 µm apart.

A step of more than half the dip's width could jump over it. There's then no scan, and the page says
what step will do, whether or not a stop is in the way. Such a step is only taken if the tolerance is
so small that the advised position is sure to be in the dip.

`E`, on that page or on the table, writes each position to scan.csv, or to the file that `--scan`
names, with how many picoseconds later B would arrive than A. If you add a column of counts or a
line of notes to that file, `E` won't replace it. The same goes for `e` and holes.csv.

## Limits
- Only one slide closes a difference. A slide is two mirrors on one stage, so 1 mm of travel adds
  2 mm of path.
- Air's index is 1 for every color.
- Holes are 25 mm apart, all glass is N-BK7, and a cube is 25 mm at most.
- Brightness and polarization aren't modeled.

These could cost you work:
- An earlier export is known by its form: its headings, and then only rows of two numbers with three
  decimals each, or of nine cells that give a hole. A change inside a cell that keeps this form,
  such as a word in a mirror's empty settings, can't be told, and the next export replaces it. So it
  does a row that you've added in just that form.
- Two layouts that are run from one folder replace each other's holes.csv and scan.csv without
  asking, and neither file says which table it's for. Give each its own `--export` and `--scan`.
- The file isn't watched between saves. A change from outside is only noticed at the next one. If
  the file is deleted, emptied or replaced after your last edit was saved, quitting says nothing,
  and your work is nowhere.
- The copy can only go beside the file. If that folder is gone or its disk is full, NOT SAVED work
  is just printed, so it's lost if the terminal is closed or frozen. Leave by `q` then.
- Ctrl-Z right after an edit suspends the program before it has saved. The edit isn't in the file
  until the program runs again.
- `kill -9` or a power cut leaves no copy of NOT SAVED work, so end a hung program by plain `kill`.
- If two slides can match the paths, `=` can move the scan to the other one, where it may be cut
  short. Look at `i` again after `=`.

## What's proved
- **Mounts.** No two overlap, or share a screw hole or a name, and none hangs over the edge,
  counting the corners of a cube that's turned for diagonal beams. That holds for a layout from a
  hand-edited file too. A mount with room and a free name is always accepted. Which holes each mount
  takes is only tested, and so is that a cube asks for no more of them than it needs.
- **Beams.** Following them always finishes. Both photons of every source are traced, and so is all
  the light that a mount sends on. Each beam runs straight over the table to the first mount in its
  way, or else to the edge. In every loop, some beam is marked as closing it. What each kind of
  mount does to light is only tested, and so is that only real loops are marked.
- **Routes.** The two that are compared start at the marked source's photons A and B, follow the
  traced beams, and end where they first arrive at the meeting point. A photon is only said not to
  arrive if no beams lead there. A route's length has all of its air, and a delay for each piece of
  glass, including half of the splitter that they meet in. The exact size of that delay is only
  tested, against the glass's dispersion formula. That routes are numbered from the shortest, and
  that light on a housing hasn't arrived, are tested against plain versions and examples.
- **Matching.** Two routes are called matchable exactly when one slide can take their difference
  through zero between its stops. The advised position is between the stops, and no slide that
  could match has a move that's shorter by a micrometer or more. If none can match, the one that
  comes nearest is named, with how far past its stop it would have to go, rounded up to a
  micrometer.
- **Following the advice.** Moving a slide changes no beam and no route's number, and adds twice
  the move each time that a route goes through it. `=` moves the advised slide and no other mount.
  The same two routes are then compared, and differ by at most 1 µm for each time that one goes
  through the slide more than the other. If they aren't matchable, `=` leaves the layout alone.
- **Leaving together.** The photons are found to leave apart exactly when both routes arrive at a
  splitter and have no way out of it in common. Which of the two warnings the panel then shows, and
  that it fits, is only tested.
- **The scan.** It's of the advised slide, around the advised position, for the table that's shown.
  It goes by your step, or for 0 by a quarter of the dip's width, and covers the tolerance and two
  widths to each side. Only positions past a stop are left out, and it's cut short exactly when
  there are any. When there's a scan at all, which detectors are named and which bandwidth sets the
  dip's width are only tested.
- **Finding the dip.** If your table is within the tolerance, one position is within a quarter of
  the dip's width of the true match. For a scan that's cut short, that's if the true match lies
  between its ends. The program's own step always does that. Yours is checked each time, and gives
  no scan if it could miss. That it's only refused when a whole scan by it could miss is only tested.
- **Nothing is stale.** After every edit, undo and redo, the beams and the comparison are those of
  the layout as it now is.
- **Undo.** Undoing an edit at once gives back the layout, the chosen routes and the comparison that
  you had, or for a move, had before you picked the mount up. That each key's edit is one step for
  undo is only tested, and so are longer runs of undo and redo.
- **Exports.** An export is made from the layout whose beams are shown, or from its scan, and never
  while a mount is carried. It's only written after two checks: that the file isn't the layout's
  own, and that it holds no other work. What that second check finds is only tested, with
  columns, cells and notes of many kinds added to both exports.
- **Saving.** Only saving and exporting write to the disk. A changed layout only counts as saved
  once a write has succeeded. If the save on leaving fails, the layout is written to a copy that
  replaces nothing, or else printed. What a save writes is only tested, and so are the copy's name
  and that every way of leaving gets as far as that save. A layout that's already saved isn't
  written again on leaving, even if its file has since been deleted or replaced.

The proofs are about work that finishes without a panic. They don't rule one out, and only the
tracing is proved to finish.

## What's only tested
- Everything between those results and the screen: the panel's words and numbers, such as which
  photon is late and which way the slide goes, and how beams, flags, names and rulers are drawn.
- Which key does what, typing values, redo, how long a choice of routes lasts, and the
  table that's shown while a mount is carried.
- The words and numbers on the scan's page, with its warnings, and the rows of both exports. On
  random tables, the holes are compared with those that are drawn, the scan's ends and count with
  the page's, and its delays with those found by moving the slide and tracing again.
- That a bandwidth, a tolerance or a step changes no beam, length or verdict.
- That a saved layout reads back the same, with its choice of routes, bandwidths, tolerance and step,
  and survives kills, power cuts, disk faults, a second window and an edit by hand.
- That a signal on a frozen terminal leaves every edit in the file or the copy.
- The example: that it gives the screen above, and that each detector sees both photons.

## What's checked as it runs
- A length, a bandwidth, a tolerance, a step, a name, an angle or a route's number that's typed or
  read from a file is refused if it's out of range, and so is a slide's position past its travel.
