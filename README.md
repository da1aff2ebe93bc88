# Optical Table Layout

A full-screen terminal program for planning a two-photon experiment. You put mounts on the table's
screw holes and turn them, and the beams trace themselves. It totals both photons' paths to a
meeting point, with the delay in glass, and says how far a sliding mirror has to travel.

         1   3   5         10        15        20          S1 to BS1, in mm
       ┌─────────────────────────────────────────────────┐               A         B
    18 │ · · · · · · · · · · · · · · · · · · · · · · · · │ route         1         1
    17 │ · · · · · · · · · · · · · · · · · · · · · · · · │ air     725.000   650.000
    16 │ · S1· · · · G1· · · · · · · · · · M1· · · · · · │ glass     5.263     0.000
    15 │ · ░░A→━━→━━━│G━━━━━━━━━→━━━━━━━━━━◥ · · · · · · │ total   730.263   650.000
    14 │ · ░░B→━━━━━━━→━━━━━━━━══◥ ══════· ┃ · · · · · · │
    13 │ · · · · · · M3◤ ━━←━━━══◢ ══════· ┃ · · · · · · │ A is 80.263 mm longer,
    12 │ · · · · · · · ↓ · · · T1· · · · · ┃ · · · · · · │ so 267.727 ps later.
    11 │ · · · · · · · ┃ · · · M5· · · · · ↓ · · · · · · │
    10 │ · · · · · · · ◣ ━━→━━━◥ · · · · · ┃ · · · · · · │ MATCHABLE (press =)
     9 │ · · + · · · · M4· · · ↓ · · · · · ┃ · · · · · · │ Slide T1 40.131 mm back,
     8 │ · · · · · D1· · F1· · ┃BS1· · · · ┃ · · · · · · │ to 65.131 mm.
     7 │ · · · · · D→─←──│F─←──╱ ━━━━←━━━━━◢ · · · · · · │ ├─────●────────○────────┤
     6 │ · · · · · · · · · · · │ · · · · · M2· · · · · · │
     5 │ · · · · · · · · · · · ─FF2· · · · · · · · · · · │ No stray beams.
     4 │ · · · · · · · · · · · │ · · · · · · · · · · · · │
     3 │ · · · · · · · · · · · D↑· · · · · · · · · · · · │
     2 │ · · · · · · · · · · · D2· · · · · · · · · · · · │
     1 │ · · · · · · · · · · · · · · · · · · · · · · · · │
       └─────────────────────────────────────────────────┘

## Running it
It needs a terminal of about 80 by 24 or more, and draws the table larger if there's room.

    stet build
    cp examples/hong-ou-mandel.json tmp/lab.json
    tmp/main tmp/lab.json

That gives the screen above. Press `=` to move the slide, `e` to export the hole positions to
holes.csv, and `q` to quit. Changes are saved in the file as you make them.

A file that doesn't exist yet starts as an empty table, of 24 by 18 holes unless you say otherwise:

    tmp/main tmp/new.json --columns 48 --rows 36 --export tmp/new.csv

| Keys | |
|-|-|
| arrows, `Tab` | move the cursor, or go to the next mount |
| `p` `m` `s` `t` | place a source of photon pairs, a mirror, a splitter or a slide |
| `f` `g` `d` `k` | place a filter, glass, a detector or a beam block |
| `r` `R`, `Space`, `x` | turn, carry or remove a mount |
| `n` `c` `v` `l` | set its name, its color, its thickness or position, or a slide's travel |
| `*` | make a splitter or a detector the meeting point |
| `a` `b` | compare a photon's next route, if it has several |
| `w` | list the paths leg by leg, and where each beam ends |
| `u` `U`, `?` | undo and redo, and all the keys |

A `!` on the border flags a beam that leaves the table, and `∞` one that closes a loop.

## What's proved
- No two mounts overlap, or share a screw hole or a name, and none hangs over the edge. That holds
  for a layout from a hand-edited file too. A mount with room and a free name is always accepted.
- Following the beams always finishes. Both photons of every source are traced, and so is all the
  light that a mount sends on. Each beam runs straight to the first mount in its way, or else to the
  table's edge. Light can't go round a loop without passing a flag.
- Given two paths' lengths, they're called matchable exactly when one slide can take their
  difference through zero between its stops. The advised position is between the stops, and leaves
  at most 1 µm for each time that one path goes through the slide more than the other.

## What's only tested
- How large each mount is, what it does to light, and that only real loops are flagged.
- Finding the routes and adding up their air and glass. These are compared with a plain walk over
  random tables, and with the dispersion formula for the glass. Slides are also moved as advised,
  and the table traced again.
- The screen and the keys, the export, and saving through kills, disk faults and a second window.
