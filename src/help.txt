Arrows     move the cursor, or by 5 holes with Shift
Tab        go to the next mount, or back with Shift
p          place a source of photon pairs, A and B
m s t      place a mirror, a splitter cube or a slide
f g d k    place a filter, glass, a detector or a beam block
r R        turn the mount counterclockwise or clockwise
Space      pick the mount up, or put it down. Esc puts it back
x  n       remove the mount, or rename it
c C        change the color of a filter, or of photon A or B
v  l       type a thickness or a position; a bandwidth or a travel
+ -        move a slide by 1 mm
*          mark the meeting point, or which source to compare
a b  A B   compare a photon's next longer route, or next shorter
=          move the slide so that the paths match
w          list the paths leg by leg, and where each beam ends
i  o       plan the scan for the dip; type the table's tolerance
I          type the scan's step in µm, or 0 to leave it to the program
u U        undo or redo
e E  q     export the holes, or the scan; quit. Changes save themselves

! is where a beam leaves the table, and ∞ where it closes a loop.
A mirror's solid side is its back. The compared paths are heavy.
