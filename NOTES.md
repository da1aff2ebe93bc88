# Notes

## Open questions
- The brief gives no hardware. The program assumes a metric table with holes 25 mm apart, and N-BK7
  for all glass. An inch table or another glass would need a setting.
- "A sliding mirror" is taken to be a pair of mirrors on one stage, which sends the beam back one
  hole to the side. So 1 mm of travel adds 2 mm of path.
- "Within the slide's range" is taken to mean between its two stops, counted from where it stands,
  and by one slide alone. A difference that only two slides together could close isn't matchable.

## Rules that always hold
1. Mounts never overlap, share a screw hole or hang over the table's edge.
2. Every beam ends at a named object, a flagged loop or a flagged table edge, and none passes
   through a mount unnoticed.
3. Two paths are called matchable only if their difference lies within the slide's range. If I move
   the slide as I'm told, it stays between its stops and the photons arrive together.
4. A path's length counts all of its air, and the extra delay of all of its glass.
5. The export gives the holes that I see on the screen.
6. My layout is never lost: not by a refused edit, a crash, a damaged file or a second window.
