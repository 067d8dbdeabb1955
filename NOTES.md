# Notes

## Rules that must always hold
1. No line comes closer to the ground than the clearance, anywhere from tower to anchor. That
   goes for each of its spans, and at its jacks.
2. No line comes closer to a protected stream than that stream's clearance, which is its own if it
   has one, and otherwise the rig's. Where strips share a cell, that goes for each of their streams.
3. No line needs more cable than we have, for all of its spans together and the rigging.
4. No line is tied to an anchor that isn't approved.
5. Each timber cell is credited to exactly one line, which reaches it, or is marked unreachable.
   No timber is lost or counted twice.
6. Every plan is *sound*: each line and each setup adds timber that no other reaches, and at least
   its minimum. Exactly the minimum is enough.
7. No plan is *unfinished*, which means that it would still be sound with one of these added:
   - any one safe line, from a used or an unused site;
   - the fan that the program drafts, with the same minimums, when it's given only one unused site
     and only the timber that the plan leaves.
8. Finishing a plan only adds to it, so it never lowers the timber that's credited, and a plan that
   isn't unfinished stays as it is.
9. Every work order from cells of over 2 m warns of the coarse grid in its third line, even if the
   plan has no lines.
10. No draft is printed from an elevation grid that has a height below -500 m or above 9,000 m.
11. No line rests on a tree that isn't approved, or on a jack whose break is below 0 or above the
    limit.
12. Where two lines from one site reach exactly the same timber cells, no plan uses the one with
    more jacks.
13. The work order lists every stream's own clearance, even if no line crosses that stream.
14. The work order's second line says that tree strength isn't checked when the plan has a jack, and
    only then.
15. Every stream of an accepted job protects a cell. That cell may be in other strips too.
16. No draft is printed from two grids with exactly the same contents, and every work order gives the
    elevation grid's lowest and highest heights.
17. No plan uses a tower that stands on a protected cell.

## Other rules
- The clearance applies right up to the anchor. An anchor that holds the cable lower than the
  clearance, such as a bare stump, is never used.
- A single span is held only to the cells that it's over or touches. A line with jacks may also be
  held to one that it misses by a millionth of its length.
- Each cell is level, at its listed height.
- The sag allowance is the loaded cable's drop at midspan, as a percentage of the horizontal span,
  with the cable a parabola. Tension and payload are left to the engineer.
- Logs aren't dragged sideways through a stream's protected strip, and timber that stands in one is
  marked unreachable.
- Any timber at all is worth a tower move, unless the planner gives a minimum.
- Lines of different setups may cross, and may share an anchor or a tree.
- Each line gets the fewest jacks that make it safe, up to two. Among equals, the jack nearest the
  tower takes the earliest listed tree, and then the other does. If no choice is safe, the line is
  refused for the reason that it has as a single span.
- A jack's place on its line isn't rounded. Its break is worked out with the line's length rounded
  up to a millimetre, so one that's just under the limit may be refused. A break of 0 never is.
- Rule 12 also applies within rule 7's fan, where it compares only the timber that the plan leaves.
- No line passes over a cell with no elevation. A timber cell with no data has no timber.
- A cell has no data if its value is the grid's NODATA_value to within one part in a million. That
  marker is -9999 if the header gives none.
- A height is held to its limits before it's rounded, so -500.0001 is refused.
- A tower, an anchor or a tree that's off the grid or on a cell with no elevation is a mistake in
  the input. So is a stream clearance below the ordinary one, whether it's the rig's or a stream's
  own, and `"supports": null`.
- No two towers may have the same name, nor any two of the anchors and trees. Capitals, hidden
  characters, the kind and number of spaces, and how a macron was typed don't make names differ. A
  letter whose capital is two letters counts as those two, so "ß" is "ss". Streams may share a name.
- A tower, an anchor or a tree on a border between cells stands on the cell to its north or east.
- A whole cell is protected if any part of it is within a stream's buffer. Rounding errs toward
  protecting it, by up to two millionths of the length of that leg of the stream.
- Over a cell that's in several strips, a profile names the stream with the highest clearance, and
  among equals the earliest listed.
- Lateral reach is measured horizontally, from a cell's centre to the nearest point of the line,
  so it also extends past the line's ends. Only a protected cell blocks the pull.
- A cell that several chosen lines reach goes to the nearest, and a tie to the earlier line.
- The same input always gives the same plan. Where there's a choice of additions, fans are tried
  before single lines, each in the job's order.
- Timber that a minimum leaves out is marked unreachable, with that as its reason.
- Setups keep the job's order. A fan is worked clockwise, starting after its widest gap.
- Rows of a profile that would read the same are printed once, where the first of them comes.
- Where a column of a sketch stands for several cells, it shows the one closest to the cable.
- A patch is cells that touch, if only at a corner, and are unreachable for the same reason.
- Positions are rounded to a millimetre, and ground heights up to one. Printed clearances are
  rounded down and lengths up. Volumes are each rounded to 0.1 m³, so they may not quite add up.
- To keep the arithmetic exact, the job's lengths and distances from the grid's corner are limited
  to 100 km, a cell's timber to 10,000 m³, and the cell size to whole millimetres.
