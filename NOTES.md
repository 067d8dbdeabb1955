# Notes

## Rules that must always hold
1. No line comes closer to the ground than the clearance, or to a protected stream than that
   stream's clearance, on any of its spans or at its jacks. Where strips share a cell, that goes for
   each of their streams.
2. No line needs more cable than we have, for all of its spans together and the rigging.
3. No line uses an anchor or a tree that isn't approved.
4. No line rests on a jack whose break is below 0 or above the limit.
5. No plan uses a tower that stands on a protected cell.
6. Each timber cell is credited to exactly one line, which reaches it, or is marked unreachable.
   No timber is lost or counted twice.
7. Every plan is *sound*: each line and each setup adds timber that no other reaches, and at least
   its minimum. Exactly the minimum is enough.
8. Every plan is *finished*, and finishing a plan only adds to it. A plan is unfinished if it would
   still be sound with one of these added:
   - any one safe line, from a used or an unused site;
   - the fan that the program drafts, with the same minimums, when it's given only one unused site
     and only the timber that the plan leaves.
9. Where two lines from one site reach exactly the same timber cells, no plan uses the one with more
   jacks. Within rule 8's fan, that compares only the timber that the plan leaves.
10. No draft is printed from an elevation grid that has a height below -500 m or above 9,000 m, or
    from two grids with exactly the same contents.
11. Every stream of an accepted job protects a cell. It may be a hole, or be in other strips too.
12. Every work order from cells of over 2 m warns of the coarse grid in its third line, even if the
    plan has no lines.
13. Every work order lists each stream's own clearance, even if no line crosses that stream.
14. Every work order gives the elevation grid's lowest and highest heights.
15. The work order's second line says that tree strength isn't checked when the plan has a jack, and
    only then.

## Other rules
These are the ones that neither SPEC.md nor README.md gives.

### Inputs
- A cell has no data if its value is the grid's NODATA_value to within one part in a million. That
  marker is -9999 if the header gives none. A timber cell with no data has no timber.
- Positions are rounded to a millimetre, and ground heights up to one. A height is held to its
  limits before it's rounded, so -500.0001 is refused.
- A tower, an anchor or a tree on a border between cells stands on the cell to its north or east.
  One that's off the grid or on a cell with no elevation is a mistake in the input.
- `"supports": null` is a mistake in the input.
- Identical grids are named before a mistake in the elevation grid, and that before a timber grid
  that's wrong or can't be read. Of several streams that miss the grid, the first is named.
- Hidden characters, the kind and number of spaces, and how a macron was typed don't make names
  differ. A letter whose capital is two letters counts as those two, so "ß" is "ss".

### Plans
- A line is refused for the first of these that applies: its tower is in a strip, its anchor isn't
  approved, it has no length, or it's too long, over a hole, too low over ground or too low over a
  stream. If no jacks can save it, it keeps the reason that it has as a single span.
- Among safe choices of two jacks, the one nearest the tower takes the earliest listed tree, and
  then the other does. A jack's place isn't rounded, and rounding never refuses a break of 0.
- Lateral reach is measured horizontally, from a cell's centre to the nearest point of the line,
  so it also extends past the line's ends.
- Timber that stands in a stream's strip is marked unreachable.
- Lines of different setups may cross, and may share an anchor or a tree.
- A cell that's equally near to several chosen lines that reach it goes to the earliest.
- The same input always gives the same plan. Where there's a choice of additions, fans are tried
  before single lines, each in the job's order.
- A fan is worked clockwise, starting after its widest gap.

### Reports
- The work order lists each jack under its setup's table. In a line's row, Span is the whole line's,
  Sag is the largest of its spans', and Least margin covers them all.
- The work order's Ground line says `none` if no cell has a height.
- Over a cell that's in several strips, a profile names the stream with the highest clearance, and
  among equals the earliest listed.
- Rows of a profile that would read the same are printed once, where the first of them comes.
- Where a column of a sketch stands for several cells, it shows the one closest to the cable.
- A patch is cells that touch, if only at a corner, and are unreachable for the same reason.
- Printed clearances are rounded down and lengths up. Volumes are each rounded to 0.1 m³, so they
  may not quite add up.
