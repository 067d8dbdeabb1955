# Notes

## Open questions
- **Does the clearance apply right up to the anchor?** The spec says "its whole span", so it does.
  An anchor that holds the cable lower than the clearance, such as a bare stump, is never used.
- **What is the ground between grid points?** Each cell is taken as level, at its listed height.
  On a slope, the real ground at a cell's uphill edge is higher than that, so a coarse grid needs
  a larger clearance.
- **What does the sag allowance measure?** It's taken as the loaded cable's drop at midspan, as a
  percentage of the horizontal span, with the cable a parabola. Tension and payload are left to
  the engineer.
- **May logs be dragged sideways through a protected stream to reach a line?** The spec doesn't
  say. They may not, and timber that stands in a stream's protected strip is marked unreachable.
- **How much timber is worth a tower move?** Any at all, unless the planner gives a minimum.

## Rules that must always hold
1. No line comes closer to the ground than the clearance, anywhere from tower to anchor.
2. No line comes closer to a protected stream than the stream clearance.
3. No line needs more cable than we have.
4. No line is tied to an anchor that isn't approved.
5. Each timber cell is credited to exactly one line, which reaches it, or is marked unreachable.
   No timber is lost or counted twice.
6. The tower is never moved, and no line is rigged, for nothing.
