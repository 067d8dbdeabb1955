# Reviews

## 2027-01-08, at ea92b51
One small bug, which errs on the safe side. No unsafe line, lost timber or panic was found.

### What was tried
- 6,000 random small jobs, against a separate model: refusals, jacks, margins, cable, overlapping
  strips, minimums and each cell's line or reason. 5,978 agreed, of which 2,531 had lines and 93 had
  jacks. The other 22 came within 5 mm of a limit and weren't compared. Limits were tried by hand.
- Many spellings of a stream's clearance and of `NODATA_value`, repeated keys, odd names, empty
  lists and the largest lengths. Files that were cut short, doubled, linked or piped. A full disk.
- A million cells with 30,000 trees, with 40 streams, and with 400 sites. Each took under a minute.

### Bug: a line with exactly a stream's clearance can be refused
Both grids have the header `ncols 11`, `nrows 1`, `xllcorner 0`, `yllcorner 0`, `cellsize 10`. Every
height is 100, and every volume is 5.

    {"block": "B",
     "rig": {"tower_height": 10, "cable": 200, "rigging": 30, "sag_percent": 5,
             "clearance": 2, "stream_clearance": 8, "lateral_reach": 4},
     "towers": [{"name": "Top", "x": 5, "y": 5}],
     "anchors": [{"name": "A1", "x": 95, "y": 5, "height": 10, "approved": true}],
     "streams": [{"name": "Seep", "buffer": 0, "path": [[15, 0], [15, 20]], "clearance": 7.5}]}

**The right answer** is one line, with a least margin of 0.00 and 45 m³. The strip is the cell from
E 10 to E 20, and the cable is lowest over it at E 20, a sixth of the way along. There it's
10 - 4 × 4.5 × 1/6 × 5/6 = 7.5 m up, and the ticket says "Exactly that height is enough."

**The program** refuses the line as "too low over a stream", and marks all 55 m³ unreachable. It
accepts 7.499. With 6.5 it prints a least margin of 0.99 for 1.00. With the anchor at E 105, the
exact figure of 7.45 is accepted. A line with exactly `rig.clearance` can be refused too.
README.md's proof allows for this rounding, but the ticket doesn't.

### For the owner to decide
Each of these was seen, and exits with 0. Apart from the 25 m cells, nothing warns of it.
1. **A stream that misses the grid protects nothing.** With its easting mistyped by 10 km, a river
   was still listed as "20 over River", and a line was drafted 15 m above its real place. Should the
   work order say when a stream's strip touches no cell?
2. **A hole that's written as 0 is taken as ground,** as README.md says. A line was drafted over one
   where the real ground would have been 10 m above the cable.
3. **A crest between two cells' centres is missed,** as README.md says. Over a ridge with 70% sides,
   a line that passed for 2 m was 6.75 m below the crest on 25 m cells, and 1.3 m above it on 2 m
   cells, which get no warning. `--cells` never warns.
4. **A grid that's cut short inside its last number is accepted.** 120 became 12, and a line was
   drafted through that cell. Should a grid have to end with a line break?
5. **The drag to a line isn't checked for ground.** Timber was credited from beyond an 80 m bluff,
   and from cells with no elevation.
6. **Streams that share a name can't be told apart.** With two named Creek, of which one has its own
   clearance, the work order says "4 over Creek", and the profile requires 4 over one and 8 over the
   other.
7. **Look-alike names pass,** as README.md says. An approved "A1" and an unapproved one with a Greek
   A were accepted together.
