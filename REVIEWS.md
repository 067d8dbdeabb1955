# Reviews

## 2027-01-08, at ea92b51
One small bug, which errs on the safe side. No unsafe line, lost timber or panic was found.

### What was tried
- 6,000 random small jobs, against a separate model: refusals, jacks, margins, cable, overlapping
  strips, minimums and each cell's line or reason. 5,978 agreed, of which 2,531 had lines and 93 had
  jacks. The other 22 came within 5 mm of a limit and weren't compared. Limits were tried by hand.
- Many spellings of a stream's clearance and of `NODATA_value`, repeated keys, odd names, empty
  lists and the largest lengths. Files that were cut short, doubled, linked or piped. A full disk.
- A million cells with 30,000 trees, with 40 streams, and with 400 sites. Each took under a minute.

### Bug: a line with exactly a stream's clearance can be refused
Both grids have the header `ncols 11`, `nrows 1`, `xllcorner 0`, `yllcorner 0`, `cellsize 10`. Every
height is 100, and every volume is 5.

    {"block": "B",
     "rig": {"tower_height": 10, "cable": 200, "rigging": 30, "sag_percent": 5,
             "clearance": 2, "stream_clearance": 8, "lateral_reach": 4},
     "towers": [{"name": "Top", "x": 5, "y": 5}],
     "anchors": [{"name": "A1", "x": 95, "y": 5, "height": 10, "approved": true}],
     "streams": [{"name": "Seep", "buffer": 0, "path": [[15, 0], [15, 20]], "clearance": 7.5}]}

**The right answer** is one line, with a least margin of 0.00 and 45 m³. The strip is the cell from
E 10 to E 20, and the cable is lowest over it at E 20, a sixth of the way along. There it's
10 - 4 × 4.5 × 1/6 × 5/6 = 7.5 m up, and the ticket says "Exactly that height is enough."

**The program** refuses the line as "too low over a stream", and marks all 55 m³ unreachable. It
accepts 7.499. With 6.5 it prints a least margin of 0.99 for 1.00. With the anchor at E 105, the
exact figure of 7.45 is accepted. A line with exactly `rig.clearance` can be refused too.
README.md's proof allows for this rounding, but the ticket doesn't.

### For the owner to decide
Each of these was seen, and exits with 0. Apart from the 25 m cells, nothing warns of it.
1. **A stream that misses the grid protects nothing.** With its easting mistyped by 10 km, a river
   was still listed as "20 over River", and a line was drafted 15 m above its real place. Should the
   work order say when a stream's strip touches no cell?
2. **A hole that's written as 0 is taken as ground,** as README.md says. A line was drafted over one
   where the real ground would have been 10 m above the cable.
3. **A crest between two cells' centres is missed,** as README.md says. Over a ridge with 70% sides,
   a line that passed for 2 m was 6.75 m below the crest on 25 m cells, and 1.3 m above it on 2 m
   cells, which get no warning. `--cells` never warns.
4. **A grid that's cut short inside its last number is accepted.** 120 became 12, and a line was
   drafted through that cell. Should a grid have to end with a line break?
5. **The drag to a line isn't checked for ground.** Timber was credited from beyond an 80 m bluff,
   and from cells with no elevation.
6. **Streams that share a name can't be told apart.** With two named Creek, of which one has its own
   clearance, the work order says "4 over Creek", and the profile requires 4 over one and 8 over the
   other.
7. **Look-alike names pass,** as README.md says. An approved "A1" and an unapproved one with a Greek
   A were accepted together.

## 2027-01-08, a second review, at 734512c
One bug, which costs only time. With the right files, no unsafe line, miscounted timber or panic was
found. The code hasn't changed since the review above, so its bug and its points still stand.

### What was tried
- The rest of the report, on 4,000 random jobs against a separate model: 87,000 profile rows, 77,000
  patches, bearings, each fan's order, each jack's distance and break, and that each sketch shows
  its cable and a strip. Points were often on a cell's corner or the grid's rim, and trees a
  millimetre from a line's end. All agreed, and `--cells` held when each block was moved on the map.
- The search, against every sound plan of 1,000 small blocks at four pairs of minimums. Rule 6 held,
  and so did rule 7's fan, drafted for each unused site alone. The example at over 100 pairs.
- Odd options, line endings, encodings and volumes, and grids given in the wrong place.
- A million cells with minimums, with timber as single stems, with 1,221 lines, and with a stream of
  10,000 bends, each in 21 s or less. Ten times the anchors took nine times as long.

### Bug: a face with many listed trees takes minutes when its lines can't clear a creek
This makes a rounded face of 25 ha with a creek across it, 40 sites, 500 anchors, and 400 approved
trees to the hectare, as a stem map would list them.

    import json
    head = "ncols 500\nnrows 500\nxllcorner 0\nyllcorner 0\ncellsize 1\n"
    rows = [f"{300 - y / 5 - y * y / 2500:.2f} " * 500 + "\n" for y in range(499, -1, -1)]
    open("e.asc", "w").write(head + "".join(rows))
    open("t.asc", "w").write(head + ("0.06 " * 500 + "\n") * 500)
    def at(name, x, y, height): return dict(name=name, x=x, y=y, height=height, approved=True)
    json.dump(dict(block="Face",
      rig=dict(tower_height=22, cable=700, rigging=60, sag_percent=4,
               clearance=2, stream_clearance=20, lateral_reach=20),
      towers=[dict(name=f"T{i}", x=10 + 12 * i, y=5) for i in range(40)],
      anchors=[at(f"A{i}", 2 + i % 100 * 5, 495 - i // 100 * 70, 10) for i in range(500)],
      streams=[dict(name="Creek", buffer=5, path=[[0, 230], [500, 230]])],
      supports=dict(max_offset=7, max_break_percent=30, trees=[
        at(f"K{i}", 2.5 + i % 100 * 5, 2.5 + i // 100 * 5, 16) for i in range(10000)])),
      open("job.json", "w"))

Run `tmp/main job.json --elevation e.asc --timber t.asc`.

**The right answer** is the plan that it prints, but in well under a minute. A separate model of the
same rules tries all 20,000 lines in 12 s on one core, and also finds 4,000 of them safe. Given only
the 100 anchors above the creek, the program prints the same work order and profiles in 12 s.

**The program** takes 2 min 49 s on four cores, and prints nothing meanwhile. With a stream
clearance of 15 and trees of 12 it takes 2 min 7 s. With 2,500 of the trees it takes 25 s, against
1.2 s with none, where README.md's block takes "a little over twice as long" with 3,000.

### For the owner to decide
Each of these was seen, exits with 0, and gets no warning.
1. **Swapped grids give unsafe lines.** With the example's `--elevation` and `--timber` swapped, four
   lines were drafted, of which two are too low over the real ground. With the timber grid given for
   both, those two were drafted again, and the total of timber looked right. Should two identical
   grids be refused, and the work order give the ground's range of heights?
2. **A whole block can be "left out by a minimum" when a fan meets both.** On the example,
   `--min-setup 2000 --min-line 300` drafts nothing. Yet Skid 3 to A1, A4, A6, A9 and A13 is sound and
   takes 2,257 m³, and it's drafted if only those anchors are approved. Rule 7 allows this, but
   README.md's reasons for such timber don't mention it. It happened on 2 of the 1,000 small blocks.
3. **With `--min-line`, needless tower moves are common.** On the example, `--min-setup 300
   --min-line 200` uses three sites for 3,003 m³, while `--min-setup 500` finds two for 3,138.7 m³.
   With `--min-line` alone, 115 of the small blocks had a sound plan with fewer sites and at least as
   much timber. With no minimums none did, so README.md's "fewest sites" shouldn't be read further.
4. **A tower may stand in a protected stream.** One on the stream's own path was used, so its logs
   would be landed in the strip that they may not be dragged through.
5. **One anchor may be listed as both approved and not.** "A1" was used although the unapproved
   "A1 rotten" had exactly its position.
6. **A trace of timber earns a tower move.** A cell of `1e-30`, as resampling can leave, is rounded up
   and got its own setup "for 0.0 m³". NOTES.md does say that any timber is worth a move.
