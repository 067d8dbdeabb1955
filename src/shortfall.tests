import ./blocks { add_anchor, add_stream, add_tower, point }
import ./input
import ./minimums { Minimums }
import ./plan { draft }
import ./units { cubic_metre }

test "a patch is placed by its outer edges" {
  var job = blocks.level(4, 3)
  job.origin = input.Origin { easting: 1_000_000, northing: 2_000_000 }
  patch = Patch { reason: :below_minimum, cells: [6, 5, 11], volume: 3 * cubic_metre }
  expect patches_text(job, [patch]) == """
    UNREACHABLE PATCHES
      Patch  Timber m³  Cells  Eastings      Northings     Why
          1        3.0      3  1010 to 1040  2010 to 2030  in reach, but left out by a minimum

    """
}

test "each site's lines are counted, by what became of them" {
  var job = blocks.block(9, 9, (column, row) => if (column, row) == (3, 4) { none } else { 0 })
  job.rig.cable = 40_000
  add_stream(edit job, [point(65, 45), point(65, 45)])
  add_tower(edit job, point(45, 45), height: 5)
  add_tower(edit job, point(85, 85), height: 5)
  for at in [(45, 65), (45, 55), (45, 45), (5, 5), (25, 45), (75, 45)] {
    add_anchor(edit job, point(at.0, at.1), height: 5)
  }

  // Exactly the clearance is high enough, and an anchor that isn't approved needs no note.
  add_anchor(edit job, point(45, 25), height: 2)
  add_anchor(edit job, point(45, 15), height: 1)
  for x in [15, 25] {
    add_anchor(edit job, point(x, 15), height: 1, is_approved: false)
  }

  expect sites_text(job, draft(job, Minimums {}))
    == [
      "LINES CONSIDERED",
      "  Tower site  Safe  Used  Refused",
      "  T0             3     2  2 not approved, 1 at the tower itself, 1 too long, 1 over unknown "
        + "ground, 1 too low over ground, 1 too low over a stream",
      "  T1             0     0  2 not approved, 8 too long",
      "  These anchors hold the cable below the clearance, so no line can use them: A7\n",
    ].join("\n")
}
