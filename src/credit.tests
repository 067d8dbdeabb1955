import ./blocks { add_anchor, add_stream, add_tower, point }
import ./plan { Minimums, draft }
import ./units { cubic_metre }

test "a cell goes to the nearest line, and a tie to the earlier one" {
  var job = blocks.level(3, 3)
  add_tower(edit job, point(5, 5))
  add_anchor(edit job, point(5, 25))
  add_anchor(edit job, point(25, 5))
  job.timber[2] = 0
  job.timber[5] = 7 * cubic_metre

  (north, east) = (Fate.credited(0), Fate.credited(1))
  cells = fates(job, draft(job, Minimums {}))
  expect cells[..3] == [north, east, :bare]
  expect cells[3..6] == [north, north, east]
  expect cells[6..] == [north, north, :unreachable(:no_safe_line)]
  expect add_up(job.timber, cells, 2)
    == Volumes { by_line: [5 * cubic_metre, 8 * cubic_metre], unreachable: cubic_metre }
}

test "an unreachable cell has its reason" {
  var job = blocks.level(3, 1)
  job.rig.lateral_reach = 50_000
  add_tower(edit job, point(5, 0))
  add_anchor(edit job, point(5, 10))
  add_stream(edit job, [point(15, 0), point(15, 10)])
  expect fates(job, draft(job, Minimums { line: 2 * cubic_metre }))
    == [:unreachable(:below_minimum), :unreachable(:protected), :unreachable(:no_safe_line)]
}
