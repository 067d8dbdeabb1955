import ./blocks { add_anchor, add_stream, add_tower, point }
import ./minimums { Minimums }
import ./plan { draft }
import ./units { cubic_metre }

test "a cell goes to the nearest line, and a tie to the earlier one" {
  var job = blocks.level(3, 3)
  add_tower(edit job, point(5, 5))
  add_anchor(edit job, point(5, 25))
  add_anchor(edit job, point(25, 5))
  job.timber[2] = 0
  job.timber[5] = 7 * cubic_metre

  (north, east) = (Fate.credited(0), Fate.credited(1))
  cells = fates(job, draft(job, Minimums {}))
  expect cells[..3] == [north, east, :bare]
  expect cells[3..6] == [north, north, east]
  expect cells[6..] == [north, north, :unreachable(:no_safe_line)]
  expect add_up(job.timber, cells, 2)
    == Volumes { by_line: [5 * cubic_metre, 8 * cubic_metre], unreachable: cubic_metre }
}

test "an unreachable cell has its reason" {
  var job = blocks.level(3, 1)
  job.rig.lateral_reach = 50_000
  add_tower(edit job, point(5, 0))
  add_anchor(edit job, point(5, 10))
  add_stream(edit job, [point(15, 0), point(15, 10)])
  expect fates(job, draft(job, Minimums { line: 2 * cubic_metre }))
    == [:unreachable(:below_minimum), :unreachable(:protected), :unreachable(:no_safe_line)]
}

test "each cell goes to the nearest line that reaches it, or has the true reason" (seed: u32) {
  job = if seed % 2 == 0 { blocks.random_block(seed) } else { blocks.crowded_block(seed) }
  chosen = draft(job, Minimums { line: 4 * cubic_metre })
  safe_lines = chosen.surveys.flat_map(found => found.lines)
  for cell, found in fates(job, chosen) {
    centre = point(cell % 10 * 10 + 5, cell / 10 * 10 + 5)
    if found is :credited(index) {
      pull = chosen.lines[index].track.squared_distance(centre)
      for other, line in chosen.lines {
        if reaches(job, line, cell) {
          expect (pull, index) <= (line.track.squared_distance(centre), other)
        }
      }
    } else if found is :unreachable(reason) {
      expect (reason == :protected) == job.terrain.is_protected(cell)
      expect (reason == :below_minimum) == safe_lines.any(line => reaches(job, line, cell))
    }
  }
}
