import random
import ./blocks
import ./clearance_stepped { is_clear, span_gap }
import ./geometry { Point }
import ./spans { hang_over }
import ./terrain { Terrain }
import ./units { Hundredths, metre }

test "no hurdle stops a span that keeps its clearances with nothing to spare" (seed: u32) {
  var rng = random.new(seed)
  var job = blocks.random_block(seed)
  sized = grid.Grid { ..job.terrain.grid, cell_size: each(1, 10 * metre, 10_000 * metre) }
  job.terrain = Terrain.new(sized, job.terrain.elevation, job.terrain.streams)
  job.rig.sag = Hundredths.units(rng.below(each(1, 1000, 10_001)))
  (width, depth) = (10 * sized.cell_size, 8 * sized.cell_size)
  track = Segment {
    start: Point { x: rng.below(width), y: rng.below(depth) },
    end: Point { x: rng.below(width), y: depth },
  }

  whole = track.start.squared_distance(track.end)
  from = rng.below(whole)
  part = Portion { from, to: rng.between(from + 1, whole), whole }
  rise = rng.between(-part.length(), part.length()) / 4
  crossings = sized.crossings(track)
  low = hang_over(job, part, 0, rise)
  under = crossings.filter(crossing => part.meets(crossing.stretch))
  lift = under.filter_map(crossing => span_gap(job, low, crossing)).map(gap => -gap.margin()).max()
    else panic("a span is over the grid")

  lifted = hang_over(job, part, lift, lift + rise)
  expect is_clear(job, lifted, crossings)
  var course = Hurdles.new(job, track, crossings)
  expect course.screen(lifted) == :passed
}
