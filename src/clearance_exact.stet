// Judges the clearance of a single span, at the exact edges of each cell, so exactly the clearance
// is enough. A line with jacks is judged in clearance_stepped.stet.
import ./cable { Cable }
import ./gaps { Gap }
import ./geometry { Fraction, Segment }
import ./grid { Crossing }
import ./interval
import ./job { Job }
import ./lines { Refusal }
import ./safety

// Returns a safe span's gap over a cell. It's none if the span misses the cell, which it may, as
// crossings are rounded outward.
pub fn line_gap(job: Job, track: Segment, cable: Cable, crossing: Crossing) -> Gap? {
  height = try height_over_cell(job, track, cable, crossing.cell)

  // The height is exact, but a profile gives its distance from the tower by steps.
  step = cable.lowest_step(crossing.stretch.first, crossing.stretch.last)
  Gap.over(job, crossing, step, height) else panic("a safe line is over known ground")
}

// Returns why the span doesn't clear what's under it. A hole comes before low ground, and that
// before a stream, whichever the span meets first.
pub fn obstruction(job: Job, track: Segment, cable: Cable) -> Refusal? {
  claim (result is none) == safety.clears_track_exactly(job, track, cable)

  crossings = job.terrain.grid.crossings(track)
  prove every at: Fraction, cell: Int {
    if job.terrain.grid.is_at(track, at, cell) { grid.includes(crossings, cell, at) }
  }

  if crossings.any(found => is_over_hole(job, track, cable, found.cell)) { return :unknown_ground }
  if crossings.any(found => is_low_over_ground(job, track, cable, found.cell)) {
    return :low_over_ground
  }

  if crossings.any(found => is_low_over_stream(job, track, cable, found.cell)) {
    return :low_over_stream
  }

  none
}

fn is_over_hole(job: Job, track: Segment, cable: Cable, cell: Int) -> Bool {
  job.terrain.elevation[cell] is none and height_over_cell(job, track, cable, cell) is not none
}

fn is_low_over_ground(job: Job, track: Segment, cable: Cable, cell: Int) -> Bool {
  is_closer_than(job.rig.clearance, job, track, cable, cell)
}

fn is_low_over_stream(job: Job, track: Segment, cable: Cable, cell: Int) -> Bool {
  job.terrain.is_protected(cell)
    and is_closer_than(job.clearance_over(cell), job, track, cable, cell)
}

fn is_closer_than(clearance: Int, job: Job, track: Segment, cable: Cable, cell: Int) -> Bool {
  height_over_cell(job, track, cable, cell) is some(height)
    and job.terrain.elevation[cell] is some(ground)
    and height - ground < clearance
}

// Returns the cable's height where it's lowest over a cell, or none if it misses the cell.
fn height_over_cell(job: Job, track: Segment, cable: Cable, cell: Int) -> Int? {
  claim safety.clears_cell_exactly(job, track, cable, cell)
    == if result is some(height) { safety.height_clears_cell(job, height, cell) } else { true }

  cable.least_height(try interval.over_cell(job.terrain.grid, track, cell))
}
