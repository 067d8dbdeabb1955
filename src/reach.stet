// Which cells a line can take logs from.
import ./area { Area }
import ./geometry { Segment }
import ./job { Job }
import ./lines { Line }

// Logs are dragged from the cell's centre to the nearest point below the line. They're on the
// ground until then, so that path has to stay out of the protected strips.
pub fn reaches(job: Job, line: Line, cell: Int) -> Bool {
  centre = job.terrain.grid.centre(cell)
  if not line.track.passes_within(job.rig.lateral_reach, centre) { return false }
  not job.terrain.touches_stream(Segment { start: centre, end: line.track.nearest_to(centre) })
}

// Returns every cell that the line reaches.
pub fn corridor(job: Job, line: Line) -> Area {
  var cells = Area.new()
  for cell in job.terrain.grid.cells_around(line.track, job.rig.lateral_reach) {
    if reaches(job, line, cell) { cells.add(cell) }
  }

  cells
}
