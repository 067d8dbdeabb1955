// Which cells a line can take logs from.
import ./area { Area }
import ./geometry { Point, Segment }
import ./job { Job }
import ./lines { Line }

// Logs are dragged from the cell's centre to the nearest point below the line.
pub spec fn is_drag(job: Job, line: Line, cell: Int, drag: Segment) -> Bool {
  job.terrain.grid.has_centre(cell, drag.start) and line.track.has_foot(drag.start, drag.end)
}

// Logs are on the ground while they're dragged, so that path has to stay out of the strips.
pub spec fn is_in_reach(job: Job, line: Line, cell: Int) -> Bool {
  opaque
  any drag: Segment {
    is_drag(job, line, cell, drag)
      and line.track.comes_within(job.rig.lateral_reach, drag.start)
      and job.terrain.avoids_strips(drag)
  }
}

// A drag that misses a strip by no more than rounding fits both this and `is_in_reach`.
pub spec fn is_out_of_reach(job: Job, line: Line, cell: Int) -> Bool {
  opaque
  (any centre: Point {
    job.terrain.grid.has_centre(cell, centre)
      and not line.track.comes_within(job.rig.lateral_reach, centre)
  })
    or any drag: Segment {
      is_drag(job, line, cell, drag) and job.terrain.grazes_strip(drag)
    }
}

pub fn reaches(job: Job, line: Line, cell: Int) -> Bool {
  claim if result { is_in_reach(job, line, cell) } else { is_out_of_reach(job, line, cell) }

  centre = job.terrain.grid.centre(cell)
  if not line.track.passes_within(job.rig.lateral_reach, centre) { return false }
  not job.terrain.touches_stream(Segment { start: centre, end: line.track.nearest_to(centre) })
}

// Returns every cell that the line reaches.
pub fn corridor(job: Job, line: Line) -> Area {
  var cells = Area.new()
  for cell in job.terrain.grid.cells_around(line.track, job.rig.lateral_reach) {
    if reaches(job, line, cell) { cells.add(cell) }
  }

  cells
}
