// Which cells a line can take logs from.
import ./area { Area }
import ./geometry { Fraction, Point, Segment }
import ./grid
import ./job { Job }
import ./lines { Line }

// Logs are dragged from the cell's centre to the nearest point below the line.
pub spec fn is_drag(job: Job, line: Line, cell: Int, drag: Segment) -> Bool {
  job.terrain.grid.has_centre(cell, drag.start) and line.track.has_foot(drag.start, drag.end)
}

// Logs are on the ground while they're dragged, so that path has to stay out of the strips.
pub spec fn is_in_reach(job: Job, line: Line, cell: Int) -> Bool {
  opaque
  any drag: Segment {
    is_drag(job, line, cell, drag)
      and line.track.comes_within(job.rig.lateral_reach, drag.start)
      and job.terrain.avoids_strips(drag)
  }
}

// A drag that misses a strip by no more than rounding fits both this and `is_in_reach`.
pub spec fn is_out_of_reach(job: Job, line: Line, cell: Int) -> Bool {
  opaque
  (any centre: Point {
    job.terrain.grid.has_centre(cell, centre)
      and not line.track.comes_within(job.rig.lateral_reach, centre)
  })
    or any drag: Segment {
      is_drag(job, line, cell, drag) and job.terrain.grazes_strip(drag)
    }
}

pub fn reaches(job: Job, line: Line, cell: Int) -> Bool {
  claim if result { is_in_reach(job, line, cell) } else { is_out_of_reach(job, line, cell) }

  centre = job.terrain.grid.centre(cell)
  if not line.track.passes_within(job.rig.lateral_reach, centre) { return false }
  not job.terrain.touches_stream(Segment { start: centre, end: line.track.nearest_to(centre) })
}

// The claim on `reaches` settles this, except for a drag that all but touches a strip.
pub spec fn is_reached(job: Job, line: Line, cell: Int) -> Bool {
  opaque
  0 <= cell < job.terrain.grid.columns * job.terrain.grid.rows
    and reaches(job, line, cell) returns _
    and reaches(job, line, cell)
}

pub spec fn has_same_timber(job: Job, line: Line, other: Line) -> Bool {
  opaque
  every cell, volume in job.timber {
    if volume > 0 { is_reached(job, line, cell) == is_reached(job, other, cell) }
  }
}

proof fn reached_is_near(job: Job, line: Line, cell: Int) {
  claim if is_reached(job, line, cell) {
    any at: Fraction {
      job.terrain.grid.is_near(line.track, at, job.rig.lateral_reach, cell)
    }
  }

  if is_reached(job, line, cell) {
    grid.near_centre(
      job.terrain.grid,
      line.track,
      job.rig.lateral_reach,
      cell,
      job.terrain.grid.centre(cell),
    )
  }
}

// Returns every cell that the line reaches.
pub fn corridor(job: Job, line: Line) -> Area {
  claim every cell: Int { result.holds(cell) == is_reached(job, line, cell) } by {
    reached_is_near(job, line, cell)
  }

  around = job.terrain.grid.cells_around(line.track, job.rig.lateral_reach)
  var cells = Area.new()
  for count, cell in around {
    invariant every done: Int {
      cells.holds(done) == (around[..count].has(done) and is_reached(job, line, done))
    }

    if reaches(job, line, cell) { cells.add(cell) }
  }

  cells
}
