// What it means for a line to be safe. Only claims use these definitions.
import ./job { Job }
import ./lines { Line }
import ./cable { scale }

// The line runs from the top of one of the job's towers to the top of one of its anchors, each of
// which stands on the elevation grid. It sags by at least the engineer's allowance.
pub spec fn is_strung(job: Job, line: Line) -> Bool {
  tower = job.towers.get(line.tower) else return false
  anchor = job.anchors.get(line.anchor)?.support else return false
  (east, north) = (anchor.at.x - tower.at.x, anchor.at.y - tower.at.y)
  line.track.start == tower.at
    and line.track.end == anchor.at
    and job.terrain.has_ground(tower.at, line.cable.start - tower.height)
    and job.terrain.has_ground(anchor.at, line.cable.end - anchor.height)
    and line.cable.span * line.cable.span >= east * east + north * north
    and line.cable.sag * 10_000 >= line.cable.span * job.rig.sag.units
}

pub spec fn is_high_enough(job: Job, line: Line, step: Int, cell: Int) -> Bool {
  some(some(ground)) = job.terrain.elevation.get(cell) else return false
  height = line.cable.scaled_height(step)
  height >= (ground + job.rig.clearance) * scale
    and if job.terrain.is_in_strip(cell) { height >= (ground + job.rig.stream_clearance) * scale }
}

// All along its span, the line is high enough above each cell that it's over.
pub spec fn keeps_clearance(job: Job, line: Line) -> Bool {
  every step: Int, column: Int, row: Int {
    if job.terrain.grid.is_over(line.track, step, column, row) {
      is_high_enough(job, line, step, row * job.terrain.grid.columns + column)
    }
  }
}

pub spec fn is_safe(job: Job, line: Line) -> Bool {
  opaque
  is_strung(job, line)
    and job.anchors[line.anchor].is_approved
    and line.cable.fits_in(job.rig.cable - job.rig.rigging)
    and keeps_clearance(job, line)
}

// The span and the sag are each rounded up by less than a millimetre.
pub spec fn is_strung_exactly(job: Job, line: Line) -> Bool {
  (east, north) = (line.track.end.x - line.track.start.x, line.track.end.y - line.track.start.y)
  is_strung(job, line)
    and (line.cable.span - 1) * (line.cable.span - 1) < east * east + north * north
    and (line.cable.sag - 1) * 10_000 < line.cable.span * job.rig.sag.units
}

// Some cell that the line is over, or misses by only a step, is too close to it or has no
// elevation.
pub spec fn is_obstructed(job: Job, line: Line) -> Bool {
  any step: Int, cell: Int {
    0 <= cell < job.terrain.grid.columns * job.terrain.grid.rows
      and job.terrain.grid.is_almost_over(line.track, step, cell)
      and not is_high_enough(job, line, step, cell)
  }
}

// These are the only grounds for refusing a line.
pub spec fn may_be_refused(job: Job, tower: Size, anchor: Size) -> Bool {
  opaque
  head = job.towers.get(tower) else return false
  tail = job.anchors.get(anchor) else return false
  not tail.is_approved or head.at == tail.support.at or any line: Line {
    line.tower == tower
      and line.anchor == anchor
      and is_strung_exactly(job, line)
      and (not line.cable.fits_in(job.rig.cable - job.rig.rigging) or is_obstructed(job, line))
  }
}
