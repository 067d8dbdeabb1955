// What it means for a line to be safe. Only claims use these definitions.
import ./cable { Cable, scale }
import ./geometry { Fraction, Point, Segment }
import ./job { Job }
import ./lines { Line }
import ./spans { Span }

pub spec fn squared_length(track: Segment) -> Int {
  (east, north) = (track.end.x - track.start.x, track.end.y - track.start.y)
  east * east + north * north
}

// The cable is at least as wide as its portion of the track, and sags by at least the engineer's
// allowance on that width.
pub spec fn is_hung(job: Job, span: Span) -> Bool {
  size = span.portion.to - span.portion.from
  span.cable.span * span.cable.span * span.portion.whole >= size * size
    and span.cable.sag * 10_000 >= span.cable.span * job.rig.sag.units
}

// The line runs from the top of one of the job's towers to the top of one of its anchors, each of
// which stands on the elevation grid.
pub spec fn is_strung(job: Job, line: Line) -> Bool {
  tower = job.towers.get(line.tower) else return false
  anchor = job.anchors.get(line.anchor)?.holder else return false
  (some(first), some(last)) = (line.spans.first(), line.spans.last()) else return false
  line.track.start == tower.at
    and line.track.end == anchor.at
    and first.portion.from == 0
    and last.portion.to == last.portion.whole
    and job.terrain.has_ground(tower.at, first.cable.start - tower.height)
    and job.terrain.has_ground(anchor.at, last.cable.end - anchor.height)
    and every span in line.spans {
      span.portion.whole == squared_length(line.track) and is_hung(job, span)
    }
}

// The place is the track's nearest to an approved tree that's close enough, and strictly between
// its ends. The height is the tree's, above the ground of its own cell.
pub spec fn can_hang_jack(job: Job, track: Segment, tree: Size, along: Int, height: Int) -> Bool {
  opaque
  listed = job.supports.trees.get(tree) else return false
  if not 0 < along < squared_length(track) { return false }
  at = Fraction { part: along, whole: squared_length(track) }
  listed.is_approved
    and track.is_closest(at, listed.holder.at)
    and track.is_within(at, job.supports.max_offset, listed.holder.at)
    and job.terrain.has_ground(listed.holder.at, height - listed.holder.height)
}

// The slope drops by 0 to `limit` hundredths of a percent. A span's slope is its rise, times the
// track's length, over its portion's size. That length is a square root, so both sides are squared.
pub spec fn breaks_within(limit: Int, track: Segment, before: Span, after: Span) -> Bool {
  opaque
  run_before = before.portion.to - before.portion.from
  run_after = after.portion.to - after.portion.from
  drop = (before.cable.end - before.cable.start) * run_after
    - (after.cable.end - after.cable.start) * run_before
  most = limit * (run_before * run_after)
  drop >= 0 and (10_000 * drop) * (10_000 * drop) * squared_length(track) <= most * most
}

// Each span ends at a jack, where the next begins.
pub spec fn has_safe_jacks(job: Job, line: Line) -> Bool {
  line.trees.size <= 2 and line.spans.size == line.trees.size + 1 and every at, tree in line.trees {
    (before, after) = (line.spans[at], line.spans[at + 1])
    can_hang_jack(job, line.track, tree, before.portion.to, before.cable.end)
      and after.portion.from == before.portion.to
      and after.cable.start == before.cable.end
      and breaks_within(job.supports.max_break.units, line.track, before, after)
  }
}

// The claim on `Cable.length` says how long each span is.
pub spec fn fits_cable(job: Job, line: Line) -> Bool {
  line.spans.sum(span => span.cable.length()) + job.rig.rigging <= job.rig.cable
}

// The cell has an elevation, and a cable at this height keeps each clearance that applies over it.
pub spec fn height_clears_cell(job: Job, height: Int, cell: Int) -> Bool {
  some(some(ground)) = job.terrain.elevation.get(cell) else return false
  height >= ground + job.rig.clearance and every index, stream in job.terrain.streams {
    if job.terrain.is_in_strip_of(index, cell) { height >= ground + stream.clearance }
  }
}

// At every place where a single span is over this cell, it's high enough. Nothing is rounded.
pub spec fn clears_cell_exactly(job: Job, track: Segment, cable: Cable, cell: Int) -> Bool {
  opaque
  every at: Fraction {
    if job.terrain.grid.is_at(track, at, cell) {
      height_clears_cell(job, cable.height_at_fraction(at), cell)
    }
  }
}

// The same, for every cell. It's what a single span has to meet.
pub spec fn clears_track_exactly(job: Job, track: Segment, cable: Cable) -> Bool {
  every cell: Int { clears_cell_exactly(job, track, cable, cell) }
}

pub spec fn clears_cell_at_step(job: Job, cable: Cable, step: Int, cell: Int) -> Bool {
  height_clears_cell(job, cable.scaled_height_at_step(step).floor_div(scale), cell)
}

// From end to end, the span is high enough above each cell that it's over. A place between two of
// its steps counts at both. It's what each span of a line with jacks has to meet.
pub spec fn clears_track_by_steps(job: Job, track: Segment, span: Span) -> Bool {
  opaque
  every at: Fraction, step: Int, column: Int, row: Int {
    if job.terrain.grid.is_in_cell(track, at, column, row) and span.portion.rounds_to(at, step) {
      clears_cell_at_step(job, span.cable, step, row * job.terrain.grid.columns + column)
    }
  }
}

pub spec fn stands_in_strip(job: Job, point: Point) -> Bool {
  any cell: Int {
    job.terrain.grid.holds(cell, point) and job.terrain.is_in_strip(cell)
  }
}

pub spec fn is_safe(job: Job, line: Line) -> Bool {
  opaque
  is_strung(job, line)
    and not stands_in_strip(job, line.track.start)
    and job.anchors[line.anchor].is_approved
    and has_safe_jacks(job, line)
    and fits_cable(job, line)
    and if line.trees.is_empty() {
      clears_track_exactly(job, line.track, line.spans[0].cable)
    } else {
      every span in line.spans { clears_track_by_steps(job, line.track, span) }
    }
}

// The line is a single span, whose width and sag are each rounded up by less than a millimetre.
pub spec fn is_strung_exactly(job: Job, line: Line) -> Bool {
  [span] = line.spans else return false
  is_strung(job, line)
    and (span.cable.span - 1) * (span.cable.span - 1) < squared_length(line.track)
    and (span.cable.sag - 1) * 10_000 < span.cable.span * job.rig.sag.units
}

// These are the only grounds for refusing a line, or for giving it a jack.
pub spec fn is_unsafe_alone(job: Job, tower: Size, anchor: Size) -> Bool {
  opaque
  head = job.towers.get(tower) else return false
  tail = job.anchors.get(anchor) else return false
  if stands_in_strip(job, head.at) { return true }
  not tail.is_approved or head.at == tail.holder.at or any line: Line {
    line.tower == tower
      and line.anchor == anchor
      and is_strung_exactly(job, line)
      and (not fits_cable(job, line)
        or not clears_track_exactly(job, line.track, line.spans[0].cable))
  }
}
