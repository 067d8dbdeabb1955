// Decides whether a cable may be strung from a tower to an anchor.
import ./cable { Cable, hang }
import ./geometry { Segment, Stretch }
import ./grid { Crossing }
import ./job { Job }
import ./safety
import ./units { Length, Step }

// `tower` and `anchor` are positions in the job's lists, and `track` is the line seen from above.
pub data Line { tower: Size, anchor: Size, track: Segment, cable: Cable }

// If several of these apply to a line, it's refused for the first.
pub type Refusal =
  | unapproved
  | no_span
  | too_long
  | unknown_ground
  | low_over_ground
  | low_over_stream

// The cable is over one cell for `stretch`, and comes closest to it at `step`.
pub data Gap {
  stretch: Stretch,
  step: Step,
  ground: Int,
  cable: Int,
  required: Length,
  stream: Size?,
}

pub fn Gap.clearance(self) -> Int { @cable - @ground }
pub fn Gap.margin(self) -> Int { @clearance() - @required }

pub fn Line.cable_needed(self, job: Job) -> Int { @cable.length() + job.rig.rigging }

// Returns none if the cell has no elevation.
pub fn Line.gap(self, job: Job, crossing: Crossing) -> Gap? {
  claim if result is some(gap) and gap.cable - gap.ground >= gap.required {
    every step in crossing.stretch.first..=crossing.stretch.last {
      safety.is_high_enough(job, self, step, crossing.cell)
    }
  } else if job.terrain.grid.is_real(@track, crossing) {
    safety.is_obstructed(job, self)
  }

  step = @cable.lowest_step(crossing.stretch.first, crossing.stretch.last)
  stream = job.terrain.stream_at[crossing.cell]
  Gap {
    stretch: crossing.stretch,
    step,
    ground: try job.terrain.elevation[crossing.cell],
    cable: @cable.height_at(step),
    required: if stream is none { job.rig.clearance } else { job.rig.stream_clearance },
    stream,
  }
}

// Returns a safe line's gap over each cell, from the tower to the anchor.
pub fn Line.profile(self, job: Job) -> List<Gap> {
  crossings = job.terrain.grid.crossings(@track)
    .sorted_by(crossing => (crossing.stretch.first, crossing.stretch.last))
  crossings.map(crossing => @gap(job, crossing) else panic("a safe line is over known ground"))
}

fn Line.obstruction(self, job: Job) -> Refusal? {
  claim if result is none {
    safety.keeps_clearance(job, self)
  } else {
    safety.is_obstructed(job, self)
  }

  gaps = job.terrain.grid.crossings(@track).map(crossing => @gap(job, crossing))
  if gaps.any(found => found is none) { return :unknown_ground }
  if gaps.any(found => found is some(gap) and gap.clearance() < job.rig.clearance) {
    return :low_over_ground
  }

  if gaps.any(found => found is some(gap) and gap.margin() < 0) { return :low_over_stream }
  none
}

// Fails with a Refusal unless the line is safe.
pub fn string(job: Job, tower: Size, anchor: Size) -> Line {
  require tower < job.towers.size, anchor < job.anchors.size
  claim if succeeds { result.tower == tower and result.anchor == anchor }
  claim if succeeds { safety.is_safe(job, result) }
  claim if fails { safety.may_be_refused(job, tower, anchor) }

  if not job.anchors[anchor].is_approved { fail Refusal.unapproved }
  head = job.towers[tower]
  tail = job.anchors[anchor].support
  if head.at == tail.at { fail Refusal.no_span }

  track = Segment { start: head.at, end: tail.at }
  line = Line {
    tower,
    anchor,
    track,
    cable: hang(head.top(job.terrain), tail.top(job.terrain), track.length(), job.rig.sag),
  }

  if line.cable_needed(job) > job.rig.cable { fail Refusal.too_long }
  if line.obstruction(job) is some(refusal) { fail refusal }
  line
}

// What came of trying one tower site with every anchor.
pub data Survey { lines: List<Line>, refusals: List<Refusal> }

pub fn survey(job: Job, tower: Size) -> Survey {
  require tower < job.towers.size
  claim every line in result.lines { line.tower == tower and safety.is_safe(job, line) }
  claim every anchor: Size {
    if anchor < job.anchors.size {
      if string(job, tower, anchor) returns line { result.lines.has(line) }
    }
  }

  var lines = List<Line>(), refusals = List<Refusal>()
  for anchor in 0..job.anchors.size {
    lines.push(string(job, tower, anchor)) catch refusal { refusals.push(refusal) }
  }

  Survey { lines, refusals }
}
