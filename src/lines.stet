// Decides whether a cable may be strung from a tower to an anchor.
import ./clearance_exact
import ./clearance_stepped
import ./gaps { Gap }
import ./geometry { Segment, Stretch }
import ./jacks
import ./job { Job }
import ./portion
import ./safety
import ./spans { Span, hang_over }
import ./units { Step }

// `tower` and `anchor` are positions in the job's lists, and `track` is the line seen from above.
// There's a jack between each span and the next, and `trees` has the position of each one's tree.
pub data Line { tower: Size, anchor: Size, track: Segment, spans: List<Span>, trees: List<Size> }

// If several of these apply to a line, it's refused for the first.
pub type Refusal =
  | tower_in_strip
  | unapproved
  | no_span
  | too_long
  | unknown_ground
  | low_over_ground
  | low_over_stream

pub fn Line.cable_needed(self, job: Job) -> Int {
  @spans.sum(span => span.cable.length()) + job.rig.rigging
}

pub fn Line.largest_sag(self) -> Int {
  @spans.map(span => span.cable.sag).max() else panic("a line has a span")
}

// Returns the cable's height at one of the whole line's steps.
pub fn Line.height_at_step(self, step: Step) -> Int {
  here = Stretch { first: step, last: step }
  span = @spans.first_where(span => span.portion.meets(here)) else panic("spans cover their line")
  span.cable.height_at_step(span.portion.steps_in(here).first)
}

// Returns a safe line's gap over each cell, from the tower to the anchor.
pub fn Line.profile(self, job: Job) -> List<Gap> {
  crossings = job.terrain.grid.crossings(@track)
    .sorted_by(crossing => (crossing.stretch.first, crossing.stretch.last))
  if @spans is [single] {
    crossings.filter_map(crossing => clearance_exact.line_gap(job, @track, single.cable, crossing))
  } else {
    crossings.map(crossing => clearance_stepped.line_gap(job, @spans, crossing))
  }
}

// Fails unless the line is safe, with or without jacks. The Refusal is that of a single span.
pub fn string(job: Job, tower: Size, anchor: Size) -> Line {
  require tower < job.towers.size, anchor < job.anchors.size
  claim if succeeds { result.tower == tower and result.anchor == anchor }
  claim if succeeds { safety.is_safe(job, result) }
  claim if fails or not result.trees.is_empty() { safety.is_unsafe_alone(job, tower, anchor) }

  head = job.towers[tower]
  if head.is_in_strip(job.terrain) { fail Refusal.tower_in_strip }
  if not job.anchors[anchor].is_approved { fail Refusal.unapproved }
  tail = job.anchors[anchor].holder
  if head.at == tail.at { fail Refusal.no_span }

  track = Segment { start: head.at, end: tail.at }
  span = hang_over(job, portion.all_of(track), head.top(job.terrain), tail.top(job.terrain))
  line = Line { tower, anchor, track, spans: [span], trees: [] }

  // Jacks never save cable, since each span's sag is the same share of its length.
  if line.cable_needed(job) > job.rig.cable { fail Refusal.too_long }
  refusal = clearance_exact.obstruction(job, track, span.cable) else return line
  jacks.carry(job, line) else fail refusal
}

// What came of trying one tower site with every anchor.
pub data Survey { lines: List<Line>, refusals: List<Refusal> }

pub fn survey(job: Job, tower: Size) -> Survey {
  require tower < job.towers.size
  claim every line in result.lines { line.tower == tower and safety.is_safe(job, line) }
  claim every anchor: Size {
    if anchor < job.anchors.size {
      if string(job, tower, anchor) returns line { result.lines.has(line) }
    }
  }

  var lines = List<Line>(), refusals = List<Refusal>()
  for anchor in 0..job.anchors.size {
    lines.push(string(job, tower, anchor)) catch refusal { refusals.push(refusal) }
  }

  Survey { lines, refusals }
}
