// Decides whether a cable may be strung from a tower to an anchor.
import ./cable { Cable }
import ./geometry { Fraction, Segment, Stretch }
import ./grid
import ./interval
import ./jacks
import ./job { Job }
import ./portion
import ./safety
import ./spans { Gap, Span, hang_over }
import ./units { Step }

// `tower` and `anchor` are positions in the job's lists, and `track` is the line seen from above.
// There's a jack between each span and the next, and `trees` has the position of each one's tree.
pub data Line { tower: Size, anchor: Size, track: Segment, spans: List<Span>, trees: List<Size> }

// If several of these apply to a line, it's refused for the first.
pub type Refusal =
  | tower_in_strip
  | unapproved
  | no_span
  | too_long
  | unknown_ground
  | low_over_ground
  | low_over_stream

pub fn Line.cable_needed(self, job: Job) -> Int {
  @spans.sum(span => span.cable.length()) + job.rig.rigging
}

pub fn Line.largest_sag(self) -> Int {
  @spans.map(span => span.cable.sag).max() else panic("a line has a span")
}

// Returns the cable's height at one of the whole line's steps.
pub fn Line.height_at_step(self, step: Step) -> Int {
  here = Stretch { first: step, last: step }
  span = @spans.first_where(span => span.portion.meets(here)) else panic("spans cover their line")
  span.cable.height_at_step(span.portion.steps_in(here).first)
}

// Returns a safe line's gap over each cell, from the tower to the anchor.
pub fn Line.profile(self, job: Job) -> List<Gap> {
  crossings = job.terrain.grid.crossings(@track)
    .sorted_by(crossing => (crossing.stretch.first, crossing.stretch.last))
  if @spans is [single] {
    return crossings.filter_map(crossing => {
      height = try least_height(job, @track, single.cable, crossing.cell)
      gap = single.gap(job, crossing) else panic("a safe line is over known ground")
      Gap { ..gap, cable: height }
    })
  }

  crossings.map(crossing => {
    over = @spans.filter(span => span.portion.meets(crossing.stretch))
    gaps = over.map(span => span.gap(job, crossing) else panic("a safe line is over known ground"))
    gaps.min_by(gap => gap.cable) else panic("spans cover their line")
  })
}

// Returns a single span's exact least height over a cell, rounded down, or none if it misses it.
fn least_height(job: Job, track: Segment, cable: Cable, cell: Int) -> Int? {
  claim safety.clears_cell_exactly(job, track, cable, cell)
    == if result is some(height) { safety.height_clears_cell(job, height, cell) } else { true }

  cable.least_height(try interval.over_cell(job.terrain.grid, track, cell))
}

fn obstruction_at(job: Job, track: Segment, cable: Cable, cell: Int) -> Refusal? {
  claim (result is none) == safety.clears_cell_exactly(job, track, cable, cell)

  height = try least_height(job, track, cable, cell)
  ground = job.terrain.elevation[cell] else return :unknown_ground
  if height - ground < job.rig.clearance { return :low_over_ground }
  if height - ground < job.clearance_over(cell) { :low_over_stream } else { none }
}

fn obstruction(job: Job, track: Segment, cable: Cable) -> Refusal? {
  claim (result is none) == safety.clears_track_exactly(job, track, cable)

  crossings = job.terrain.grid.crossings(track)
  var reason: Refusal? = none
  for count, crossing in crossings {
    invariant (reason is none) == every done in crossings[..count] {
      safety.clears_cell_exactly(job, track, cable, done.cell)
    }

    // Only a hole comes before that reason.
    if reason == :low_over_ground and job.terrain.elevation[crossing.cell] is not none { continue }
    found = obstruction_at(job, track, cable, crossing.cell) else continue
    if found == :unknown_ground { return found }
    reason = found
  }

  prove every at: Fraction, cell: Int {
    if job.terrain.grid.is_at(track, at, cell) { grid.includes(crossings, cell, at) }
  }

  reason
}

// Fails unless the line is safe, with or without jacks. The Refusal is that of a single span.
pub fn string(job: Job, tower: Size, anchor: Size) -> Line {
  require tower < job.towers.size, anchor < job.anchors.size
  claim if succeeds { result.tower == tower and result.anchor == anchor }
  claim if succeeds { safety.is_safe(job, result) }
  claim if fails or not result.trees.is_empty() { safety.is_unsafe_alone(job, tower, anchor) }

  head = job.towers[tower]
  if head.is_in_strip(job.terrain) { fail Refusal.tower_in_strip }
  if not job.anchors[anchor].is_approved { fail Refusal.unapproved }
  tail = job.anchors[anchor].support
  if head.at == tail.at { fail Refusal.no_span }

  track = Segment { start: head.at, end: tail.at }
  span = hang_over(job, portion.all_of(track), head.top(job.terrain), tail.top(job.terrain))
  line = Line { tower, anchor, track, spans: [span], trees: [] }

  // Jacks never save cable, since each span's sag is the same share of its length.
  if line.cable_needed(job) > job.rig.cable { fail Refusal.too_long }
  refusal = obstruction(job, track, span.cable) else return line
  jacks.carry(job, line) else fail refusal
}

// What came of trying one tower site with every anchor.
pub data Survey { lines: List<Line>, refusals: List<Refusal> }

pub fn survey(job: Job, tower: Size) -> Survey {
  require tower < job.towers.size
  claim every line in result.lines { line.tower == tower and safety.is_safe(job, line) }
  claim every anchor: Size {
    if anchor < job.anchors.size {
      if string(job, tower, anchor) returns line { result.lines.has(line) }
    }
  }

  var lines = List<Line>(), refusals = List<Refusal>()
  for anchor in 0..job.anchors.size {
    lines.push(string(job, tower, anchor)) catch refusal { refusals.push(refusal) }
  }

  Survey { lines, refusals }
}
