// One span of a line, and how close it comes to the ground.
import ./cable { Cable, Height, hang }
import ./geometry { Fraction, Segment, Stretch }
import ./grid { Crossing }
import ./job { Job }
import ./portion { Portion, loses_no_step }
import ./safety
import ./units { Length, Step }

// The cable hangs over one portion of the line's track, and goes by that portion's own steps.
pub data Span { portion: Portion, cable: Cable }

pub fn hang_over(job: Job, portion: Portion, start: Height, end: Height) -> Span {
  claim result.portion == portion and result.cable.start == start and result.cable.end == end
  claim safety.is_hung(job, result)
  claim result.cable.span == portion.length()
  claim (result.cable.sag - 1) * 10_000 < result.cable.span * job.rig.sag.units

  Span { portion, cable: hang(start, end, portion.length(), job.rig.sag) }
}

// The cable is over one cell for `stretch`, and comes closest to it at `step`. Those are steps of
// the whole line.
pub data Gap {
  stretch: Stretch,
  step: Step,
  ground: Int,
  cable: Int,
  required: Length,
  stream: Size?,
}

pub fn Gap.clearance(self) -> Int { @cable - @ground }
pub fn Gap.margin(self) -> Int { @clearance() - @required }

// Returns none if the cell has no elevation.
pub fn Span.gap(self, job: Job, crossing: Crossing) -> Gap? {
  require @portion.meets(crossing.stretch)
  claim (result is some(gap) and gap.cable - gap.ground >= gap.required) == every step: Int {
    if @portion.steps_in(crossing.stretch).has(step) {
      safety.clears_cell_at_step(job, @cable, step, crossing.cell)
    }
  }

  over = @portion.steps_in(crossing.stretch)
  step = @cable.lowest_step(over.first, over.last)

  // `over` was rounded outward, so its ends may map back to just outside the crossing.
  Gap {
    stretch: crossing.stretch,
    step: @portion.segment_step(step).clamp(crossing.stretch.first, crossing.stretch.last),
    ground: try job.terrain.elevation[crossing.cell],
    cable: @cable.height_at_step(step),
    required: job.clearance_over(crossing.cell),
    stream: job.terrain.stream_at[crossing.cell],
  }
}

// `crossings` are the whole line's.
pub fn Span.is_clear(self, job: Job, crossings: [Crossing]) -> Bool {
  claim every track: Segment {
    if result and job.terrain.grid.has_all(track, crossings) {
      safety.clears_track_by_steps(job, track, self)
    }
  } by {
    clears_all_the_way(job, track, self, crossings)
  }

  crossings.all(crossing => {
    not @portion.meets(crossing.stretch) or (@gap(job, crossing) is some(gap) and gap.margin() >= 0)
  })
}

spec fn Span.clears_crossings_by_steps(self, job: Job, crossings: [Crossing]) -> Bool {
  every crossing in crossings {
    every step: Int {
      if @portion.meets(crossing.stretch) and @portion.steps_in(crossing.stretch).has(step) {
        safety.clears_cell_at_step(job, @cable, step, crossing.cell)
      }
    }
  }
}

proof fn clears_all_the_way(job: Job, track: Segment, span: Span, crossings: [Crossing]) {
  require job.terrain.grid.has_all(track, crossings)
  claim if span.clears_crossings_by_steps(job, crossings) {
    safety.clears_track_by_steps(job, track, span)
  }

  prove every stretch: Stretch, at: Fraction, step: Int {
    if stretch.spans(at) and span.portion.rounds_to(at, step) {
      span.portion.meets(stretch) and span.portion.steps_in(stretch).has(step)
    }
  } by {
    loses_no_step(span.portion, stretch, at, step)
  }
}
