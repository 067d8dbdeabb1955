// Judges the clearance of a line with jacks, by steps. Each cell's edges are moved outward to a
// step of the line and then of the span, so a line with exactly its clearance may be refused. A
// single span is judged in clearance_exact.stet.
import ./gaps { Gap }
import ./geometry { Fraction, Segment, Stretch }
import ./grid { Crossing }
import ./job { Job }
import ./portion { loses_no_step }
import ./safety
import ./spans { Span }

// Returns a safe line's gap over a cell. If several spans are over it, that's the tightest.
pub fn line_gap(job: Job, spans: [Span], crossing: Crossing) -> Gap {
  over = spans.filter(span => span.portion.meets(crossing.stretch))
  found =
    over.map(span => span_gap(job, span, crossing) else panic("a safe line is over known ground"))
  found.min_by(gap => gap.cable) else panic("spans cover their line")
}

// Returns none if the cell has no elevation.
pub fn span_gap(job: Job, span: Span, crossing: Crossing) -> Gap? {
  require span.portion.meets(crossing.stretch)
  claim (result is some(gap) and gap.cable - gap.ground >= gap.required) == every step: Int {
    if span.portion.steps_in(crossing.stretch).has(step) {
      safety.clears_cell_at_step(job, span.cable, step, crossing.cell)
    }
  }

  over = span.portion.steps_in(crossing.stretch)
  step = span.cable.lowest_step(over.first, over.last)

  // `over` was rounded outward, so its ends may map back to just outside the crossing.
  on_line = span.portion.segment_step(step).clamp(crossing.stretch.first, crossing.stretch.last)
  Gap.over(job, crossing, on_line, span.cable.height_at_step(step))
}

// `crossings` are the whole line's.
pub fn is_clear(job: Job, span: Span, crossings: [Crossing]) -> Bool {
  claim every track: Segment {
    if result and job.terrain.grid.has_all(track, crossings) {
      safety.clears_track_by_steps(job, track, span)
    }
  } by {
    clears_all_the_way(job, track, span, crossings)
  }

  crossings.all(crossing => {
    not span.portion.meets(crossing.stretch)
      or (span_gap(job, span, crossing) is some(gap) and gap.margin() >= 0)
  })
}

spec fn clears_crossings_by_steps(job: Job, span: Span, crossings: [Crossing]) -> Bool {
  every crossing in crossings {
    every step: Int {
      if span.portion.meets(crossing.stretch)
          and span.portion.steps_in(crossing.stretch).has(step) {
        safety.clears_cell_at_step(job, span.cable, step, crossing.cell)
      }
    }
  }
}

proof fn clears_all_the_way(job: Job, track: Segment, span: Span, crossings: [Crossing]) {
  require job.terrain.grid.has_all(track, crossings)
  claim if clears_crossings_by_steps(job, span, crossings) {
    safety.clears_track_by_steps(job, track, span)
  }

  prove every stretch: Stretch, at: Fraction, step: Int {
    if stretch.spans(at) and span.portion.rounds_to(at, step) {
      span.portion.meets(stretch) and span.portion.steps_in(stretch).has(step)
    }
  } by {
    loses_no_step(span.portion, stretch, at, step)
  }
}
