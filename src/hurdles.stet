// A quick way to rule out most of the spans that a line's jacks could make. It never rules out one
// that keeps its clearances, and clearance_stepped.stet decides on those that it lets through.
import ./cable { Height }
import ./geometry { Segment }
import ./grid { Crossing }
import ./job { Job }
import ./portion { Portion }
import ./spans { Span }
import ./units { steps }

// The cable has to be at least this high at this place, which is measured as a Portion's ends are.
data Hurdle { along: F64, height: F64 }

// Each hurdle is lowered by a millimetre. That's far more than floats lose here, or than a cable
// dips between two steps.
const slack = 1

pub type Hurdles {
  list: List<Hurdle>,
  droop: F64,                  // How much more steeply a span leaves its ends than its chord does.
  remembered: Hurdle? = none,  // The last to have stopped a span in `screen`.
}

// Puts one hurdle where the line enters each cell, and another where it leaves.
pub fn Hurdles.new(job: Job, track: Segment, crossings: [Crossing]) -> Hurdles {
  whole = F64(track.start.squared_distance(track.end))
  var list = List<Hurdle>()
  for crossing in crossings {
    height = match job.terrain.elevation[crossing.cell] {
      some(ground) => F64(ground + job.clearance_over(crossing.cell) - slack)
      none => F64.infinity()
    }

    for step in [crossing.stretch.first, crossing.stretch.last] {
      list.push(Hurdle { along: F64(step) / F64(steps) * whole, height })
    }
  }

  Hurdles { list, droop: 4.0 * F64(job.rig.sag) / 100.0 / whole.sqrt() }
}

// This compares the parabola's height with the hurdle's, with both multiplied by the span's width.
fn Hurdles.stops(self, hurdle: Hurdle, portion: Portion, start: Height, end: Height) -> Bool {
  (before, after) = (hurdle.along - F64(portion.from), F64(portion.to) - hurdle.along)
  chord = (F64(start) - hurdle.height) * after + (F64(end) - hurdle.height) * before
  before > 0.0 and after > 0.0 and chord < @droop * before * after
}

pub type Screening = passed | stopped

// Tries a span on every hurdle, and remembers the one that stops it.
pub fn Hurdles.screen(edit self, span: Span) -> Screening {
  (portion, start, end) = (span.portion, span.cable.start, span.cable.end)
  if @remembered_one_stops(portion, start, end) { return :stopped }
  stopper = @list.first_where(hurdle => @stops(hurdle, portion, start, end)) else return :passed
  @remembered = stopper
  :stopped
}

// What stopped one span, such as a creek, usually stops the next. This takes the span's parts, so
// that a caller can ask before it goes to the cost of hanging the span.
pub fn Hurdles.remembered_one_stops(self, portion: Portion, start: Height, end: Height) -> Bool {
  @remembered is some(hurdle) and @stops(hurdle, portion, start, end)
}
