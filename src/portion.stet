// A part of a segment that has steps of its own. Its ends are exact, and may be between the
// segment's steps.
import ./geometry { Fraction, Segment, Stretch }
import ./units { Step, ceil_quotient, ceil_sqrt, max_length, steps }

// A distance along a segment, times the segment's length. Unlike the distance itself, that's a
// whole number at the segment's nearest place to any point.
pub type Along = Int where 0 <= it <= 8 * max_length * max_length

// `whole` is the segment's far end, so it's the square of its length.
pub data Portion { from: Along, to: Along, whole: Along } where from < to <= whole

pub fn all_of(segment: Segment) -> Portion {
  whole = segment.start.squared_distance(segment.end)
  Portion { from: 0, to: whole, whole }
}

pub fn Portion.size(self) -> Int { @to - @from }

// Returns the length, rounded up.
pub fn Portion.length(self) -> Int {
  claim result >= 0 and result * result * @whole >= @size() * @size()
  claim (result - 1) * (result - 1) * @whole < @size() * @size()
  claim if @size() == @whole { (result - 1) * (result - 1) < @whole }

  ceil_sqrt(Int(ceil_quotient(i128(@size()) * @size(), @whole)))
}

// A place on the segment is in the portion, at this one of the portion's own steps or between it
// and the next on either side.
pub spec fn Portion.rounds_to(self, at: Fraction, step: Int) -> Bool {
  (part, whole) = (at.part * @whole - @from * at.whole, (@to - @from) * at.whole)
  0 <= part <= whole and (step - 1) * whole < part * steps < (step + 1) * whole
}

// How far one of the segment's steps is past the portion's start, times `steps`.
fn Portion.past_start(self, step: Step) -> i128 { i128(step) * @whole - i128(@from) * steps }

pub fn Portion.meets(self, stretch: Stretch) -> Bool {
  @past_start(stretch.last) >= 0 and @past_start(stretch.first) <= i128(@size()) * steps
}

// Returns which of the portion's own steps are in a stretch of the segment. The ends are rounded
// outward, so that nothing slips through between two steps.
pub fn Portion.steps_in(self, stretch: Stretch) -> Stretch {
  require @meets(stretch)

  Stretch {
    first: Int(max(@past_start(stretch.first), 0).floor_div(@size())),
    last: Int(ceil_quotient(min(@past_start(stretch.last), i128(@size()) * steps), @size())),
  }
}

// Returns the segment's step for one of the portion's own, rounded down.
pub fn Portion.segment_step(self, step: Step) -> Step {
  Int((i128(@from) * steps + i128(step) * @size()) / @whole)
}

// `steps_in` has every step that a place in the stretch rounds to.
pub proof fn loses_no_step(portion: Portion, stretch: Stretch, at: Fraction, step: Int) {
  require stretch.spans(at), portion.rounds_to(at, step)
  claim portion.meets(stretch) and portion.steps_in(stretch).has(step)

  spec size = portion.to - portion.from
  spec here = (at.part * portion.whole - portion.from * at.whole) * steps
  spec low = stretch.first * portion.whole - portion.from * steps
  spec high = stretch.last * portion.whole - portion.from * steps
  prove low * at.whole <= here <= high * at.whole
  prove low < (step + 1) * size and low <= size * steps
  prove high > (step - 1) * size and high >= 0
  prove 0 <= step <= steps
}
