// The shape of a loaded cable: a parabola that hangs below the straight line between its ends.
import ./geometry { Fraction }
import ./interval { Interval, Place }
import ./units { Percent, Step, ceil_sqrt, max_length, steps }

pub type Height = Int where -max_length <= it <= 2 * max_length
pub type Distance = Int where 0 <= it <= 3 * max_length

// `start` and `end` are above sea level, `span` is horizontal, and `sag` is the drop at midspan.
pub data Cable { start: Height, end: Height, span: Distance, sag: Distance }

pub fn hang(start: Height, end: Height, span: Distance, allowance: Percent) -> Cable {
  claim result.start == start and result.end == end and result.span == span

  // The sag is the engineer's whole allowance, rounded up to a millimetre.
  claim (result.sag - 1) * 10_000 < span * allowance.units <= result.sag * 10_000

  Cable { start, end, span, sag: (span * allowance.units).ceil_div(10_000) }
}

pub fn Cable.rise(self) -> Int { @end - @start }

// Heights along the cable are whole numbers once they're multiplied by this.
pub const scale = steps * steps

// The exact height, times `scale`. At the fraction t of the span, the height is
// start + (end - start) t - 4 sag t (1 - t).
pub spec fn Cable.scaled_height(self, step: Int) -> Int {
  @start * scale + (@end - @start) * step * steps - 4 * @sag * step * (steps - step)
}

// The height at an exact place, which may be between steps, times `at.whole` squared.
pub spec fn Cable.exact_height(self, at: Fraction) -> Int {
  @start * (at.whole * at.whole)
    + (@end - @start) * at.part * at.whole
    - 4 * @sag * at.part * (at.whole - at.part)
}

// That height, rounded down. It's at least a whole number of millimetres just when the cable is.
pub spec fn Cable.floor_height(self, at: Fraction) -> Int {
  opaque
  @exact_height(at).floor_div(at.whole * at.whole)
}

// Returns the height, rounded down.
pub fn Cable.height_at(self, step: Step) -> Int {
  claim result * scale <= @scaled_height(step) < (result + 1) * scale

  slope = (@end - @start) * steps - 4 * @sag * (steps - step)
  @start + Int((i128(slope) * i128(step)).floor_div(scale))
}

// Returns where the cable is lowest, from `first` to `last`.
pub fn Cable.lowest_step(self, first: Step, last: Step) -> Step {
  require first <= last
  claim first <= result <= last
  claim every step in first..=last { @scaled_height(result) <= @scaled_height(step) } by {
    compare_heights(self, result, step)
  }

  if @sag == 0 {
    return if @start <= @end { first } else { last }
  }

  bottom = (4 * @sag * (steps - 1) - (@end - @start) * steps).ceil_div(8 * @sag)
  bottom.clamp(first, last)
}

// Which of two places is lower depends on the slope of the chord between them.
proof fn compare_heights(cable: Cable, a: Int, b: Int) {
  spec slope = (cable.end - cable.start) * steps - 4 * cable.sag * (steps - a - b)
  claim if (a <= b and slope >= 0) or (a >= b and slope <= 0) {
    cable.scaled_height(a) <= cable.scaled_height(b)
  }

  // The difference factors, so the signs of its two factors decide.
  prove cable.scaled_height(b) - cable.scaled_height(a) == (b - a) * slope
}

// Returns the exact height at the cable's lowest place in an interval, rounded down.
pub fn Cable.least_height(self, over: Interval) -> Int {
  claim every at: Fraction {
    if over.has(at) { result <= @floor_height(at) }
  }

  claim any at: Fraction { over.has(at) and result == @floor_height(at) }

  @height_over(@lowest_place(over))
}

fn Cable.lowest_place(self, over: Interval) -> Place {
  claim over.has(result.fraction())
  claim every at: Fraction {
    if over.has(at) { @floor_height(result.fraction()) <= @floor_height(at) }
  } by {
    climbs_from(self, result.fraction(), at)
  }

  // The curve is level at `part / whole`, which may be beyond an end.
  (part, whole) = (4 * @sag - @rise(), 8 * @sag)
  if part <= 0 { return over.first }
  if part >= whole { return over.last }
  bottom = Place { part, whole }
  if bottom.is_before(over.first) { return over.first }
  if over.last.is_before(bottom) { over.last } else { bottom }
}

// The curve is never below its tangent, so it's no lower on the side where that climbs.
proof fn climbs_from(cable: Cable, a: Fraction, b: Fraction) {
  spec slope = (cable.end - cable.start - 4 * cable.sag) * a.whole + 8 * cable.sag * a.part
  spec ahead = b.part * a.whole - a.part * b.whole
  claim if (ahead >= 0 and slope >= 0) or (ahead <= 0 and slope <= 0) {
    cable.floor_height(a) <= cable.floor_height(b)
  }

  spec (unit_a, unit_b) = (a.whole * a.whole, b.whole * b.whole)

  // The difference is what the tangent gains, plus what the curve gains on the tangent.
  prove cable.exact_height(b) * unit_a - cable.exact_height(a) * unit_b
    == ahead * slope * b.whole + 4 * cable.sag * (ahead * ahead)
  if ahead * slope >= 0 {
    gain_is_not_negative(ahead, slope, b.whole, cable.sag)
    floors_keep_order(cable.exact_height(a), unit_a, cable.exact_height(b), unit_b)
  }
}

proof fn gain_is_not_negative(ahead: Int, slope: Int, whole: Int, sag: Int) {
  require ahead * slope >= 0, whole > 0, sag >= 0
  claim ahead * slope * whole + 4 * sag * (ahead * ahead) >= 0
}

proof fn floors_keep_order(a: Int, b: Int, c: Int, d: Int) {
  require b > 0, d > 0, a * d <= c * b
  claim a.floor_div(b) <= c.floor_div(d)

  spec floor = a.floor_div(b)
  prove floor * b * d <= a * d
}

fn Cable.height_over(self, at: Place) -> Int {
  claim result == @floor_height(at.fraction())

  slope = @rise() * at.whole - 4 * @sag * (at.whole - at.part)
  @start + Int((i128(slope) * at.part).floor_div(at.whole * at.whole))
}

// Whether `length` is at least sqrt(span² + rise² + 16 sag² / 3). That is the root mean square of
// the curve's speed, whose plain mean is its length, so it never falls short. On level ground it
// agrees with the usual span + 8 sag² / (3 span).
pub spec fn Cable.fits_in(self, length: Int) -> Bool {
  rise = @end - @start
  length >= 0 and 3 * length * length >= 3 * (@span * @span + rise * rise) + 16 * @sag * @sag
}

// Returns the length of cable that's in the air.
pub fn Cable.length(self) -> Int {
  claim @fits_in(result) and not @fits_in(result - 1)

  rise = @end - @start
  ceil_sqrt(@span * @span + rise * rise + (16 * @sag * @sag).ceil_div(3))
}
