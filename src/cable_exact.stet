// The cable's height at exact places, which may be between steps.
part of cable

// The exact height, times `at.whole` squared.
pub spec fn Cable.scaled_height_at_fraction(self, at: Fraction) -> Int {
  @start * (at.whole * at.whole)
    + (@end - @start) * at.part * at.whole
    - 4 * @sag * at.part * (at.whole - at.part)
}

// That height, rounded down. It's at least a whole number of millimetres just when the cable is.
pub spec fn Cable.height_at_fraction(self, at: Fraction) -> Int {
  opaque
  @scaled_height_at_fraction(at).floor_div(at.whole * at.whole)
}

fn Cable.height_at_place(self, at: Place) -> Int {
  claim result == @height_at_fraction(at.fraction())

  slope = @rise() * at.whole - 4 * @sag * (at.whole - at.part)
  @start + Int((i128(slope) * at.part).floor_div(at.whole * at.whole))
}

// Returns the exact height at the cable's lowest place in an interval, rounded down.
pub fn Cable.least_height(self, over: Interval) -> Int {
  claim every at: Fraction {
    if over.has(at) { result <= @height_at_fraction(at) }
  }

  claim any at: Fraction { over.has(at) and result == @height_at_fraction(at) }

  @height_at_place(@lowest_place(over))
}

fn Cable.lowest_place(self, over: Interval) -> Place {
  claim over.has(result.fraction())
  claim every at: Fraction {
    if over.has(at) {
      @height_at_fraction(result.fraction()) <= @height_at_fraction(at)
    }
  } by {
    climbs_from(self, result.fraction(), at)
  }

  // The curve is level at `part / whole`, which may be beyond an end.
  (part, whole) = (4 * @sag - @rise(), 8 * @sag)
  if part <= 0 { return over.first }
  if part >= whole { return over.last }
  bottom = Place { part, whole }
  if bottom.is_before(over.first) { return over.first }
  if over.last.is_before(bottom) { over.last } else { bottom }
}

// The curve is never below its tangent, so it's no lower on the side where that climbs.
proof fn climbs_from(cable: Cable, a: Fraction, b: Fraction) {
  spec slope = (cable.end - cable.start - 4 * cable.sag) * a.whole + 8 * cable.sag * a.part
  spec ahead = b.part * a.whole - a.part * b.whole
  claim if (ahead >= 0 and slope >= 0) or (ahead <= 0 and slope <= 0) {
    cable.height_at_fraction(a) <= cable.height_at_fraction(b)
  }

  spec (unit_a, unit_b) = (a.whole * a.whole, b.whole * b.whole)

  // The difference is what the tangent gains, plus what the curve gains on the tangent.
  prove cable.scaled_height_at_fraction(b) * unit_a - cable.scaled_height_at_fraction(a) * unit_b
    == ahead * slope * b.whole + 4 * cable.sag * (ahead * ahead)
  if ahead * slope >= 0 {
    gain_is_not_negative(ahead, slope, b.whole, cable.sag)
    floors_keep_order(
      cable.scaled_height_at_fraction(a),
      unit_a,
      cable.scaled_height_at_fraction(b),
      unit_b,
    )
  }
}

proof fn gain_is_not_negative(ahead: Int, slope: Int, whole: Int, sag: Int) {
  require ahead * slope >= 0, whole > 0, sag >= 0
  claim ahead * slope * whole + 4 * sag * (ahead * ahead) >= 0
}

proof fn floors_keep_order(a: Int, b: Int, c: Int, d: Int) {
  require b > 0, d > 0, a * d <= c * b
  claim a.floor_div(b) <= c.floor_div(d)

  spec floor = a.floor_div(b)
  prove floor * b * d <= a * d
}
