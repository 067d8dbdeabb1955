// The cable's height at its steps, which are millionths of the span.
part of cable

// Heights along the cable are whole numbers once they're multiplied by this.
pub const scale = steps * steps

// The exact height, times `scale`. At the fraction t of the span, the height is
// start + (end - start) t - 4 sag t (1 - t).
pub spec fn Cable.scaled_height_at_step(self, step: Int) -> Int {
  @start * scale + (@end - @start) * step * steps - 4 * @sag * step * (steps - step)
}

// Returns the height, rounded down.
pub fn Cable.height_at_step(self, step: Step) -> Int {
  claim result * scale <= @scaled_height_at_step(step) < (result + 1) * scale

  slope = (@end - @start) * steps - 4 * @sag * (steps - step)
  @start + Int((i128(slope) * i128(step)).floor_div(scale))
}

// Returns where the cable is lowest, from `first` to `last`.
pub fn Cable.lowest_step(self, first: Step, last: Step) -> Step {
  require first <= last
  claim first <= result <= last
  claim every step in first..=last {
    @scaled_height_at_step(result) <= @scaled_height_at_step(step)
  } by {
    compare_heights(self, result, step)
  }

  if @sag == 0 {
    return if @start <= @end { first } else { last }
  }

  bottom = (4 * @sag * (steps - 1) - (@end - @start) * steps).ceil_div(8 * @sag)
  bottom.clamp(first, last)
}

// Which of two places is lower depends on the slope of the chord between them.
proof fn compare_heights(cable: Cable, a: Int, b: Int) {
  spec slope = (cable.end - cable.start) * steps - 4 * cable.sag * (steps - a - b)
  claim if (a <= b and slope >= 0) or (a >= b and slope <= 0) {
    cable.scaled_height_at_step(a) <= cable.scaled_height_at_step(b)
  }

  // The difference factors, so the signs of its two factors decide.
  prove cable.scaled_height_at_step(b) - cable.scaled_height_at_step(a) == (b - a) * slope
}
