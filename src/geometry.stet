// Points and straight segments, seen from above.
part proofs/geometry

import ./units { Coordinate, Length, Step, ceil_sqrt, steps }

pub data Point { x: Coordinate, y: Coordinate }
pub data Segment { start: Point, end: Point }

// How one coordinate changes along a segment.
pub data Travel { start: Coordinate, end: Coordinate }

// A part of a segment, including both of these steps.
pub data Stretch { first: Step, last: Step } where first <= last

// An exact place on a segment, `part / whole` of the way from its start. It may be between steps.
pub spec data Fraction { part: Int, whole: Int } where 0 <= part <= whole and whole > 0

// The place is at this step, or between it and the next on either side.
pub spec fn Fraction.rounds_to(self, step: Int) -> Bool {
  (step - 1) * @whole < @part * steps < (step + 1) * @whole
}

// The claims about where a segment goes call these two, so each has a claim of its own.
pub fn Segment.x(self) -> Travel {
  claim result.start == @start.x and result.end == @end.x

  Travel { start: @start.x, end: @end.x }
}

pub fn Segment.y(self) -> Travel {
  claim result.start == @start.y and result.end == @end.y

  Travel { start: @start.y, end: @end.y }
}

pub fn Point.squared_distance(self, other: Point) -> Int {
  (other.x - @x) * (other.x - @x) + (other.y - @y) * (other.y - @y)
}

// Returns the length, rounded up.
pub fn Segment.length(self) -> Int { ceil_sqrt(@start.squared_distance(@end)) }

// Returns the exact coordinate at a step, times `steps`.
pub fn Travel.scaled_at(self, step: Step) -> Int { @start * steps + (@end - @start) * step }

// The coordinate is from `low` to `high`, or out by no more than it changes in one step.
pub spec fn Travel.is_almost_between(self, step: Int, low: Int, high: Int) -> Bool {
  slack = (@end - @start).abs()
  low * steps - slack <= @start * steps + (@end - @start) * step <= high * steps + slack
}

pub spec fn Stretch.has(self, step: Int) -> Bool { @first <= step <= @last }

pub spec fn Stretch.spans(self, at: Fraction) -> Bool {
  @first * at.whole <= at.part * steps <= @last * at.whole
}

// How far the segment is past a coordinate, times `at.whole`.
pub spec fn Travel.offset(self, at: Fraction, coordinate: Int) -> Int {
  (@start - coordinate) * at.whole + (@end - @start) * at.part
}

pub spec fn Travel.lies_between(self, at: Fraction, low: Int, high: Int) -> Bool {
  @offset(at, low) >= 0 and @offset(at, high) <= 0
}

// Returns where the coordinate is from `low` to `high`. The ends are rounded outward, so that
// nothing slips through between two steps.
pub fn Travel.stretch_between(self, low: Int, high: Int) -> Stretch? {
  require low <= high
  claim every at: Fraction {
    if @lies_between(at, low, high) { result is some(stretch) and stretch.spans(at) }
  }

  claim every step: Int {
    if result is some(stretch) and stretch.has(step) { @is_almost_between(step, low, high) }
  }

  if max(@start, @end) < low or min(@start, @end) > high { return none }
  if @start == @end { return Stretch { first: 0, last: steps } }

  distance = (@end - @start).abs()
  near = if @start < @end { low - @start } else { @start - high }
  far = near + high - low
  proof rounds_outward(near, far, distance)
  Stretch {
    first: (max(near, 0) * steps).floor_div(distance),
    last: (min(far, distance) * steps).ceil_div(distance),
  }
}

pub fn Stretch.overlap(self, other: Stretch) -> Stretch? {
  first = max(@first, other.first)
  last = min(@last, other.last)
  if first <= last { Stretch { first, last } } else { none }
}

// It may also be true of a segment that misses the box by a step.
pub fn Segment.meets_box(self, west: Int, east: Int, south: Int, north: Int) -> Bool {
  claim every at: Fraction {
    if @x().lies_between(at, west, east) and @y().lies_between(at, south, north) { result }
  }

  claim if result {
    any step: Step {
      @x().is_almost_between(step, west, east) and @y().is_almost_between(step, south, north)
    }
  }

  in_columns = @x().stretch_between(west, east) else return false
  in_rows = @y().stretch_between(south, north) else return false
  in_columns.overlap(in_rows) is not none
}

// Returns how far along the segment a point lies, times the segment's length.
pub fn Segment.projection(self, point: Point) -> Int {
  (point.x - @start.x) * (@end.x - @start.x) + (point.y - @start.y) * (@end.y - @start.y)
}

// The square of the distance from a place on the segment to a point, times `at.whole` squared.
pub spec fn Segment.squared_gap(self, at: Fraction, point: Point) -> Int {
  (east, north) = (@x().offset(at, point.x), @y().offset(at, point.y))
  east * east + north * north
}

pub spec fn Segment.is_within(self, at: Fraction, distance: Int, point: Point) -> Bool {
  @squared_gap(at, point) <= distance * distance * (at.whole * at.whole)
}

// No other place on the segment is closer to the point.
pub spec fn Segment.is_closest(self, at: Fraction, point: Point) -> Bool {
  every other: Fraction {
    @squared_gap(at, point) * (other.whole * other.whole)
      <= @squared_gap(other, point) * (at.whole * at.whole)
  }
}

// `foot` is the segment's closest place to the point, to within a millimetre each way.
pub spec fn Segment.has_foot(self, point: Point, foot: Point) -> Bool {
  any at: Fraction {
    @is_closest(at, point)
      and @x().offset(at, foot.x).abs() < at.whole
      and @y().offset(at, foot.y).abs() < at.whole
  }
}

pub spec fn Segment.comes_within(self, distance: Int, point: Point) -> Bool {
  any at: Fraction { @is_within(at, distance, point) }
}

// Returns the square of the distance to the segment's nearest point, rounded up.
pub fn Segment.squared_distance(self, point: Point) -> Int {
  claim every at: Fraction {
    (result - 1) * (at.whole * at.whole) < @squared_gap(at, point)
  } by {
    none_is_closer(self, point, at)
  }

  claim any at: Fraction { @squared_gap(at, point) <= result * (at.whole * at.whole) }

  proof ends_are_closest(self, point)
  along = @projection(point)
  squared_length = @start.squared_distance(@end)
  if along <= 0 { return @start.squared_distance(point) }
  if along >= squared_length { return @end.squared_distance(point) }

  across = (point.x - @start.x) * (@end.y - @start.y) - (point.y - @start.y) * (@end.x - @start.x)
  proof rounds_distance_across(self, point, across, squared_length)
  Int((i128(across) * i128(across) + squared_length - 1) / squared_length)
}

pub fn Segment.passes_within(self, distance: Length, point: Point) -> Bool {
  claim result == @comes_within(distance, point)

  @squared_distance(point) <= distance * distance
}

// Returns the segment's nearest point, to within a millimetre each way.
pub fn Segment.nearest_to(self, point: Point) -> Point {
  claim @has_foot(point, result)

  proof ends_are_closest(self, point)
  along = @projection(point)
  squared_length = @start.squared_distance(@end)
  if along <= 0 { return @start }
  if along >= squared_length { return @end }
  proof projection_is_closest(self, point, Fraction { part: along, whole: squared_length })
  Point { x: @x().at_fraction(along, squared_length), y: @y().at_fraction(along, squared_length) }
}

fn Travel.at_fraction(self, numerator: Int, denominator: Int) -> Coordinate {
  require denominator > 0
  claim ((@start - result) * denominator + (@end - @start) * numerator).abs() < denominator

  @start + Int(i128(@end - @start) * numerator / denominator)
}

// Returns the direction in degrees clockwise from grid north, from 0 to 360.
pub fn Segment.bearing(self) -> F64 {
  degrees = F64(@end.x - @start.x).atan2(F64(@end.y - @start.y)).to_degrees()
  if degrees < 0.0 { degrees + 360.0 } else { degrees }
}
