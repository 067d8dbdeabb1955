// Points and straight segments, seen from above.
import ./units { Coordinate, Length, Step, ceil_sqrt, steps }

pub data Point { x: Coordinate, y: Coordinate }
pub data Segment { start: Point, end: Point }

// How one coordinate changes along a segment.
pub data Travel { start: Coordinate, end: Coordinate }

// A part of a segment, including both of these steps.
pub data Stretch { first: Step, last: Step } where first <= last

pub fn Segment.x(self) -> Travel { Travel { start: @start.x, end: @end.x } }
pub fn Segment.y(self) -> Travel { Travel { start: @start.y, end: @end.y } }

pub fn Point.squared_distance(self, other: Point) -> Int {
  (other.x - @x) * (other.x - @x) + (other.y - @y) * (other.y - @y)
}

// Returns the length, rounded up.
pub fn Segment.length(self) -> Int { ceil_sqrt(@start.squared_distance(@end)) }

// Returns the exact coordinate at a step, times `steps`.
pub fn Travel.scaled_at(self, step: Step) -> Int { @start * steps + (@end - @start) * step }

pub spec fn Travel.is_between(self, step: Int, low: Int, high: Int) -> Bool {
  low * steps <= @start * steps + (@end - @start) * step <= high * steps
}

pub spec fn Stretch.has(self, step: Int) -> Bool { @first <= step <= @last }

// Returns where the coordinate is from `low` to `high`. The ends are rounded outward, so that
// nothing slips through between two steps.
pub fn Travel.stretch_between(self, low: Int, high: Int) -> Stretch? {
  require low <= high
  claim every step in 0..=steps {
    if @is_between(step, low, high) { result is some(stretch) and stretch.has(step) }
  }

  if max(@start, @end) < low or min(@start, @end) > high { return none }
  if @start == @end { return Stretch { first: 0, last: steps } }

  distance = (@end - @start).abs()
  near = if @start < @end { low - @start } else { @start - high }
  far = near + high - low
  Stretch {
    first: (max(near, 0) * steps).floor_div(distance),
    last: (min(far, distance) * steps).ceil_div(distance),
  }
}

pub fn Stretch.overlap(self, other: Stretch) -> Stretch? {
  first = max(@first, other.first)
  last = min(@last, other.last)
  if first <= last { Stretch { first, last } } else { none }
}

// Returns how far along the segment a point lies, times the segment's length.
fn Segment.projection(self, point: Point) -> Int {
  (point.x - @start.x) * (@end.x - @start.x) + (point.y - @start.y) * (@end.y - @start.y)
}

// Returns the square of the distance to the segment's nearest point, rounded up.
pub fn Segment.squared_distance(self, point: Point) -> Int {
  along = @projection(point)
  squared_length = @start.squared_distance(@end)
  if along <= 0 { return @start.squared_distance(point) }
  if along >= squared_length { return @end.squared_distance(point) }

  across = (point.x - @start.x) * (@end.y - @start.y) - (point.y - @start.y) * (@end.x - @start.x)
  Int((i128(across) * i128(across) + squared_length - 1) / squared_length)
}

pub fn Segment.passes_within(self, distance: Length, point: Point) -> Bool {
  @squared_distance(point) <= distance * distance
}

// Returns the segment's nearest point, to within a millimetre each way.
pub fn Segment.nearest_to(self, point: Point) -> Point {
  along = @projection(point)
  squared_length = @start.squared_distance(@end)
  if along <= 0 { return @start }
  if along >= squared_length { return @end }
  Point { x: @x().at_fraction(along, squared_length), y: @y().at_fraction(along, squared_length) }
}

fn Travel.at_fraction(self, numerator: Int, denominator: Int) -> Coordinate {
  @start + Int(i128(@end - @start) * numerator / denominator)
}

// Returns the direction in degrees clockwise from grid north, from 0 to 360.
pub fn Segment.bearing(self) -> F64 {
  degrees = F64(@end.x - @start.x).atan2(F64(@end.y - @start.y)).to_degrees()
  if degrees < 0.0 { degrees + 360.0 } else { degrees }
}
