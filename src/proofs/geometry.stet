part of geometry

// Rounding a range outward to whole steps loses no place in it.
proof fn rounds_outward(near: Int, far: Int, distance: Int) {
  require distance > 0

  spec first = (max(near, 0) * steps).floor_div(distance)
  spec last = (min(far, distance) * steps).ceil_div(distance)
  claim every at: Fraction {
    if near * at.whole <= distance * at.part <= far * at.whole {
      first * at.whole <= at.part * steps <= last * at.whole
    }
  } by {
    keeps_place(at, near, far, distance)
  }
}

proof fn keeps_place(at: Fraction, near: Int, far: Int, distance: Int) {
  require distance > 0, near * at.whole <= distance * at.part <= far * at.whole

  spec first = (max(near, 0) * steps).floor_div(distance)
  spec last = (min(far, distance) * steps).ceil_div(distance)
  claim first * at.whole <= at.part * steps <= last * at.whole

  prove first * distance <= max(near, 0) * steps
  prove max(near, 0) * at.whole <= distance * at.part
  prove first * distance * at.whole <= max(near, 0) * steps * at.whole
  prove (first * at.whole) * distance <= (at.part * steps) * distance
  prove min(far, distance) * at.whole >= distance * at.part
}

// These are how far along a segment a point is, and how far to its side, each times its length.
spec fn along_of(segment: Segment, point: Point) -> Int {
  (point.x - segment.start.x) * (segment.end.x - segment.start.x)
    + (point.y - segment.start.y) * (segment.end.y - segment.start.y)
}

spec fn across_of(segment: Segment, point: Point) -> Int {
  (point.x - segment.start.x) * (segment.end.y - segment.start.y)
    - (point.y - segment.start.y) * (segment.end.x - segment.start.x)
}

spec fn squared(a: Point, b: Point) -> Int { (b.x - a.x) * (b.x - a.x) + (b.y - a.y) * (b.y - a.y) }

// An end is the closest place to a point that lies beyond it.
proof fn ends_are_closest(segment: Segment, point: Point) {
  spec (along, length) = (along_of(segment, point), squared(segment.start, segment.end))
  spec (start, end) = (Fraction { part: 0, whole: 1 }, Fraction { part: 1, whole: 1 })
  claim segment.squared_gap(start, point) == squared(segment.start, point)
  claim segment.squared_gap(end, point) == squared(segment.end, point)
  claim if along <= 0 { segment.is_closest(start, point) }
  claim if along >= length { segment.is_closest(end, point) }

  prove every other: Fraction {
    (along > 0
        or squared(segment.start, point) * (other.whole * other.whole)
          <= segment.squared_gap(other, point))
      and (along < length
        or squared(segment.end, point) * (other.whole * other.whole)
          <= segment.squared_gap(other, point))
  } by {
    none_is_closer(segment, point, other)
  }
}

proof fn projection_is_closest(segment: Segment, point: Point, at: Fraction) {
  require at.part == along_of(segment, point), at.whole == squared(segment.start, segment.end)

  spec across = across_of(segment, point)
  spec gap = segment.squared_gap(at, point)
  claim gap == across * across * at.whole
  claim segment.is_closest(at, point)

  spec (east, north) = (segment.end.x - segment.start.x, segment.end.y - segment.start.y)
  prove segment.x().offset(at, point.x) == -north * across
  prove every other: Fraction {
    gap * (other.whole * other.whole) <= segment.squared_gap(other, point) * (at.whole * at.whole)
  } by {
    none_is_closer(segment, point, other)
    scales(
      across * across,
      gap,
      at.whole,
      segment.squared_gap(other, point),
      other.whole * other.whole,
    )
  }
}

// Beside a segment, the distance across it is the least, and rounding adds less than one.
proof fn rounds_distance_across(segment: Segment, point: Point, across: Int, length: Int) {
  require across == across_of(segment, point), length == squared(segment.start, segment.end)
  require 0 < along_of(segment, point) < length

  spec rounded = (across * across + length - 1) / length
  claim any at: Fraction {
    segment.squared_gap(at, point) <= rounded * (at.whole * at.whole)
  }

  claim every at: Fraction {
    (rounded - 1) * (at.whole * at.whole) < segment.squared_gap(at, point)
  } by {
    rounds_up_by_less_than_one(
      across * across,
      length,
      segment.squared_gap(at, point),
      at.whole * at.whole,
    )
  }

  spec foot = Fraction { part: along_of(segment, point), whole: length }
  projection_is_closest(segment, point, foot)
  rounds_up(across * across, length)
}

proof fn scales(square: Int, gap: Int, length: Int, other_gap: Int, unit: Int) {
  require length > 0, gap == square * length, square * unit <= other_gap * length
  claim gap * unit <= other_gap * (length * length)
}

proof fn none_is_closer(segment: Segment, point: Point, at: Fraction) {
  spec (along, across) = (along_of(segment, point), across_of(segment, point))
  spec length = squared(segment.start, segment.end)
  spec (gap, unit) = (segment.squared_gap(at, point), at.whole * at.whole)
  claim if along <= 0 { squared(segment.start, point) * unit <= gap }
  claim if along >= length { squared(segment.end, point) * unit <= gap }
  claim across * across * unit <= gap * length

  spec (east, north) = (segment.end.x - segment.start.x, segment.end.y - segment.start.y)
  spec (x, y) = (point.x - segment.start.x, point.y - segment.start.y)
  spec (dx, dy) = (segment.x().offset(at, point.x), segment.y().offset(at, point.y))

  // With this, the rest is algebra on plain numbers.
  prove gap == dx * dx + dy * dy
  if along <= 0 { moves_away((x, y), (east, north), at, (dx, dy)) }

  // Past the far end, the same holds of a walk in the other direction.
  if along >= length {
    spec back = Fraction { part: at.whole - at.part, whole: at.whole }
    moves_away((point.x - segment.end.x, point.y - segment.end.y), (-east, -north), back, (dx, dy))
  }

  split_gap(dx, dy, east, north, at.part * length - at.whole * along, across, at.whole)
}

// A walk that doesn't set out toward a point never gets closer to it.
proof fn moves_away(point: (Int, Int), walk: (Int, Int), at: Fraction, gap: (Int, Int)) {
  require point.0 * walk.0 + point.1 * walk.1 <= 0
  require gap.0 == walk.0 * at.part - point.0 * at.whole,
    gap.1 == walk.1 * at.part - point.1 * at.whole
  claim (point.0 * point.0 + point.1 * point.1) * (at.whole * at.whole)
    <= gap.0 * gap.0 + gap.1 * gap.1

  // Once the squares are multiplied out, this is the only term that could bring it closer.
  prove (point.0 * walk.0 + point.1 * walk.1) * (at.part * at.whole) <= 0
}

// Pythagoras, with one side along the segment and the other across it.
proof fn split_gap(x: Int, y: Int, east: Int, north: Int, along: Int, across: Int, whole: Int) {
  require along == x * east + y * north, across * whole == y * east - x * north
  claim (x * x + y * y) * (east * east + north * north)
    == across * across * (whole * whole) + along * along
}

// If a / b is at most c / d, then its rounded value is less than one above that.
proof fn rounds_up_by_less_than_one(a: Int, b: Int, c: Int, d: Int) {
  require a >= 0, b > 0, d > 0, a * d <= c * b

  spec rounded = (a + b - 1) / b
  claim (rounded - 1) * d < c
}

proof fn rounds_up(a: Int, b: Int) {
  require a >= 0, b > 0
  claim a * b <= (a + b - 1) / b * (b * b)
}

// Beside a segment, a point's projection is the closest place to it.
pub proof fn foot_is_within(segment: Segment, point: Point, distance: Int, along: Int) {
  spec whole = squared(segment.start, segment.end)

  require along == along_of(segment, point), 0 < along < whole
  require segment.comes_within(distance, point)

  spec foot = Fraction { part: along, whole }
  claim segment.is_closest(foot, point) and segment.is_within(foot, distance, point)

  projection_is_closest(segment, point, foot)
  prove every at: Fraction {
    if segment.is_within(at, distance, point) { segment.is_within(foot, distance, point) }
  } by {
    spec (least, gap) = (segment.squared_gap(foot, point), segment.squared_gap(at, point))
    stays_below(least, whole, gap, at.whole, distance * distance)
  }
}

// If a / b² is at most c / d², then it's within any limit on that.
proof fn stays_below(a: Int, b: Int, c: Int, d: Int, limit: Int) {
  require b > 0, d > 0, a * (d * d) <= c * (b * b), c <= limit * (d * d)
  claim a <= limit * (b * b)
}
