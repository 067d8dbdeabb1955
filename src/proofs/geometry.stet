part of geometry

// Rounding a range outward to whole steps loses no place in it.
proof fn rounds_outward(at: Fraction, near: Int, far: Int, distance: Int) {
  require distance > 0, near * at.whole <= distance * at.part <= far * at.whole

  spec first = (max(near, 0) * steps).floor_div(distance)
  spec last = (min(far, distance) * steps).ceil_div(distance)
  claim first * at.whole <= at.part * steps <= last * at.whole

  prove first * distance <= max(near, 0) * steps
  prove max(near, 0) * at.whole <= distance * at.part
  prove first * distance * at.whole <= max(near, 0) * steps * at.whole
  prove (first * at.whole) * distance <= (at.part * steps) * distance
  prove last * distance >= min(far, distance) * steps
  prove min(far, distance) * at.whole >= distance * at.part
  prove last * distance * at.whole >= min(far, distance) * steps * at.whole
  prove (last * at.whole) * distance >= (at.part * steps) * distance
}

// Of all the places on a segment, the closest to a point is where it projects, or else an end.
proof fn none_is_closer(segment: Segment, point: Point, at: Fraction) {
  spec (east, north) = (segment.end.x - segment.start.x, segment.end.y - segment.start.y)
  spec (x, y) = (point.x - segment.start.x, point.y - segment.start.y)
  spec along = x * east + y * north
  spec across = x * north - y * east
  spec length = east * east + north * north
  spec gap = segment.squared_gap(at, point)
  spec unit = at.whole * at.whole
  claim if along <= 0 { (x * x + y * y) * unit <= gap }
  claim if along >= length {
    ((x - east) * (x - east) + (y - north) * (y - north)) * unit <= gap
  }

  claim across * across * unit <= gap * length

  if along <= 0 { moves_away(x, y, east, north, at.part, at.whole) }
  if along >= length {
    moves_away(x - east, y - north, -east, -north, at.whole - at.part, at.whole)
  }

  spec past = at.part * length - at.whole * along
  split_gap(
    segment.x().offset(at, point.x),
    segment.y().offset(at, point.y),
    east,
    north,
    past,
    across,
    at.whole,
  )
}

// A walk that doesn't set out toward a point never gets closer to it.
proof fn moves_away(x: Int, y: Int, east: Int, north: Int, part: Int, whole: Int) {
  require x * east + y * north <= 0, part >= 0, whole > 0

  spec (dx, dy) = (east * part - x * whole, north * part - y * whole)
  claim (x * x + y * y) * (whole * whole) <= dx * dx + dy * dy

  prove (x * east + y * north) * (part * whole) <= 0
  prove (east * part) * (east * part) >= 0 and (north * part) * (north * part) >= 0
}

// Pythagoras, with one side along the segment and the other across it.
proof fn split_gap(x: Int, y: Int, east: Int, north: Int, along: Int, across: Int, whole: Int) {
  require along == x * east + y * north, across * whole == y * east - x * north
  claim (x * x + y * y) * (east * east + north * north)
    == across * across * (whole * whole) + along * along

  prove (x * x + y * y) * (east * east + north * north)
    == (y * east - x * north) * (y * east - x * north)
      + (x * east + y * north) * (x * east + y * north)
  prove across * across * (whole * whole) == (across * whole) * (across * whole)
}

// If a / b is at most c / d, then rounding it up adds less than one.
proof fn rounds_up_by_less_than_one(a: Int, b: Int, c: Int, d: Int) {
  require a >= 0, b > 0, d > 0, a * d <= c * b

  spec rounded = (a + b - 1) / b
  claim (rounded - 1) * d < c

  prove (rounded - 1) * b < a
  prove (rounded - 1) * b * d < a * d
  prove ((rounded - 1) * d) * b < c * b
}
