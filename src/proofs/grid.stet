part of grid

proof fn near_both_bands(grid: Grid, segment: Segment, at: Fraction, distance: Length, cell: Int) {
  claim if grid.is_near(segment, at, distance, cell) {
    grid.is_near_band(segment.x(), at, distance, cell % grid.columns)
      and grid.is_near_band(segment.y(), at, distance, cell / grid.columns)
  }

  spec east = grid.gap_to_band(segment.x(), at, cell % grid.columns)
  spec north = grid.gap_to_band(segment.y(), at, cell / grid.columns)
  if grid.is_near(segment, at, distance, cell) {
    legs_are_shorter(east, north, distance * at.whole)
  }
}

proof fn band_is_nearer(grid: Grid, travel: Travel, at: Fraction, band: Int, inside: Int) {
  require band * grid.cell_size <= inside <= (band + 1) * grid.cell_size

  spec (gap, offset) = (grid.gap_to_band(travel, at, band), travel.offset(at, inside))
  claim gap * gap <= offset * offset
}

proof fn legs_are_shorter(east: Int, north: Int, length: Int) {
  require length >= 0, east * east + north * north <= length * length
  claim east <= length and north <= length
}

// A coordinate changes steadily, so it stays between its values at a stretch's ends.
proof fn stays_between(travel: Travel, stretch: Stretch, at: Fraction, low: Int, high: Int) {
  spec a = travel.start * steps + (travel.end - travel.start) * stretch.first
  spec b = travel.start * steps + (travel.end - travel.start) * stretch.last

  require stretch.spans(at), travel.lies_between(at, low, high)

  claim max(a, b) >= low * steps and min(a, b) <= high * steps

  spec here = travel.offset(at, 0) * steps
  prove here - a * at.whole
    == (travel.end - travel.start) * (at.part * steps - stretch.first * at.whole)
  prove min(a, b) * at.whole <= here <= max(a, b) * at.whole
}

// Each of the boxes and circles that `is_beside` tries is within the distance of its cell.
proof fn only_what_is_near(grid: Grid, segment: Segment, distance: Length, cell: Int) {
  require 0 <= cell < grid.columns * grid.rows

  spec (west, south) = (cell % grid.columns * grid.cell_size, cell / grid.columns * grid.cell_size)
  spec (east, north) = (west + grid.cell_size, south + grid.cell_size)
  spec (x, y) = (segment.x(), segment.y())
  claim every step: Step {
    if (x.is_almost_between(step, west - distance, east + distance)
          and y.is_almost_between(step, south, north))
        or (x.is_almost_between(step, west, east)
          and y.is_almost_between(step, south - distance, north + distance)) {
      grid.is_almost_near(segment, distance, cell)
    }
  } by {
    near_by_both_gaps(grid, segment, Fraction { part: step, whole: steps }, distance, cell)
  }

  claim every at: Fraction, point: Point {
    if west <= point.x <= east
        and south <= point.y <= north
        and segment.is_within(at, distance, point) {
      grid.is_almost_near(segment, distance, cell)
    }
  } by {
    near_by_point(grid, segment, at, distance, cell, point)
  }
}

proof fn near_by_both_gaps(
  grid: Grid,
  segment: Segment,
  at: Fraction,
  distance: Length,
  cell: Int,
) {
  spec east = grid.gap_to_band(segment.x(), at, cell % grid.columns)
  spec north = grid.gap_to_band(segment.y(), at, cell / grid.columns)
  spec travel = (segment.end.x - segment.start.x).abs() + (segment.end.y - segment.start.y).abs()

  require 0 <= cell < grid.columns * grid.rows, at.whole == steps
  require east + north <= distance * steps + travel

  claim grid.is_almost_near(segment, distance, cell)

  spec wider = distance + travel.ceil_div(steps)
  diagonal_is_shorter(east, north, wider * steps)
}

proof fn near_by_point(
  grid: Grid,
  segment: Segment,
  at: Fraction,
  distance: Length,
  cell: Int,
  point: Point,
) {
  spec (column, row) = (cell % grid.columns, cell / grid.columns)

  require 0 <= cell < grid.columns * grid.rows, segment.is_within(at, distance, point)
  require column * grid.cell_size <= point.x <= (column + 1) * grid.cell_size
  require row * grid.cell_size <= point.y <= (row + 1) * grid.cell_size

  claim grid.is_almost_near(segment, distance, cell)

  band_is_nearer(grid, segment.x(), at, column, point.x)
  band_is_nearer(grid, segment.y(), at, row, point.y)
}

proof fn diagonal_is_shorter(east: Int, north: Int, length: Int) {
  require east >= 0, north >= 0, east + north <= length
  claim east * east + north * north <= length * length
}
