part of grid

proof fn near_both_bands(grid: Grid, segment: Segment, at: Fraction, distance: Length, cell: Int) {
  claim if grid.is_near(segment, at, distance, cell) {
    grid.is_near_band(segment.x(), at, distance, cell % grid.columns)
      and grid.is_near_band(segment.y(), at, distance, cell / grid.columns)
  }

  spec east = grid.gap_to_band(segment.x(), at, cell % grid.columns)
  spec north = grid.gap_to_band(segment.y(), at, cell / grid.columns)
  if grid.is_near(segment, at, distance, cell) {
    legs_are_shorter(east, north, distance * at.whole)
  }
}

proof fn band_is_nearer(grid: Grid, travel: Travel, at: Fraction, band: Int, inside: Int) {
  require band * grid.cell_size <= inside <= (band + 1) * grid.cell_size

  spec (gap, offset) = (grid.gap_to_band(travel, at, band), travel.offset(at, inside))
  claim gap * gap <= offset * offset
}

proof fn legs_are_shorter(east: Int, north: Int, length: Int) {
  require length >= 0, east * east + north * north <= length * length
  claim east <= length and north <= length
}

// A coordinate changes steadily, so it stays between its values at a stretch's ends.
proof fn stays_between(travel: Travel, stretch: Stretch, at: Fraction, low: Int, high: Int) {
  spec a = travel.start * steps + (travel.end - travel.start) * stretch.first
  spec b = travel.start * steps + (travel.end - travel.start) * stretch.last

  require stretch.spans(at), travel.lies_between(at, low, high)

  claim max(a, b) >= low * steps and min(a, b) <= high * steps

  spec here = travel.offset(at, 0) * steps
  prove here - a * at.whole
    == (travel.end - travel.start) * (at.part * steps - stretch.first * at.whole)
  prove min(a, b) * at.whole <= here <= max(a, b) * at.whole
}
