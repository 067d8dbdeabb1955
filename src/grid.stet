// A rectangle of square cells, and the cells that a segment passes over.
part proofs/grid

import ./geometry { Fraction, Point, Segment, Stretch, Travel }
import ./units { Length, Step, max_length, steps }

pub type Extent = Int where 1 <= it <= max_length

// Cells are numbered from the south-west corner, eastward along each row.
pub data Grid { columns: Extent, rows: Extent, cell_size: Extent }
  where columns * cell_size <= max_length and rows * cell_size <= max_length

// The part of a segment that's over one cell.
pub data Crossing { cell: Int, stretch: Stretch }

pub fn Grid.cell_count(self) -> Int { @columns * @rows }
pub fn Grid.cell(self, column: Int, row: Int) -> Int { row * @columns + column }

// The point is midway between the cell's edges, or half a millimetre short of that.
pub spec fn Grid.has_centre(self, cell: Int, point: Point) -> Bool {
  0 <= (2 * (cell % @columns) + 1) * @cell_size - 2 * point.x <= 1
    and 0 <= (2 * (cell / @columns) + 1) * @cell_size - 2 * point.y <= 1
}

pub fn Grid.centre(self, cell: Int) -> Point {
  claim @has_centre(cell, result)

  Point {
    x: cell % @columns * @cell_size + @cell_size / 2,
    y: cell / @columns * @cell_size + @cell_size / 2,
  }
}

// A point on the border between cells belongs to the one to its north or east. The last column and
// row also have the grid's rim.
pub spec fn Grid.holds(self, cell: Int, point: Point) -> Bool {
  (west, south) = (cell % @columns * @cell_size, cell / @columns * @cell_size)
  (east, north) = (west + @cell_size, south + @cell_size)
  0 <= cell < @columns * @rows
    and (west <= point.x < east or point.x == east == @columns * @cell_size)
    and (south <= point.y < north or point.y == north == @rows * @cell_size)
}

pub fn Grid.cell_at(self, point: Point) -> Int? {
  claim if result is some(cell) { @holds(cell, point) }
  claim every cell: Int {
    if @holds(cell, point) { result == cell }
  }

  if not (0 <= point.x <= @columns * @cell_size and 0 <= point.y <= @rows * @cell_size) {
    return none
  }

  @cell(min(point.x / @cell_size, @columns - 1), min(point.y / @cell_size, @rows - 1))
}

// A band is a column or a row.
pub spec fn Grid.is_in_band(self, travel: Travel, at: Fraction, band: Int) -> Bool {
  travel.lies_between(at, band * @cell_size, (band + 1) * @cell_size)
}

// A place that only touches a cell's edge or corner is in it too.
pub spec fn Grid.is_in_cell(self, segment: Segment, at: Fraction, column: Int, row: Int) -> Bool {
  0 <= column < @columns
    and 0 <= row < @rows
    and @is_in_band(segment.x(), at, column)
    and @is_in_band(segment.y(), at, row)
}

// The same, for a cell that's given by its number.
pub spec fn Grid.is_at(self, segment: Segment, at: Fraction, cell: Int) -> Bool {
  @is_in_cell(segment, at, cell % @columns, cell / @columns)
}

// If the segment is in a cell between two steps, it's over it at both.
pub spec fn Grid.is_over(self, segment: Segment, step: Int, column: Int, row: Int) -> Bool {
  0 <= step <= steps
    and any at: Fraction { at.rounds_to(step) and @is_in_cell(segment, at, column, row) }
}

// The segment is over the cell, or misses it by no more than a step each way.
pub spec fn Grid.is_almost_over(self, segment: Segment, step: Int, cell: Int) -> Bool {
  (west, south) = (cell % @columns * @cell_size, cell / @columns * @cell_size)
  0 <= step <= steps
    and segment.x().is_almost_between(step, west, west + @cell_size)
    and segment.y().is_almost_between(step, south, south + @cell_size)
}

// The segment is over the crossing's cell, or almost, for the whole of its stretch.
pub spec fn Grid.is_real(self, segment: Segment, crossing: Crossing) -> Bool {
  0 <= crossing.cell < @columns * @rows and every step: Int {
    if crossing.stretch.has(step) { @is_almost_over(segment, step, crossing.cell) }
  }
}

pub spec fn includes(crossings: [Crossing], cell: Int, at: Fraction) -> Bool {
  any crossing in crossings { crossing.cell == cell and crossing.stretch.spans(at) }
}

// Each place where the segment is in a cell is in one of the crossings.
pub spec fn Grid.has_all(self, segment: Segment, crossings: [Crossing]) -> Bool {
  every at: Fraction, column: Int, row: Int {
    if @is_in_cell(segment, at, column, row) { includes(crossings, row * @columns + column, at) }
  }
}

// Returns the lowest and the highest band that a stretch comes within `distance` of. They may be
// off the grid.
fn Grid.bands(self, travel: Travel, stretch: Stretch, distance: Length = 0) -> (Int, Int) {
  claim every at: Fraction, band: Int {
    if stretch.spans(at) and @is_near_band(travel, at, distance, band) {
      result.0 <= band <= result.1
    }
  } by {
    stays_between(
      travel,
      stretch,
      at,
      band * @cell_size - distance,
      (band + 1) * @cell_size + distance,
    )
  }

  a = travel.scaled_at(stretch.first)
  b = travel.scaled_at(stretch.last)
  width = @cell_size * steps
  margin = distance * steps
  ((min(a, b) - margin).ceil_div(width) - 1, (max(a, b) + margin).floor_div(width))
}

fn Grid.crossing(self, segment: Segment, column: Int, row: Int) -> Crossing? {
  claim every at: Fraction {
    if @is_in_cell(segment, at, column, row) {
      result is some(crossing)
        and crossing.cell == row * @columns + column
        and crossing.stretch.spans(at)
    }
  }

  claim if 0 <= column < @columns and 0 <= row < @rows and result is some(crossing) {
    @is_real(segment, crossing)
  }

  in_row = try segment.y().stretch_between(row * @cell_size, (row + 1) * @cell_size)
  in_column = try segment.x().stretch_between(column * @cell_size, (column + 1) * @cell_size)
  Crossing { cell: @cell(column, row), stretch: try in_row.overlap(in_column) }
}

fn Grid.row_crossings(self, segment: Segment, row: Int) -> List<Crossing> {
  claim every at: Fraction, column: Int {
    if @is_in_cell(segment, at, column, row) { includes(result, row * @columns + column, at) }
  }

  claim every found in result {
    if 0 <= row < @rows { @is_real(segment, found) }
  }

  in_row = segment.y().stretch_between(row * @cell_size, (row + 1) * @cell_size) else return []
  (west, east) = @bands(segment.x(), in_row)
  var crossings = List<Crossing>()
  for column in max(west, 0)..min(east + 1, @columns) {
    invariant every at: Fraction, done: Int {
      if done < column and @is_in_cell(segment, at, done, row) {
        includes(crossings, row * @columns + done, at)
      }
    }

    if @crossing(segment, column, row) is some(crossing) { crossings.push(crossing) }
  }

  crossings
}

// Returns every cell that the segment passes over, however briefly, in the grid's order.
pub fn Grid.crossings(self, segment: Segment) -> List<Crossing> {
  claim @has_all(segment, result)
  claim every found in result { @is_real(segment, found) }

  (south, north) = @bands(segment.y(), Stretch { first: 0, last: steps })
  var crossings = List<Crossing>()
  for row in max(south, 0)..min(north + 1, @rows) {
    invariant every at: Fraction, column: Int, done: Int {
      if done < row and @is_in_cell(segment, at, column, done) {
        includes(crossings, done * @columns + column, at)
      }
    }

    crossings.append(@row_crossings(segment, row))
  }

  crossings
}

// Whether a place on the segment is within `distance` of any part of the cell.
pub spec fn Grid.is_near(self, segment: Segment, at: Fraction, distance: Int, cell: Int) -> Bool {
  east = @gap_to_band(segment.x(), at, cell % @columns)
  north = @gap_to_band(segment.y(), at, cell / @columns)
  0 <= cell < @columns * @rows
    and east * east + north * north <= distance * distance * (at.whole * at.whole)
}

// The segment comes within `distance` of the cell, or misses by no more than a step each way,
// rounded up to a millimetre.
pub spec fn Grid.is_almost_near(self, segment: Segment, distance: Int, cell: Int) -> Bool {
  opaque
  travel = (segment.end.x - segment.start.x).abs() + (segment.end.y - segment.start.y).abs()
  any at: Fraction {
    @is_near(segment, at, distance + travel.ceil_div(steps), cell)
  }
}

// How far a place is outside a band, times `at.whole`.
pub spec fn Grid.gap_to_band(self, travel: Travel, at: Fraction, band: Int) -> Int {
  max(max(-travel.offset(at, band * @cell_size), travel.offset(at, (band + 1) * @cell_size)), 0)
}

// A segment that comes within `distance` of a cell's centre is that near to the cell.
pub proof fn near_centre(grid: Grid, segment: Segment, distance: Length, cell: Int, centre: Point) {
  require 0 <= cell < grid.columns * grid.rows, grid.has_centre(cell, centre)
  claim every at: Fraction {
    if segment.is_within(at, distance, centre) { grid.is_near(segment, at, distance, cell) }
  } by {
    band_is_nearer(grid, segment.x(), at, cell % grid.columns, centre.x)
    band_is_nearer(grid, segment.y(), at, cell / grid.columns, centre.y)
  }
}

spec fn Grid.is_near_band(self, travel: Travel, at: Fraction, distance: Int, band: Int) -> Bool {
  travel.lies_between(at, band * @cell_size - distance, (band + 1) * @cell_size + distance)
}

// Returns every cell that has any part within `distance` of the segment, along with some that are a
// little farther off, in the grid's order.
pub fn Grid.cells_around(self, segment: Segment, distance: Length) -> List<Int> {
  claim every cell in result { 0 <= cell < @columns * @rows }
  claim every at: Fraction, cell: Int {
    if @is_near(segment, at, distance, cell) { result.has(cell) }
  } by {
    near_both_bands(self, segment, at, distance, cell)
  }

  (south, north) = @bands(segment.y(), Stretch { first: 0, last: steps }, distance)
  var cells = List<Int>()
  for row in max(south, 0)..min(north + 1, @rows) {
    invariant every cell in cells { 0 <= cell < @columns * @rows }
    invariant every at: Fraction, cell: Int {
      if 0 <= cell
          and cell / @columns < row
          and @is_near_band(segment.x(), at, distance, cell % @columns)
          and @is_near_band(segment.y(), at, distance, cell / @columns) {
        cells.has(cell)
      }
    }

    cells.append(@row_around(segment, distance, row))
  }

  cells
}

fn Grid.row_around(self, segment: Segment, distance: Length, row: Int) -> List<Int> {
  require 0 <= row < @rows
  claim every cell in result { 0 <= cell < @columns * @rows }
  claim every at: Fraction, column: Int {
    if 0 <= column < @columns
        and @is_near_band(segment.x(), at, distance, column)
        and @is_near_band(segment.y(), at, distance, row) {
      result.has(row * @columns + column)
    }
  }

  (low, high) = (row * @cell_size - distance, (row + 1) * @cell_size + distance)
  nearby = segment.y().stretch_between(low, high) else return []
  (west, east) = @bands(segment.x(), nearby, distance)
  var cells = List<Int>()
  for column in max(west, 0)..min(east + 1, @columns) {
    invariant every done in max(west, 0)..column { cells.has(row * @columns + done) }

    cells.push(@cell(column, row))
  }

  cells
}

// Returns the cells that have any part within `distance` of the segment.
pub fn Grid.cells_within(self, segment: Segment, distance: Length) -> List<Int> {
  claim every at: Fraction, cell: Int {
    if @is_near(segment, at, distance, cell) { result.has(cell) }
  }

  claim every cell in result { @is_almost_near(segment, distance, cell) }

  around = @cells_around(segment, distance)
  var cells = List<Int>()
  for count, cell in around {
    invariant every done in around[..count] {
      every at: Fraction {
        if @is_near(segment, at, distance, done) { cells.has(done) }
      }
    }

    if @is_beside(segment, distance, cell) { cells.push(cell) }
  }

  cells
}

// What's within `distance` of a cell is a wide box, a tall box and a circle at each corner.
fn Grid.is_beside(self, segment: Segment, distance: Length, cell: Int) -> Bool {
  proved require 0 <= cell < @columns * @rows
  claim every at: Fraction {
    if @is_near(segment, at, distance, cell) { result }
  } by {
    near_both_bands(self, segment, at, distance, cell)
  }

  claim if result { @is_almost_near(segment, distance, cell) }

  (west, south) = (cell % @columns * @cell_size, cell / @columns * @cell_size)
  (east, north) = (west + @cell_size, south + @cell_size)
  proof only_what_is_near(self, segment, distance, cell)
  segment.meets_box(west - distance, east + distance, south, north)
    or segment.meets_box(west, east, south - distance, north + distance)
    or segment.passes_within(distance, Point { x: west, y: south })
    or segment.passes_within(distance, Point { x: east, y: south })
    or segment.passes_within(distance, Point { x: west, y: north })
    or segment.passes_within(distance, Point { x: east, y: north })
}

// Visits a cell and those that share an edge or a corner with it.
pub fn Grid.each_cell_touching(self, cell: Int, visit: fn(Int)) {
  (column, row) = (cell % @columns, cell / @columns)
  for y in max(row - 1, 0)..min(row + 2, @rows) {
    for x in max(column - 1, 0)..min(column + 2, @columns) { visit(@cell(x, y)) }
  }
}
