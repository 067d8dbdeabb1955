// The ground, and the protected streams that run across it.
import ./geometry { Fraction, Point, Segment }
import ./grid { Grid }
import ./units { Elevation, Length }

pub data Stream {
  name: Text,
  path: List<Point>,
  buffer: Length,           // How far the protected strip reaches to each side of the path.
  clearance: Length,        // The cable's least height over the strip.
  has_own_clearance: Bool,  // If it doesn't, `clearance` is the rig's.
}

// Whether any part of the cell is within the buffer of the stream's leg that ends at this bend.
pub spec fn Stream.leg_protects(self, bend: Int, grid: Grid, cell: Int) -> Bool {
  1 <= bend < @path.size and any at: Fraction {
    grid.is_near(Segment { start: @path[bend - 1], end: @path[bend] }, at, @buffer, cell)
  }
}

pub spec fn Stream.protects(self, grid: Grid, cell: Int) -> Bool {
  any bend in 1..@path.size { @leg_protects(bend, grid, cell) }
}

// The same, or out by no more than rounding.
pub spec fn Stream.may_protect(self, grid: Grid, cell: Int) -> Bool {
  any bend in 1..@path.size {
    grid.is_almost_near(Segment { start: @path[bend - 1], end: @path[bend] }, @buffer, cell)
  }
}

// Whether the strip has a cell. `stream_at` can't tell, as stricter streams may have them all.
pub fn Stream.reaches(self, grid: Grid) -> Bool {
  claim if result {
    any cell: Int { @may_protect(grid, cell) }
  } else {
    every cell: Int { not @protects(grid, cell) }
  }

  for bend in 1..@path.size {
    leg = Segment { start: @path[bend - 1], end: @path[bend] }
    if not grid.cells_within(leg, @buffer).is_empty() { return true }
  }

  false
}

// Whether the cell is marked with a stream whose clearance is at least `height`.
spec fn demands(streams: [Stream], stream_at: [Size?], cell: Int, height: Int) -> Bool {
  some(some(index)) = stream_at.get(cell) else return false
  index < streams.size and streams[index].clearance >= height
}

pub type Terrain {
  pub readonly grid: Grid,
  pub readonly elevation: List<Elevation?>,
  pub readonly streams: List<Stream>,
  // For each cell, a stream whose strip touches it. The whole cell is then protected. Of several,
  // it's the first with the highest clearance.
  pub readonly stream_at: List<Size?>,
}
  claim every stream in @streams {
    every cell: Int {
      if stream.protects(@grid, cell) { demands(@streams, @stream_at, cell, stream.clearance) }
    }
  }

  claim every cell, found in @stream_at {
    if found is some(index) {
      index < @streams.size and @streams[index].may_protect(@grid, cell)
    }
  }

pub fn Terrain.new(
  grid: Grid,
  take elevation: List<Elevation?>,
  take streams: List<Stream>,
) -> Terrain {
  require elevation.size == grid.cell_count()
  claim result.grid == grid and result.elevation == old elevation and result.streams == old streams

  var stream_at: List<Size?> = List.filled(grid.cell_count(), none)
  for index in reverse 0..streams.size { mark(streams, index, grid, edit stream_at) }

  Terrain { grid, elevation, streams, stream_at }
}

// Gives one stream the cells of its strip, apart from those that a stricter stream has.
fn mark(streams: [Stream], index: Size, grid: Grid, edit stream_at: [Size?]) {
  claim every cell: Int {
    if streams[index].protects(grid, cell) {
      demands(streams, stream_at, cell, streams[index].clearance)
    }
  }

  claim every cell: Int, height: Int {
    if demands(streams, old stream_at, cell, height) { demands(streams, stream_at, cell, height) }
  }

  claim every cell, found in stream_at {
    found == (old stream_at)[cell] or (found == index and streams[index].may_protect(grid, cell))
  }

  stream = streams[index]
  for bend in 1..stream.path.size {
    invariant every cell: Int {
      if (any done in 1..bend { stream.leg_protects(done, grid, cell) }) {
        demands(streams, stream_at, cell, stream.clearance)
      }
    }

    segment = Segment { start: stream.path[bend - 1], end: stream.path[bend] }
    cells = grid.cells_within(segment, stream.buffer)
    spec before = stream_at
    for count, cell in cells {
      invariant every done in cells[..count] { demands(streams, stream_at, done, stream.clearance) }
      invariant every other: Int, height: Int {
        if demands(streams, before, other, height) { demands(streams, stream_at, other, height) }
      }

      if stream_at[cell] is some(held) and streams[held].clearance > stream.clearance { continue }
      stream_at[cell] = index
    }
  }
}

// Whether the point stands on a cell whose elevation is `ground`.
pub spec fn Terrain.has_ground(self, point: Point, ground: Int) -> Bool {
  any cell, listed in @elevation {
    @grid.holds(cell, point) and listed is some(z) and z == ground
  }
}

// Returns none if the point is off the grid, or on a cell with no elevation.
pub fn Terrain.ground_at(self, point: Point) -> Elevation? {
  claim if result is some(ground) { @has_ground(point, ground) }

  @elevation[try @grid.cell_at(point)]
}

// Returns the lowest and the highest ground, or none if no cell has an elevation.
pub fn Terrain.ground_range(self) -> (Elevation, Elevation)? {
  var range: (Elevation, Elevation)? = none
  for listed in @elevation {
    ground = listed else continue
    (low, high) = range else (ground, ground)
    range = (min(low, ground), max(high, ground))
  }

  range
}

pub fn Terrain.is_protected(self, cell: Int) -> Bool { @stream_at[cell] is not none }

// The program may protect more than the streams' buffers ask for, by rounding, but never less.
pub spec fn Terrain.is_in_strip(self, cell: Int) -> Bool {
  @stream_at.get(cell) is some(some(_)) or any stream in @streams { stream.protects(@grid, cell) }
}

// The same for one stream, which is a position in the list.
pub spec fn Terrain.is_in_strip_of(self, stream: Int, cell: Int) -> Bool {
  listed = @streams.get(stream) else return false
  (@stream_at.get(cell) is some(some(index)) and index == stream) or listed.protects(@grid, cell)
}

pub spec fn Terrain.avoids_strips(self, path: Segment) -> Bool {
  every step: Int, column: Int, row: Int {
    if @grid.is_over(path, step, column, row) { not @is_in_strip(row * @grid.columns + column) }
  }
}

// The path is over a strip, or misses one by no more than a step.
pub spec fn Terrain.grazes_strip(self, path: Segment) -> Bool {
  any step: Int, cell: Int {
    @grid.is_almost_over(path, step, cell) and @is_in_strip(cell)
  }
}

pub fn Terrain.touches_stream(self, path: Segment) -> Bool {
  claim if result { @grazes_strip(path) } else { @avoids_strips(path) }

  crossings = @grid.crossings(path)
  prove every found in crossings { @grid.is_almost_over(path, found.stretch.first, found.cell) }
  crossings.any(crossing => @is_protected(crossing.cell))
}
