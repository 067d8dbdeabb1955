// The ground, and the protected streams that run across it.
import ./geometry { Point, Segment }
import ./grid { Grid }
import ./units { Coordinate, Length }

// The protected strip reaches `buffer` to each side of the path.
pub data Stream { name: Text, path: List<Point>, buffer: Length }

pub type Terrain {
  pub readonly grid: Grid,
  pub readonly elevation: List<Coordinate?>,
  pub readonly streams: List<Stream>,
  // For each cell, the first stream whose strip touches it. The whole cell is then protected.
  pub readonly stream_at: List<Size?>,
}

pub fn Terrain.new(
  grid: Grid,
  take elevation: List<Coordinate?>,
  take streams: List<Stream>,
) -> Terrain {
  require elevation.size == grid.cell_count()

  var stream_at: List<Size?> = List.filled(grid.cell_count(), none)
  for index, stream in reverse streams {
    for bend in 1..stream.path.size {
      segment = Segment { start: stream.path[bend - 1], end: stream.path[bend] }
      for cell in grid.cells_within(segment, stream.buffer) { stream_at[cell] = index }
    }
  }

  Terrain { grid, elevation, streams, stream_at }
}

// Whether the point stands on a cell whose elevation is `ground`.
pub spec fn Terrain.has_ground(self, point: Point, ground: Int) -> Bool {
  any cell, listed in @elevation {
    @grid.holds(cell, point) and listed is some(z) and z == ground
  }
}

// Returns none if the point is off the grid, or on a cell with no elevation.
pub fn Terrain.ground_at(self, point: Point) -> Coordinate? {
  claim if result is some(ground) { @has_ground(point, ground) }

  @elevation[try @grid.cell_at(point)]
}

pub fn Terrain.is_protected(self, cell: Int) -> Bool { @stream_at[cell] is not none }

pub fn Terrain.touches_stream(self, path: Segment) -> Bool {
  @grid.crossings(path).any(crossing => @is_protected(crossing.cell))
}
