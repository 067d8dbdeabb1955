// A slow, plain model of a cable, which the tests compare the program with. It works out its own
// geometry, so that it doesn't share the program's mistakes. The block mustn't have holes.
import ./blocks { add_anchor, add_tower, point }
import ./cable { Cable }
import ./geometry { Segment }
import ./grid { Grid }
import ./job { Holder, Job }
import ./terrain { Terrain }

pub fn cell_under(job: Job, holder: Holder) -> Int {
  Grid { columns, rows, cell_size } = job.terrain.grid
  min(holder.at.y / cell_size, rows - 1) * columns + min(holder.at.x / cell_size, columns - 1)
}

pub fn ground(job: Job, cell: Int) -> Int {
  job.terrain.elevation[cell] else panic("the model's block has no holes")
}

fn top(job: Job, holder: Holder) -> F64 {
  F64(holder.height + ground(job, cell_under(job, holder)))
}

// Returns each easting or northing at which cells meet.
fn borders(grid: Grid) -> List<Int> {
  List.filled_by(max(grid.columns, grid.rows) + 1, band => band * grid.cell_size)
}

// Returns how far along a line a tree is, as a fraction of it, and how far to its side.
pub fn foot(job: Job, tower: Size, anchor: Size, tree: Size) -> (F64, F64) {
  (head, tail) = (job.towers[tower].at, job.anchors[anchor].holder.at)
  at = job.supports.trees[tree].holder.at
  (east, north) = (F64(tail.x - head.x), F64(tail.y - head.y))
  (x, y) = (F64(at.x - head.x), F64(at.y - head.y))
  squared = east * east + north * north
  ((x * east + y * north) / squared, (x * north - y * east).abs() / squared.sqrt())
}

// Returns where the cable is held, as a fraction of the line and a height, from tower to anchor.
pub fn holds(job: Job, tower: Size, anchor: Size, trees: [Size]) -> List<(F64, F64)> {
  var found: List<(F64, F64)> = [(0.0, top(job, job.towers[tower]))]
  for tree in trees {
    found.push((foot(job, tower, anchor, tree).0, top(job, job.supports.trees[tree].holder)))
  }

  found.push((1.0, top(job, job.anchors[anchor].holder)))
  found
}

// Returns each jack's break, in percent.
pub fn breaks(job: Job, tower: Size, anchor: Size, trees: [Size]) -> List<F64> {
  length = F64(job.towers[tower].at.squared_distance(job.anchors[anchor].holder.at)).sqrt()
  held = holds(job, tower, anchor, trees)
  slopes = List.filled_by(trees.size + 1, at => {
    100.0 * (held[at + 1].1 - held[at].1) / ((held[at + 1].0 - held[at].0) * length)
  })

  List.filled_by(trees.size, at => slopes[at] - slopes[at + 1])
}

// Returns the height to keep over each cell. It goes by each stream's path, and not by the stream
// that the program chose for the cell.
pub fn needed_heights(job: Job) -> List<Int> {
  var needed: List<Int> = List.filled(job.terrain.elevation.size, job.rig.clearance)
  for stream in job.terrain.streams {
    for bend in 1..stream.path.size {
      leg = Segment { start: stream.path[bend - 1], end: stream.path[bend] }
      for cell in job.terrain.grid.cells_within(leg, stream.buffer) {
        needed[cell] = max(needed[cell], stream.clearance)
      }
    }
  }

  needed
}

// Walks along the cable in floats, and returns the least clearance to spare and the cable to spare.
pub fn walk(job: Job, tower: Size, anchor: Size, trees: [Size] = []) -> (F64, F64) {
  (head, tail) = (job.towers[tower], job.anchors[anchor].holder)
  (east, north) = (F64(tail.at.x - head.at.x), F64(tail.at.y - head.at.y))
  held = holds(job, tower, anchor, trees)
  needed = needed_heights(job)
  grid = job.terrain.grid

  // The walk also stops at each jack, and at each border between cells.
  var stops = List.filled_by(201, stop => F64(stop) / 200.0) + held.map(hold => hold.0)
  for border in borders(grid) {
    stops.extend([F64(border - head.at.x) / east, F64(border - head.at.y) / north])
  }

  var margin = F64.infinity(), spare = F64(job.rig.cable - job.rig.rigging), previous = held[0]
  for t in stops.filter(t => 0.0 <= t <= 1.0).sorted_by(t => t) {
    span = held[1..].count(hold => hold.0 < t)
    ((from, start), (to, end)) = (held[span], held[span + 1])
    sag = east.hypot(north) * (to - from) * F64(job.rig.sag) / 100.0
    part = (t - from) / (to - from)
    height = start * (1.0 - part) + end * part - 4.0 * sag * part * (1.0 - part)
    spare -= (east.hypot(north) * (t - previous.0)).hypot(height - previous.1)
    previous = (t, height)
    x = (F64(head.at.x) + east * t) / F64(grid.cell_size)
    y = (F64(head.at.y) + north * t) / F64(grid.cell_size)
    for cell in 0..grid.columns * grid.rows {
      (column, row) = (F64(cell % grid.columns), F64(cell / grid.columns))
      if max((x - column - 0.5).abs(), (y - row - 0.5).abs()) > 0.5 + 1e-9 { continue }
      margin = min(margin, height - F64(needed[cell] + ground(job, cell)))
    }
  }

  (margin, spare)
}

// Returns a single span's least height over each cell, rounded down. That's at an end, at a border
// or at the bottom of the curve, so this tries those places, as exact fractions.
pub fn least_heights(grid: Grid, track: Segment, cable: Cable) -> Map<Int, Int> {
  (east, north) = (track.end.x - track.start.x, track.end.y - track.start.y)
  var stops: List<(Int, Int)> = [(0, 1), (1, 1), (4 * cable.sag - cable.rise(), 8 * cable.sag)]
  for border in borders(grid) {
    stops.extend([(border - track.start.x, east), (border - track.start.y, north)])
  }

  var least = Map<Int, Int>()
  for stop in stops {
    (part, whole) = (stop.0 * stop.1.sign(), stop.1.abs())
    if whole == 0 or part < 0 or part > whole { continue }
    (x, y) = (track.start.x * whole + east * part, track.start.y * whole + north * part)
    chord = cable.start * (whole - part) + cable.end * part
    height = (chord * whole - 4 * cable.sag * part * (whole - part)).floor_div(whole * whole)
    side = grid.cell_size * whole
    for cell in 0..grid.columns * grid.rows {
      (column, row) = (cell % grid.columns, cell / grid.columns)
      if 0 <= x - column * side <= side and 0 <= y - row * side <= side {
        least[cell] = min(height, least.get(cell) else height)
      }
    }
  }

  least
}

test "the model goes by the block's own columns and cell size" {
  var job = blocks.block(30, 2, (column, row) => if (column, row) == (25, 1) { 25 } else { 0 })
  grid = Grid { ..job.terrain.grid, cell_size: 7000 }
  job.terrain = Terrain.new(grid, job.terrain.elevation, [])
  add_tower(edit job, point(0, 10), 20)
  add_anchor(edit job, point(200, 10), 40)

  // The cable is 37.5 m up where it meets the knoll, at E 175.
  expect (walk(job, 0, 0).0 - 10_500.0).abs() < 1e-6
  track = Segment { start: point(0, 10), end: point(200, 10) }
  taut = Cable { start: 20_000, end: 40_000, span: 200_000, sag: 0 }
  expect least_heights(grid, track, taut).get(55) == 37_500
}
