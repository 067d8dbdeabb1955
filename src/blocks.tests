// Small forest blocks for the tests. Their cells are 10 m across, and arguments are in metres.
import random
import ./geometry { Point }
import ./grid { Grid }
import ./input { Origin }
import ./job { AnchorOrTree, Holder, Job, Rig }
import ./terrain { Stream, Terrain }
import ./units { cubic_metre, metre }

pub fn point(x: Int, y: Int) -> Point { Point { x: x * metre, y: y * metre } }

// Each cell has 1 m³ of timber.
pub fn block(columns: Int, rows: Int, height: fn(Int, Int) -> Int?) -> Job {
  grid = Grid { columns, rows, cell_size: 10 * metre }
  var elevation = List<units.Elevation?>()
  for cell in 0..grid.cell_count() {
    elevation.push(if height(cell % columns, cell / columns) is some(z) { z * metre } else { none })
  }

  Job {
    block: "Test",
    origin: Origin { easting: 0, northing: 0 },
    terrain: Terrain.new(grid, elevation, []),
    timber: List.filled(grid.cell_count(), cubic_metre),
    rig: Rig {
      cable: 500 * metre,
      rigging: 0,
      sag: 0,
      clearance: 2 * metre,
      stream_clearance: 8 * metre,
      lateral_reach: 10 * metre,
    },
    towers: [],
    anchors: [],
  }
}

pub fn level(columns: Int, rows: Int) -> Job { block(columns, rows, (_, _) => 0) }

fn holder(name: Str, at: Point, height: Int) -> Holder {
  Holder { name, at, height: height * metre }
}

pub fn add_tower(edit job: Job, at: Point, height: Int = 20) {
  job.towers.push(holder("T{job.towers.size}", at, height))
}

pub fn add_anchor(edit job: Job, at: Point, height: Int = 20, is_approved: Bool = true) {
  name = "A{job.anchors.size}"
  job.anchors.push(AnchorOrTree { holder: holder(name, at, height), is_approved })
}

pub fn add_tree(edit job: Job, at: Point, height: Int, is_approved: Bool = true) {
  name = "Tree{job.supports.trees.size}"
  job.supports.trees.push(AnchorOrTree { holder: holder(name, at, height), is_approved })
}

pub fn add_stream(edit job: Job, path: [Point], buffer: Int = 0, clearance: Int? = none) {
  stream = Stream {
    name: "S{job.terrain.streams.size}",
    path,
    buffer: buffer * metre,
    clearance: if clearance is some(own) { own * metre } else { job.rig.stream_clearance },
    has_own_clearance: clearance is not none,
  }

  job.terrain = Terrain.new(job.terrain.grid, job.terrain.elevation, job.terrain.streams + [stream])
}

// A strip of 20 cells, with an anchor at each end.
pub fn strip(towers: [Int]) -> Job {
  var job = level(20, 1)
  job.rig.cable = 110_000
  for x in towers { add_tower(edit job, point(x, 5)) }
  for x in [5, 195] { add_anchor(edit job, point(x, 5)) }
  job
}

// Half of these points are at cells' centres, edges and corners, where ties are likely.
fn random_point(edit rng: random.Rng) -> Point {
  if rng.chance(0.5) { return point(5 * rng.between(0, 20), 5 * rng.between(0, 16)) }
  Point { x: rng.between(0, 100 * metre), y: rng.between(0, 80 * metre) }
}

// A stream's own clearance, if it has one, is anywhere from the ground's to well above the rig's.
fn random_clearance(edit rng: random.Rng) -> Int? {
  if rng.chance(0.5) { rng.between(2, 14) } else { none }
}

// A rough hillside, on which some lines are safe and others are refused.
pub fn random_block(seed: u32) -> Job {
  var rng = random.new(seed)
  var job = block(10, 8, (column, _) => 4 * column - 10 + rng.below(5))
  job.rig.cable = rng.between(60, 150) * metre
  job.rig.rigging = rng.below(20) * metre
  job.rig.sag = units.Hundredths.units(rng.below(5) * 250)
  job.rig.lateral_reach = rng.below(6) * 5 * metre
  for edit volume in job.timber { volume = rng.below(4) * cubic_metre }
  for _ in 0..rng.below(6) { add_tower(edit job, random_point(edit rng)) }
  for _ in 0..rng.below(12) {
    add_anchor(edit job, random_point(edit rng), rng.between(1, 18), rng.chance(0.8))
  }

  for _ in 0..rng.below(3) {
    path = [random_point(edit rng), random_point(edit rng)]
    add_stream(edit job, path, rng.below(4), random_clearance(edit rng))
  }

  job
}

// A rounded face with towers above and anchors below, where many lines need jacks.
pub fn rounded_block(seed: u32) -> Job {
  var rng = random.new(seed)
  var job = block(10, 8, (column, _) => 40 - column * column / 5 + rng.below(2))
  job.rig.cable = rng.between(90, 130) * metre
  job.rig.sag = units.Hundredths.units(rng.between(100, 1500))
  job.rig.lateral_reach = rng.between(1, 4) * 5 * metre
  job.supports.max_offset = rng.between(10, 40) * metre
  job.supports.max_break = units.Hundredths.units(rng.between(1000, 6000))
  for edit volume in job.timber {
    volume = if rng.chance(0.2) { cubic_metre } else { 0 }
  }

  for _ in 0..rng.between(1, 3) {
    add_tower(edit job, Point { ..random_point(edit rng), x: rng.below(3) * 5 * metre }, 12)
  }

  for _ in 0..rng.between(3, 7) {
    at = Point { ..random_point(edit rng), x: rng.between(16, 20) * 5 * metre }
    add_anchor(edit job, at, rng.between(5, 12))
  }

  for _ in 0..rng.between(4, 10) {
    add_tree(edit job, random_point(edit rng), rng.between(6, 12), rng.chance(0.8))
  }

  while rng.chance(0.3) {
    path = [random_point(edit rng), random_point(edit rng)]
    add_stream(edit job, path, clearance: random_clearance(edit rng))
  }

  job
}

// Level ground with many short lines, which compete for the same timber.
pub fn crowded_block(seed: u32) -> Job {
  var rng = random.new(seed)
  var job = level(10, 8)
  job.rig.cable = rng.between(30, 60) * metre
  job.rig.lateral_reach = rng.between(4, 8) * metre
  for edit volume in job.timber { volume = rng.below(4) * cubic_metre }
  for _ in 0..rng.between(4, 10) { add_tower(edit job, random_point(edit rng)) }
  for _ in 0..rng.between(6, 14) { add_anchor(edit job, random_point(edit rng)) }
  job
}
