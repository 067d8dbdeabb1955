// Reads the job's JSON, and places what it lists on the grids.
import json { Json }
import unicode
import ./geometry { Point }
import ./input { Origin, invalid, map_coordinate }
import ./job { AnchorOrTree, Holder, IntermediateSupports, Job, Rig }
import ./raster { Raster }
import ./terrain { Stream, Terrain }
import ./units { CellVolume, Coordinate, Elevation, Metres, Percent }

type Measure = Metres where 0 <= it <= 100_000
type Name = Text where is_name(it), "can't be blank or have control characters"
type Vertices = List<(F64, F64)> where it.size >= 2, "needs at least two points"

fn is_name(text: Str) -> Bool {
  not as_seen(text).is_empty() and not text.chars.any(char => char.is_unsafe_to_print())
}

// Leaves out what a reader can't see: hidden characters, the kind and number of spaces, and whether
// a macron is a character of its own.
fn as_seen(name: Str) -> Text {
  visible = unicode.split_where(name, unicode.is_default_ignorable).join("")
  unicode.nfc(unicode.words(visible).join(" "))
}

// Each field bears on safety, so the only defaults are that there are no trees to rest a line on,
// and that a stream has the rig's stream clearance.
data JobFile is Json {
  block: Name,
  rig: RigEntry,
  towers: List<TowerEntry>,
  anchors: List<AnchorOrTreeEntry>,
  streams: List<StreamEntry>,
  supports: SupportsEntry = SupportsEntry { max_offset: 0, max_break_percent: 0, trees: [] },
}

data RigEntry {
  tower_height: Measure,
  cable: Measure,
  rigging: Measure,
  sag_percent: Percent,
  clearance: Measure,
  stream_clearance: Measure,
  lateral_reach: Measure,
} where clearance <= stream_clearance, "stream_clearance can't be less than clearance"

data TowerEntry { name: Name, x: F64, y: F64 }
data AnchorOrTreeEntry { name: Name, x: F64, y: F64, height: Measure, approved: Bool }
data StreamEntry { name: Name, buffer: Measure, path: Vertices, clearance: Measure? }

data SupportsEntry {
  max_offset: Measure,
  max_break_percent: Percent,
  trees: List<AnchorOrTreeEntry>,
}

spec fn is_at(origin: Origin, position: (F64, F64), point: Point) -> Bool {
  opaque
  map_coordinate(position.0) is some(easting)
    and easting == origin.easting + point.x
    and map_coordinate(position.1) is some(northing)
    and northing == origin.northing + point.y
}

// The rig, and every tower, anchor, tree, stream and bend in the file, is in the job with its own
// figures.
spec fn JobFile.is_kept_in(self, job: Job) -> Bool {
  @rig.is_kept_in(job.rig)
    and @supports.is_kept_in(job.origin, job.supports)
    and job.towers.size == @towers.size
    and job.anchors.size == @anchors.size
    and job.terrain.streams.size == @streams.size
    and (every index, entry in @towers {
      tower = job.towers[index]
      tower.name == entry.name
        and is_at(job.origin, (entry.x, entry.y), tower.at)
        and tower.height == @rig.tower_height.units
    })
    and (every index, entry in @anchors { entry.is_kept_in(job.origin, job.anchors[index]) })
    and every index, entry in @streams {
      entry.is_kept_in(job.origin, @rig, job.terrain.streams[index])
    }
}

spec fn RigEntry.is_kept_in(self, rig: Rig) -> Bool {
  rig.cable == @cable.units
    and rig.rigging == @rigging.units
    and rig.sag == @sag_percent
    and rig.clearance == @clearance.units
    and rig.stream_clearance == @stream_clearance.units
    and rig.lateral_reach == @lateral_reach.units
}

spec fn SupportsEntry.is_kept_in(self, origin: Origin, supports: IntermediateSupports) -> Bool {
  supports.max_offset == @max_offset.units
    and supports.max_break == @max_break_percent
    and supports.trees.size == @trees.size
    and every index, entry in @trees { entry.is_kept_in(origin, supports.trees[index]) }
}

spec fn AnchorOrTreeEntry.is_kept_in(self, origin: Origin, listed: AnchorOrTree) -> Bool {
  listed.holder.name == @name
    and is_at(origin, (@x, @y), listed.holder.at)
    and listed.holder.height == @height.units
    and listed.is_approved == @approved
}

spec fn StreamEntry.is_kept_in(self, origin: Origin, rig: RigEntry, stream: Stream) -> Bool {
  stream.name == @name
    and stream.buffer == @buffer.units
    and stream.clearance == (@clearance else rig.stream_clearance).units
    and stream.has_own_clearance == (@clearance is not none)
    and stream.path.size == @path.size
    and every bend, position in @path { is_at(origin, position, stream.path[bend]) }
}

pub fn read(source: Str, take elevation: Raster<Elevation>, timber: Raster<CellVolume>) -> Job {
  require elevation.is_aligned_with(timber)
  claim if succeeds {
    result.terrain.grid == old elevation.grid
      and result.origin == old elevation.origin
      and result.terrain.elevation == old elevation.values
      and result.timber.size == timber.values.size
      and every cell, volume in timber.values { result.timber[cell] == (volume else 0) }
  }

  claim if succeeds {
    if json.decode_strict<JobFile>(source) returns file { file.is_kept_in(result) }
  }

  // No stream is listed that protects nothing.
  claim if succeeds {
    every stream in result.terrain.streams {
      any cell: Int { stream.may_protect(result.terrain.grid, cell) }
    }
  }

  file = json.decode_strict<JobFile>(source) catch e { fail invalid("{e}") }
  check_unique("towers", file.towers.map(tower => tower.name))
  check_unique("anchors", file.anchors.map(anchor => anchor.name))
  check_unique("trees", file.supports.trees.map(tree => tree.name))
  check_unique("anchors or trees", (file.anchors + file.supports.trees).map(entry => entry.name))

  origin = elevation.origin
  towers = file.towers.map(tower => {
    place(elevation, "tower", tower.name, (tower.x, tower.y), file.rig.tower_height)
  })

  anchors = file.anchors.map(anchor => anchor.placed(elevation, "anchor"))
  supports = file.supports.placed(elevation)
  streams = file.streams.map(stream => stream.placed(origin, file.rig))
  if streams.first_where(stream => not stream.reaches(elevation.grid)) is some(stray) {
    fail invalid("stream {stray.name} is outside the grid, and so is its buffer")
  }

  Job {
    block: file.block,
    origin,
    terrain: Terrain.new(elevation.grid, elevation.values, streams),
    timber: timber.values.map(volume => volume else 0),  // A GIS leaves no data outside the stand.
    rig: file.rig.in_millimetres(),
    towers,
    anchors,
    supports,
  }
}

// The crew goes by names, so an approved anchor mustn't share one with another. Capitals can't be
// heard over the radio.
fn check_unique(kind: Str, names: [Text]) {
  var seen = Set<Text>()
  for name in names.map(typed => as_seen(typed)) {
    if not seen.add(unicode.name_key(name)) { fail invalid("two {kind} are named {name}") }
  }
}

fn grid_point(origin: Origin, position: (F64, F64)) -> Point? {
  claim if result is some(point) { is_at(origin, position, point) }

  easting = try map_coordinate(position.0)
  northing = try map_coordinate(position.1)
  Point {
    x: try Coordinate.of(easting - origin.easting),
    y: try Coordinate.of(northing - origin.northing),
  }
}

fn place(
  elevation: Raster<Elevation>,
  kind: Str,
  name: Str,
  position: (F64, F64),
  height: Measure,
) -> Holder {
  claim if succeeds {
    result.name == name
      and is_at(elevation.origin, position, result.at)
      and result.height == height.units
  }

  at = grid_point(elevation.origin, position) else fail invalid("{kind} {name} is outside the grid")
  cell = elevation.grid.cell_at(at) else fail invalid("{kind} {name} is outside the grid")
  if elevation.values[cell] is none { fail invalid("{kind} {name} is on a cell with no elevation") }
  Holder { name, at, height: height.units }
}

fn AnchorOrTreeEntry.placed(self, elevation: Raster<Elevation>, kind: Str) -> AnchorOrTree {
  claim if succeeds { @is_kept_in(elevation.origin, result) }

  AnchorOrTree { holder: place(elevation, kind, @name, (@x, @y), @height), is_approved: @approved }
}

fn SupportsEntry.placed(self, elevation: Raster<Elevation>) -> IntermediateSupports {
  claim if succeeds { @is_kept_in(elevation.origin, result) }

  trees = @trees.map(tree => tree.placed(elevation, "tree"))
  IntermediateSupports { max_offset: @max_offset.units, max_break: @max_break_percent, trees }
}

fn StreamEntry.placed(self, origin: Origin, rig: RigEntry) -> Stream {
  claim if succeeds { @is_kept_in(origin, rig, result) }

  path = @path.map(position => {
    grid_point(origin, position)
      else fail invalid("stream {@name} has a point over 100 km from the grid's corner")
  })

  clearance = @clearance else rig.stream_clearance
  if clearance < rig.clearance {
    fail invalid("stream {@name} can't have a clearance that's less than rig.clearance")
  }

  Stream {
    name: @name,
    path,
    buffer: @buffer.units,
    clearance: clearance.units,
    has_own_clearance: @clearance is not none,
  }
}

fn RigEntry.in_millimetres(self) -> Rig {
  Rig {
    cable: @cable.units,
    rigging: @rigging.units,
    sag: @sag_percent,
    clearance: @clearance.units,
    stream_clearance: @stream_clearance.units,
    lateral_reach: @lateral_reach.units,
  }
}
