// All that the planner supplies, once it has been read and checked.
import ./geometry { Point }
import ./input { Origin }
import ./terrain { Terrain }
import ./units { CellVolume, Length, Percent }

// The machine's limits and the engineer's allowances.
pub data Rig {
  cable: Length,
  rigging: Length,  // The cable that isn't in the span: up the tower, on the drum and tied off.
  sag: Percent,
  clearance: Length,
  stream_clearance: Length,  // For each stream that has none of its own.
  lateral_reach: Length,     // How far a log can be pulled sideways to the line.
} where clearance <= stream_clearance

// A tower, an anchor or a tree, which holds the cable `height` above the ground.
pub data Holder { name: Text, at: Point, height: Length }

pub fn Holder.top(self, terrain: Terrain) -> Int {
  ground = terrain.ground_at(@at) else panic("a job's holders stand on known ground")
  ground + @height
}

pub fn Holder.is_in_strip(self, terrain: Terrain) -> Bool {
  claim result == any cell: Int { terrain.grid.holds(cell, @at) and terrain.is_in_strip(cell) }

  terrain.is_protected(terrain.grid.cell_at(@at) else panic("a job's holders stand on the grid"))
}

// Unlike a tower, one of these is only used if it's approved.
pub data AnchorOrTree { holder: Holder, is_approved: Bool }

// The trees from which a jack may be hung, to carry a line between its ends.
pub data IntermediateSupports {
  max_offset: Length = 0,  // How far a tree may be from the line.
  max_break: Percent = 0,  // How much the slope may drop at a jack.
  trees: List<AnchorOrTree> = [],
}

pub data Job {
  block: Text,
  origin: Origin,
  terrain: Terrain,
  timber: List<CellVolume>,
  rig: Rig,
  towers: List<Holder>,
  anchors: List<AnchorOrTree>,
  supports: IntermediateSupports = IntermediateSupports {},
} where terrain.streams.all(stream => rig.clearance <= stream.clearance)

// Returns the height that the cable has to keep above a cell.
pub fn Job.clearance_over(self, cell: Int) -> Length {
  stream = @terrain.stream_at[cell] else return @rig.clearance
  @terrain.streams[stream].clearance
}
