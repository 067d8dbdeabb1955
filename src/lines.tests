import ./blocks { add_anchor, add_stream, add_tower, point }
import ./cable_model { breaks, cell_under, foot, holds, least_heights, needed_heights, walk }
import ./job { IntermediateSupports }

// A span of 100 m, with both ends 20 m up, and the given ground in the cell at its middle.
fn span_over(middle: Int?) -> Job {
  var job = blocks.block(11, 1, (column, _) => if column == 5 { middle } else { 0 })
  add_tower(edit job, point(5, 5))
  add_anchor(edit job, point(105, 5))
  job
}

fn verdict(job: Job, tower: Size = 0, anchor: Size = 0) -> Refusal? {
  _ = string(job, tower, anchor) catch refusal { return refusal }
  none
}

test "a sagging line has to clear a ridge, to the millimetre" {
  var job = span_over(13)
  job.rig.sag = 5
  expect verdict(job) is none

  // The cable is still 50 mm higher than this at both of the cell's edges.
  job.rig.clearance = 2001
  expect verdict(job) == :low_over_ground
}

test "a stream needs the greater clearance" {
  var job = span_over(12)
  job.rig.stream_clearance = each(8000, 8001)
  add_stream(edit job, [point(55, 0), point(55, 10)])
  expect verdict(job) == if job.rig.stream_clearance == 8000 { none } else { :low_over_stream }
}

// The cable is 7 m above the cell, and the rig's stream clearance is 8 m.
test "a line has to clear each of the streams that share a cell, in whatever order they're listed" {
  figures: List<Int?> = [none, 2, 7, 9]
  clearances = [each(figures), each(figures)]
  var job = span_over(13)
  add_stream(edit job, [point(52, 0), point(52, 10)], clearance: clearances[0])
  add_stream(edit job, [point(58, 0), point(58, 10)], clearance: clearances[1])
  is_too_low = clearances.has(none) or clearances.has(9)
  expect verdict(job) == if is_too_low { :low_over_stream } else { none }
}

test "a bluff counts even if the line only clips its corner" {
  var job = blocks.block(4, 4, (column, row) => if (column, row) == (1, 2) { 50 } else { 0 })
  add_tower(edit job, point(5, 5))
  add_anchor(edit job, geometry.Point { x: 35_000, y: 35_001 })
  add_anchor(edit job, geometry.Point { x: 35_000, y: 34_999 })
  expect verdict(job, anchor: 0) == :low_over_ground
  expect verdict(job, anchor: 1) is none
}

test "the clearance applies right up to the anchor" {
  var job = span_over(0)
  job.anchors[0].holder.height = 1999
  expect verdict(job) == :low_over_ground
}

test "the cable has to cover the sag and the rigging" {
  var job = span_over(0)
  job.rig.sag = 5
  job.rig.rigging = 30_000
  job.rig.cable = 130_665
  expect verdict(job) is none
  job.rig.cable -= 1
  expect verdict(job) == :too_long
}

expect verdict(span_over(none)) == :unknown_ground

test "a hole is named before low ground, and that before a stream, whichever the line meets first" {
  (hole, ridge, creek) = (each(1, 5, 9, 99), each(3, 7, 99), each(2, 8))
  var job = span_over(0)
  job.terrain = blocks.block(11, 1, (column, _) => {
    if column == hole {
      none
    } else if column == ridge {
      19
    } else if column == creek {
      13
    } else {
      0
    }
  }).terrain

  add_stream(edit job, [point(10 * creek + 5, 0), point(10 * creek + 5, 10)])
  expect verdict(job)
    == if hole < 99 {
      :unknown_ground
    } else if ridge < 99 {
      :low_over_ground
    } else {
      :low_over_stream
    }
}

test "a survey accounts for every anchor" {
  var job = span_over(0)
  add_anchor(edit job, point(105, 5), is_approved: false)
  add_anchor(edit job, point(5, 5))
  found = survey(job, 0)
  expect found.lines.map(line => line.anchor) == [0]
  expect found.refusals == [:unapproved, :no_span]
}

test "a site on a strip's border stands on the cell to its north or east" {
  var job = blocks.level(3, 3)
  add_stream(edit job, [point(15, 15), point(15, 15)])
  for (x, y) in [(10, 15), (15, 10), (20, 15), (15, 20)] { add_tower(edit job, point(x, y)) }

  // An anchor may stand in a strip.
  add_anchor(edit job, point(15, 15))
  expect List.filled_by(4, tower => verdict(job, tower))
    == [:tower_in_strip, :tower_in_strip, none, none]
}

test "each verdict agrees with a walk along the cable" (seed: u32) {
  job = blocks.random_block(seed)
  for tower in 0..job.towers.size {
    for anchor in 0..job.anchors.size {
      (margin, spare) = walk(job, tower, anchor)
      is_wet = job.terrain.is_protected(cell_under(job, job.towers[tower]))
      expect (verdict(job, tower, anchor) == :tower_in_strip) == is_wet
      match verdict(job, tower, anchor) {
        none => expect margin > -0.001 and spare > -0.001 and job.anchors[anchor].is_approved
        some(:tower_in_strip) => {}
        some(:unapproved) => expect not job.anchors[anchor].is_approved
        some(:no_span) => expect job.towers[tower].at == job.anchors[anchor].holder.at
        // The program overestimates a cable's length slightly, and rounds heights to be safe.
        some(:too_long) => expect spare < F64(job.rig.cable) / 100.0
        some(:low_over_ground) | some(:low_over_stream) => expect margin < 2.0
        some(:unknown_ground) => panic("a random block has no holes")
      }
    }
  }
}

test "a single span needs exactly its clearance, and its profile has its exact heights" (
  seed: u32,
) {
  block = blocks.random_block(seed)
  needed = needed_heights(block)
  for tower in 0..block.towers.size {
    for line in survey(block, tower).lines {
      least = least_heights(block.terrain.grid, line.track, line.spans[0].cable)
      expect line.profile(block).map(gap => gap.cable).sorted() == least.values().sorted()

      // Lowering both ends alike leaves the curve's shape as it is.
      margins = least.map((cell, height) => height - needed[cell] - cable_model.ground(block, cell))
      margin = margins.min() else panic("a line is over the grid")
      for drop in [margin, margin + 1] {
        var job = copy block
        job.towers[tower].height -= drop
        job.anchors[line.anchor].holder.height -= drop
        expect (verdict(job, tower, line.anchor) is none) == (drop == margin)
      }
    }
  }
}

// The line passes the corner at E 50 N 50 by less than a millionth of its span.
test "a single span isn't held to a cell that it only just misses" {
  (bluff, is_missed) = each(((4, 5), true), ((5, 4), false))
  var job = blocks.block(11, 11, (column, row) => if (column, row) == bluff { 50 } else { 0 })
  add_tower(edit job, geometry.Point { x: 1, y: 0 })
  add_anchor(edit job, geometry.Point { x: 101_000, y: 101_001 })
  expect (verdict(job) is none) == is_missed
  if is_missed {
    expect string(job, 0, 0).profile(job).all(gap => gap.ground == 0)
  }
}

// Every way to string a line, with the one that's preferred first.
fn choices(tree_count: Size) -> List<List<Size>> {
  var found: List<List<Size>> = [[]]
  for tree in 0..tree_count { found.push([tree]) }
  for first in 0..tree_count {
    for second in 0..tree_count { found.push([first, second]) }
  }

  found
}

// With `is_strict`, a line has to keep each limit by more than the program's rounding.
fn seems_safe(job: Job, tower: Size, anchor: Size, trees: [Size], is_strict: Bool) -> Bool {
  if job.terrain.is_protected(cell_under(job, job.towers[tower])) { return false }
  for tree in trees {
    if not job.supports.trees[tree].is_approved { return false }
    if foot(job, tower, anchor, tree).1 > F64(job.supports.max_offset) + 1e-9 { return false }
  }

  held = holds(job, tower, anchor, trees)
  for at in 1..held.size {
    if held[at].0 <= held[at - 1].0 { return false }
  }

  limit = F64(job.supports.max_break) - if is_strict { 0.001 } else { -1e-9 }
  if not breaks(job, tower, anchor, trees).all(found => -1e-9 <= found <= limit) { return false }
  (margin, spare) = walk(job, tower, anchor, trees)
  if is_strict {
    margin >= 2.0 and spare >= F64(job.rig.cable) / 100.0
  } else {
    margin > -0.001 and spare > -0.001
  }
}

// Returns the trees of the program's line, after checking them against every choice.
fn checked_trees(job: Job, tower: Size, anchor: Size) -> List<Size>? {
  chosen: List<Size>? = string(job, tower, anchor).trees catch _ { none }
  for trees in choices(job.supports.trees.size) {
    if chosen == trees {
      expect seems_safe(job, tower, anchor, trees, is_strict: false)
      return chosen
    }

    expect not seems_safe(job, tower, anchor, trees, is_strict: true)
  }

  expect chosen is none
  bare = Job { ..job, supports: IntermediateSupports {} }
  expect verdict(job, tower, anchor) == verdict(bare, tower, anchor)
  none
}

fn checked_lines(job: Job) -> List<List<Size>?> {
  var found = List<List<Size>?>()
  for tower in 0..job.towers.size {
    for anchor in 0..job.anchors.size { found.push(checked_trees(job, tower, anchor)) }
  }

  found
}

test "each line has the first choice of jacks that a walk finds safe" (seed: u32) {
  _ = checked_lines(blocks.rounded_block(seed))
}

test "rounded blocks have refused lines, and lines with each number of jacks" {
  found = List.filled_by(100, seed => checked_lines(blocks.rounded_block(u32(seed)))).join([])
  counts = [none, 0, 1, 2].map(jack_count => found.count(trees => trees?.size == jack_count))
  expect counts.all(count => count >= 20)
}
