import ./blocks { add_anchor, add_stream, add_tower, add_tree, point }
import ./geometry { Point }
import ./lines { Refusal }
import ./terrain

// A level line of 210 m with both ends 10 m up. It sags to 0.5 m below the ground as one span, and
// clears it by 4.75 m over a jack that's as high at its middle.
fn flat() -> Job {
  var job = blocks.level(22, 2)
  job.rig.sag = 5
  job.supports.max_offset = 7000
  job.supports.max_break = 30
  add_tower(edit job, point(5, 5), 10)
  add_anchor(edit job, point(215, 5), 10)
  job
}

// Returns the trees that the job's first line rests on, or none if it's refused.
fn trees_used(job: Job) -> List<Size>? {
  (lines.string(job, 0, 0) catch _ { return none }).trees
}

test "a line that's safe as a single span gets no jack" {
  var job = flat()
  add_tree(edit job, point(110, 5), 10)
  expect trees_used(job) == [0]
  job.rig.sag = 3
  expect trees_used(job) == []
}

test "a tree has to be approved, and no farther off than the offset" {
  var job = flat()
  add_tree(edit job, point(110, 5), 10, is_approved: false)
  add_tree(edit job, Point { x: 110_000, y: 12_001 }, 10)
  expect trees_used(job) is none
  add_tree(edit job, point(110, 12), 10)
  expect trees_used(job) == [2]
}

test "a tree has to be nearest to a point that's strictly between the ends" {
  var job = flat()
  for x in [4999, 5000, 5001, 214_999, 215_000, 215_001] {
    add_tree(edit job, Point { x, y: 6000 }, 10)
  }

  track = Segment { start: point(5, 5), end: point(215, 5) }
  expect List.filled_by(6, tree => jack_from(job, track, tree) is not none)
    == [false, false, true, true, false, false]
}

test "a jack's height is taken from its tree's own cell" {
  var job = flat()
  job.terrain = blocks.block(22, 2, (_, row) => 9 * row).terrain
  add_tree(edit job, point(110, 10), 1)
  expect lines.string(job, 0, 0).spans[0].cable.end == 10_000
}

// A third of the way along is between two steps.
test "a break of exactly 0 or exactly the limit is allowed, and no less or more" {
  (height, is_safe) = each((9999, false), (10_000, true), (24_000, true), (24_001, false))
  var job = flat()
  add_tree(edit job, point(75, 5), 0)
  job.supports.trees[0].holder.height = height
  expect (trees_used(job) == [0]) == is_safe
}

test "the spans together have to fit the cable, with the rigging counted once" {
  var job = flat()
  add_tree(edit job, point(110, 5), 14)
  job.rig.rigging = 30_000
  job.rig.cable = 2 * 105_774 + 30_000
  expect lines.string(job, 0, 0).cable_needed(job) == job.rig.cable

  // As a single span it would fit, but be too low.
  job.rig.cable -= 1
  expect lines.string(job, 0, 0) fails Refusal.low_over_ground
}

test "the stream clearance applies at a jack too" {
  var job = flat()
  job.rig.sag = 0
  job.rig.stream_clearance = 12_000
  add_stream(edit job, [point(115, 0), point(115, 20)])
  add_tree(edit job, point(115, 5), 12)
  expect lines.string(job, 0, 0) fails Refusal.low_over_stream
  add_tree(edit job, point(115, 6), 13)
  expect trees_used(job) == [1]
}

test "one jack is taken before two, and the earliest listed trees from the tower on" {
  var job = flat()
  job.rig.clearance = 5500
  job.rig.stream_clearance = 5500
  for x in [150, 140, 80, 70] { add_tree(edit job, point(x, 5), 10) }
  expect trees_used(job) == [2, 0]
  for x in [112, 110] { add_tree(edit job, point(x, 5), 14) }
  expect trees_used(job) == [4]
}

test "two jacks can't share a point" {
  var job = flat()
  job.supports.max_break = 5
  for y in [4, 6] { add_tree(edit job, point(110, y), 14) }
  expect trees_used(job) is none
}

// The jack is at no whole millimetre, and a span to the nearest one could miss the corner.
test "a line over a jack stays straight, so it can't slip past a bluff's corner" {
  bluff = each((5, 2), (6, 1))
  var job = blocks.block(22, 8, (column, row) => if (column, row) == bluff { 50 } else { 0 })
  job.rig.sag = 5
  job.supports = flat().supports
  add_tower(edit job, point(0, 0), 10)
  add_anchor(edit job, point(210, 70), 10)
  add_tree(edit job, Point { x: 105_000 + each(0..10), y: 36_000 }, 12)
  expect trees_used(job) is none
  job.terrain = blocks.level(22, 8).terrain
  expect trees_used(job) == [0]
}

// Checks one choice of jacks in full, with none of the search's shortcuts.
fn is_safe_over(job: Job, track: Segment, ends: (Height, Height), jacks: [Jack]) -> Bool {
  whole = track.start.squared_distance(track.end)
  var holds: List<(Along, Height)> = [(0, ends.0)]
  for jack in jacks { holds.push((jack.along, jack.height)) }
  holds.push((whole, ends.1))

  var hung = List<Span>()
  for at in 1..holds.size {
    ((from, start), (to, end)) = (holds[at - 1], holds[at])
    if to <= from { return false }
    span = hang_over(job, Portion { from, to, whole }, start, end)
    if hung.last() is some(before) and not can_pass(job, track, before, span) { return false }
    hung.push(span)
  }

  crossings = job.terrain.grid.crossings(track)
  hung.sum(span => span.cable.length()) + job.rig.rigging <= job.rig.cable
    and hung.all(span => clearance_stepped.is_clear(job, span, crossings))
}

// Returns the trees of the first safe choice of one or two jacks for the job's first line.
fn first_choice(job: Job) -> List<Size>? {
  (head, tail) = (job.towers[0], job.anchors[0].holder)
  track = Segment { start: head.at, end: tail.at }
  jacks = List
    .filled_by(job.supports.trees.size, tree => jack_from(job, track, tree))
    .filter_map(jack => jack)
  var choices: List<List<Jack>> = jacks.map(jack => [jack])
  for first in jacks {
    for second in jacks { choices.push([first, second]) }
  }

  ends: (Height, Height) = (head.top(job.terrain), tail.top(job.terrain))
  chosen = try choices.first_where(choice => is_safe_over(job, track, ends, choice))
  chosen.map(jack => jack.tree)
}

// Each choice is tried with nothing to spare, and then a millimetre short, until none is left.
test "no choice of jacks is missed, however tight it is" (seed: u32) {
  var job = blocks.rounded_block(seed)
  job.terrain = terrain.Terrain.new(job.terrain.grid, job.terrain.elevation, [])
  job.rig.stream_clearance = units.max_length
  for more in 1..4 {
    job.supports.trees += blocks.rounded_block(seed +% u32(more)).supports.trees
  }

  loop {
    line = lines.string(job, 0, 0) catch _ { break }
    if not line.trees.is_empty() { expect first_choice(job) == line.trees }
    margin = line.profile(job).map(gap => gap.margin()).min() else panic("a line is over the grid")
    job.rig.clearance += max(margin, 1)
  }

  expect first_choice(job) is none
}
