import ./blocks { add_anchor, add_stream, add_tower, point }
import ./job { Support }

// A span of 100 m, with both ends 20 m up, and the given ground in the cell at its middle.
fn span_over(middle: Int?) -> Job {
  var job = blocks.block(11, 1, (column, _) => if column == 5 { middle } else { 0 })
  add_tower(edit job, point(5, 5))
  add_anchor(edit job, point(105, 5))
  job
}

fn verdict(job: Job, tower: Size = 0, anchor: Size = 0) -> Refusal? {
  _ = string(job, tower, anchor) catch refusal { return refusal }
  none
}

test "a sagging line has to clear a ridge, to the millimetre" {
  var job = span_over(13)
  job.rig.sag = 5
  expect verdict(job) is none

  // The cable is still 50 mm higher than this at both of the cell's edges.
  job.rig.clearance = 2001
  expect verdict(job) == :low_over_ground
}

test "a stream needs the greater clearance" {
  var job = span_over(12)
  add_stream(edit job, [point(55, 0), point(55, 10)])
  expect verdict(job) is none
  job.rig.stream_clearance = 8001
  expect verdict(job) == :low_over_stream
}

test "a bluff counts even if the line only clips its corner" {
  var job = blocks.block(4, 4, (column, row) => if (column, row) == (1, 2) { 50 } else { 0 })
  add_tower(edit job, point(5, 5))
  add_anchor(edit job, geometry.Point { x: 35_000, y: 35_001 })
  add_anchor(edit job, geometry.Point { x: 35_000, y: 34_999 })
  expect verdict(job, anchor: 0) == :low_over_ground
  expect verdict(job, anchor: 1) is none
}

test "the clearance applies right up to the anchor" {
  var job = span_over(0)
  job.anchors[0].support.height = 1999
  expect verdict(job) == :low_over_ground
}

test "the cable has to cover the sag and the rigging" {
  var job = span_over(0)
  job.rig.sag = 5
  job.rig.rigging = 30_000
  job.rig.cable = 130_665
  expect verdict(job) is none
  job.rig.cable -= 1
  expect verdict(job) == :too_long
}

expect verdict(span_over(none)) == :unknown_ground

test "a survey accounts for every anchor" {
  var job = span_over(0)
  add_anchor(edit job, point(105, 5), is_approved: false)
  add_anchor(edit job, point(5, 5))
  found = survey(job, 0)
  expect found.lines.map(line => line.anchor) == [0]
  expect found.refusals == [:unapproved, :no_span]
}

// A random block has 10 columns and 8 rows.
fn top(job: Job, support: Support) -> F64 {
  cell = min(support.at.y / 10_000, 7) * 10 + min(support.at.x / 10_000, 9)
  F64(support.height + (job.terrain.elevation[cell] else panic("a random block has no holes")))
}

// Walks along the cable in floats, and returns the least clearance to spare and the cable to spare.
pub fn walk(job: Job, tower: Size, anchor: Size) -> (F64, F64) {
  (head, tail) = (job.towers[tower], job.anchors[anchor].support)
  (east, north) = (F64(tail.at.x - head.at.x), F64(tail.at.y - head.at.y))
  (start, end) = (top(job, head), top(job, tail))
  sag = east.hypot(north) * F64(job.rig.sag) / 100.0

  // The walk also stops at each border between cells.
  var stops = List.filled_by(201, stop => F64(stop) / 200.0)
  for border in 0..=100_000 by 10_000 {
    stops.extend([F64(border - head.at.x) / east, F64(border - head.at.y) / north])
  }

  var margin = F64.infinity(), spare = F64(job.rig.cable - job.rig.rigging), previous = (0.0, start)
  for t in stops.filter(t => 0.0 <= t <= 1.0).sorted_by(t => t) {
    height = start * (1.0 - t) + end * t - 4.0 * sag * t * (1.0 - t)
    spare -= (east.hypot(north) * (t - previous.0)).hypot(height - previous.1)
    previous = (t, height)
    (x, y) = (F64(head.at.x) + east * t, F64(head.at.y) + north * t)
    for cell, ground in job.terrain.elevation {
      offset = max((x / 1e4 - F64(cell % 10) - 0.5).abs(), (y / 1e4 - F64(cell / 10) - 0.5).abs())
      if offset > 0.5 + 1e-9 { continue }
      needed = if job.terrain.is_protected(cell) {
        job.rig.stream_clearance
      } else {
        job.rig.clearance
      }

      margin =
        min(margin, height - F64(needed + (ground else panic("a random block has no holes"))))
    }
  }

  (margin, spare)
}

test "each verdict agrees with a walk along the cable" (seed: u32) {
  job = blocks.random_block(seed)
  for tower in 0..job.towers.size {
    for anchor in 0..job.anchors.size {
      (margin, spare) = walk(job, tower, anchor)
      match verdict(job, tower, anchor) {
        none => expect margin > -0.001 and spare > -0.001 and job.anchors[anchor].is_approved
        some(:unapproved) => expect not job.anchors[anchor].is_approved
        some(:no_span) => expect job.towers[tower].at == job.anchors[anchor].support.at
        // The program overestimates a cable's length slightly, and rounds heights to be safe.
        some(:too_long) => expect spare < F64(job.rig.cable) / 100.0
        some(:low_over_ground) | some(:low_over_stream) => expect margin < 2.0
        some(:unknown_ground) => panic("a random block has no holes")
      }
    }
  }
}
