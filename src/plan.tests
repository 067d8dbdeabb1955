import ./blocks { add_anchor, add_tower, point }
import ./units { cubic_metre }

fn pairs(job: Job, minimums: Minimums = Minimums {}) -> List<(Size, Size)> {
  draft(job, minimums).lines.map(line => (line.tower, line.anchor))
}

// A strip of 20 cells, with an anchor at each end.
fn strip(towers: [Int]) -> Job {
  var job = blocks.level(20, 1)
  job.rig.cable = 110_000
  for x in towers { add_tower(edit job, point(x, 5)) }
  for x in [5, 195] { add_anchor(edit job, point(x, 5)) }
  job
}

test "one site is used where two would reach no more" {
  expect pairs(strip([80, 120, 100])) == [(2, 1), (2, 0)]
}

test "a site or a line that adds less than the minimum is left out" {
  job = strip([80, 170])
  expect pairs(job, Minimums { setup: 4 * cubic_metre, line: 4 * cubic_metre }) == [(0, 0), (1, 1)]
  expect pairs(job, Minimums { setup: 4 * cubic_metre + 1 }) == [(0, 0)]
  expect pairs(job, Minimums { line: 4 * cubic_metre + 1 }) == [(0, 0)]
}

expect pairs(strip([])).is_empty()

test "a fan that faces north is worked from west to east" {
  var job = blocks.level(11, 6)
  add_tower(edit job, point(55, 5))
  for x in [55, 105, 5] { add_anchor(edit job, point(x, 55)) }
  expect pairs(job) == [(0, 2), (0, 0), (0, 1)]
}

fn volume_reached(job: Job, chosen: [Line]) -> Int {
  var total = 0
  for cell, volume in job.timber {
    if chosen.any(line => reach.reaches(job, line, cell)) { total += volume }
  }

  total
}

test "with no minimums, a plan reaches all that any safe line does" (seed: u32) {
  job = blocks.random_block(seed)
  plan = draft(job, Minimums {})
  expect volume_reached(job, plan.lines)
    == volume_reached(job, plan.surveys.flat_map(found => found.lines))
}

type Few = Int where 0 <= it <= 12

test "each setup and each line adds timber, and at least its minimum" (
  seed: u32,
  per_setup: Few,
  per_line: Few,
) {
  job = blocks.random_block(seed)
  minimums = Minimums { setup: per_setup * cubic_metre, line: per_line * cubic_metre }
  chosen = draft(job, minimums).lines
  total = volume_reached(job, chosen)
  for line in chosen {
    from_line = total - volume_reached(job, chosen.filter(other => other != line))
    from_setup = total - volume_reached(job, chosen.filter(other => other.tower != line.tower))
    expect from_line > 0 and from_line >= minimums.line and from_setup >= minimums.setup
  }
}

// Tries every set of tower sites.
fn fewest_sites(job: Job, safe_lines: [Line]) -> Int {
  reachable = volume_reached(job, safe_lines)
  var fewest = job.towers.size
  for mask in 0..(1 << job.towers.size) {
    offered = safe_lines.filter(line => ((mask >> line.tower) & 1) == 1)
    if volume_reached(job, offered) == reachable { fewest = min(fewest, site_count(offered)) }
  }

  fewest
}

fn site_count(chosen: [Line]) -> Int { Set.of(chosen.map(line => line.tower)).size }

// The search doesn't promise this for every block, so the seeds are fixed.
test "on 200 small blocks, no plan could use fewer sites" {
  var with_moves = 0
  for seed in 0..200 {
    job = blocks.random_block(u32(seed))
    plan = draft(job, Minimums {})
    expect site_count(plan.lines) == fewest_sites(job, plan.surveys.flat_map(found => found.lines))
    if site_count(plan.lines) > 1 { with_moves += 1 }
  }

  expect with_moves > 50
}
