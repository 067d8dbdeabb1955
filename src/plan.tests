import ./blocks { add_anchor, add_tower, point, strip }
import ./units { cubic_metre }

fn pairs(job: Job, minimums: Minimums = Minimums {}) -> List<(Size, Size)> {
  draft(job, minimums).lines.map(line => (line.tower, line.anchor))
}

test "one site is used where two would reach no more" {
  expect pairs(strip([80, 120, 100])) == [(2, 1), (2, 0)]
}

test "a site or a line that adds less than the minimum is left out" {
  job = strip([80, 170])
  expect pairs(job, Minimums { setup: 4 * cubic_metre, line: 4 * cubic_metre }) == [(0, 0), (1, 1)]
  expect pairs(job, Minimums { setup: 4 * cubic_metre + 1 }) == [(0, 0)]
  expect pairs(job, Minimums { line: 4 * cubic_metre + 1 }) == [(0, 0)]
}

expect pairs(strip([])).is_empty()

test "a fan that faces north is worked from west to east" {
  var job = blocks.level(11, 6)
  add_tower(edit job, point(55, 5))
  for x in [55, 105, 5] { add_anchor(edit job, point(x, 55)) }
  expect pairs(job) == [(0, 2), (0, 0), (0, 1)]
}

fn volume_reached(job: Job, chosen: [Line]) -> Int {
  var total = 0
  for cell, volume in job.timber {
    if chosen.any(line => reach.reaches(job, line, cell)) { total += volume }
  }

  total
}

test "with no minimums, a plan reaches all that any safe line does" (seed: u32) {
  job = blocks.random_block(seed)
  plan = draft(job, Minimums {})
  expect volume_reached(job, plan.lines)
    == volume_reached(job, plan.surveys.flat_map(found => found.lines))
}

// Each line and each setup adds timber that no other reaches, and at least its minimum.
fn is_sound(job: Job, minimums: Minimums, chosen: [Line]) -> Bool {
  total = volume_reached(job, chosen)
  chosen.all(line => {
    from_line = total - volume_reached(job, chosen.filter(other => other != line))
    from_setup = total - volume_reached(job, chosen.filter(other => other.tower != line.tower))
    from_line > 0 and from_line >= minimums.line and from_setup >= minimums.setup
  })
}

type Few = Int where 0 <= it <= 12

test "each setup and each line adds timber, and at least its minimum" (
  seed: u32,
  per_setup: Few,
  per_line: Few,
) {
  job = blocks.random_block(seed)
  minimums = Minimums { setup: per_setup * cubic_metre, line: per_line * cubic_metre }
  expect is_sound(job, minimums, draft(job, minimums).lines)
}

// What the program drafts if it's given just this site, and the timber that `chosen` leaves.
fn fan_for_the_rest(job: Job, minimums: Minimums, chosen: [Line], site: Size) -> List<Line> {
  timber: List<units.CellVolume> = List.filled_by(job.timber.size, cell => {
    if chosen.any(line => reach.reaches(job, line, cell)) { 0 } else { job.timber[cell] }
  })

  rest = Job { ..job, timber, towers: [job.towers[site]] }
  draft(rest, minimums).lines.map(line => Line { ..line, tower: site })
}

// Returns each safe line, and each unused site's fan, with which the plan would still be sound.
fn missed(job: Job, minimums: Minimums, plan: Plan) -> List<List<Line>> {
  var offers = List<List<Line>>()
  for site, found in plan.surveys {
    for line in found.lines {
      if not plan.lines.has(line) { offers.push([line]) }
    }

    if not plan.lines.any(line => line.tower == site) {
      offers.push(fan_for_the_rest(job, minimums, plan.lines, site))
    }
  }

  offers.filter(offer => not offer.is_empty() and is_sound(job, minimums, plan.lines + offer))
}

test "a plan is sound, and wouldn't be with one more line or fan" (seed: u32) {
  job = if seed % 4 == 0 { blocks.random_block(seed) } else { blocks.crowded_block(seed) }
  for per_setup in 0..=15 by 3 {
    for per_line in 0..=8 by 2 {
      minimums = Minimums { setup: per_setup * cubic_metre, line: per_line * cubic_metre }
      plan = draft(job, minimums)
      expect is_sound(job, minimums, plan.lines)
      expect missed(job, minimums, plan).is_empty()
    }
  }
}

fn timber_cells(job: Job, line: Line) -> List<Int> {
  List
    .filled_by(job.timber.size, cell => cell)
    .filter(cell => job.timber[cell] > 0 and reach.reaches(job, line, cell))
}

test "a plan with jacks is sound and finished, and has no line whose twin has fewer" (seed: u32) {
  job = blocks.rounded_block(seed)
  minimums = Minimums { setup: each(0, 3) * cubic_metre, line: each(0, 2) * cubic_metre }
  plan = draft(job, minimums)
  expect is_sound(job, minimums, plan.lines)
  expect missed(job, minimums, plan).is_empty()
  for line in plan.lines {
    for other in plan.surveys[line.tower].lines {
      if other.trees.size < line.trees.size {
        expect timber_cells(job, other) != timber_cells(job, line)
      }
    }
  }
}

// Row n is the (tower, anchor) pairs that the program drafted for `crowded_block(n)` with the
// minimums below, before it had a finishing stage. So they're the first picks, in working order.
// They pin the plans that planners already have. Record them again only if `crowded_block` changes,
// or the first picks or their order are meant to, and never just to pass this test.
const earlier_plans: List<List<(Size, Size)>> = [
  [(0, 1), (0, 5), (1, 9), (1, 8), (4, 2), (4, 9), (4, 0), (6, 11)],
  [(0, 10), (2, 5), (2, 4)],
  [(3, 3), (4, 1), (5, 11)],
  [(2, 11), (2, 12), (2, 5), (2, 0), (2, 1), (4, 4), (4, 9), (6, 3)],
  [(0, 1), (3, 2), (3, 0), (6, 0)],
  [(4, 4), (4, 7)],
  [(1, 7), (2, 0), (6, 3), (8, 1), (8, 5), (8, 2)],
  [(3, 2), (3, 8), (3, 10), (4, 7), (4, 9)],
  [(0, 5), (0, 2), (1, 6), (1, 0), (1, 4)],
  [(0, 2), (1, 5), (3, 2), (7, 1)],
  [(1, 1), (2, 2), (2, 0), (3, 4)],
  [(0, 2), (0, 7)],
  [(0, 2), (0, 1), (3, 2), (4, 0), (4, 1), (4, 5), (5, 5)],
  [(0, 2), (0, 9), (3, 5), (4, 0), (4, 10), (4, 7)],
  [(4, 4), (4, 7), (4, 12), (5, 8), (5, 3), (6, 11), (6, 1)],
  [(0, 5), (0, 2), (1, 9), (1, 7), (1, 5), (3, 8)],
  [(1, 9), (1, 4), (3, 7), (3, 1)],
  [(0, 6), (0, 7), (2, 5), (3, 7), (6, 4)],
  [(0, 4), (3, 3), (4, 5), (4, 1), (5, 0), (6, 3), (7, 5)],
  [(0, 0), (0, 10), (2, 2), (5, 3), (5, 0), (6, 0), (6, 7)],
  [(0, 2), (5, 4), (5, 0), (7, 1), (7, 3)],
]

test "an earlier plan stays as it is unless it's unfinished, and never loses timber" {
  minimums = Minimums { setup: 6 * cubic_metre, line: 5 * cubic_metre }
  for seed, strung in earlier_plans {
    job = blocks.crowded_block(u32(seed))
    plan = draft(job, minimums)
    earlier = strung.map(((tower, anchor)) => lines.string(job, tower, anchor))
    expect volume_reached(job, plan.lines) >= volume_reached(job, earlier)
    if missed(job, minimums, Plan { ..plan, lines: earlier }).is_empty() {
      expect plan.lines == earlier
    }
  }
}

// Tries every set of tower sites.
fn fewest_sites(job: Job, safe_lines: [Line]) -> Int {
  reachable = volume_reached(job, safe_lines)
  var fewest = job.towers.size
  for mask in 0..(1 << job.towers.size) {
    offered = safe_lines.filter(line => ((mask >> line.tower) & 1) == 1)
    if volume_reached(job, offered) == reachable { fewest = min(fewest, site_count(offered)) }
  }

  fewest
}

fn site_count(chosen: [Line]) -> Int { Set.of(chosen.map(line => line.tower)).size }

// The search doesn't promise this for every block, so the seeds are fixed.
test "on 200 small blocks, no plan could use fewer sites" {
  var with_moves = 0
  for seed in 0..200 {
    job = blocks.random_block(u32(seed))
    plan = draft(job, Minimums {})
    expect site_count(plan.lines) == fewest_sites(job, plan.surveys.flat_map(found => found.lines))
    if site_count(plan.lines) > 1 { with_moves += 1 }
  }

  expect with_moves > 50
}
