// Chooses the tower sites, and then the fan of lines at each.
part proofs/plan

import parallel
import ./area { Area }
import ./cover { Problem }
import ./job { Job }
import ./lines { Line, Survey, survey }
import ./reach
import ./safety
import ./soundness
import ./units { CellVolume }

// How much timber a tower setup or a line has to add to be worth its trouble.
pub data Minimums { setup: Size = 0, line: Size = 0 }

pub data Plan {
  lines: List<Line>,      // In working order, so each tower's are together.
  surveys: List<Survey>,  // One for each tower site, whether it's used or not.
  within_reach: Area,     // What all the safe lines would reach, whether they're chosen or not.
}

pub fn draft(job: Job, minimums: Minimums) -> Plan {
  claim every line in result.lines { safety.is_safe(job, line) }
  claim soundness.is_sound(job, minimums, result.lines)

  surveys = parallel.filled_by(job.towers.size, tower => survey(job, tower))
  safe_lines = surveys.flat_map(found => found.lines)
  corridors = parallel.map(safe_lines, line => reach.corridor(job, line))
  search = Search { job, lines: safe_lines, corridors, minimums }
  picks = search.choose()
  lines = picks.map(pick => safe_lines[pick])
  proof same_soundness(search, picks, lines)
  Plan { lines, surveys, within_reach: area.union(corridors) }
}

// The search only deals in positions in `lines`, so it can't come up with an unsafe one.
type Search { job: read Job, lines: [Line], corridors: [Area], minimums: Minimums }
  claim @corridors.size == @lines.size and every line in @lines { line.tower < @job.towers.size }

fn Search.choose(self) -> List<Size> {
  claim @all_pay(result)

  picks = @finish(@first_picks())
  spec finished = picks
  ordered = @working_order(picks.sorted())
  proof order_is_ignored(self, finished, ordered)
  ordered
}

fn Search.working_order(self, picks: [Size]) -> List<Size> {
  claim if @are_listed(picks) { is_permutation(result, picks) }

  var ordered = List<Size>()
  for site in 0..@job.towers.size {
    invariant every pick: Size {
      ordered.count_of(pick)
        == if pick < @lines.size and @lines[pick].tower < site { picks.count_of(pick) } else { 0 }
    }

    fan = @fan(site, picks)
    if not fan.is_empty() { ordered.append(@clockwise(fan)) }
  }

  ordered
}

// These are sound. But a site that's dropped here may be worth having after all, since the lines
// that took its timber may have been dropped too.
fn Search.first_picks(self) -> List<Size> {
  claim @all_pay(result)

  alone = parallel.filled_by(@job.towers.size, site => {
    @fan_area(site, @pick_lines([site], @job.timber))
  })

  var sites = @site_problem(alone).pick_with_exchanges()
  loop {
    picks = @pick_lines(sites, @job.timber)

    // Once the sites share out the lines, one may be left with too little to be worth the move.
    areas = @fan_areas(picks)
    kept = @site_problem(areas).pick_with_exchanges()
    proof same_setups(self, @site_problem(areas), picks, sites)
    if kept == sites { return picks }
    sites = kept
  }
}

// `left` is the timber in each cell, or 0 if one of the picks reaches it.
data Progress { picks: List<Size>, left: List<CellVolume> }

// Adds unused sites' fans and single lines, until any more would make the plan unsound.
fn Search.finish(self, first: [Size]) -> List<Size> {
  proved require @are_listed(first)

  // No line is lost, and whatever is added leaves the plan sound.
  claim every pick in first { result.has(pick) }
  claim result == first or @all_pay(result)

  var plan = Progress { picks: [], left: @job.timber }
  @add(edit plan, first)

  // An addition can make way for one that was turned down, so this goes round until there's none.
  loop {
    count = plan.picks.size
    for site in 0..@job.towers.size {
      if not @is_used(site, plan.picks) { @add_if_sound(edit plan, @pick_lines([site], plan.left)) }
    }

    for line in 0..@lines.size {
      if @would_pay(plan, line) { @add_if_sound(edit plan, [line]) }
    }

    if plan.picks.size == count { return plan.picks }
  }
}

fn Search.add_if_sound(self, edit plan: Progress, picks: [Size]) {
  proved require @are_listed(plan.picks) and @are_listed(picks)

  if not picks.is_empty() and @is_sound(plan.picks + picks) { @add(edit plan, picks) }
}

fn Search.add(self, edit plan: Progress, picks: [Size]) {
  plan.picks.extend(picks)
  for pick in picks { @corridors[pick].update(edit plan.left, _ => 0) }
}

// Whether a line would meet its own minimums. It spares nearly every line the slow `is_sound`.
fn Search.would_pay(self, plan: Progress, line: Size) -> Bool {
  gain = @corridors[line].sum(plan.left.size, cell => plan.left[cell])
  gain >= max(@minimums.line, 1)
    and (gain >= @minimums.setup or @is_used(@lines[line].tower, plan.picks))
}

// Whether each line and each setup adds timber that no other reaches, and at least its minimum.
fn Search.is_sound(self, picks: [Size]) -> Bool {
  proved require @are_listed(picks)
  claim result == @all_pay(picks)

  spec problem = @line_problem(@corridors, @job.timber)
  prove every cell: Int { problem.depth_of(picks, cell) == @depth_of(picks, cell) }
  prove every pick: Int {
    problem.share(picks, pick, 1) == @share(@job.timber, picks, pick, 1)
  }

  if not @line_problem(@corridors, @job.timber).are_worthwhile(picks) { return false }
  (areas, sites) = (@fan_areas(picks), @sites(picks))
  proof same_setups(self, @site_problem(areas), picks, sites)
  @site_problem(areas).are_worthwhile(sites)
}

fn Search.site_problem(self, areas: [Area]) -> Problem {
  Problem { areas, timber: @job.timber, minimum: max(@minimums.setup, 1) }
}

fn Search.line_problem(self, areas: [Area], timber: [CellVolume]) -> Problem {
  Problem { areas, timber, minimum: max(@minimums.line, 1) }
}

fn Search.pick_lines(self, sites: [Size], timber: [CellVolume]) -> List<Size> {
  claim every pick in result { pick < @lines.size and sites.has(@lines[pick].tower) }
  claim @lines_pay(timber, result)

  offered = List
    .filled_by(@lines.size, index => Size(index))
    .filter(index => sites.has(@lines[index].tower))
  areas = offered.map(index => @corridors[index])
  picked = @line_problem(areas, timber).pick()
  picks = picked.map(pick => offered[pick])
  proof same_shares(self, @line_problem(areas, timber), offered, picked, picks)
  picks
}

// Returns the sites that are used, in the job's order.
fn Search.sites(self, picks: [Size]) -> List<Size> {
  claim is_rising(result)
  claim every site: Size {
    result.has(site) == any pick in picks { @is_from(pick, site) }
  }

  List.filled_by(@job.towers.size, site => Size(site)).filter(site => @is_used(site, picks))
}

fn Search.is_used(self, site: Size, picks: [Size]) -> Bool {
  claim result == any pick in picks { @is_from(pick, site) }

  picks.any(pick => @lines[pick].tower == site)
}

fn Search.fan(self, site: Size, picks: [Size]) -> List<Size> {
  claim every pick: Size {
    result.count_of(pick) == if @is_from(pick, site) { picks.count_of(pick) } else { 0 }
  }

  claim every pick: Size {
    result.has(pick) == (picks.has(pick) and @is_from(pick, site))
  }

  picks.filter(pick => @lines[pick].tower == site)
}

fn Search.fan_area(self, site: Size, picks: [Size]) -> Area {
  claim every cell: Int { result.holds(cell) == @fan_covers(picks, site, cell) }

  area.union(@fan(site, picks).map(pick => @corridors[pick]))
}

fn Search.fan_areas(self, picks: [Size]) -> List<Area> {
  claim @are_fan_areas(picks, result)

  List.filled_by(@job.towers.size, site => @fan_area(site, picks))
}

// Starts after the fan's widest gap, so that the crew sweeps from one side to the other.
fn Search.clockwise(self, fan: [Size]) -> List<Size> {
  claim is_permutation(result, fan)

  sweep = fan.sorted_by(pick => @lines[pick].track.bearing())
  bearings = sweep.map(pick => @lines[pick].track.bearing())
  gaps = List.filled_by(sweep.size, at => {
    bearings[at] - if at == 0 { bearings[sweep.size - 1] - 360.0 } else { bearings[at - 1] }
  })

  first = gaps.find_max_by(gap => gap) else panic("a site that's kept has a line")
  sweep[first..] + sweep[..first]
}
