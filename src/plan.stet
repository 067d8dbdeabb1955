// Chooses the tower sites, and then the fan of lines at each.
part proofs/plan, proofs/finished, proofs/twins

import parallel
import ./area { Area }
import ./cover { Problem }
import ./job { Job }
import ./lines { Line, Survey, string, survey }
import ./reach
import ./safety
import ./soundness
import ./units { CellVolume }
import ./working_order
import ./minimums

pub data Plan {
  lines: List<Line>,      // In working order, so each tower's are together.
  surveys: List<Survey>,  // One for each tower site, whether it's used or not.
  within_reach: Area,     // What all the safe lines would reach, whether they're chosen or not.
}

// The plan wouldn't be sound with one more line, from any site to any anchor, that `string` allows.
pub spec fn lacks_no_line(job: Job, minimums: minimums.Minimums, chosen: [Line]) -> Bool {
  opaque
  every tower: Size, anchor: Size {
    if tower < job.towers.size and anchor < job.anchors.size {
      if string(job, tower, anchor) returns line {
        not soundness.is_sound(job, minimums, chosen + [line])
      }
    }
  }
}

// Nor with the fan that a search of all the safe lines picks at an unused site, for what's left.
pub spec fn lacks_no_fan(job: Job, minimums: minimums.Minimums, plan: Plan) -> Bool {
  opaque
  any search: Search, picks: List<Size> {
    identical(search.job, job)
      and search.minimums == minimums
      and search.lines == plan.surveys.flat_map(found => found.lines)
      and search.has_true_corridors()
      and search.are_at(picks, plan.lines)
      and search.is_finished(picks)
  }
}

// No line that `string` allows from the same site has fewer jacks than a chosen one, and reaches
// exactly the same timber cells.
pub spec fn spares_jacks(job: Job, chosen: [Line]) -> Bool {
  opaque
  every line in chosen {
    every anchor: Size {
      if line.tower < job.towers.size and anchor < job.anchors.size {
        if string(job, line.tower, anchor) returns other {
          other.trees.size >= line.trees.size or not reach.has_same_timber(job, line, other)
        }
      }
    }
  }
}

pub fn draft(job: Job, minimums: minimums.Minimums) -> Plan {
  claim every line in result.lines { safety.is_safe(job, line) }
  claim soundness.is_sound(job, minimums, result.lines)
  claim lacks_no_line(job, minimums, result.lines)
  claim lacks_no_fan(job, minimums, result)
  claim spares_jacks(job, result.lines)

  // The surveys, from which those fans are picked, have every safe line.
  claim every tower: Size, anchor: Size {
    if tower < job.towers.size and anchor < job.anchors.size {
      if string(job, tower, anchor) returns line { result.surveys[tower].lines.has(line) }
    }
  }

  surveys = parallel.filled_by(job.towers.size, tower => survey(job, tower))
  safe_lines = surveys.flat_map(found => found.lines)
  corridors = parallel.map(safe_lines, line => reach.corridor(job, line))
  search = Search { job, lines: safe_lines, corridors, minimums }
  picks = search.choose()
  lines = picks.map(pick => safe_lines[pick])
  proof same_soundness(search, picks, lines)
  prove every tower: Size, anchor: Size {
    if tower < job.towers.size and anchor < job.anchors.size {
      if string(job, tower, anchor) returns line { line.tower == tower and safe_lines.has(line) }
    }
  }

  proof no_line_is_missed(search, picks, lines)
  proof no_twin_has_fewer_jacks(search, picks, lines)
  Plan { lines, surveys, within_reach: area.union(corridors) }
}

// The search only deals in positions in `lines`, so it can't come up with an unsafe one.
type Search { job: read Job, lines: [Line], corridors: [Area], minimums: minimums.Minimums }
  claim @corridors.size == @lines.size and every line in @lines { line.tower < @job.towers.size }

fn Search.choose(self) -> List<Size> {
  claim @all_sound(result) and @is_finished(result) and @none_outdone(@job.timber, result)
  claim every pick in @first_picks() { result.has(pick) }
  claim if @is_finished(@first_picks()) { is_permutation(result, @first_picks()) }

  picks = @finish(@first_picks())
  spec finished = picks
  ordered = working_order.arrange(@lines, @job.towers.size, picks.sorted())
  proof order_is_ignored(self, finished, ordered)
  proof stays_finished(self, finished, ordered)
  ordered
}

// These are sound. But a site that's dropped here may be worth having after all, since the lines
// that took its timber may have been dropped too.
fn Search.first_picks(self) -> List<Size> {
  claim @all_sound(result) and @none_outdone(@job.timber, result)

  alone = parallel.filled_by(@job.towers.size, site => {
    @fan_area(site, @pick_lines([site], @job.timber))
  })

  var sites = @site_problem(alone).pick_with_exchanges()
  loop {
    picks = @pick_lines(sites, @job.timber)

    // Once the sites share out the lines, one may be left with too little to be worth the move.
    areas = @fan_areas(picks)
    kept = @site_problem(areas).pick_with_exchanges()
    proof same_setups(self, @site_problem(areas), picks, sites)
    if kept == sites { return picks }
    sites = kept
  }
}

// `left` is the timber in each cell, or 0 if one of the picks reaches it.
data Progress { picks: List<Size>, left: List<CellVolume> }

// Adds unused sites' fans and single lines, until any more would make the plan unsound.
fn Search.finish(self, first: [Size]) -> List<Size> {
  proved require @are_listed(first)

  // No line is lost, and whatever is added leaves the plan sound.
  claim every pick in first { result.has(pick) }
  claim result == first or @all_sound(result)
  claim if @none_outdone(@job.timber, first) { @none_outdone(@job.timber, result) }

  // It only stops once the plan is finished, and it leaves a finished plan as it is.
  claim @is_finished(result)
  claim if @is_finished(first) { result == first }

  var plan = Progress { picks: [], left: @job.timber }
  @add(edit plan, first)

  // An addition can make way for one that was turned down, so this goes round until there's none.
  loop {
    invariant first.is_prefix_of(plan.picks) and (plan.picks == first or @all_sound(plan.picks))
    invariant if @none_outdone(@job.timber, first) { @none_outdone(@job.timber, plan.picks) }
    invariant if @is_finished(first) { plan.picks == first }

    count = plan.picks.size
    @offer_fans(edit plan)
    @offer_lines(edit plan)
    if plan.picks.size == count { return plan.picks }
  }
}

spec fn Search.has_grown(self, before: Progress, after: Progress) -> Bool {
  @are_listed(after.picks)
    and @leaves(after.picks, after.left)
    and before.picks.is_prefix_of(after.picks)
    and (@none_outdone(@job.timber, after.picks) or not @none_outdone(@job.timber, before.picks))
    and if after.picks.size == before.picks.size {
      after == before
    } else {
      @all_sound(after.picks)
    }
}

fn Search.offer_fans(self, edit plan: Progress) {
  proved require @are_listed(plan.picks) and @leaves(plan.picks, plan.left)
  claim @has_grown(old plan, plan)
  claim (plan.picks.size == old plan.picks.size)
    == @no_fan_fits(old plan.picks, old plan.left, @job.towers.size)

  for site in 0..@job.towers.size {
    proof outdone_for_what_is_left(self, plan.picks, plan.left)
    if not @is_used(site, plan.picks) { @add_if_sound(edit plan, @pick_lines([site], plan.left)) }
  }
}

fn Search.offer_lines(self, edit plan: Progress) {
  proved require @are_listed(plan.picks) and @leaves(plan.picks, plan.left)
  claim @has_grown(old plan, plan)
  claim (plan.picks.size == old plan.picks.size) == @no_line_fits(old plan.picks, @lines.size)

  every_site = List.filled_by(@job.towers.size, site => Size(site))
  offered = @candidates(every_site, @job.timber)
  proof twins_fit_alike(self, plan.picks)
  prove every best: Size {
    if best < @lines.size and not @is_outdone(@job.timber, best) { offered.has(best) }
  } by {
    prove every_site[@lines[best].tower] == @lines[best].tower
  }

  for count, line in offered {
    invariant (plan.picks.size == old plan.picks.size)
      == every done in offered[..count] { not @all_sound(old plan.picks + [done]) }

    if @could_be_sound(plan, line) { @add_if_sound(edit plan, [line]) }
  }
}

fn Search.add_if_sound(self, edit plan: Progress, picks: [Size]) {
  proved require @are_listed(plan.picks) and @are_listed(picks) and @leaves(plan.picks, plan.left)
  proved require @none_outdone(@job.timber, picks)
  claim @has_grown(old plan, plan)
  claim plan.picks
    == if @all_sound(old plan.picks + picks) { old plan.picks + picks } else { old plan.picks }

  if not picks.is_empty() and @is_sound(plan.picks + picks) { @add(edit plan, picks) }
}

fn Search.add(self, edit plan: Progress, picks: [Size]) {
  proved require @leaves(plan.picks, plan.left)
  claim plan.picks == old plan.picks + picks and @leaves(plan.picks, plan.left)

  for pick in picks {
    plan.picks.push(pick)
    @corridors[pick].update(edit plan.left, _ => 0)
  }
}

// Whether a line would meet its own minimums. It spares nearly every line the slow `is_sound`.
fn Search.could_be_sound(self, plan: Progress, line: Size) -> Bool {
  proved require line < @lines.size and @leaves(plan.picks, plan.left)
  claim if @all_sound(plan.picks + [line]) { result }

  proof sound_line_adds_enough(self, plan.picks, plan.left, line)
  gain = @corridors[line].sum(plan.left.size, cell => plan.left[cell])
  gain >= @minimums.least_for_line()
    and (gain >= @minimums.setup or @is_used(@lines[line].tower, plan.picks))
}

// Whether each line and each setup adds timber that no other reaches, and at least its minimum.
fn Search.is_sound(self, picks: [Size]) -> Bool {
  proved require @are_listed(picks)
  claim result == @all_sound(picks)

  spec problem = @line_problem(@corridors, @job.timber)
  prove every cell: Int { problem.depth_of(picks, cell) == @depth_of(picks, cell) }
  prove every pick: Int {
    problem.share(picks, pick, 1) == @share(@job.timber, picks, pick, 1)
  }

  if not @line_problem(@corridors, @job.timber).is_sound(picks) { return false }
  (areas, sites) = (@fan_areas(picks), @sites(picks))
  proof same_setups(self, @site_problem(areas), picks, sites)
  @site_problem(areas).is_sound(sites)
}

fn Search.site_problem(self, areas: [Area]) -> Problem {
  Problem { areas, timber: @job.timber, minimum: @minimums.least_for_setup() }
}

fn Search.line_problem(self, areas: [Area], timber: [CellVolume]) -> Problem {
  Problem { areas, timber, minimum: @minimums.least_for_line() }
}

fn Search.pick_lines(self, sites: [Size], timber: [CellVolume]) -> List<Size> {
  claim every pick in result { pick < @lines.size and sites.has(@lines[pick].tower) }

  // Each line that's picked adds enough, and no other from these sites would.
  claim @has_sound_lines(timber, result) and @none_outdone(timber, result)
  claim every other, line in @lines {
    if sites.has(line.tower) {
      not soundness.is_enough(@share(timber, result, other, 0), @minimums.line)
    }
  }

  offered = @candidates(sites, timber)
  areas = offered.map(index => @corridors[index])
  picked = @line_problem(areas, timber).pick()
  picks = picked.map(pick => offered[pick])
  proof same_shares(self, @line_problem(areas, timber), offered, picked, picks)
  proof twins_stand_in(self, timber, picks)
  picks
}

// Returns the lines from these sites, in order. Climbing is slow, so it leaves out any line whose
// cells of `timber` are exactly those of another from its site that has fewer jacks.
fn Search.candidates(self, sites: [Size], timber: [CellVolume]) -> List<Size> {
  claim every pick: Size {
    result.has(pick)
      == (pick < @lines.size and sites.has(@lines[pick].tower) and not @is_outdone(timber, pick))
  }

  listed = List
    .filled_by(@lines.size, index => Size(index))
    .filter(index => sites.has(@lines[index].tower))
  if listed.all(index => @lines[index].trees.is_empty()) { return listed }

  // Checksums spare nearly every pair of lines the slow comparison of their cells.
  checksums = listed.map(line => @checksum(timber, line))
  var kept = List<Size>()
  for at, line in listed {
    invariant every pick: Size {
      kept.has(pick) == (listed[..at].has(pick) and not @is_outdone(timber, pick))
    }

    if not @has_better_twin(timber, listed, checksums, at) { kept.push(line) }
  }

  kept
}

fn Search.has_better_twin(
  self,
  timber: [CellVolume],
  listed: [Size],
  checksums: [Int],
  at: Size,
) -> Bool {
  proved require checksums.size == listed.size and at < listed.size
  proved require every place, line in listed {
    line < @lines.size and checksums[place] == @checksum_of(timber, line)
  }

  claim result == any other in listed { @outdoes(timber, other, listed[at]) }

  line = listed[at]
  for place, other in listed {
    if checksums[place] == checksums[at]
        and @lines[other].tower == @lines[line].tower
        and @lines[other].trees.size < @lines[line].trees.size
        and @reaches_all_of(timber, other, line)
        and @reaches_all_of(timber, line, other) {
      return true
    }
  }

  false
}

// Lines that reach the same cells of `timber` have the same checksum, and others seldom do.
fn Search.checksum(self, timber: [CellVolume], line: Size) -> Int {
  claim result == @checksum_of(timber, line)

  @corridors[line].sum(timber.size, cell => if timber[cell] > 0 { cell } else { 0 })
}

// Whether one line reaches each cell of `timber` that the other does.
fn Search.reaches_all_of(self, timber: [CellVolume], line: Size, other: Size) -> Bool {
  claim result == every cell, volume in timber {
    if volume > 0 and @covers(other, cell) { @covers(line, cell) }
  }

  missed = @corridors[other].sum(timber.size, cell => {
    if timber[cell] > 0 and not @corridors[line].has(cell) { 1 } else { 0 }
  })

  missed == 0
}

// Returns the sites that are used, in the job's order.
fn Search.sites(self, picks: [Size]) -> List<Size> {
  claim is_rising(result)
  claim every site: Size {
    result.has(site) == any pick in picks { @is_from(pick, site) }
  }

  List.filled_by(@job.towers.size, site => Size(site)).filter(site => @is_used(site, picks))
}

fn Search.is_used(self, site: Size, picks: [Size]) -> Bool {
  claim result == any pick in picks { @is_from(pick, site) }

  picks.any(pick => @lines[pick].tower == site)
}

fn Search.fan(self, site: Size, picks: [Size]) -> List<Size> {
  claim every pick: Size {
    result.count_of(pick) == if @is_from(pick, site) { picks.count_of(pick) } else { 0 }
  }

  claim every pick: Size {
    result.has(pick) == (picks.has(pick) and @is_from(pick, site))
  }

  picks.filter(pick => @lines[pick].tower == site)
}

fn Search.fan_area(self, site: Size, picks: [Size]) -> Area {
  claim every cell: Int { result.holds(cell) == @fan_covers(picks, site, cell) }

  area.union(@fan(site, picks).map(pick => @corridors[pick]))
}

fn Search.fan_areas(self, picks: [Size]) -> List<Area> {
  claim @are_fan_areas(picks, result)

  List.filled_by(@job.towers.size, site => @fan_area(site, picks))
}
