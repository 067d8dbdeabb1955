// Chooses the tower sites, and then the fan of lines at each.
part proofs/finished

import parallel
import ./area { Area }
import ./job { Job }
import ./lines { Line, Survey, string, survey }
import ./minimums { Minimums }
import ./reach
import ./safety
import ./search { Search, order_is_ignored, same_setups, same_shares, same_soundness }
import ./soundness
import ./twins
import ./units { CellVolume }
import ./working_order

pub data Plan {
  lines: List<Line>,      // In working order, so each tower's are together.
  surveys: List<Survey>,  // One for each tower site, whether it's used or not.
  within_reach: Area,     // What all the safe lines would reach, whether they're chosen or not.
}

// The plan wouldn't be sound with one more line, from any site to any anchor, that `string` allows.
pub spec fn lacks_no_line(job: Job, minimums: Minimums, chosen: [Line]) -> Bool {
  opaque
  every tower: Size, anchor: Size {
    if tower < job.towers.size and anchor < job.anchors.size {
      if string(job, tower, anchor) returns line {
        not soundness.is_sound(job, minimums, chosen + [line])
      }
    }
  }
}

// Nor with the fan that a search of all the safe lines picks at an unused site, for what's left.
pub spec fn lacks_no_fan(job: Job, minimums: Minimums, plan: Plan) -> Bool {
  opaque
  any search: Search, picks: List<Size> {
    identical(search.job, job)
      and search.minimums == minimums
      and search.lines == plan.surveys.flat_map(found => found.lines)
      and search.has_true_corridors()
      and search.are_at(picks, plan.lines)
      and is_finished(search, picks)
  }
}

// No line that `string` allows from the same site has fewer jacks than a chosen one, and reaches
// exactly the same timber cells.
pub spec fn spares_jacks(job: Job, chosen: [Line]) -> Bool {
  opaque
  every line in chosen {
    every anchor: Size {
      if line.tower < job.towers.size and anchor < job.anchors.size {
        if string(job, line.tower, anchor) returns other {
          other.trees.size >= line.trees.size or not reach.has_same_timber(job, line, other)
        }
      }
    }
  }
}

pub fn draft(job: Job, minimums: Minimums) -> Plan {
  claim every line in result.lines { safety.is_safe(job, line) }
  claim soundness.is_sound(job, minimums, result.lines)
  claim lacks_no_line(job, minimums, result.lines)
  claim lacks_no_fan(job, minimums, result)
  claim spares_jacks(job, result.lines)

  // The surveys, from which those fans are picked, have every safe line.
  claim every tower: Size, anchor: Size {
    if tower < job.towers.size and anchor < job.anchors.size {
      if string(job, tower, anchor) returns line { result.surveys[tower].lines.has(line) }
    }
  }

  surveys = parallel.filled_by(job.towers.size, tower => survey(job, tower))
  safe_lines = surveys.flat_map(found => found.lines)
  corridors = parallel.map(safe_lines, line => reach.corridor(job, line))
  search = Search.new(job, safe_lines, corridors, minimums)
  picks = choose(search)
  lines = picks.map(pick => safe_lines[pick])
  proof same_soundness(search, picks, lines)
  prove every tower: Size, anchor: Size {
    if tower < job.towers.size and anchor < job.anchors.size {
      if string(job, tower, anchor) returns line { line.tower == tower and safe_lines.has(line) }
    }
  }

  proof no_line_is_missed(search, picks, lines)
  proof twins.none_has_fewer_jacks(search, picks, lines)
  Plan { lines, surveys, within_reach: area.union(corridors) }
}

fn choose(search: Search) -> List<Size> {
  claim search.all_sound(result)
    and is_finished(search, result)
    and twins.none_outdone(search, search.job.timber, result)
  claim every pick in first_picks(search) { result.has(pick) }
  claim if is_finished(search, first_picks(search)) { is_permutation(result, first_picks(search)) }

  picks = finish(search, first_picks(search))
  spec finished = picks
  ordered = working_order.arrange(search.lines, search.job.towers.size, picks.sorted())
  proof order_is_ignored(search, finished, ordered)
  proof stays_finished(search, finished, ordered)
  ordered
}

// These are sound. But a site that's dropped here may be worth having after all, since the lines
// that took its timber may have been dropped too.
fn first_picks(search: Search) -> List<Size> {
  claim search.all_sound(result) and twins.none_outdone(search, search.job.timber, result)

  alone = parallel.filled_by(search.job.towers.size, site => {
    search.fan_area(site, pick_lines(search, [site], search.job.timber))
  })

  var sites = search.site_problem(alone).pick_with_exchanges()
  loop {
    picks = pick_lines(search, sites, search.job.timber)

    // Once the sites share out the lines, one may be left with too little to be worth the move.
    areas = search.fan_areas(picks)
    kept = search.site_problem(areas).pick_with_exchanges()
    proof same_setups(search, search.site_problem(areas), picks, sites)
    if kept == sites { return picks }
    sites = kept
  }
}

// `left` is the timber in each cell, or 0 if one of the picks reaches it.
data Progress { picks: List<Size>, left: List<CellVolume> }

// Adds unused sites' fans and single lines, until any more would make the plan unsound.
fn finish(search: Search, first: [Size]) -> List<Size> {
  proved require search.are_listed(first)

  // No line is lost, and whatever is added leaves the plan sound.
  claim every pick in first { result.has(pick) }
  claim result == first or search.all_sound(result)
  claim if twins.none_outdone(search, search.job.timber, first) {
    twins.none_outdone(search, search.job.timber, result)
  }

  // It only stops once the plan is finished, and it leaves a finished plan as it is.
  claim is_finished(search, result)
  claim if is_finished(search, first) { result == first }

  var plan = Progress { picks: [], left: search.job.timber }
  add(search, edit plan, first)

  // An addition can make way for one that was turned down, so this goes round until there's none.
  loop {
    invariant first.is_prefix_of(plan.picks)
      and (plan.picks == first or search.all_sound(plan.picks))
    invariant if twins.none_outdone(search, search.job.timber, first) {
      twins.none_outdone(search, search.job.timber, plan.picks)
    }

    invariant if is_finished(search, first) { plan.picks == first }

    count = plan.picks.size
    offer_fans(search, edit plan)
    offer_lines(search, edit plan)
    if plan.picks.size == count { return plan.picks }
  }
}

spec fn has_grown(search: Search, before: Progress, after: Progress) -> Bool {
  search.are_listed(after.picks)
    and leaves(search, after.picks, after.left)
    and before.picks.is_prefix_of(after.picks)
    and (twins.none_outdone(search, search.job.timber, after.picks)
      or not twins.none_outdone(search, search.job.timber, before.picks))
    and if after.picks.size == before.picks.size {
      after == before
    } else {
      search.all_sound(after.picks)
    }
}

fn offer_fans(search: Search, edit plan: Progress) {
  proved require search.are_listed(plan.picks) and leaves(search, plan.picks, plan.left)
  claim has_grown(search, old plan, plan)
  claim (plan.picks.size == old plan.picks.size)
    == no_fan_fits(search, old plan.picks, old plan.left, search.job.towers.size)

  for site in 0..search.job.towers.size {
    proof outdone_for_what_is_left(search, plan.picks, plan.left)
    if not search.is_used(site, plan.picks) {
      add_if_sound(search, edit plan, pick_lines(search, [site], plan.left))
    }
  }
}

fn offer_lines(search: Search, edit plan: Progress) {
  proved require search.are_listed(plan.picks) and leaves(search, plan.picks, plan.left)
  claim has_grown(search, old plan, plan)
  claim (plan.picks.size == old plan.picks.size)
    == no_line_fits(search, old plan.picks, search.lines.size)

  every_site = List.filled_by(search.job.towers.size, site => Size(site))
  offered = twins.candidates(search, every_site, search.job.timber)
  proof twins.fit_alike(search, plan.picks)
  prove every best: Size {
    if best < search.lines.size and not twins.is_outdone(search, search.job.timber, best) {
      offered.has(best)
    }
  } by {
    prove every_site[search.lines[best].tower] == search.lines[best].tower
  }

  for count, line in offered {
    invariant (plan.picks.size == old plan.picks.size)
      == every done in offered[..count] { not search.all_sound(old plan.picks + [done]) }

    if could_be_sound(search, plan, line) { add_if_sound(search, edit plan, [line]) }
  }
}

fn add_if_sound(search: Search, edit plan: Progress, picks: [Size]) {
  proved require search.are_listed(plan.picks)
    and search.are_listed(picks)
    and leaves(search, plan.picks, plan.left)
  proved require twins.none_outdone(search, search.job.timber, picks)
  claim has_grown(search, old plan, plan)
  claim plan.picks
    == if search.all_sound(old plan.picks + picks) {
      old plan.picks + picks
    } else {
      old plan.picks
    }

  if not picks.is_empty() and search.is_sound(plan.picks + picks) { add(search, edit plan, picks) }
}

fn add(search: Search, edit plan: Progress, picks: [Size]) {
  proved require leaves(search, plan.picks, plan.left)
  claim plan.picks == old plan.picks + picks and leaves(search, plan.picks, plan.left)

  for pick in picks {
    plan.picks.push(pick)
    search.corridors[pick].update(edit plan.left, _ => 0)
  }
}

// Whether a line would meet its own minimums. It spares nearly every line the slow `is_sound`.
fn could_be_sound(search: Search, plan: Progress, line: Size) -> Bool {
  proved require line < search.lines.size and leaves(search, plan.picks, plan.left)
  claim if search.all_sound(plan.picks + [line]) { result }

  proof sound_line_adds_enough(search, plan.picks, plan.left, line)
  gain = search.corridors[line].sum(plan.left.size, cell => plan.left[cell])
  gain >= search.minimums.least_for_line()
    and (gain >= search.minimums.setup or search.is_used(search.lines[line].tower, plan.picks))
}

fn pick_lines(search: Search, sites: [Size], timber: [CellVolume]) -> List<Size> {
  claim every pick in result {
    pick < search.lines.size and sites.has(search.lines[pick].tower)
  }

  // Each line that's picked adds enough, and no other from these sites would.
  claim search.has_sound_lines(timber, result) and twins.none_outdone(search, timber, result)
  claim every other, line in search.lines {
    if sites.has(line.tower) {
      not soundness.is_enough(search.share(timber, result, other, 0), search.minimums.line)
    }
  }

  offered = twins.candidates(search, sites, timber)
  areas = offered.map(index => search.corridors[index])
  picked = search.line_problem(areas, timber).pick()
  picks = picked.map(pick => offered[pick])
  proof same_shares(search, search.line_problem(areas, timber), offered, picked, picks)
  proof twins.stand_in(search, timber, picks)
  picks
}
