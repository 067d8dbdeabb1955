// Finishes a plan, by adding the fans and lines that the first picks missed.
part proofs/finishing

import ./lines { Line }
import ./picking { pick_lines }
import ./search { Search, order_is_ignored, same_soundness }
import ./soundness
import ./twins
import ./units { CellVolume }

// `left` is the timber in each cell, or 0 if one of the picks reaches it.
data Progress { picks: List<Size>, left: List<CellVolume> }

// Adds unused sites' fans and single lines, until any more would make the plan unsound.
pub fn finish(search: Search, first: [Size]) -> List<Size> {
  proved require search.are_listed(first)

  // No line is lost, and whatever is added leaves the plan sound.
  claim every pick in first { result.has(pick) }
  claim result == first or search.all_sound(result)
  claim if twins.none_outdone(search, search.job.timber, first) {
    twins.none_outdone(search, search.job.timber, result)
  }

  // It only stops once the plan is finished, and it leaves a finished plan as it is.
  claim is_finished(search, result)
  claim if is_finished(search, first) { result == first }

  var plan = Progress { picks: [], left: search.job.timber }
  add(search, edit plan, first)

  // An addition can make way for one that was turned down, so this goes round until there's none.
  loop {
    invariant first.is_prefix_of(plan.picks)
      and (plan.picks == first or search.all_sound(plan.picks))
    invariant if twins.none_outdone(search, search.job.timber, first) {
      twins.none_outdone(search, search.job.timber, plan.picks)
    }

    invariant if is_finished(search, first) { plan.picks == first }

    count = plan.picks.size
    offer_fans(search, edit plan)
    offer_lines(search, edit plan)
    if plan.picks.size == count { return plan.picks }
  }
}

spec fn has_grown(search: Search, before: Progress, after: Progress) -> Bool {
  search.are_listed(after.picks)
    and leaves(search, after.picks, after.left)
    and before.picks.is_prefix_of(after.picks)
    and (twins.none_outdone(search, search.job.timber, after.picks)
      or not twins.none_outdone(search, search.job.timber, before.picks))
    and if after.picks.size == before.picks.size {
      after == before
    } else {
      search.all_sound(after.picks)
    }
}

fn offer_fans(search: Search, edit plan: Progress) {
  proved require search.are_listed(plan.picks) and leaves(search, plan.picks, plan.left)
  claim has_grown(search, old plan, plan)
  claim (plan.picks.size == old plan.picks.size)
    == no_fan_fits(search, old plan.picks, old plan.left, search.job.towers.size)

  for site in 0..search.job.towers.size {
    proof outdone_for_what_is_left(search, plan.picks, plan.left)
    if not search.is_used(site, plan.picks) {
      add_if_sound(search, edit plan, pick_lines(search, [site], plan.left))
    }
  }
}

fn offer_lines(search: Search, edit plan: Progress) {
  proved require search.are_listed(plan.picks) and leaves(search, plan.picks, plan.left)
  claim has_grown(search, old plan, plan)
  claim (plan.picks.size == old plan.picks.size)
    == no_line_fits(search, old plan.picks, search.lines.size)

  every_site = List.filled_by(search.job.towers.size, site => Size(site))
  offered = twins.candidates(search, every_site, search.job.timber)
  proof twins.fit_alike(search, plan.picks)
  prove every best: Size {
    if best < search.lines.size and not twins.is_outdone(search, search.job.timber, best) {
      offered.has(best)
    }
  } by {
    prove every_site[search.lines[best].tower] == search.lines[best].tower
  }

  for count, line in offered {
    invariant (plan.picks.size == old plan.picks.size)
      == every done in offered[..count] { not search.all_sound(old plan.picks + [done]) }

    if could_be_sound(search, plan, line) { add_if_sound(search, edit plan, [line]) }
  }
}

fn add_if_sound(search: Search, edit plan: Progress, picks: [Size]) {
  proved require search.are_listed(plan.picks)
    and search.are_listed(picks)
    and leaves(search, plan.picks, plan.left)
  proved require twins.none_outdone(search, search.job.timber, picks)
  claim has_grown(search, old plan, plan)
  claim plan.picks
    == if search.all_sound(old plan.picks + picks) {
      old plan.picks + picks
    } else {
      old plan.picks
    }

  if not picks.is_empty() and search.is_sound(plan.picks + picks) { add(search, edit plan, picks) }
}

fn add(search: Search, edit plan: Progress, picks: [Size]) {
  proved require leaves(search, plan.picks, plan.left)
  claim plan.picks == old plan.picks + picks and leaves(search, plan.picks, plan.left)

  for pick in picks {
    plan.picks.push(pick)
    search.corridors[pick].update(edit plan.left, _ => 0)
  }
}

// Whether a line would meet its own minimums. It spares nearly every line the slow `is_sound`.
fn could_be_sound(search: Search, plan: Progress, line: Size) -> Bool {
  proved require line < search.lines.size and leaves(search, plan.picks, plan.left)
  claim if search.all_sound(plan.picks + [line]) { result }

  proof sound_line_adds_enough(search, plan.picks, plan.left, line)
  gain = search.corridors[line].sum(plan.left.size, cell => plan.left[cell])
  gain >= search.minimums.least_for_line()
    and (gain >= search.minimums.setup or search.is_used(search.lines[line].tower, plan.picks))
}
