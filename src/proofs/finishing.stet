part of finishing

// `left` is the timber that the picks don't reach.
spec fn leaves(search: Search, picks: [Size], left: [CellVolume]) -> Bool {
  left.size == search.job.timber.size and every cell, volume in left {
    volume == if search.depth_of(picks, cell) == 0 { search.job.timber[cell] } else { 0 }
  }
}

spec fn no_line_fits(search: Search, picks: [Size], count: Int) -> Bool {
  every line: Size {
    if line < count { not search.all_sound(picks + [line]) }
  }
}

// The site is unused, and the picks would still be sound with its fan for the timber that's left.
spec fn fan_fits(search: Search, picks: [Size], left: [CellVolume], site: Size) -> Bool {
  not (any pick in picks { search.is_from(pick, site) })
    and pick_lines(search, [site], left) returns _
    and pick_lines(search, [site], left).size > 0
    and search.all_sound(picks + pick_lines(search, [site], left))
}

spec fn no_fan_fits(search: Search, picks: [Size], left: [CellVolume], count: Int) -> Bool {
  every site: Size {
    if site < count { not fan_fits(search, picks, left, site) }
  }
}

pub spec fn is_finished(search: Search, picks: [Size]) -> Bool {
  no_line_fits(search, picks, search.lines.size) and any left: List<CellVolume> {
    leaves(search, picks, left) and no_fan_fits(search, picks, left, search.job.towers.size)
  }
}

// A line that leaves a plan sound adds its own minimum, and a setup's too if its site was unused.
proof fn sound_line_adds_enough(search: Search, picks: [Size], left: [CellVolume], line: Size) {
  require leaves(search, picks, left), line < search.lines.size

  spec gain = range_list(0, left.size)
    .sum(cell => if search.corridors[line].holds(cell) { left[cell] } else { 0 })
  spec (longer, site) = (picks + [line], search.lines[line].tower)
  claim if search.all_sound(longer) { soundness.is_enough(gain, search.minimums.line) }
  claim if search.all_sound(longer) and not (any pick in picks { search.is_from(pick, site) }) {
    gain >= search.minimums.setup
  }

  prove every cell: Int {
    if search.covers(line, cell) {
      search.depth_of(longer, cell) == search.depth_of(picks, cell) + 1
    }
  }

  prove search.share(search.job.timber, longer, line, 1) == gain
  if not (any pick in picks { search.is_from(pick, site) }) {
    prove every cell: Int {
      if search.is_only_site(longer, site, cell) {
        search.covers(line, cell) and search.depth_of(picks, cell) == 0
      }
    }

    prove search.setup_adds(longer, site) <= gain
  }
}

// Twins for all the timber are twins for the part of it that's left.
proof fn outdone_for_what_is_left(search: Search, picks: [Size], left: [CellVolume]) {
  require leaves(search, picks, left)
  claim every pick: Size {
    if twins.is_outdone(search, search.job.timber, pick) { twins.is_outdone(search, left, pick) }
  }
}

pub proof fn stays_finished(search: Search, a: [Size], b: [Size]) {
  require is_permutation(a, b), is_finished(search, a)
  claim is_finished(search, b)

  prove every line: Size { search.all_sound(a + [line]) == search.all_sound(b + [line]) } by {
    order_is_ignored(search, a + [line], b + [line])
  }

  prove every left: List<CellVolume>, site: Size {
    if fan_fits(search, b, left, site) { fan_fits(search, a, left, site) }
  } by {
    order_is_ignored(
      search,
      a + pick_lines(search, [site], left),
      b + pick_lines(search, [site], left),
    )
  }
}

pub proof fn no_line_is_missed(search: Search, picks: [Size], chosen: [Line]) {
  require search.has_true_corridors(), search.are_at(picks, chosen), is_finished(search, picks)
  claim every pick, line in search.lines {
    not soundness.is_sound(search.job, search.minimums, chosen + [line])
  } by {
    same_soundness(search, picks + [Size(pick)], chosen + [line])
  }
}
