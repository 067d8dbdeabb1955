part of search

// The search's claims are about positions in its lists. `same_soundness` turns them into claims
// about lines.

pub spec fn Search.are_listed(self, picks: [Size]) -> Bool {
  every pick in picks { pick < @lines.size }
}

pub spec fn Search.covers(self, pick: Int, cell: Int) -> Bool {
  0 <= pick < @corridors.size and @corridors[pick].holds(cell)
}

pub spec fn Search.is_from(self, pick: Int, site: Int) -> Bool {
  0 <= pick < @lines.size and @lines[pick].tower == site
}

pub spec fn Search.depth_of(self, picks: [Size], cell: Int) -> Int {
  picks.count(pick => @covers(pick, cell))
}

// The timber in one corridor that exactly `depth` picks reach.
pub spec fn Search.share(self, timber: [CellVolume], picks: [Size], pick: Int, depth: Int) -> Int {
  range_list(0, timber.size)
    .sum(cell => if @covers(pick, cell) and @depth_of(picks, cell) == depth {
      timber[cell]
    } else {
      0
    })
}

spec fn Search.fan_covers(self, picks: [Size], site: Int, cell: Int) -> Bool {
  any pick in picks { @is_from(pick, site) and @covers(pick, cell) }
}

pub spec fn Search.is_only_site(self, picks: [Size], site: Int, cell: Int) -> Bool {
  @fan_covers(picks, site, cell) and every pick in picks {
    if @covers(pick, cell) { @is_from(pick, site) }
  }
}

pub spec fn Search.setup_adds(self, picks: [Size], site: Int) -> Int {
  range_list(0, @job.timber.size)
    .sum(cell => if @is_only_site(picks, site, cell) { @job.timber[cell] } else { 0 })
}

pub spec fn Search.has_sound_lines(self, timber: [CellVolume], picks: [Size]) -> Bool {
  every pick in picks {
    soundness.is_enough(@share(timber, picks, pick, 1), @minimums.line)
  }
}

spec fn Search.has_sound_setups(self, picks: [Size]) -> Bool {
  every pick in picks {
    pick < @lines.size
      and soundness.is_enough(@setup_adds(picks, @lines[pick].tower), @minimums.setup)
  }
}

pub spec fn Search.all_sound(self, picks: [Size]) -> Bool {
  opaque
  @has_sound_lines(@job.timber, picks) and @has_sound_setups(picks)
}

spec fn Search.are_fan_areas(self, picks: [Size], areas: [Area]) -> Bool {
  areas.size == @job.towers.size and every site, found in areas {
    every cell: Int { found.holds(cell) == @fan_covers(picks, site, cell) }
  }
}

pub spec fn Search.has_true_corridors(self) -> Bool {
  every pick, line in @lines {
    every cell: Int { @covers(pick, cell) == reach.is_reached(@job, line, cell) }
  }
}

pub spec fn Search.are_at(self, picks: [Size], chosen: [Line]) -> Bool {
  chosen.size == picks.size
    and every at, pick in picks { pick < @lines.size and chosen[at] == @lines[pick] }
}

pub proof fn same_soundness(search: Search, picks: [Size], chosen: [Line]) {
  require search.has_true_corridors(), search.are_at(picks, chosen)
  claim search.all_sound(picks) == soundness.is_sound(search.job, search.minimums, chosen)

  spec job = search.job
  prove every cell: Int {
    search.depth_of(picks, cell) == chosen.count(line => reach.is_reached(job, line, cell))
  }

  prove every at, pick in picks {
    search.share(job.timber, picks, pick, 1) == soundness.line_adds(job, chosen, chosen[at])
  }

  prove every site: Int, cell: Int {
    search.is_only_site(picks, site, cell) == soundness.is_only_site(job, chosen, site, cell)
  }

  prove every site: Int {
    search.setup_adds(picks, site) == soundness.setup_adds(job, chosen, site)
  }
}

pub proof fn order_is_ignored(search: Search, a: [Size], b: [Size]) {
  require is_permutation(a, b)
  claim search.all_sound(a) == search.all_sound(b)

  prove every cell: Int { search.depth_of(a, cell) == search.depth_of(b, cell) }

  prove every site: Int, cell: Int {
    search.is_only_site(a, site, cell) == search.is_only_site(b, site, cell)
  }
}

// A problem that has just the corridors that are `offered` gives each the same share.
pub proof fn same_shares(
  search: Search,
  problem: Problem,
  offered: [Size],
  local: [Size],
  picks: [Size],
) {
  require problem.areas.size == offered.size
  require every at, pick in offered {
    every cell: Int { problem.covers(at, cell) == search.covers(pick, cell) }
  }

  require picks.size == local.size,
    every at, index in local { index < offered.size and picks[at] == offered[index] }
  claim every at, pick in offered {
    problem.share(local, at, 0) == search.share(problem.timber, picks, pick, 0)
      and problem.share(local, at, 1) == search.share(problem.timber, picks, pick, 1)
  }

  prove every cell: Int {
    problem.depth_of(local, cell) == search.depth_of(picks, cell)
  }
}

spec fn is_rising(sites: [Size]) -> Bool {
  every i in 0..sites.size {
    every j in i + 1..sites.size { sites[i] < sites[j] }
  }
}

// A site is the only one to reach a cell when it's the only one whose fan's area covers it.
proof fn only_site(
  search: Search,
  problem: Problem,
  picks: [Size],
  sites: [Size],
  site: Size,
  cell: Int,
) {
  require search.are_fan_areas(picks, problem.areas), sites.has(site)
  require every pick in picks {
    pick < search.lines.size and sites.has(search.lines[pick].tower)
  }

  spec is_alone = problem.covers(site, cell) and problem.depth_of(sites, cell) == 1
  claim if is_alone { search.is_only_site(picks, site, cell) }
  claim if is_rising(sites) and search.is_only_site(picks, site, cell) { is_alone }
}

pub proof fn same_setups(search: Search, problem: Problem, picks: [Size], sites: [Size]) {
  require search.are_fan_areas(picks, problem.areas), problem.timber == search.job.timber
  require every pick in picks {
    pick < search.lines.size and sites.has(search.lines[pick].tower)
  }

  claim every site in sites {
    problem.share(sites, site, 1) <= search.setup_adds(picks, site)
  } by {
    prove every cell: Int {
      if problem.covers(site, cell) and problem.depth_of(sites, cell) == 1 {
        search.is_only_site(picks, site, cell)
      }
    } by {
      only_site(search, problem, picks, sites, site, cell)
    }
  }

  claim every site in sites {
    if is_rising(sites) {
      problem.share(sites, site, 1) == search.setup_adds(picks, site)
    }
  } by {
    prove every cell: Int {
      (problem.covers(site, cell) and problem.depth_of(sites, cell) == 1)
        == search.is_only_site(picks, site, cell)
    }
  }
}
