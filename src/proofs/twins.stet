part of twins

// Two lines are from one site, and reach exactly the same cells of this timber.
spec fn are_twins(search: Search, timber: [CellVolume], a: Size, b: Size) -> Bool {
  a < search.lines.size
    and b < search.lines.size
    and search.lines[a].tower == search.lines[b].tower
    and every cell, volume in timber {
      if volume > 0 { search.covers(a, cell) == search.covers(b, cell) }
    }
}

spec fn outdoes(search: Search, timber: [CellVolume], other: Size, pick: Size) -> Bool {
  are_twins(search, timber, other, pick)
    and search.lines[other].trees.size < search.lines[pick].trees.size
}

pub spec fn is_outdone(search: Search, timber: [CellVolume], pick: Size) -> Bool {
  any other: Size { outdoes(search, timber, other, pick) }
}

pub spec fn none_outdone(search: Search, timber: [CellVolume], picks: [Size]) -> Bool {
  every pick in picks { not is_outdone(search, timber, pick) }
}

spec fn checksum_of(search: Search, timber: [CellVolume], pick: Size) -> Int {
  range_list(0, timber.size)
    .sum(cell => if search.covers(pick, cell) and timber[cell] > 0 { cell } else { 0 })
}

// Each line has a twin that isn't outdone, which may be itself.
proof fn has_best_twin(search: Search, timber: [CellVolume], pick: Size) {
  require pick < search.lines.size
  decreases search.lines[pick].trees.size
  claim any best: Size {
    are_twins(search, timber, best, pick) and not is_outdone(search, timber, best)
  }

  prove every other: Size {
    if outdoes(search, timber, other, pick) {
      any best: Size {
        are_twins(search, timber, best, pick) and not is_outdone(search, timber, best)
      }
    }
  } by {
    has_best_twin(search, timber, other)
  }
}

// Leaving out a line that's outdone loses no timber, since a twin that isn't would add as much.
pub proof fn stand_in(search: Search, timber: [CellVolume], picks: [Size]) {
  claim every pick: Size {
    if pick < search.lines.size {
      any best: Size {
        best < search.lines.size
          and search.lines[best].tower == search.lines[pick].tower
          and not is_outdone(search, timber, best)
          and search.share(timber, picks, best, 0) == search.share(timber, picks, pick, 0)
      }
    }
  } by {
    has_best_twin(search, timber, pick)
  }
}

// If a plan would be sound with one more line, it would be with a twin that isn't outdone.
pub proof fn fit_alike(search: Search, picks: [Size]) {
  spec timber = search.job.timber
  claim every pick: Size {
    if pick < search.lines.size and search.all_sound(picks + [pick]) {
      any best: Size {
        best < search.lines.size
          and not is_outdone(search, timber, best)
          and search.all_sound(picks + [best])
      }
    }
  } by {
    has_best_twin(search, timber, pick)
    prove every best: Size {
      if are_twins(search, timber, best, pick) { search.all_sound(picks + [best]) }
    } by {
      twin_is_sound_too(search, picks, pick, best)
    }
  }
}

proof fn twin_is_sound_too(search: Search, picks: [Size], a: Size, b: Size) {
  spec (timber, with_a, with_b) = (search.job.timber, picks + [a], picks + [b])

  require are_twins(search, timber, b, a), search.all_sound(with_a)

  claim search.all_sound(with_b)

  prove every cell, volume in timber {
    if volume > 0 {
      search.depth_of(with_a, cell) == search.depth_of(with_b, cell)
    }
  }

  prove every site: Int, cell: Int {
    if 0 <= cell < timber.size and timber[cell] > 0 {
      search.is_only_site(with_a, site, cell) == search.is_only_site(with_b, site, cell)
    }
  }
}

pub proof fn none_has_fewer_jacks(search: Search, picks: [Size], chosen: [Line]) {
  require search.has_true_corridors(), search.are_at(picks, chosen)
  require none_outdone(search, search.job.timber, picks)
  claim every line in chosen {
    every other in search.lines {
      if other.tower == line.tower and other.trees.size < line.trees.size {
        not reach.has_same_timber(search.job, line, other)
      }
    }
  }
}
