part of plan

// Two lines are from one site, and reach exactly the same cells of this timber.
spec fn Search.are_twins(self, timber: [CellVolume], a: Size, b: Size) -> Bool {
  a < @lines.size
    and b < @lines.size
    and @lines[a].tower == @lines[b].tower
    and every cell, volume in timber {
      if volume > 0 { @covers(a, cell) == @covers(b, cell) }
    }
}

spec fn Search.outdoes(self, timber: [CellVolume], other: Size, pick: Size) -> Bool {
  @are_twins(timber, other, pick) and @lines[other].trees.size < @lines[pick].trees.size
}

spec fn Search.is_outdone(self, timber: [CellVolume], pick: Size) -> Bool {
  any other: Size { @outdoes(timber, other, pick) }
}

spec fn Search.none_outdone(self, timber: [CellVolume], picks: [Size]) -> Bool {
  every pick in picks { not @is_outdone(timber, pick) }
}

spec fn Search.checksum_of(self, timber: [CellVolume], pick: Size) -> Int {
  range_list(0, timber.size)
    .sum(cell => if @covers(pick, cell) and timber[cell] > 0 { cell } else { 0 })
}

// Each line has a twin that isn't outdone, which may be itself.
proof fn has_best_twin(search: Search, timber: [CellVolume], pick: Size) {
  require pick < search.lines.size
  decreases search.lines[pick].trees.size
  claim any best: Size {
    search.are_twins(timber, best, pick) and not search.is_outdone(timber, best)
  }

  prove every other: Size {
    if search.outdoes(timber, other, pick) {
      any best: Size {
        search.are_twins(timber, best, pick) and not search.is_outdone(timber, best)
      }
    }
  } by {
    has_best_twin(search, timber, other)
  }
}

// Leaving out a line that's outdone loses no timber, since a twin that isn't would add as much.
proof fn twins_stand_in(search: Search, timber: [CellVolume], picks: [Size]) {
  claim every pick: Size {
    if pick < search.lines.size {
      any best: Size {
        best < search.lines.size
          and search.lines[best].tower == search.lines[pick].tower
          and not search.is_outdone(timber, best)
          and search.share(timber, picks, best, 0) == search.share(timber, picks, pick, 0)
      }
    }
  } by {
    has_best_twin(search, timber, pick)
  }
}

// If a plan would be sound with one more line, it would be with a twin that isn't outdone.
proof fn twins_fit_alike(search: Search, picks: [Size]) {
  spec timber = search.job.timber
  claim every pick: Size {
    if pick < search.lines.size and search.all_sound(picks + [pick]) {
      any best: Size {
        best < search.lines.size
          and not search.is_outdone(timber, best)
          and search.all_sound(picks + [best])
      }
    }
  } by {
    has_best_twin(search, timber, pick)
    prove every best: Size {
      if search.are_twins(timber, best, pick) { search.all_sound(picks + [best]) }
    } by {
      twin_is_sound_too(search, picks, pick, best)
    }
  }
}

proof fn twin_is_sound_too(search: Search, picks: [Size], a: Size, b: Size) {
  spec (timber, with_a, with_b) = (search.job.timber, picks + [a], picks + [b])

  require search.are_twins(timber, b, a), search.all_sound(with_a)

  claim search.all_sound(with_b)

  prove every cell, volume in timber {
    if volume > 0 {
      search.depth_of(with_a, cell) == search.depth_of(with_b, cell)
    }
  }

  prove every site: Int, cell: Int {
    if 0 <= cell < timber.size and timber[cell] > 0 {
      search.is_only_site(with_a, site, cell) == search.is_only_site(with_b, site, cell)
    }
  }
}

// Twins for all the timber are twins for the part of it that's left.
proof fn outdone_for_what_is_left(search: Search, picks: [Size], left: [CellVolume]) {
  require search.leaves(picks, left)
  claim every pick: Size {
    if search.is_outdone(search.job.timber, pick) { search.is_outdone(left, pick) }
  }
}

proof fn no_twin_has_fewer_jacks(search: Search, picks: [Size], chosen: [Line]) {
  require search.has_true_corridors(), search.are_at(picks, chosen)
  require search.none_outdone(search.job.timber, picks)
  claim every line in chosen {
    every other in search.lines {
      if other.tower == line.tower and other.trees.size < line.trees.size {
        not reach.has_same_timber(search.job, line, other)
      }
    }
  }
}
