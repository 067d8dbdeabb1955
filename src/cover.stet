// Picks a few areas that between them cover the timber. It serves for both tower sites and lines.
// This is set cover, so the search is a heuristic and may miss the very fewest.
part proofs/cover

import ./area { Area }
import ./units { CellVolume }

// Picks are sound if each has at least `minimum` of timber that no other pick covers.
pub data Problem { areas: [Area], timber: [CellVolume], minimum: Int } where minimum >= 1

pub spec fn Problem.covers(self, index: Int, cell: Int) -> Bool {
  0 <= index < @areas.size and @areas[index].holds(cell)
}

pub spec fn Problem.depth_of(self, picks: [Size], cell: Int) -> Int {
  picks.count(pick => @covers(pick, cell))
}

// The timber in one area that exactly `depth` picks cover. At 0 it's what the area would add to
// them, and at 1 it's what a pick adds to the others.
pub spec fn Problem.share(self, picks: [Size], index: Int, depth: Int) -> Int {
  range_list(0, @timber.size)
    .sum(cell => if @covers(index, cell) and @depth_of(picks, cell) == depth {
      @timber[cell]
    } else {
      0
    })
}

pub spec fn Problem.all_sound(self, picks: [Size]) -> Bool {
  every pick in picks { @share(picks, pick, 1) >= @minimum }
}

pub spec fn Problem.no_other_adds_enough(self, picks: [Size]) -> Bool {
  every index in 0..@areas.size { @share(picks, index, 0) < @minimum }
}

// `depth` counts the picks that cover each cell, and `volume` is all the timber that's covered.
type Choice { picks: List<Size>, depth: List<u32>, volume: Int }

spec fn Problem.is_tallied(self, choice: Choice) -> Bool {
  choice.depth.size == @timber.size
    and every cell, depth in choice.depth { depth == @depth_of(choice.picks, cell) }
}

spec fn Problem.is_settled(self, choice: Choice) -> Bool {
  @is_tallied(choice) and @all_sound(choice.picks) and @no_other_adds_enough(choice.picks)
}

// Returns positions in `areas`, in order. They're sound, and no other area would add the minimum.
pub fn Problem.pick(self) -> List<Size> {
  claim @all_sound(result) and @no_other_adds_enough(result)

  @sorted_picks(@first_choice())
}

// Does the same, and then tries each other area in place of one or more of the picks. That's too
// slow for thousands of areas.
pub fn Problem.pick_with_exchanges(self) -> List<Size> {
  claim @all_sound(result) and @no_other_adds_enough(result)

  var best = @first_choice(), has_improved = true
  while has_improved {
    invariant @is_settled(best)

    has_improved = false
    for newcomer in 0..@areas.size {
      if best.picks.has(newcomer) { continue }
      var trial = best
      @add(edit trial, newcomer)
      while @weakest(trial, except: newcomer) is some(pick) { @remove(edit trial, pick) }

      @settle(edit trial)
      if @merit(trial) > @merit(best) {
        best = trial
        has_improved = true
      }
    }
  }

  @sorted_picks(best)
}

fn Problem.sorted_picks(self, choice: Choice) -> List<Size> {
  claim if @is_settled(choice) { @all_sound(result) and @no_other_adds_enough(result) }

  picks = choice.picks.sorted()
  proof order_is_ignored(self, choice.picks, picks)
  picks
}

pub fn Problem.is_sound(self, picks: [Size]) -> Bool {
  claim result == @all_sound(picks)

  var choice = @empty_choice()
  for pick in picks { @add(edit choice, pick) }

  @weakest(choice) is none
}

// Each pick costs the minimum, and fewer picks win a tie.
fn Problem.merit(self, choice: Choice) -> (Int, Int) {
  (choice.volume - @minimum * choice.picks.size, -choice.picks.size)
}

fn Problem.empty_choice(self) -> Choice {
  claim @is_tallied(result) and result.picks.is_empty()

  Choice { picks: [], depth: List.filled(@timber.size, 0), volume: 0 }
}

fn Problem.first_choice(self) -> Choice {
  claim @is_settled(result)

  var choice = @empty_choice()
  @settle(edit choice)
  choice
}

// This ends, because a removal raises the net volume and an addition never lowers it.
fn Problem.settle(self, edit choice: Choice) {
  proved require @is_tallied(choice)
  claim @is_settled(choice)

  @add_greedily(edit choice)
  while @weakest(choice) is not none {
    while @weakest(choice) is some(pick) { @remove(edit choice, pick) }

    @add_greedily(edit choice)
  }
}

fn Problem.add_greedily(self, edit choice: Choice) {
  proved require @is_tallied(choice)
  claim @is_tallied(choice) and @no_other_adds_enough(choice.picks)

  // Gains only shrink as areas are added, so just the leader's has to be brought up to date.
  var gains = List.filled_by(@areas.size, index => @volume_at_depth(choice, index, 0))
  while gains.find_max_by(gain => gain) is some(leader) and gains[leader] >= @minimum {
    invariant every index, bound in gains { @share(choice.picks, index, 0) <= bound }

    gain = @volume_at_depth(choice, leader, 0)
    proof gains_shrink(self, choice.picks, leader)
    if gain == gains[leader] { @add(edit choice, leader) } else { gains[leader] = gain }
  }
}

// Returns the pick that adds the least, if that's less than the minimum.
fn Problem.weakest(self, choice: Choice, except: Size? = none) -> Size? {
  proved require @is_tallied(choice)
  claim if except is none { (result is none) == @all_sound(choice.picks) }

  others = choice.picks.filter(pick => pick != except)
  pick = try others.min_by(other => @volume_at_depth(choice, other, 1))
  if @volume_at_depth(choice, pick, 1) < @minimum { pick } else { none }
}

// Returns the timber in one area that exactly `depth` picks cover.
fn Problem.volume_at_depth(self, choice: Choice, index: Size, depth: u32) -> Int {
  claim if @is_tallied(choice) { result == @share(choice.picks, index, depth) }

  @areas[index].sum(@timber.size, cell => if choice.depth[cell] == depth {
    @timber[cell]
  } else {
    0
  })
}

fn Problem.add(self, edit choice: Choice, index: Size) {
  proved require @is_tallied(choice)
  claim @is_tallied(choice) and choice.picks == old choice.picks + [index]

  choice.volume += @volume_at_depth(choice, index, 0)
  choice.picks.push(index)
  @areas[index].update(edit choice.depth, depth => depth + 1)
}

fn Problem.remove(self, edit choice: Choice, index: Size) {
  proved require @is_tallied(choice)
  claim @is_tallied(choice)

  choice.volume -= @volume_at_depth(choice, index, 1)
  choice.picks.remove(choice.picks.find(index) else panic("only a pick is removed"))
  @areas[index].update(edit choice.depth, depth => depth - 1)
}
