// Picks a few areas that between them cover the timber. It serves for both tower sites and lines.
// This is set cover, so the search is a heuristic and may miss the very fewest.
import ./area { Area }
import ./units { CellVolume }

// An area is only worth picking for `minimum` of timber that no other pick covers.
pub data Problem { areas: [Area], timber: [CellVolume], minimum: Int } where minimum >= 1

// `depth` counts the picks that cover each cell, and `volume` is all the timber that's covered.
type Choice { picks: List<Size>, depth: List<u32>, volume: Int }

// Returns positions in `areas`, in order. Every pick is worthwhile, and no further area would be.
pub fn Problem.pick(self) -> List<Size> { @first_choice().picks.sorted() }

// Does the same, and then tries each other area in place of one or more of the picks. That's too
// slow for thousands of areas.
pub fn Problem.pick_with_exchanges(self) -> List<Size> {
  var best = @first_choice(), has_improved = true
  while has_improved {
    has_improved = false
    for newcomer in 0..@areas.size {
      if best.picks.has(newcomer) { continue }
      var trial = best
      @add(edit trial, newcomer)
      while @weakest(trial, except: newcomer) is some(pick) { @remove(edit trial, pick) }
      @settle(edit trial)
      if @merit(trial) > @merit(best) {
        best = trial
        has_improved = true
      }
    }
  }

  best.picks.sorted()
}

pub fn Problem.are_worthwhile(self, picks: [Size]) -> Bool {
  var choice = @empty_choice()
  for pick in picks { @add(edit choice, pick) }
  @weakest(choice) is none
}

// Each pick costs the minimum, and fewer picks win a tie.
fn Problem.merit(self, choice: Choice) -> (Int, Int) {
  (choice.volume - @minimum * choice.picks.size, -choice.picks.size)
}

fn Problem.empty_choice(self) -> Choice {
  Choice { picks: [], depth: List.filled(@timber.size, 0), volume: 0 }
}

fn Problem.first_choice(self) -> Choice {
  var choice = @empty_choice()
  @settle(edit choice)
  choice
}

// This ends, because a removal raises the net volume and an addition never lowers it.
fn Problem.settle(self, edit choice: Choice) {
  @add_greedily(edit choice)
  while @weakest(choice) is not none {
    while @weakest(choice) is some(pick) { @remove(edit choice, pick) }
    @add_greedily(edit choice)
  }
}

fn Problem.add_greedily(self, edit choice: Choice) {
  // Gains only shrink as areas are added, so just the leader's has to be brought up to date.
  var gains = List.filled_by(@areas.size, index => @volume_at_depth(choice, index, 0))
  while gains.find_max_by(gain => gain) is some(leader) and gains[leader] >= @minimum {
    gain = @volume_at_depth(choice, leader, 0)
    if gain == gains[leader] { @add(edit choice, leader) } else { gains[leader] = gain }
  }
}

// Returns the pick that adds the least, if it isn't worthwhile.
fn Problem.weakest(self, choice: Choice, except: Size? = none) -> Size? {
  others = choice.picks.filter(pick => pick != except)
  pick = try others.min_by(other => @volume_at_depth(choice, other, 1))
  if @volume_at_depth(choice, pick, 1) < @minimum { pick } else { none }
}

// Returns the timber in one area that exactly `depth` picks cover.
fn Problem.volume_at_depth(self, choice: Choice, index: Size, depth: u32) -> Int {
  @areas[index].sum(@timber.size, cell => if choice.depth[cell] == depth {
    @timber[cell]
  } else {
    0
  })
}

fn Problem.add(self, edit choice: Choice, index: Size) {
  choice.volume += @volume_at_depth(choice, index, 0)
  choice.picks.push(index)
  @areas[index].update(edit choice.depth, depth => depth + 1)
}

fn Problem.remove(self, edit choice: Choice, index: Size) {
  choice.volume -= @volume_at_depth(choice, index, 1)
  choice.picks.retain(pick => pick != index)
  @areas[index].update(edit choice.depth, depth => depth - 1)
}
