part of jacks

spec fn Jack.can_hang(self, job: Job, track: Segment) -> Bool {
  safety.can_hang_jack(job, track, @tree, @along, @height)
}

spec fn EndSpan.is_hung(self, job: Job, track: Segment) -> Bool {
  @jack.can_hang(job, track)
    and @span.portion.whole == safety.squared_length(track)
    and safety.is_hung(job, @span)
}

spec fn EndSpan.leaves(self, start: Height) -> Bool {
  @span.portion.from == 0
    and @span.cable.start == start
    and @span.portion.to == @jack.along
    and @span.cable.end == @jack.height
}

spec fn EndSpan.arrives(self, end: Height) -> Bool {
  @span.portion.from == @jack.along
    and @span.cable.start == @jack.height
    and @span.portion.to == @span.portion.whole
    and @span.cable.end == end
}

// A break that's within a limit with the line's length rounded up is within it with the true one.
proof fn squares_keep_order(drop: Int, length: Int, squared: Int, runs: Int, units: Int) {
  require drop >= 0,
    length >= 0,
    runs > 0,
    squared <= length * length,
    drop * length <= units * runs
  claim every limit: Int {
    if units <= limit { drop * drop * squared <= (limit * runs) * (limit * runs) }
  } by {
    prove 0 <= drop * length <= limit * runs
    prove drop * drop * squared <= (drop * length) * (drop * length)
  }
}
