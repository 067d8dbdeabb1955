part of jacks

spec fn Jack.can_hang(self, job: Job, track: Segment) -> Bool {
  safety.can_hang_jack(job, track, @tree, @along, @height)
}

spec fn EndSpan.is_hung(self, job: Job, track: Segment) -> Bool {
  @jack.can_hang(job, track)
    and @span.portion.whole == safety.squared_length(track)
    and safety.is_hung(job, @span)
}

spec fn EndSpan.leaves(self, start: Height) -> Bool {
  @span.portion.from == 0
    and @span.cable.start == start
    and @span.portion.to == @jack.along
    and @span.cable.end == @jack.height
}

spec fn EndSpan.arrives(self, end: Height) -> Bool {
  @span.portion.from == @jack.along
    and @span.cable.start == @jack.height
    and @span.portion.to == @span.portion.whole
    and @span.cable.end == end
}

spec fn EndSpans.belong_to(self, job: Job, direct: Line) -> Bool {
  [single] = direct.spans else return false
  (every found in @firsts {
    found.is_hung(job, direct.track) and found.leaves(single.cable.start)
  })
    and every found in @lasts {
      found.is_hung(job, direct.track) and found.arrives(single.cable.end)
    }
}

// The line is a single span, from a tower outside every strip to an approved anchor.
spec fn has_safe_ends(job: Job, direct: Line) -> Bool {
  safety.is_strung_exactly(job, direct)
    and job.anchors[direct.anchor].is_approved
    and not safety.stands_in_strip(job, direct.track.start)
}

spec fn safely_replaces(job: Job, line: Line, direct: Line) -> Bool {
  line.tower == direct.tower and line.anchor == direct.anchor and safety.is_safe(job, line)
}

// A break that's within a limit with the line's length rounded up is within it with the true one.
proof fn squares_keep_order(drop: Int, length: Int, squared: Int, runs: Int, units: Int) {
  require drop >= 0,
    length >= 0,
    runs > 0,
    squared <= length * length,
    drop * length <= units * runs
  claim every limit: Int {
    if units <= limit { drop * drop * squared <= (limit * runs) * (limit * runs) }
  } by {
    prove 0 <= drop * length <= limit * runs
    prove drop * drop * squared <= (drop * length) * (drop * length)
  }
}
