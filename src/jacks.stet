// Carries a line that's too low over one or two jacks, each hung from a tree.
part proofs/jacks

import ./cable { Height }
import ./clearance_stepped
import ./geometry { Segment }
import ./grid { Crossing }
import ./hurdles { Hurdles }
import ./job { Job }
import ./lines { Line }
import ./portion { Along, Portion }
import ./safety
import ./spans { Span, hang_over }
import ./units { Hundredths, Percent, ceil_quotient }

// Where a jack would hold a line. `tree` is a position in the job's list.
data Jack { tree: Size, along: Along, height: Height }

// Returns none if the tree can't carry a line on this track.
fn jack_from(job: Job, track: Segment, tree: Size) -> Jack? {
  claim if result is some(jack) { jack.can_hang(job, track) }

  listed = job.supports.trees[tree]
  along = track.projection(listed.support.at)
  is_between = 0 < along < track.start.squared_distance(track.end)
  if not listed.is_approved or not is_between { return none }
  if not track.passes_within(job.supports.max_offset, listed.support.at) { return none }
  proof geometry.foot_is_within(track, listed.support.at, job.supports.max_offset, along)
  Jack { tree, along, height: listed.support.top(job.terrain) }
}

// Returns the slope of one span less that of the next, rounded up. It's none if that's below 0 or
// above 100%, which no limit allows.
pub fn break_between(track: Segment, before: Span, after: Span) -> Percent? {
  claim every limit: Int {
    if result is some(found) and found.units <= limit {
      safety.breaks_within(limit, track, before, after)
    }
  }

  // A span's horizontal length is its portion's size over the track's length.
  (run_before, run_after) = (i128(before.portion.size()), i128(after.portion.size()))
  drop = before.cable.rise() * run_after - after.cable.rise() * run_before
  if drop < 0 { return none }
  units = ceil_quotient(drop * track.length() * 10_000, run_before * run_after)
  proof squares_keep_order(
    10_000 * drop,
    track.length(),
    safety.squared_length(track),
    run_before * run_after,
    units,
  )
  if units > 10_000 { none } else { Hundredths.units(Int(units)) }
}

fn can_pass(job: Job, track: Segment, before: Span, after: Span) -> Bool {
  claim if result {
    safety.breaks_within(job.supports.max_break.units, track, before, after)
  }

  break_between(track, before, after) is some(found) and found <= job.supports.max_break
}

fn is_clear(job: Job, line: Line, crossings: [Crossing]) -> Bool {
  proved require job.terrain.grid.has_all(line.track, crossings)
  claim if result {
    every span in line.spans { safety.clears_track_by_steps(job, line.track, span) }
  }

  line.spans.all(span => clearance_stepped.is_clear(job, span, crossings))
}

// A span between one end of the line and a jack, which no hurdle stops.
data EndSpan { jack: Jack, span: Span }

// Returns the line over the fewest jacks that make it safe, and among those the earliest listed
// trees, from the tower on. `direct` is the line as a single span.
pub fn carry(job: Job, direct: Line) -> Line? {
  proved require safety.is_strung_exactly(job, direct) and job.anchors[direct.anchor].is_approved
  proved require not safety.stands_in_strip(job, direct.track.start)
  claim if result is some(line) {
    line.tower == direct.tower and line.anchor == direct.anchor and safety.is_safe(job, line)
  }

  track = direct.track
  jacks = List
    .filled_by(job.supports.trees.size, tree => Size(tree))
    .filter_map(tree => jack_from(job, track, tree))
  prove every jack in jacks { jack.can_hang(job, track) }
  if jacks.is_empty() { return none }

  // Each end's span is tried on the hurdles once for each jack, and not again for each pair.
  crossings = job.terrain.grid.crossings(track)
  var course = Hurdles.new(job, track, crossings)
  (cable, whole) = (direct.spans[0].cable, direct.spans[0].portion.whole)
  var firsts = List<EndSpan>(), lasts = List<EndSpan>()
  for jack in jacks {
    invariant every found in firsts { found.is_hung(job, track) and found.leaves(cable.start) }
    invariant every found in lasts { found.is_hung(job, track) and found.arrives(cable.end) }

    first = hang_over(job, Portion { from: 0, to: jack.along, whole }, cable.start, jack.height)
    last = hang_over(job, Portion { from: jack.along, to: whole, whole }, jack.height, cable.end)
    if course.screen(first) == :passed { firsts.push(EndSpan { jack, span: first }) }

    if course.screen(last) == :passed { lasts.push(EndSpan { jack, span: last }) }
  }

  for first in firsts {
    last = lasts.first_where(last => last.jack == first.jack) else continue
    if not can_pass(job, track, first.span, last.span) { continue }
    line = Line { ..direct, trees: [first.jack.tree], spans: [first.span, last.span] }
    if line.cable_needed(job) <= job.rig.cable and is_clear(job, line, crossings) { return line }
  }

  for first in firsts {
    for last in lasts {
      if last.jack.along <= first.jack.along { continue }
      between = Portion { from: first.jack.along, to: last.jack.along, whole }
      if course.remembered_one_stops(between, first.jack.height, last.jack.height) { continue }
      middle = hang_over(job, between, first.jack.height, last.jack.height)
      if not can_pass(job, track, first.span, middle) { continue }
      if not can_pass(job, track, middle, last.span) { continue }
      line = Line {
        ..direct,
        trees: [first.jack.tree, last.jack.tree],
        spans: [first.span, middle, last.span],
      }

      if line.cable_needed(job) > job.rig.cable { continue }
      if course.screen(middle) == :stopped { continue }
      if is_clear(job, line, crossings) { return line }
    }
  }

  none
}
