// Carries a line that's too low over one or two jacks, each hung from a tree.
part proofs/jacks

import ./cable { Height }
import ./clearance_stepped
import ./geometry { Segment }
import ./grid { Crossing }
import ./hurdles { Hurdles }
import ./job { Job }
import ./lines { Line }
import ./portion { Along, Portion }
import ./safety
import ./spans { Span, hang_over }
import ./units { Hundredths, Percent, ceil_quotient }

// Where a jack would hold a line. `tree` is a position in the job's list.
data Jack { tree: Size, along: Along, height: Height }

// Returns none if the tree can't carry a line on this track.
fn jack_from(job: Job, track: Segment, tree: Size) -> Jack? {
  claim if result is some(jack) { jack.can_hang(job, track) }

  listed = job.supports.trees[tree]
  along = track.projection(listed.holder.at)
  is_between = 0 < along < track.start.squared_distance(track.end)
  if not listed.is_approved or not is_between { return none }
  if not track.passes_within(job.supports.max_offset, listed.holder.at) { return none }
  proof geometry.foot_is_within(track, listed.holder.at, job.supports.max_offset, along)
  Jack { tree, along, height: listed.holder.top(job.terrain) }
}

fn jacks_along(job: Job, track: Segment) -> List<Jack> {
  claim every jack in result { jack.can_hang(job, track) }

  List
    .filled_by(job.supports.trees.size, tree => Size(tree))
    .filter_map(tree => jack_from(job, track, tree))
}

// Returns the slope of one span less that of the next, rounded up. It's none if that's below 0 or
// above 100%, which no limit allows.
pub fn break_between(track: Segment, before: Span, after: Span) -> Percent? {
  claim every limit: Int {
    if result is some(found) and found.units <= limit {
      safety.breaks_within(limit, track, before, after)
    }
  }

  // A span's horizontal length is its portion's size over the track's length.
  (run_before, run_after) = (i128(before.portion.size()), i128(after.portion.size()))
  drop = before.cable.rise() * run_after - after.cable.rise() * run_before
  if drop < 0 { return none }
  units = ceil_quotient(drop * track.length() * 10_000, run_before * run_after)
  proof squares_keep_order(
    10_000 * drop,
    track.length(),
    safety.squared_length(track),
    run_before * run_after,
    units,
  )
  if units > 10_000 { none } else { Hundredths.units(Int(units)) }
}

fn can_pass(job: Job, track: Segment, before: Span, after: Span) -> Bool {
  claim if result {
    safety.breaks_within(job.supports.max_break.units, track, before, after)
  }

  break_between(track, before, after) is some(found) and found <= job.supports.max_break
}

// A span between one end of the line and a jack.
data EndSpan { jack: Jack, span: Span }

// Those that no hurdle stops, from the tower and to the anchor, each in the order of their trees.
data EndSpans { firsts: List<EndSpan>, lasts: List<EndSpan> }

// Returns the line over the fewest jacks that make it safe, and among those the earliest listed
// trees, from the tower on. `direct` is the line as a single span.
pub fn carry(job: Job, direct: Line) -> Line? {
  proved require safety.is_strung_exactly(job, direct) and job.anchors[direct.anchor].is_approved
  proved require not safety.stands_in_strip(job, direct.track.start)
  claim if result is some(line) {
    line.tower == direct.tower and line.anchor == direct.anchor and safety.is_safe(job, line)
  }

  jacks = jacks_along(job, direct.track)

  // This spares a line with no trees the cost of its crossings and hurdles.
  if jacks.is_empty() { return none }
  crossings = job.terrain.grid.crossings(direct.track)
  var course = Hurdles.new(job, direct.track, crossings)
  ends = end_spans(job, direct, jacks, edit course)
  over_one_jack(job, direct, ends, crossings, edit course)
    else over_two_jacks(job, direct, ends, crossings, edit course)
}

// Screens each end's span once for each jack, so that it needn't be done again for each pair.
fn end_spans(job: Job, direct: Line, jacks: [Jack], edit course: Hurdles) -> EndSpans {
  proved require has_safe_ends(job, direct)
  proved require every jack in jacks { jack.can_hang(job, direct.track) }
  claim result.belong_to(job, direct)

  (cable, whole) = (direct.spans[0].cable, direct.spans[0].portion.whole)
  var firsts = List<EndSpan>(), lasts = List<EndSpan>()
  for jack in jacks {
    first = hang_over(job, Portion { from: 0, to: jack.along, whole }, cable.start, jack.height)
    last = hang_over(job, Portion { from: jack.along, to: whole, whole }, jack.height, cable.end)
    if course.screen(first) == :passed { firsts.push(EndSpan { jack, span: first }) }
    if course.screen(last) == :passed { lasts.push(EndSpan { jack, span: last }) }
  }

  EndSpans { firsts, lasts }
}

fn over_one_jack(
  job: Job,
  direct: Line,
  ends: EndSpans,
  crossings: [Crossing],
  edit course: Hurdles,
) -> Line? {
  proved require has_safe_ends(job, direct) and ends.belong_to(job, direct)
  proved require job.terrain.grid.has_all(direct.track, crossings)
  claim if result is some(line) { safely_replaces(job, line, direct) }

  for first in ends.firsts {
    last = ends.lasts.first_where(last => last.jack == first.jack) else continue
    if not can_pass(job, direct.track, first.span, last.span) { continue }
    line = Line { ..direct, trees: [first.jack.tree], spans: [first.span, last.span] }
    if accept(job, line, crossings, edit course) is some(safe) { return safe }
  }

  none
}

// There may be a great many pairs, so the quickest checks come first. Their order doesn't change
// the answer.
fn over_two_jacks(
  job: Job,
  direct: Line,
  ends: EndSpans,
  crossings: [Crossing],
  edit course: Hurdles,
) -> Line? {
  proved require has_safe_ends(job, direct) and ends.belong_to(job, direct)
  proved require job.terrain.grid.has_all(direct.track, crossings)
  claim if result is some(line) { safely_replaces(job, line, direct) }

  whole = direct.spans[0].portion.whole
  for first in ends.firsts {
    for last in ends.lasts {
      if last.jack.along <= first.jack.along { continue }
      between = Portion { from: first.jack.along, to: last.jack.along, whole }
      if course.remembered_one_stops(between, first.jack.height, last.jack.height) { continue }
      middle = hang_over(job, between, first.jack.height, last.jack.height)
      if not can_pass(job, direct.track, first.span, middle) { continue }
      if not can_pass(job, direct.track, middle, last.span) { continue }
      line = Line {
        ..direct,
        trees: [first.jack.tree, last.jack.tree],
        spans: [first.span, middle, last.span],
      }

      if accept(job, line, crossings, edit course) is some(safe) { return safe }
    }
  }

  none
}

// Makes the last checks, from the quickest to the slowest, and returns the line if it passes. Only
// a span between two jacks has yet to be screened.
fn accept(job: Job, take line: Line, crossings: [Crossing], edit course: Hurdles) -> Line? {
  proved require job.terrain.grid.has_all(line.track, crossings)
  claim if result is some(found) {
    found == old line
      and safety.fits_cable(job, found)
      and every span in found.spans { safety.clears_track_by_steps(job, found.track, span) }
  }

  if line.cable_needed(job) > job.rig.cable { return none }
  if line.spans is [_, middle, _] and course.screen(middle) == :stopped { return none }
  if line.spans.all(span => clearance_stepped.is_clear(job, span, crossings)) { line } else { none }
}
