// Parts of a segment whose ends are exact fractions of it, where a Stretch's are rounded to steps.
import ./geometry { Fraction, Segment, Travel }
import ./grid { Grid }
import ./units { max_length }

// The largest is eight times a cable's sag. The product of two still fits in an Int.
type Term = Int where 0 <= it <= 24 * max_length

// `part / whole` of the way along a segment. Unlike a Fraction, it isn't only for claims.
pub data Place { part: Term, whole: Term } where part <= whole and whole > 0

pub spec fn Place.fraction(self) -> Fraction { Fraction { part: @part, whole: @whole } }

pub fn Place.is_before(self, other: Place) -> Bool { @part * other.whole < other.part * @whole }

// It includes both of these places.
pub data Interval { first: Place, last: Place } where not last.is_before(first)

pub spec fn is_in_order(a: Fraction, b: Fraction) -> Bool { a.part * b.whole <= b.part * a.whole }

pub spec fn Interval.has(self, at: Fraction) -> Bool {
  is_in_order(@first.fraction(), at) and is_in_order(at, @last.fraction())
}

// Returns where the coordinate is from `low` to `high`.
fn between(travel: Travel, low: Int, high: Int) -> Interval? {
  require low <= high
  claim every at: Fraction {
    travel.lies_between(at, low, high) == (result is some(found) and found.has(at))
  }

  if max(travel.start, travel.end) < low or min(travel.start, travel.end) > high { return none }
  if travel.start == travel.end {
    return Interval { first: Place { part: 0, whole: 1 }, last: Place { part: 1, whole: 1 } }
  }

  whole = (travel.end - travel.start).abs()
  near = if travel.start < travel.end { low - travel.start } else { travel.start - high }
  Interval {
    first: Place { part: max(near, 0), whole },
    last: Place { part: min(near + high - low, whole), whole },
  }
}

fn Interval.overlap(self, other: Interval) -> Interval? {
  claim every at: Fraction {
    (@has(at) and other.has(at)) == (result is some(found) and found.has(at))
  }

  first = if @first.is_before(other.first) { other.first } else { @first }
  last = if @last.is_before(other.last) { @last } else { other.last }
  if last.is_before(first) { none } else { Interval { first, last } }
}

// Returns where the segment is over a cell, or touches it.
pub fn over_cell(grid: Grid, segment: Segment, cell: Int) -> Interval? {
  require 0 <= cell < grid.columns * grid.rows
  claim every at: Fraction {
    grid.is_at(segment, at, cell) == (result is some(found) and found.has(at))
  }

  (column, row) = (cell % grid.columns, cell / grid.columns)
  in_column = try between(segment.x(), column * grid.cell_size, (column + 1) * grid.cell_size)
  in_row = try between(segment.y(), row * grid.cell_size, (row + 1) * grid.cell_size)
  in_column.overlap(in_row)
}
