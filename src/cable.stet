// The shape of a loaded cable: a parabola that hangs below the straight line between its ends.
part cable_exact, cable_stepped

import ./geometry { Fraction }
import ./interval { Interval, Place }
import ./units { Percent, Step, ceil_sqrt, max_length, steps }

pub type Height = Int where -max_length <= it <= 2 * max_length
pub type Distance = Int where 0 <= it <= 3 * max_length

// `start` and `end` are above sea level, `span` is horizontal, and `sag` is the drop at midspan.
pub data Cable { start: Height, end: Height, span: Distance, sag: Distance }

pub fn hang(start: Height, end: Height, span: Distance, allowance: Percent) -> Cable {
  claim result.start == start and result.end == end and result.span == span

  // The sag is the engineer's whole allowance, rounded up to a millimetre.
  claim (result.sag - 1) * 10_000 < span * allowance.units <= result.sag * 10_000

  Cable { start, end, span, sag: (span * allowance.units).ceil_div(10_000) }
}

pub fn Cable.rise(self) -> Int { @end - @start }

// Whether `length` is at least sqrt(span² + rise² + 16 sag² / 3). That is the root mean square of
// the curve's speed, whose plain mean is its length, so it never falls short. On level ground it
// agrees with the usual span + 8 sag² / (3 span).
pub spec fn Cable.fits_in(self, length: Int) -> Bool {
  rise = @end - @start
  length >= 0 and 3 * length * length >= 3 * (@span * @span + rise * rise) + 16 * @sag * @sag
}

// Returns the length of cable that's in the air.
pub fn Cable.length(self) -> Int {
  claim @fits_in(result) and not @fits_in(result - 1)

  rise = @end - @start
  ceil_sqrt(@span * @span + rise * rise + (16 * @sag * @sag).ceil_div(3))
}
