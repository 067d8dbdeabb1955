// Lengths are whole millimetres and volumes are whole millilitres, so that every check is exact.

// 100 km. It's far beyond any forest block, and lets a squared length fit in an Int.
pub const max_length = 100_000_000

pub const metre = 1000
pub const cubic_metre = 1_000_000

// More than ten hectares of the densest forest hold. It lets a block's total fit in an Int.
pub const max_cell_volume = 10_000 * cubic_metre

pub type Length = Int where 0 <= it <= max_length

// A distance east or north of the grid's south-west corner.
pub type Coordinate = Int where -max_length <= it <= max_length

// The ground's height above sea level. No land is outside this range, so a value that is can't have
// been measured.
pub const min_elevation = -500 * metre
pub type Elevation = Int where min_elevation <= it <= 9000 * metre

pub type CellVolume = Int where 0 <= it <= max_cell_volume

// These are for reading. Their units are millimetres and millilitres.
pub type Metres = Decimal(3)
pub type CubicMetres = Decimal(6)

pub type Hundredths = Decimal(2)
pub type Percent = Hundredths where 0 <= it <= 100

// A place along a line is counted in millionths of the way from its start.
pub const steps = 1_000_000
pub type Step = Int where 0 <= it <= steps

// Returns the square root, rounded up.
pub fn ceil_sqrt(square: Int) -> Int {
  require square >= 0
  claim result >= 0 and result * result >= square
  claim result == 0 or (result - 1) * (result - 1) < square

  root = square.isqrt()
  if root * root == square { root } else { root + 1 }
}

// Divides, rounding up. An i128 has no `ceil_div`.
pub fn ceil_quotient(dividend: i128, divisor: i128) -> i128 {
  require dividend >= 0, divisor > 0
  claim (result - 1) * divisor < dividend <= result * divisor

  (dividend + divisor - 1) / divisor
}
