test "a cable meets its ends, and drops by the allowance at midspan" {
  cable = hang(120_000, 40_000, 300_000, 6)
  expect cable.height_at_step(0) == 120_000
  expect cable.height_at_step(steps / 2) == 80_000 - 18_000
  expect cable.height_at_step(steps) == 40_000
}

test "the lowest point is at the bottom of the curve, or the end nearest to it" {
  level = hang(20_000, 20_000, 100_000, 5)
  expect level.lowest_step(0, steps) == steps / 2
  expect level.lowest_step(0, 1000) == 1000
  expect level.lowest_step(900_000, steps) == 900_000
}

expect hang(0, 30_000, 40_000, 0).length() == 50_000
expect hang(0, 0, 100_000, 5).length() == 100_665

fn measured_length(cable: Cable) -> F64 {
  pieces = 500
  var length = 0.0
  for piece in 0..pieces {
    middle = (F64(piece) + 0.5) / F64(pieces)
    climb = F64(cable.end - cable.start) - 4.0 * F64(cable.sag) * (1.0 - 2.0 * middle)
    length += F64(cable.span).hypot(climb) / F64(pieces)
  }

  length
}

test "the length is never less than the curve measures" (cable: Cable) {
  expect F64(cable.length()) >= measured_length(cable) - 0.001
}

test "at a working sag, the length is over by less than 1%" {
  cable = hang(each(0, 100_000, 400_000), 0, 400_000, each(2, 6, 10))
  expect F64(cable.length()) < measured_length(cable) * 1.01
}
