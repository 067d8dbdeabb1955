// The middle third of a segment of 3 m, whose ends are both between two steps.
const third = Portion { from: 3_000_000, to: 6_000_000, whole: 9_000_000 }

expect third.length() == 1000
expect Portion { from: 0, to: 1_000_000, whole: 2_000_000 }.length() == 708

test "a portion meets the stretches that reach it, and no others" {
  expect not third.meets(Stretch { first: 0, last: 333_333 })
  expect third.meets(Stretch { first: 0, last: 333_334 })
  expect third.meets(Stretch { first: 666_666, last: steps })
  expect not third.meets(Stretch { first: 666_667, last: steps })
}

test "a stretch is cut off at the portion's ends" {
  expect third.steps_in(Stretch { first: 0, last: 500_000 }) == Stretch { first: 0, last: 500_000 }
  expect third.steps_in(Stretch { first: 400_000, last: steps })
    == Stretch { first: 200_000, last: steps }
}

test "a stretch is rounded outward to the portion's steps" {
  most = Portion { from: 0, to: 9, whole: 10 }
  expect most.steps_in(Stretch { first: 500_000, last: 550_000 })
    == Stretch { first: 555_555, last: 611_112 }
}

expect third.segment_step(0) == 333_333 and third.segment_step(500_000) == 500_000
