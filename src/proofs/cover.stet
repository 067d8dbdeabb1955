part of cover

proof fn order_is_ignored(problem: Problem, a: [Size], b: [Size]) {
  require is_permutation(a, b)
  claim problem.all_sound(a) == problem.all_sound(b)
  claim problem.no_other_adds_enough(a) == problem.no_other_adds_enough(b)

  prove every cell: Int { problem.depth_of(a, cell) == problem.depth_of(b, cell) }
}

proof fn gains_shrink(problem: Problem, picks: [Size], added: Size) {
  claim every index: Int {
    problem.share(picks + [added], index, 0) <= problem.share(picks, index, 0)
  }

  prove every cell: Int {
    problem.depth_of(picks + [added], cell) >= problem.depth_of(picks, cell) >= 0
  }
}
