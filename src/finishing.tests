import ./blocks { strip }
import ./drawings { drawn }
import ./minimums { Minimums }
import ./units { cubic_metre }

// Finishes a plan that has just the first line, where a setup has to add 4 cells and a line 2.
// Each line is given by its site and its corridor, and those in `with_jack` have a jack.
fn finished(sketch: [(Size, Str)], with_jack: [Size] = []) -> List<Size> {
  job = strip([50, 60])
  var strung = sketch.map(((site, _)) => lines.string(job, site, 0) catch _ { panic("it's safe") })
  for line in with_jack { strung[line].trees.push(0) }
  corridors = drawn(sketch.map(((_, row)) => row))
  minimums = Minimums { setup: 4 * cubic_metre, line: 2 * cubic_metre }
  finish(Search.new(job, strung, corridors, minimums), [0])
}

test "timber is left if taking it would push another setup or line under its minimum" {
  expect finished([(0, "####...."), (1, "...#####")]) == [0]
  expect finished([(0, "####...."), (0, ".#######")]) == [0]
}

test "a line that would starve a setup is added once that setup has grown" {
  expect finished([(0, "..####...."), (1, "....######"), (0, "##........")]) == [0, 2, 1]
}

test "a site whose fan is turned down can still have one line, at exactly the minimum" {
  expect finished([(0, "####....."), (1, ".########"), (1, ".....####")]) == [0, 2]
}

test "finishing never adds a line whose twin has fewer jacks, whichever is listed first" {
  expect finished([(0, "####...."), (0, "....####"), (0, "....####")], with_jack: [1]) == [0, 2]

  // The twin is turned down, and the setup then grows before the line with the jack has its turn.
  grows: List<(Size, Str)> = [
    (0, "..####...."),
    (1, "....######"),
    (0, "##........"),
    (1, "....######"),
  ]
  expect finished(grows, with_jack: [3]) == [0, 2, 1]
}

test "a line with a jack is used if its timber differs at all, or its twin is from another site" {
  expect finished([(0, "####......"), (0, "....#..#.."), (0, ".....##...")], with_jack: [1])
    == [0, 1, 2]
  expect finished([(0, "####...."), (1, "....####"), (0, "....####")], with_jack: [1]) == [0, 1]
}

// Given only the timber that's left, the program would draft the last two lines. The one with the
// jack would starve the first setup, and get its fan turned down.
test "an unused site's fan goes by the timber that's left to find twins" {
  sketch: List<(Size, Str)> = [
    (0, "####......"),
    (1, "...####..."),
    (1, "....###..."),
    (1, ".......###"),
  ]
  expect finished(sketch, with_jack: [1]) == [0, 2, 3]
}
