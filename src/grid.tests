const small = Grid { columns: 3, rows: 3, cell_size: 10 }

// On the small grid, or a little outside it.
type Nearby = Int where -12 <= it <= 42

fn between(x0: Nearby, y0: Nearby, x1: Nearby, y1: Nearby) -> Segment {
  Segment { start: Point { x: x0, y: y0 }, end: Point { x: x1, y: y1 } }
}

fn cells_under(segment: Segment) -> List<Int> {
  small.crossings(segment).map(crossing => crossing.cell)
}

test "a segment is over each cell whose edge or corner it touches" {
  expect cells_under(between(5, 5, 25, 5)) == [0, 1, 2]
  expect cells_under(between(5, 10, 15, 10)) == [0, 1, 3, 4]
  expect cells_under(between(25, 25, 5, 5)) == [0, 1, 3, 4, 5, 7, 8]
  expect cells_under(between(15, 15, 15, 15)) == [4]
  expect cells_under(between(-5, -5, 40, -1)).is_empty()
}

test "a point on the grid's rim is on the grid" {
  expect small.cell_at(Point { x: 0, y: 0 }) == 0
  expect small.cell_at(Point { x: 10, y: 10 }) == 4
  expect small.cell_at(Point { x: 30, y: 30 }) == 8
  expect small.cell_at(Point { x: each(-1, 31), y: 5 }) is none
  expect small.centre(5) == Point { x: 25, y: 15 }
}

// A segment misses a square only if it's all to one side of it, or the square is to one side of
// the segment.
fn touches(segment: Segment, cell: Int) -> Bool {
  (a, b) = (segment.start, segment.end)
  (west, south) = (cell % 3 * 10, cell / 3 * 10)
  if max(a.x, b.x) < west or min(a.x, b.x) > west + 10 { return false }
  if max(a.y, b.y) < south or min(a.y, b.y) > south + 10 { return false }
  sides = [(0, 0), (10, 0), (0, 10), (10, 10)].map(((x, y)) => {
    (b.x - a.x) * (south + y - a.y) - (b.y - a.y) * (west + x - a.x)
  })

  sides.any(side => side >= 0) and sides.any(side => side <= 0)
}

test "the crossings are just the cells that are touched" (
  x0: Nearby,
  y0: Nearby,
  x1: Nearby,
  y1: Nearby,
) {
  segment = between(x0, y0, x1, y1)
  expect cells_under(segment)
    == List.filled_by(9, cell => cell).filter(cell => touches(segment, cell))
}
