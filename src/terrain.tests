const square = Grid { columns: 5, rows: 5, cell_size: 10 }

fn stream(name: Str, buffer: Length, path: [(Int, Int)], clearance: Length = 8) -> Stream {
  points = path.map(((x, y)) => Point { x, y })
  Stream { name, buffer, path: points, clearance, has_own_clearance: true }
}

fn level_with(streams: [Stream]) -> Terrain { Terrain.new(square, List.filled(25, 0), streams) }

// Draws each protected cell as its stream's name, with north first.
fn drawn(streams: [Stream]) -> List<Text> {
  names: List<Text> = level_with(streams).stream_at.map(found => {
    if found is some(index) { streams[index].name } else { "." }
  })

  names.chunks(5).map(row => row.join("")).reversed()
}

test "a stream with no buffer protects the cells that it runs through" {
  bent = stream("a", 0, [(-20, 15), (25, 15), (25, 90)])
  expect drawn([bent]) == ["..a..", "..a..", "..a..", "aaa..", "....."]
}

test "a buffer is round at a stream's end" {
  spring = [(25, 25), (25, 25)]
  expect drawn([stream("a", 7, spring)]) == [".....", "..a..", ".aaa.", "..a..", "....."]
  expect drawn([stream("a", 8, spring)]) == [".....", ".aaa.", ".aaa.", ".aaa.", "....."]
}

test "a stream outside the grid can protect cells inside it" {
  streams = [stream("a", 5, [(-5, 0), (-5, 50)]), stream("b", 0, [(0, 5), (50, 5)])]
  expect drawn(streams) == ["a....", "a....", "a....", "a....", "abbbb"]
}

test "a cell in several strips goes to the highest clearance, and then to the earliest listed" {
  streams = [
    stream("a", 0, [(5, 0), (5, 50)], clearance: 9),
    stream("b", 0, [(15, 0), (15, 50)], clearance: 7),
    stream("c", 0, [(0, 25), (50, 25)], clearance: 8),
    stream("d", 0, [(35, 0), (35, 50)], clearance: 8),
    stream("e", 0, [(45, 0), (45, 50)], clearance: 9),
  ]

  expect drawn(streams) == ["ab.de", "ab.de", "accce", "ab.de", "ab.de"]
}

type Nearby = Int where -20 <= it <= 70
type Buffer = Int where 0 <= it <= 25

test "a cell is protected if any point of it is in the strip, and not if it's clear" (
  start: (Nearby, Nearby),
  end: (Nearby, Nearby),
  buffer: Buffer,
) {
  water = stream("a", buffer, [(start.0, start.1), (end.0, end.1)])
  segment = Segment { start: water.path[0], end: water.path[1] }
  terrain = level_with([water])
  for cell in 0..25 {
    points =
      List.filled_by(121, at => Point { x: cell % 5 * 10 + at % 11, y: cell / 5 * 10 + at / 11 })
    if terrain.is_protected(cell) {
      // The nearest point may lie between those that are tried.
      expect points.any(point => segment.passes_within(buffer + 1, point))
    } else {
      expect not points.any(point => segment.passes_within(buffer, point))
    }
  }
}
