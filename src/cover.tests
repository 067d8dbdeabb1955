import ./drawings { drawn }

const even_stand: [CellVolume; 14] = [1; 14]

test "a large pick is dropped once others have made it needless" {
  areas = drawn([".####.", "###...", "...###"])
  expect Problem { areas, timber: even_stand, minimum: 1 }.pick() == [1, 2]
}

test "an exchange finds two areas where taking the largest first needs three" {
  areas = drawn([".#####..", "....####", "#.......", "####...."])
  problem = Problem { areas, timber: even_stand, minimum: 1 }
  expect problem.pick() == [0, 1, 2]
  expect problem.pick_with_exchanges() == [1, 3]
}

test "an area has to add the minimum, and the first of two equals is picked" {
  areas = drawn(["####..", "####..", "...###"])
  expect Problem { areas, timber: even_stand, minimum: 2 }.pick_with_exchanges() == [0, 2]
  expect Problem { areas, timber: even_stand, minimum: 3 }.pick_with_exchanges() == [0]
}

type Small = Int where 0 <= it <= 4

test "the picks are sound, and no other area would add the minimum" (
  masks: List<u8>,
  stand: [Small; 8],
  extra: Small,
) {
  rows = masks.map(mask => Int(mask).to_radix(2, 8).replace("1", "#"))
  areas = drawn(rows.map(row => row[..]))
  timber: List<CellVolume> = stand.map(volume => volume)
  problem = Problem { areas, timber, minimum: 1 + extra }
  for picks in [problem.pick(), problem.pick_with_exchanges()] {
    for index, cells in areas {
      var added = 0
      for cell in 0..8 {
        if cells.has(cell) and not picks.any(pick => pick != index and areas[pick].has(cell)) {
          added += timber[cell]
        }
      }

      expect picks.has(index) == (added >= problem.minimum)
    }
  }
}
