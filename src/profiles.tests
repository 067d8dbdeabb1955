import random
import ./blocks { add_anchor, add_stream, add_tower, point }
import ./cable_model
import ./grid
import ./minimums { Minimums }
import ./plan { draft }
import ./printed { number }
import ./terrain

test "a table never hides a line's tightest place, or its tightest over a stream" (seed: u32) {
  job = if each(false, true) { blocks.rounded_block(seed) } else { blocks.random_block(seed) }
  for tower in 0..job.towers.size {
    for line in lines.survey(job, tower).lines {
      gaps = line.profile(job)
      rows = tightest(gaps)
      for gap in gaps {
        expect rows.any(row => row.stream == gap.stream and row.clearance() <= gap.clearance())
      }

      expect sketch(line, gaps).count("*") == sketch_width
    }
  }
}

test "each printed profile is its own line's" (seed: u32) {
  job = if each(false, true) { blocks.rounded_block(seed) } else { blocks.random_block(seed) }
  chosen = draft(job, Minimums {}).lines
  sections = text(job, chosen).split_text("\nLine ").list()[1..]
  expect sections.size == chosen.size
  for index, line in chosen {
    printed = sections[index].lines()
    tail = job.anchors[line.anchor].holder
    head = job.towers[line.tower]
    ends = "T{line.tower} ({head.height / 1000} m up) to A{line.anchor} ({tail.height / 1000} m up)"
    place = "E {F64(tail.at.x) / 1000.0} N {F64(tail.at.y) / 1000.0}"
    expect printed[0] == "{index + 1}: {ends}, at {place}"

    var least = F64.infinity()
    for printed_row in printed[sketch_height + 2..] {
      row = printed_row.words().list()
      expect (number(row[2]) - number(row[1]) - number(row[3])).abs() < 1e-6
      named = job.terrain.streams.first_where(stream => row.get(5) == stream.name)
      expect row.size == if named is none { 5 } else { 6 }
      expect row[4] == if named is some(stream) { "{stream.clearance / 1000}" } else { "2" }
      least = min(least, number(row[3]) - number(row[4]))
    }

    (margin, _) = cable_model.walk(job, line.tower, line.anchor, line.trees)
    expect -1e-6 < margin / 1000.0 - least < 0.013
  }
}

test "each stream crossing has its own name, and no height looks better than it is" {
  var job = blocks.level(3, 1)
  job.terrain = terrain.Terrain.new(job.terrain.grid, [0, 1001, 2009], [])
  add_stream(edit job, [point(25, 0), point(25, 10)])
  add_stream(edit job, [point(15, 0), point(15, 10)])
  add_tower(edit job, point(5, 5))
  add_anchor(edit job, point(25, 5))
  expect text(job, [lines.string(job, 0, 0)]).ends_with("""
      From tower  Ground  Cable  Clearance  Required  Stream
            0.00    0.00  20.00      20.00         2
            5.00    1.01  20.50      19.50         8  S1
           15.00    2.01  21.50      19.49         8  S0

    """)
}

// A level block, 320 m by 4 m in cells of 1 m, with one cell raised to `height` metres.
fn block_with_crest(crest: Int, height: Int) -> Job {
  var job =
    blocks.block(320, 4, (column, row) => if row * 320 + column == crest { height } else { 0 })
  fine = grid.Grid { ..job.terrain.grid, cell_size: 1000 }
  job.terrain = terrain.Terrain.new(fine, job.terrain.elevation, [])
  job
}

// Returns each column of the sketch of the job's first line, from the top down.
fn sketch_columns(job: Job) -> List<Text> {
  line = lines.string(job, 0, 0)
  rows = sketch(line, line.profile(job)).lines().map(row => row.pad_end(2 + sketch_width))
  List.filled_by(sketch_width, column => rows.map(row => row[column + 2..column + 3]).join(""))
}

test "a sketch shows a ridge that's narrower than one of its columns" {
  var job = block_with_crest(160, 17)
  add_tower(edit job, point(0, 0))
  add_anchor(edit job, point(320, 0))
  expect sketch_columns(job)[32] == "* ############"
}

test "any cell that a line touches is drawn, in its place and at its height" (seed: u32) {
  var rng = random.new(seed)
  track = geometry.Segment {
    start: point(rng.below(100), rng.below(5)),
    end: point(rng.between(200, 320), rng.below(5)),
  }

  crossings = block_with_crest(0, 0).terrain.grid.crossings(track)
  crest = crossings[rng.below(crossings.size)]
  height = rng.between(2, 18)
  var job = block_with_crest(crest.cell, height)

  // The cable is level at 20 m, which is the top of the sketch, even if an end is on the crest.
  ends = [track.start, track.end].map(at => if job.terrain.ground_at(at) == 0 {
    20
  } else {
    20 - height
  })

  add_tower(edit job, track.start, ends[0])
  add_anchor(edit job, track.end, ends[1])

  columns = sketch_columns(job)
  expect columns.any(marks => marks.count("#") == (height * sketch_height).ceil_div(20))
  for column, marks in columns {
    expect marks.starts_with("*")
    if marks.count("#") != 1 {
      expect (column - crest.stretch.first * sketch_width / steps).abs() <= 1
    }
  }
}

test "one crossing of a stream has one row, even if the line touches dry cells on the way" {
  var job = blocks.level(5, 2)
  add_stream(edit job, [point(15, 20), point(15, 15), point(35, 15), point(35, 0)])
  add_tower(edit job, point(5, 10))
  add_anchor(edit job, point(45, 10))
  expect text(job, [lines.string(job, 0, 0)]).count("S0") == 1
}

test "a stream has a row for each time that the line enters its strip" (seed: u32) {
  var rng = random.new(seed)
  var job = blocks.level(6, 6)
  places = List.filled_by(12, _ => point(5 * rng.between(0, 12), 5 * rng.between(0, 12)))
  for path in places[..6].chunks(3) { add_stream(edit job, path) }
  for at in places[6..] {
    add_tower(edit job, at)
    add_anchor(edit job, at)
  }

  for tower in 0..job.towers.size {
    for line in lines.survey(job, tower).lines {
      gaps = line.profile(job)
      rows = tightest(gaps)
      expect rows.map(row => row.stretch.first).is_sorted()
      for stream in 0..2 {
        wet = gaps.filter(gap => gap.stream == stream).map(gap => gap.stretch)
        entries = wet
          .map(over => over.first)
          .filter(step => not wet.any(over => over.first < step <= over.last))
        expect rows.count(row => row.stream == stream) == Set.of(entries).size
      }
    }
  }
}

// On level ground, and between points on the cells' borders, rows often coincide. The two streams
// have one name, so theirs can too.
test "a table has each of its rows just once, in order" (seed: u32) {
  var rng = random.new(seed)
  var job = blocks.level(6, 6)
  job.rig.sag = each(0, 5)
  places = List.filled_by(10, _ => point(5 * rng.between(0, 12), 5 * rng.between(0, 12)))
  for path in places[..4].chunks(2) { add_stream(edit job, path) }
  creeks = job.terrain.streams.map(stream => terrain.Stream { ..stream, name: "Creek" })
  job.terrain = terrain.Terrain.new(job.terrain.grid, job.terrain.elevation, creeks)
  for at in places[4..] {
    add_tower(edit job, at)
    add_anchor(edit job, at)
  }

  for tower in 0..job.towers.size {
    for line in lines.survey(job, tower).lines {
      var expected = List<Text>()
      for gap in tightest(line.profile(job)) {
        expected.push_unique(gap_row(job, line, gap).join(" ").trim())
      }

      printed = text(job, [line]).lines()[sketch_height + 6..]
      expect printed.map(row => row.words().list().join(" ")) == expected
    }
  }
}
