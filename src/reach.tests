import ./blocks { add_anchor, add_stream, add_tower, point }

fn eastward_line() -> Job {
  var job = blocks.level(9, 5)
  job.rig.lateral_reach = 20_000
  add_tower(edit job, point(15, 15))
  add_anchor(edit job, point(55, 15))
  job
}

// North is first.
fn drawn(job: Job) -> List<Text> {
  cells = corridor(job, lines.string(job, 0, 0))
  marks: List<Text> = List.filled_by(45, cell => if cells.has(cell) { "#" } else { "." })
  marks.chunks(9).map(row => row.join("")).reversed()
}

test "a line reaches the cells whose centres are within its lateral reach" {
  expect drawn(eastward_line()) == [".........", ".#####...", "#######..", "########.", "#######.."]
}

test "logs aren't dragged out of a stream's strip, or through it" {
  var job = eastward_line()
  add_stream(edit job, [point(0, 25), point(35, 25)])
  expect drawn(job) == [".........", "....##...", "....###..", "########.", "#######.."]
}

test "a corridor has just the cells that its line reaches" (seed: u32) {
  job = blocks.random_block(seed)
  for tower in 0..job.towers.size {
    for line in lines.survey(job, tower).lines {
      cells = corridor(job, line)
      for cell in 0..job.timber.size { expect cells.has(cell) == reaches(job, line, cell) }
    }
  }
}
