import ./blocks

test "a table never hides a line's tightest place, or its tightest over a stream" (seed: u32) {
  job = blocks.random_block(seed)
  for tower in 0..job.towers.size {
    for line in lines.survey(job, tower).lines {
      gaps = line.profile(job)
      rows = tightest(gaps)
      for gap in gaps {
        expect rows.any(row => row.stream == gap.stream and row.clearance() <= gap.clearance())
      }

      expect sketch(line, gaps).count("*") == sketch_width
    }
  }
}
