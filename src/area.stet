// Sets of cells. A plan weighs thousands of long strips, so they're kept as runs of cell numbers.

data Run { start: Int, end: Int }

// The runs are in order, and don't touch.
pub type Area { runs: List<Run> }
  claim every run in @runs { run.start < run.end }
  claim every i in 0..@runs.size {
    every j in i + 1..@runs.size { @runs[i].end < @runs[j].start }
  }

spec fn covers(runs: [Run], cell: Int) -> Bool {
  any run in runs { run.start <= cell < run.end }
}

pub spec fn Area.holds(self, cell: Int) -> Bool { covers(@runs, cell) }

pub fn Area.new() -> Area {
  claim every cell: Int { not result.holds(cell) }

  Area { runs: [] }
}

// Cells have to be added in order.
pub fn Area.add(edit self, cell: Int) {
  claim every other: Int { @holds(other) == ((old self).holds(other) or other == cell) }

  @add_run(Run { start: cell, end: cell + 1 })
}

fn Area.add_run(edit self, run: Run) {
  require run.start < run.end
  require if @runs.last() is some(last) { last.start <= run.start } else { true }
  claim every cell: Int {
    @holds(cell) == ((old self).holds(cell) or run.start <= cell < run.end)
  }

  if edit @runs.last() is some(last) and run.start <= last.end {
    last.end = max(last.end, run.end)
  } else {
    @runs.push(run)
  }
}

pub fn union(areas: [Area]) -> Area {
  claim every cell: Int {
    result.holds(cell) == any area in areas { area.holds(cell) }
  }

  runs = areas.flat_map(area => area.runs).sorted_by(run => run.start)
  var merged = Area.new()
  for count, run in runs {
    invariant every cell: Int { merged.holds(cell) == covers(runs[..count], cell) }

    merged.add_run(run)
  }

  merged
}

pub fn Area.has(self, cell: Int) -> Bool {
  claim result == @holds(cell)

  @runs.get(@runs.partition_point(run => run.end <= cell)) is some(run) and run.start <= cell
}

// Adds up `value` for the area's cells, which have to be from 0 to below `cell_count`.
pub fn Area.sum(self, cell_count: Size, value: fn(Int) -> Int) -> Int {
  claim result == range_list(0, cell_count).sum(cell => if @holds(cell) { value(cell) } else { 0 })

  var total = 0
  spec var next = 0
  for count, run in @runs {
    invariant 0 <= next <= cell_count
    invariant next == if count == 0 { 0 } else { @runs[count - 1].end }
    invariant total == range_list(0, next).sum(cell => if @holds(cell) { value(cell) } else { 0 })

    if run.start < 0 or run.end > cell_count { panic("an area's cells are on the grid") }
    prove every cell in next..run.start { not @holds(cell) }
    for cell in run.start..run.end {
      invariant total == range_list(0, cell).sum(done => if @holds(done) { value(done) } else { 0 })

      total += value(cell)
    }

    spec next = run.end
  }

  prove every cell in next..cell_count { not @holds(cell) }
  total
}

// Changes the value of each of the area's cells.
pub fn Area.update<T: Plain + Equal>(self, edit values: [T], change: fn(T) -> T) {
  claim every cell, value in values {
    value == if @holds(cell) { change((old values)[cell]) } else { (old values)[cell] }
  }

  for run in @runs {
    for at in run.start..run.end { values[at] = change(values[at]) }
  }
}
