// Sets of cells. A plan weighs thousands of long strips, so they're kept as runs of cell numbers.

data Run { start: Int, end: Int }

// The runs are in order, and don't touch.
pub type Area { runs: List<Run> }

pub fn Area.new() -> Area { Area { runs: [] } }

// Cells have to be added in order.
pub fn Area.add(edit self, cell: Int) { @add_run(Run { start: cell, end: cell + 1 }) }

fn Area.add_run(edit self, run: Run) {
  require if @runs.last() is some(last) { last.start <= run.start } else { true }

  if edit @runs.last() is some(last) and run.start <= last.end {
    last.end = max(last.end, run.end)
  } else {
    @runs.push(run)
  }
}

pub fn union(areas: [Area]) -> Area {
  var merged = Area.new()
  for run in areas.flat_map(area => area.runs).sorted_by(run => run.start) { merged.add_run(run) }
  merged
}

pub fn Area.has(self, cell: Int) -> Bool {
  @runs.get(@runs.partition_point(run => run.end <= cell)) is some(run) and run.start <= cell
}

pub fn Area.each_cell(self, visit: fn(Int)) {
  for run in @runs {
    for cell in run.start..run.end { visit(cell) }
  }
}
