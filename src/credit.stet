// Credits each timber cell to one line, or says why it's unreachable.
import parallel
import ./job { Job }
import ./lines { Line }
import ./plan { Plan }
import ./reach { is_in_reach, is_out_of_reach, reaches }
import ./units { CellVolume }

pub table Reason | text: Str {
  protected      | "in a stream's protected strip"
  below_minimum  | "in reach, but left out by a minimum"
  no_safe_line   | "no safe line reaches it"
}

// What becomes of a cell. A line is given by its position in the plan.
pub type Fate = bare | credited(Size) | unreachable(Reason)

// Timber goes to a line that reaches it, and is only unreachable if no line of the plan does.
pub spec fn is_fair(job: Job, lines: [Line], cell: Int, fate: Fate) -> Bool {
  volume = job.timber.get(cell) else return false
  match fate {
    :bare => volume == 0
    :credited(line) => volume > 0 and line < lines.size and is_in_reach(job, lines[line], cell)
    :unreachable(_) => volume > 0 and every line in lines { is_out_of_reach(job, line, cell) }
  }
}

pub fn fates(job: Job, plan: Plan) -> List<Fate> {
  claim result.size == job.timber.size
  claim every cell, found in result { is_fair(job, plan.lines, cell, found) }

  parallel.filled_by(job.timber.size, cell => fate(job, plan, cell))
}

fn fate(job: Job, plan: Plan, cell: Int) -> Fate {
  claim is_fair(job, plan.lines, cell, result)

  if job.timber[cell] == 0 { return :bare }
  if nearest_line(job, plan.lines, cell) is some(line) { return :credited(line) }
  if job.terrain.is_protected(cell) { return :unreachable(:protected) }
  :unreachable(if plan.within_reach.has(cell) { :below_minimum } else { :no_safe_line })
}

// Of the lines that reach the cell, returns the first with the shortest sideways pull.
fn nearest_line(job: Job, lines: [Line], cell: Int) -> Size? {
  claim if result is some(index) {
    index < lines.size and is_in_reach(job, lines[index], cell)
  } else {
    every line in lines { is_out_of_reach(job, line, cell) }
  }

  centre = job.terrain.grid.centre(cell)
  var reaching = List<Size>()
  for index, line in lines {
    if reaches(job, line, cell) { reaching.push(index) }
  }

  reaching.min_by(index => lines[index].track.squared_distance(centre))
}

pub data Volumes { by_line: List<Int>, unreachable: Int }

// All the timber in the cells that are credited to one line.
pub spec fn credited_to(timber: [CellVolume], cells: [Fate], line: Int) -> Int {
  range_list(0, min(timber.size, cells.size))
    .sum(cell => if cells[cell] is :credited(found) and found == line { timber[cell] } else { 0 })
}

pub fn add_up(timber: [CellVolume], cells: [Fate], line_count: Size) -> Volumes {
  proved require cells.size == timber.size
  proved require every cell, found in cells {
    if found is :bare { timber[cell] == 0 }
  }

  // No timber is lost or counted twice.
  claim result.by_line.sum() + result.unreachable == timber.sum()

  // Each line has the timber of its own cells, and no other.
  claim result.by_line.size == line_count
  claim every line, volume in result.by_line { volume == credited_to(timber, cells, line) }

  var by_line = List.filled(line_count, 0), unreachable = 0
  for cell, volume in timber {
    invariant every line, so_far in by_line { so_far == credited_to(timber[..cell], cells, line) }

    match cells[cell] {
      :bare => {}
      :credited(line) => by_line[line] += volume
      :unreachable(_) => unreachable += volume
    }
  }

  Volumes { by_line, unreachable }
}
