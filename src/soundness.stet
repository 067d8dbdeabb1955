// What it means for a plan to be sound. Only claims use these definitions.
import ./job { Job }
import ./lines { Line }
import ./minimums { Minimums }
import ./reach { is_reached }

// The timber that this line reaches and no other does. It's 0 for a line that's listed twice.
pub spec fn line_adds(job: Job, lines: [Line], line: Line) -> Int {
  range_list(0, job.timber.size).sum(cell => {
    is_alone =
      is_reached(job, line, cell) and lines.count(other => is_reached(job, other, cell)) == 1
    if is_alone { job.timber[cell] } else { 0 }
  })
}

pub spec fn is_only_site(job: Job, lines: [Line], site: Int, cell: Int) -> Bool {
  (any line in lines { is_reached(job, line, cell) }) and every line in lines {
    if is_reached(job, line, cell) { line.tower == site }
  }
}

// The timber that this site's lines reach and no other site's do.
pub spec fn setup_adds(job: Job, lines: [Line], site: Int) -> Int {
  range_list(0, job.timber.size)
    .sum(cell => if is_only_site(job, lines, site, cell) { job.timber[cell] } else { 0 })
}

// It's some timber, and at least the minimum.
pub spec fn is_enough(added: Int, minimum: Int) -> Bool { added > 0 and added >= minimum }

// Each line and each setup adds timber that no other reaches, and at least its minimum.
pub spec fn is_sound(job: Job, minimums: Minimums, lines: [Line]) -> Bool {
  opaque
  every line in lines {
    is_enough(line_adds(job, lines, line), minimums.line)
      and is_enough(setup_adds(job, lines, line.tower), minimums.setup)
  }
}
