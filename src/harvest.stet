// Works out everything that the command prints.
import ./credit { Fate, Volumes }
import ./job { Job }
import ./minimums { Minimums }
import ./patches { Patch }
import ./plan { Plan, draft, lacks_no_fan, lacks_no_line, spares_jacks }
import ./safety
import ./soundness

// `fates` has one entry for each cell of the grid.
pub data Harvest { plan: Plan, fates: List<Fate>, volumes: Volumes, patches: List<Patch> }

pub fn work_out(job: Job, minimums: Minimums) -> Harvest {
  // Every line keeps its clearances, fits the cable and is tied to an approved anchor. Its jacks
  // hang from approved trees, and their breaks are within the limits. Its tower isn't in a strip.
  claim every line in result.plan.lines { safety.is_safe(job, line) }

  // Each line and each setup adds timber that no other reaches, and at least its minimum.
  claim soundness.is_sound(job, minimums, result.plan.lines)

  // It wouldn't be sound with one more safe line, or with an unused site's fan.
  claim lacks_no_line(job, minimums, result.plan.lines) and lacks_no_fan(job, minimums, result.plan)

  // No line is used where one from its site with fewer jacks reaches the same timber cells.
  claim spares_jacks(job, result.plan.lines)

  // Each timber cell is credited to exactly one line or marked unreachable.
  claim result.fates.size == job.timber.size
  claim every cell, fate in result.fates { credit.is_fair(job, result.plan.lines, cell, fate) }

  // Each line's volume is the timber in the cells that are credited to it.
  claim result.volumes.by_line.size == result.plan.lines.size
  claim every line, volume in result.volumes.by_line {
    volume == credit.credited_to(job.timber, result.fates, line)
  }

  // No timber is lost or counted twice.
  claim result.volumes.by_line.sum() + result.volumes.unreachable == job.timber.sum()

  chosen = draft(job, minimums)
  fates = credit.fates(job, chosen)
  volumes = credit.add_up(job.timber, fates, chosen.lines.size)
  unreached = patches.find(job, fates)
  Harvest { plan: chosen, fates, volumes, patches: unreached }
}
