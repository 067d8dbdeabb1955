// Drafts a plan: finds the safe lines, makes the first picks, finishes them and puts them in order.
import parallel
import ./area { Area }
import ./finishing { finish, is_finished, no_line_is_missed, stays_finished }
import ./job { Job }
import ./lines { Line, Survey, string, survey }
import ./minimums { Minimums }
import ./picking { first_picks }
import ./reach
import ./safety
import ./search { Search, order_is_ignored, same_soundness }
import ./soundness
import ./twins
import ./working_order

pub data Plan {
  lines: List<Line>,      // In working order, so each tower's are together.
  surveys: List<Survey>,  // One for each tower site, whether it's used or not.
  within_reach: Area,     // What all the safe lines would reach, whether they're chosen or not.
}

// The plan wouldn't be sound with one more line, from any site to any anchor, that `string` allows.
pub spec fn lacks_no_line(job: Job, minimums: Minimums, chosen: [Line]) -> Bool {
  opaque
  every tower: Size, anchor: Size {
    if tower < job.towers.size and anchor < job.anchors.size {
      if string(job, tower, anchor) returns line {
        not soundness.is_sound(job, minimums, chosen + [line])
      }
    }
  }
}

// Nor with the fan that a search of all the safe lines picks at an unused site, for what's left.
pub spec fn lacks_no_fan(job: Job, minimums: Minimums, plan: Plan) -> Bool {
  opaque
  any search: Search, picks: List<Size> {
    identical(search.job, job)
      and search.minimums == minimums
      and search.lines == plan.surveys.flat_map(found => found.lines)
      and search.has_true_corridors()
      and search.are_at(picks, plan.lines)
      and is_finished(search, picks)
  }
}

// No line that `string` allows from the same site has fewer jacks than a chosen one, and reaches
// exactly the same timber cells.
pub spec fn spares_jacks(job: Job, chosen: [Line]) -> Bool {
  opaque
  every line in chosen {
    every anchor: Size {
      if line.tower < job.towers.size and anchor < job.anchors.size {
        if string(job, line.tower, anchor) returns other {
          other.trees.size >= line.trees.size or not reach.has_same_timber(job, line, other)
        }
      }
    }
  }
}

pub fn draft(job: Job, minimums: Minimums) -> Plan {
  claim every line in result.lines { safety.is_safe(job, line) }
  claim soundness.is_sound(job, minimums, result.lines)
  claim lacks_no_line(job, minimums, result.lines)
  claim lacks_no_fan(job, minimums, result)
  claim spares_jacks(job, result.lines)

  // The surveys, from which those fans are picked, have every safe line.
  claim every tower: Size, anchor: Size {
    if tower < job.towers.size and anchor < job.anchors.size {
      if string(job, tower, anchor) returns line { result.surveys[tower].lines.has(line) }
    }
  }

  surveys = parallel.filled_by(job.towers.size, tower => survey(job, tower))
  safe_lines = surveys.flat_map(found => found.lines)
  corridors = parallel.map(safe_lines, line => reach.corridor(job, line))
  search = Search.new(job, safe_lines, corridors, minimums)
  picks = choose(search)
  lines = picks.map(pick => safe_lines[pick])
  proof same_soundness(search, picks, lines)
  prove every tower: Size, anchor: Size {
    if tower < job.towers.size and anchor < job.anchors.size {
      if string(job, tower, anchor) returns line { line.tower == tower and safe_lines.has(line) }
    }
  }

  proof no_line_is_missed(search, picks, lines)
  proof twins.none_has_fewer_jacks(search, picks, lines)
  Plan { lines, surveys, within_reach: area.union(corridors) }
}

fn choose(search: Search) -> List<Size> {
  claim search.all_sound(result)
    and is_finished(search, result)
    and twins.none_outdone(search, search.job.timber, result)
  claim every pick in first_picks(search) { result.has(pick) }
  claim if is_finished(search, first_picks(search)) { is_permutation(result, first_picks(search)) }

  picks = finish(search, first_picks(search))
  spec finished = picks
  ordered = working_order.arrange(search.lines, search.job.towers.size, picks.sorted())
  proof order_is_ignored(search, finished, ordered)
  proof stays_finished(search, finished, ordered)
  ordered
}
