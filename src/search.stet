// The lines that a plan is picked from, and whether a choice of them is sound.
part proofs/search

import ./area { Area }
import ./cover { Problem }
import ./job { Job }
import ./lines { Line }
import ./minimums { Minimums }
import ./reach
import ./soundness
import ./units { CellVolume }

// A pick is a position in `lines`, so the search can't come up with an unsafe line. Each line's
// corridor is the cells that it reaches.
pub type Search {
  pub readonly job: read Job,
  pub readonly lines: [Line],
  pub readonly corridors: [Area],
  pub readonly minimums: Minimums,
}
  claim @corridors.size == @lines.size and every line in @lines { line.tower < @job.towers.size }

pub fn Search.new(job: Job, lines: [Line], corridors: [Area], minimums: Minimums) -> Search {
  proved require corridors.size == lines.size
    and every line in lines { line.tower < job.towers.size }

  Search { job, lines, corridors, minimums }
}

// Whether each line and each setup adds timber that no other reaches, and at least its minimum.
pub fn Search.is_sound(self, picks: [Size]) -> Bool {
  proved require @are_listed(picks)
  claim result == @all_sound(picks)

  spec problem = @line_problem(@corridors, @job.timber)
  prove every cell: Int { problem.depth_of(picks, cell) == @depth_of(picks, cell) }
  prove every pick: Int {
    problem.share(picks, pick, 1) == @share(@job.timber, picks, pick, 1)
  }

  if not @line_problem(@corridors, @job.timber).is_sound(picks) { return false }
  (areas, sites) = (@fan_areas(picks), @sites(picks))
  proof same_setups(self, @site_problem(areas), picks, sites)
  @site_problem(areas).is_sound(sites)
}

pub fn Search.site_problem(self, areas: [Area]) -> Problem {
  Problem { areas, timber: @job.timber, minimum: @minimums.least_for_setup() }
}

pub fn Search.line_problem(self, areas: [Area], timber: [CellVolume]) -> Problem {
  Problem { areas, timber, minimum: @minimums.least_for_line() }
}

// Returns the sites that are used, in the job's order.
fn Search.sites(self, picks: [Size]) -> List<Size> {
  claim is_rising(result)
  claim every site: Size {
    result.has(site) == any pick in picks { @is_from(pick, site) }
  }

  List.filled_by(@job.towers.size, site => Size(site)).filter(site => @is_used(site, picks))
}

pub fn Search.is_used(self, site: Size, picks: [Size]) -> Bool {
  claim result == any pick in picks { @is_from(pick, site) }

  picks.any(pick => @lines[pick].tower == site)
}

fn Search.fan(self, site: Size, picks: [Size]) -> List<Size> {
  claim every pick: Size {
    result.count_of(pick) == if @is_from(pick, site) { picks.count_of(pick) } else { 0 }
  }

  claim every pick: Size {
    result.has(pick) == (picks.has(pick) and @is_from(pick, site))
  }

  picks.filter(pick => @lines[pick].tower == site)
}

pub fn Search.fan_area(self, site: Size, picks: [Size]) -> Area {
  claim every cell: Int { result.holds(cell) == @fan_covers(picks, site, cell) }

  area.union(@fan(site, picks).map(pick => @corridors[pick]))
}

pub fn Search.fan_areas(self, picks: [Size]) -> List<Area> {
  claim @are_fan_areas(picks, result)

  List.filled_by(@job.towers.size, site => @fan_area(site, picks))
}
