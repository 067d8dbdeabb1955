// Chooses the tower sites, and then the fan of lines at each.
import parallel
import ./area { Area }
import ./cover { Problem }
import ./job { Job }
import ./lines { Line, Survey, survey }
import ./reach
import ./safety

// How much timber a tower setup or a line has to add to be worth its trouble.
pub data Minimums { setup: Size = 0, line: Size = 0 }

pub data Plan {
  lines: List<Line>,      // In working order, so each tower's are together.
  surveys: List<Survey>,  // One for each tower site, whether it's used or not.
  within_reach: Area,     // What all the safe lines would reach, whether they're chosen or not.
}

pub fn draft(job: Job, minimums: Minimums) -> Plan {
  claim every line in result.lines { safety.is_safe(job, line) }

  surveys = parallel.filled_by(job.towers.size, tower => survey(job, tower))
  safe_lines = surveys.flat_map(found => found.lines)
  corridors = parallel.map(safe_lines, line => reach.corridor(job, line))
  picks = Search { job, lines: safe_lines, corridors, minimums }.choose()
  lines = picks.map(pick => safe_lines[pick])
  Plan { lines, surveys, within_reach: area.union(corridors) }
}

// The search only deals in positions in `lines`, so it can't come up with an unsafe one.
type Search { job: read Job, lines: [Line], corridors: [Area], minimums: Minimums }

fn Search.choose(self) -> List<Size> {
  alone = parallel.filled_by(@job.towers.size, site => @fan_area(site, @pick_lines([site])))
  var sites = @pick_sites(alone)
  loop {
    picks = @pick_lines(sites)

    // Once the sites share out the lines, one may be left with too little to be worth the move.
    kept = @pick_sites(List.filled_by(@job.towers.size, site => @fan_area(site, picks)))
    if kept == sites { return sites.flat_map(site => @clockwise(@fan(site, picks))) }
    sites = kept
  }
}

fn Search.pick_sites(self, areas: [Area]) -> List<Size> {
  Problem { areas, timber: @job.timber, minimum: max(@minimums.setup, 1) }.pick_with_exchanges()
}

fn Search.pick_lines(self, sites: [Size]) -> List<Size> {
  offered = List
    .filled_by(@lines.size, index => Size(index))
    .filter(index => sites.has(@lines[index].tower))
  areas = offered.map(index => @corridors[index])
  picks = Problem { areas, timber: @job.timber, minimum: max(@minimums.line, 1) }.pick()
  picks.map(pick => offered[pick])
}

fn Search.fan(self, site: Size, picks: [Size]) -> List<Size> {
  picks.filter(pick => @lines[pick].tower == site)
}

fn Search.fan_area(self, site: Size, picks: [Size]) -> Area {
  area.union(@fan(site, picks).map(pick => @corridors[pick]))
}

// Starts after the fan's widest gap, so that the crew sweeps from one side to the other.
fn Search.clockwise(self, fan: [Size]) -> List<Size> {
  sweep = fan.sorted_by(pick => @lines[pick].track.bearing())
  bearings = sweep.map(pick => @lines[pick].track.bearing())
  gaps = List.filled_by(sweep.size, at => {
    bearings[at] - if at == 0 { bearings[sweep.size - 1] - 360.0 } else { bearings[at - 1] }
  })

  first = gaps.find_max_by(gap => gap) else panic("a site that's kept has a line")
  sweep[first..] + sweep[..first]
}
