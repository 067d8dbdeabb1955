// Picks tower sites and lines that between them cover the timber.
import parallel
import ./search { Search, same_setups, same_shares }
import ./soundness
import ./twins
import ./units { CellVolume }

// These are sound. But a site that's dropped here may be worth having after all, since the lines
// that took its timber may have been dropped too.
pub fn first_picks(search: Search) -> List<Size> {
  claim search.all_sound(result) and twins.none_outdone(search, search.job.timber, result)

  alone = parallel.filled_by(search.job.towers.size, site => {
    search.fan_area(site, pick_lines(search, [site], search.job.timber))
  })

  var sites = search.site_problem(alone).pick_with_exchanges()
  loop {
    picks = pick_lines(search, sites, search.job.timber)

    // Once the sites share out the lines, one may be left with too little to be worth the move.
    areas = search.fan_areas(picks)
    kept = search.site_problem(areas).pick_with_exchanges()
    proof same_setups(search, search.site_problem(areas), picks, sites)
    if kept == sites { return picks }
    sites = kept
  }
}

pub fn pick_lines(search: Search, sites: [Size], timber: [CellVolume]) -> List<Size> {
  claim every pick in result {
    pick < search.lines.size and sites.has(search.lines[pick].tower)
  }

  // Each line that's picked adds enough, and no other from these sites would.
  claim search.has_sound_lines(timber, result) and twins.none_outdone(search, timber, result)
  claim every other, line in search.lines {
    if sites.has(line.tower) {
      not soundness.is_enough(search.share(timber, result, other, 0), search.minimums.line)
    }
  }

  offered = twins.candidates(search, sites, timber)
  areas = offered.map(index => search.corridors[index])
  picked = search.line_problem(areas, timber).pick()
  picks = picked.map(pick => offered[pick])
  proof same_shares(search, search.line_problem(areas, timber), offered, picked, picks)
  proof twins.stand_in(search, timber, picks)
  picks
}
