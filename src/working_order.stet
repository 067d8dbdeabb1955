// The order in which the crew works a plan's lines.
import ./lines { Line }

// `picks` are positions in `lines`. Setups keep the job's order, and each fan goes clockwise.
pub fn arrange(lines: [Line], site_count: Size, picks: [Size]) -> List<Size> {
  claim if (every pick in picks { pick < lines.size and lines[pick].tower < site_count }) {
    is_permutation(result, picks)
  }

  var ordered = List<Size>()
  for site in 0..site_count {
    invariant every pick: Size {
      ordered.count_of(pick)
        == if pick < lines.size and lines[pick].tower < site { picks.count_of(pick) } else { 0 }
    }

    fan = picks.filter(pick => lines[pick].tower == site)
    if not fan.is_empty() { ordered.append(clockwise(lines, fan)) }
  }

  ordered
}

// Starts after the fan's widest gap, so that the crew sweeps from one side to the other.
fn clockwise(lines: [Line], fan: [Size]) -> List<Size> {
  claim is_permutation(result, fan)

  sweep = fan.sorted_by(pick => lines[pick].track.bearing())
  bearings = sweep.map(pick => lines[pick].track.bearing())
  gaps = List.filled_by(sweep.size, at => {
    bearings[at] - if at == 0 { bearings[sweep.size - 1] - 360.0 } else { bearings[at - 1] }
  })

  first = gaps.find_max_by(gap => gap) else panic("a site that's kept has a line")
  sweep[first..] + sweep[..first]
}
