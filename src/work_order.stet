// The draft work order.
import ./harvest { Harvest }
import ./jacks
import ./job { Job, Rig }
import ./lines { Line }
import ./portion { Portion }
import ./show
import ./terrain { Stream, Terrain }
import ./units { metre }

// Each cell is taken as level, so a larger one can hide too much of a crest.
const max_fine_cell_size = 2 * metre

pub fn text(job: Job, harvest: Harvest) -> Text {
  spec cell_size = job.terrain.grid.cell_size
  claim if cell_size > 2 * metre { result.contains(coarse_grid_warning(cell_size)) }
  claim every stream in job.terrain.streams {
    if stream.has_own_clearance { result.contains(clearance_line(stream)) }
  }

  var sites = harvest.plan.lines.map(line => line.tower)
  sites.dedup()

  has_jack = harvest.plan.lines.any(line => not line.trees.is_empty())
  var sections: List<Text> = [
    heading(job.block, job.terrain.grid.cell_size, has_jack),
    allowances(job.rig, job.terrain.streams) + ground_line(job.terrain),
    totals(job, harvest, sites.size),
  ]

  for index, site in sites { sections.push(setup(job, harvest, index + 1, site)) }
  sections.join("\n")
}

fn heading(block: Str, cell_size: Int, has_jack: Bool) -> Text {
  claim if cell_size > 2 * metre { result.contains(coarse_grid_warning(cell_size)) }

  unchecked = if has_jack {
    "Tension, payload, anchor strength and tree strength"
  } else {
    "Tension, payload and anchor strength"
  }

  var printed = "DRAFT WORK ORDER: {block}\n"
  printed += "For the engineer to review. {unchecked} aren't checked.\n"
  if cell_size > max_fine_cell_size { printed += coarse_grid_warning(cell_size) }
  printed + "Lengths are in metres, and bearings are from grid north.\n"
}

pub fn coarse_grid_warning(cell_size: Int) -> Text {
  size = show.exact(cell_size)
  "Coarse grid: {size} m cells can hide a crest and overstate clearance. Survey each line.\n"
}

fn allowances(rig: Rig, streams: [Stream]) -> Text {
  claim every stream in streams {
    if stream.has_own_clearance { result.contains(clearance_line(stream)) }
  }

  var printed = """
      Cable          {show.exact(rig.cable)}, of which {show.exact(rig.rigging)} is for rigging
      Sag allowance  {rig.sag.text().without_trailing_zeros()}% of the span
      Clearance      {show.exact(rig.clearance)} over ground, {show.exact(rig.stream_clearance)} over streams

    """

  for count, stream in streams {
    invariant every done in streams[..count] {
      if done.has_own_clearance { printed.contains(clearance_line(done)) }
    }

    if stream.has_own_clearance { printed += clearance_line(stream) }
  }

  printed + "  Lateral reach  {show.exact(rig.lateral_reach)}\n"
}

pub fn clearance_line(stream: Stream) -> Text {
  "                 {show.exact(stream.clearance)} over {stream.name}\n"
}

// This is what gives it away if the grids were swapped.
fn ground_line(terrain: Terrain) -> Text {
  (low, high) = terrain.ground_range() else return "  Ground         none\n"
  "  Ground         {show.rounded_up(low)} to {show.rounded_up(high)}\n"
}

fn totals(job: Job, harvest: Harvest, setups: Int) -> Text {
  moves = max(setups - 1, 0)
  """
      Tower setups   {setups} ({moves.with_noun("move", "moves")})
      Lines          {harvest.plan.lines.size}
      Credited       {show.volume(harvest.volumes.by_line.sum())} m³
      Unreachable    {show.volume(harvest.volumes.unreachable)} m³
      All timber     {show.volume(job.timber.sum())} m³

    """
}

fn setup(job: Job, harvest: Harvest, number: Int, site: Size) -> Text {
  var rows = List<List<Text>>(), jack_lines = "", volume = 0
  for index, line in harvest.plan.lines {
    if line.tower != site { continue }
    rows.push(line_row(job, index + 1, line, harvest.volumes.by_line[index]))
    for at in 0..line.trees.size { jack_lines += jack_line(job, index + 1, line, at) }
    volume += harvest.volumes.by_line[index]
  }

  tower = job.towers[site]
  place = show.position(job.origin, tower.at)
  fan = show.columns(
    [
      ("Line", :right),
      ("Anchor", :left),
      ("Bearing", :right),
      ("Span", :right),
      ("Sag", :right),
      ("Cable needed", :right),
      ("Least margin", :right),
      ("Timber m³", :right),
    ],
    rows,
  )

  "Setup {number}: {tower.name}, at {place}, for {show.volume(volume)} m³\n{fan}{jack_lines}"
}

fn line_row(job: Job, number: Int, line: Line, volume: Int) -> List<Text> {
  margin = line.profile(job).map(gap => gap.margin()).min() else panic("a line is over the grid")
  [
    "{number}",
    job.anchors[line.anchor].holder.name,
    "{line.track.bearing().to_fixed(1)}°",
    show.rounded_up(line.track.length()),
    show.rounded_up(line.largest_sag()),
    show.rounded_up(line.cable_needed(job)),
    show.rounded_down(margin),
    show.volume(volume),
  ]
}

// `at` counts the line's jacks from the tower.
fn jack_line(job: Job, number: Int, line: Line, at: Size) -> Text {
  tree = job.supports.trees[line.trees[at]].holder
  (before, after) = (line.spans[at], line.spans[at + 1])
  distance = show.rounded_up(Portion { ..before.portion, from: 0 }.length())
  drop =
    jacks.break_between(line.track, before, after) else panic("a safe line's breaks are in range")
  place = "{tree.name} ({show.exact(tree.height)} m up), at {show.position(job.origin, tree.at)}"
  "  Line {number} jack: {place}, {distance} from the tower, break {show.percent(drop)}\n"
}
