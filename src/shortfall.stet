// The parts of the report that say what was left out, and why.
import unicode { Align }
import ./job { Job }
import ./lines { Refusal }
import ./patches { Patch }
import ./plan { Plan }
import ./show

pub fn patches_text(job: Job, found: [Patch]) -> Text {
  if found.is_empty() { return "UNREACHABLE PATCHES\n  None.\n" }
  headings: List<(Text, Align)> = [
    ("Patch", :right),
    ("Timber m³", :right),
    ("Cells", :right),
    ("Eastings", :left),
    ("Northings", :left),
    ("Why", :left),
  ]

  rows = List.filled_by(found.size, index => patch_row(job, index + 1, found[index]))
  "UNREACHABLE PATCHES\n{show.columns(headings, rows)}"
}

fn patch_row(job: Job, number: Int, patch: Patch) -> List<Text> {
  grid = job.terrain.grid
  (west, east) = outer_edges(patch.cells.map(cell => cell % grid.columns), grid.cell_size)
  (south, north) = outer_edges(patch.cells.map(cell => cell / grid.columns), grid.cell_size)
  [
    "{number}",
    show.volume(patch.volume),
    patch.cells.size.with_commas(),
    "{show.easting(job.origin, west)} to {show.easting(job.origin, east)}",
    "{show.northing(job.origin, south)} to {show.northing(job.origin, north)}",
    patch.reason.text,
  ]
}

fn outer_edges(bands: [Int], cell_size: Int) -> (Int, Int) {
  (some(first), some(last)) = (bands.min(), bands.max()) else panic("a patch has a cell")
  (first * cell_size, (last + 1) * cell_size)
}

table describe(refusal: Refusal) -> Str {
  :tower_in_strip  => "from a tower in a stream's strip"
  :unapproved      => "not approved"
  :no_span         => "at the tower itself"
  :too_long        => "too long"
  :unknown_ground  => "over unknown ground"
  :low_over_ground => "too low over ground"
  :low_over_stream => "too low over a stream"
}

pub fn sites_text(job: Job, plan: Plan) -> Text {
  rows = List.filled_by(job.towers.size, site => site_row(job, plan, site))
  listing = show.columns(
    [("Tower site", :left), ("Safe", :right), ("Used", :right), ("Refused", :left)],
    rows,
  )
  "LINES CONSIDERED\n{listing}{low_anchor_note(job)}"
}

fn site_row(job: Job, plan: Plan, site: Int) -> List<Text> {
  survey = plan.surveys[site]
  var reasons = List<Text>()
  for reason in Refusal.all {
    count = survey.refusals.count(refusal => refusal == reason)
    if count > 0 { reasons.push("{count} {describe(reason)}") }
  }

  used = plan.lines.count(line => line.tower == site)
  [job.towers[site].name, "{survey.lines.size}", "{used}", reasons.join(", ")]
}

// A planner who lists bare stumps would otherwise wonder why every line is too low.
fn low_anchor_note(job: Job) -> Text {
  low = job.anchors.filter(
    anchor => anchor.is_approved and anchor.holder.height < job.rig.clearance
  )
  if low.is_empty() { return "" }
  names = low.map(anchor => anchor.holder.name).join(", ")
  "  These anchors hold the cable below the clearance, so no line can use them: {names}\n"
}
