// Puts the command's output together.
import ./harvest { Harvest }
import ./job { Job }
import ./profiles
import ./shortfall
import ./show
import ./units { CubicMetres, metre }
import ./work_order

pub fn text(job: Job, harvest: Harvest) -> Text {
  // Every report from cells of over 2 m carries the warning, whatever its plan is.
  spec cell_size = job.terrain.grid.cell_size
  claim if cell_size > 2 * metre { result.contains(work_order.coarse_grid_warning(cell_size)) }

  // It lists each stream's own clearance too, whether or not a line crosses that stream.
  claim every stream in job.terrain.streams {
    if stream.has_own_clearance { result.contains(work_order.clearance_line(stream)) }
  }

  [
    work_order.text(job, harvest),
    profiles.text(job, harvest.plan.lines),
    shortfall.patches_text(job, harvest.patches),
    shortfall.sites_text(job, harvest.plan),
  ].join("\n")
}

// Has a row for each timber cell, with the number of its line or its patch in the report. Every
// field is a number, so none needs quotes.
pub fn cells_csv(job: Job, harvest: Harvest) -> Text {
  var csv = "easting,northing,volume,line,patch\n"
  for cell, fate in harvest.fates {
    if fate is :credited(line) { csv += "{cell_fields(job, cell)},{line + 1},\n" }
  }

  for index, patch in harvest.patches {
    for cell in patch.cells { csv += "{cell_fields(job, cell)},,{index + 1}\n" }
  }

  csv
}

fn cell_fields(job: Job, cell: Int) -> Text {
  centre = job.terrain.grid.centre(cell)
  volume = CubicMetres.units(job.timber[cell]).text().without_trailing_zeros()
  "{show.easting(job.origin, centre.x)},{show.northing(job.origin, centre.y)},{volume}"
}
