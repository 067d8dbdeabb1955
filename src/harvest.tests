import ./blocks
import ./job_file
import ./raster
import ./report

// The towers and anchors are at opposite corners of a grid of four cells.
fn corner_to_corner(cell_size: F64, heights: Str, measure: Int, buffer: Int, sag: Int) -> Job {
  header = "ncols 2\nnrows 2\nxllcorner 0\nyllcorner 0\ncellsize {cell_size}\n"
  far = 2.0 * cell_size
  source = """
    \{"block": "Extreme",
    "rig": \{"tower_height": {measure}, "cable": 100000, "rigging": 0, "sag_percent": {sag},
      "clearance": 0, "stream_clearance": 0, "lateral_reach": {measure}},
    "towers": [\{"name": "T", "x": 0, "y": 0}, \{"name": "U", "x": {far}, "y": {far}}],
    "anchors": [\{"name": "A", "x": {far}, "y": {far}, "height": {measure}, "approved": true}],
    "streams": [\{"name": "S", "buffer": {buffer},
      "path": [[-1e5, -1e5], [-1e5, 1e5], [{-buffer}, {far}]]}]}
    """

  timber = raster.read_timber("{header}10000 0.000001 0 10000")
  job_file.read(source, raster.read_elevation(header + heights), timber)
}

test "a job at the limits of every range is planned and printed" {
  job = corner_to_corner(
    cell_size: each(0.001, 30_000.0, 50_000.0),
    heights: each("9000 9000 9000 9000", "-500 -500 -500 -500", "-9999 9000 -500 0"),
    measure: each(0, 100_000),
    buffer: each(0, 100_000),
    sag: each(0, 100),
  )

  outcome = work_out(job, Minimums {})
  expect report.text(job, outcome).contains("All timber     20,000.0 m³")
  expect report.cells_csv(job, outcome).lines().size == 1 + 3
  expect report.cells_csv(job, outcome).contains(",0.000001,")
}

test "the printed lines and patches account for all the timber" (seed: u32) {
  job = blocks.random_block(seed)
  outcome = work_out(job, Minimums {})
  expect outcome.volumes.by_line.all(volume => volume > 0)
  expect outcome.volumes.by_line.sum() + outcome.patches.sum(patch => patch.volume)
    == job.timber.sum()
}

// The line runs from corner to corner of the largest grid, and sags far into the ground as one
// span.
test "jacks at the limits of every range are tried and printed" {
  (x, height) = (each(0.001, 50_000.0, 70_000.0), each(0, 9000, 100_000))
  header = "ncols 2\nnrows 2\nxllcorner 0\nyllcorner 0\ncellsize 50000\n"
  source = """
    \{"block": "Extreme",
    "rig": \{"tower_height": 9000, "cable": 100000, "rigging": 0, "sag_percent": 10,
      "clearance": 0, "stream_clearance": 0, "lateral_reach": 100000},
    "towers": [\{"name": "T", "x": 0, "y": 0}],
    "anchors": [\{"name": "A", "x": 68000, "y": 68000.001, "height": 9000, "approved": true}],
    "streams": [],
    "supports": \{"max_offset": 100000, "max_break_percent": 100, "trees": [
      \{"name": "K", "x": {x}, "y": 0, "height": {height}, "approved": true},
      \{"name": "L", "x": 100000, "y": 35999.999, "height": {height}, "approved": true}]}}
    """

  elevation = raster.read_elevation("{header}-500 -500 -500 -500")
  job = job_file.read(source, elevation, raster.read_timber("{header}1 1 1 1"))
  printed = report.text(job, work_out(job, Minimums {}))
  expect printed.contains("Line 1 jack: K (9000 m up)") == (x > 1.0 and height == 9000)
}
