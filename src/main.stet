// The command line. No other module reads or prints anything.
import cli
import io
import system
import ./harvest
import ./input { Invalid, invalid }
import ./job { Job }
import ./job_file
import ./minimums { Minimums }
import ./raster
import ./report
import ./units { CubicMetres }

// A minimum is multiplied by the number of sites, and this limit leaves room for that.
type Minimum = CubicMetres where 0 <= it <= 1_000_000

// Drafts cable logging lines across a steep forest block, for an engineer to review.
data Options {
  job: cli.File,           // the rig, tower sites, anchors and streams, as JSON
  elevation: cli.File,     // ground heights in metres, as an Esri ASCII grid
  timber: cli.File,        // cubic metres of timber in each cell of the same grid
  min_setup: Minimum = 0,  // use a tower site only if it adds this many cubic metres
  min_line: Minimum = 0,   // rig a line only if it adds this many cubic metres
  cells: Bool,             // print each timber cell's line or patch as CSV, in place of the report
}

Options is cli.Cli {
  job as "JOB", min_setup as "--min-setup VOLUME", min_line as "--min-line VOLUME"
}

// A failed read is kept as a value, so that a mistake in an earlier file can be named before it.
type Contents = text(Text) | unreadable(Invalid)

fn contents(file: cli.File) -> Contents {
  text = io.read_text(file.path()) catch e { return :unreadable(invalid("{e.unquoted()}")) }
  :text(text)
}

fn parse<T: Owned>(file: cli.File, take found: Contents, reader: fn(Str) -> T fails Invalid) -> T {
  match found {
    :text(text) => reader(text) catch e { fail invalid("{file.path()}: {e.message}") }
    :unreadable(problem) => fail problem
  }
}

// Of several mistakes, the planner is told of the first that's checked here.
fn load_job(options: Options) -> Job {
  heights = contents(options.elevation)
  if heights is :unreadable(problem) { fail problem }
  volumes = contents(options.timber)
  if heights == volumes {
    fail invalid("the elevation and timber grids have exactly the same contents")
  }

  elevation = parse(options.elevation, heights, raster.read_elevation)
  timber = parse(options.timber, volumes, raster.read_timber)
  if not elevation.is_aligned_with(timber) {
    fail invalid("the two grids need the same columns, rows, corner and cell size")
  }

  parse(options.job, contents(options.job), text => job_file.read(text, elevation, timber))
}

fn main() -> u8 {
  options = cli.read<Options>("corridors") catch e { return cli.report(e) }
  block = load_job(options) catch e {
    return io.report(2, "corridors: {system.unquoted_line(e.message)}")
  }

  minimums = Minimums { setup: options.min_setup.units, line: options.min_line.units }
  outcome = harvest.work_out(block, minimums)
  output = if options.cells {
    report.cells_csv(block, outcome)
  } else {
    report.text(block, outcome)
  }

  io.with_stdout(add => add(output)) catch e {
    return io.report(3, "corridors: the output is incomplete: {e}")
  }

  0
}
