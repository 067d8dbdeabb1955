// These tests run the real main on a simulated machine. They try its options and exit codes on one
// block, and the files in command/ each take a topic further.
import server/scenarios { CommandResult, run_command, start_command, write_file }

pub const arguments = "job.json --elevation ground.asc --timber timber.asc"

pub fn with_tool(scene: fn()) { scenarios.run(main, autostart: false, () => scene()) }

// Returns the rows of --cells, with spaces between them.
pub fn cell_rows(min_setup: Str, min_line: Str) -> Text {
  outcome = run_command("{arguments} --min-setup {min_setup} --min-line {min_line} --cells")
  expect outcome.exit_code == 0
  outcome.stdout.lines()[1..].join(" ")
}

pub fn refused(message: Str) -> CommandResult {
  CommandResult { exit_code: 2, stderr: "corridors: {message}\n" }
}

const header = "ncols 6\nnrows 2\nxllcorner 1000\nyllcorner 2000\ncellsize 10\n"

// One line crosses a gully. It spans 40 m and falls 30 m, so its figures can be checked by hand.
const gully: Text = [
  `{"block": "Gully",`,
  `"rig": {"tower_height": 15, "cable": 100, "rigging": 20, "sag_percent": 5,`,
  `  "clearance": 2, "stream_clearance": 8, "lateral_reach": 5},`,
  `"towers": [{"name": "Skid", "x": 1005, "y": 2005}],`,
  `"anchors": [{"name": "Rimu", "x": 1045, "y": 2005, "height": 5, "approved": true},`,
  `  {"name": "Stump", "x": 1055, "y": 2005, "height": 1, "approved": true},`,
  `  {"name": "Rotten", "x": 1055, "y": 2015, "height": 9, "approved": false}],`,
  `"streams": [{"name": "Creek", "buffer": 1, "path": [[1035, 1990], [1035, 2030]]}]}`,
].join("\n")

const gully_report: Str = embed "../test/gully.txt"

fn with_gully(scene: fn()) {
  with_tool(() => {
    write_file("job.json", gully)
    write_file("ground.asc", "{header}50 40 30 20 30 40\n50 40 30 20 30 40\n")
    write_file("timber.asc", "{header}0 0 0 0 0 64\n1 2 4 8 16 32\n")
    scene()
  })
}

test "the whole report for a gully" with scenarios {
  with_gully(() => {
    expect run_command(arguments) == CommandResult { stdout: gully_report }
  })
}

test "--cells lists each timber cell once" with scenarios {
  with_gully(() => {
    expect run_command("{arguments} --cells").stdout == """
      easting,northing,volume,line,patch
      1005,2005,1,1,
      1015,2005,2,1,
      1025,2005,4,1,
      1045,2005,16,1,
      1055,2005,32,,1
      1055,2015,64,,1
      1035,2005,8,,2

      """
  })
}

test "a minimum can leave the work order empty" with scenarios {
  option = each("--min-setup", "--min-line")
  with_gully(() => {
    expect run_command("{arguments} {option} 23").stdout == gully_report
    empty = run_command("{arguments} {option} 23.5")
    expect empty.exit_code == 0 and empty.stdout.contains("Tower setups   0 (0 moves)")
    expect empty.stdout.contains("Unreachable    127.0 m³")
    expect run_command("{arguments} {option}=-1").exit_code == 2
  })
}

test "no line passes over a hole whose marker was stored as a 32-bit float" with scenarios {
  with_gully(() => {
    rows = "50 40 30 20 30 40\n50 -9999.900390625 30 20 30 40\n"
    write_file("ground.asc", "{header}NODATA_value -9999.9\n{rows}")
    printed = run_command(arguments).stdout
    expect printed.contains("Lines          0") and printed.contains("2 over unknown ground")
  })
}

test "a bad input is named, and no work order is printed" with scenarios {
  with_gully(() => {
    expect run_command(arguments.replace("job", "lost"))
      == refused("lost.json: no such file or folder")
    write_file("job.json", gully.replace("1005", "5"))
    expect run_command(arguments) == refused("job.json: tower Skid is outside the grid")
    write_file("timber.asc", header.replace("1000", "1010") + "1 ".repeat(12))
    expect run_command(arguments)
      == refused("the two grids need the same columns, rows, corner and cell size")
    write_file("ground.asc", "")
    expect run_command(arguments) == refused("ground.asc: the header has no ncols")
    expect run_command(arguments.replace("timber.asc", "lost.asc"))
      == refused("ground.asc: the header has no ncols")
  })
}

test "identical grids are named first, then the elevation grid, then the timber grid"
    with scenarios {
  with_gully(() => {
    no_timber = arguments.replace("timber.asc", "lost.asc")
    expect run_command(no_timber) == refused("lost.asc: no such file or folder")
    write_file("timber.asc", "{header}5 y 5\n")
    expect run_command(arguments) == refused("timber.asc: line 6: y isn't a number")
    write_file("ground.asc", "{header}100 x 100\n")
    expect run_command(arguments) == refused("ground.asc: line 6: x isn't a number")
    expect run_command(no_timber) == refused("ground.asc: line 6: x isn't a number")
    write_file("timber.asc", "{header}100 x 100\n")
    expect run_command(arguments)
      == refused("the elevation and timber grids have exactly the same contents")
  })
}

test "a reader that goes away ends the tool with 141" with scenarios {
  with_gully(() => {
    process = start_command(arguments)
    process.close_output()
    expect process.wait_for_exit(1m) == 141
  })
}
