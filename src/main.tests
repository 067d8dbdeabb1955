// These tests run the real main on a simulated machine.
import server/scenarios { CommandResult, run_command, start_command, write_file }
import ./input_files {
  Inputs, anchor, flat, kauri, row_of, saddle, shoulder, spur, stream, tower, tree, valley, write,
}

const header = "ncols 6\nnrows 2\nxllcorner 1000\nyllcorner 2000\ncellsize 10\n"

// One line crosses a gully. It spans 40 m and falls 30 m, so its figures can be checked by hand.
const gully: Text = [
  `{"block": "Gully",`,
  `"rig": {"tower_height": 15, "cable": 100, "rigging": 20, "sag_percent": 5,`,
  `  "clearance": 2, "stream_clearance": 8, "lateral_reach": 5},`,
  `"towers": [{"name": "Skid", "x": 1005, "y": 2005}],`,
  `"anchors": [{"name": "Rimu", "x": 1045, "y": 2005, "height": 5, "approved": true},`,
  `  {"name": "Stump", "x": 1055, "y": 2005, "height": 1, "approved": true},`,
  `  {"name": "Rotten", "x": 1055, "y": 2015, "height": 9, "approved": false}],`,
  `"streams": [{"name": "Creek", "buffer": 1, "path": [[1035, 1990], [1035, 2030]]}]}`,
].join("\n")

const arguments = "job.json --elevation ground.asc --timber timber.asc"
const gully_report: Str = embed "../test/gully.txt"

fn with_tool(scene: fn()) {
  scenarios.run(main, autostart: false, () => {
    write_file("job.json", gully)
    write_file("ground.asc", "{header}50 40 30 20 30 40\n50 40 30 20 30 40\n")
    write_file("timber.asc", "{header}0 0 0 0 0 64\n1 2 4 8 16 32\n")
    scene()
  })
}

test "the whole report for a gully" with scenarios {
  with_tool(() => {
    expect run_command(arguments) == CommandResult { stdout: gully_report }
  })
}

test "--cells lists each timber cell once" with scenarios {
  with_tool(() => {
    expect run_command("{arguments} --cells").stdout == """
      easting,northing,volume,line,patch
      1005,2005,1,1,
      1015,2005,2,1,
      1025,2005,4,1,
      1045,2005,16,1,
      1055,2005,32,,1
      1055,2015,64,,1
      1035,2005,8,,2

      """
  })
}

test "a minimum can leave the work order empty" with scenarios {
  option = each("--min-setup", "--min-line")
  with_tool(() => {
    expect run_command("{arguments} {option} 23").stdout == gully_report
    empty = run_command("{arguments} {option} 23.5")
    expect empty.exit_code == 0 and empty.stdout.contains("Tower setups   0 (0 moves)")
    expect empty.stdout.contains("Unreachable    127.0 m³")
    expect run_command("{arguments} {option}=-1").exit_code == 2
  })
}

fn refused(message: Str) -> CommandResult {
  CommandResult { exit_code: 2, stderr: "corridors: {message}\n" }
}

test "a bad input is named, and no work order is printed" with scenarios {
  with_tool(() => {
    expect run_command(arguments.replace("job", "lost"))
      == refused("lost.json: no such file or folder")
    write_file("job.json", gully.replace("1005", "5"))
    expect run_command(arguments) == refused("job.json: tower Skid is outside the grid")
    write_file("timber.asc", header.replace("1000", "1010") + "1 ".repeat(12))
    expect run_command(arguments)
      == refused("the two grids need the same columns, rows, corner and cell size")
    write_file("ground.asc", "")
    expect run_command(arguments) == refused("ground.asc: the header has no ncols")
    expect run_command(arguments.replace("timber.asc", "lost.asc"))
      == refused("ground.asc: the header has no ncols")
  })
}

test "a reader that goes away ends the tool with 141" with scenarios {
  with_tool(() => {
    process = start_command(arguments)
    process.close_output()
    expect process.wait_for_exit(1m) == 141
  })
}

// Returns the rows of --cells, with spaces between them.
fn cell_rows(min_setup: Str, min_line: Str) -> Text {
  outcome = run_command("{arguments} --min-setup {min_setup} --min-line {min_line} --cells")
  expect outcome.exit_code == 0
  outcome.stdout.lines()[1..].join(" ")
}

const spur_report: Str = embed "../test/spur.txt"

test "a line that meets both minimums is used, and exactly the minimum is enough" with scenarios {
  with_tool(() => {
    write(spur)

    expect run_command("{arguments} --min-setup 100 --min-line 100")
      == CommandResult { stdout: spur_report }
    expect cell_rows("120", "120") == "5,5,200,1, 15,5,200,1, 35,5,60,2, 45,5,60,2,"
    expect cell_rows("120.001", "100") == "5,5,200,1, 15,5,200,1, 35,5,60,,1 45,5,60,,1"
  })
}

test "a fan is used where none of its lines is worth the move alone" with scenarios {
  with_tool(() => {
    write(Inputs {
      ..spur,
      heights: [row_of(100, 6), row_of(100, 6)],
      timber: ["0 0 0 60 0 100", "200 200 0 0 60 0"],
      cable: "45",
      reach: "4",
      towers: [tower("Top", 5, 5), tower("Side", 55, 5)],
      anchors: [
        anchor("West", 15, 5.0, 20.0),
        anchor("Knob", 25, 15.0, 20.0),
        anchor("North", 55, 15.0, 20.0),
      ],
    })

    expect cell_rows("200", "100") == "5,5,200,1, 15,5,200,1, 45,5,60,2, 35,15,60,2, 55,15,100,3,"
  })
}

test "every setup that meets the minimums is used, in the job's order" with scenarios {
  with_tool(() => {
    write(Inputs {
      ..spur,
      heights: [row_of(100, 12)],
      timber: ["200 200 0 60 60 0 0 50 70 0 200 200"],
      towers: [tower("Side", 35, 5), tower("Top", 5, 5), tower("Far", 85, 5), tower("End", 115, 5)],
      anchors: spur.anchors + [anchor("Near", 75, 5.0, 20.0), anchor("Last", 105, 5.0, 20.0)],
    })

    expect cell_rows("100", "100")
      == "5,5,200,2, 15,5,200,2, 35,5,60,1, 45,5,60,1, 75,5,50,3, 85,5,70,3, 105,5,200,4, 115,5,200,4,"
  })
}

test "a line that meets the minimums isn't used if it's unsafe" with scenarios {
  with_tool(() => {
    write(Inputs {
      ..spur,
      heights: [row_of(100, 6)],
      timber: ["200 200 0 60 0 60"],
      anchors: [anchor("West", 15, 5.0, 20.0), anchor("East", 55, 5.0, 20.0)],
      streams: [stream("Creek", 45)],
    })

    expect cell_rows("100", "100") == "5,5,200,1, 15,5,200,1, 35,5,60,,1 55,5,60,,2"
  })
}

test "no line passes over a hole whose marker was stored as a 32-bit float" with scenarios {
  with_tool(() => {
    rows = "50 40 30 20 30 40\n50 -9999.900390625 30 20 30 40\n"
    write_file("ground.asc", "{header}NODATA_value -9999.9\n{rows}")
    printed = run_command(arguments).stdout
    expect printed.contains("Lines          0") and printed.contains("2 over unknown ground")
  })
}

const small_saddle = Inputs {
  ..saddle,
  cell_size: "2",
  towers: [tower("Top", 1, 1)],
  anchors: [anchor("A1", 9, 1.0, 20.0)],
}

const fine_report: Str = embed "../test/saddle_fine.txt"
const coarse_report: Str = embed "../test/saddle_coarse.txt"

test "cells of 2 m get no warning" with scenarios {
  with_tool(() => {
    write(small_saddle)
    expect run_command(arguments) == CommandResult { stdout: fine_report }
  })
}

test "cells of just over 2 m get a warning, even if the plan has no lines" with scenarios {
  with_tool(() => {
    write(Inputs {
      ..small_saddle,
      cell_size: "2.001",
      anchors: [anchor("A1", 9, 1.0, 20.0, is_approved: false)],
    })

    expect run_command(arguments) == CommandResult { stdout: coarse_report }
  })
}

test "the warning gives the cell size exactly, with no trailing zeros" with scenarios {
  (typed, size) = each(("12.500", "12.5"), ("25.0", "25"), ("2.05", "2.05"), ("1e3", "1000"))
  with_tool(() => {
    write(Inputs { ..small_saddle, cell_size: typed })
    expect run_command(arguments).stdout.lines()[2]
      == "Coarse grid: {size} m cells can hide a crest and overstate clearance. Survey each line."
  })
}

fn refused_height(word: Str) -> CommandResult {
  advice = "If it marks a hole, NODATA_value should say so"
  refused("ground.asc: line 7: {word} isn't a height from -500 to 9,000 m. {advice}")
}

test "no line passes over a hole that the header doesn't declare" with scenarios {
  hole = each("-32768", "-999")
  with_tool(() => {
    write(Inputs { ..saddle, heights: ["100 100 {hole} 100 100"] })
    expect run_command(arguments) == refused_height(hole)
  })
}

test "an impossible height is refused even where no line would cross it" with scenarios {
  height = each("9000.001", "-500.0001")
  with_tool(() => {
    write(Inputs { ..saddle, heights: ["100 100 100 100 100 {height}"], timber: [row_of(10, 6)] })
    expect run_command("{arguments} --cells") == refused_height(height)
  })
}

test "heights of exactly -500 and 9000 are accepted, as is a declared hole" with scenarios {
  with_tool(() => {
    write(Inputs {
      ..saddle,
      heights: ["100 -32768 100 -500 100 9000"],
      timber: [row_of(10, 6)],
      no_data: "-32768",
      towers: [tower("Top", 25, 5)],
      anchors: [anchor("Ōtara", 45, 5.0, 20.0), anchor("Otara", 5, 5.0, 20.0)],
    })

    expect cell_rows("0", "0") == "25,5,10,1, 35,5,10,1, 45,5,10,1, 5,5,10,,1 15,5,10,,1 55,5,10,,2"
  })
}

test "two anchors, or two towers, can't have names that differ only in capitals" with scenarios {
  with_tool(() => {
    write(Inputs {
      ..saddle,
      anchors: saddle.anchors + [anchor("a1", 35, 5.0, 20.0, is_approved: false)],
    })

    expect run_command(arguments) == refused("job.json: two anchors are named a1")
    write(Inputs { ..saddle, towers: [tower("Ōtara", 5, 5), tower("o\u{304}tara", 15, 5)] })
    expect run_command(arguments) == refused("job.json: two towers are named ōtara")
  })
}

const one_jack_report: Str = embed "../test/shoulder_one_jack.txt"
const two_jacks_report: Str = embed "../test/shoulder_two_jacks.txt"
const short_cable_report: Str = embed "../test/shoulder_short_cable.txt"
const nothing_reached = "85,5,10,,1 95,5,10,,1 105,5,10,,1"

test "the whole report for a line over one jack, at exactly the limits" with scenarios {
  with_tool(() => {
    write(Inputs { ..shoulder, trees: [tree("Rimu", 55, 5.0, 16.0), kauri] })
    expect run_command(arguments) == CommandResult { stdout: one_jack_report }
  })
}

test "the whole report for a line over two jacks and a creek" with scenarios {
  with_tool(() => {
    write(Inputs {
      ..shoulder,
      heights: [
        "201 200 199 198 197 196 195 194 191 188 185 182 179 176 171 166 161 147 151 146 141",
        "200 199 198 197 196 195 194 193 190 187 184 181 178 175 170 165 160 146 150 145 140",
      ],
      sag: "4.96",
      anchors: [anchor("A1", 205, 5.0, 12.0)],
      streams: [stream("Creek", 175)],
      trees: [
        tree("Rata", 135, 3.0, 12.0),
        tree("Miro", 75, 5.0, 12.0),
        tree("Matai", 75, 8.0, 13.0),
      ],
    })

    expect run_command(arguments) == CommandResult { stdout: two_jacks_report }
  })
}

test "a line whose spans don't fit the cable keeps the reason of a single span" with scenarios {
  with_tool(() => {
    write(Inputs { ..shoulder, cable: "245.9" })
    expect run_command(arguments) == CommandResult { stdout: short_cable_report }
  })
}

test "no line rests on a tree that isn't approved, or is too far off" with scenarios {
  with_tool(() => {
    write(Inputs {
      ..shoulder,
      trees: [tree("Kauri", 95, 12.0, 10.0, is_approved: false), tree("Rimu", 95, 12.001, 10.0)],
    })

    expect cell_rows("0", "0") == nothing_reached
  })
}

test "no line rests on a jack whose break is above the limit, or below 0" with scenarios {
  with_tool(() => {
    write(Inputs { ..shoulder, max_break: "29.99" })
    expect cell_rows("0", "0") == nothing_reached
    write(Inputs {
      ..shoulder,
      heights: [row_of(101, 21), row_of(100, 21)],
      tower_height: 12,
      sag: "6",
      anchors: [anchor("A1", 205, 5.0, 12.0)],
      trees: [tree("Kauri", 105, 5.0, 11.9)],
    })

    expect cell_rows("0", "0") == nothing_reached
  })
}

test "a tree can't have an anchor's name" with scenarios {
  with_tool(() => {
    write(Inputs { ..shoulder, sag: "5", trees: [tree("a1", 95, 12.0, 10.0)] })
    expect run_command(arguments) == refused("job.json: two anchors or trees are named a1")
  })
}

const no_jack_report: Str = embed "../test/shoulder_no_jack.txt"

test "a line over a jack counts as safe, but gives way to one with none" with scenarios {
  with_tool(() => {
    write(Inputs {
      ..shoulder,
      sag: "5.05",
      anchors: shoulder.anchors + [anchor("A2", 195, 5.0, 46.0)],
    })

    expect run_command(arguments) == CommandResult { stdout: no_jack_report }
  })
}

const lower_report: Str = embed "../test/streams_lower.txt"
const too_low_report: Str = embed "../test/streams_too_low.txt"
const higher_report: Str = embed "../test/streams_higher.txt"
const three_streams_report: Str = embed "../test/streams_three.txt"
const null_report: Str = embed "../test/streams_null.txt"
const stream_jack_report: Str = embed "../test/streams_jack.txt"

test "a stream's own clearance may be below the rig's, and exactly that is enough" with scenarios {
  with_tool(() => {
    write(Inputs { ..valley, stream_clearance: 20, streams: [stream("Seep", 55, "15")] })
    expect run_command(arguments) == CommandResult { stdout: lower_report }
    expect cell_rows("0", "0") == "25,5,10,1, 75,5,10,1, 55,5,5,,1"
  })
}

test "a line that's a millimetre short of a stream's own clearance is refused" with scenarios {
  with_tool(() => {
    write(Inputs { ..valley, streams: [stream("River", 55, "15.001")] })
    expect run_command(arguments) == CommandResult { stdout: too_low_report }
  })
}

test "a stream's own clearance can call for a higher anchor" with scenarios {
  with_tool(() => {
    write(Inputs {
      ..valley,
      anchors: valley.anchors + [anchor("A2", 105, 5.0, 14.0)],
      streams: [stream("River", 55, "16.5")],
    })

    expect run_command(arguments) == CommandResult { stdout: higher_report }
  })
}

test "a stream's own clearance can call for a jack" with scenarios {
  with_tool(() => {
    write(Inputs {
      ..valley,
      streams: [stream("River", 55, "16.5")],
      trees: [tree("Kauri", 45, 5.0, 20.0)],
    })

    expect run_command(arguments) == CommandResult { stdout: stream_jack_report }
  })
}

test "the whole report for a line over three streams with different clearances" with scenarios {
  with_tool(() => {
    write(Inputs {
      ..valley,
      streams: [stream("River", 55, "14.5"), stream("Creek", 85), stream("Seep", 15, "4")],
    })

    expect run_command(arguments) == CommandResult { stdout: three_streams_report }
  })
}

test "a stream whose clearance is null has the rig's" with scenarios {
  with_tool(() => {
    write(Inputs { ..valley, stream_clearance: 20, streams: [stream("Seep", 55, "null")] })
    expect run_command(arguments) == CommandResult { stdout: null_report }
  })
}

test "an own clearance is listed even if it's the rig's, not crossed or repeated" with scenarios {
  with_tool(() => {
    write(Inputs {
      ..valley,
      anchors: [anchor("A1", 85, 5.0, 10.0)],
      streams: [stream("Seep", 55, "8.000"), stream("Seep", 105, "8")],
    })

    expect run_command(arguments).stdout.lines()[7..11] == [
      "  Clearance      2 over ground, 8 over streams",
      "                 8 over Seep",
      "                 8 over Seep",
      "  Lateral reach  4",
    ]
  })
}

test "a stream's clearance has to be written as a length" with scenarios {
  with_tool(() => {
    write(Inputs { ..valley, stream_clearance: 20, streams: [stream("River", 55, "12.0005")] })
    expect run_command(arguments)
      == refused(`job.json: "streams[0].clearance": must have at most 3 digits after the point`)
  })
}

test "the first stream that misses the grid is named, and nothing is drafted" with scenarios {
  option = each("", " --cells")
  with_tool(() => {
    write(Inputs {
      ..flat,
      streams: [stream("Seep", 25), stream("River", 10_055, "20"), stream("Creek", -1)],
    })

    expect run_command(arguments + option)
      == refused("job.json: stream River is outside the grid, and so is its buffer")
  })
}

test "a stream is accepted if only its buffer reaches the grid" with scenarios {
  with_tool(() => {
    write(Inputs {
      ..flat,
      anchors: [anchor("A1", 105, 5.0, 10.0)],
      streams: [stream("River", 115, buffer: 5)],
    })

    expect cell_rows("0", "0") == all_but_the_last_cell
  })
}

const all_but_the_last_cell: Text =
  "5,5,5,1, 15,5,5,1, 25,5,5,1, 35,5,5,1, 45,5,5,1, 55,5,5,1, 65,5,5,1, 75,5,5,1, 85,5,5,1, "
    + "95,5,5,1, 105,5,5,,1"

const same_grids = "the elevation and timber grids have exactly the same contents"

// Only the first of these could be read as both a height and a volume.
test "two grids with the same contents are refused, whatever they hold" with scenarios {
  (value, option) = (each("5", "-3", "9500", "x"), each("", " --cells"))
  with_tool(() => {
    row = "{value} ".repeat(11)
    write(Inputs { ..flat, heights: [row], timber: [row] })
    expect run_command(arguments + option) == refused(same_grids)
  })
}

const ground_range_report: Str = embed "../test/flat_ground_range.txt"

test "the work order gives the lowest and highest ground, rounded up" with scenarios {
  with_tool(() => {
    write(Inputs {
      ..flat,
      heights: ["100 100.001 80 40 -9999 -3.259 0 40 80 100 100"],
      anchors: [anchor("A1", 95, 5.0, 10.0, is_approved: false)],
    })

    expect run_command(arguments) == CommandResult { stdout: ground_range_report }
  })
}

// In thousandths, so that it can be read as a height or as a volume.
type Figure = Int where 0 <= it <= 9_000_000

fn row_text(figures: [Figure?]) -> Text {
  figures.map(found => "{found.map(figure => F64(figure) / 1000.0) else -9999.0}").join(" ")
}

fn range_of(figures: [Figure?]) -> Text {
  known = figures.filter_map(found => found).sorted()
  printed = known.map(figure => ((F64(figure) / 10.0).ceil() / 100.0).to_fixed(2))
  if printed.is_empty() { "none" } else { "{printed[0]} to {printed[printed.size - 1]}" }
}

test "however the grids are mixed up, a draft shows which was taken as the ground" (
  first: [Figure?; 11],
  second: [Figure?; 11],
) with scenarios {
  grids: List<[Figure?; 11]> = [first, second, [none; 11]]
  with_tool(() => {
    for ground in grids {
      for timber in grids {
        write(Inputs {
          ..flat,
          heights: [row_text(ground)],
          timber: [row_text(timber)],
          towers: [],
          anchors: [],
        })

        outcome = run_command(arguments)
        if ground == timber {
          expect outcome == refused(same_grids)
        } else {
          expect outcome.stdout.lines()[9] == "  Ground         {range_of(ground)}"
        }
      }
    }
  })
}

const ford_report: Str = embed "../test/flat_ford.txt"

test "a site in a stream's strip isn't used, and the others are" with scenarios {
  with_tool(() => {
    write(Inputs {
      ..flat,
      towers: [tower("Ford", 5, 5), tower("Top", 25, 5)],
      anchors: [anchor("A1", 105, 5.0, 10.0), anchor("A2", 85, 5.0, 10.0, is_approved: false)],
      streams: [stream("Creek", 5)],
    })

    expect run_command(arguments) == CommandResult { stdout: ford_report }
    expect cell_rows("0", "0").ends_with("105,5,5,1, 5,5,5,,1 15,5,5,,2")
  })
}

const exact_report: Str = embed "../test/flat_exact.txt"

// The cable is 7.5 m up at E 20, which is a sixth of the way along, and so between two steps.
test "a single span with exactly its clearance is used, and its margin is exact" with scenarios {
  with_tool(() => {
    write(Inputs { ..flat, streams: [stream("Seep", 15, "7.5")] })
    expect run_command(arguments) == CommandResult { stdout: exact_report }
    write(Inputs { ..flat, streams: [stream("Seep", 15, "6.5")] })
    expect run_command(arguments).stdout.contains("120.60          1.00       45.0")
    write(Inputs { ..flat, heights: ["100 105.5 100 100 100 100 100 100 100 100 100"] })
    expect cell_rows("0", "0") == all_but_the_last_cell
  })
}

test "a single span that's short by a ninth of a millimetre is refused" with scenarios {
  with_tool(() => {
    write(Inputs { ..flat, streams: [stream("Seep", 25, "6.389")] })
    expect cell_rows("0", "0")
      == "35,5,5,,1 45,5,5,,1 55,5,5,,1 65,5,5,,1 75,5,5,,1 85,5,5,,1 95,5,5,,1 105,5,5,,1 "
        + "5,5,5,,2 15,5,5,,2 25,5,5,,3"
  })
}
