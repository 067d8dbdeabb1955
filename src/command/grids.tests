// What the command makes of the two grids: their cell size, their heights, and mixing them up.
import server/scenarios { CommandResult, run_command, write_file }
import ../main { arguments, cell_rows, refused, with_tool }
import ./input_files { Inputs, anchor, flat, row_of, saddle, tower, write }

const small_saddle = Inputs {
  ..saddle,
  cell_size: "2",
  towers: [tower("Top", 1, 1)],
  anchors: [anchor("A1", 9, 1.0, 20.0)],
}

const fine_report: Str = embed "../../test/saddle_fine.txt"
const coarse_report: Str = embed "../../test/saddle_coarse.txt"

test "cells of 2 m get no warning" with scenarios {
  with_tool(() => {
    write(small_saddle)
    expect run_command(arguments) == CommandResult { stdout: fine_report }
  })
}

test "cells of just over 2 m get a warning, even if the plan has no lines" with scenarios {
  with_tool(() => {
    write(Inputs {
      ..small_saddle,
      cell_size: "2.001",
      anchors: [anchor("A1", 9, 1.0, 20.0, is_approved: false)],
    })

    expect run_command(arguments) == CommandResult { stdout: coarse_report }
  })
}

test "the warning gives the cell size exactly, with no trailing zeros" with scenarios {
  (typed, size) = each(("12.500", "12.5"), ("25.0", "25"), ("2.05", "2.05"), ("1e3", "1000"))
  with_tool(() => {
    write(Inputs { ..small_saddle, cell_size: typed })
    expect run_command(arguments).stdout.lines()[2]
      == "Coarse grid: {size} m cells can hide a crest and overstate clearance. Survey each line."
  })
}

fn refused_height(word: Str) -> CommandResult {
  advice = "If it marks a hole, NODATA_value should say so"
  refused("ground.asc: line 7: {word} isn't a height from -500 to 9,000 m. {advice}")
}

test "no line passes over a hole that the header doesn't declare" with scenarios {
  hole = each("-32768", "-999")
  with_tool(() => {
    write(Inputs { ..saddle, heights: ["100 100 {hole} 100 100"] })
    expect run_command(arguments) == refused_height(hole)
  })
}

test "an impossible height is refused even where no line would cross it" with scenarios {
  height = each("9000.001", "-500.0001")
  with_tool(() => {
    write(Inputs { ..saddle, heights: ["100 100 100 100 100 {height}"], timber: [row_of(10, 6)] })
    expect run_command("{arguments} --cells") == refused_height(height)
  })
}

test "heights of exactly -500 and 9000 are accepted, as is a declared hole" with scenarios {
  with_tool(() => {
    write(Inputs {
      ..saddle,
      heights: ["100 -32768 100 -500 100 9000"],
      timber: [row_of(10, 6)],
      no_data: "-32768",
      towers: [tower("Top", 25, 5)],
      anchors: [anchor("Ōtara", 45, 5.0, 20.0), anchor("Otara", 5, 5.0, 20.0)],
    })

    expect cell_rows("0", "0") == "25,5,10,1, 35,5,10,1, 45,5,10,1, 5,5,10,,1 15,5,10,,1 55,5,10,,2"
  })
}

const ground_range_report: Str = embed "../../test/flat_ground_range.txt"

test "the work order gives the lowest and highest ground, rounded up" with scenarios {
  with_tool(() => {
    write(Inputs {
      ..flat,
      heights: ["100 100.001 80 40 -9999 -3.259 0 40 80 100 100"],
      anchors: [anchor("A1", 95, 5.0, 10.0, is_approved: false)],
    })

    expect run_command(arguments) == CommandResult { stdout: ground_range_report }
  })
}

const no_ground_report: Str = embed "../../test/flat_no_ground.txt"

test "the whole report for a grid that has no heights" with scenarios {
  with_tool(() => {
    write(Inputs {
      ..flat,
      heights: [row_of(-9999, 3)],
      timber: ["5 5 0"],
      towers: [],
      anchors: [],
    })

    expect run_command(arguments) == CommandResult { stdout: no_ground_report }
  })
}

test "a grid that's placed by a cell's centre lines up with one placed by its corner"
    with scenarios {
  with_tool(() => {
    write(Inputs {
      ..flat,
      reach: "10",
      towers: [tower("Top", 1_650_015, 5_420_005)],
      anchors: [
        anchor("East", 1_650_025, 5_420_025.0, 10.0),
        anchor("West", 1_650_005, 5_420_025.0, 10.0),
      ],
    })

    by_centre = "NCOLS 3\r\nNROWS 3\r\nXLLCENTER 1650005\r\nYLLCENTER 5420005\r\nCELLSIZE 10\r\n"
    by_corner = "ncols 3\nnrows 3\nxllcorner 1650000\nyllcorner 5420000\ncellsize 10\n"
    write_file("ground.asc", by_centre + "100 100 100\r\n".repeat(3))
    write_file("timber.asc", by_corner + "7 8 9\n4 5 6\n-9999 2 3.25\n")
    cells = """
      easting,northing,volume,line,patch
      1650015,5420005,2,1,
      1650025,5420005,3.25,2,
      1650005,5420015,4,1,
      1650015,5420015,5,1,
      1650025,5420015,6,2,
      1650005,5420025,7,1,
      1650015,5420025,8,1,
      1650025,5420025,9,2,

      """

    expect run_command("{arguments} --cells") == CommandResult { stdout: cells }
  })
}

const same_grids = "the elevation and timber grids have exactly the same contents"

// Only the first of these could be read as both a height and a volume.
test "two grids with the same contents are refused, whatever they hold" with scenarios {
  (value, option) = (each("5", "-3", "9500", "x"), each("", " --cells"))
  with_tool(() => {
    row = "{value} ".repeat(11)
    write(Inputs { ..flat, heights: [row], timber: [row] })
    expect run_command(arguments + option) == refused(same_grids)
  })
}

// In thousandths, so that it can be read as a height or as a volume.
type Figure = Int where 0 <= it <= 9_000_000

fn row_text(figures: [Figure?]) -> Text {
  figures.map(found => "{found.map(figure => F64(figure) / 1000.0) else -9999.0}").join(" ")
}

fn range_of(figures: [Figure?]) -> Text {
  known = figures.filter_map(found => found).sorted()
  printed = known.map(figure => ((F64(figure) / 10.0).ceil() / 100.0).to_fixed(2))
  if printed.is_empty() { "none" } else { "{printed[0]} to {printed[printed.size - 1]}" }
}

test "however the grids are mixed up, a draft shows which was taken as the ground" (
  first: [Figure?; 11],
  second: [Figure?; 11],
) with scenarios {
  grids: List<[Figure?; 11]> = [first, second, [none; 11]]
  with_tool(() => {
    for ground in grids {
      for timber in grids {
        write(Inputs {
          ..flat,
          heights: [row_text(ground)],
          timber: [row_text(timber)],
          towers: [],
          anchors: [],
        })

        outcome = run_command(arguments)
        if ground == timber {
          expect outcome == refused(same_grids)
        } else {
          expect outcome.stdout.lines()[9] == "  Ground         {range_of(ground)}"
        }
      }
    }
  })
}
