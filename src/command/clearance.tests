// How the command judges a line that has little or no clearance to spare.
import server/scenarios { CommandResult, run_command }
import ../main { arguments, cell_rows, with_tool }
import ./input_files { Inputs, anchor, flat, row_of, stream, tower, tree, write }

const exact_report: Str = embed "../../test/flat_exact.txt"

// The cable is 7.5 m up at E 20, which is a sixth of the way along, and so between two steps.
test "a single span with exactly its clearance is used, and its margin is exact" with scenarios {
  with_tool(() => {
    write(Inputs { ..flat, streams: [stream("Seep", 15, "7.5")] })
    expect run_command(arguments) == CommandResult { stdout: exact_report }
    write(Inputs { ..flat, streams: [stream("Seep", 15, "6.5")] })
    expect run_command(arguments).stdout.contains("120.60          1.00       45.0")
    write(Inputs { ..flat, heights: ["100 105.5 100 100 100 100 100 100 100 100 100"] })
    expect cell_rows("0", "0")
      == "5,5,5,1, 15,5,5,1, 25,5,5,1, 35,5,5,1, 45,5,5,1, 55,5,5,1, 65,5,5,1, 75,5,5,1, 85,5,5,1, "
        + "95,5,5,1, 105,5,5,,1"
  })
}

test "a single span that's short by a ninth of a millimetre is refused" with scenarios {
  with_tool(() => {
    write(Inputs { ..flat, streams: [stream("Seep", 25, "6.389")] })
    expect cell_rows("0", "0")
      == "35,5,5,,1 45,5,5,,1 55,5,5,,1 65,5,5,,1 75,5,5,,1 85,5,5,,1 95,5,5,,1 105,5,5,,1 "
        + "5,5,5,,2 15,5,5,,2 25,5,5,,3"
  })
}

// This line's first span is also exactly 7.5 m up at E 20, but it's judged by steps.
test "a line over a jack may be refused when it has exactly its clearance" with scenarios {
  over_jack = Inputs {
    ..flat,
    heights: [row_of(100, 19)],
    timber: ["5 5 0 0 0 0 0 0 0 5 0 0 0 0 0 0 0 0 5"],
    cable: "300",
    anchors: [anchor("A1", 185, 5.0, 10.0)],
    trees: [tree("Kauri", 95, 5.0, 10.0)],
  }

  with_tool(() => {
    write(Inputs { ..over_jack, streams: [stream("Seep", 15, "7.499")] })
    expect cell_rows("0", "0") == "5,5,5,1, 95,5,5,1, 185,5,5,1, 15,5,5,,1"
    write(Inputs { ..over_jack, streams: [stream("Seep", 15, "7.5")] })
    expect cell_rows("0", "0") == "5,5,5,,1 15,5,5,,2 95,5,5,,3 185,5,5,,4"
  })
}

const refusals_report: Str = embed "../../test/flat_refusals.txt"

// The line to A1 meets a ridge and then a hole, and is refused for the hole.
test "the whole report for lines that are refused for different reasons" with scenarios {
  with_tool(() => {
    write(Inputs {
      ..flat,
      heights: ["100 100 -9999 100 109 100 100 100 100 100 100"],
      towers: [tower("Top", 55, 5)],
      anchors: [
        anchor("A1", 5, 5.0, 10.0),
        anchor("A2", 55, 5.0, 10.0),
        anchor("Stump", 65, 5.0, 1.0),
        anchor("A3", 85, 5.0, 10.0),
      ],
    })

    expect run_command("{arguments} --min-line 25") == CommandResult { stdout: refusals_report }
  })
}
