// How the command judges a line that has little or no clearance to spare.
import server/scenarios { CommandResult, run_command }
import ../main { arguments, cell_rows, with_tool }
import ./input_files { Inputs, flat, stream, write }

const exact_report: Str = embed "../../test/flat_exact.txt"

// The cable is 7.5 m up at E 20, which is a sixth of the way along, and so between two steps.
test "a single span with exactly its clearance is used, and its margin is exact" with scenarios {
  with_tool(() => {
    write(Inputs { ..flat, streams: [stream("Seep", 15, "7.5")] })
    expect run_command(arguments) == CommandResult { stdout: exact_report }
    write(Inputs { ..flat, streams: [stream("Seep", 15, "6.5")] })
    expect run_command(arguments).stdout.contains("120.60          1.00       45.0")
    write(Inputs { ..flat, heights: ["100 105.5 100 100 100 100 100 100 100 100 100"] })
    expect cell_rows("0", "0")
      == "5,5,5,1, 15,5,5,1, 25,5,5,1, 35,5,5,1, 45,5,5,1, 55,5,5,1, 65,5,5,1, 75,5,5,1, 85,5,5,1, "
        + "95,5,5,1, 105,5,5,,1"
  })
}

test "a single span that's short by a ninth of a millimetre is refused" with scenarios {
  with_tool(() => {
    write(Inputs { ..flat, streams: [stream("Seep", 25, "6.389")] })
    expect cell_rows("0", "0")
      == "35,5,5,,1 45,5,5,,1 55,5,5,,1 65,5,5,,1 75,5,5,,1 85,5,5,,1 95,5,5,,1 105,5,5,,1 "
        + "5,5,5,,2 15,5,5,,2 25,5,5,,3"
  })
}
