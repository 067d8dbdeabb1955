// The command's lines over jacks.
import server/scenarios { CommandResult, run_command }
import ../main { arguments, cell_rows, with_tool }
import ./input_files { Inputs, anchor, kauri, row_of, shoulder, stream, tree, write }

const no_jack_report: Str = embed "../../test/shoulder_no_jack.txt"
const one_jack_report: Str = embed "../../test/shoulder_one_jack.txt"
const two_jacks_report: Str = embed "../../test/shoulder_two_jacks.txt"
const short_cable_report: Str = embed "../../test/shoulder_short_cable.txt"
const nothing_reached = "85,5,10,,1 95,5,10,,1 105,5,10,,1"

test "the whole report for a line over one jack, at exactly the limits" with scenarios {
  with_tool(() => {
    write(Inputs { ..shoulder, trees: [tree("Rimu", 55, 5.0, 16.0), kauri] })
    expect run_command(arguments) == CommandResult { stdout: one_jack_report }
  })
}

test "the whole report for a line over two jacks and a creek" with scenarios {
  with_tool(() => {
    write(Inputs {
      ..shoulder,
      heights: [
        "201 200 199 198 197 196 195 194 191 188 185 182 179 176 171 166 161 147 151 146 141",
        "200 199 198 197 196 195 194 193 190 187 184 181 178 175 170 165 160 146 150 145 140",
      ],
      sag: "4.96",
      anchors: [anchor("A1", 205, 5.0, 12.0)],
      streams: [stream("Creek", 175)],
      trees: [
        tree("Rata", 135, 3.0, 12.0),
        tree("Miro", 75, 5.0, 12.0),
        tree("Matai", 75, 8.0, 13.0),
      ],
    })

    expect run_command(arguments) == CommandResult { stdout: two_jacks_report }
  })
}

test "a line over a jack counts as safe, but gives way to one with none" with scenarios {
  with_tool(() => {
    write(Inputs {
      ..shoulder,
      sag: "5.05",
      anchors: shoulder.anchors + [anchor("A2", 195, 5.0, 46.0)],
    })

    expect run_command(arguments) == CommandResult { stdout: no_jack_report }
  })
}

test "a line whose spans don't fit the cable keeps the reason of a single span" with scenarios {
  with_tool(() => {
    write(Inputs { ..shoulder, cable: "245.9" })
    expect run_command(arguments) == CommandResult { stdout: short_cable_report }
  })
}

test "no line rests on a tree that isn't approved, or is too far off" with scenarios {
  with_tool(() => {
    write(Inputs {
      ..shoulder,
      trees: [tree("Kauri", 95, 12.0, 10.0, is_approved: false), tree("Rimu", 95, 12.001, 10.0)],
    })

    expect cell_rows("0", "0") == nothing_reached
  })
}

test "no line rests on a jack whose break is above the limit, or below 0" with scenarios {
  with_tool(() => {
    write(Inputs { ..shoulder, max_break: "29.99" })
    expect cell_rows("0", "0") == nothing_reached
    write(Inputs {
      ..shoulder,
      heights: [row_of(101, 21), row_of(100, 21)],
      tower_height: 12,
      sag: "6",
      anchors: [anchor("A1", 205, 5.0, 12.0)],
      trees: [tree("Kauri", 105, 5.0, 11.9)],
    })

    expect cell_rows("0", "0") == nothing_reached
  })
}
