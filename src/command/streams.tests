// Streams in the command: their own clearances, where they lie, and towers in their strips.
import server/scenarios { CommandResult, run_command }
import ../main { arguments, cell_rows, refused, with_tool }
import ./input_files { Inputs, anchor, flat, stream, tower, tree, valley, write }

const lower_report: Str = embed "../../test/streams_lower.txt"
const too_low_report: Str = embed "../../test/streams_too_low.txt"
const higher_report: Str = embed "../../test/streams_higher.txt"
const three_streams_report: Str = embed "../../test/streams_three.txt"
const null_report: Str = embed "../../test/streams_null.txt"
const stream_jack_report: Str = embed "../../test/streams_jack.txt"
const shared_cell_report: Str = embed "../../test/flat_shared_cell.txt"
const ford_report: Str = embed "../../test/flat_ford.txt"

test "a stream's own clearance may be below the rig's, and exactly that is enough" with scenarios {
  with_tool(() => {
    write(Inputs { ..valley, stream_clearance: 20, streams: [stream("Seep", 55, "15")] })
    expect run_command(arguments) == CommandResult { stdout: lower_report }
    expect cell_rows("0", "0") == "25,5,10,1, 75,5,10,1, 55,5,5,,1"
  })
}

test "a line that's a millimetre short of a stream's own clearance is refused" with scenarios {
  with_tool(() => {
    write(Inputs { ..valley, streams: [stream("River", 55, "15.001")] })
    expect run_command(arguments) == CommandResult { stdout: too_low_report }
  })
}

test "a stream's own clearance can call for a higher anchor" with scenarios {
  with_tool(() => {
    write(Inputs {
      ..valley,
      anchors: valley.anchors + [anchor("A2", 105, 5.0, 14.0)],
      streams: [stream("River", 55, "16.5")],
    })

    expect run_command(arguments) == CommandResult { stdout: higher_report }
  })
}

test "a stream's own clearance can call for a jack" with scenarios {
  with_tool(() => {
    write(Inputs {
      ..valley,
      streams: [stream("River", 55, "16.5")],
      trees: [tree("Kauri", 45, 5.0, 20.0)],
    })

    expect run_command(arguments) == CommandResult { stdout: stream_jack_report }
  })
}

test "the whole report for a line over three streams with different clearances" with scenarios {
  with_tool(() => {
    write(Inputs {
      ..valley,
      streams: [stream("River", 55, "14.5"), stream("Creek", 85), stream("Seep", 15, "4")],
    })

    expect run_command(arguments) == CommandResult { stdout: three_streams_report }
  })
}

test "where two strips share a cell, the higher clearance applies" with scenarios {
  with_tool(() => {
    write(Inputs { ..flat, streams: [stream("Seep", 52, "4"), stream("River", 58, "5.501")] })
    expect run_command(arguments) == CommandResult { stdout: shared_cell_report }
  })
}

test "a stream whose clearance is null has the rig's" with scenarios {
  with_tool(() => {
    write(Inputs { ..valley, stream_clearance: 20, streams: [stream("Seep", 55, "null")] })
    expect run_command(arguments) == CommandResult { stdout: null_report }
  })
}

test "an own clearance is listed even if it's the rig's, not crossed or repeated" with scenarios {
  with_tool(() => {
    write(Inputs {
      ..valley,
      anchors: [anchor("A1", 85, 5.0, 10.0)],
      streams: [stream("Seep", 55, "8.000"), stream("Seep", 105, "8")],
    })

    expect run_command(arguments).stdout.lines()[7..11] == [
      "  Clearance      2 over ground, 8 over streams",
      "                 8 over Seep",
      "                 8 over Seep",
      "  Lateral reach  4",
    ]
  })
}

test "a stream's clearance has to be written as a length" with scenarios {
  with_tool(() => {
    write(Inputs { ..valley, stream_clearance: 20, streams: [stream("River", 55, "12.0005")] })
    expect run_command(arguments)
      == refused(`job.json: "streams[0].clearance": must have at most 3 digits after the point`)
  })
}

test "the first stream that misses the grid is named, and nothing is drafted" with scenarios {
  option = each("", " --cells")
  with_tool(() => {
    write(Inputs {
      ..flat,
      streams: [stream("Seep", 25), stream("River", 10_055, "20"), stream("Creek", -1)],
    })

    expect run_command(arguments + option)
      == refused("job.json: stream River is outside the grid, and so is its buffer")
  })
}

test "a stream is accepted if only its buffer reaches the grid" with scenarios {
  with_tool(() => {
    write(Inputs {
      ..flat,
      anchors: [anchor("A1", 105, 5.0, 10.0)],
      streams: [stream("River", 115, buffer: 5)],
    })

    expect cell_rows("0", "0")
      == "5,5,5,1, 15,5,5,1, 25,5,5,1, 35,5,5,1, 45,5,5,1, 55,5,5,1, 65,5,5,1, 75,5,5,1, 85,5,5,1, "
        + "95,5,5,1, 105,5,5,,1"
  })
}

test "a site in a stream's strip isn't used, and the others are" with scenarios {
  with_tool(() => {
    write(Inputs {
      ..flat,
      towers: [tower("Ford", 5, 5), tower("Top", 25, 5)],
      anchors: [anchor("A1", 105, 5.0, 10.0), anchor("A2", 85, 5.0, 10.0, is_approved: false)],
      streams: [stream("Creek", 5)],
    })

    expect run_command(arguments) == CommandResult { stdout: ford_report }
    expect cell_rows("0", "0").ends_with("105,5,5,1, 5,5,5,,1 15,5,5,,2")
  })
}
