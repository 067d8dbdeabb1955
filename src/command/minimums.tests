// The command's plans with --min-setup and --min-line.
import server/scenarios { CommandResult, run_command }
import ../main { arguments, cell_rows, with_tool }
import ./input_files { Inputs, anchor, row_of, spur, stream, tower, write }

const spur_report: Str = embed "../../test/spur.txt"

test "a line that meets both minimums is used, and exactly the minimum is enough" with scenarios {
  with_tool(() => {
    write(spur)
    expect run_command("{arguments} --min-setup 100 --min-line 100")
      == CommandResult { stdout: spur_report }
    expect cell_rows("120", "120") == "5,5,200,1, 15,5,200,1, 35,5,60,2, 45,5,60,2,"
    expect cell_rows("120.001", "100") == "5,5,200,1, 15,5,200,1, 35,5,60,,1 45,5,60,,1"
  })
}

test "a fan is used where none of its lines is worth the move alone" with scenarios {
  with_tool(() => {
    write(Inputs {
      ..spur,
      heights: [row_of(100, 6), row_of(100, 6)],
      timber: ["0 0 0 60 0 100", "200 200 0 0 60 0"],
      cable: "45",
      reach: "4",
      towers: [tower("Top", 5, 5), tower("Side", 55, 5)],
      anchors: [
        anchor("West", 15, 5.0, 20.0),
        anchor("Knob", 25, 15.0, 20.0),
        anchor("North", 55, 15.0, 20.0),
      ],
    })

    expect cell_rows("200", "100") == "5,5,200,1, 15,5,200,1, 45,5,60,2, 35,15,60,2, 55,15,100,3,"
  })
}

test "every setup that meets the minimums is used, in the job's order" with scenarios {
  with_tool(() => {
    write(Inputs {
      ..spur,
      heights: [row_of(100, 12)],
      timber: ["200 200 0 60 60 0 0 50 70 0 200 200"],
      towers: [tower("Side", 35, 5), tower("Top", 5, 5), tower("Far", 85, 5), tower("End", 115, 5)],
      anchors: spur.anchors + [anchor("Near", 75, 5.0, 20.0), anchor("Last", 105, 5.0, 20.0)],
    })

    expect cell_rows("100", "100")
      == "5,5,200,2, 15,5,200,2, 35,5,60,1, 45,5,60,1, 75,5,50,3, 85,5,70,3, 105,5,200,4, 115,5,200,4,"
  })
}

test "a line that meets the minimums isn't used if it's unsafe" with scenarios {
  with_tool(() => {
    write(Inputs {
      ..spur,
      heights: [row_of(100, 6)],
      timber: ["200 200 0 60 0 60"],
      anchors: [anchor("West", 15, 5.0, 20.0), anchor("East", 55, 5.0, 20.0)],
      streams: [stream("Creek", 45)],
    })

    expect cell_rows("100", "100") == "5,5,200,1, 15,5,200,1, 35,5,60,,1 55,5,60,,2"
  })
}
