// The names that the command refuses as repeats.
import server/scenarios { run_command }
import ../main { arguments, refused, with_tool }
import ./input_files { Inputs, anchor, saddle, shoulder, tower, tree, write }

test "two anchors, or two towers, can't have names that differ only in capitals" with scenarios {
  with_tool(() => {
    write(Inputs {
      ..saddle,
      anchors: saddle.anchors + [anchor("a1", 35, 5.0, 20.0, is_approved: false)],
    })

    expect run_command(arguments) == refused("job.json: two anchors are named a1")
    write(Inputs { ..saddle, towers: [tower("Ōtara", 5, 5), tower("o\u{304}tara", 15, 5)] })
    expect run_command(arguments) == refused("job.json: two towers are named ōtara")
  })
}

test "a tree can't have an anchor's name" with scenarios {
  with_tool(() => {
    write(Inputs { ..shoulder, sag: "5", trees: [tree("a1", 95, 12.0, 10.0)] })
    expect run_command(arguments) == refused("job.json: two anchors or trees are named a1")
  })
}
