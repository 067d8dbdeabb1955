// The crew rigs from the printed work order, so these tests go by its text, and find each tower
// and anchor by its name.
import ./blocks { add_anchor, add_stream, add_tower, point }
import ./cable_model
import ./minimums { Minimums }
import ./printed { number }
import ./report
import ./units { cubic_metre }

// The first line is tightest at a knoll, and the second at a creek. No line has the number of its
// anchor, and no setup that of its site.
test "a work order that can be checked by hand" {
  var job = blocks.block(9, 5, (column, row) => if (column, row) == (0, 2) { 15 } else { 0 })
  job.rig.lateral_reach = 4000
  job.timber[44] = 20 * cubic_metre
  add_stream(edit job, [point(25, 0), point(25, 5)])
  job.rig.cable = 40_000
  for at in [point(45, 45), point(5, 5), point(85, 25)] { add_tower(edit job, at) }
  add_anchor(edit job, point(15, 15), is_approved: false)
  add_anchor(edit job, point(35, 15), is_approved: false)
  add_anchor(edit job, point(45, 5))
  add_anchor(edit job, point(5, 45))
  add_anchor(edit job, point(85, 45), height: 5)
  job.towers[0].height = 1000

  expect text(job, harvest.work_out(job, Minimums {})).lines()[11..].join("\n") == """
      Tower setups   2 (1 move)
      Lines          3
      Credited       30.0 m³
      Unreachable    34.0 m³
      All timber     64.0 m³

    Setup 1: T1, at E 5 N 5, for 8.0 m³
      Line  Anchor  Bearing   Span   Sag  Cable needed  Least margin  Timber m³
         1  A3         0.0°  40.00  0.00         40.00          3.00        5.0
         2  A2        90.0°  40.00  0.00         40.00         12.00        3.0

    Setup 2: T2, at E 85 N 25, for 22.0 m³
      Line  Anchor  Bearing   Span   Sag  Cable needed  Least margin  Timber m³
         3  A4         0.0°  20.00  0.00         25.00          3.00       22.0
    """
}

// Adds up the rows of --cells that have this line's number.
fn listed_volume(csv: Str, line_number: Str) -> F64 {
  var volume = 0.0
  for row in csv.lines() {
    fields = row.split(',').list()
    if fields[3] == line_number { volume += number(fields[2]) }
  }

  volume
}

// Returns the trees that a line's jacks are printed with, after checking the rest of what's
// printed.
fn check_jacks(job: Job, tower: Size, anchor: Size, printed: [Str]) -> List<Size> {
  trees: List<Size> = printed.map(jack => {
    job.supports.trees.find_where(tree => jack.words().get(3) == tree.holder.name)
      else panic("{jack} names no tree")
  })

  length = F64(job.towers[tower].at.squared_distance(job.anchors[anchor].holder.at)).sqrt()
  for at, drop in cable_model.breaks(job, tower, anchor, trees) {
    tree = job.supports.trees[trees[at]]
    expect tree.is_approved
    (height, place) = (tree.holder.height / 1000, tree.holder.at)
    expect printed[at].contains(
      " ({height} m up), at E {F64(place.x) / 1000.0} N {F64(place.y) / 1000.0}, "
    )

    words = printed[at].words().list()
    distance = cable_model.foot(job, tower, anchor, trees[at]).0 * length / 1000.0
    expect -1e-6 < number(words[12]) - distance < 0.01
    expect -1e-6 < number(words[17].trim_suffix("%")) - drop < 0.101
    expect -1e-9 <= drop <= F64(job.supports.max_break) + 1e-9
  }

  trees
}

fn check_row(job: Job, tower: Size, row: [Str], printed_jacks: [Str]) {
  [_, name, bearing, span, sag, needed, least_margin, _] = row else panic("a row has eight fields")
  anchor = job.anchors.find_where(listed => listed.holder.name == name)
    else panic("there's no anchor named {name}")
  expect job.anchors[anchor].is_approved
  trees = check_jacks(job, tower, anchor, printed_jacks)
  held = cable_model.holds(job, tower, anchor, trees)
  widest = List.filled_by(held.size - 1, at => held[at + 1].0 - held[at].0).max_by(part => part)
    else panic("a line has a span")

  (head, tail) = (job.towers[tower].at, job.anchors[anchor].holder.at)
  (east, north) = (F64(tail.x - head.x) / 1000.0, F64(tail.y - head.y) / 1000.0)
  (length, angle) = (east.hypot(north), number(bearing).to_radians())
  expect 0.0 <= number(bearing) <= 360.0
  expect (angle.sin() - east / length).hypot(angle.cos() - north / length) < 0.001

  // No figure looks better than it is, and none is out by more than its rounding.
  expect -1e-6 < number(span) - length < 0.011
  expect -1e-6 < number(sag) - widest * length * F64(job.rig.sag) / 100.0 < 0.012
  (margin, spare) = cable_model.walk(job, tower, anchor, trees)
  expect number(least_margin) >= 0.0 and -1e-6 < margin / 1000.0 - number(least_margin) < 0.013

  // The length formula is over by less than 1%.
  measured = (F64(job.rig.cable) - spare) / 1000.0
  expect measured - 1e-6 < number(needed) < measured * 1.01 + 0.012
  expect number(needed) <= F64(job.rig.cable) / 1000.0
}

test "each printed line is safe to rig, and its figures are its own" (seed: u32) {
  check_order(if seed % 4 == 0 { blocks.crowded_block(seed) } else { blocks.random_block(seed) })
}

test "each printed jack is safe to rig, and its figures are its own" (seed: u32) {
  check_order(blocks.rounded_block(seed))
}

fn check_order(job: Job) {
  outcome = harvest.work_out(job, Minimums {})
  csv = report.cells_csv(job, outcome)
  order = text(job, outcome)
  expect order.lines()[1].contains("tree strength") == order.contains(" jack: ")

  var line_count = 0
  for index, section in order.split_text("\nSetup ").list()[1..] {
    printed = section.lines()
    tower = job.towers.find_where(site => printed[0].starts_with("{index + 1}: {site.name}, at "))
      else panic("{printed[0]} names no tower")

    // The jacks come after the table, in the order of its lines.
    table_end = printed.find_where(row => row.contains(" jack: ")) else printed.size
    var volume = 0.0, next_jack = table_end
    for printed_row in printed[2..table_end] {
      row = printed_row.words().list()
      line_count += 1
      expect row[0] == "{line_count}"
      jack_count = printed.count(jack => jack.starts_with("  Line {line_count} jack: "))
      check_row(job, tower, row, printed[next_jack..next_jack + jack_count])
      next_jack += jack_count
      expect number(row[7]) == listed_volume(csv, row[0])
      volume += number(row[7])
    }

    expect next_jack == printed.size
    at = job.towers[tower].at
    expect printed[0].ends_with(
      "at E {F64(at.x) / 1000.0} N {F64(at.y) / 1000.0}, for {volume.to_fixed(1)} m³"
    )
  }

  expect line_count == outcome.plan.lines.size
}
