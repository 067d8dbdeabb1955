// A side view and a table of clearances for each line.
import unicode { Align }
import ./gaps { Gap }
import ./geometry { Stretch }
import ./job { Job }
import ./lines { Line }
import ./show
import ./units { Step, steps }

pub fn text(job: Job, lines: [Line]) -> Text {
  if lines.is_empty() { return "CLEARANCE PROFILES\n  None.\n" }
  var output = """
    CLEARANCE PROFILES
    Each row is the tightest place in one part of the span, or in one stream crossing.
    The sketches have the tower at the left and ~ for a stream's strip. They aren't to scale.

    """

  for index, line in lines {
    gaps = line.profile(job)
    output += "\n" + heading(job, index + 1, line)
    output += sketch(line, gaps)
    output += listing(job, line, tightest(gaps))
  }

  output
}

fn heading(job: Job, number: Int, line: Line) -> Text {
  tower = job.towers[line.tower]
  anchor = job.anchors[line.anchor].holder
  ends = "{tower.name} ({show.exact(tower.height)} m up) to {anchor.name} ({show.exact(anchor.height)} m up)"
  "Line {number}: {ends}, at {show.position(job.origin, anchor.at)}\n"
}

const parts = 10

// Splits the span into equal parts, keeping each stream crossing whole and apart from them, and
// returns the tightest gap of each.
fn tightest(gaps: [Gap]) -> List<Gap> {
  var runs = List<Run>()
  for gap in gaps {
    // At a border the line is over several cells at once, so other runs may have begun since.
    if edit runs.last_where(run => section(run.tightest) == section(gap)) is some(run)
        and gap.stretch.first <= run.end {
      run.end = max(run.end, gap.stretch.last)
      if gap.margin() < run.tightest.margin() { run.tightest = gap }
    } else {
      runs.push(Run { tightest: gap, end: gap.stretch.last })
    }
  }

  runs.map(run => run.tightest).sorted_by(gap => (gap.stretch.first, gap.stretch.last))
}

// Gaps of one section, which follow each other with no break.
data Run { tightest: Gap, end: Step }

type Section = part(Int) | stream(Size)

fn section(gap: Gap) -> Section {
  if gap.stream is some(stream) {
    :stream(stream)
  } else {
    :part(gap.stretch.first * parts / (steps + 1))
  }
}

fn listing(job: Job, line: Line, gaps: [Gap]) -> Text {
  headings: List<(Text, Align)> = [
    ("From tower", :right),
    ("Ground", :right),
    ("Cable", :right),
    ("Clearance", :right),
    ("Required", :right),
    ("Stream", :left),
  ]

  // Neighbouring sections may both be tightest at the border between them. A Set keeps its items in
  // the order that they first came, so the rows still run from the tower to the anchor.
  rows = Set.of(gaps.map(gap => gap_row(job, line, gap)))
  show.columns(headings, rows.keys())
}

fn gap_row(job: Job, line: Line, gap: Gap) -> List<Text> {
  [
    show.rounded_up(line.track.length() * gap.step / steps),
    show.rounded_up(gap.ground),
    show.rounded_down(gap.cable),
    show.rounded_down(gap.clearance()),
    show.exact(gap.required),
    if gap.stream is some(stream) { job.terrain.streams[stream].name } else { "" },
  ]
}

const sketch_width = 64
const sketch_height = 14

// What one column of a sketch shows, which is the cell there that comes closest to the cable.
data Sample { ground: Int, cable: Int, is_protected: Bool }

fn middle(stretch: Stretch) -> Step { (stretch.first + stretch.last) / 2 }

fn has_middle_of(stretch: Stretch, other: Stretch) -> Bool {
  stretch.first <= middle(other) <= stretch.last
}

fn sample(line: Line, gaps: [Gap], column: Int) -> Sample {
  slice = Stretch {
    first: column * steps / sketch_width,
    last: (column + 1) * steps / sketch_width,
  }

  // A cell that's narrower than a column may be under no column's middle, and may be a ridge.
  below = gaps.filter(gap => has_middle_of(gap.stretch, slice) or has_middle_of(slice, gap.stretch))
  heights = below.map(gap => {
    step = middle(slice).clamp(gap.stretch.first, gap.stretch.last)
    (gap.ground, line.height_at_step(step))
  })

  (ground, cable) = heights.min_by(((low, high)) => high - low) else panic("gaps cover the span")
  Sample {
    ground,
    cable,
    is_protected: gaps.any(
      gap => gap.stream is not none and gap.stretch.overlap(slice) is not none
    ),
  }
}

fn sketch(line: Line, gaps: [Gap]) -> Text {
  samples = List.filled_by(sketch_width, column => sample(line, gaps, column))
  bottom = samples.map(found => found.ground).min() else panic("a sketch has columns")
  top = samples.map(found => found.cable).max() else panic("a sketch has columns")
  row_height = (top - bottom) / sketch_height + 1

  var picture = ""
  for row in reverse 0..sketch_height {
    low = bottom + row * row_height
    marks = samples.map(found => found.mark(low, low + row_height)).join("")
    picture += "  {marks}".trim_end() + "\n"
  }

  picture
}

// Returns what's seen from the height `low` up to just below `high`.
fn Sample.mark(self, low: Int, high: Int) -> Text {
  if low <= @cable < high { return "*" }
  if @ground < low { return " " }
  if @is_protected { "~" } else { "#" }
}
