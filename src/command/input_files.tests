// Writes a planner's three files on the simulated machine, for the tests that run the command.
import server/scenarios { write_file }

// Figures are in metres. Those that are Text are written as they're given here.
pub data Inputs {
  block: Text,
  heights: List<Text>,  // Each grid's rows, from the north.
  timber: List<Text>,
  cell_size: Text = "10",
  no_data: Text? = none,
  tower_height: Int = 10,
  cable: Text = "200",
  rigging: Int = 30,
  sag: Text = "5",
  stream_clearance: Int = 8,
  reach: Text = "4",
  towers: List<Text> = [tower("Top", 5, 5)],
  anchors: List<Text>,
  streams: List<Text> = [],
  trees: List<Text>? = none,  // With none, the job has no "supports".
  max_offset: Int = 3,
  max_break: Text = "30",
}

pub fn tower(name: Str, x: Int, y: Int) -> Text {
  """
    \{"name": "{name}", "x": {x}, "y": {y}}
    """
}

pub fn anchor(name: Str, x: Int, y: F64, height: F64, is_approved: Bool = true) -> Text {
  """
    \{"name": "{name}", "x": {x}, "y": {y}, "height": {height}, "approved": {is_approved}}
    """
}

pub fn tree(name: Str, x: Int, y: F64, height: F64, is_approved: Bool = true) -> Text {
  anchor(name, x, y, height, is_approved)
}

// A stream that runs north across the block. `clearance` is as it's typed, if the field is there.
pub fn stream(name: Str, x: Int, clearance: Str? = none, buffer: Int = 0) -> Text {
  more = if clearance is some(typed) { ", \"clearance\": {typed}" } else { "" }
  """
    \{"name": "{name}", "buffer": {buffer}, "path": [[{x}, 0], [{x}, 20]]{more}}
    """
}

pub fn write(inputs: Inputs) {
  write_file("ground.asc", inputs.grid_text(inputs.heights))
  write_file("timber.asc", inputs.grid_text(inputs.timber))
  write_file("job.json", inputs.job_text())
}

fn Inputs.grid_text(self, rows: [Text]) -> Text {
  var text = "ncols {rows[0].words().count()}\nnrows {rows.size}\n"
  text += "xllcorner 0\nyllcorner 0\ncellsize {@cell_size}\n"
  if @no_data is some(marker) { text += "NODATA_value {marker}\n" }
  text + rows.join("\n") + "\n"
}

fn Inputs.job_text(self) -> Text {
  """
    \{"block": "{@block}",
    "rig": \{"tower_height": {@tower_height}, "cable": {@cable}, "rigging": {@rigging},
      "sag_percent": {@sag}, "clearance": 2, "stream_clearance": {@stream_clearance},
      "lateral_reach": {@reach}},
    "towers": [{@towers.join(", ")}],
    "anchors": [{@anchors.join(", ")}],
    "streams": [{@streams.join(", ")}]{@supports_text()}}
    """
}

fn Inputs.supports_text(self) -> Text {
  trees = @trees else return ""
  """
    , "supports": \{"max_offset": {@max_offset}, "max_break_percent": {@max_break},
      "trees": [{trees.join(", ")}]}
    """
}

// A grid's row, with the same value in each cell.
pub fn row_of(value: Int, columns: Int) -> Text { "{value} ".repeat(columns) }

// The tests start from the blocks below, and change what they need.

// One level row of cells. The line from Top to A1 sags by 4.5 m.
pub const flat = Inputs {
  block: "B",
  heights: [row_of(100, 11)],
  timber: [row_of(5, 11)],
  no_data: "-9999",
  anchors: [anchor("A1", 95, 5.0, 10.0)],
}

// A shorter row, whose line has clearance to spare.
pub const saddle = Inputs {
  block: "Saddle",
  heights: [row_of(100, 5)],
  timber: [row_of(10, 5)],
  no_data: "-9999",
  tower_height: 20,
  rigging: 0,
  reach: "0.5",
  anchors: [anchor("A1", 45, 5.0, 20.0)],
}

// As a single span, the line to A1 is exactly 15 m above the valley's floor, which is at x = 55.
pub const valley = Inputs {
  block: "Gully",
  heights: ["100 98 96 94 92 90 92 94 96 98 100", "100 98 96 94 92 90 92 94 96 98 100"],
  timber: [row_of(0, 11), "0 0 10 0 0 5 0 10 0 0 0"],
  anchors: [anchor("A1", 105, 5.0, 10.0)],
  trees: [],
}

// A jack on this tree carries the shoulder's line, at exactly the limits on its offset and break.
pub const kauri: Text = tree("Kauri", 95, 12.0, 10.0)

// A rounded face, which the line to A1 can't clear as a single span.
pub const shoulder = Inputs {
  block: "Shoulder",
  heights: [
    "201 200 199 198 197 196 195 194 193 192 187 182 177 172 167 162 157 152 147 142 137",
    "200 199 198 197 196 195 194 193 192 191 186 181 176 171 166 161 156 151 146 141 136",
  ],
  timber: [row_of(0, 21), row_of(0, 8) + row_of(10, 3) + row_of(0, 10)],
  tower_height: 20,
  cable: "300",
  sag: "4.95",
  anchors: [anchor("A1", 205, 5.0, 11.0)],
  trees: [kauri],
  max_offset: 7,
}

// Level ground, and a cable so short that each patch of timber needs its own site.
pub const spur = Inputs {
  block: "Spur",
  heights: [row_of(100, 5)],
  timber: ["200 200 0 60 60"],
  tower_height: 20,
  cable: "25",
  rigging: 0,
  stream_clearance: 25,
  reach: "2",
  towers: [tower("Top", 5, 5), tower("Side", 35, 5)],
  anchors: [anchor("West", 15, 5.0, 20.0), anchor("East", 45, 5.0, 20.0)],
}
