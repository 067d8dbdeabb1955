import random
import ./blocks
import ./input { Invalid }

const header = "ncols 3\nnrows 1\nxllcorner 1700000\nyllcorner 5400000\ncellsize 10\n"

const sample: Text = [
  `{"block": "Test",`,
  `"rig": {"tower_height": 20, "cable": 500, "rigging": 30.5, "sag_percent": 6.25,`,
  `  "clearance": 2, "stream_clearance": 8, "lateral_reach": 15},`,
  `"towers": [{"name": "T", "x": 1700005.00049, "y": 5400005}],`,
  `"anchors": [{"name": "A", "x": 1700025, "y": 5400002, "height": 4, "approved": true},`,
  `  {"name": "B", "x": 1700026, "y": 5400008, "height": 6, "approved": false}],`,
  `"streams": [{"name": "S", "buffer": 1, "path": [[1700015, 5399000], [1700015, 5400020]]}]}`,
].join("\n")

fn read_sample(source: Str) -> Job {
  read(
    source,
    raster.read_elevation("{header}50 -9999 30"),
    raster.read_timber("{header}1.5 -9999 0"),
  )
}

test "a job is placed on its grid, in millimetres" {
  found = read_sample(sample)
  expect found.rig == Rig {
    cable: 500_000,
    rigging: 30_500,
    sag: 6.25,
    clearance: 2000,
    stream_clearance: 8000,
    lateral_reach: 15_000,
  }

  expect found.towers == [Holder { name: "T", at: Point { x: 5000, y: 5000 }, height: 20_000 }]
  expect found.anchors[0].holder
    == Holder { name: "A", at: Point { x: 25_000, y: 2000 }, height: 4000 }
  expect found.terrain.ground_at(found.towers[0].at) == 50_000
  expect found.terrain.ground_at(found.anchors[0].holder.at) == 30_000
  expect found.anchors.map(anchor => anchor.is_approved) == [true, false]
  expect found.terrain.streams[0].buffer == 1000
  expect found.terrain.stream_at == [none, 0, none]
  expect found.timber == [1_500_000, 0, 0]
}

test "every stream is read, with every bend" {
  path = "[[1700045, 5400030], [1700025, 5400030], [1700025, 5400005]]"
  second = `{"name": "R", "buffer": 0, "path": ` + path + "}"
  found = read_sample(sample.replace("]]}]", "]]}, {second}]"))
  expect found.terrain.stream_at == [none, 0, 1]
}

fn refusal(source: Str) -> Text? {
  _ = read_sample(source) catch Invalid(problem) { return problem.message }
  none
}

test "each mistake is named" {
  (good, bad, message) = each(
    (`"B"`, `"A "`, "two anchors are named A"),
    (`5400005}]`, `5400005}, {"name": "T", "x": 1700025, "y": 5400005}]`, "two towers are named T"),
    (`"B"`, `"B\n"`, `"anchors[1].name": can't be blank or have control characters`),
    (`, "approved": false`, "", `"anchors[1].approved": is needed`),
    (`"streams"`, `"creeks"`, "line 7: the name at column 1 isn't allowed here"),
    ("1700025", "1700031", "anchor A is outside the grid"),
    ("1700005.00049", "1e300", "tower T is outside the grid"),
    ("1700025", "1700015", "anchor A is on a cell with no elevation"),
    (
      "[1700015, 5399000]",
      "[174.2, -41.5]",
      "stream S has a point over 100 km from the grid's corner",
    ),
    ("[1700015, 5399000], ", "", `"streams[0].path": needs at least two points`),
    (`"clearance": 2`, `"clearance": 9`, `"rig": stream_clearance can't be less than clearance`),
    (`"clearance": 2`, `"clearance": -2`, `"rig.clearance": must be 0 to 100000`),
    ("6.25", "-1", `"rig.sag_percent": must be 0 to 100`),
  )

  expect refusal(sample.replace(good, bad)) == message
}

test "an approved anchor can't share a name by typing its macron another way" {
  source = sample.replace(`"A"`, "\"T\u{14d}tara\"").replace(`"B"`, "\"To\u{304}tara\"")
  expect refusal(source) == "two anchors are named Tōtara"
}

// Returns text that's read as `plain`, with each macron typed either way, with any kinds of space
// and with characters that don't show.
fn disguised(plain: Str, edit rng: random.Rng) -> Text {
  spaces = [" ", "  ", "\u{a0}", "\u{2009}", "\u{3000}"]
  hidden = ["\u{ad}", "\u{200b}", "\u{200d}", "\u{3164}", "\u{fe0f}", "\u{feff}"]
  var typed = ""
  for char in "{" ".repeat(rng.below(2))}{plain}{" ".repeat(rng.below(2))}".chars {
    match char {
      ' ' => typed += spaces[rng.below(spaces.size)]
      'ō' if rng.chance(0.5) => typed += "o\u{304}"
      'Ō' if rng.chance(0.5) => typed += "O\u{304}"
      else => typed.push_char(char)
    }

    if rng.chance(0.2) { typed += hidden[rng.below(hidden.size)] }
  }

  typed
}

fn with_any_capitals(name: Str, edit rng: random.Rng) -> Text {
  var typed = ""
  for char in name.chars {
    typed.push_char(
      if rng.chance(0.5) { unicode.upper_char(char) } else { unicode.lower_char(char) }
    )
  }

  typed
}

test "names are told apart by how they read, however they're typed" (seed: u32) {
  var rng = random.new(seed)
  names = ["Tōtara 1", "Totara 1", "Tōtara 11", "Tōtara 1 1"]
  for first in names {
    approved = with_any_capitals(first, edit rng)
    source = sample.replace(`"A"`, "\"{disguised(approved, edit rng)}\"")
    for second in names {
      unapproved = with_any_capitals(second, edit rng)
      found = refusal(source.replace(`"B"`, "\"{disguised(unapproved, edit rng)}\""))
      expect found == if first == second { "two anchors are named {unapproved}" } else { none }
    }
  }

  expect refusal(sample.replace(`"B"`, "\"{disguised(" ", edit rng)}\""))
    == `"anchors[1].name": can't be blank or have control characters`
}

test "each vowel with a macron is the same as its capital, however either is typed" {
  (capital, small) = each(("Ā", "ā"), ("Ē", "ē"), ("Ī", "ī"), ("Ō", "ō"), ("Ū", "ū"))
  first = each(unicode.nfc(capital), unicode.nfd(capital))
  second = each(unicode.nfc(small), unicode.nfd(small))
  expect refusal(sample.replace(`"A"`, "\"{first}\"").replace(`"B"`, "\"{second}\""))
    == "two anchors are named {small}"
}

test "an anchor may have a tower's name, or a look-alike from another alphabet" {
  name = each("T", "t", "\u{391}", "\u{410}", "\u{430}")
  expect read_sample(sample.replace(`"B"`, "\"{name}\"")).anchors[1].holder.name == name
}

const trees: Text = [
  `[{"name": "Kauri", "x": 1700002, "y": 5400003, "height": 10.5, "approved": true},`,
  ` {"name": "T", "x": 1700028, "y": 5400004, "height": 12, "approved": false}]`,
].join("\n")

const supports: Text = `{"max_offset": 7.5, "max_break_percent": 29.99, "trees": ` + trees + "}"

fn with_supports(field: Str) -> Text { sample.replace(`"rig"`, "\"supports\": {field}, \"rig\"") }

test "supports are placed on the grid, and a tree may have a tower's name" {
  kauri = Holder { name: "Kauri", at: Point { x: 2000, y: 3000 }, height: 10_500 }
  other = Holder { name: "T", at: Point { x: 28_000, y: 4000 }, height: 12_000 }
  expect read_sample(with_supports(supports)).supports == IntermediateSupports {
    max_offset: 7500,
    max_break: 29.99,
    trees: [
      AnchorOrTree { holder: kauri, is_approved: true },
      AnchorOrTree { holder: other, is_approved: false },
    ],
  }
}

expect read_sample(sample).supports.trees.is_empty()
expect read_sample(with_supports(supports.replace(trees, "[]"))).supports.trees.is_empty()

test "each mistake in the supports is named" {
  (good, bad, message) = each(
    (`"T"`, `"kauri "`, "two trees are named kauri"),
    (`"T"`, `"b"`, "two anchors or trees are named b"),
    (`"T"`, `" "`, `"supports.trees[1].name": can't be blank or have control characters`),
    ("1700028", "1700031", "tree T is outside the grid"),
    ("1700028", "1700015", "tree T is on a cell with no elevation"),
    (`, "approved": false`, "", `"supports.trees[1].approved": is needed`),
    (`"max_offset": 7.5, `, "", `"supports.max_offset": is needed`),
    (`"max_break_percent": 29.99, `, "", `"supports.max_break_percent": is needed`),
    ("10.5", "-1", `"supports.trees[0].height": must be 0 to 100000`),
    ("7.5", "-1", `"supports.max_offset": must be 0 to 100000`),
    ("29.99", "100.01", `"supports.max_break_percent": must be 0 to 100`),
  )

  expect refusal(with_supports(supports.replace(good, bad))) == message
}

expect refusal(with_supports(`{"max_offset": 7, "max_break_percent": 30}`))
  == `"supports.trees": is needed`

expect refusal(with_supports("null")) == `"supports": is null`

fn with_stream_clearance(field: Str) -> Text {
  sample.replace(`"buffer"`, "\"clearance\": {field}, \"buffer\"")
}

test "a stream has its own clearance if one is given, and otherwise the rig's" {
  (source, clearance, is_own) = each(
    (sample, 8000, false),
    (with_stream_clearance("null"), 8000, false),
    (with_stream_clearance("8"), 8000, true),
    (with_stream_clearance("2"), 2000, true),
    (with_stream_clearance("15.001"), 15_001, true),
  )

  stream = read_sample(source).terrain.streams[0]
  expect stream.clearance == clearance and stream.has_own_clearance == is_own
}

test "each mistake in a stream's clearance is named" {
  (field, message) = each(
    ("1.999", "stream S can't have a clearance that's less than rig.clearance"),
    ("0", "stream S can't have a clearance that's less than rig.clearance"),
    ("-1", `"streams[0].clearance": must be 0 to 100000`),
    ("100000.001", `"streams[0].clearance": must be 0 to 100000`),
  )

  expect refusal(with_stream_clearance(field)) == message
}

// Returns a stream near the sample's grid, and its entry in the file.
fn random_stream(name: Str, edit rng: random.Rng) -> (Stream, Text) {
  bends = List.filled_by(rng.between(2, 4), _ => (5 * rng.between(-4, 10), 5 * rng.between(-4, 6)))
  (buffer, clearance) = (rng.below(7), rng.between(7, 9))
  stream = Stream {
    name,
    path: bends.map(((x, y)) => blocks.point(x, y)),
    buffer: buffer * 1000,
    clearance: clearance * 1000,
    has_own_clearance: true,
  }

  path = bends.map(((x, y)) => "[{1_700_000 + x}, {5_400_000 + y}]").join(", ")
  entry = """
    \{"name": "{name}", "buffer": {buffer}, "clearance": {clearance}, "path": [{path}]}
    """

  (stream, entry)
}

// The grid has only three cells, and one has no elevation. So a stream's only cell is often that
// one, or is marked with a stricter stream.
test "a job is accepted just when each of its streams would protect a cell by itself" (seed: u32) {
  var rng = random.new(seed)
  drawn = List.filled_by(rng.between(1, 4), index => random_stream("R{index}", edit rng))
  bare = read_sample(sample).terrain
  idle = drawn.find_where(((stream, _)) => {
    Terrain.new(bare.grid, bare.elevation, [stream]).stream_at.all(found => found is none)
  })

  source = sample.replace("]]}]", "]]}, {drawn.map(((_, entry)) => entry).join(", ")}]")
  expect refusal(source)
    == idle.map(index => "stream R{index} is outside the grid, and so is its buffer")
}
