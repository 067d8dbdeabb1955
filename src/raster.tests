import ./input { Invalid }

const sample = """
  ncols 3
  NROWS 2
  xllcorner 1750000.5
  yllcenter 5400005
  cellsize 10
  NODATA_value -1
  1 2.0001 -1
  4 5 6e1
  """

test "a grid is read from the south, with heights rounded up" {
  text =
    each(sample, sample.replace("\n", "\r\n\r\n"), "\u{feff}" + sample, sample.replace("-1", "nan"))
  expect read_elevation(text) == Raster<Elevation> {
    grid: Grid { columns: 3, rows: 2, cell_size: 10_000 },
    origin: Origin { easting: 1_750_000_500, northing: 5_400_000_000 },
    values: [4000, 5000, 60_000, 1000, 2001, none],
  }
}

test "-9999 means no data unless the header says otherwise" {
  text = sample.replace("NODATA_value -1\n", "").replace("-1", "-9999")
  expect read_elevation(text).values[5] is none
}

fn height_with_marker(marker: Str, word: Str) -> Elevation? {
  read_elevation(sample.replace("-1", marker).replace("4 5 ", "{word} 5 ")).values[0]
}

test "a marker is known when either copy of it has been through a 32-bit float" (tenths: i16) {
  marker = F64(tenths) / 10.0
  stored = F64(F32(marker))
  expect height_with_marker("{marker}", "{stored}") is none
  expect height_with_marker("{stored}", "{marker}") is none

  // A value that's a centimetre from the marker is never taken for a hole.
  for height in [Int(tenths) * 100 - 10, Int(tenths) * 100 + 10] {
    word = Metres.units(height).text()
    if height >= -500_000 {
      expect height_with_marker("{marker}", word) == height
    } else {
      expect height_with_marker("{marker}", word) fails Invalid { .. }
    }
  }
}

test "the usual markers are known in each of their spellings" {
  spellings = each(
    ["-3.4028234663852886e+38", "-3.4028235e38", "-3.402823e+038"],
    ["-3.4e38", "-3.4e+38", "-3.3999999521443642e+38"],
    ["nan", "NaN", "-nan"],
  )

  expect height_with_marker(each(spellings), each(spellings)) is none
}

// Each value is in ten-thousandths of a metre, so that some are out by less than the rounding.
test "a value is ground just if it's from -500 to 9,000 m, unless it's the marker" (offset: i32) {
  value = each(-5_000_000, 90_000_000) + each(Int(offset), Int(offset) % 20)
  word = "{value}e-4"
  expect height_with_marker(word, word) is none
  if -5_000_000 <= value <= 90_000_000 {
    expect height_with_marker("nan", word) == value.ceil_div(10)
  } else {
    expect height_with_marker("nan", word) fails Invalid { .. }
  }
}

test "a usual marker is refused if the header gives another" {
  word = each("-999", "-9999", "-32768", "9999", "32767", "65535", "-3.4e38", "1e300", "nan")
  expect height_with_marker("-1", word) fails Invalid { .. }
}

test "grids only line up if their shapes, cell sizes and corners agree" {
  (good, bad) = each(
    ("ncols 3\nNROWS 2", "ncols 2\nNROWS 3"),
    ("5400005\ncellsize 10", "5400010\ncellsize 20"),
    ("1750000.5", "1750000.501"),
    ("5400005", "5400004"),
  )

  expect read_elevation(sample).is_aligned_with(read_timber(sample))
  expect not read_elevation(sample).is_aligned_with(read_timber(sample.replace(good, bad)))
}

test "a trace of timber is still timber" {
  expect read_timber(sample.replace("6e1", "1e-9")).values[2] == 1
}

test "each mistake is named" {
  (good, bad, message) = each(
    ("ncols 3", "", "the header has no ncols"),
    ("ncols 3", "ncols 2.5", "ncols must be a whole number from 1 to 100,000,000"),
    ("ncols 3", "ncols 0", "ncols must be a whole number from 1 to 100,000,000"),
    ("ncols 3", "ncols 10001", "the grid is over 100 km across"),
    ("ncols 3", "ncols 3 3", "line 1: ncols needs one number"),
    ("ncols 3", "nrows 2", "line 2: nrows is given twice"),
    ("ncols 3", "ncols 3\nyllcorner 0", "the header has both yllcorner and yllcenter"),
    ("1750000.5", "1e15", "xllcorner is off the map"),
    ("size 10", "size 9.9995", "cellsize must be from 0.001 to 100,000 m, in whole millimetres"),
    ("6e1", "", "the header promises 6 values, but there are 5"),
    ("6e1", "6 7", "the header promises 6 values, but there are 7"),
    ("6e1", "six", "line 8: six isn't a number"),
    ("6e1", "-2", "line 8: -2 isn't a volume from 0 to 10,000 m³"),
    ("6e1", "nan", "line 8: nan isn't a volume from 0 to 10,000 m³"),
  )

  expect refusal(sample.replace(good, bad)) == message
}

fn refusal(text: Str) -> Text? {
  _ = read_timber(text) catch Invalid(problem) { return problem.message }
  none
}

test "a damaged grid is refused or read whole" (position: u8, byte: u8?) {
  var bytes = copy sample.bytes
  index = Int(position) % bytes.size
  if byte is some(changed) { bytes[index] = changed } else { bytes.truncate(index) }
  raster = read_elevation(bytes.utf8_lossy()) catch Invalid(_) { return }
  expect raster.values.size == raster.grid.cell_count()
}
