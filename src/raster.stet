// Reads the Esri ASCII grids (.asc) that a GIS exports.
import ./grid { Extent, Grid }
import ./input { Origin, invalid, map_coordinate }
import ./units { CellVolume, CubicMetres, Elevation, Metres, max_length, metre, min_elevation }

// `values` is in the grid's order, with none where there's no data.
pub data Raster<T> { grid: Grid, origin: Origin, values: List<T?> }

pub fn Raster.is_aligned_with<T, U>(self, other: Raster<U>) -> Bool {
  @grid == other.grid and @origin == other.origin
}

// Heights are rounded up, so that rounding never adds to a clearance.
pub fn read_elevation(text: Str) -> Raster<Elevation> {
  expected = "a height from -500 to 9,000 m. If it marks a hole, NODATA_value should say so"
  read(text, expected, metres => {
    // Rounding would lift a height that's just too low into range.
    if metres < F64(min_elevation) / F64(metre) { return none }
    height = try Metres.from_float(metres, :ceiling)
    Elevation.of(height.units)
  })
}

// Volumes are rounded up, so that a cell with any timber stays a timber cell.
pub fn read_timber(text: Str) -> Raster<CellVolume> {
  read(text, "a volume from 0 to 10,000 m³", cubic_metres => {
    volume = try CubicMetres.from_float(cubic_metres, :ceiling)
    CellVolume.of(volume.units)
  })
}

type Keyword =
  | ncols
  | nrows
  | xllcorner
  | yllcorner
  | xllcenter
  | yllcenter
  | cellsize
  | nodata_value

type Header { numbers: Map<Keyword, F64>, line_count: Int }

// The format's own default.
const usual_no_data = -9999.0

fn read<T: Plain>(text: Str, expected: Str, convert: fn(F64) -> T?) -> Raster<T> {
  lines = text.trim_prefix("\u{feff}").lines()
  header = read_header(lines)
  grid = header.grid()
  origin = Origin {
    easting: header.edge(:xllcorner, :xllcenter, grid.cell_size),
    northing: header.edge(:yllcorner, :yllcenter, grid.cell_size),
  }

  no_data = header.numbers.get(:nodata_value) else usual_no_data
  var values = List<T?>()
  for index in header.line_count..lines.size {
    for word in lines[index].words() {
      number = parse_number(word) else fail invalid("line {index + 1}: {word} isn't a number")
      if is_marker(number, no_data) {
        values.push(none)
      } else {
        value = convert(number) else fail invalid("line {index + 1}: {word} isn't {expected}")
        values.push(value)
      }
    }
  }

  if values.size != grid.cell_count() {
    fail invalid("the header promises {grid.cell_count()} values, but there are {values.size}")
  }

  // The file has its northern row first.
  values.reverse()
  for row in 0..grid.rows { values[grid.cell(0, row)..grid.cell(0, row + 1)].reverse() }
  Raster { grid, origin, values }
}

// The header's or a cell's copy of the marker may have been through a 32-bit float, which keeps
// only about seven digits.
fn is_marker(number: F64, marker: F64) -> Bool {
  if marker.is_nan() { number.is_nan() } else { (number - marker).abs() <= marker.abs() * 1e-6 }
}

// GDAL writes "nan" or "-nan" where a grid of floats has no data.
fn parse_number(word: Str) -> F64? {
  if word.trim_prefix("-").equals_no_case_ascii("nan") { F64.nan() } else { word.to_float() }
}

fn read_header(lines: [Str]) -> Header {
  var numbers = Map<Keyword, F64>()
  for index, line in lines {
    words = line.words().list()
    first = words.first() else continue
    keyword = Keyword.from_name(first.lower_ascii())
      else return Header { numbers, line_count: index }
    place = "line {index + 1}: {keyword.name}"
    if numbers.has(keyword) { fail invalid("{place} is given twice") }
    [_, word] = words else fail invalid("{place} needs one number")
    numbers[keyword] = parse_number(word) else fail invalid("{place} needs one number")
  }

  Header { numbers, line_count: lines.size }
}

fn Header.number(self, keyword: Keyword) -> F64 {
  @numbers.get(keyword) else fail invalid("the header has no {keyword.name}")
}

fn Header.count(self, keyword: Keyword) -> Extent {
  number = @number(keyword)
  if number.to_int(1, max_length) is some(count) and F64(count) == number { return count }
  fail invalid("{keyword.name} must be a whole number from 1 to {max_length.with_commas()}")
}

fn Header.cell_size(self) -> Extent {
  // Rounding would shift the far cells, so only the noise of a float's last digits is allowed.
  exact = @number(:cellsize) * F64(metre)
  if exact.round().to_int(1, max_length) is some(size) and (exact - F64(size)).abs() < 1e-6 {
    return size
  }

  fail invalid("cellsize must be from 0.001 to 100,000 m, in whole millimetres")
}

fn Header.grid(self) -> Grid {
  (columns, rows, cell_size) = (@count(:ncols), @count(:nrows), @cell_size())
  if max(columns, rows) * cell_size > max_length { fail invalid("the grid is over 100 km across") }
  Grid { columns, rows, cell_size }
}

// The header places either the south-west cell's corner or its centre.
fn Header.edge(self, corner: Keyword, centre: Keyword, cell_size: Extent) -> Int {
  if @numbers.has(corner) and @numbers.has(centre) {
    fail invalid("the header has both {corner.name} and {centre.name}")
  }

  (keyword, inset) = if @numbers.has(centre) { (centre, cell_size / 2) } else { (corner, 0) }
  coordinate = map_coordinate(@number(keyword)) else fail invalid("{keyword.name} is off the map")
  coordinate - inset
}
