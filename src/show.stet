// How numbers and tables are printed.
import unicode { Align }
import ./geometry { Point }
import ./input { Origin }
import ./units { CubicMetres, Hundredths, Metres, Percent }

type Tenths = Decimal(1)

// For a length that the planner gave.
pub fn exact(length: Int) -> Text { Metres.units(length).text().without_trailing_zeros() }

// A clearance is rounded down and a cable's length up, so that neither looks better than it is.
pub fn rounded_down(length: Int) -> Text { Hundredths.units(length.floor_div(10)).text() }
pub fn rounded_up(length: Int) -> Text { Hundredths.units(length.ceil_div(10)).text() }

// A jack's break is rounded up too.
pub fn percent(value: Percent) -> Text { "{Tenths.units(value.units.ceil_div(10)).text()}%" }

pub fn volume(millilitres: Int) -> Text {
  rounded = Tenths.from_decimal(CubicMetres.units(millilitres), :half_up)
    else panic("a number still fits with fewer places")
  rounded.text().with_commas()
}

pub fn easting(origin: Origin, x: Int) -> Text { exact(origin.easting + x) }
pub fn northing(origin: Origin, y: Int) -> Text { exact(origin.northing + y) }

pub fn position(origin: Origin, point: Point) -> Text {
  "E {easting(origin, point.x)} N {northing(origin, point.y)}"
}

pub fn columns(headings: [(Text, Align)], rows: [List<Text>]) -> Text {
  var all_rows: List<List<Text>> = [headings.map(heading => heading.0)]
  all_rows.extend(rows)
  aligned = unicode.format_table(all_rows, headings.map(heading => heading.1))
  aligned.lines().map(line => "  {line}\n").join("")
}

expect exact(100_000) == "100" and exact(-2050) == "-2.05"
expect rounded_down(1999) == "1.99" and rounded_up(1991) == "2.00"
expect percent(8.51) == "8.6%" and percent(30) == "30.0%" and percent(0) == "0.0%"
expect volume(1_234_550_000) == "1,234.6"
