// What the readers of the planner's files share.
import ./units { Metres }

// A mistake in an input, in words for the planner.
pub data Invalid { message: Text }

pub fn invalid(message: Str) -> Invalid { Invalid { message } }

// A million kilometres, in millimetres. Map projections stay far below it.
const max_map_coordinate = 1_000_000_000_000
pub type MapCoordinate = Int where -max_map_coordinate <= it <= max_map_coordinate

// Where the grid's south-west corner is on the map, in millimetres.
pub data Origin { easting: Int, northing: Int }

pub fn map_coordinate(metres: F64) -> MapCoordinate? {
  rounded = try Metres.from_float(metres, :half_even)
  MapCoordinate.of(rounded.units)
}
