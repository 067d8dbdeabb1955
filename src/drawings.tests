// Areas for the tests, drawn as rows of text.
import ./area { Area }

// Each row is an area, and each # is one of its cells.
pub fn drawn(rows: [Str]) -> List<Area> {
  rows.map(row => {
    var cells = Area.new()
    for cell, mark in row.bytes {
      if mark == '#' { cells.add(cell) }
    }

    cells
  })
}
