type Cell = Int where 0 <= it < 12

test "a union has each of its parts' cells once" (parts: List<List<Cell>>) {
  merged = union(parts.map(cells => {
    var area = Area.new()
    for cell in cells.sorted() { area.add(cell) }
    area
  }))

  var visits = [0; 12]
  merged.update(edit visits, count => count + 1)
  for cell in 0..12 {
    is_member = parts.any(cells => cells.has(cell))
    expect merged.has(cell) == is_member
    expect merged.sum(12, other => if other == cell { 1 } else { 0 }) == visits[cell]
    expect visits[cell] == if is_member { 1 } else { 0 }
  }
}
