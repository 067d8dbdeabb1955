import ./blocks

test "patches join at corners, but not across reasons or the grid's edge" {
  (out, wet, cut) =
    (Fate.unreachable(:no_safe_line), Fate.unreachable(:protected), Fate.credited(0))
  fates: List<Fate> = [cut, cut, wet, out, out, cut, out, out]
  found = find(blocks.level(4, 2), fates)
  expect found.map(patch => patch.cells.sorted()) == [[3, 6, 7], [2], [4]]
  expect found.map(patch => patch.reason) == [:no_safe_line, :protected, :no_safe_line]
  expect found[0].volume == 3_000_000
}

test "each unreachable cell is in exactly one patch" (fates: [Fate; 12]) {
  listed = find(blocks.level(4, 3), fates).flat_map(patch => patch.cells)
  for cell, fate in fates {
    expect listed.count(other => other == cell) == if fate is :unreachable(_) { 1 } else { 0 }
  }
}
