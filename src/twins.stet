// Twins are lines from one site that reach exactly the same timber cells. Climbing a tree is slow,
// so a line is outdone by a twin that has fewer jacks.
part proofs/twins

import ./lines { Line }
import ./reach
import ./search { Search }
import ./units { CellVolume }

// Returns the lines from these sites, in order, apart from those that are outdone for this timber.
pub fn candidates(search: Search, sites: [Size], timber: [CellVolume]) -> List<Size> {
  claim every pick: Size {
    result.has(pick)
      == (pick < search.lines.size
        and sites.has(search.lines[pick].tower)
        and not is_outdone(search, timber, pick))
  }

  listed = List
    .filled_by(search.lines.size, index => Size(index))
    .filter(index => sites.has(search.lines[index].tower))
  if listed.all(index => search.lines[index].trees.is_empty()) { return listed }

  // Checksums spare nearly every pair of lines the slow comparison of their cells.
  checksums = listed.map(line => checksum(search, timber, line))
  var kept = List<Size>()
  for at, line in listed {
    invariant every pick: Size {
      kept.has(pick) == (listed[..at].has(pick) and not is_outdone(search, timber, pick))
    }

    if not has_better_twin(search, timber, listed, checksums, at) { kept.push(line) }
  }

  kept
}

fn has_better_twin(
  search: Search,
  timber: [CellVolume],
  listed: [Size],
  checksums: [Int],
  at: Size,
) -> Bool {
  proved require checksums.size == listed.size and at < listed.size
  proved require every place, line in listed {
    line < search.lines.size and checksums[place] == checksum_of(search, timber, line)
  }

  claim result == any other in listed { outdoes(search, timber, other, listed[at]) }

  line = listed[at]
  for place, other in listed {
    if checksums[place] == checksums[at]
        and search.lines[other].tower == search.lines[line].tower
        and search.lines[other].trees.size < search.lines[line].trees.size
        and reaches_all_of(search, timber, other, line)
        and reaches_all_of(search, timber, line, other) {
      return true
    }
  }

  false
}

// Lines that reach the same cells of `timber` have the same checksum, and others seldom do.
fn checksum(search: Search, timber: [CellVolume], line: Size) -> Int {
  claim result == checksum_of(search, timber, line)

  search.corridors[line].sum(timber.size, cell => if timber[cell] > 0 { cell } else { 0 })
}

// Whether one line reaches each cell of `timber` that the other does.
fn reaches_all_of(search: Search, timber: [CellVolume], line: Size, other: Size) -> Bool {
  claim result == every cell, volume in timber {
    if volume > 0 and search.covers(other, cell) { search.covers(line, cell) }
  }

  missed = search.corridors[other].sum(timber.size, cell => {
    if timber[cell] > 0 and not search.corridors[line].has(cell) { 1 } else { 0 }
  })

  missed == 0
}
