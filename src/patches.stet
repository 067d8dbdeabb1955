// Groups unreachable cells into patches for the engineer to look at.
import ./credit { Fate, Reason }
import ./job { Job }

// Cells that touch, if only at a corner, and are unreachable for the same reason.
pub data Patch { reason: Reason, cells: List<Int>, volume: Int }

// Returns the patches, with the most timber first.
pub fn find(job: Job, fates: [Fate]) -> List<Patch> {
  var patches = List<Patch>(), is_taken = List.filled(fates.size, false)
  for seed, fate in fates {
    :unreachable(reason) = fate else continue
    if is_taken[seed] { continue }
    is_taken[seed] = true

    var cells: List<Int> = [seed], explored = 0
    while explored < cells.size {
      job.terrain.grid.each_cell_touching(cells[explored], cell => {
        if not is_taken[cell] and fates[cell] == fate {
          is_taken[cell] = true
          cells.push(cell)
        }
      })

      explored += 1
    }

    volume = cells.sum(cell => job.timber[cell])
    patches.push(Patch { reason, cells, volume })
  }

  patches.sort_by(patch => -patch.volume)
  patches
}
