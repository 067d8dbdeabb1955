// How close a cable comes to one cell.
import ./geometry { Stretch }
import ./grid { Crossing }
import ./job { Job }
import ./units { Length, Step }

// The cable is over one cell for `stretch`, and comes closest to it at `step`. Those are steps of
// the whole line.
pub data Gap {
  stretch: Stretch,
  step: Step,
  ground: Int,
  cable: Int,
  required: Length,
  stream: Size?,
}

// `cable` is the cable's least height over the cell. Returns none if the cell has no elevation.
pub fn Gap.over(job: Job, crossing: Crossing, step: Step, cable: Int) -> Gap? {
  Gap {
    stretch: crossing.stretch,
    step,
    ground: try job.terrain.elevation[crossing.cell],
    cable,
    required: job.clearance_over(crossing.cell),
    stream: job.terrain.stream_at[crossing.cell],
  }
}

pub fn Gap.clearance(self) -> Int { @cable - @ground }
pub fn Gap.margin(self) -> Int { @clearance() - @required }
