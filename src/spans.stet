// One span of a line.
import ./cable { Cable, Height, hang }
import ./job { Job }
import ./portion { Portion }
import ./safety

// The cable hangs over one portion of the line's track, and goes by that portion's own steps.
pub data Span { portion: Portion, cable: Cable }

pub fn hang_over(job: Job, portion: Portion, start: Height, end: Height) -> Span {
  claim result.portion == portion and result.cable.start == start and result.cable.end == end
  claim safety.is_hung(job, result)
  claim result.cable.span == portion.length()
  claim (result.cable.sag - 1) * 10_000 < result.cable.span * job.rig.sag.units

  Span { portion, cable: hang(start, end, portion.length(), job.rig.sag) }
}
