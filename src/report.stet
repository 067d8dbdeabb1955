// Puts the command's output together.
import ./harvest { Harvest }
import ./job { Job }
import ./profiles
import ./shortfall
import ./work_order

pub fn text(job: Job, harvest: Harvest) -> Text {
  [
    work_order.text(job, harvest),
    profiles.text(job, harvest.plan.lines),
    shortfall.patches_text(job, harvest.patches),
    shortfall.sites_text(job, harvest.plan),
  ].join("\n")
}
