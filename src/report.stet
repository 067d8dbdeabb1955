// Puts the command's output together.
import ./harvest { Harvest }
import ./job { Job }
import ./shortfall
import ./work_order

pub fn text(job: Job, harvest: Harvest) -> Text {
  [
    work_order.text(job, harvest),
    shortfall.patches_text(job, harvest.patches),
    shortfall.sites_text(job, harvest.plan),
  ].join("\n")
}
