// Which laptops an emergency's update has yet to reach, for administrators.
import ./report { Report }

pub type Status = not_heard_from | awaiting_restart | installing

// How a laptop stood at its last report, in an emergency that was open then. Once `status` is
// `awaiting_restart`, it stays so until that restart ends. Otherwise it's what that report said,
// and is none if it didn't list the update as awaiting a restart or as still installing.
pub data Exposure { emergency_id: Text, status: Status? }

// A report may list the same update more than once.
pub fn status_in(report: Report, update_id: Str) -> Status? {
  listed = report.updates.filter(update => update.id == update_id)
  if listed.any(update => update.installed_in_boot == report.boot) { return :awaiting_restart }
  if listed.any(update => update.installed_in_boot is none) { return :installing }
  none
}

// An open emergency that has no Exposure was declared after the last report. Comparing their times
// would go wrong on a tie, or if the server's clock were set back.
pub fn status_for(exposures: [Exposure], emergency_id: Str) -> Status? {
  known = exposures.first_where(it => it.emergency_id == emergency_id) else return :not_heard_from
  known.status
}
