// Which laptops an emergency's update has yet to reach, for administrators.
import ./report { Report }
import ./state { Laptop, State }

pub type Status = not_heard_from | awaiting_restart | installing

// How a laptop stood at its last report, in an emergency that was open then. `status` is none if it
// wasn't exposed.
pub data Exposure { emergency_id: Text, status: Status? }

// Returns how a laptop stands in each open emergency after this report. `was` is the laptop before
// it. Once it's `awaiting_restart`, it stays so until that restart ends. Otherwise its status is
// what the report says.
pub fn exposures_after(report: Report, was: Laptop, state: State, now: Moment) -> List<Exposure> {
  keeps_restart = was.tracker is some(tracker) and tracker.keeps_restart(report, now)
  state.emergencies.all().to_list().map(((emergency_id, open)) => {
    earlier = status_for(was.exposures, emergency_id)
    stays = keeps_restart and earlier == :awaiting_restart
    Exposure { emergency_id, status: if stays { earlier } else { status_in(report, open.update) } }
  })
}

// A report may list the same update more than once.
fn status_in(report: Report, update_id: Str) -> Status? {
  listed = report.updates.filter(update => update.id == update_id)
  if listed.any(update => update.installed_in_boot == report.boot) { return :awaiting_restart }
  if listed.any(update => update.installed_in_boot is none) { return :installing }
  none
}

// An open emergency that has no Exposure was declared after the last report. Comparing their times
// would go wrong on a tie, or if the server's clock were set back.
pub fn status_for(exposures: [Exposure], emergency_id: Str) -> Status? {
  known = exposures.first_where(it => it.emergency_id == emergency_id) else return :not_heard_from
  known.status
}
