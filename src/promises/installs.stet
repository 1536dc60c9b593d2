// What's promised while an update is still installing.
import ../policy { warning_period }
import ../promises { Arrival, booking, is_counting_down, open_prompt }
import ../tracker { Instruction, Tracker }

// A run of installs is timed from the first report that lists one, until a report lists none. It
// starts again if the server's clock is set back to before that.
pub spec fn are_timed(arrival: Arrival, after: Tracker) -> Bool {
  lists_one = any update in arrival.report.updates { update.installed_in_boot is none }
  so_far = arrival.before.last.installing_for + arrival.gap
  goes_on = lists_one and arrival.before.last.is_installing and so_far > 0s

  after.last.is_installing == lists_one
    and after.last.installing_for == if goes_on { so_far } else { 0s }
}

// For the first day of an unbroken run of installs, no countdown begins, is shown or has any time
// counted, and the laptop isn't told to restart.
pub spec fn hold_countdown_back(arrival: Arrival, after: Tracker, told: Instruction) -> Bool {
  if not is_mid_install(after) { return true }

  told is not :restart
    and if is_counting_down(after) {
      told is :postpone(_)
        and after.latest_prompt == arrival.before.latest_prompt
        and open_prompt(after)?.elapsed == 0s
    }
}

// Says whether the last report listed an install, and the day that's allowed for that isn't over.
pub spec fn is_mid_install(tracker: Tracker) -> Bool {
  tracker.last.is_installing and tracker.last.installing_for < policy.time_to_install
}

// Says whether a booked time has come, or else a whole final warning has been displayed.
pub spec fn awaits_countdown(tracker: Tracker) -> Bool {
  if booking(tracker) is some(at) { return at <= tracker.last.at }
  prompt = open_prompt(tracker) else return false
  prompt.level is :countdown
    or (prompt.level is :final_warning and prompt.elapsed >= warning_period)
}
