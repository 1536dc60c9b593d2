// Why an overdue laptop hasn't restarted yet, for administrators.
import ./policy
import ./prompt { Prompt }
import ./tracker { Tracker }

pub type Holdup =
  | offline
  | presenting
  | low_battery
  | no_installed_updates
  | installing
  | booked
  | deferred
  | not_asked_yet  // It will be, at its next report.
  | prompt_not_displayed
  | awaiting_answer
  | in_warning_period
  | counting_down
  | told_to_restart

// Returns none if the laptop isn't overdue.
pub fn holdup(tracker: Tracker, now: Moment) -> Holdup? {
  restart = try tracker.pending
  if now < restart.due { return none }
  if now - tracker.last.at > policy.longest_gap { return :offline }

  match tracker.instruction() {
    :nothing => panic("a restart is pending")
    :postpone(:presenting) => :presenting
    :postpone(:low_battery) => :low_battery
    :postpone(:no_installed_updates) => :no_installed_updates
    :postpone(:countdown_awaits_install) => :installing
    :postpone(:booked) => :booked
    :postpone(:deferred) => :deferred
    :postpone(:reminder_awaits_install | :reminded) => :not_asked_yet
    :show(prompt) => holdup_at(prompt)
    :restart => :told_to_restart
  }
}

fn holdup_at(prompt: Prompt) -> Holdup {
  match prompt.level {
    :reminder => :not_asked_yet
    :request | :final_warning | :countdown if not prompt.is_running => :prompt_not_displayed
    :request => :awaiting_answer
    :final_warning => :in_warning_period
    :countdown | :booked_countdown => :counting_down
  }
}
