// What's promised of prompts: when they're shown, which time counts, and when that's forgotten.
import ../policy { warning_period }
import ../promises { Arrival, is_counting_down, lists_none, open_prompt, says_displayed }
import ../tracker { Instruction, Tracker }
import ./installs

// A prompt's time never runs unless the laptop is told to show it, or it has led to the restart.
pub spec fn run_only_if_shown(after: Tracker, told: Instruction) -> Bool {
  if open_prompt(after) is some(prompt) and prompt.is_running { told is :show(_) | :restart }
}

// A prompt's time only grows by the gap between two close reports, at both of which the person
// could see it. A booked countdown is the exception, since it needn't be displayed.
pub spec fn count_only_real_time(arrival: Arrival, after: Tracker) -> Bool {
  prompt = open_prompt(after) else return true
  if prompt.elapsed == 0s and not prompt.is_running { return true }
  was = open_prompt(arrival.before) else return false
  is_seen = not arrival.report.presenting
    and (says_displayed(arrival.report, was) or was.level is :booked_countdown)
  is_counting = is_counting_down(after)
  starts_again = is_counting or (was.level is not :reminder and is_forgotten(arrival))

  was.number == prompt.number
    and was.level == prompt.level
    and (is_seen or not prompt.is_running)
    and if prompt.elapsed == (if starts_again { 0s } else { was.elapsed }) {
      true
    } else {
      prompt.elapsed == was.elapsed + arrival.gap
        and was.is_running
        and is_seen
        and arrival.gap
          <= if is_counting { policy.longest_countdown_gap } else { policy.longest_gap }
    }
}

// Only a report at which a prompt is seen stops it from being forgotten. A countdown is forgotten
// when its final warning would have been, however long an install came between them.
pub spec fn count_time_unseen(arrival: Arrival, after: Tracker) -> Bool {
  prompt = open_prompt(after) else return true
  is_new = prompt.number > arrival.before.latest_prompt
  if prompt.is_running or (is_new and prompt.level is not :countdown) {
    return prompt.unseen_for == 0s
  }

  was = open_prompt(arrival.before) else return false
  is_warning_over = was.level is :final_warning and (is_new or prompt.elapsed >= warning_period)
  is_seen = was.elapsed < warning_period or (is_new and says_displayed(arrival.report, was))
  prompt.unseen_for == if is_warning_over and is_seen { 0s } else { was.unseen_for + arrival.gap }
}

// Says whether the open prompt was last seen so long ago that its time no longer counts.
spec fn is_forgotten(arrival: Arrival) -> Bool {
  open_prompt(arrival.before) is some(was) and was.unseen_for + arrival.gap >= policy.time_to_forget
}

// A person who has seen no prompt for a day starts their warning period again, even if their laptop
// kept reporting.
pub spec fn start_again_if_forgotten(arrival: Arrival, after: Tracker) -> Bool {
  if is_forgotten(arrival) and open_prompt(after) is some(prompt) {
    prompt.level is :booked_countdown or (prompt.level is not :countdown and prompt.elapsed == 0s)
  }
}

// So does a laptop that's back from a long absence.
pub spec fn start_again_after_absence(arrival: Arrival, after: Tracker) -> Bool {
  if arrival.is_back {
    not is_counting_down(after) and (open_prompt(after)?.elapsed else 0s) == 0s
  }
}

// A countdown that wasn't booked follows a whole final warning.
pub spec fn warn_before_countdown(arrival: Arrival, after: Tracker) -> Bool {
  was = open_prompt(arrival.before)
  if open_prompt(after)?.level == :countdown and was?.level != :countdown {
    was?.level == :final_warning and has_been_displayed_for(warning_period, arrival)
  }
}

// Says whether the open prompt had been displayed for this long, by the end of this report's gap.
// Time that has been forgotten doesn't count.
pub spec fn has_been_displayed_for(time: Duration, arrival: Arrival) -> Bool {
  was = open_prompt(arrival.before) else return false
  if is_forgotten(arrival) { return false }
  was.elapsed >= time
    or (was.is_running
      and says_displayed(arrival.report, was)
      and not arrival.report.presenting
      and arrival.gap <= policy.longest_gap
      and was.elapsed + arrival.gap >= time)
}

// The next two give each new prompt a number that was never sent, so that no earlier answer can
// count for it.
pub spec fn count_upward(arrival: Arrival, after: Tracker) -> Bool {
  before = arrival.before
  after.latest_prompt >= before.latest_prompt
    and after.settled_prompt >= min(before.settled_prompt, before.latest_prompt)
}

pub spec fn reuse_no_number(arrival: Arrival, after: Tracker) -> Bool {
  if open_prompt(after) is some(prompt) and prompt.number <= arrival.before.latest_prompt {
    open_prompt(arrival.before) is some(was)
      and was.number == prompt.number
      and was.level == prompt.level
  }
}

// No countdown begins during a presentation, and nothing is shown.
pub spec fn wait_for_presentation(arrival: Arrival, after: Tracker, told: Instruction) -> Bool {
  if arrival.report.presenting {
    told is :nothing | :postpone(:presenting)
      and (is_counting_down(arrival.before) or not is_counting_down(after))
  }
}

// The same goes for a laptop that lists no update awaiting a restart.
pub spec fn wait_for_an_update(arrival: Arrival, after: Tracker, told: Instruction) -> Bool {
  if lists_none(arrival.report) {
    told is :nothing | :postpone(_) and after.latest_prompt == arrival.before.latest_prompt
  }
}

// An overdue laptop isn't left in peace without a reason.
pub spec fn wait_only_with_reason(after: Tracker, told: Instruction) -> Bool {
  if after.pending is some(next) and after.last.at >= next.due and told is :postpone(reason) {
    reason is :presenting | :low_battery | :booked | :deferred
      or (reason is :no_installed_updates and next.updates.is_empty())
      or (reason is :installing
        and installs.is_mid_install(after)
        and installs.awaits_countdown(after))
  }
}
