// What's promised of prompts: when they're shown, which time counts, and when that's forgotten.
import ../policy { warning_period }
import ../promises { Arrival, is_counting_down, lists_none, open_prompt, says_displayed }
import ../prompt { Prompt }
import ../tracker { Instruction, Tracker }
import ./installs

// A prompt's time never runs unless the laptop is told to show it, or it has led to the restart.
pub spec fn run_only_if_shown(after: Tracker, told: Instruction) -> Bool {
  if open_prompt(after) is some(prompt) and prompt.is_running { told is :show(_) | :restart }
}

// Nor does it run unless the prompt was already open, and this report says that it could be seen.
pub spec fn run_only_if_seen(arrival: Arrival, after: Tracker) -> Bool {
  if open_prompt(after) is some(prompt) and prompt.is_running {
    was_open(prompt, arrival) and could_be_seen(prompt, arrival)
  }
}

spec fn was_open(prompt: Prompt, arrival: Arrival) -> Bool {
  was = open_prompt(arrival.before) else return false
  was.number == prompt.number and was.level == prompt.level
}

// A booked countdown needn't be displayed.
spec fn could_be_seen(prompt: Prompt, arrival: Arrival) -> Bool {
  not arrival.report.presenting
    and (says_displayed(arrival.report, prompt) or prompt.level is :booked_countdown)
}

// Says whether the gap lies between two close reports, at both of which the prompt could be seen.
spec fn is_gap_watched(was: Prompt, arrival: Arrival) -> Bool {
  is_countdown = was.level is :countdown | :booked_countdown
  longest = if is_countdown { policy.longest_countdown_gap } else { policy.longest_gap }
  was.is_running and could_be_seen(was, arrival) and arrival.gap <= longest
}

// A prompt that has any time, or is running, was already open. It either gains a gap that was
// watched, or else has just the time that it keeps over a break.
pub spec fn count_only_real_time(arrival: Arrival, after: Tracker) -> Bool {
  prompt = open_prompt(after) else return true
  if prompt.elapsed == 0s and not prompt.is_running { return true }
  was = open_prompt(arrival.before) else return false

  gains_gap = is_gap_watched(was, arrival) and prompt.elapsed == was.elapsed + arrival.gap
  was_open(prompt, arrival) and (gains_gap or prompt.elapsed == time_kept(was, arrival))
}

// Over a break, a countdown keeps no time, and nor does a request or warning that's been forgotten.
spec fn time_kept(was: Prompt, arrival: Arrival) -> Duration {
  match was.level {
    :countdown | :booked_countdown => 0s
    :request | :final_warning => if is_forgotten(arrival) { 0s } else { was.elapsed }
    :reminder => was.elapsed
  }
}

// A prompt's time unseen starts from zero when it's seen or opened, and otherwise grows by the gap.
// Opening an unbooked countdown doesn't count, since that takes over its final warning's time
// unseen, however long an install came between them.
pub spec fn count_time_unseen(arrival: Arrival, after: Tracker) -> Bool {
  prompt = open_prompt(after) else return true
  is_seen = prompt.is_running or sees_end_of_warning(arrival, prompt)
  is_opened = is_new(prompt, arrival) and prompt.level is not :countdown
  if is_seen or is_opened { return prompt.unseen_for == 0s }

  open_prompt(arrival.before) is some(was) and prompt.unseen_for == was.unseen_for + arrival.gap
}

spec fn is_new(prompt: Prompt, arrival: Arrival) -> Bool {
  prompt.number > arrival.before.latest_prompt
}

// A final warning stops running once it has run out, so `is_running` misses two reports at which
// it's seen. `next` is the prompt that's open after the report: that warning, or its countdown.
spec fn sees_end_of_warning(arrival: Arrival, next: Prompt) -> Bool {
  warning = open_prompt(arrival.before) else return false
  if warning.level is not :final_warning { return false }

  // One is the report at which it runs out.
  if warning.elapsed < warning_period {
    return next.elapsed >= warning_period or is_new(next, arrival)
  }

  // The other says that it's still displayed when its countdown finally opens.
  says_displayed(arrival.report, warning) and is_new(next, arrival)
}

// Says whether the open prompt was last seen so long ago that its time no longer counts.
spec fn is_forgotten(arrival: Arrival) -> Bool {
  open_prompt(arrival.before) is some(was) and was.unseen_for + arrival.gap >= policy.time_to_forget
}

// A person who has seen no prompt for a day starts their warning period again, even if their laptop
// kept reporting.
pub spec fn start_again_if_forgotten(arrival: Arrival, after: Tracker) -> Bool {
  if is_forgotten(arrival) and open_prompt(after) is some(prompt) {
    prompt.level is :booked_countdown or (prompt.level is not :countdown and prompt.elapsed == 0s)
  }
}

// So does a laptop that's back from a long absence.
pub spec fn start_again_after_absence(arrival: Arrival, after: Tracker) -> Bool {
  if arrival.is_back {
    not is_counting_down(after) and (open_prompt(after)?.elapsed else 0s) == 0s
  }
}

// A countdown that wasn't booked follows a whole final warning.
pub spec fn warn_before_countdown(arrival: Arrival, after: Tracker) -> Bool {
  was = open_prompt(arrival.before)
  if open_prompt(after)?.level == :countdown and was?.level != :countdown {
    was?.level == :final_warning and has_been_displayed_for(warning_period, arrival)
  }
}

// Says whether the open prompt had been displayed for this long, by the end of this report's gap.
// Time that has been forgotten doesn't count.
pub spec fn has_been_displayed_for(time: Duration, arrival: Arrival) -> Bool {
  was = open_prompt(arrival.before) else return false
  if is_forgotten(arrival) { return false }
  was.elapsed >= time or (is_gap_watched(was, arrival) and was.elapsed + arrival.gap >= time)
}

// The next two give each new prompt a number that was never sent, so that no earlier answer can
// count for it.
pub spec fn count_upward(arrival: Arrival, after: Tracker) -> Bool {
  before = arrival.before
  after.latest_prompt >= before.latest_prompt
    and after.settled_prompt >= min(before.settled_prompt, before.latest_prompt)
}

pub spec fn reuse_no_number(arrival: Arrival, after: Tracker) -> Bool {
  prompt = open_prompt(after) else return true
  is_new(prompt, arrival) or was_open(prompt, arrival)
}

// No countdown begins during a presentation, and nothing is shown.
pub spec fn wait_for_presentation(arrival: Arrival, after: Tracker, told: Instruction) -> Bool {
  if arrival.report.presenting {
    told is :nothing | :postpone(:presenting)
      and (is_counting_down(arrival.before) or not is_counting_down(after))
  }
}

// The same goes for a laptop that lists no update awaiting a restart.
pub spec fn wait_for_an_update(arrival: Arrival, after: Tracker, told: Instruction) -> Bool {
  if lists_none(arrival.report) {
    told is :nothing | :postpone(_) and after.latest_prompt == arrival.before.latest_prompt
  }
}

// An overdue laptop isn't left in peace without a reason.
pub spec fn wait_only_with_reason(after: Tracker, told: Instruction) -> Bool {
  if after.pending is some(next) and after.last.at >= next.due and told is :postpone(reason) {
    reason is :presenting | :low_battery | :booked | :deferred
      or (reason is :no_installed_updates and next.updates.is_empty())
      or (reason is :countdown_awaits_install
        and installs.is_mid_install(after)
        and installs.awaits_countdown(after))
  }
}
