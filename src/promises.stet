// What employees are promised, in terms that tracker.stet's claims use. Nothing here runs. The spec
// functions only read fields, so that a slip in the code can't change them too.
import ./policy { max_deferrals, warning_period }
import ./prompt { Prompt }
import ./report { Report }
import ./restart { Restart }
import ./tracker { Tracker }

pub spec fn open_prompt(tracker: Tracker) -> Prompt? { tracker.pending?.prompt }

pub spec fn deferrals_used(tracker: Tracker) -> Int { tracker.pending?.deferrals_used else 0 }

pub spec fn is_counting_down(tracker: Tracker) -> Bool {
  open_prompt(tracker) is some(prompt) and prompt.level is :countdown | :booked_countdown
}

pub spec fn says_displayed(report: Report, prompt: Prompt) -> Bool {
  any answer in report.answers {
    answer.prompt == prompt.number and answer.outcome is not :not_displayed
  }
}

// This is true of a new tracker, and every method keeps it true.
pub spec fn is_fair(tracker: Tracker) -> Bool {
  now = tracker.last.at
  if now < tracker.returned_at { return false }
  restart = tracker.pending else return true
  if restart.booked_for is some(at) and at < tracker.returned_at + warning_period { return false }
  prompt = restart.prompt else return true
  time_back = now - tracker.returned_at

  prompt.elapsed >= 0s and match prompt.level {
    :reminder => restart.booked_for is none
    :request =>
      restart.booked_for is none and now >= restart.due and restart.deferrals_used < max_deferrals
    :final_warning => has_had_every_chance(restart, now) and prompt.elapsed <= time_back
    :countdown =>
      has_had_every_chance(restart, now) and prompt.elapsed <= time_back - warning_period
    :booked_countdown => restart.booked_for is some(at) and prompt.elapsed <= now - at
  }
}

spec fn has_had_every_chance(restart: Restart, now: Moment) -> Bool {
  now >= restart.due
    and restart.booked_for is none
    and restart.deferrals_used == max_deferrals
    and now >= (restart.deferred_until else now)
}

// A prompt's time only grows by the gap between two close reports, at both of which the person
// could see it. A booked countdown is the exception, since it needn't be displayed.
pub spec fn counts_only_real_time(before: Tracker, report: Report, after: Tracker) -> Bool {
  prompt = open_prompt(after) else return true
  if prompt.elapsed == 0s and not prompt.is_running { return true }
  was = open_prompt(before) else return false
  gap = after.last.at - before.last.at
  is_seen =
    not report.presenting and (says_displayed(report, was) or was.level is :booked_countdown)
  is_counting = is_counting_down(after)

  was.number == prompt.number
    and was.level == prompt.level
    and (is_seen or not prompt.is_running)
    and if prompt.elapsed == (if is_counting { 0s } else { was.elapsed }) {
      true
    } else {
      prompt.elapsed == was.elapsed + gap
        and was.is_running
        and is_seen
        and gap <= if is_counting { policy.longest_countdown_gap } else { policy.longest_gap }
    }
}

// Says whether the open prompt had been displayed for this long, by the end of this report's gap.
pub spec fn has_been_displayed_for(
  time: Duration,
  before: Tracker,
  report: Report,
  now: Moment,
) -> Bool {
  was = open_prompt(before) else return false
  gap = now - before.last.at
  was.elapsed >= time
    or (was.is_running
      and says_displayed(report, was)
      and not report.presenting
      and gap <= policy.longest_gap
      and was.elapsed + gap >= time)
}

// The harm that all of the rules are there to prevent.
pub proof fn no_restart_comes_as_a_surprise(tracker: Tracker) {
  require is_fair(tracker)

  claim if tracker.instruction() is :restart {
    not tracker.last.is_presenting
      and open_prompt(tracker) is some(prompt)
      and is_counting_down(tracker)
      and prompt.elapsed >= policy.countdown_length
  }

  claim if is_counting_down(tracker) { tracker.last.at >= tracker.returned_at + warning_period }

  claim if is_counting_down(tracker) and tracker.pending is some(restart) {
    if restart.booked_for is some(at) {
      tracker.last.at >= at
    } else {
      has_had_every_chance(restart, tracker.last.at)
    }
  }
}
