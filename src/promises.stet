// What employees are promised. This has the terms that every subject shares, the states that are
// fair, and proofs that no harm comes of them. Each subject's own terms are in promises/. Nothing
// here or there runs. The spec functions only read fields, so that a slip in the code can't change
// them too.
import ./emergency { Emergency }
import ./policy { max_deferrals, warning_period }
import ./promises/bookings { has_used_renewal }
import ./promises/emergencies { has_same_urgency, lists_update_of }
import ./promises/installs { is_mid_install }
import ./prompt { Prompt }
import ./report { Report }
import ./restart { Restart, Urgency }
import ./tracker { Tracker }

// A report as it reaches a tracker, which is `before` until it has taken it.
// - `gap` is the time since the last report, and `is_back` says that it was a long absence.
// - `carried` is the restart that was pending, unless the laptop has rebooted since.
pub spec data Arrival {
  before: Tracker,
  report: Report,
  now: Moment,
  gap: Duration,
  is_back: Bool,
  carried: Restart?,
}

pub spec fn arrival_of(before: Tracker, report: Report, now: Moment) -> Arrival {
  gap = now - before.last.at
  is_back = now < before.last.at or gap >= policy.long_absence
  Arrival { before, report, now, gap, is_back, carried: carried_over(before, report) }
}

pub spec fn open_prompt(tracker: Tracker) -> Prompt? { tracker.pending?.prompt }

pub spec fn deferrals_used(tracker: Tracker) -> Int { tracker.pending?.deferrals_used else 0 }

pub spec fn deferrals_allowed(restart: Restart) -> Int {
  restart.urgency?.max_deferrals else max_deferrals
}

pub spec fn booking(tracker: Tracker) -> Moment? { tracker.pending?.booked_for }

pub spec fn urgency_of(tracker: Tracker) -> Urgency? { tracker.pending?.urgency }

pub spec fn is_counting_down(tracker: Tracker) -> Bool {
  open_prompt(tracker) is some(prompt) and prompt.level is :countdown | :booked_countdown
}

pub spec fn says_displayed(report: Report, prompt: Prompt) -> Bool {
  any answer in report.answers {
    answer.prompt == prompt.number and answer.outcome is not :not_displayed
  }
}

pub spec fn says_deferred(report: Report, prompt: Prompt) -> Bool {
  any answer in report.answers {
    answer.prompt == prompt.number and answer.outcome is :deferred
  }
}

// Returns the restart that this report carries on with. A reboot ends it.
spec fn carried_over(before: Tracker, report: Report) -> Restart? {
  if report.boot == before.last.boot { before.pending } else { none }
}

// Says whether the report lists no update that awaits a restart.
pub spec fn lists_none(report: Report) -> Bool {
  every update in report.updates { update.installed_in_boot != report.boot }
}

spec fn is_countdown_held_back(tracker: Tracker) -> Bool {
  battery = tracker.last.battery

  tracker.last.is_presenting
    or (battery.percent < policy.min_battery_percent and not battery.plugged_in)
    or tracker.pending?.updates.size == 0
    or is_mid_install(tracker)
}

// This is true of a new tracker, and every method keeps it true.
pub spec fn is_fair(tracker: Tracker) -> Bool {
  now = tracker.last.at
  if now < tracker.returned_at or tracker.settled_prompt > tracker.latest_prompt { return false }
  restart = tracker.pending else return true
  if restart.booked_for is some(at) and at < tracker.returned_at + warning_period { return false }
  if (restart.deferrals_used > 0) != (restart.deferred_until is not none) { return false }
  if not has_fair_urgency(restart, now) { return false }
  prompt = restart.prompt else return true
  if prompt.number != tracker.latest_prompt or prompt.number == tracker.settled_prompt {
    return false
  }

  time_back = now - tracker.returned_at
  longest_unseen = if prompt.is_running { 0s } else { time_back }
  if prompt.unseen_for < 0s or prompt.unseen_for > longest_unseen { return false }

  prompt.elapsed >= 0s and match prompt.level {
    :reminder => may_be_asked(restart, now) and prompt.elapsed == 0s
    :request => may_be_deferred(restart, now) and prompt.elapsed < policy.time_to_answer
    :final_warning => has_had_every_chance(restart, now)
      and prompt.elapsed <= time_back
      and (prompt.elapsed < warning_period
        or (is_countdown_held_back(tracker) and not prompt.is_running))
    :countdown =>
      has_had_every_chance(restart, now) and prompt.elapsed <= time_back - warning_period
    :booked_countdown =>
      restart.booked_for is some(at) and 0s <= now - at - prompt.elapsed <= policy.booking_window
  }
}

// An urgent restart is overdue. It has at least one deferral in all, and at most one to come.
spec fn has_fair_urgency(restart: Restart, now: Moment) -> Bool {
  urgency = restart.urgency else return true

  restart.due <= now
    and urgency.max_deferrals >= 1
    and 0 <= urgency.max_deferrals - restart.deferrals_used <= 1
    and if restart.booked_for is some(at) {
      urgency.urgent_hours_from is some(first) and at <= first + policy.urgent_booking_allowance
    }
}

spec fn may_be_asked(restart: Restart, now: Moment) -> Bool {
  restart.booked_for is none and now >= (restart.deferred_until else now)
}

pub spec fn may_be_deferred(restart: Restart, now: Moment) -> Bool {
  may_be_asked(restart, now)
    and now >= restart.due
    and restart.deferrals_used < deferrals_allowed(restart)
}

spec fn has_had_every_chance(restart: Restart, now: Moment) -> Bool {
  may_be_asked(restart, now)
    and now >= restart.due
    and restart.deferrals_used == deferrals_allowed(restart)
}

// Nothing that the owner does changes what the laptop said, or the deadline that came of it, or
// what earlier owners spent, or whether an absence can still renew their hours.
pub spec fn keeps_what_was_reported(before: Tracker, after: Tracker) -> Bool {
  after.last == before.last
    and after.returned_at == before.returned_at
    and after.latest_prompt == before.latest_prompt
    and after.pending?.updates == before.pending?.updates
    and after.pending?.unlisted_since == before.pending?.unlisted_since
    and after.pending?.due == before.pending?.due
    and identical(after.pending?.spent_by, before.pending?.spent_by)
    and has_used_renewal(after) == has_used_renewal(before)
    and has_same_urgency(before, after)
}

// The harm that all of the rules are there to prevent.
pub proof fn no_restart_comes_as_a_surprise(tracker: Tracker) {
  require is_fair(tracker)

  claim if tracker.instruction() is :restart {
    not tracker.last.is_presenting
      and not is_mid_install(tracker)
      and open_prompt(tracker) is some(prompt)
      and is_counting_down(tracker)
      and prompt.elapsed >= policy.countdown_length
  }

  claim if is_counting_down(tracker) { tracker.last.at >= tracker.returned_at + warning_period }

  claim if is_counting_down(tracker) and tracker.pending is some(restart) {
    if restart.booked_for is some(at) {
      // It began at the booked time, or soon after.
      open_prompt(tracker) is some(prompt)
        and at <= tracker.last.at - prompt.elapsed <= at + policy.booking_window
    } else {
      has_had_every_chance(restart, tracker.last.at)
    }
  }
}

// However many emergencies come. The final warning and the countdown are covered above and in
// `take_report`, whose claims make no exception for an urgent restart.
pub proof fn nobody_is_forced_without_a_deferral(tracker: Tracker) {
  require is_fair(tracker)

  claim if open_prompt(tracker) is some(prompt) and prompt.level is :final_warning | :countdown {
    deferrals_used(tracker) >= 1
      and tracker.pending?.deferred_until is some(until)
      and until <= tracker.last.at
  }
}

// A report has just the same effect with no emergencies open, unless it lists the update of one and
// its restart isn't urgent yet.
pub fn other_emergencies_change_nothing(
  edit tracker: Tracker,
  report: Report,
  emergencies: [Emergency],
  now: Moment,
) -> ProofOnly<Bool> fails nothing {
  claim result
    or (carried_over(old tracker, report)?.urgency is none
      and any open in emergencies { lists_update_of(open, report) })

  prove if emergency.first_for(emergencies, report.awaiting_restart()) is not none {
    any open in emergencies { lists_update_of(open, report) }
  }

  var calm = copy tracker
  refusal = tracker.take_report(report, emergencies, now)
  calm_refusal = calm.take_report(report, [], now)
  proof_only(refusal == calm_refusal and tracker == calm)
}

// Someone who has paid for some quiet gets it, unless they go on to book a time inside it.
pub proof fn a_deferral_is_never_disturbed(tracker: Tracker) {
  require is_fair(tracker)

  claim if tracker.pending?.deferred_until is some(until) and tracker.last.at < until {
    tracker.instruction() is :postpone(_)
      or (booking(tracker) is some(at) and at <= tracker.last.at)
  }
}

// A booking that's accepted survives if the laptop reports just then, with no answers and the same
// deadline. This leaves out a server whose clock has been set back, and a booking that's too far
// off for a restart which that report makes urgent.
pub fn no_booking_is_doomed(
  edit tracker: Tracker,
  at: Moment,
  report: Report,
  emergencies: [Emergency],
  now: Moment,
) -> ProofOnly<Bool> fails nothing {
  claim result

  is_set_back = now < tracker.last.at
    or now < (tracker.pending?.booking_hours_from else now)
    or now < (tracker.pending?.urgency?.urgent_hours_from else now)
  is_end_of_time = (now + warning_period) - now < warning_period  // Moments stop in the year 20237.
  has_news = report.boot != tracker.last.boot or not report.answers.is_empty()
  if is_set_back or is_end_of_time or has_news { return proof_only(true) }

  tracker.book(at, now) catch _ { return proof_only(true) }
  due = tracker.pending?.due
  was_urgent = tracker.pending?.urgency is not none
  _ = tracker.take_report(report, emergencies, now)
  is_overtaken = not was_urgent
    and tracker.pending?.urgency is not none
    and at > now + policy.urgent_booking_allowance

  proof_only(tracker.pending?.booked_for == at or tracker.pending?.due != due or is_overtaken)
}

// Handing a laptop there and back never wins its owner another deferral.
pub fn a_round_trip_gives_no_deferral_back(
  edit tracker: Tracker,
  owner: Str,
  other: Str,
  now: Moment,
  later: Moment,
) -> ProofOnly<Bool> fails nothing {
  claim result or owner == other or not is_fair(old tracker)

  left = tracker.pending?.deferrals_left() else 0
  tracker.hand_over(owner, other, now)
  _ = tracker.defer(now) catch _ {}
  tracker.hand_over(other, owner, later)
  proof_only((tracker.pending?.deferrals_left() else 0) <= left)
}
