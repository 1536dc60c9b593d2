// What's promised of bookings, and of the hours that there are for them.
import ../policy { warning_period }
import ../promises { Arrival, booking, open_prompt, says_deferred }
import ../report { Answer }
import ../restart { Refusal, Restart }
import ../tracker { Tracker }

// Says whether this answer books a time, at a prompt that was sent and that nothing has settled.
spec fn asks_to_book(answer: Answer, arrival: Arrival) -> Bool {
  answer.outcome is :booked
    and arrival.before.settled_prompt < answer.prompt <= arrival.before.latest_prompt
    and arrival.carried is not none
    and not arrival.is_back
}

spec fn is_booking_asked(arrival: Arrival) -> Bool {
  any answer in arrival.report.answers { asks_to_book(answer, arrival) }
}

spec fn is_booked_as_asked(arrival: Arrival, after: Tracker) -> Bool {
  any answer in arrival.report.answers {
    asks_to_book(answer, arrival) and answer.at == booking(after)
  }
}

// A booking is the one that was there, or one that this report asked for.
pub spec fn are_only_as_asked(arrival: Arrival, after: Tracker) -> Bool {
  if booking(after) is some(at) and booking(arrival.before) != at {
    is_within_limits(at, after, arrival.now)
      and after.settled_prompt == arrival.before.latest_prompt
      and is_booked_as_asked(arrival, after)
  }
}

// One that's asked for is made or refused.
pub spec fn are_made_or_refused(arrival: Arrival, after: Tracker, refusal: Refusal?) -> Bool {
  if refusal is none and after.pending is not none and is_booking_asked(arrival) {
    is_booked_as_asked(arrival, after)
  }
}

// Nobody is left thinking that they've booked a time when they haven't, whatever they answered.
pub spec fn mislead_nobody(arrival: Arrival, after: Tracker, refusal: Refusal?) -> Bool {
  refusal is not none or every answer in arrival.report.answers {
    if answer.outcome is :booked { is_booked_or_replaced(answer, arrival, after) }
  }
}

// Says whether the restart is booked for this answer's time, or for that of a newer answer in the
// same report. Any other answer replaces one to a prompt that was never sent.
spec fn is_booked_or_replaced(answer: Answer, arrival: Arrival, after: Tracker) -> Bool {
  booking(after) is some(at) and any kept in arrival.report.answers {
    kept.at == at and (kept.prompt >= answer.prompt or answer.prompt > arrival.before.latest_prompt)
  }
}

// A refusal books nothing new, and these are the only reasons for one.
pub spec fn are_refused_fairly(arrival: Arrival, after: Tracker, refusal: Refusal?) -> Bool {
  reason = refusal else return true
  if booking(after) is not none and booking(after) != booking(arrival.before) { return false }
  answers = arrival.report.answers
  is_unmet = any answer in answers { answer.at is some(at) and booking(after) != at }

  match reason {
    :too_soon | :too_late => any answer in answers {
      asks_to_book(answer, arrival)
        and answer.at is some(at)
        and not is_within_limits(at, after, arrival.now)
    }
    :outdated => is_unmet and not is_booking_asked(arrival)
    :no_restart_needed => is_unmet and after.pending is none
    else => false
  }
}

// These are the only reasons for a report to drop a booking while its restart is still needed.
pub spec fn are_dropped_fairly(arrival: Arrival, after: Tracker) -> Bool {
  at = arrival.carried?.booked_for else return true
  next = after.pending else return true
  if next.booked_for is not none { return true }

  is_missed = arrival.now - at > policy.booking_window
  cuts_into_warning = arrival.is_back and at - arrival.now < warning_period
  is_too_late = at > last_bookable_time(next, arrival.now)
  is_called_off = open_prompt(arrival.before) is some(prompt)
    and prompt.level is :booked_countdown
    and says_deferred(arrival.report, prompt)

  is_missed or cuts_into_warning or is_too_late or is_called_off
}

// Whatever the server's clock has done, no booking puts the restart off for longer than it should.
pub spec fn come_in_time(arrival: Arrival, after: Tracker) -> Bool {
  next = after.pending else return true
  (next.booked_for else arrival.now) <= max(next.due, arrival.now) + policy.booking_allowance
}

// Says whether this report ends a long absence with the restart already due, and with a booking
// made since its hours were last renewed.
spec fn asks_for_renewal(arrival: Arrival) -> Bool {
  arrival.is_back
    and arrival.carried is some(was)
    and (was.due <= arrival.now or was.urgency is not none)
    and was.booking_hours_from is not none
}

// The first such report uses up the one renewal, for as long as the restart lasts.
pub spec fn count_the_renewal(arrival: Arrival, after: Tracker) -> Bool {
  was_used = arrival.carried?.has_used_renewal == true
  has_used_renewal(after) == (after.pending is not none and (was_used or asks_for_renewal(arrival)))
}

// The first booking fixes the latest time, until a long absence, of which only one counts once the
// restart is due. It's never in the future.
pub spec fn start_their_hours(arrival: Arrival, after: Tracker, refusal: Refusal?) -> Bool {
  is_renewal_refused = asks_for_renewal(arrival) and has_used_renewal(arrival.before)
  if after.pending is none or (arrival.is_back and not is_renewal_refused) {
    return booking_hours_from(after) is none
  }

  if arrival.carried?.booking_hours_from is some(first) {
    return booking_hours_from(after) == min(first, arrival.now)
  }

  is_booked_now = refusal is none and is_booking_asked(arrival)
  booking_hours_from(after) == if is_booked_now { some(arrival.now) } else { none }
}

// So only one report can move an overdue restart's latest time on.
pub spec fn gain_time_only_once(arrival: Arrival, after: Tracker) -> Bool {
  if arrival.carried is some(was) and was.due <= arrival.now and after.pending is some(next) {
    last_bookable_time(next, arrival.now) <= last_bookable_time(was, arrival.now)
      or (not was.has_used_renewal and next.has_used_renewal)
  }
}

pub spec fn booking_hours_from(tracker: Tracker) -> Moment? { tracker.pending?.booking_hours_from }

pub spec fn has_used_renewal(tracker: Tracker) -> Bool { tracker.pending?.has_used_renewal == true }

spec fn last_bookable_time(restart: Restart, now: Moment) -> Moment {
  usual = max(restart.due, restart.booking_hours_from else now) + policy.booking_allowance
  hurried = (restart.urgency?.urgent_hours_from else now) + policy.urgent_booking_allowance
  if restart.urgency is not none and hurried < usual { hurried } else { usual }
}

// Says whether this time is within the limits on bookings.
pub spec fn is_within_limits(at: Moment, tracker: Tracker, now: Moment) -> Bool {
  tracker.pending is some(restart)
    and at >= now
    and at >= tracker.returned_at + warning_period
    and (now - tracker.last.at < policy.long_absence or at >= now + warning_period)
    and at <= last_bookable_time(restart, now)
}
