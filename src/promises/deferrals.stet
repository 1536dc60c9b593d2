// What's promised of deferrals.
import ../policy
import ../promises {
  Arrival, booking, deferrals_used, may_be_deferred, open_prompt, says_deferred, says_displayed,
}
import ../tracker { Tracker }
import ./prompts

// A prompt that was never displayed never uses up a deferral.
pub spec fn need_a_displayed_request(arrival: Arrival, after: Tracker) -> Bool {
  if deferrals_used(after) <= deferrals_used(arrival.before) { return true }

  deferrals_used(after) == deferrals_used(arrival.before) + 1
    and open_prompt(arrival.before) is some(was)
    and was.level is :request
    and says_displayed(arrival.report, was)
    and (says_deferred(arrival.report, was)
      or prompts.has_been_displayed_for(policy.time_to_answer, arrival))
}

// None is charged before the deadline, or while another or a booking stands.
pub spec fn are_never_wasted(arrival: Arrival, after: Tracker) -> Bool {
  if deferrals_used(after) <= deferrals_used(arrival.before) { return true }

  arrival.before.pending is some(was)
    and may_be_deferred(was, arrival.now)
    and booking(after) is none
}

// Someone who defers the open request gets their deferral, unless they also booked.
pub spec fn are_granted(arrival: Arrival, after: Tracker) -> Bool {
  if arrival.carried?.prompt is some(was)
      and was.level is :request
      and says_deferred(arrival.report, was)
      and not arrival.is_back
      and after.pending is some(next) {
    next.deferrals_used > deferrals_used(arrival.before) or next.booked_for is not none
  }
}

// A report either charges one deferral, which buys its whole length, or leaves them as they were.
// If the clock was set back, so that more than a whole one is left, it may be cut down to that.
pub spec fn are_honored(arrival: Arrival, after: Tracker) -> Bool {
  was = arrival.carried else return true
  next = after.pending else return true
  whole = arrival.now + policy.deferral_length
  if next.deferrals_used != was.deferrals_used {
    return next.deferrals_used == was.deferrals_used + 1 and next.deferred_until == whole
  }

  next.deferred_until == was.deferred_until
    or (was.deferred_until is some(until) and until > whole and next.deferred_until == whole)
}

// Whatever the server's clock has done, no more than one whole deferral is left to run.
pub spec fn end_in_time(arrival: Arrival, after: Tracker) -> Bool {
  next = after.pending else return true
  (next.deferred_until else arrival.now) <= arrival.now + policy.deferral_length
}

pub spec fn are_unchanged(before: Tracker, after: Tracker) -> Bool {
  deferrals_used(after) == deferrals_used(before)
    and after.pending?.deferred_until == before.pending?.deferred_until
}
