// What's promised of when a restart is needed, which updates it has, and when it's due.
import ../policy
import ../promises { Arrival, is_counting_down, lists_none }
import ../tracker { Tracker }

// Short of a reboot, only a whole day of listing no update ends the need for a restart.
pub spec fn last_while_needed(arrival: Arrival, after: Tracker) -> Bool {
  outlasts_empty_list = arrival.carried is some(was)
    and arrival.now - (was.unlisted_since else arrival.now) < policy.time_to_relist

  (after.pending is none) == (lists_none(arrival.report) and not outlasts_empty_list)
}

// That day counts from the first of an unbroken run of such reports, and is never in the future.
pub spec fn time_empty_lists(arrival: Arrival, after: Tracker) -> Bool {
  next = after.pending else return true
  since = min(arrival.carried?.unlisted_since else arrival.now, arrival.now)
  next.unlisted_since == if lists_none(arrival.report) { some(since) } else { none }
}

// One restart clears every update already installed, and no later update is forgotten.
pub spec fn cover_this_boots_updates(arrival: Arrival, after: Tracker) -> Bool {
  next = after.pending else return true
  report = arrival.report
  next.updates == report.updates.filter(update => update.installed_in_boot == report.boot)
}

// A new restart takes nothing over from the last one.
pub spec fn start_afresh(arrival: Arrival, after: Tracker) -> Bool {
  if arrival.carried is none and after.pending is some(next) {
    next.deferrals_used == 0
      and next.deferred_until is none
      and next.booked_for is none
      and not is_counting_down(after)
  }
}

// The deadline is the earliest of the one that was there and those that the updates would get now,
// so it never moves later. An urgent restart gets no grace at all.
pub spec fn take_the_earliest(arrival: Arrival, after: Tracker) -> Bool {
  next = after.pending else return true
  (was, now) = (arrival.carried, arrival.now)
  is_given = was?.due == next.due
    or (next.urgency is not none and next.due == now)
    or any update in next.updates { next.due == now + update.severity.grace }

  is_given
    and next.due <= (was?.due else next.due)
    and (next.urgency is none or next.due <= now)
    and every update in next.updates { next.due <= now + update.severity.grace }
}
