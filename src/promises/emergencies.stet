// What's promised of a restart that an emergency makes urgent. `open` has the oldest first.
import ../emergency { Emergency }
import ../policy { max_deferrals }
import ../promises { Arrival, booking, urgency_of }
import ../report { Report }
import ../tracker { Tracker }

// A restart becomes urgent just when an emergency's update awaits it, and then stays as it is.
pub spec fn hurry_only_once(arrival: Arrival, open: [Emergency], after: Tracker) -> Bool {
  if arrival.carried?.urgency is none {
    (urgency_of(after) is not none) == any cause in open { lists_update_of(cause, arrival.report) }
  } else {
    after.pending is none or has_same_urgency(arrival.before, after)
  }
}

// It's urgent from this report on, and names the first emergency whose update the report lists.
pub spec fn name_the_oldest(arrival: Arrival, open: [Emergency], after: Tracker) -> Bool {
  if arrival.carried?.urgency is not none { return true }
  urgency = urgency_of(after) else return true

  urgency.since == arrival.now and any i in 0..open.size {
    urgency.update == open[i].update
      and urgency.message == open[i].message
      and lists_update_of(open[i], arrival.report)
      and every older in 0..i { not lists_update_of(open[older], arrival.report) }
  }
}

// As it becomes urgent, before any answer counts, it has one deferral left. It has none if one is
// running, or all were used.
pub spec fn leave_one_deferral(arrival: Arrival, after: Tracker) -> Bool {
  if arrival.carried?.urgency is not none { return true }
  urgency = urgency_of(after) else return true
  used = arrival.carried?.deferrals_used else 0
  is_running = arrival.carried?.deferred_until is some(until) and arrival.now < until

  urgency.max_deferrals == used + if is_running or used == max_deferrals { 0 } else { 1 }
}

// Nothing renews an urgent restart's hours. They begin with a booking that outlasts a report.
pub spec fn never_renew_hours(arrival: Arrival, after: Tracker) -> Bool {
  urgency = urgency_of(after) else return true
  if arrival.carried?.urgency?.urgent_hours_from is some(first) {
    urgency.urgent_hours_from == min(first, arrival.now)
  } else {
    urgency.urgent_hours_from == if booking(after) is none { none } else { some(arrival.now) }
  }
}

// Says whether the report lists this emergency's update as awaiting a restart.
pub spec fn lists_update_of(open: Emergency, report: Report) -> Bool {
  any update in report.updates {
    update.id == open.update and update.installed_in_boot == report.boot
  }
}

// This leaves out the first booking, which is the only part that may change.
pub spec fn has_same_urgency(before: Tracker, after: Tracker) -> Bool {
  (was, next) = (urgency_of(before), urgency_of(after))
  next?.update == was?.update
    and next?.message == was?.message
    and next?.since == was?.since
    and next?.max_deferrals == was?.max_deferrals
}
