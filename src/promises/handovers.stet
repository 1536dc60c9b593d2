// What's promised of the deferrals of each of a laptop's owners.
import ../policy { max_deferrals }
import ../promises { Arrival, deferrals_allowed }
import ../restart { Restart }
import ../tracker { Tracker }

// What earlier owners spent is remembered for just as long as the restart lasts.
pub spec fn keep_earlier_owners(arrival: Arrival, after: Tracker) -> Bool {
  next = after.pending else return true
  was = arrival.carried else return next.spent_by.is_empty()
  identical(next.spent_by, was.spent_by)
}

// Says whether this employee has the deferrals that they left, or has used none if it's their first
// turn with this restart. If it's urgent, someone who left none gets none, and others at most one.
pub spec fn has_own_deferrals(employee: Str, was: Restart, next: Restart, now: Moment) -> Bool {
  spent = was.spent_by.get(employee)
  is_last_running = spent is some(it) and now < it.until
  kept = if spent?.is_all == true or is_last_running or spent?.count == max_deferrals {
    0
  } else {
    1
  }

  next.deferrals_used == (spent?.count else 0)
    and next.deferred_until == spent?.until
    and (next.urgency is none or deferrals_allowed(next) == next.deferrals_used + kept)
}

// Says whether what this employee has used is remembered, along with what everyone else had.
pub spec fn remembers_deferrals(employee: Str, was: Restart, next: Restart) -> Bool {
  until = was.deferred_until else return identical(next.spent_by, was.spent_by)

  next.spent_by.get(employee) is some(spent)
    and spent.count == was.deferrals_used
    and spent.until == until
    and spent.is_all == (was.deferrals_used == deferrals_allowed(was))
    and every other: Text {
      other == employee or next.spent_by.get(other) == was.spent_by.get(other)
    }
}
