// The one restart that a laptop needs, however many updates are waiting for it.
import ./report { Update }

// The laptop is overdue from `due` on.
pub data Restart { updates: List<Update>, due: Moment }

// Returns the earliest deadline that any of these updates would get if it were new.
pub fn deadline_for(updates: [Update], now: Moment) -> Moment? {
  most_urgent = try updates.min_by(update => update.severity.grace)
  now + most_urgent.severity.grace
}

// Takes the latest list of updates. The deadline can only come closer, so a steady stream of
// updates that replace each other doesn't put the restart off.
pub fn Restart.fold_in(edit self, take updates: List<Update>, deadline: Moment) {
  @updates = updates
  @due = min(@due, deadline)
}
