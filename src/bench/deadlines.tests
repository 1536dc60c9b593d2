// When a restart is needed, when it's due, and what becomes of it while no update is listed.
import ../calendar { day, start }
import ./bench { Bench, overdue, tick, with_update }

test "several updates share one restart, which has the earliest of their deadlines" {
  var laptop = with_update(:routine)
  expect laptop.pending().due == start + 14 * day

  laptop.install("browser", :critical)
  laptop.report_after(day)
  laptop.install("driver", :important)
  laptop.report_after(day)
  expect laptop.pending().due == start + 3 * day
  expect laptop.pending().updates.size == 3
}

test "an update that replaces another doesn't move the deadline" {
  var laptop = with_update(:critical)
  laptop.report.updates = []
  laptop.install("newer kernel", :routine)
  laptop.report_after(day)
  expect laptop.pending().due == start + 2 * day
}

test "no restart is needed for an update that isn't installed, or was withdrawn a day ago" {
  var laptop = Bench()
  laptop.begin_installing("driver", :critical)
  laptop.report_after(0s)
  expect laptop.tracker.pending is none

  laptop.install("kernel", :critical)
  laptop.report_after(0s)
  laptop.report.updates.retain(update => update.id != "kernel")
  laptop.report_after(5m)
  laptop.report_after(day)
  expect laptop.tracker.pending is none
}

test "one restart clears every installed update, even if the laptop still lists them" {
  var laptop = with_update(:critical)
  laptop.install("never reported", :critical)
  laptop.report.boot = "second"
  laptop.report_after(5m)
  expect laptop.tracker.pending is none
}

test "an update that's installed just after a restart gets a deadline of its own" {
  var laptop = with_update(:critical)
  laptop.report.boot = "second"
  laptop.install("browser", :routine)
  laptop.report_after(day)
  expect laptop.pending().updates.map(update => update.id) == ["browser"]
  expect laptop.pending().due == start + 15 * day
}

// It's Monday at 09:00, and the restart is booked for 17:30.
fn booked_for_the_evening() -> Bench {
  var laptop = with_update(:critical)
  laptop.book_in(8h + 30m)
  laptop
}

test "a booking waits for an unlisted update's replacement to install" {
  var laptop = booked_for_the_evening()
  laptop.report.updates = []
  laptop.begin_installing("newer", :critical)
  laptop.report_after(1h)
  expect laptop.directions().restart?.booked_for == start + 8h + 30m
  expect laptop.directions().restart?.updates.size == 0
  expect laptop.tracker.instruction() == :postpone(:no_installed_updates)

  laptop.finish_installing()
  laptop.report_after(10m)
  expect laptop.tracker.instruction() == :postpone(:booked)
  expect laptop.pending().booked_for == start + 8h + 30m and laptop.pending().due == start + 2 * day
}

test "a restart is held back while no update is listed, and ends after a day of that" {
  var laptop = booked_for_the_evening()
  laptop.report_after(55m)
  laptop.report.updates = []
  for _ in 0..day / 5m {
    laptop.report_after(5m)
    expect laptop.tracker.instruction() == :postpone(:no_installed_updates)
    expect laptop.pending().prompt is none
    expect (laptop.pending().booked_for is none) == (laptop.now >= start + 9h + 5m)
  }

  laptop.report_after(5m - 1s)
  expect laptop.tracker.instruction() == :postpone(:no_installed_updates)
  laptop.report_after(1s)
  expect laptop.now == start + day + 1h
  expect laptop.directions().action is :nothing and laptop.directions().restart is none

  laptop.install("newer", :critical)
  laptop.report_after(5m)
  expect laptop.pending().due == laptop.now + 2 * day and laptop.pending().deferrals_left() == 3
}

test "a new boot ends a restart at once, even if no update is listed" {
  var laptop = booked_for_the_evening()
  laptop.report.updates = []
  if each(false, true) { laptop.report_after(5m) }
  laptop.report.boot = "second"
  laptop.report_after(1h)
  expect laptop.tracker.instruction() is :nothing
}

test "an update that's listed again keeps its restart, however late, and starts the day afresh" {
  var laptop = overdue()
  laptop.run_for(tick, :deferred)
  for silence in [23h, 23h, 9 * day] {
    laptop.report.updates = []
    laptop.report_after(2h)
    laptop.install("kernel", :critical)
    laptop.report_after(silence)
    expect laptop.pending().due == start + 2 * day and laptop.pending().deferrals_left() == 2
  }
}

test "the owner can book, cancel and defer while no update is listed" {
  var laptop = overdue()
  laptop.report.updates = []
  laptop.answer(:booked, at: laptop.now + 1h)
  laptop.report_after(0s)
  expect laptop.pending().booked_for == laptop.now + 1h

  laptop.book_in(2h)
  laptop.tracker.cancel_booking()
  laptop.tracker.defer(laptop.now)
  expect laptop.tracker.instruction() == :postpone(:no_installed_updates)
}

test "a list that was emptied while the clock was a year fast ends the restart after a day" {
  var laptop = overdue()
  laptop.report.updates = []
  for silence in [365 * day, -365 * day, day - 1s] { laptop.report_after(silence) }
  expect laptop.tracker.pending is not none
  laptop.report_after(1s)
  expect laptop.tracker.pending is none
}
