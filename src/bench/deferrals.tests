// What costs a deferral, and what it buys.
import ../calendar { day }
import ./bench { Bench, about_to_restart, overdue, tick, with_update }

test "a request that's never displayed never uses up a deferral" {
  var laptop = overdue()
  laptop.run_for(3 * day, :not_displayed)
  expect laptop.showing() == :request and laptop.pending().deferrals_used == 0
}

test "deferring buys four hours, and is charged once even if the answer is sent again" {
  var laptop = overdue()
  laptop.answer(:deferred)
  answers = copy laptop.report.answers
  for silence in [0s, 4h - 1s] {
    laptop.report.answers = answers
    laptop.report_after(silence)
    expect laptop.tracker.instruction() == :postpone(:deferred)
  }

  for silence in [1s, 5m] {
    laptop.report.answers = answers
    laptop.report_after(silence)
    expect laptop.showing() == :request and laptop.pending().deferrals_used == 1
  }
}

test "an ignored request uses up a deferral after an hour that the person was there for" {
  var laptop = overdue()
  laptop.run_for(tick + 30m, :displayed)  // Its clock starts at the first of these reports.

  laptop.answer(:displayed)
  laptop.report_after(3h)             // The lid was shut.
  laptop.run_for(3h, :not_displayed)  // The screen was locked.

  laptop.run_for(30m, :displayed)
  expect laptop.pending().deferrals_used == 0
  laptop.run_for(tick, :displayed)
  expect laptop.pending().deferrals_used == 1
}

test "the owner can defer only when that would buy them something" {
  var laptop = Bench()
  expect laptop.tracker.defer(laptop.now) fails :no_restart_needed

  laptop = with_update(:critical)
  expect laptop.tracker.defer(laptop.now + 2 * day - 1s) fails :not_overdue

  laptop = overdue()
  for _ in 0..3 {
    laptop.tracker.defer(laptop.now)
    expect laptop.tracker.defer(laptop.now + 4h - 1s) fails :already_deferred
    laptop.report_after(4h)
  }

  expect laptop.tracker.defer(laptop.now) fails :no_deferrals_left
}

test "a restart gives the next one all of its deferrals" {
  var laptop = about_to_restart()
  laptop.answer(:deferred)
  laptop.report.boot = "second"
  laptop.install("browser", :routine)
  laptop.report_after(30s)
  expect laptop.showing() == :reminder and laptop.pending().deferrals_left() == 3
}

test "setting the clock back leaves one whole deferral, and gives none back" {
  var laptop = overdue()
  laptop.run_for(tick, :deferred)
  laptop.report_after(-10 * day)
  expect laptop.pending().deferred_until == laptop.now + 4h
  expect laptop.pending().deferrals_used == 1
}

test "a deferral that was spent while the clock was a year fast lasts four hours" {
  var laptop = overdue()
  laptop.tracker.defer(laptop.now + 365 * day)
  laptop.report_after(5m)
  expect laptop.pending().deferred_until == laptop.now + 4h
  laptop.report_after(4h)
  expect laptop.showing() == :request and laptop.pending().deferrals_used == 1
}
