// Booked countdowns, the limits on bookings, and bookings that are made in answer to a prompt.
import ../calendar { day }
import ../report { Answer }
import ./bench { about_to_restart, overdue, tick, whole_countdown, with_update }

test "a booked restart is quiet until its time, and goes ahead with the screen locked" {
  var laptop = overdue()
  laptop.book_in(9h)
  laptop.run_for(9h - tick, :displayed)
  expect laptop.tracker.instruction() == :postpone(:booked)
  expect laptop.tracker.defer(laptop.now) fails :already_booked

  laptop.run_for(whole_countdown, :not_displayed)
  expect laptop.showing() == :booked_countdown
  laptop.report_after(30s)
  expect laptop.tracker.instruction() is :restart and laptop.pending().deferrals_used == 0
  expect laptop.book_in(1h) fails :restarting
  expect laptop.tracker.cancel_booking() fails :restarting
}

test "a laptop whose prompts go unseen can be booked at short notice, and restarts while locked" {
  var laptop = with_update(:critical)
  laptop.run_for(30h, :not_displayed)
  laptop.book_in(30m)
  laptop.run_for(30m, :not_displayed)
  expect laptop.showing() == :booked_countdown
  laptop.run_for(whole_countdown, :not_displayed)
  expect laptop.tracker.instruction() is :restart
}

test "a booking waits half an hour for a presentation, and then lapses" {
  var laptop = overdue()
  laptop.book_in(1h)
  laptop.report.presenting = true
  laptop.report_after(1h)
  expect laptop.tracker.instruction() == :postpone(:presenting)

  laptop.report.presenting = false
  delay = each(30m, 30m + 1s)
  laptop.report_after(delay)
  expect laptop.showing() == if delay == 30m { :booked_countdown } else { :request }
}

test "a booked countdown that's under way isn't cut off when the half hour ends" {
  var laptop = overdue()
  laptop.book_in(1h)
  laptop.report_after(1h + 25m)
  expect laptop.time_to_restart() == whole_countdown
}

test "a booked countdown that's broken off after its half hour doesn't start again" {
  var laptop = overdue()
  laptop.book_in(1h)
  laptop.report_after(1h + 25m)
  laptop.run_for(5m, :displayed)
  laptop.report_after(91s)
  expect laptop.showing() == :request and laptop.pending().booked_for is none
}

test "deferring a booked countdown cancels the booking, and costs nothing" {
  var laptop = overdue()
  laptop.book_in(0s)
  laptop.report_after(0s)
  laptop.run_for(tick, :deferred)
  expect laptop.showing() == :request and laptop.pending().deferrals_used == 0
}

test "moving a booking can't put the restart off for ever" {
  var laptop = about_to_restart()
  expect laptop.tracker.cancel_booking() fails :not_booked
  expect laptop.book_in(-1s) fails :too_soon
  expect laptop.book_in(day + 1s) fails :too_late
  laptop.book_in(day)

  laptop.report_after(23h)
  laptop.tracker.cancel_booking()
  expect laptop.book_in(1h + 1s) fails :too_late
  laptop.book_in(1h)
}

test "a booking is dropped if a more urgent update can't wait for it" {
  var laptop = with_update(:routine)
  ahead = each(3 * day, 3 * day + 1s)
  laptop.book_in(ahead)
  laptop.install("browser", :critical)
  laptop.report_after(0s)
  expect laptop.showing() == if ahead == 3 * day { none } else { :reminder }
}

test "a booking that was made while the clock was a year fast doesn't hold the restart back" {
  var laptop = overdue()
  laptop.tracker.book(laptop.now + 365 * day + 2h, laptop.now + 365 * day)
  laptop.report_after(5m)
  expect laptop.showing() == :request
  expect laptop.book_in(day + 1s) fails :too_late
  laptop.book_in(day)
}

test "a booking that's made at a prompt counts, even if the prompt has just closed" {
  var laptop = overdue()
  laptop.answer(:booked, at: laptop.now + 5h)
  late = copy laptop.report.answers
  laptop.run_for(tick + 1h, :displayed)
  expect laptop.tracker.instruction() == :postpone(:deferred)

  laptop.report.answers = late
  laptop.report_after(30s)
  expect laptop.pending().booked_for == late[0].at
}

test "an old booking answer doesn't undo what has happened since" {
  var laptop = overdue()
  laptop.answer(:booked, at: laptop.now + 5h)
  resent = copy laptop.report.answers
  since = each("cancelled", "moved", "restarted")
  if since == "cancelled" {
    laptop.report_after(0s)
    laptop.tracker.cancel_booking()
  } else if since == "moved" {
    laptop.book_in(9h)
  } else {
    laptop.report.boot = "second"
    laptop.install("browser", :routine)
  }

  laptop.report.answers = resent
  laptop.report_after(30s)
  expect laptop.pending().booked_for != resent[0].at
}

test "of two bookings in one report, the newer prompt's counts, and an unsent prompt's never does" {
  var laptop = overdue()
  (earlier, later) = (laptop.now + 5h, laptop.now + 6h)
  expect laptop.pending().prompt?.number == 2
  var answers: List<Answer> = [
    Answer { prompt: 1, outcome: :booked, at: later },
    Answer { prompt: 2, outcome: :booked, at: earlier },
    Answer { prompt: 3, outcome: :booked, at: later },
  ]
  if each(false, true) { answers.reverse() }
  laptop.report.answers = answers
  laptop.report_after(30s)
  expect laptop.pending().booked_for == earlier
}
