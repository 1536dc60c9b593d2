import ./bench/bench {
  Bench, about_to_restart, out_of_deferrals, overdue, tick, whole_countdown, whole_warning,
  with_update,
}
import ./calendar { day, start }
import ./report { Answer }
import ./views { PromptView }

test "a presentation or a low battery holds a request back, and stops its clock" {
  var laptop = overdue()
  laptop.run_for(59m, :displayed)
  laptop.report.presenting = true
  laptop.answer(:displayed)
  laptop.report_after(5m)
  expect laptop.tracker.instruction() == :postpone(:presenting)

  laptop.report.presenting = false
  laptop.report.battery.percent = 19
  laptop.run_for(2h, :displayed)
  expect laptop.tracker.instruction() == :postpone(:low_battery)

  laptop.report.battery.plugged_in = true
  laptop.report_after(5m)
  expect laptop.showing() == :request and laptop.pending().deferrals_used == 0
}

test "someone who ignores everything gets three deferrals, a warning and a countdown" {
  var laptop = overdue()
  expect laptop.time_to_restart() == 3 * (tick + 1h + 4h) + whole_warning + whole_countdown
}

test "a final warning and a countdown can't be deferred" {
  var laptop = out_of_deferrals()
  laptop.run_for(whole_warning + whole_countdown, :deferred)
  expect laptop.tracker.instruction() is :restart
}

test "a final warning that isn't displayed never leads to a countdown" {
  var laptop = out_of_deferrals()
  laptop.run_for(3 * day, :not_displayed)
  expect laptop.time_to_restart() == whole_warning + whole_countdown
}

test "no countdown begins during a presentation" {
  var laptop = out_of_deferrals()
  laptop.run_for(2h, :displayed)
  laptop.report.presenting = true
  laptop.run_for(5h, :displayed)
  expect laptop.tracker.instruction() == :postpone(:presenting)

  laptop.report.presenting = false
  laptop.report_after(30s)
  expect laptop.showing() == :final_warning
}

test "a countdown that's interrupted starts again from the top" {
  var laptop = about_to_restart()
  interruption = each("presentation", "battery", "sleep", "lock")
  laptop.answer(if interruption == "lock" { :not_displayed } else { :displayed })
  laptop.report.presenting = interruption == "presentation"
  laptop.report.battery.percent = if interruption == "battery" { 19 } else { 20 }
  laptop.report_after(if interruption == "sleep" { 91s } else { 30s })

  laptop.report.presenting = false
  laptop.report.battery.percent = 20
  laptop.run_for(10m - tick, :displayed)
  expect laptop.showing() == :countdown
  expect laptop.time_to_restart() <= 90s
}

test "a booked restart is quiet until its time, and goes ahead with the screen locked" {
  var laptop = overdue()
  laptop.book_in(9h)
  laptop.run_for(9h - tick, :displayed)
  expect laptop.tracker.instruction() == :postpone(:booked)
  expect laptop.tracker.defer(laptop.now) fails :already_booked

  laptop.run_for(whole_countdown, :not_displayed)
  expect laptop.showing() == :booked_countdown
  laptop.report_after(30s)
  expect laptop.tracker.instruction() is :restart and laptop.pending().deferrals_used == 0
  expect laptop.book_in(1h) fails :restarting
  expect laptop.tracker.cancel_booking() fails :restarting
}

test "moving a booking can't put the restart off for ever" {
  var laptop = about_to_restart()
  expect laptop.tracker.cancel_booking() fails :not_booked
  expect laptop.book_in(-1s) fails :too_soon
  expect laptop.book_in(day + 1s) fails :too_late
  laptop.book_in(day)

  laptop.report_after(23h)
  laptop.tracker.cancel_booking()
  expect laptop.book_in(1h + 1s) fails :too_late
  laptop.book_in(1h)
}

test "a booking waits half an hour for a presentation, and then lapses" {
  var laptop = overdue()
  laptop.book_in(1h)
  laptop.report.presenting = true
  laptop.report_after(1h)
  expect laptop.tracker.instruction() == :postpone(:presenting)

  laptop.report.presenting = false
  delay = each(30m, 30m + 1s)
  laptop.report_after(delay)
  expect laptop.showing() == if delay == 30m { :booked_countdown } else { :request }
}

test "a booked countdown that's under way isn't cut off when the half hour ends" {
  var laptop = overdue()
  laptop.book_in(1h)
  laptop.report_after(1h + 25m)
  expect laptop.time_to_restart() == whole_countdown
}

test "deferring a booked countdown cancels the booking, and costs nothing" {
  var laptop = overdue()
  laptop.book_in(0s)
  laptop.report_after(0s)
  laptop.run_for(tick, :deferred)
  expect laptop.showing() == :request and laptop.pending().deferrals_used == 0
}

test "a booking is dropped if a more urgent update can't wait for it" {
  var laptop = with_update(:routine)
  ahead = each(3 * day, 3 * day + 1s)
  laptop.book_in(ahead)
  laptop.install("browser", :critical)
  laptop.report_after(0s)
  expect laptop.showing() == if ahead == 3 * day { none } else { :reminder }
}

test "a booking that's made at a prompt counts, even if the prompt has just closed" {
  var laptop = overdue()
  laptop.answer(:booked, at: laptop.now + 5h)
  late = copy laptop.report.answers
  laptop.run_for(tick + 1h, :displayed)
  expect laptop.tracker.instruction() == :postpone(:deferred)

  laptop.report.answers = late
  laptop.report_after(30s)
  expect laptop.pending().booked_for == late[0].at
}

test "an old booking answer doesn't undo what has happened since" {
  var laptop = overdue()
  laptop.answer(:booked, at: laptop.now + 5h)
  resent = copy laptop.report.answers
  since = each("cancelled", "moved", "restarted")
  if since == "cancelled" {
    laptop.report_after(0s)
    laptop.tracker.cancel_booking()
  } else if since == "moved" {
    laptop.book_in(9h)
  } else {
    laptop.report.boot = "second"
    laptop.install("browser", :routine)
  }

  laptop.report.answers = resent
  laptop.report_after(30s)
  expect laptop.pending().booked_for != resent[0].at
}

test "of two bookings in one report, the newer prompt's counts, and an unsent prompt's never does" {
  var laptop = overdue()
  (earlier, later) = (laptop.now + 5h, laptop.now + 6h)
  expect laptop.pending().prompt?.number == 2
  var answers: List<Answer> = [
    Answer { prompt: 1, outcome: :booked, at: later },
    Answer { prompt: 2, outcome: :booked, at: earlier },
    Answer { prompt: 3, outcome: :booked, at: later },
  ]
  if each(false, true) { answers.reverse() }
  laptop.report.answers = answers
  laptop.report_after(30s)
  expect laptop.pending().booked_for == earlier
}

test "a booked countdown that's broken off after its half hour doesn't start again" {
  var laptop = overdue()
  laptop.book_in(1h)
  laptop.report_after(1h + 25m)
  laptop.run_for(5m, :displayed)
  laptop.report_after(91s)
  expect laptop.showing() == :request and laptop.pending().booked_for is none
}

test "a booking that was made while the clock was a year fast doesn't hold the restart back" {
  var laptop = overdue()
  laptop.tracker.book(laptop.now + 365 * day + 2h, laptop.now + 365 * day)
  laptop.report_after(5m)
  expect laptop.showing() == :request
  expect laptop.book_in(day + 1s) fails :too_late
  laptop.book_in(day)
}

test "a countdown that goes unseen for a day gives way to a whole final warning" {
  var laptop = out_of_deferrals()
  laptop.run_for(whole_warning, :displayed)
  (number, due) = (laptop.tracker.latest_prompt + 1, laptop.pending().due)
  warning = PromptView { number, level: :final_warning, seconds_left: 7_200 }

  laptop.report_after(12h)
  expect laptop.showing() == :countdown
  for _ in 1..28 {
    laptop.report_after(12h)
    expect laptop.directions().prompt == warning
  }

  laptop.run_for(tick, :displayed)
  expect laptop.directions().prompt == warning
  expect laptop.pending().deferrals_left() == 0 and laptop.pending().due == due
  expect laptop.time_to_restart() == 2h + whole_countdown
}

// Its first request was last seen 23 hours ago, with 5 minutes left.
fn locked_at_a_request() -> Bench {
  var laptop = overdue()
  laptop.run_for(tick + 55m, :displayed)
  for _ in 0..23 { laptop.report_after(1h) }
  laptop
}

test "a request that goes unseen for a day keeps its number and gets its whole hour back" {
  var laptop = locked_at_a_request()
  number = laptop.tracker.latest_prompt
  (silence, seconds_left) = each((1h - 1s, 300), (1h, 3_600))
  laptop.answer(:displayed)
  laptop.report_after(silence)
  expect laptop.directions().prompt == PromptView { number, level: :request, seconds_left }
  expect laptop.pending().deferrals_left() == 3
}

test "a choice counts even if its request had gone unseen for a day" {
  var laptop = locked_at_a_request()
  laptop.answer(:deferred)
  laptop.report_after(1h)
  expect laptop.tracker.instruction() == :postpone(:deferred)
  expect laptop.pending().deferrals_left() == 2

  laptop = locked_at_a_request()
  laptop.answer(:booked, at: laptop.now + 90m)
  laptop.report_after(1h)
  expect laptop.pending().booked_for == laptop.now + 30m
}

test "a warning that's held back goes unseen, whatever the laptop says it displayed" {
  var laptop = out_of_deferrals()
  laptop.run_for(each(2h, 2h + 5m), :displayed)  // The second reaches the countdown.
  displayed = Answer { prompt: laptop.tracker.latest_prompt, outcome: :displayed }
  free = copy laptop.report
  if each(true, false) {
    laptop.report.presenting = true
  } else {
    laptop.report.battery.percent = 5
  }

  for _ in 0..24 {
    laptop.report.answers = [displayed]
    laptop.report_after(1h)
  }

  laptop.report = free
  laptop.report_after(5m)
  expect laptop.time_to_restart() == whole_warning + whole_countdown
}

test "a laptop whose prompts go unseen can be booked at short notice, and restarts while locked" {
  var laptop = with_update(:critical)
  laptop.run_for(30h, :not_displayed)
  laptop.book_in(30m)
  laptop.run_for(30m, :not_displayed)
  expect laptop.showing() == :booked_countdown
  laptop.run_for(whole_countdown, :not_displayed)
  expect laptop.tracker.instruction() is :restart
}
