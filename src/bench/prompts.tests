// Requests, final warnings and countdowns: which time counts, and when it's forgotten.
import ../calendar { day }
import ../report { Answer }
import ../views { PromptView }
import ./bench {
  Bench, about_to_restart, out_of_deferrals, overdue, tick, whole_countdown, whole_warning,
}

test "a presentation or a low battery holds a request back, and stops its clock" {
  var laptop = overdue()
  laptop.run_for(59m, :displayed)
  laptop.report.presenting = true
  laptop.answer(:displayed)
  laptop.report_after(5m)
  expect laptop.tracker.instruction() == :postpone(:presenting)

  laptop.report.presenting = false
  laptop.report.battery.percent = 19
  laptop.run_for(2h, :displayed)
  expect laptop.tracker.instruction() == :postpone(:low_battery)

  laptop.report.battery.plugged_in = true
  laptop.report_after(5m)
  expect laptop.showing() == :request and laptop.pending().deferrals_used == 0
}

test "someone who ignores everything gets three deferrals, a warning and a countdown" {
  var laptop = overdue()
  expect laptop.time_to_restart() == 3 * (tick + 1h + 4h) + whole_warning + whole_countdown
}

test "a final warning and a countdown can't be deferred" {
  var laptop = out_of_deferrals()
  laptop.run_for(whole_warning + whole_countdown, :deferred)
  expect laptop.tracker.instruction() is :restart
}

test "a final warning that isn't displayed never leads to a countdown" {
  var laptop = out_of_deferrals()
  laptop.run_for(3 * day, :not_displayed)
  expect laptop.time_to_restart() == whole_warning + whole_countdown
}

test "no countdown begins during a presentation" {
  var laptop = out_of_deferrals()
  laptop.run_for(2h, :displayed)
  laptop.report.presenting = true
  laptop.run_for(5h, :displayed)
  expect laptop.tracker.instruction() == :postpone(:presenting)

  laptop.report.presenting = false
  laptop.report_after(30s)
  expect laptop.showing() == :final_warning
}

test "a countdown that's interrupted starts again from the top" {
  var laptop = about_to_restart()
  interruption = each("presentation", "battery", "sleep", "lock")
  laptop.answer(if interruption == "lock" { :not_displayed } else { :displayed })
  laptop.report.presenting = interruption == "presentation"
  laptop.report.battery.percent = if interruption == "battery" { 19 } else { 20 }
  laptop.report_after(if interruption == "sleep" { 91s } else { 30s })

  laptop.report.presenting = false
  laptop.report.battery.percent = 20
  laptop.run_for(10m - tick, :displayed)
  expect laptop.showing() == :countdown
  expect laptop.time_to_restart() <= 90s
}

test "a countdown that goes unseen for a day gives way to a whole final warning" {
  var laptop = out_of_deferrals()
  laptop.run_for(whole_warning, :displayed)
  (number, due) = (laptop.tracker.latest_prompt + 1, laptop.pending().due)
  warning = PromptView { number, level: :final_warning, seconds_left: 7_200 }

  laptop.report_after(12h)
  expect laptop.showing() == :countdown
  for _ in 1..28 {
    laptop.report_after(12h)
    expect laptop.directions().prompt == warning
  }

  laptop.run_for(tick, :displayed)
  expect laptop.directions().prompt == warning
  expect laptop.pending().deferrals_left() == 0 and laptop.pending().due == due
  expect laptop.time_to_restart() == 2h + whole_countdown
}

// Its first request was last seen 23 hours ago, with 5 minutes left.
fn locked_at_a_request() -> Bench {
  var laptop = overdue()
  laptop.run_for(tick + 55m, :displayed)
  for _ in 0..23 { laptop.report_after(1h) }
  laptop
}

test "a request that goes unseen for a day keeps its number and gets its whole hour back" {
  var laptop = locked_at_a_request()
  number = laptop.tracker.latest_prompt
  (silence, seconds_left) = each((1h - 1s, 300), (1h, 3_600))
  laptop.answer(:displayed)
  laptop.report_after(silence)
  expect laptop.directions().prompt == PromptView { number, level: :request, seconds_left }
  expect laptop.pending().deferrals_left() == 3
}

test "a choice counts even if its request had gone unseen for a day" {
  var laptop = locked_at_a_request()
  laptop.answer(:deferred)
  laptop.report_after(1h)
  expect laptop.tracker.instruction() == :postpone(:deferred)
  expect laptop.pending().deferrals_left() == 2

  laptop = locked_at_a_request()
  laptop.answer(:booked, at: laptop.now + 90m)
  laptop.report_after(1h)
  expect laptop.pending().booked_for == laptop.now + 30m
}

test "a warning that's held back goes unseen, whatever the laptop says it displayed" {
  var laptop = out_of_deferrals()
  laptop.run_for(each(2h, 2h + 5m), :displayed)  // The second reaches the countdown.
  displayed = Answer { prompt: laptop.tracker.latest_prompt, outcome: :displayed }
  free = copy laptop.report
  if each(true, false) {
    laptop.report.presenting = true
  } else {
    laptop.report.battery.percent = 5
  }

  for _ in 0..24 {
    laptop.report.answers = [displayed]
    laptop.report_after(1h)
  }

  laptop.report = free
  laptop.report_after(5m)
  expect laptop.time_to_restart() == whole_warning + whole_countdown
}
