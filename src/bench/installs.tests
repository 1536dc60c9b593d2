// What an update that's still installing does to reminders and countdowns.
import ../calendar { day, monday, thursday, tuesday, wednesday }
import ../overdue as overdue_list { holdup }
import ../report { Answer }
import ../views { PromptView }
import ./bench {
  Bench, about_to_restart, out_of_deferrals, overdue, tick, whole_countdown, whole_warning,
  with_update,
}

test "an update that's still installing holds back reminders, but not requests" {
  var laptop = Bench()
  laptop.begin_installing("driver")
  laptop.install("kernel", :critical)
  laptop.report_after(0s)
  expect laptop.tracker.instruction() == :postpone(:reminder_awaits_install)

  // By the deadline, this install is either two days old or has only just begun.
  if each(false, true) {
    laptop.report.updates.retain(update => update.id != "driver")
    laptop.report_after(0s)
    laptop.begin_installing("driver")
  }

  laptop.report_after(2 * day)
  expect laptop.showing() == :request
}

test "an install that's stuck holds back reminders for only a day" {
  var laptop = Bench()
  laptop.begin_installing("driver")
  laptop.install("browser", :routine)
  laptop.report_after(0s)
  for _ in 0..23 { laptop.report_after(1h) }
  laptop.report_after(1h - 1s)
  expect laptop.tracker.instruction() == :postpone(:reminder_awaits_install)
  laptop.report_after(1s)
  expect laptop.showing() == :reminder
  laptop.run_for(tick, :displayed)
  expect laptop.tracker.instruction() == :postpone(:reminded)
}

test "a stuck install's day runs even when no restart is needed, and across a new boot" {
  var laptop = Bench()
  laptop.begin_installing("driver")
  laptop.report_after(0s)
  laptop.report.boot = "second"
  laptop.report_after(12h)
  laptop.install("browser", :routine)
  laptop.report_after(12h)
  expect laptop.showing() == :reminder
}

test "an install that began while the clock was a year fast holds back reminders for a day" {
  var laptop = Bench()
  laptop.begin_installing("driver")
  laptop.install("browser", :routine)
  for silence in [365 * day, -365 * day, day - 1s] { laptop.report_after(silence) }
  expect laptop.tracker.instruction() == :postpone(:reminder_awaits_install)
  laptop.report_after(1s)
  expect laptop.showing() == :reminder
}

// Expects a countdown with all of its time left, which then leads to a restart.
fn Bench.expect_whole_countdown(edit self) {
  began = @now
  expect @showing() is some(level) and level.is_countdown() and @seconds_left() == 600
  @ignore_prompts_until(began + 10m - 30s)
  expect @seconds_left() == 30
  @ignore_prompts_until(began + 10m)
  expect @tracker.instruction() is :restart
}

test "a countdown that ends during an install waits for it, and starts again" {
  var laptop = with_update(:critical)
  laptop.ignore_prompts_until(thursday + 2h)
  number = laptop.tracker.latest_prompt
  expect laptop.showing() == :countdown

  laptop.ignore_prompts_until(thursday + 2h + 10m - 30s)
  laptop.begin_installing("fw")
  laptop.ignore_prompts_until(thursday + 2h + 10m)
  expect laptop.tracker.instruction() == :postpone(:countdown_awaits_install)
    and laptop.why() == :installing

  laptop.ignore_prompts_until(thursday + 2h + 15m)
  laptop.finish_installing()
  laptop.ignore_prompts_until(thursday + 2h + 20m)
  expect laptop.directions().prompt == PromptView { number, level: :countdown, seconds_left: 600 }
  laptop.expect_whole_countdown()
  expect laptop.pending().updates.map(update => update.id) == ["kernel", "fw"]
}

test "requests and a final warning run during an install, but no countdown follows until it ends" {
  var laptop = with_update(:critical)
  laptop.ignore_prompts_until(wednesday + 8h - 5m)
  laptop.begin_installing("fw")
  laptop.ignore_prompts_until(wednesday + 9h)
  expect laptop.showing() == :request and laptop.seconds_left() == 3_600
  laptop.ignore_prompts_until(wednesday + 10h)
  expect laptop.tracker.instruction() == :postpone(:deferred)
  laptop.ignore_prompts_until(thursday)
  expect laptop.showing() == :final_warning and laptop.seconds_left() == 7_200

  for time in [2h, 3h - 5m] {
    laptop.ignore_prompts_until(thursday + time)
    expect laptop.tracker.instruction() == :postpone(:countdown_awaits_install)
  }

  laptop.finish_installing()
  laptop.ignore_prompts_until(thursday + 3h)
  expect laptop.showing() == :countdown
  laptop.expect_whole_countdown()
}

// Its first report listed an install, which never finishes.
fn stuck_and_booked(at: Moment) -> Bench {
  var laptop = Bench()
  laptop.install("kernel", :critical)
  laptop.begin_installing("fw")
  laptop.report_after(0s)
  laptop.tracker.book(at, laptop.now)
  laptop
}

test "a booked countdown waits for a stuck install until its day is over" {
  booked = tuesday + 8h + 50m
  var laptop = stuck_and_booked(booked)
  laptop.ignore_prompts_until(booked - 5m)
  expect laptop.tracker.instruction() == :postpone(:booked)

  for silence in [5m, 10m - 1s] {
    laptop.report_after(silence)
    expect laptop.tracker.instruction() == :postpone(:countdown_awaits_install)
    expect laptop.pending().booked_for == booked
  }

  laptop.report_after(1s)
  expect laptop.now == tuesday + 9h and laptop.showing() == :booked_countdown
  laptop.expect_whole_countdown()
}

test "a booking lapses if an install lasts through its half hour" {
  booked = monday + 17h + 30m
  var laptop = stuck_and_booked(booked)
  laptop.ignore_prompts_until(booked + 30m)
  expect laptop.tracker.instruction() == :postpone(:countdown_awaits_install)
    and laptop.pending().booked_for == booked
  laptop.ignore_prompts_until(booked + 35m)
  expect laptop.pending().booked_for is none and laptop.tracker.latest_prompt == 0
}

test "an empty list, a low battery and a presentation each outrank an install" {
  var laptop = about_to_restart()
  laptop.report.updates = []
  laptop.begin_installing("fw")
  laptop.report_after(30s)
  expect laptop.directions().reason == :no_installed_updates
  laptop.install("kernel", :critical)
  laptop.report.battery.percent = 5
  laptop.report_after(5m)
  expect laptop.directions().reason == :low_battery
  laptop.report.presenting = true
  laptop.report_after(5m)
  expect laptop.directions().reason == :presenting and laptop.why() == :presenting
}

test "an overdue laptop that was only waiting to remind hasn't been asked yet" {
  var laptop = with_update(:critical)
  laptop.begin_installing("fw")
  laptop.report_after(48h - 1m)
  expect laptop.tracker.instruction() == :postpone(:reminder_awaits_install)
  expect holdup(laptop.tracker, laptop.now + 1m) == :not_asked_yet
}

test "an urgent restart waits for an install too, for a day at most" {
  var laptop = overdue()
  laptop.declare("kernel")
  laptop.begin_installing("fw")
  laptop.report_after(0s)
  expect laptop.time_to_restart() == 24h + whole_countdown
}

test "an install takes back a restart that the laptop hasn't made yet" {
  var laptop = about_to_restart()
  _ = laptop.time_to_restart()
  laptop.begin_installing("fw")
  laptop.run_for(tick, :displayed)
  expect laptop.tracker.instruction() == :postpone(:countdown_awaits_install)
  laptop.finish_installing()
  laptop.report_after(30s)
  laptop.expect_whole_countdown()
}

test "the hours spent waiting for an install count toward a day without seeing a prompt" {
  var laptop = out_of_deferrals()
  laptop.begin_installing("fw")
  laptop.run_for(whole_warning, :displayed)
  warning = Answer { prompt: laptop.tracker.latest_prompt, outcome: :displayed }
  for _ in 0..20 {
    laptop.report.answers = [warning]
    laptop.report_after(1h)
    expect laptop.tracker.instruction() == :postpone(:countdown_awaits_install)
  }

  laptop.finish_installing()
  laptop.report_after(1h)
  laptop.report_after(3h - 1s)
  expect laptop.showing() == :countdown
  laptop.answer(:displayed)
  laptop.report_after(1s)
  expect laptop.showing() == :final_warning and laptop.seconds_left() == 7_200
}

// Its countdown opened at 17:30 on Monday as booked, and the 17:35 report listed an install.
fn interrupted_booking() -> Bench {
  booked = monday + 17h + 30m
  var laptop = with_update(:critical)
  laptop.tracker.book(booked, laptop.now)
  laptop.ignore_prompts_until(booked)
  expect laptop.directions().prompt
    == PromptView { number: 2, level: :booked_countdown, seconds_left: 600 }

  laptop.ignore_prompts_until(booked + 5m - 30s)
  laptop.begin_installing("fw")
  laptop.ignore_prompts_until(booked + 5m)
  expect laptop.directions().action is :postpone and laptop.directions().reason == :installing
  expect laptop.directions().restart?.booked_for == booked
  laptop
}

test "a booked countdown that an install interrupts starts again within its half hour" {
  var laptop = interrupted_booking()
  laptop.ignore_prompts_until(monday + 17h + 45m)
  laptop.finish_installing()
  laptop.ignore_prompts_until(monday + 17h + 50m)
  expect laptop.directions().prompt?.number == 2 and laptop.showing() == :booked_countdown
  laptop.expect_whole_countdown()
}

test "a booked countdown that an install interrupts past its half hour gives way to a reminder" {
  var laptop = interrupted_booking()
  laptop.ignore_prompts_until(monday + 18h)
  laptop.finish_installing()
  laptop.ignore_prompts_until(monday + 18h + 5m)
  expect laptop.showing() == :reminder and laptop.pending().booked_for is none
}

test "booking and cancelling while a countdown waits for an install brings a whole final warning" {
  var laptop = with_update(:critical)
  laptop.ignore_prompts_until(wednesday + 8h - 5m)
  laptop.begin_installing("fw")
  laptop.ignore_prompts_until(thursday + 2h + 30m)
  expect laptop.directions().action is :postpone and laptop.directions().reason == :installing

  laptop.tracker.book(thursday + 12h + 30m, laptop.now)
  laptop.ignore_prompts_until(thursday + 2h + 35m)
  expect laptop.directions().action is :postpone and laptop.directions().reason == :booked
  laptop.tracker.cancel_booking()
  laptop.ignore_prompts_until(thursday + 2h + 40m)
  expect laptop.showing() == :final_warning and laptop.seconds_left() == 7_200

  for time in [4h + 40m, 8h - 5m] {
    laptop.ignore_prompts_until(thursday + time)
    expect laptop.directions().action is :postpone and laptop.directions().reason == :installing
  }

  laptop.ignore_prompts_until(thursday + 8h)
  expect laptop.showing() == :countdown
  laptop.expect_whole_countdown()
}
