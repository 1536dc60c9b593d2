import ./bench/bench { Bench, overdue, tick }

test "the reason follows a laptop from its deadline to its restart" {
  var laptop = Bench(), reasons = List<Holdup>()
  laptop.install("kernel", :critical)
  laptop.run_for(48h, :displayed)
  expect laptop.why() is none
  expect holdup(laptop.tracker, laptop.now + 30s) == :not_asked_yet

  while laptop.tracker.instruction() is not :restart {
    laptop.run_for(tick, :displayed)
    reasons.push_unique(laptop.why() else panic("it's overdue"))
  }

  expect reasons == [
    :prompt_not_displayed,
    :awaiting_answer,
    :deferred,
    :in_warning_period,
    :counting_down,
    :told_to_restart,
  ]
}

test "a booking, an empty list, a low battery, a presentation and silence each outrank the last" {
  var laptop = overdue()
  laptop.book_in(5h)
  expect laptop.why() == :booked
  laptop.report.updates = []
  laptop.report_after(5m)
  expect laptop.why() == :no_installed_updates
  laptop.report.battery.percent = 5
  laptop.report_after(5m)
  expect laptop.why() == :low_battery
  laptop.report.presenting = true
  laptop.report_after(5m)
  expect holdup(laptop.tracker, laptop.now + 10m) == :presenting
  expect holdup(laptop.tracker, laptop.now + 10m + 1s) == :offline
}

test "between reports, the reason follows what the owner has done since" {
  var laptop = overdue()
  laptop.book_in(0s)
  expect laptop.why() == :booked
  laptop.tracker.cancel_booking()
  expect laptop.why() == :not_asked_yet
}
