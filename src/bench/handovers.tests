// What a handover does to one laptop's restart.
import ../report { Outcome }
import ../restart { Refusal }
import ./bench { Bench, about_to_restart, out_of_deferrals, overdue }

fn Bench.hand(edit self, from: Str, to: Str) { @tracker.hand_over(from, to, @now) }

fn Bench.hurry(edit self) {
  @declare("kernel")
  @report_after(0s)
}

fn urgent() -> Bench {
  var laptop = overdue()
  laptop.hurry()
  laptop
}

test "a laptop doesn't restart at a time that its old owner booked" {
  var laptop = overdue()
  laptop.book_in(1h)
  laptop.run_for(each(0s, 1h + 5m), :not_displayed)
  laptop.hand("ann", "bob")
  expect laptop.pending().booked_for is none and laptop.showing() is none

  laptop.run_for(2h, :not_displayed)
  expect laptop.showing() == :request
}

test "however far the old owner had got, the new one has every deferral, warning and countdown" {
  var laptop = about_to_restart()
  was = copy laptop.pending()
  if each(false, true) { _ = laptop.time_to_restart() }
  laptop.hand("ann", "bob")
  laptop.report_after(0s)
  expect laptop.pending().due == was.due and laptop.pending().updates == was.updates

  var fresh = overdue()
  expect laptop.showing() == :request and laptop.pending().deferrals_left() == 3
  expect laptop.time_to_restart() == fresh.time_to_restart()
}

test "an urgent restart stays so, and its new owner has one deferral" {
  var laptop = out_of_deferrals()
  laptop.hurry()
  laptop.run_for(1h, :displayed)
  since = laptop.pending().urgency?.since
  laptop.hand("ann", "bob")
  laptop.report_after(0s)

  var fresh = urgent()
  expect laptop.pending().urgency?.since == since and laptop.pending().deferrals_left() == 1
  expect laptop.time_to_restart() == fresh.time_to_restart()
}

test "the old owner's time at a request and their late answers don't count for the new one" {
  outcome = each(Outcome.displayed, :deferred, :booked)
  var laptop = overdue()
  laptop.run_for(1h, :displayed)
  laptop.answer(outcome, if outcome is :booked { laptop.now + 3h } else { none })
  laptop.hand("ann", "bob")

  refusal = laptop.tracker.take_report(laptop.report, [], laptop.now + 30s)
  expect refusal == if outcome is :booked { some(Refusal.outdated) } else { none }
  expect laptop.pending().deferrals_left() == 3 and laptop.pending().booked_for is none
  expect laptop.showing() == :request and laptop.seconds_left() == 3_600
}

test "the new owner is reminded at once" {
  var laptop = Bench()
  laptop.install("kernel", :routine)
  laptop.run_for(1h, :displayed)
  expect laptop.showing() is none
  laptop.hand("ann", "bob")
  laptop.report_after(5m)
  expect laptop.showing() == :reminder
}

test "the new owner can book after the old one's 24 hours, but not after an urgent restart's 10" {
  is_urgent = each(false, true)
  var laptop = if is_urgent { urgent() } else { overdue() }
  laptop.book_in(1h)
  for _ in 0..2 { laptop.report_after(13h) }
  expect laptop.book_in(1h) fails :too_late

  laptop.hand("ann", "bob")
  if is_urgent { expect laptop.book_in(1h) fails :too_late } else { laptop.book_in(24h) }
}

test "someone who gets their laptop back has the deferrals that they left" {
  (is_urgent, whole) = each((false, 3), (true, 1))
  var laptop = if is_urgent { urgent() } else { overdue() }
  laptop.tracker.defer(laptop.now)
  until = laptop.now + 4h
  laptop.hand("ann", "bob")
  laptop.report_after(1h)
  expect laptop.showing() == :request and laptop.pending().deferrals_left() == whole

  laptop.hand("bob", "cy")
  laptop.tracker.defer(laptop.now)
  laptop.hand("cy", "ann")
  expect laptop.pending().deferrals_left() == whole - 1 and laptop.pending().deferred_until == until

  laptop.report_after(5h)
  for (from, to, used) in [("ann", "bob", 0), ("bob", "cy", 1), ("cy", "ann", 1)] {
    laptop.hand(from, to)
    expect laptop.pending().deferrals_left() == whole - used
  }
}

test "a restart that became urgent while it was someone else's leaves at most one deferral" {
  (away, left) = each((1h, 0), (4h, 1))
  var laptop = overdue()
  laptop.tracker.defer(laptop.now)
  laptop.hand("ann", "bob")
  laptop.hurry()
  laptop.report_after(away)
  laptop.hand("bob", "ann")
  expect laptop.pending().deferrals_left() == left
}

test "deferrals are only remembered until the restart" {
  var laptop = out_of_deferrals()
  laptop.hand("ann", "bob")
  laptop.report.boot = "second"
  laptop.install("browser", :critical)
  laptop.report_after(5m)
  laptop.hand("bob", "ann")
  expect laptop.pending().deferrals_left() == 3
}
