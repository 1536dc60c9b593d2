import ./bench/bench { Bench, about_to_restart, out_of_deferrals, overdue, tick, with_update }
import ./calendar { start }
import ./preferences { usual }

// Expects these times to be offered, and tries to book on each side of both ends.
fn Bench.expect_bookable(self, from: Moment, until: Moment) {
  expect @directions().restart?.bookable == Bookable { from, until }

  var tracker = copy @tracker
  expect tracker.book(from - 1ms, @now + 15m) fails :too_soon
  expect tracker.book(until + 1ms, @now) fails :too_late
  for chosen_at in [@now, @now + 15m] {
    tracker.book(from, chosen_at)
    tracker.book(until, chosen_at)
  }
}

test "bookable runs from the end of the warning period to a day after the deadline" {
  var laptop = with_update(:critical)
  laptop.expect_bookable(start + 2h, start + 72h)
  laptop.report_after(5h)
  laptop.expect_bookable(start + 5h + 15m, start + 72h)
}

test "once overdue, bookable ends a day after the first booking, until a long absence" {
  var laptop = overdue()
  laptop.report_after(5h)
  first = laptop.now
  laptop.expect_bookable(first + 15m, first + 24h)

  laptop.book_in(20h)
  laptop.report_after(12h)
  laptop.book_in(1h)
  laptop.report_after(12h - 15m)
  laptop.expect_bookable(first + 24h, first + 24h)

  // The last quarter of an hour isn't offered, though it can be booked.
  laptop.report_after(1ms)
  expect laptop.directions().restart?.bookable is none
  laptop.report_after(15m - 1ms)
  expect laptop.book_in(-1ms) fails :too_soon
  laptop.book_in(0s)

  laptop.report_after(1ms)
  expect laptop.directions().restart?.bookable is none
  expect laptop.book_in(0s) fails :too_late

  laptop.report_after(24h)
  laptop.expect_bookable(laptop.now + 2h, laptop.now + 24h)
}

test "no time is offered or suggested once the laptop has been told to restart" {
  var laptop = about_to_restart()
  expect laptop.directions().restart?.bookable is not none
  expect laptop.directions().suggested_time is not none

  laptop.run_for(tick, :displayed)
  expect laptop.book_in(1h) fails :restarting
  expect laptop.directions().restart?.bookable is none
  expect laptop.directions().suggested_time is none
}

test "seconds_left runs down while a request is displayed, and is rounded up" {
  var laptop = overdue()
  laptop.run_for(tick + 20m, :displayed)
  expect laptop.seconds_left() == 2_400
  laptop.run_for(1h, :not_displayed)
  expect laptop.seconds_left() == 2_400

  laptop.run_for(40m, :displayed)
  laptop.answer(:displayed)
  laptop.report_after(30s - 1ms)
  expect laptop.seconds_left() == 1 and laptop.pending().deferrals_used == 0
  laptop.answer(:displayed)
  laptop.report_after(1ms)
  expect laptop.seconds_left() is none and laptop.pending().deferrals_used == 1
}

test "sleep keeps a final warning's seconds_left, and gives a countdown all of its own back" {
  var laptop = out_of_deferrals()
  laptop.run_for(tick + 30m, :displayed)
  laptop.report_after(8h)
  expect laptop.seconds_left() == 5_400

  laptop = about_to_restart()
  expect laptop.seconds_left() == 30
  laptop.report_after(91s)
  expect laptop.seconds_left() == 600
}

test "a booked countdown restarts just when its seconds_left said that it would" {
  var laptop = overdue()
  laptop.book_in(1h)
  laptop.report_after(1h)
  laptop.run_for(tick + 4m, :not_displayed)
  expect laptop.seconds_left() == 360 and laptop.time_to_restart() == 6m
}

test "nothing in the next two hours is offered or booked once a laptop has been silent for a day" {
  var laptop = with_update(:critical)
  nine = start + 24h
  expect bookable(laptop.tracker, nine - 16m)?.from == nine - 1m
  expect bookable(laptop.tracker, nine - 15m)?.from == nine + 2h
  expect bookable(laptop.tracker, nine + 1h)?.from == nine + 3h + 15m
  expect suggestion(laptop.tracker, usual(), nine + 75m)?.at == nine + 3h + 30m
  expect suggestion(laptop.tracker, usual(), nine + 76m)?.at == nine + 8h + 30m

  laptop.tracker.book(nine, nine - 1s)
  expect laptop.tracker.book(nine + 2h - 1s, nine) fails :too_soon
  expect laptop.tracker.book(nine + 3h - 1s, nine + 1h) fails :too_soon
  laptop.tracker.book(nine + 3h, nine + 1h)
  laptop.report_after(25h)
  expect laptop.pending().booked_for == nine + 3h
}

test "a laptop is told why it should postpone, with one reason for both waits for an install" {
  reason = each(Reason.all)
  is_install = reason is :countdown_awaits_install | :reminder_awaits_install
  expect reason_view(reason).name == if is_install { "installing" } else { reason.name }
}
