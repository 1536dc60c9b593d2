// What a long absence does to a warning, a deferral, a booking and the 24 hours for booking.
import ../calendar { day, friday, monday, next_thursday, next_tuesday, sunday, wednesday }
import ../views { Bookable }
import ./bench {
  Bench, about_to_restart, out_of_deferrals, overdue, tick, whole_countdown, whole_warning,
  with_update,
}

test "after a long absence the warning starts again, whatever the laptop says it displayed" {
  var laptop = about_to_restart()
  laptop.answer(:displayed)
  laptop.report_after(each(day, 400 * day, -1h))
  expect laptop.showing() == :final_warning
  expect laptop.time_to_restart() == whole_warning + whole_countdown
}

test "a night's sleep only pauses the warning" {
  var laptop = out_of_deferrals()
  laptop.run_for(tick + 1h, :displayed)
  laptop.answer(:displayed)
  laptop.report_after(day - 1s)
  expect laptop.time_to_restart() == 1h + whole_countdown
}

test "a laptop that became overdue while it was away still has its deferrals" {
  var laptop = with_update(:critical)
  laptop.report_after(90 * day)
  expect laptop.showing() == :request and laptop.pending().deferrals_left() == 3
}

test "a deferral that was spent while the laptop was away still holds when it's back" {
  var laptop = overdue()
  laptop.tracker.defer(laptop.now + 9 * day)
  laptop.report_after(9 * day + 1h)
  expect laptop.tracker.instruction() == :postpone(:deferred)
  expect laptop.pending().deferred_until == laptop.now + 3h
}

test "no booking cuts into the warning period after a long absence" {
  var laptop = with_update(:routine)
  laptop.book_in(5 * day)
  early = each(0s, 2h - 1s, 2h)
  laptop.report_after(5 * day - early)
  expect (laptop.pending().booked_for is not none) == (early == 2h)
  expect laptop.book_in(2h - 1s) fails :too_soon
}

test "someone who's back from a long absence can book, however overdue they are" {
  var laptop = overdue()
  laptop.book_in(1h)
  laptop.report_after(30 * day)
  laptop.book_in(day)
}

// The laptop is opened at 09:00 on this day.
fn Bench.open_on(edit self, date: Moment) { @report_after(date + 9h - @now) }

// The owner books 08:00 the next day, when the laptop is off, and works until 17:00.
fn Bench.book_and_work(edit self, date: Moment) {
  @tracker.book(date + day + 8h, @now)
  @ignore_prompts_until(date + 17h)
}

fn Bench.book_on_each_of(edit self, dates: [Moment]) {
  for date in dates {
    @open_on(date)
    @book_and_work(date)
  }
}

test "someone who uses their laptop every other day runs out of time to book" {
  var laptop = with_update(:critical)
  laptop.book_on_each_of([wednesday, friday])

  laptop.open_on(sunday)
  expect laptop.showing() == :request and laptop.pending().deferrals_left() == 3
  expect laptop.directions().restart?.bookable is none
  expect laptop.directions().suggested_time is none
  expect laptop.book_in(23h) fails :too_late
  laptop.ignore_prompts_until(sunday + 17h)

  laptop.open_on(next_tuesday)
  expect laptop.book_in(23h) fails :too_late
  laptop.ignore_prompts_until(next_tuesday + 16h + 10m - 30s)
  expect laptop.showing() == :countdown
  laptop.ignore_prompts_until(next_tuesday + 16h + 10m)
  expect laptop.tracker.instruction() is :restart
}

test "a handover renews the hours, and lets one more absence renew them" {
  var laptop = with_update(:critical)
  laptop.book_on_each_of([wednesday, friday])
  laptop.open_on(sunday)
  laptop.tracker.hand_over("ann", "bob", sunday + 9h + 1m)
  laptop.report_after(5m)
  laptop.book_and_work(sunday)
  laptop.book_on_each_of([next_tuesday])

  laptop.open_on(next_thursday)
  expect laptop.book_in(23h) fails :too_late
}

test "absences that end before the deadline don't use up the one renewal" {
  var laptop = with_update(:important)
  laptop.book_on_each_of([monday, wednesday, friday, sunday, next_tuesday])
  laptop.open_on(next_thursday)
  expect laptop.book_in(23h) fails :too_late
}

test "a later absence leaves the limit where it is, and keeps a booking that's within it" {
  var laptop = with_update(:critical)
  laptop.book_on_each_of([wednesday])
  laptop.open_on(friday)
  opened = laptop.now
  laptop.tracker.book(opened + 30h, opened + 20h)
  laptop.report_after(25h)
  expect laptop.pending().booked_for == opened + 30h
  expect laptop.directions().restart?.bookable
    == Bookable { from: opened + 27h, until: opened + 44h }
}

test "a report that makes a restart urgent ends an absence from before the deadline" {
  var laptop = with_update(:routine)
  laptop.book_in(5h)
  laptop.declare("kernel")
  laptop.open_on(wednesday)
  expect not laptop.pending().has_used_renewal
  laptop.book_in(10h)
  laptop.open_on(friday)
  expect laptop.book_in(2h) fails :too_late
}

test "the next restart has a renewal of its own" {
  var laptop = with_update(:critical)
  laptop.book_on_each_of([wednesday, friday])
  laptop.report.boot = "second"
  laptop.install("browser", :critical)
  laptop.open_on(sunday)
  laptop.book_on_each_of([next_tuesday, next_thursday])
}

// Sums of these fall on both sides of a day, and on the deadline itself.
table Pause | time: Duration {
  short     | 3h
  half      | 12h
  away      | 24h
  weekend   | 63h
}

// In a `turn`, time passes, and then the laptop may report, and the owner may book that far off.
type Step = turn(Pause, reports: Bool, books: Pause?) | cancel | hand_over

// Once the restart is due, the owner's bookings have to fit into two spans of 24 hours. `ends` has
// the end of each span that they've needed so far.
fn fit_booking(edit ends: List<Moment>, made_at: Moment, at: Moment) {
  if ends.all(end => at > end) { ends.push(made_at + day) }
  expect ends.size <= 2
}

test "once a restart is due, absences give its owner just one more day to book" (
  steps: List<Step>,
) {
  due = wednesday + 9h
  var laptop = with_update(:critical), ends = List<Moment>()
  var first_booked_at: Moment? = none, renewals = 0
  for step in steps {
    match step {
      :turn(pause, reports, books) => {
        laptop.now += pause.time
        is_back = reports and laptop.now - laptop.tracker.last.at >= day
        if reports { laptop.report_after(0s) }
        if is_back and first_booked_at is not none {
          if laptop.now >= due { renewals += 1 }
          if renewals <= 1 { first_booked_at = none }
        }

        at = laptop.now + (books else continue).time
        is_in_time = at <= max(due, first_booked_at else laptop.now) + day
        if not is_in_time {
          expect laptop.tracker.book(at, laptop.now) fails :too_late
          continue
        }

        laptop.tracker.book(at, laptop.now)
        first_booked_at = first_booked_at else laptop.now
        if laptop.now >= due { fit_booking(edit ends, laptop.now, at) }
      }
      :cancel => if laptop.pending().booked_for is not none { laptop.tracker.cancel_booking() }
      :hand_over => {
        laptop.tracker.hand_over("one", "another", laptop.now)
        first_booked_at = none
        renewals = 0
        ends = []
      }
    }
  }
}
