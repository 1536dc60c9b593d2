// When a long absence renews the 24 hours for booking.
import ./bench { Bench, start, with_update }

const day = 24h

// Each of these is at 09:00.
const wednesday = start + 2 * day
const friday = start + 4 * day
const sunday = start + 6 * day
const next_tuesday = start + 8 * day
const next_thursday = start + 10 * day

fn Bench.open_at(edit self, at: Moment) { @report_after(at - @now) }

// The owner books 08:00 the next day, when the laptop is off, and works until 17:00.
fn Bench.book_and_work(edit self, morning: Moment) {
  @tracker.book(morning + 23h, @now)
  @ignore_prompts_until(morning + 8h)
}

fn Bench.book_on_each_of(edit self, mornings: [Moment]) {
  for morning in mornings {
    @open_at(morning)
    @book_and_work(morning)
  }
}

test "someone who uses their laptop every other day runs out of time to book" {
  var laptop = with_update(:critical)
  laptop.book_on_each_of([wednesday, friday])

  laptop.open_at(sunday)
  expect laptop.showing() == :request and laptop.pending().deferrals_left() == 3
  expect laptop.directions().restart?.bookable is none
  expect laptop.directions().suggested_time is none
  expect laptop.book_in(23h) fails :too_late
  laptop.ignore_prompts_until(sunday + 8h)

  laptop.open_at(next_tuesday)
  expect laptop.book_in(23h) fails :too_late
  laptop.ignore_prompts_until(next_tuesday + 7h + 10m - 30s)
  expect laptop.showing() == :countdown
  laptop.ignore_prompts_until(next_tuesday + 7h + 10m)
  expect laptop.tracker.instruction() is :restart
}

test "a handover renews the hours, and lets one more absence renew them" {
  var laptop = with_update(:critical)
  laptop.book_on_each_of([wednesday, friday])
  laptop.open_at(sunday)
  laptop.tracker.hand_over("ann", "bob", sunday + 1m)
  laptop.report_after(5m)
  laptop.book_and_work(sunday)
  laptop.book_on_each_of([next_tuesday])

  laptop.open_at(next_thursday)
  expect laptop.book_in(23h) fails :too_late
}

test "absences that end before the deadline don't use up the one renewal" {
  var laptop = with_update(:important)
  laptop.book_on_each_of([start, wednesday, friday, sunday, next_tuesday])
  laptop.open_at(next_thursday)
  expect laptop.book_in(23h) fails :too_late
}
