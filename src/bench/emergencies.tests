// What an emergency does to one laptop's restart.
import ../calendar { day, friday, start, tuesday, wednesday }
import ../report { Answer, Label, Update }
import ../views { Bookable, PromptView, RestartView, UrgencyView }
import ./bench { Bench, about_to_restart, out_of_deferrals, overdue, with_update }

const urgent_at = tuesday + 9h
const critical_due = wednesday + 9h  // a critical update's own deadline
const back_at = friday + 9h

fn Bench.shown(self) -> RestartView { @directions().restart else panic("no restart is pending") }

// Carries on until this time, whose report is the first since an emergency was declared for
// "kernel".
fn Bench.hurry_at(edit self, at: Moment) {
  @ignore_prompts_until(at - 5m)
  @declare("kernel")
  @ignore_prompts_until(at)
}

fn Bench.expect_restart_on_tuesday(edit self) {
  expect @showing() == :request and @seconds_left() == 3_600
  expect @shown().due_at == urgent_at and @shown().deferrals_left == 1
  @ignore_prompts_until(urgent_at + 1h)
  expect @shown().deferred_until == urgent_at + 5h and @shown().deferrals_left == 0
  @ignore_prompts_until(urgent_at + 5h)
  expect @showing() == :final_warning and @seconds_left() == 7_200
  @ignore_prompts_until(urgent_at + 7h)
  expect @showing() == :countdown and @seconds_left() == 600
  @ignore_prompts_until(urgent_at + 7h + 10m - 30s)
  expect @showing() == :countdown
  @ignore_prompts_until(urgent_at + 7h + 10m)
  expect @tracker.instruction() is :restart
  expect @shown().emergency
    == UrgencyView { update: "kernel", message: "Restart for kernel.", since: urgent_at }
}

test "an urgent restart that's ignored comes within the working day, and the next starts afresh" {
  var laptop = with_update(:routine)
  laptop.hurry_at(urgent_at)
  expect laptop.shown().bookable == Bookable { from: urgent_at + 15m, until: urgent_at + 10h }
  expect laptop.directions().suggested_time?.at == urgent_at + 3h + 30m
  laptop.expect_restart_on_tuesday()

  laptop.report.boot = "second"
  laptop.install("browser", :routine)
  laptop.report_after(1m)
  expect laptop.shown().due_at == laptop.now + 14 * day
  expect laptop.shown().deferrals_left == 3 and laptop.shown().emergency is none
}

test "a restart keeps its oldest emergency, even once that's closed and its update is unlisted" {
  var laptop = Bench()
  for update in ["browser", "kernel"] { laptop.install(update, :routine) }
  laptop.ignore_prompts_until(urgent_at - 5m)
  for update in ["unlisted", "kernel", "browser"] { laptop.declare(update) }
  laptop.report_after(5m)

  laptop.emergencies.retain(open => open.update != "kernel")
  laptop.report.updates.retain(update => update.id != "kernel")
  laptop.expect_restart_on_tuesday()
}

test "a deferral that's running keeps its whole length, and is the last" {
  var laptop = with_update(:critical)
  laptop.ignore_prompts_until(critical_due)
  laptop.tracker.defer(critical_due)
  laptop.hurry_at(critical_due + 30m)
  expect laptop.tracker.instruction() == :postpone(:deferred)
  expect laptop.shown().deferred_until == critical_due + 4h
  expect laptop.shown().deferrals_left == 0 and laptop.shown().due_at == critical_due

  laptop.ignore_prompts_until(critical_due + 4h)
  expect laptop.showing() == :final_warning and laptop.seconds_left() == 7_200
  expect laptop.tracker.defer(laptop.now) fails :no_deferrals_left
}

test "a deferral that has just ended leaves one more" {
  var laptop = overdue()
  laptop.tracker.defer(laptop.now)
  laptop.declare("kernel")
  laptop.report_after(4h)
  expect laptop.showing() == :request and laptop.shown().deferrals_left == 1
}

// Its request has been displayed for 25 minutes, and its next report will make it urgent.
fn asked_on_wednesday() -> Bench {
  var laptop = with_update(:critical)
  laptop.ignore_prompts_until(critical_due + 25m)
  laptop.declare("kernel")
  laptop
}

test "an open request carries on" {
  var laptop = asked_on_wednesday()
  number = laptop.tracker.latest_prompt
  laptop.ignore_prompts_until(critical_due + 30m)
  expect laptop.directions().prompt == PromptView { number, level: :request, seconds_left: 1_800 }
  expect laptop.shown().deferrals_left == 1
}

test "deferring in the report that makes a restart urgent spends its last deferral" {
  var laptop = asked_on_wednesday()
  laptop.answer(:deferred)
  laptop.report_after(5m)
  expect laptop.shown().deferred_until == critical_due + 4h + 30m
  expect laptop.shown().deferrals_left == 0
}

test "an open final warning or countdown carries on, and no deferral is given back" {
  var calm = if each(true, false) { out_of_deferrals() } else { about_to_restart() }
  var hurried = copy calm
  hurried.declare("kernel")
  expect hurried.time_to_restart() == calm.time_to_restart()
  expect hurried.shown().emergency is not none and hurried.shown().deferrals_left == 0
}

test "a restart becomes urgent during a presentation, and unseen prompts still cost nothing" {
  var laptop = with_update(:routine)
  laptop.report.presenting = true
  laptop.hurry_at(urgent_at)
  expect laptop.tracker.instruction() == :postpone(:presenting)
  expect laptop.shown().due_at == urgent_at and laptop.shown().deferrals_left == 1

  laptop.report.presenting = false
  laptop.run_for(7 * day, :not_displayed)
  expect laptop.showing() == :request and laptop.seconds_left() == 3_600
  expect laptop.shown().deferrals_left == 1
}

test "a silent laptop's restart is due when it comes back" {
  var laptop = with_update(:routine)
  laptop.declare("kernel")
  laptop.report_after(back_at - start)
  expect laptop.showing() == :request and laptop.shown().due_at == back_at
  expect laptop.shown().bookable == Bookable { from: back_at + 2h, until: back_at + 10h }
}

test "only the exact update, installed in this boot, makes a restart urgent" {
  var laptop = Bench()
  laptop.declare("kernel")
  laptop.install("Kernel", :routine)
  installed_in_boot: Label? = if each(true, false) { "earlier" } else { none }
  laptop.report.updates += [Update { id: "kernel", severity: :routine, installed_in_boot }]
  laptop.report_after(0s)
  expect laptop.shown().emergency is none and laptop.shown().due_at == start + 14 * day

  laptop.report.updates[1].installed_in_boot = laptop.report.boot
  laptop.report_after(5m)
  expect laptop.shown().emergency?.since == laptop.now
}

test "an urgent restart stays so while no update is listed, until a day of that ends it" {
  var laptop = with_update(:routine)
  laptop.hurry_at(urgent_at)
  laptop.emergencies = []
  laptop.report.updates = []
  laptop.report_after(5m)
  laptop.report_after(day - 1s)
  expect laptop.shown().emergency?.since == urgent_at and laptop.shown().deferrals_left == 1

  laptop.report_after(1s)
  laptop.install("kernel", :routine)
  laptop.report_after(5m)
  expect laptop.shown().emergency is none and laptop.shown().deferrals_left == 3
}

test "a restart that became urgent while the clock was a year fast stays overdue" {
  var laptop = with_update(:routine)
  laptop.declare("kernel")
  laptop.report_after(365 * day)
  laptop.report_after(5m - 365 * day)
  expect laptop.showing() == :request and laptop.shown().due_at == start + 5m
}

test "a booking that's ten hours off stands, and counts as made when the restart became urgent" {
  var laptop = with_update(:routine)
  laptop.tracker.book(urgent_at + 10h, start)
  laptop.hurry_at(urgent_at)
  laptop.ignore_prompts_until(urgent_at + 3h)
  expect laptop.shown().booked_for == urgent_at + 10h
  expect laptop.shown().bookable?.until == urgent_at + 10h
}

test "a later booking is dropped, and the next one's ten hours aren't renewed by a long absence" {
  var laptop = with_update(:routine)
  laptop.tracker.book(urgent_at + 10h + 1s, start)
  laptop.hurry_at(urgent_at)
  expect laptop.showing() == :request and laptop.shown().booked_for is none

  laptop.ignore_prompts_until(urgent_at + 30m)
  expect laptop.book_in(10h + 1s) fails :too_late
  laptop.book_in(10h)

  laptop.report_after(2 * day - 30m)
  expect laptop.showing() == :request and laptop.shown().deferrals_left == 1
  expect laptop.shown().booked_for is none and laptop.shown().bookable is none
  expect laptop.directions().suggested_time is none
}

test "moving or cancelling an urgent restart's booking doesn't renew its ten hours" {
  var laptop = with_update(:routine)
  laptop.hurry_at(urgent_at)
  laptop.book_in(5h)
  laptop.now += 1h
  laptop.book_in(5h)
  laptop.tracker.cancel_booking()
  laptop.report_after(1h)
  expect laptop.book_in(8h + 1s) fails :too_late
  laptop.book_in(8h)
}

test "the ten hours apply to an answer in the report that makes the restart urgent" {
  var laptop = asked_on_wednesday()
  laptop.answer(:booked, at: critical_due + 10h + 30m + 1s)
  expect laptop.tracker.take_report(laptop.report, laptop.emergencies, critical_due + 30m)
    == :too_late
}

test "a laptop that sends a booking again is told if an emergency has dropped it" {
  var laptop = with_update(:routine)
  laptop.report.answers = [Answer { prompt: 1, outcome: :booked, at: back_at }]
  expect laptop.tracker.take_report(laptop.report, [], start) is none
  laptop.declare("kernel")
  expect laptop.tracker.take_report(laptop.report, laptop.emergencies, start + 5m) == :outdated
}

test "a booking that a return drops doesn't count as an urgent restart's first" {
  var laptop = with_update(:routine)
  laptop.tracker.book(back_at + 1h, start)
  laptop.declare("kernel")
  laptop.report_after(back_at - start)
  laptop.report_after(1h)
  expect laptop.shown().booked_for is none and laptop.shown().bookable?.until == back_at + 11h
}

test "an emergency never allows a later time than there would have been" {
  var laptop = overdue()
  laptop.book_in(23h)
  laptop.declare("kernel")
  laptop.report_after(20h)
  expect laptop.shown().bookable?.until == laptop.now + 4h
}

test "a booked countdown carries on" {
  var laptop = with_update(:routine)
  laptop.tracker.book(urgent_at, start)
  laptop.ignore_prompts_until(urgent_at + 4m)
  laptop.declare("kernel")
  expect laptop.time_to_restart() == 6m
}

test "ten hours that began while the clock was a year fast count from the next report" {
  var laptop = with_update(:routine)
  laptop.hurry_at(urgent_at)
  laptop.tracker.book(urgent_at + 365 * day + 2h, urgent_at + 365 * day)
  laptop.report_after(5m)
  laptop.report_after(1h)
  expect laptop.shown().booked_for is none
    and laptop.shown().bookable?.until == urgent_at + 10h + 5m
}
