// What clients are shown. These types are apart from the stored ones, so that a field that's added
// to a row isn't sent by accident.
import format
import json { Json }
import server/members { Member }
import ./emergency { Emergency }
import ./exposure { Status }
import ./overdue { Holdup }
import ./policy { Severity }
import ./preferences { Preferences }
import ./promises { deferrals_allowed, is_fair }
import ./promises/bookings { is_within_limits }
import ./prompt { Level, Prompt }
import ./report { LocalTime }
import ./restart { Refusal }
import ./state { Laptop }
import ./tracker { Reason, Tracker }

pub data UpdateView { id: Text, severity: Severity }

// The times that are offered for a booking, including both ends.
pub data Bookable { from: Moment, until: Moment }

pub data UrgencyView { update: Text, message: Text, since: Moment }

pub data RestartView {
  updates: List<UpdateView>,
  due_at: Moment,
  deferrals_left: Int,
  deferred_until: Moment?,
  booked_for: Moment?,
  bookable: Bookable?,
  emergency: UrgencyView?,
}

pub RestartView is Json { writes_null = true }

fn bookable(tracker: Tracker, now: Moment) -> Bookable? {
  // Nobody is refused a time that they were offered, just because they took a while to choose it.
  claim if result is some(times) {
    every at: Moment, chosen_at: Moment {
      if times.from <= at <= times.until and now <= chosen_at <= now + policy.time_to_choose {
        can_be_booked(at, tracker, chosen_at)
      }
    }
  }

  restart = try tracker.pending
  if tracker.instruction() is :restart { return none }
  from = tracker.earliest_booking(now + policy.time_to_choose)
  until = restart.latest_booking(now)
  if from <= until { Bookable { from, until } } else { none }
}

// `Tracker.book` claims to succeed at just these times.
spec fn can_be_booked(at: Moment, tracker: Tracker, now: Moment) -> Bool {
  is_within_limits(at, tracker, now) and tracker.instruction() is not :restart
}

spec fn is_worth_offering(at: Moment, tracker: Tracker, now: Moment) -> Bool {
  can_be_booked(at, tracker, now) and can_be_booked(at, tracker, now + policy.time_to_choose)
}

spec fn describes_restart(shown: RestartView?, tracker: Tracker, now: Moment) -> Bool {
  restart = tracker.pending else return shown is none
  view = shown else return false
  is_deferred = restart.deferred_until is some(until) and now < until

  view.due_at == restart.due
    and view.deferrals_left == deferrals_allowed(restart) - restart.deferrals_used
    and view.deferred_until == (if is_deferred { restart.deferred_until } else { none })
    and view.booked_for == restart.booked_for
    and view.emergency?.update == restart.urgency?.update
    and view.emergency?.message == restart.urgency?.message
    and view.emergency?.since == restart.urgency?.since
    and every at: Moment {
      (view.bookable is some(times) and times.from <= at <= times.until)
        == is_worth_offering(at, tracker, now)
    }
}

fn restart_view(tracker: Tracker, now: Moment) -> RestartView? {
  claim describes_restart(result, tracker, now)

  restart = try tracker.pending
  RestartView {
    updates: restart.updates.map(update => UpdateView { id: update.id, severity: update.severity }),
    due_at: restart.due,
    deferrals_left: restart.deferrals_left(),
    deferred_until: if restart.is_deferred(now) { restart.deferred_until } else { none },
    booked_for: restart.booked_for,
    bookable: bookable(tracker, now),
    emergency: restart.urgency.map(urgency => {
      UrgencyView { update: urgency.update, message: urgency.message, since: urgency.since }
    }),
  }
}

// Returns the first time that the owner prefers and could book, with the laptop's offset from UTC.
fn suggestion(tracker: Tracker, preferences: Preferences, now: Moment) -> LocalTime? {
  claim if result is some(suggested) { is_worth_offering(suggested.at, tracker, now) }

  times = try bookable(tracker, now)
  at = try preferences.first_between(times.from, times.until, tracker.last.offset)
  LocalTime { at, offset: tracker.last.offset }
}

pub type Action = nothing | postpone | show | restart

pub type ReasonView =
  | presenting
  | low_battery
  | no_installed_updates
  | installing
  | booked
  | deferred
  | reminded

// A laptop isn't told which prompt is waiting for its install.
table reason_view(reason: Reason) -> ReasonView {
  :presenting               => :presenting
  :low_battery              => :low_battery
  :no_installed_updates     => :no_installed_updates
  :countdown_awaits_install => :installing
  :reminder_awaits_install  => :installing
  :booked                   => :booked
  :deferred                 => :deferred
  :reminded                 => :reminded
}

// `seconds_left` is how much longer the prompt has to be displayed before the next step.
pub data PromptView { number: Int, level: Level, seconds_left: Int }

// The time that's left is rounded up, so it's only zero once there's none.
spec fn tells_time_left(view: PromptView, prompt: Prompt) -> Bool {
  whole = match prompt.level {
    :reminder => 0s
    :request => policy.time_to_answer
    :final_warning => policy.warning_period
    :countdown | :booked_countdown => policy.countdown_length
  }

  (view.seconds_left - 1) * 1s < whole - prompt.elapsed <= view.seconds_left * 1s
    and (view.seconds_left > 0 or prompt.level is :reminder)
}

// The reply to a report.
pub data Directions {
  action: Action,
  reason: ReasonView? = none,
  prompt: PromptView? = none,
  restart: RestartView?,
  suggested_time: LocalTime?,
  booking_refused: Refusal?,
  report_again_in_seconds: Int,
}

pub Directions is Json { writes_null = true }

pub fn for_laptop(
  tracker: Tracker,
  preferences: Preferences,
  booking_refused: Refusal?,
) -> Directions {
  claim (result.action is :restart) == (tracker.instruction() is :restart)
  claim match tracker.instruction() {
    :show(prompt) =>
      result.prompt is some(sent) and sent.number == prompt.number and sent.level == prompt.level
    else => result.prompt is none
  }

  claim if is_fair(tracker) and tracker.instruction() is :show(prompt) {
    result.prompt is some(sent) and tells_time_left(sent, prompt)
  }

  claim describes_restart(result.restart, tracker, tracker.last.at)
  claim if result.suggested_time is some(time) {
    is_worth_offering(time.at, tracker, tracker.last.at)
  }

  claim result.booking_refused == booking_refused

  instruction = tracker.instruction()
  is_counting = instruction is :show(open) and open.level.is_countdown()
  interval = if is_counting { policy.countdown_report_interval } else { policy.report_interval }
  plain = Directions {
    action: :nothing,
    restart: restart_view(tracker, tracker.last.at),
    suggested_time: suggestion(tracker, preferences, tracker.last.at),
    booking_refused,
    report_again_in_seconds: interval.seconds(),
  }

  match instruction {
    :nothing => plain
    :postpone(reason) => Directions { ..plain, action: :postpone, reason: reason_view(reason) }
    :show(prompt) => {
      seconds_left = (prompt.level.lasts - prompt.elapsed).round_up(1s).seconds()
      shown = PromptView { number: prompt.number, level: prompt.level, seconds_left }
      Directions { ..plain, action: :show, prompt: shown }
    }
    :restart => Directions { ..plain, action: :restart }
  }
}

pub data OwnLaptop {
  id: Text,
  name: Text,
  last_seen_at: Moment? = none,
  restart: RestartView? = none,
  suggested_time: LocalTime? = none,
}

pub OwnLaptop is Json { writes_null = true }

pub fn for_owner(id: Str, laptop: Laptop, preferences: Preferences, now: Moment) -> OwnLaptop {
  claim if laptop.tracker is some(tracker) {
    describes_restart(result.restart, tracker, now)
      and if result.suggested_time is some(time) { is_worth_offering(time.at, tracker, now) }
  }

  tracker = laptop.tracker else return OwnLaptop { id, name: laptop.name }
  OwnLaptop {
    id,
    name: laptop.name,
    last_seen_at: tracker.last.at,
    restart: restart_view(tracker, now),
    suggested_time: suggestion(tracker, preferences, now),
  }
}

// `owner` is an employee's id.
pub data FleetLaptop {
  id: Text,
  name: Text,
  owner: Text,
  owner_name: Text,
  last_seen_at: Moment? = none,
  restart: RestartView? = none,
  overdue_because: Holdup? = none,
}

pub FleetLaptop is Json { writes_null = true }

pub fn for_admin(id: Str, owner: Member, laptop: Laptop, now: Moment) -> FleetLaptop {
  claim if laptop.tracker is some(tracker) { describes_restart(result.restart, tracker, now) }

  unheard = FleetLaptop { id, name: laptop.name, owner: owner.id, owner_name: owner.name }
  tracker = laptop.tracker else return unheard
  FleetLaptop {
    ..unheard,
    last_seen_at: tracker.last.at,
    restart: restart_view(tracker, now),
    overdue_because: overdue.holdup(tracker, now),
  }
}

pub data ExposedLaptop { laptop: format.Flat<FleetLaptop>, status: Status }
pub ExposedLaptop is Json

pub data EmergencyView { id: Text, update: Text, message: Text, declared_at: Moment }
pub EmergencyView is Json

pub fn emergency_view(id: Str, open: Emergency) -> EmergencyView {
  EmergencyView { id, update: open.update, message: open.message, declared_at: open.declared_at }
}
