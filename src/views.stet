// What clients are shown. These types are apart from the stored ones, so that a field that's added
// to a row isn't sent by accident.
import json { Json }
import ./overdue { Holdup }
import ./policy { Severity }
import ./preferences { Preferences }
import ./prompt { Level }
import ./report { LocalTime }
import ./restart { Refusal, earliest_booking }
import ./state { Laptop }
import ./tracker { Reason, Tracker }

pub data UpdateView { id: Text, severity: Severity }

// The times that can be booked, including both ends.
pub data Bookable { from: Moment, until: Moment }

pub data RestartView {
  updates: List<UpdateView>,
  due_at: Moment,
  deferrals_left: Int,
  deferred_until: Moment?,
  booked_for: Moment?,
  bookable: Bookable?,
}

pub RestartView is Json { writes_null = true }

fn restart_view(tracker: Tracker, now: Moment) -> RestartView? {
  restart = try tracker.pending
  (from, until) = (earliest_booking(tracker.returned_at, now), restart.latest_booking(now))
  RestartView {
    updates: restart.updates.map(update => UpdateView { id: update.id, severity: update.severity }),
    due_at: restart.due,
    deferrals_left: restart.deferrals_left(),
    deferred_until: if restart.is_deferred(now) { restart.deferred_until } else { none },
    booked_for: restart.booked_for,
    bookable: if from <= until { Bookable { from, until } } else { none },
  }
}

// Returns the first time that the owner prefers and could book, with the laptop's offset from UTC.
fn suggestion(tracker: Tracker, preferences: Preferences, now: Moment) -> LocalTime? {
  restart = try tracker.pending
  from = earliest_booking(tracker.returned_at, now + policy.suggestion_lead)
  at = try preferences.first_between(from, restart.latest_booking(now), tracker.last.offset)
  LocalTime { at, offset: tracker.last.offset }
}

pub type Action = nothing | postpone | show | restart

// `seconds_left` is how much longer the prompt has to be displayed before the next step.
pub data PromptView { number: Int, level: Level, seconds_left: Int }

// The reply to a report.
pub data Directions {
  action: Action,
  reason: Reason? = none,
  prompt: PromptView? = none,
  restart: RestartView?,
  suggested_time: LocalTime?,
  booking_refused: Refusal?,
  report_again_in_seconds: Int,
}

pub Directions is Json { writes_null = true }

pub fn for_laptop(
  tracker: Tracker,
  preferences: Preferences,
  booking_refused: Refusal?,
) -> Directions {
  claim (result.action is :restart) == (tracker.instruction() is :restart)
  claim match tracker.instruction() {
    :show(prompt) =>
      result.prompt is some(sent) and sent.number == prompt.number and sent.level == prompt.level
    else => result.prompt is none
  }

  instruction = tracker.instruction()
  is_counting = instruction is :show(open) and open.level.is_countdown()
  interval = if is_counting { policy.countdown_report_interval } else { policy.report_interval }
  plain = Directions {
    action: :nothing,
    restart: restart_view(tracker, tracker.last.at),
    suggested_time: suggestion(tracker, preferences, tracker.last.at),
    booking_refused,
    report_again_in_seconds: interval.seconds(),
  }

  match instruction {
    :nothing => plain
    :postpone(reason) => Directions { ..plain, action: :postpone, reason }
    :show(prompt) => {
      seconds_left = (prompt.level.lasts - prompt.elapsed).round_up(1s).seconds()
      shown = PromptView { number: prompt.number, level: prompt.level, seconds_left }
      Directions { ..plain, action: :show, prompt: shown }
    }
    :restart => Directions { ..plain, action: :restart }
  }
}

pub data OwnLaptop {
  id: Text,
  name: Text,
  last_seen_at: Moment? = none,
  restart: RestartView? = none,
  suggested_time: LocalTime? = none,
}

pub OwnLaptop is Json { writes_null = true }

pub fn for_owner(id: Str, laptop: Laptop, preferences: Preferences, now: Moment) -> OwnLaptop {
  tracker = laptop.tracker else return OwnLaptop { id, name: laptop.name }
  OwnLaptop {
    id,
    name: laptop.name,
    last_seen_at: tracker.last.at,
    restart: restart_view(tracker, now),
    suggested_time: suggestion(tracker, preferences, now),
  }
}

// `owner` is an employee's id.
pub data FleetLaptop {
  id: Text,
  name: Text,
  owner: Text,
  last_seen_at: Moment? = none,
  restart: RestartView? = none,
  overdue_because: Holdup? = none,
}

pub FleetLaptop is Json { writes_null = true }

pub fn for_admin(id: Str, owner: Str, laptop: Laptop, now: Moment) -> FleetLaptop {
  tracker = laptop.tracker else return FleetLaptop { id, name: laptop.name, owner }
  FleetLaptop {
    id,
    name: laptop.name,
    owner,
    last_seen_at: tracker.last.at,
    restart: restart_view(tracker, now),
    overdue_because: overdue.holdup(tracker, now),
  }
}
