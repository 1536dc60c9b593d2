// When an employee likes to restart, and the time that's suggested to them.
import time { TimeOfDay }

pub type Weekday = monday | tuesday | wednesday | thursday | friday | saturday | sunday

pub type Days = List<Weekday> where 1 <= it.size <= 7, "must have 1 to 7 days"
pub type Times = List<TimeOfDay> where 1 <= it.size <= 48, "must have 1 to 48 times"

// Any of these times on any of these days, by the laptop's local time.
pub data Preferences { days: Days, times: Times }

// These stand in until an employee states their own: lunch, and the end of the working day.
pub fn usual() -> Preferences {
  times = [12, 17].map(hour => TimeOfDay { hour, minute: 30, second: 0, ms: 0 })
  Preferences { days: Weekday.all.map(day => day), times }
}

// Returns the first preferred time from `from` to `until`, or none if there isn't one.
pub fn Preferences.first_between(
  self,
  from: Moment,
  until: Moment,
  offset: time.Offset,
) -> Moment? {
  today = time.date(from + offset * 1m)

  // Today's times may all have passed, so the same day of next week is needed too.
  var candidates = List<Moment>()
  for ahead in 0..=7 {
    date = today.plus_days(ahead) else break
    if not @days.has(Weekday.all[date.weekday() - 1]) { continue }
    for time_of_day in @times { candidates.push(date.at(time_of_day) - offset * 1m) }
  }

  candidates.filter(at => from <= at <= until).min()
}
