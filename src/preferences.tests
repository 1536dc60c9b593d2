import ./calendar { start }

fn at(text: Str) -> Moment { time.parse(text) else panic("not a time") }

fn clock(text: Str) -> TimeOfDay { TimeOfDay.parse(text) else panic("not a time of day") }

test "a suggestion goes by the laptop's day and time, and not the server's" {
  mondays = Preferences { days: [:monday], times: [clock("20:00"), clock("08:15")] }
  far = start + 30 * 24h
  expect mondays.first_between(start, far, 0) == at("2027-03-01T20:00:00Z")
  expect mondays.first_between(start, far, -8 * 60) == at("2027-03-01T08:15:00-08:00")
  expect mondays.first_between(start, far, 13 * 60) == at("2027-03-08T08:15:00+13:00")
  expect mondays.first_between(start, start + 24h, 13 * 60) is none
}

type Quarter = Int where 0 <= it < 96  // of an hour, since midnight
type Quarters = Int where 0 <= it <= 1_000
type Zone = Int where -48 <= it <= 56  // in quarters of an hour

test "a suggestion is the time that a walk through every quarter of an hour finds first" (
  day: Weekday,
  other_day: Weekday,
  a: Quarter,
  b: Quarter,
  zone: Zone,
  skip: Quarters,
  span: Quarters,
) {
  times = [a, b].map(quarter => TimeOfDay.from_ms_since_midnight(quarter * 900_000))
  preferences = Preferences { days: [day, other_day], times }

  // `start` is 36 quarters into a Monday.
  found = List.filled_by(span + 1, i => skip + i).first_where(step => {
    local = (36 + step + zone).floor_mod(7 * 96)
    [Int(day), Int(other_day)].has(local / 96) and (local % 96 == a or local % 96 == b)
  })

  expect preferences.first_between(start + skip * 15m, start + (skip + span) * 15m, zone * 15)
    == found.map(step => start + step * 15m)
}
