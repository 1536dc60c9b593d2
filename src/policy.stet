// The company's policy. SPEC.md gives no numbers, so they are all here.

// `grace` is how long an update may wait for its restart before the laptop is overdue.
pub table Severity | grace: Duration {
  critical         | 2 * 24h
  important        | 7 * 24h
  routine          | 14 * 24h
}

// A restart is called off once its laptop has listed no update that awaits it for this long.
pub const time_to_relist = 24h

// Until a laptop is overdue, it shows a reminder this often.
pub const reminder_interval = 24h

// Reminders and countdowns wait this long for updates that are still installing.
pub const time_to_install = 24h

// A request that's displayed for this long with no answer uses up a deferral.
pub const time_to_answer = 1h

// Each restart can be put off this many times, by this much.
pub const max_deferrals = 3
pub const deferral_length = 4h

// An urgent restart has at most this many deferrals left, counting one that's already running.
pub const urgent_deferrals = 1

// With no deferrals left, a final warning is displayed for this long, and then a countdown.
pub const warning_period = 2h
pub const countdown_length = 10m

// A restart can be booked for up to this long after its deadline, or after it was first booked if
// that's later. A long absence or a handover can renew these hours.
pub const booking_allowance = 24h

// An urgent restart also can't be booked for more than this long after it was first booked.
pub const urgent_booking_allowance = 10h

// This many emergencies can be open at once.
pub const max_emergencies = 20

// An offered time is at least this far off, so that it's still ahead when the person accepts it.
pub const time_to_choose = 15m

// A booking lapses if its countdown can't get under way within this long.
pub const booking_window = 30m

// A laptop that hasn't reported for this long starts its warning period again.
pub const long_absence = 24h

// Someone who hasn't seen a prompt for this long gets their whole request or final warning again.
pub const time_to_forget = 24h

// A laptop isn't asked to restart with less charge than this, unless it's plugged in.
pub const min_battery_percent = 20

// A laptop should report this often. After a longer gap, it's taken to have been asleep or offline.
pub const report_interval = 5m
pub const longest_gap = 10m

// The same for a countdown, which is too short to lose ten minutes of.
pub const countdown_report_interval = 30s
pub const longest_countdown_gap = 90s
