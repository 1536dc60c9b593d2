// A laptop on a test bench, which reports to a Tracker with no server in between.
//
// A prompt's time begins at the first report that says it's displayed. The two ways to let a laptop
// work differ in when that comes:
// - `ignore_prompts_until` acts as a real laptop should, and says so at once. Times then come out
//   just as README.md gives them, so use it to check what happens at what time of day.
// - `run_for` reports once a tick, so each prompt's time begins a tick after it opens. Use it to
//   give any answer but `displayed`, or to stop partway through a prompt: `run_for(tick + 20m, …)`
//   counts 20 minutes of a new one. `time_to_restart` goes by ticks too.
import ../calendar { start }
import ../emergency { Emergency }
import ../overdue as overdue_list { Holdup, holdup }
import ../policy { Severity }
import ../preferences { usual }
import ../prompt { Level }
import ../report { Answer, Battery, Label, LocalTime, Outcome, Report, Update }
import ../restart { Restart }
import ../tracker { Tracker }
import ../views { Directions }

pub const tick = 30s

// How long `run_for` takes to get through a new prompt.
pub const whole_warning = tick + 2h
pub const whole_countdown = tick + 10m

// `report` is what the laptop will say next.
pub data Bench { now: Moment, report: Report, tracker: Tracker, emergencies: List<Emergency> = [] }

pub fn Bench.new() -> Bench {
  report = Report {
    sequence: 1,
    boot: "first",
    local_time: LocalTime { at: start, offset: 0 },
    battery: Battery { percent: 80, plugged_in: false },
    presenting: false,
    updates: [],
  }

  Bench { now: start, report, tracker: Tracker(report, start) }
}

// Lets some time pass in silence, and then reports.
pub fn Bench.report_after(edit self, silence: Duration) {
  @now += silence
  _ = @tracker.take_report(@report, @emergencies, @now)
  @report.answers = []
}

pub fn Bench.install(edit self, id: Label, severity: Severity) {
  @report.updates += [Update { id, severity, installed_in_boot: @report.boot }]
}

pub fn Bench.begin_installing(edit self, id: Label, severity: Severity = :routine) {
  @report.updates += [Update { id, severity, installed_in_boot: none }]
}

pub fn Bench.finish_installing(edit self) {
  @report.updates = @report.updates.map(update => {
    Update { ..update, installed_in_boot: update.installed_in_boot else @report.boot }
  })
}

pub fn Bench.declare(edit self, update: Label) {
  @emergencies.push(Emergency { update, message: "Restart for {update}.", declared_at: @now })
}

pub fn Bench.pending(self) -> Restart { @tracker.pending else panic("no restart is pending") }

pub fn Bench.directions(self) -> Directions { views.for_laptop(@tracker, usual(), none) }

pub fn Bench.seconds_left(self) -> Int? { @directions().prompt?.seconds_left }

// Returns what administrators are told of why the laptop is overdue.
pub fn Bench.why(self) -> Holdup? { holdup(@tracker, @now) }

// Returns the level of the prompt that the laptop has been told to show.
pub fn Bench.showing(self) -> Level? {
  if @tracker.instruction() is :show(prompt) { prompt.level } else { none }
}

// Has the next report answer the prompt that the laptop has been told to show, if there is one.
pub fn Bench.answer(edit self, outcome: Outcome, at: Moment? = none) {
  if @tracker.instruction() is :show(prompt) {
    @report.answers = [Answer { prompt: prompt.number, outcome, at }]
  }
}

// Reports once a tick for this long, and gives every prompt the same answer.
pub fn Bench.run_for(edit self, time: Duration, outcome: Outcome) {
  for _ in 0..time / tick {
    @answer(outcome)
    @report_after(tick)
  }
}

// Displays every prompt, and reports at once when it's a new one. Otherwise it reports as it's
// asked to, which is every 5 minutes, or 30 seconds in a countdown. `end` has to be a report's
// time.
pub fn Bench.ignore_prompts_until(edit self, end: Moment) {
  while @now < end {
    is_new = @tracker.instruction() is :show(prompt) and not prompt.is_running
    @answer(:displayed)
    @report_after(if is_new { 0s } else { @directions().report_again_in_seconds * 1s })
  }

  expect @now == end
}

// A laptop that has made its first report at `start`, with the update "kernel" installed. The other
// laptops below carry on from this one, so that's their update too.
pub fn with_update(severity: Severity) -> Bench {
  var laptop = Bench()
  laptop.install("kernel", severity)
  laptop.report_after(0s)
  laptop
}

// A laptop that has just become overdue, without ever displaying a reminder.
pub fn overdue() -> Bench {
  var laptop = with_update(:critical)
  for _ in 0..4 { laptop.report_after(12h) }
  laptop
}

// A laptop that has just been told to show its final warning.
pub fn out_of_deferrals() -> Bench {
  var laptop = overdue()
  laptop.run_for(3 * (tick + 4h), :deferred)
  expect laptop.showing() == :final_warning
  laptop
}

// A laptop that will be told to restart if it displays its countdown for one more tick.
pub fn about_to_restart() -> Bench {
  var laptop = out_of_deferrals()
  laptop.run_for(whole_warning + whole_countdown - tick, :displayed)
  expect laptop.showing() == :countdown
  laptop
}

// Reports that every prompt is displayed, and returns how long it takes to be told to restart.
pub fn Bench.time_to_restart(edit self) -> Duration {
  began = @now
  while @tracker.instruction() is not :restart {
    expect @now - began < 30 * 24h
    @run_for(tick, :displayed)
  }

  @now - began
}

pub fn Bench.book_in(edit self, time: Duration) { @tracker.book(@now + time, @now) }
