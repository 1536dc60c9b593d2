// A laptop on a test bench, which reports to a Tracker with no server in between.
import ./calendar { start }
import ./emergency { Emergency }
import ./overdue as overdue_list { Holdup, holdup }
import ./policy { Severity }
import ./preferences { usual }
import ./prompt { Level }
import ./report { Answer, Battery, Label, LocalTime, Outcome, Report, Update }
import ./restart { Restart }
import ./tracker { Tracker }
import ./views { Directions }

// `report` is what the laptop will say next.
pub data Bench { now: Moment, report: Report, tracker: Tracker, emergencies: List<Emergency> = [] }

pub fn Bench.new() -> Bench {
  report = Report {
    sequence: 1,
    boot: "first",
    local_time: LocalTime { at: start, offset: 0 },
    battery: Battery { percent: 80, plugged_in: false },
    presenting: false,
    updates: [],
  }

  Bench { now: start, report, tracker: Tracker(report, start) }
}

// Lets some time pass in silence, and then reports.
pub fn Bench.report_after(edit self, silence: Duration) {
  @now += silence
  _ = @tracker.take_report(@report, @emergencies, @now)
  @report.answers = []
}

pub fn Bench.install(edit self, id: Label, severity: Severity) {
  @report.updates += [Update { id, severity, installed_in_boot: @report.boot }]
}

pub fn Bench.begin_installing(edit self, id: Label, severity: Severity = :routine) {
  @report.updates += [Update { id, severity, installed_in_boot: none }]
}

pub fn Bench.finish_installing(edit self) {
  @report.updates = @report.updates.map(update => {
    Update { ..update, installed_in_boot: update.installed_in_boot else @report.boot }
  })
}

pub fn Bench.declare(edit self, update: Label) {
  @emergencies.push(Emergency { update, message: "Restart for {update}.", declared_at: @now })
}

pub fn Bench.pending(self) -> Restart { @tracker.pending else panic("no restart is pending") }

pub fn Bench.directions(self) -> Directions { views.for_laptop(@tracker, usual(), none) }

pub fn Bench.seconds_left(self) -> Int? { @directions().prompt?.seconds_left }

// Returns what administrators are told of why the laptop is overdue.
pub fn Bench.why(self) -> Holdup? { holdup(@tracker, @now) }

// Returns the level of the prompt that the laptop has been told to show.
pub fn Bench.showing(self) -> Level? {
  if @tracker.instruction() is :show(prompt) { prompt.level } else { none }
}

// Has the next report answer the prompt that the laptop has been told to show, if there is one.
pub fn Bench.answer(edit self, outcome: Outcome, at: Moment? = none) {
  if @tracker.instruction() is :show(prompt) {
    @report.answers = [Answer { prompt: prompt.number, outcome, at }]
  }
}

// Reports twice a minute for this long, and gives every prompt the same answer.
pub fn Bench.run_for(edit self, time: Duration, outcome: Outcome) {
  for _ in 0..time / 30s {
    @answer(outcome)
    @report_after(30s)
  }
}

// Reports as often as it's asked to, and at once when it has displayed a new prompt.
pub fn Bench.ignore_prompts_until(edit self, end: Moment) {
  while @now < end {
    is_new = @tracker.instruction() is :show(prompt) and not prompt.is_running
    @answer(:displayed)
    @report_after(if is_new { 0s } else { @directions().report_again_in_seconds * 1s })
  }

  expect @now == end
}

// A laptop that has made its first report at `start`, with the update "kernel" installed. The other
// laptops below carry on from this one, so that's their update too.
pub fn with_update(severity: Severity) -> Bench {
  var laptop = Bench()
  laptop.install("kernel", severity)
  laptop.report_after(0s)
  laptop
}

// A laptop that has just become overdue, without ever displaying a reminder.
pub fn overdue() -> Bench {
  var laptop = with_update(:critical)
  for _ in 0..4 { laptop.report_after(12h) }
  laptop
}

// A laptop that has just been told to show its final warning.
pub fn out_of_deferrals() -> Bench {
  var laptop = overdue()
  laptop.run_for(3 * (4h + 30s), :deferred)
  expect laptop.showing() == :final_warning
  laptop
}

// A laptop that will be told to restart if it displays its countdown for 30 seconds more.
pub fn about_to_restart() -> Bench {
  var laptop = out_of_deferrals()
  laptop.run_for(2h + 30s + 10m, :displayed)
  expect laptop.showing() == :countdown
  laptop
}

// Reports that every prompt is displayed, and returns how long it takes to be told to restart.
pub fn Bench.time_to_restart(edit self) -> Duration {
  began = @now
  while @tracker.instruction() is not :restart {
    expect @now - began < 30 * 24h
    @run_for(30s, :displayed)
  }

  @now - began
}

pub fn Bench.book_in(edit self, time: Duration) { @tracker.book(@now + time, @now) }
