// A laptop on a test bench, which reports to a Tracker with no server in between.
import ./policy { Severity }
import ./report { Battery, Label, LocalTime, Report, Update }
import ./restart { Restart }
import ./tracker { Tracker }

pub const start = Moment.from_seconds(1_803_891_600)  // Monday 2027-03-01, 09:00 UTC

// `report` is what the laptop will say next.
pub data Bench { now: Moment, report: Report, tracker: Tracker }

pub fn Bench.new() -> Bench {
  report = Report {
    sequence: 1,
    boot: "first",
    local_time: LocalTime { at: start, offset: 0 },
    battery: Battery { percent: 80, plugged_in: false },
    presenting: false,
    updates: [],
  }

  Bench { now: start, report, tracker: Tracker(report, start) }
}

// Lets some time pass in silence, and then reports.
pub fn Bench.report_after(edit self, silence: Duration) {
  @now += silence
  @tracker.take_report(@report, @now)
}

pub fn Bench.install(edit self, id: Label, severity: Severity) {
  @report.updates += [Update { id, severity, installed_in_boot: @report.boot }]
}

pub fn Bench.pending(self) -> Restart { @tracker.pending else panic("no restart is pending") }
