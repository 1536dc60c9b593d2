// All that the service knows about one laptop's restarts. Nothing here uses a port, so the time is
// always passed in.
import time
import server/store
import ./report { Battery, Label, Report }
import ./restart { Restart, deadline_for }

// How the laptop was when it last reported. `at` is by the server's clock.
pub data Contact {
  at: Moment,
  boot: Label,
  offset: time.Offset,
  battery: Battery,
  is_presenting: Bool,
}

fn Contact.of(report: Report, now: Moment) -> Contact {
  Contact {
    at: now,
    boot: report.boot,
    offset: report.local_time.offset,
    battery: report.battery,
    is_presenting: report.presenting,
  }
}

// `pending` is none if no installed update is waiting for a restart.
pub type Tracker { pub readonly last: Contact, pub readonly pending: Restart? = none }
pub Tracker is store.Row

// Makes a tracker that's ready to take a laptop's first report.
pub fn Tracker.new(first: Report, now: Moment) -> Tracker {
  Tracker { last: Contact.of(first, now) }
}

pub fn Tracker.take_report(edit self, report: Report, now: Moment) {
  if report.boot != @last.boot { @pending = none }
  @last = Contact.of(report, now)

  updates = report.awaiting_restart()
  deadline = deadline_for(updates, now) else {
    @pending = none
    return
  }

  var restart = @pending else Restart { updates: [], due: deadline }
  restart.fold_in(updates, deadline)
  @pending = restart
}
