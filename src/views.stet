// What clients are shown. These types are apart from the stored ones, so that a field that's added
// to a row isn't sent by accident.
import json { Json }
import ./policy { Severity }
import ./state { Laptop }
import ./tracker { Tracker }

pub data UpdateView { id: Text, severity: Severity }

pub data RestartView { updates: List<UpdateView>, due_at: Moment }
pub RestartView is Json { writes_null = true }

fn restart_view(tracker: Tracker) -> RestartView? {
  restart = try tracker.pending
  RestartView {
    updates: restart.updates.map(update => UpdateView { id: update.id, severity: update.severity }),
    due_at: restart.due,
  }
}

// The reply to a report.
pub data Directions { restart: RestartView? }
pub Directions is Json { writes_null = true }

pub fn for_laptop(tracker: Tracker) -> Directions { Directions { restart: restart_view(tracker) } }

pub data OwnLaptop { id: Text, name: Text, last_seen_at: Moment?, restart: RestartView? }
pub OwnLaptop is Json { writes_null = true }

pub fn for_owner(id: Str, laptop: Laptop) -> OwnLaptop {
  OwnLaptop {
    id,
    name: laptop.name,
    last_seen_at: laptop.tracker?.last.at,
    restart: if laptop.tracker is some(tracker) { restart_view(tracker) } else { none },
  }
}

// `owner` is an employee's id.
pub data FleetLaptop {
  id: Text,
  name: Text,
  owner: Text,
  last_seen_at: Moment?,
  restart: RestartView?,
}

pub FleetLaptop is Json { writes_null = true }

pub fn for_admin(id: Str, owner: Str, laptop: Laptop) -> FleetLaptop {
  FleetLaptop {
    id,
    name: laptop.name,
    owner,
    last_seen_at: laptop.tracker?.last.at,
    restart: if laptop.tracker is some(tracker) { restart_view(tracker) } else { none },
  }
}
