// The stored data, and the rules that it follows. Rows are kept in memory, and each change is
// synced to a log on disk before its response is sent.
import server/private_rows { Private }
import server/saved_state { Tx }
import server/store
import ./emergency { Emergency }
import ./exposure { Exposure }
import ./preferences { Preferences, usual }
import ./promises { is_fair }
import ./tracker { Tracker }

// An employee's role is 0, and an administrator's is this or higher.
pub const admin_role = 1

pub type LaptopName = Text where 1 <= it.size <= 200

// `key_id` names the laptop's API key, and isn't a secret. `tracker` is none until the laptop's
// first report. `exposures` has one for each emergency that was open at its last.
pub data Laptop {
  name: LaptopName,
  key_id: Text,
  last_sequence: Int = 0,
  tracker: Tracker? = none,
  exposures: List<Exposure> = [],
}

// Says whether this is the id of a caller who signed in with the laptop's key.
pub fn Laptop.has_key(self, caller_id: Str) -> Bool { caller_id == "key:{@key_id}" }

// Returns the laptop as its new owner gets it. `from` and `to` are employees' ids.
pub fn Laptop.handed_over(self, from: Str, to: Str, now: Moment) -> Laptop {
  claim result == Laptop { ..self, tracker: result.tracker }

  // It never moves a restart's deadline, or stops it being urgent.
  claim result.tracker?.pending?.due == @tracker?.pending?.due
  claim result.tracker?.pending?.urgency?.since == @tracker?.pending?.urgency?.since

  // Nor does it leave the new owner with someone else's booking or prompt.
  claim result.tracker?.pending?.booked_for is none and result.tracker?.pending?.prompt is none

  var laptop = copy self
  if edit laptop.tracker is some(tracker) { tracker.hand_over(from, to, now) }
  laptop
}

// `due` has only the laptops that need a restart.
pub data LaptopIndexes { owner: store.Index<Text>, due: store.Index<Moment> }

pub LaptopIndexes is store.Indexes<Text, Private<Laptop>> {
  fn add_keys(edit self, _id: Text, stored: Private<Laptop>) {
    @owner.add(stored.owner)
    if stored.read_for_index(@due).tracker?.pending is some(restart) { @due.add(restart.due) }
  }
}

pub data EmergencyIndexes { update: store.Index<Text> }

pub EmergencyIndexes is store.Indexes<Text, Emergency> {
  fn add_keys(edit self, _id: Text, open: Emergency) { @update.add_unique(open.update) }
}

// Laptops and preferences are private to an employee, and can only be read through access.stet.
// `emergencies` has only the open ones, and their ids put the oldest first.
pub type State {
  pub laptops: store.Table<Text, Private<Laptop>, store.InMemory, LaptopIndexes> = store.Table(),
  pub preferences: store.Table<Text, Private<Preferences>> = store.Table(),  // by employee
  pub emergencies: store.Table<Text, Emergency, store.InMemory, EmergencyIndexes> = store.Table(),
}

pub State is store.Tables

// The oldest comes first.
pub fn State.open_emergencies(self) -> List<Emergency> { @emergencies.all().values() }

// Only claims can call these two, so they can't show anyone a row.
pub spec fn State.saved_laptop(self, id: Str) -> Laptop? {
  stored = try @laptops.row(id)
  stored.read(private_rows.read_as(stored.owner))
}

pub spec fn State.saved_preferences(self, employee: Str) -> Preferences {
  stored = @preferences.row(employee) else return usual()
  stored.read(private_rows.read_as(stored.owner)) else usual()
}

// This is proved of every change, but isn't tested as the server runs. If it were, a laptop whose
// row was saved under another policy couldn't report any more.
spec fn State.has_fair_trackers(self) -> Bool {
  every id: Text {
    if @saved_laptop(id)?.tracker is some(tracker) { is_fair(tracker) }
  }
}

pub proof fn a_new_server_has_fair_trackers() { claim State {}.has_fair_trackers() }

pub const database = saved_state.Database<State>.new()

pub State is saved_state.Stored {
  keeps_members = true

  // This runs after every change, whichever route made it. If a rule is broken, nothing is saved.
  fn rules(before: State, after: State, edit tx: Tx) {
    // A new table won't compile until it's listed here.
    State { laptops, preferences, emergencies } = after

    owners_are_kept = laptops.all_changes(
      before.laptops,
      (_, was, now) => tx.role >= admin_role or was?.owner == now?.owner,
    )

    keeps_owners =
      tx.keeps_rule("only an administrator adds, removes or reassigns a laptop", owners_are_kept)
    proved require keeps_owners

    changed_by_its_own = laptops.all_old_rows(before.laptops, stored => {
      tx.role >= admin_role
        or stored.owner == tx.user_id
        or stored.read(private_rows.read_as(stored.owner)) is some(it) and it.has_key(tx.user_id)
    })

    keeps_others_out = tx.keeps_rule(
      "only its owner, its key or an administrator changes a laptop",
      changed_by_its_own,
    )
    proved require keeps_others_out

    // The tracker has the booking and the deferrals, so this rule binds administrators too. The
    // next rule covers a change of owner.
    trackers_are_left_alone = laptops.all_changes(before.laptops, (_, was, now) => {
      stored = now else return true
      next = stored.read(private_rows.read_as(stored.owner))
      earlier = was else return next?.tracker is none
      laptop = earlier.read(private_rows.read_as(earlier.owner)) else return false
      earlier.owner != stored.owner
        or earlier.owner == tx.user_id
        or laptop.has_key(tx.user_id)
        or next?.tracker == laptop.tracker
    })

    keeps_trackers =
      tx.keeps_rule("only its owner or its key changes a laptop's restart", trackers_are_left_alone)
    proved require keeps_trackers

    are_handed_over = laptops.all_changes(before.laptops, (_, was, now) => {
      earlier = was else return true
      stored = now else return true
      if earlier.owner == stored.owner { return true }
      laptop = earlier.read(private_rows.read_as(earlier.owner)) else return false
      stored.read(private_rows.read_as(stored.owner))
        == laptop.handed_over(earlier.owner, stored.owner, tx.now)
    })

    keeps_handovers = tx.keeps_rule("a laptop changes owner only by a handover", are_handed_over)
    proved require keeps_handovers

    are_their_own = preferences.all_changes(before.preferences, (id, _, now) => match now {
      some(stored) => id == tx.user_id and stored.owner == id
      none => id == tx.user_id or tx.role >= admin_role
    })

    keeps_preferences =
      tx.keeps_rule("an employee states only their own preferences", are_their_own)
    proved require keeps_preferences

    are_left_to_admins =
      emergencies.all_changes(before.emergencies, (_, _, _) => tx.role >= admin_role)
    keeps_emergencies =
      tx.keeps_rule("only an administrator declares or closes an emergency", are_left_to_admins)
    proved require keeps_emergencies

    // Only state.tests skips the proof, and package.stet keeps it that way.
    if not tx.skips_proof {
      proved require if before.has_fair_trackers() { after.has_fair_trackers() }
    }
  }
}
