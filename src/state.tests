// These tests break each rule in `State.rules` on purpose. The routes never do, so nothing else
// would notice if a rule were weakened or removed.
import ./bench/bench { overdue }

// Returns whether the rules let `user_id` make this edit. It starts from a State in which Ann has
// the laptop "a", and the emergency "e" is open. Only "root" is an administrator.
fn is_allowed(user_id: Str, make_edit: fn(edit State)) -> Bool {
  var before = State {}
  put_laptop(edit before, "a", "ann")
  put_emergency(edit before, "e")
  role = if user_id == "root" { admin_role } else { 0 }
  var after = copy before, tx = saved_state.fake_tx(user_id, Moment.epoch(), role)
  make_edit(edit after)
  saved_state.run_rules(before, after, edit tx)
  tx.broken_rule is none
}

fn put_laptop(edit state: State, id: Str, owner: Str, name: LaptopName = "old name") {
  state.laptops.put(id, Private(owner, Laptop { name, key_id: id, tracker: overdue().tracker }))
}

fn handed_to_bo() -> Laptop {
  laptop = Laptop { name: "old name", key_id: "a", tracker: overdue().tracker }
  laptop.handed_over("ann", "bo", Moment.epoch())
}

fn put_emergency(edit state: State, id: Str) {
  state.emergencies.put(id, Emergency { update: id, message: "Now.", declared_at: Moment.epoch() })
}

test "only an administrator adds, removes or reassigns a laptop" {
  expect is_allowed("ann", state => put_laptop(edit state, "a", "ann", "new name"))
  new = Private("ann", Laptop { name: "new", key_id: "b" })
  expect not is_allowed("ann", state => state.laptops.put("b", new))
  expect is_allowed("root", state => state.laptops.put("b", new))
  expect is_allowed("root", state => state.laptops.remove("a"))
  expect not is_allowed("ann", state => state.laptops.remove("a"))
  expect not is_allowed("ann", state => state.laptops.put("a", Private("bo", handed_to_bo())))
  expect is_allowed("root", state => state.laptops.put("a", Private("bo", handed_to_bo())))
}

test "a laptop changes owner only by a handover" {
  expect not is_allowed("root", state => put_laptop(edit state, "a", "bo"))
  for laptop in [
    Laptop { ..handed_to_bo(), tracker: none },
    Laptop { ..handed_to_bo(), key_id: "b" },
  ] {
    expect not is_allowed("root", state => state.laptops.put("a", Private("bo", laptop)))
  }

  expect not is_allowed("root", state => state.laptops.put("a", Private("ann", handed_to_bo())))
}

test "only its owner, its key or an administrator changes a laptop" {
  for (user_id, allowed) in [("ann", true), ("key:a", true), ("bo", false), ("key:b", false)] {
    expect is_allowed(user_id, state => put_laptop(edit state, "a", "ann", "new name")) == allowed
  }
}

test "only its owner or its key changes a laptop's restart" {
  var bench = overdue()
  change = each("book", "defer", "forget")
  if change == "book" { bench.book_in(1h) } else { bench.tracker.defer(bench.now) }
  tracker: Tracker? = if change == "forget" { none } else { bench.tracker }
  changed = Private("ann", Laptop { name: "old name", key_id: "a", tracker })

  for (user_id, allowed) in [("ann", true), ("key:a", true), ("root", false), ("key:b", false)] {
    expect is_allowed(user_id, state => state.laptops.put("a", changed)) == allowed
  }
}

test "an administrator can't enroll a laptop that's already partway to a restart" {
  expect not is_allowed("root", state => put_laptop(edit state, "b", "ann"))
}

test "an employee states only their own preferences" {
  (id, owner) = (each("ann", "bo"), each("ann", "bo"))
  expect is_allowed("ann", state => state.preferences.put(id, Private(owner, usual())))
    == (id == "ann" and owner == "ann")
}

test "only an administrator declares or closes an emergency" {
  for (user_id, allowed) in [("root", true), ("ann", false), ("key:a", false)] {
    expect is_allowed(user_id, state => put_emergency(edit state, "f")) == allowed
    expect is_allowed(user_id, state => state.emergencies.remove("e")) == allowed
  }
}
