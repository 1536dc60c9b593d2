// These tests break each rule in `State.rules` on purpose. The routes never do, so nothing else
// would notice if a rule were weakened or removed.
import ./preferences { usual }

// Returns whether the rules let `user_id`, who isn't an administrator, make this edit. It starts
// from a State in which Ann has the laptop "a".
fn is_allowed(user_id: Str, make_edit: fn(edit State)) -> Bool {
  var before = State {}
  put_laptop(edit before, "a", "ann")
  var after = copy before, tx = saved_state.fake_tx(user_id, Moment.epoch())
  make_edit(edit after)
  saved_state.run_rules(before, after, edit tx)
  tx.broken_rule is none
}

fn put_laptop(edit state: State, id: Str, owner: Str, name: LaptopName = "old name") {
  state.laptops.put(id, Private(owner, Laptop { name, key_id: id }))
}

test "only an administrator adds, removes or reassigns a laptop" {
  expect is_allowed("ann", state => put_laptop(edit state, "a", "ann", "new name"))
  expect not is_allowed("ann", state => put_laptop(edit state, "b", "ann"))
  expect not is_allowed("ann", state => state.laptops.remove("a"))
  expect not is_allowed("ann", state => put_laptop(edit state, "a", "bo"))
}

test "only its owner, its key or an administrator changes a laptop" {
  for (user_id, allowed) in [("ann", true), ("key:a", true), ("bo", false), ("key:b", false)] {
    expect is_allowed(user_id, state => put_laptop(edit state, "a", "ann", "new name")) == allowed
  }
}

test "an employee states only their own preferences" {
  (id, owner) = (each("ann", "bo"), each("ann", "bo"))
  expect is_allowed("ann", state => state.preferences.put(id, Private(owner, usual())))
    == (id == "ann" and owner == "ann")
}
