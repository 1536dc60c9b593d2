// Proves that replies and refusals give away nothing of anyone else's laptop or preferences. Each
// proof asks, changes a hidden row, and asks again. Nothing calls this code.
import error
import server/api_keys
import server/http { Response, SignedIn, Staff }
import server/members { Member }
import server/private_rows { Private }
import server/saved_state { Tx }
import ./fleet
import ./owners { Choice }
import ./preferences { Preferences }
import ./report { Report }
import ./reports
import ./state { Laptop, State }

// What an employee can ask. Add a case for each new route. `GET /laptops` isn't here,
// since a proof can't tell which rows are on a page, so `owners.list_reply` has a claim of its own.
pub type Asked = preferences | laptop(id: Text) | choice(id: Text, choice: Choice)

// A row that's added or replaced, or removed if it's none.
pub type Change =
  | laptop(id: Text, row: Private<Laptop>?)
  | preferences(employee: Text, row: Private<Preferences>?)

fn make_change(edit state: State, change: Change) {
  match change {
    :laptop(id, some(row)) => state.laptops.put(id, row)
    :laptop(id, none) => state.laptops.remove(id)
    :preferences(employee, some(row)) => state.preferences.put(employee, row)
    :preferences(employee, none) => state.preferences.remove(employee)
  }
}

type Outcome = replied(Response) | refused(error.Error)

fn outcome_for_employee(
  state: State,
  caller: SignedIn<Text>,
  asked: Asked,
  now: Moment,
) -> Outcome {
  var draft = copy state
  response = match asked {
    :preferences => http.json_of(200, owners.preferences_reply(state, caller))
    :laptop(id) => http.json_of(200, owners.laptop_reply(state, caller, id, now))
    // allow(lost-edit): only the reply is compared
    :choice(id, choice) => owners.save_choice(edit draft, caller, id, choice, now)
  } catch refusal {
    return :refused(refusal)
  }

  :replied(response)
}

// An employee can't even tell whether someone else's laptop exists.
pub fn an_employee_learns_nothing_of_others(
  edit state: State,
  caller: SignedIn<Text>,
  asked: Asked,
  now: Moment,
  change: Change,
) -> ProofOnly<Bool> fails nothing {
  claim result

  is_their_own = match change {
    :laptop(id, row) => state.laptops.get(id)?.owner == caller.id or row?.owner == caller.id
    :preferences(employee, _) => employee == caller.id
  }

  if is_their_own { return proof_only(true) }

  before = outcome_for_employee(state, caller, asked, now)
  make_change(edit state, change)
  after = outcome_for_employee(state, caller, asked, now)
  proof_only(identical(before, after))
}

// Once a laptop has been handed to someone else, an employee can neither read it nor change it.
pub fn an_old_owner_is_refused(
  edit state: State,
  admin: Staff<Text>,
  id: Str,
  new_owner: Member,
  caller: SignedIn<Text>,
  choice: Choice,
  now: Moment,
  later: Moment,
) -> ProofOnly<Bool> fails nothing {
  claim result or caller.id == new_owner.id

  _ = fleet.save_handover(edit state, admin, id, new_owner, now) catch _ { return proof_only(true) }
  reading = outcome_for_employee(state, caller, :laptop(id), later)
  choosing = outcome_for_employee(state, caller, :choice(id, choice), later)
  proof_only(reading is :refused(_) and choosing is :refused(_))
}

fn outcome_for_laptop(state: State, tx: Tx, caller: SignedIn<Text>, report: Report) -> Outcome {
  var draft = copy state

  // allow(lost-edit): only the reply is compared
  :replied(reports.save_report(edit draft, tx, caller, report) catch refusal {
    return :refused(refusal)
  })
}

// A laptop learns only of itself and its owner's preferences, and not even of their other laptops.
pub fn a_laptop_learns_nothing_of_others(
  edit state: State,
  tx: Tx,
  caller: SignedIn<Text>,
  report: Report,
  change: Change,
) -> ProofOnly<Bool> fails nothing {
  claim result

  is_its_own = api_keys.team_of(tx.members, caller) is some(sender) and match change {
    :laptop(id, _) => id == sender
    :preferences(employee, _) => state.laptops.get(sender)?.owner == employee
  }

  if is_its_own { return proof_only(true) }

  before = outcome_for_laptop(state, tx, caller, report)
  make_change(edit state, change)
  after = outcome_for_laptop(state, tx, caller, report)
  proof_only(identical(before, after))
}
