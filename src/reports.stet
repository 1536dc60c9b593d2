// The one route that laptops call.
import error
import server/api_keys
import server/http { Request, Response, SignedIn }
import server/private_rows { Private }
import server/rules
import server/saved_state { Tx }
import server/verbs { Verbs }
import ./access
import ./emergency { Emergency }
import ./exposure { exposures_after }
import ./report { Report }
import ./restart { Refusal }
import ./state { database, Laptop, State }
import ./tracker { Tracker }
import ./views

pub fn add_routes(edit router: http.Router<Text>) {
  // A laptop's key works only here, and a person's session doesn't.
  router.with(http.Options { caller_kinds: ["team_key"], max_body: 1 << 20 }, group => {
    group.write("POST /reports", receive)
  })
}

fn receive(caller: SignedIn<Text>, request: Request, report: Report) -> Response {
  // An old reply mustn't be replayed, since it may say to restart. The sequence stops repeats.
  database.write(request, rules.caller(caller).ignore_idempotency_key(), (state, tx) => {
    save_report(edit state, tx, caller, report)
  })
}

// Claims can't see through `database.write`, so all of the route's work is here.
pub fn save_report(edit state: State, tx: Tx, caller: SignedIn<Text>, report: Report) -> Response {
  spec sender = api_keys.team_of(tx.members, caller)

  claim succeeds
    == (sender is some(id)
      and (old state).saved_laptop(id) is some(was)
      and was.has_key(tx.user_id)
      and report.sequence > was.last_sequence)

  // The laptop's tracker takes the report once. That one is saved, and the reply is made from it.
  claim if succeeds and sender is some(id) and (old state).saved_laptop(id) is some(was) {
    (tracker, refusal) = after_report(was.tracker, report, (old state).open_emergencies(), tx.now)
    exposures = exposures_after(report, was, old state, tx.now)

    identical(
      state.saved_laptop(id),
      some(Laptop { ..was, last_sequence: report.sequence, tracker, exposures }),
    )
      and state.laptops.differs_only_at(old state.laptops, id)
      and state.laptops.row(id)?.owner is some(owner)
      and identical(
        result,
        http.json_of(200, views.for_laptop(tracker, state.saved_preferences(owner), refusal)),
      )
  }

  var reporter = access.reporter(state, tx, caller)

  // What was read through access.stet is what the claims call saved.
  prove sender == reporter.id and identical(state.saved_laptop(reporter.id), some(reporter.laptop))
  prove identical(state.saved_preferences(reporter.owner), reporter.preferences)

  edit laptop = reporter.laptop
  if report.sequence <= laptop.last_sequence {
    fail error.conflict("The sequence has to be above {laptop.last_sequence}.", code: "stale")
  }

  emergencies = state.open_emergencies()
  var tracker = laptop.tracker else Tracker(report, tx.now)
  booking_refused = tracker.take_report(report, emergencies, tx.now)
  reply = views.for_laptop(tracker, reporter.preferences, booking_refused)

  laptop.last_sequence = report.sequence
  laptop.exposures = exposures_after(report, laptop, state, tx.now)
  laptop.tracker = tracker
  spec saved = reporter
  state.laptops.put(reporter.id, Private(reporter.owner, reporter.laptop))
  prove identical(state.saved_laptop(saved.id), some(saved.laptop))
  http.json_of(200, reply)
}

// This is only for save_report's claim, which can't call a method that edits.
fn after_report(
  saved: Tracker?,
  report: Report,
  emergencies: [Emergency],
  now: Moment,
) -> (Tracker, Refusal?) {
  var tracker = saved else Tracker(report, now)
  refusal = tracker.take_report(report, emergencies, now)
  (tracker, refusal)
}
