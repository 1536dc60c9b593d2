// The one route that laptops call.
import error
import server/http { Request, Response, SignedIn }
import server/private_rows { Private }
import server/rules
import server/verbs { Verbs }
import ./access
import ./report { Report }
import ./state { database }
import ./tracker { Tracker }
import ./views

pub fn add_routes(edit router: http.Router<Text>) {
  // A laptop's key works only here, and a person's session doesn't.
  router.with(http.Options { caller_kinds: ["team_key"], max_body: 1 << 20 }, group => {
    group.write("POST /reports", receive)
  })
}

fn receive(caller: SignedIn<Text>, request: Request, report: Report) -> Response {
  // An old reply mustn't be replayed, since it may say to restart. The sequence stops repeats.
  database.write(request, rules.caller(caller).ignore_idempotency_key(), (state, tx) => {
    var reporter = access.reporter(state, tx, caller)
    edit laptop = reporter.laptop
    if report.sequence <= laptop.last_sequence {
      fail error.conflict("The sequence has to be above {laptop.last_sequence}.", code: "stale")
    }

    var tracker = laptop.tracker else Tracker(report, tx.now)
    booking_refused = tracker.take_report(report, tx.now)
    reply = views.for_laptop(tracker, reporter.preferences, booking_refused)

    laptop.last_sequence = report.sequence
    laptop.tracker = tracker
    state.laptops.put(reporter.id, Private(reporter.owner, reporter.laptop))
    http.json_of(200, reply)
  })
}
