// Tests of the whole server, which find each route by themselves.
import json
import server/access_test { Customer }
import server/request_search
import server/scenarios { as_user, day, move_clock, wait }
import ./policy { Severity }
import ./report { Answer, Report, Update }
import ./scenes/relay
import ./scenes/scenes {
  Office, admin_settings, declare_for, enroll, hire, set_up_office, signed_in, with_server,
}

with scenarios

// Sends one of each request that the tests should copy.
fn set_up_busy_office(name: Str) -> Office {
  var office = set_up_office(name)
  office.next.updates =
    Severity.all.map(severity => Update { id: severity.name, severity, installed_in_boot: "first" })
  _ = office.report()

  wait(2 * day, jumps: 2)
  office.next.answers = [
    Answer { prompt: 1, outcome: :displayed },
    Answer { prompt: 2, outcome: :deferred },
  ]
  expect office.report().status() == 200
  _ = office.owner.post("{office.path()}/deferrals", "")
  office.next.answers = [Answer { prompt: 2, outcome: :booked, at: Clock.now() + 3h }]
  expect office.report().text_at("reason") == "booked"
  _ = office.book_in(3h)
  _ = office.owner.delete("{office.path()}/booking")
  _ = office.book_in(3h)

  _ = office.owner.put("/preferences", `{"days":["friday"],"times":["16:00"]}`)

  // The tests copy this request. Otherwise they'd replace the key that `office.laptop` is using.
  spare_id = enroll(office.admin, "{name}'s spare", office.owner_id).text_at("id")
  spare_key = office.admin.post("/admin/laptops/{spare_id}/key", "")

  // Only the spare's restart is urgent, but the tests can copy its report.
  hotfix = Update { id: "{name}'s hotfix", severity: :routine, installed_in_boot: "first" }
  _ = declare_for(office.admin, hotfix.id)
  spare = as_user("{name}'s spare").with_login(spare_key, token_at: "key")
  hurried = spare.post("/reports", json.encode(Report { ..office.next, updates: [hotfix] }))
  expect hurried.text_at("restart.emergency.update") == hotfix.id

  // The spare goes to a colleague and back, with a deferral spent.
  expect office.owner.post("/laptops/{spare_id}/deferrals", "").status() == 200
  for owner_id in [hire(office.admin, "{name}2"), office.owner_id] {
    expect Office { ..office, id: spare_id }.hand_to(owner_id).status() == 200
  }

  password = "{name} password"
  change = json.object().put("old_password", password).put("password", password).finish()
  _ = office.owner.put("/password", change)
  office
}

// Here a customer is one employee.
fn as_customer(name: Str, office: Office) -> Customer {
  (owner, spare) = (signed_in(name), signed_in(name))
  Customer {
    people: [owner, office.laptop],
    staff: [office.admin],
    staff_only: ["/admin/*"],
    leavers: [(spare, spare.new_request("POST", "/logout", ""))],
  }
}

fn set_up_employee(name: Str) -> Customer { as_customer(name, set_up_busy_office(name)) }

// Leaves a request open, so that the answers that come through the relay have something to act on.
fn set_up_relayed_office(name: Str) -> Office {
  var office = set_up_busy_office(name)
  move_clock(5h)
  office.laptop = office.laptop.with_port(relay.port)
  expect office.report().text_at("prompt.level") == "request"
  office
}

fn set_up_relayed_employee(name: Str) -> Customer { as_customer(name, set_up_relayed_office(name)) }

fn with_relay(scene: fn()) {
  scenarios.run(main, settings: admin_settings, beside: relay.serve, scene)
}

test "each route keeps employees apart" {
  set_time_limit(5m)
  access_test.run(with_relay, set_up_relayed_employee)
}

test "each kind of answer that the access test makes up takes effect through the relay" {
  (outcome, effect) =
    each(("displayed", "awaiting_answer"), ("deferred", "deferred"), ("booked", "booked"))
  with_relay(() => {
    var office = set_up_relayed_office("ann")
    office.next.answers = [Answer { prompt: 73, outcome: :not_displayed }]
    _ = office.laptop.post("/reports", json.encode(office.next).replace("not_displayed", outcome))
    expect office.admin.get("/admin/overdue").text_at("items.0.overdue_because") == effect
  })
}

// This sends thousands of generated requests, and fails if one breaks a rule in state.stet, causes
// a panic or gets a 500.
test "no sequence of requests breaks a rule" (seed: request_search.Seed) {
  set_time_limit(5m)
  request_search.run(with_server, seed, set_up_employee)
}
