// Tests of the whole server, which find each route by themselves.
import json
import server/access_test { Customer }
import server/request_search
import server/scenarios { day, wait }
import ./policy { Severity }
import ./report { Answer, Update }
import ./scenes { enroll, set_up_office, signed_in, with_server }

with scenarios

// Here a customer is one employee.
fn set_up_employee(name: Str) -> Customer {
  var office = set_up_office(name)
  office.next.updates =
    Severity.all.map(severity => Update { id: severity.name, severity, installed_in_boot: "first" })
  _ = office.report()

  wait(2 * day, jumps: 2)
  office.next.answers = [
    Answer { prompt: 1, outcome: :displayed },
    Answer { prompt: 2, outcome: :deferred },
  ]
  expect office.report().status() == 200
  _ = office.owner.post("{office.path()}/deferrals", "")
  office.next.answers = [Answer { prompt: 2, outcome: :booked, at: Clock.now() + 3h }]
  expect office.report().text_at("reason") == "booked"
  booking = json.object().put("at", "{Clock.now() + 3h}").finish()
  _ = office.owner.put("{office.path()}/booking", booking)
  _ = office.owner.delete("{office.path()}/booking")
  _ = office.owner.put("{office.path()}/booking", booking)

  _ = office.owner.put("/preferences", `{"days":["friday"],"times":["16:00"]}`)

  // The tests copy this request. Otherwise they'd replace the key that `office.laptop` is using.
  spare_id = enroll(office.admin, "{name}'s spare", office.owner_id).text_at("id")
  _ = office.admin.post("/admin/laptops/{spare_id}/key", "")

  password = "{name} password"
  change = json.object().put("old_password", password).put("password", password).finish()
  _ = office.owner.put("/password", change)

  (owner, spare) = (signed_in(name), signed_in(name))
  Customer {
    people: [owner, office.laptop],
    staff: [office.admin],
    staff_only: ["/admin/*"],
    leavers: [(spare, spare.new_request("POST", "/logout", ""))],
  }
}

test "each route keeps employees apart" {
  set_time_limit(5m)
  access_test.run(with_server, set_up_employee)
}

// This sends thousands of generated requests, and fails if one breaks a rule in state.stet, causes
// a panic or gets a 500.
test "no sequence of requests breaks a rule" (seed: request_search.Seed) {
  set_time_limit(5m)
  request_search.run(with_server, seed, set_up_employee)
}
