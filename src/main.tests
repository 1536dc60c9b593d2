// Tests of the whole server, which find each route by themselves.
import json
import server/access_test { Customer }
import server/request_search
import server/scenarios { day, wait }
import ./policy { Severity }
import ./report { Answer, Update }
import ./scenes { set_up_office, signed_in, with_server }

with scenarios

// Here a customer is one employee.
fn set_up_employee(name: Str) -> Customer {
  var office = set_up_office(name)
  office.next.updates =
    Severity.all.map(severity => Update { id: severity.name, severity, installed_in_boot: "first" })
  _ = office.report()

  wait(2 * day)
  office.next.answers = [
    Answer { prompt: 1, outcome: :deferred },
    Answer { prompt: 2, outcome: :displayed },
  ]
  _ = office.report()
  _ = office.owner.post("{office.path()}/deferrals", "")

  password = "{name} password"
  change = json.object().put("old_password", password).put("password", password).finish()
  _ = office.owner.put("/password", change)

  (owner, spare) = (signed_in(name), signed_in(name))
  Customer {
    people: [owner, office.laptop],
    staff: [office.admin],
    staff_only: ["/admin/*"],
    leavers: [(spare, spare.new_request("POST", "/logout", ""))],
  }
}

test "each route keeps employees apart" {
  set_time_limit(5m)
  access_test.run(with_server, set_up_employee)
}

// This sends thousands of generated requests, and fails if one breaks a rule in state.stet, causes
// a panic or gets a 500.
test "no sequence of requests breaks a rule" (seed: request_search.Seed) {
  request_search.run(with_server, seed, set_up_employee)
}
