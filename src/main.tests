// Tests of the whole server, which find each route by themselves.
import json
import server/access_test { Customer }
import server/request_search
import server/scenarios
import ./scenes { enroll, hire, signed_in, with_server }

with scenarios

// Here a customer is one employee.
fn set_up_employee(name: Str) -> Customer {
  admin = signed_in("root")
  _ = enroll(admin, "{name}'s laptop", hire(admin, name))
  passwords =
    json.object().put("old_password", "{name} password").put("password", "{name} password")
  _ = signed_in(name).put("/password", passwords.finish())
  (owner, spare) = (signed_in(name), signed_in(name))
  Customer {
    people: [owner],
    staff: [admin],
    staff_only: ["/admin/*"],
    leavers: [(spare, spare.new_request("POST", "/logout", ""))],
  }
}

test "each route keeps employees apart" {
  set_time_limit(5m)
  access_test.run(with_server, set_up_employee)
}

// This sends thousands of generated requests, and fails if one breaks a rule in state.stet, causes
// a panic or gets a 500.
test "no sequence of requests breaks a rule" (seed: request_search.Seed) {
  request_search.run(with_server, seed, set_up_employee)
}
