// Handing a laptop to another employee.
import tasks
import server/scenarios { Reply, TestClient, kill, power_loss, start }
import ../calendar { monday, tuesday, wednesday }
import ../report { Answer }
import ./scenes {
  Office, declare_for, enroll, hire, set_up_office, signed_in, skip_to, with_server,
}

with scenarios

const tuesday_at_four = "2027-03-02T16:00:00Z"

data Colleague { id: Text, client: TestClient }

fn hire_bob(admin: TestClient) -> Colleague {
  bob = Colleague { id: hire(admin, "bob"), client: signed_in("bob") }
  expect bob.client.put("/preferences", `{"days":["tuesday"],"times":["16:00"]}`).status() == 200
  bob
}

// Ann's laptop has reported from 09:00 to 10:00, and it's now 10:02.
fn about_to_hand_over() -> (Office, Colleague) {
  var x1 = set_up_office("ann")
  bob = hire_bob(x1.admin)
  expect x1.report_between(monday + 9h, monday + 10h)
    .text_at("suggested_time")
    .starts_with("2027-03-01T12:30")
  skip_to(monday + 10h + 2m)
  (x1, bob)
}

// Leaves out the times that are bookable, which move with the clock.
fn summary(reply: Reply, prefix: Str = "") -> List<Text> {
  [
    "id", "name", "last_seen_at", "restart.updates", "restart.due_at", "restart.deferrals_left",
    "restart.emergency",
  ].map(field => reply.json_at("{prefix}{field}"))
}

test "a laptop that's handed over keeps its restart, key and sequence" {
  with_server(() => {
    var (x1, bob) = about_to_hand_over()
    before = x1.admin.get("/admin/laptops")
    handed = x1.hand_to(bob.id)
    expect handed.status() == 200 and summary(handed) == summary(before, "items.0.")
    expect handed.text_at("owner") == bob.id and handed.text_at("owner_name") == "bob"
    expect handed.text_at("restart.updates.0.id") == "kernel"
    expect handed.text_at("restart.due_at").starts_with("2027-03-03T09:00")
    expect handed.int_at("restart.deferrals_left") == 3
    expect x1.admin.get("/admin/laptops").json_at("items.0") == handed.body

    x1.next.sequence -= 1
    repeated = x1.report()
    expect repeated.status() == 409 and repeated.text_at("error") == "stale"
    skip_to(monday + 10h + 5m)
    expect x1.report().text_at("suggested_time").starts_with("2027-03-02T16:00")
  })
}

test "only the new owner sees and books it, and naming him again changes nothing" {
  is_named_again = each(false, true)
  with_server(() => {
    var (x1, bob) = about_to_hand_over()
    _ = x1.hand_to(bob.id)
    expect bob.client.get("/laptops").text_at("items.0.id") == x1.id
    expect x1.owner.get("/laptops").int_at("items.size") == 0
    expect x1.owner.get(x1.path()).status() == 404
    expect x1.book(tuesday_at_four).status() == 404
    expect x1.owner.delete("{x1.path()}/booking").status() == 404
    expect x1.owner.post("{x1.path()}/deferrals", "").status() == 404

    _ = x1.report_between(monday + 10h + 5m, monday + 10h + 10m)
    expect Office { ..x1, owner: bob.client }.book(tuesday_at_four).status() == 200
    _ = x1.report_between(monday + 10h + 15m, monday + 11h)
    if is_named_again { expect x1.hand_to(bob.id).status() == 200 }

    booked = x1.report_between(monday + 11h + 5m, tuesday + 16h)
    expect booked.text_at("prompt.level") == "booked_countdown"
    expect booked.int_at("prompt.seconds_left") == 600
  })
}

test "the old owner's booking is dropped" {
  with_server(() => {
    var (x1, bob) = about_to_hand_over()
    expect x1.book("2027-03-01T12:30:00Z").status() == 200
    expect x1.hand_to(bob.id).json_at("restart.booked_for") == "null"
    skip_to(monday + 12h + 30m)
    expect x1.report().text_at("prompt.level") == "reminder"
  })
}

test "the old owner's account can then be removed, and the new owner's can't" {
  with_server(() => {
    var (x1, bob) = about_to_hand_over()
    early = x1.admin.delete("/admin/employees/{x1.owner_id}")
    expect early.status() == 409 and early.text_at("error") == "has_laptops"

    _ = x1.hand_to(bob.id)
    expect x1.admin.delete("/admin/employees/{x1.owner_id}").status() == 204
    expect x1.report().status() == 200
    refused = x1.admin.delete("/admin/employees/{bob.id}")
    expect refused.status() == 409 and refused.text_at("error") == "has_laptops"
    expect x1.hand_to(x1.owner_id).status() == 400
  })
}

test "an urgent restart stays urgent, and keeps its place in the administrators' lists" {
  with_server(() => {
    var x1 = set_up_office("ann"), later = set_up_office("cy")
    bob = hire_bob(x1.admin)
    _ = x1.report_between(monday + 9h, monday + 9h + 25m)
    skip_to(monday + 9h + 28m)
    exposed = "/admin/emergencies/{declare_for(x1.admin, "kernel").text_at("id")}/laptops"
    _ = x1.report_between(monday + 9h + 30m, monday + 10h)
    _ = later.report()

    skip_to(monday + 10h + 2m)
    handed = x1.hand_to(bob.id)
    expect handed.text_at("restart.due_at").starts_with("2027-03-01T09:30")
    expect handed.text_at("restart.emergency.since") == handed.text_at("restart.due_at")
    expect handed.int_at("restart.deferrals_left") == 1
    for path in ["/admin/laptops", "/admin/overdue", exposed] {
      list = x1.admin.get(path)
      expect list.text_at("items.0.id") == x1.id and list.text_at("items.1.id") == later.id
      expect list.text_at("items.0.owner") == bob.id and list.text_at("items.0.owner_name") == "bob"
    }

    expect x1.admin.get(exposed).text_at("items.0.status") == "awaiting_restart"
    _ = x1.report_between(monday + 10h + 5m, monday + 10h + 5m)
    skip_to(monday + 10h + 7m)
    deferred = bob.client.post("{x1.path()}/deferrals", "")
    expect deferred.text_at("restart.deferred_until").starts_with("2027-03-01T14:07")
    expect deferred.int_at("restart.deferrals_left") == 0
  })
}

test "a laptop that has never reported can be handed over" {
  with_server(() => {
    var x1 = set_up_office("ann")
    handed = x1.hand_to(hire(x1.admin, "bob"))
    expect handed.status() == 200 and handed.text_at("owner_name") == "bob"
    expect handed.json_at("last_seen_at") == "null" and handed.json_at("restart") == "null"
    expect x1.report().status() == 200
  })
}

test "only an administrator hands over a laptop, and only a known one to a known employee" {
  with_server(() => {
    (x1, bob) = about_to_hand_over()
    for client in [x1.owner, bob.client] {
      expect Office { ..x1, admin: client }.hand_to(bob.id).status() == 403
    }

    for owner_id in [bob.id, "nobody"] {
      expect Office { ..x1, id: "unknown" }.hand_to(owner_id).status() == 404
    }

    expect x1.admin.put("/admin/laptops/unknown/owner", `{}`).status() == 404
    for refused in [x1.hand_to("nobody"), x1.admin.put("/admin{x1.path()}/owner", `{}`)] {
      expect refused.status() == 400 and refused.text_at("field") == "owner"
    }

    expect x1.admin.get("/admin/laptops").text_at("items.0.owner") == x1.owner_id
  })
}

test "a handover is saved, and so are the deferrals that the old owner used" {
  is_power_loss = each(false, true)
  with_server(() => {
    var (x1, bob) = about_to_hand_over()
    _ = x1.hand_to(bob.id)
    if is_power_loss { power_loss() } else { kill() }
    start([])
    expect bob.client.get(x1.path()).text_at("restart.due_at").starts_with("2027-03-03T09:00")
    expect x1.report().status() == 200

    skip_to(wednesday + 10h)
    expect bob.client.post("{x1.path()}/deferrals", "").int_at("restart.deferrals_left") == 2
    expect x1.hand_to(x1.owner_id).int_at("restart.deferrals_left") == 3
    if is_power_loss { power_loss() } else { kill() }
    start([])
    expect x1.hand_to(bob.id).int_at("restart.deferrals_left") == 2
  })
}

test "the old owner can't see the laptop by repeating a request" {
  with_server(() => {
    (x1, bob) = about_to_hand_over()
    ann = Office { ..x1, owner: x1.owner.with_header("idempotency-key", "same") }
    booked = ann.book(tuesday_at_four)
    expect booked.status() == 200
    expect ann.book(tuesday_at_four).body == booked.body

    _ = x1.hand_to(bob.id)
    expect ann.book(tuesday_at_four).status() == 404

    // Nor can she tell whether it still exists.
    _ = x1.admin.delete("/admin{x1.path()}")
    expect ann.book(tuesday_at_four).status() == 404
  })
}

test "a booking by the old owner at the same time as the handover never stands" {
  admin_turn = each(0..3)
  with_server(() => {
    var x1 = set_up_office("ann")
    bob_id = hire(x1.admin, "bob")
    prompt = x1.report().int_at("prompt.number")
    x1.next.answers = [Answer { prompt, outcome: :booked, at: monday + 14h }]
    replies = simulate(only: [], () => tasks.map_index(3, i => match (i + 3 - admin_turn) % 3 {
      0 => x1.hand_to(bob_id)
      1 => x1.send_next()
      else => x1.book(tuesday_at_four)
    }))

    expect replies[admin_turn].status() == 200 and replies[(admin_turn + 1) % 3].status() == 200
    saved = x1.admin.get("/admin/laptops")
    expect saved.text_at("items.0.owner") == bob_id
    expect saved.json_at("items.0.restart.booked_for") == "null"
  })
}

test "of a handover and the new owner's removal at the same time, just one succeeds" {
  handover_turn = each(0..2)
  with_server(() => {
    x1 = set_up_office("ann")
    bob_id = hire(x1.admin, "bob")
    replies = simulate(only: [], () => tasks.map_index(2, i => {
      if i == handover_turn {
        x1.hand_to(bob_id)
      } else {
        x1.admin.delete("/admin/employees/{bob_id}")
      }
    }))

    statuses = (replies[handover_turn].status(), replies[1 - handover_turn].status())
    owner = x1.admin.get("/admin/laptops").text_at("items.0.owner_name")
    expect statuses == if owner == "bob" { (200, 409) } else { (400, 204) }
  })
}
