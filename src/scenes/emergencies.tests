// Declaring, listing and closing emergencies, and how they reach a laptop.
import json
import tasks
import server/scenarios { move_clock, power_loss, start }
import ../report { Update }
import ./scenes { declare_for, set_up_office, signed_in, with_server }

with scenarios

test "an emergency is saved until it's closed, and its update can then have another" {
  with_server(() => {
    admin = signed_in("root")
    declared = declare_for(admin, "k")
    expect declared.status() == 201 and declared.text_at("update") == "k"
    expect declared.text_at("message") == "Restart for k."
    expect declared.text_at("declared_at").starts_with("2027-03-01T09:")

    power_loss()
    start([])
    expect admin.get("/admin/emergencies").json_at("items") == "[{declared.body}]"
    second = declare_for(admin, "k")
    expect second.status() == 409 and second.text_at("error") == "already_declared"

    path = "/admin/emergencies/{declared.text_at("id")}"
    expect admin.delete(path).status() == 204
    expect admin.delete(path).status() == 404
    expect admin.get("/admin/emergencies").int_at("items.size") == 0
    expect declare_for(admin, "k").text_at("id") != declared.text_at("id")
  })
}

test "an emergency's update and message each have 1 to 200 bytes" {
  with_server(() => {
    (admin, longest) = (signed_in("root"), "é".repeat(100))
    for (update, message, status) in [
      ("", "m", 400),
      ("k", "", 400),
      (longest + "k", "m", 400),
      ("k", longest + "m", 400),
      (longest, longest, 201),
    ] {
      body = json.object().put("update", update).put("message", message).finish()
      expect admin.post("/admin/emergencies", body).status() == status
    }
  })
}

test "twenty can be open, and they're listed oldest first, even if the clock goes back" {
  with_server(() => {
    admin = signed_in("root")
    for i in 0..20 {
      expect declare_for(admin, "u{i}").status() == 201
      move_clock(-1s)
    }

    extra = declare_for(admin, "k")
    expect extra.status() == 409 and extra.text_at("error") == "too_many"
    expect declare_for(admin, "u3").text_at("error") == "already_declared"

    first = admin.get("/admin/emergencies?limit=19")
    for i in 0..19 { expect first.text_at("items.{i}.update") == "u{i}" }
    rest = admin.get("/admin/emergencies?from={first.text_at("next")}")
    expect rest.text_at("items.0.update") == "u19" and rest.json_at("next") == "null"

    _ = admin.delete("/admin/emergencies/{rest.text_at("items.0.id")}")
    expect declare_for(admin, "k").status() == 201
  })
}

test "of three who declare the same emergency at once, one succeeds" {
  with_server(() => {
    admin = signed_in("root")
    replies = simulate(only: [], () => tasks.map_index(3, _ => declare_for(admin, "k")))
    expect replies.map(reply => reply.status()).sorted() == [201, 409, 409]
    expect admin.get("/admin/emergencies").int_at("items.size") == 1
  })
}

test "an employee can't use the routes for emergencies" {
  with_server(() => {
    office = set_up_office("ann")
    path = "/admin/emergencies/{declare_for(office.admin, "k").text_at("id")}"
    expect declare_for(office.owner, "j").status() == 403
    expect office.owner.get("/admin/emergencies").status() == 403
    expect office.owner.delete(path).status() == 403
  })
}

test "a restart becomes urgent at the next report, and stays so whatever becomes of the emergency" {
  with_server(() => {
    var ann = set_up_office("ann"), bo = set_up_office("bo")
    calm = ann.report().json_at("restart")
    id = declare_for(ann.admin, "kernel").text_at("id")
    expect ann.owner.get(ann.path()).json_at("restart") == calm
    expect ann.admin.get("/admin/overdue").int_at("items.size") == 0

    hurried = ann.report()
    expect hurried.text_at("prompt.level") == "request"
    expect hurried.text_at("restart.emergency.update") == "kernel"
    expect hurried.text_at("restart.emergency.message") == "Restart for kernel."
    expect hurried.text_at("restart.emergency.since") == hurried.text_at("restart.due_at")

    _ = ann.admin.delete("/admin/emergencies/{id}")
    power_loss()
    start([])
    urgency = hurried.json_at("restart.emergency")
    expect ann.report().int_at("restart.deferrals_left") == 1
    expect ann.owner.get(ann.path()).json_at("restart.emergency") == urgency
    expect ann.admin.get("/admin/overdue").json_at("items.0.restart.emergency") == urgency

    late = bo.report()
    expect late.json_at("restart.emergency") == "null"
      and late.int_at("restart.deferrals_left") == 3
    expect late.text_at("restart.due_at").starts_with("2027-03-03T09:")
  })
}

test "of two emergencies that a first report matches, it gets the older" {
  (older, newer) = each(("kernel", "browser"), ("browser", "kernel"))
  with_server(() => {
    var office = set_up_office("ann")
    office.next.updates += [
      Update { id: "browser", severity: :routine, installed_in_boot: "first" },
    ]
    for update in [older, newer] { _ = declare_for(office.admin, update) }
    expect office.report().text_at("restart.emergency.update") == older
  })
}

test "a report and a declaration at the same time agree on which came first" {
  laptop_turn = each(0..2)
  with_server(() => {
    office = set_up_office("ann")
    replies = simulate(only: [], () => tasks.map_index(2, i => {
      if i == laptop_turn { office.send_next() } else { declare_for(office.admin, "kernel") }
    }))

    is_urgent = replies[laptop_turn].json_at("restart.emergency") != "null"
    id = replies[1 - laptop_turn].text_at("id")
    status = office.admin.get("/admin/emergencies/{id}/laptops").text_at("items.0.status")
    expect status == if is_urgent { "awaiting_restart" } else { "not_heard_from" }
  })
}
