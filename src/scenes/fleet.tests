// Enrolling and removing laptops, their keys, and the administrators' lists.
import tasks
import server/scenarios { anonymous, day, wait }
import ./scenes { enroll, hire, set_up_office, signed_in, with_server }

with scenarios

test "only an administrator enrolls a laptop, and only for an employee" {
  with_server(() => {
    admin = signed_in("root")
    ann_id = hire(admin, "ann")
    expect enroll(admin, "x1", ann_id).status() == 201
    expect enroll(admin, "x1", "nobody").status() == 400
    expect enroll(signed_in("ann"), "x1", ann_id).status() == 403
  })
}

test "an administrator sees every laptop, and an employee only their own" {
  with_server(() => {
    admin = signed_in("root")
    anns = enroll(admin, "ann's x1", hire(admin, "ann")).text_at("id")
    bos = enroll(admin, "bo's x1", hire(admin, "bo")).text_at("id")
    all = admin.get("/admin/laptops")
    expect all.int_at("items.size") == 2
    expect all.text_at("items.0.owner_name") == "ann" and all.text_at("items.1.owner_name") == "bo"

    ann = signed_in("ann")
    expect ann.get("/laptops").int_at("items.size") == 1
    expect ann.get("/laptops/{anns}").text_at("name") == "ann's x1"
    expect ann.get("/laptops/{bos}").status() == 404

    expect admin.delete("/admin/laptops/{anns}").status() == 204
    expect admin.delete("/admin/laptops/{anns}").status() == 404
    expect ann.get("/laptops").int_at("items.size") == 0
  })
}

test "a new key ends the old one and starts the sequence again, but keeps the deadline" {
  with_server(() => {
    var office = set_up_office("ann")
    due = office.report().text_at("restart.due_at")
    replaced = office.admin.post("/admin{office.path()}/key", "")
    expect office.report().status() == 401

    office.laptop = anonymous().with_login(replaced, token_at: "key")
    office.next.sequence = 1
    expect office.report().text_at("restart.due_at") == due

    expect office.admin.delete("/admin{office.path()}").status() == 204
    expect office.report().status() == 401
  })
}

test "the overdue list has the longest overdue first, says why, and loses a laptop that restarts" {
  with_server(() => {
    var cy = set_up_office("cy"), bo = set_up_office("bo"), ann = set_up_office("ann")
    _ = ann.report()
    wait(1h)
    _ = bo.report()
    wait(day)
    _ = cy.report()
    expect ann.admin.get("/admin/overdue").int_at("items.size") == 0

    wait(day)
    bo.next.presenting = true
    _ = bo.report()
    first = ann.admin.get("/admin/overdue?limit=1")
    expect first.text_at("items.0.id") == ann.id
    expect first.text_at("items.0.overdue_because") == "offline"

    rest = ann.admin.get("/admin/overdue?from={first.text_at("next")}")
    expect rest.int_at("items.size") == 1 and rest.text_at("items.0.owner") == bo.owner_id
    expect rest.text_at("items.0.owner_name") == "bo"
    expect rest.text_at("items.0.overdue_because") == "presenting"

    ann.next.boot = "second"
    _ = ann.report()
    expect ann.admin.get("/admin/overdue").text_at("items.0.id") == bo.id
  })
}

test "a list names each owner while employees come and go" {
  with_server(() => {
    office = set_up_office("ann")
    _ = simulate(only: [], () => tasks.map_index(3, i => match i {
      0 => enroll(office.admin, "bo's laptop", hire(office.admin, "bo"))
      1 => {
        _ = office.admin.delete("/admin{office.path()}")
        office.admin.delete("/admin/employees/{office.owner_id}")
      }
      else => {
        list = office.admin.get("/admin/laptops")
        for at in 0..list.int_at("items.size") {
          expect list.text_at("items.{at}.name")
            == list.text_at("items.{at}.owner_name") + "'s laptop"
        }

        list
      }
    }))
  })
}
