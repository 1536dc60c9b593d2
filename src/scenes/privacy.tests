// These go through the real routes, including any new ones, and so cover what the proofs leave out:
// signing in, the handlers, and the pages of a list.
import server/scenarios { TestClient, anonymous, day, move_clock }
import server/two_worlds
import ./scenes { Office, enroll, hire, set_up_office, with_server }

with scenarios

// Bo has two laptops, with one of Ann's between them, so that his list has a second page. He sends
// each write once, for the outsiders to copy.
fn set_up() -> (Office, List<TestClient>) {
  var bo = set_up_office("bo"), ann = set_up_office("ann")
  _ = enroll(bo.admin, "bo's spare", bo.owner_id)
  _ = bo.report()
  _ = ann.report()
  move_clock(2 * day)
  _ = bo.owner.post("{bo.path()}/deferrals", "")
  _ = bo.book_in(5h)
  _ = bo.owner.put("/preferences", `{"days":["monday"],"times":["18:00"]}`)
  (ann, [bo.owner, bo.laptop, anonymous()])
}

test "an outsider can't tell whether Ann's laptop exists" {
  set_time_limit(120s)
  two_worlds.run(with_server, worlds => {
    (ann, outsiders) = set_up()
    _ = worlds.secretly(owner: ann.owner, outsiders, () => ann.admin.delete("/admin{ann.path()}"))
    worlds.also_get(["/laptops?limit=1", ann.path()])
  })
}

test "an outsider can't tell that Ann's laptop has reported, or that she has deferred and booked" {
  set_time_limit(120s)
  two_worlds.run(with_server, worlds => {
    (ann, outsiders) = set_up()
    _ = worlds.secretly(owner: ann.owner, outsiders, () => {
      _ = ann.send_next()
      expect ann.owner.post("{ann.path()}/deferrals", "").status() == 200
      ann.book_in(3h)
    })

    worlds.also_get(["/laptops?limit=1", ann.path()])
  })
}

test "an outsider can't tell that Ann's laptop has been handed over" {
  set_time_limit(120s)
  two_worlds.run(with_server, worlds => {
    (ann, outsiders) = set_up()
    cy_id = hire(ann.admin, "cy")
    _ = worlds.secretly(owner: ann.owner, outsiders, () => ann.hand_to(cy_id))
    worlds.also_get(["/laptops?limit=1", ann.path()])
  })
}

test "not even an administrator can tell that Ann has stated her preferences" {
  set_time_limit(120s)
  two_worlds.run(with_server, worlds => {
    (ann, outsiders) = set_up()
    _ = ann.admin.delete("/admin/employees/{hire(ann.admin, "cy")}")
    _ = worlds.secretly(
      owner: ann.owner,
      outsiders: outsiders + [ann.admin],
      () => ann.owner.put("/preferences", `{"days":["tuesday"],"times":["16:00"]}`),
    )
  })
}
