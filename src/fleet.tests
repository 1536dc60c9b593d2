import server/scenarios { anonymous }
import ./scenes { enroll, hire, set_up_office, signed_in, with_server }

with scenarios

test "only an administrator enrolls a laptop, and only for an employee" {
  with_server(() => {
    admin = signed_in("root")
    ann_id = hire(admin, "ann")
    expect enroll(admin, "x1", ann_id).status() == 201
    expect enroll(admin, "x1", "nobody").status() == 400
    expect enroll(signed_in("ann"), "x1", ann_id).status() == 403
  })
}

test "an administrator sees every laptop, and an employee only their own" {
  with_server(() => {
    admin = signed_in("root")
    anns = enroll(admin, "ann's x1", hire(admin, "ann")).text_at("id")
    bos = enroll(admin, "bo's x1", hire(admin, "bo")).text_at("id")
    expect admin.get("/admin/laptops").int_at("items.size") == 2

    ann = signed_in("ann")
    expect ann.get("/laptops").int_at("items.size") == 1
    expect ann.get("/laptops/{anns}").text_at("name") == "ann's x1"
    expect ann.get("/laptops/{bos}").status() == 404

    expect admin.delete("/admin/laptops/{anns}").status() == 204
    expect admin.delete("/admin/laptops/{anns}").status() == 404
    expect ann.get("/laptops").int_at("items.size") == 0
  })
}

test "a new key ends the old one and starts the sequence again, but keeps the deadline" {
  with_server(() => {
    var office = set_up_office("ann")
    due = office.report().text_at("restart.due_at")
    replaced = office.admin.post("/admin{office.path()}/key", "")
    expect office.report().status() == 401

    office.laptop = anonymous().with_login(replaced, token_at: "key")
    office.next.sequence = 1
    expect office.report().text_at("restart.due_at") == due

    expect office.admin.delete("/admin{office.path()}").status() == 204
    expect office.report().status() == 401
  })
}
