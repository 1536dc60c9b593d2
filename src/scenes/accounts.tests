// Employees' accounts and passwords.
import server/scenarios { anonymous }
import ./scenes { enroll, hire, signed_in, login_of, with_server }

with scenarios

test "only an administrator adds and lists employees" {
  with_server(() => {
    admin = signed_in("root")
    ann_id = hire(admin, "ann")
    expect admin.post("/admin/employees", login_of("ann")).status() == 409
    expect signed_in("ann").post("/admin/employees", login_of("bo")).status() == 403
    expect signed_in("ann").get("/admin/employees").status() == 403

    next = admin.get("/admin/employees?limit=1").text_at("next")
    expect admin.get("/admin/employees?from={next}").text_at("items.0.id") == ann_id
  })
}

test "an employee changes their password, and an administrator resets it" {
  with_server(() => {
    admin = signed_in("root")
    ann_id = hire(admin, "ann")
    change = `{"old_password":"ann password","password":"only ann knows"}`
    ann = anonymous().with_login(signed_in("ann").put("/password", change))
    expect anonymous().post("/login", login_of("ann")).status() == 401

    reset = admin.put("/admin/employees/{ann_id}/password", `{"password":"ann password"}`)
    expect reset.status() == 204
    expect ann.post("/logout", "").status() == 401
    expect signed_in("ann").post("/logout", "").status() == 204
  })
}

test "an employee can't be removed while they have a laptop" {
  with_server(() => {
    admin = signed_in("root")
    (ann_id, bo_id) = (hire(admin, "ann"), hire(admin, "bo"))
    _ = enroll(admin, "x1", ann_id)
    expect admin.delete("/admin/employees/{ann_id}").text_at("error") == "has_laptops"
    expect admin.delete("/admin/employees/{bo_id}").status() == 204
    expect anonymous().post("/login", login_of("bo")).status() == 401
  })
}
