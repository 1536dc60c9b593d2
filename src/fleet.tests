import server/scenarios
import ./scenes { enroll, hire, signed_in, with_server }

with scenarios

test "only an administrator enrolls a laptop, and only for an employee" {
  with_server(() => {
    admin = signed_in("root")
    ann_id = hire(admin, "ann")
    expect enroll(admin, "x1", ann_id).status() == 201
    expect enroll(admin, "x1", "nobody").status() == 400
    expect enroll(signed_in("ann"), "x1", ann_id).status() == 403
  })
}

test "an administrator sees every laptop, and an employee only their own" {
  with_server(() => {
    admin = signed_in("root")
    anns = enroll(admin, "ann's x1", hire(admin, "ann")).text_at("id")
    bos = enroll(admin, "bo's x1", hire(admin, "bo")).text_at("id")
    expect admin.get("/admin/laptops").int_at("items.size") == 2

    ann = signed_in("ann")
    expect ann.get("/laptops").int_at("items.size") == 1
    expect ann.get("/laptops/{anns}").text_at("name") == "ann's x1"
    expect ann.get("/laptops/{bos}").status() == 404

    expect admin.delete("/admin/laptops/{anns}").status() == 204
    expect admin.delete("/admin/laptops/{anns}").status() == 404
    expect ann.get("/laptops").int_at("items.size") == 0
  })
}
