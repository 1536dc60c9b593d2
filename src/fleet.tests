import server/scenarios
import ./scenes { enroll, hire, signed_in, with_server }

with scenarios

test "only an administrator enrolls a laptop, and only for an employee" {
  with_server(() => {
    admin = signed_in("root")
    ann_id = hire(admin, "ann")
    expect enroll(admin, "x1", ann_id).status() == 201
    expect enroll(admin, "x1", "nobody").status() == 400
    expect enroll(signed_in("ann"), "x1", ann_id).status() == 403
  })
}
