// How one administrator takes over from another.
import json
import server/scenarios { Reply, TestClient, anonymous, start }
import ./scenes { enroll, login_of, set_up_office, signed_in, with_server }

with scenarios

fn start_with_admin(name: Str) {
  start(["ADMIN_NAME={name}", "ADMIN_PASSWORD={name} password"])
}

fn log_in(name: Str) -> Reply { anonymous().post("/login", login_of(name)) }

fn remove(admin: TestClient, id: Str) -> Reply { admin.delete("/admin/employees/{id}") }

fn reset(admin: TestClient, id: Str, password: Str) -> Reply {
  admin.put("/admin/employees/{id}/password", json.object().put("password", password).finish())
}

fn is_outranked(reply: Reply) -> Bool {
  reply.status() == 403 and reply.text_at("error") == "outranked"
}

test "a later administrator shuts out an earlier one, whose laptops' keys keep working" {
  with_server(() => {
    var office = set_up_office("ann")
    (root, root_id) = (copy office.admin, log_in("root").text_at("id"))
    roots_laptop = enroll(root, "root's laptop", root_id).text_at("id")
    start_with_admin("kim")
    (kim, kim_id) = (signed_in("kim"), log_in("kim").text_at("id"))
    for admin in [root, kim] {
      expect is_outranked(remove(admin, kim_id))
        and is_outranked(reset(admin, kim_id, "all mine now"))
    }

    expect reset(kim, root_id, "a new password").status() == 204
    expect root.get("/admin/laptops").status() == 401 and log_in("root").status() == 401
    expect office.report().status() == 200
    again = anonymous().post("/login", `{"name":"root","password":"a new password"}`)
    expect again.status() == 200

    expect remove(kim, root_id).text_at("error") == "has_laptops"
    expect kim.delete("/admin/laptops/{roots_laptop}").status() == 204
    expect remove(kim, root_id).status() == 204
    expect anonymous().with_login(again).get("/admin/laptops").status() == 401
    expect office.report().status() == 200

    start_with_admin("root")
    expect log_in("root").status() == 401 and office.report().status() == 200
    expect office.owner.get(office.path()).status() == 200 and log_in("ann").status() == 200
  })
}
