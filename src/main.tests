// These tests run the real server on a simulated network, disk and clock.
import json
import server/scenarios { Reply, TestClient, anonymous, as_user }

fn with_server(scenario: fn()) {
  scenarios.run(main, settings: ["ADMIN_NAME=root", "ADMIN_PASSWORD=root password"], scenario)
}

fn login_of(name: Str) -> Text {
  json.object().put("name", name).put("password", "{name} password").finish()
}

fn log_in(name: Str) -> TestClient {
  as_user(name).with_login(anonymous().post("/login", login_of(name)))
}

fn enroll(admin: TestClient, name: Str, owner_id: Str) -> Reply {
  admin.post("/admin/laptops", json.object().put("name", name).put("owner", owner_id).finish())
}

test "only an administrator enrolls a laptop, and only for an employee" with scenarios {
  with_server(() => {
    ann_id = anonymous().post("/join", login_of("ann")).text_at("id")
    expect enroll(log_in("root"), "x1", ann_id).status() == 201
    expect enroll(log_in("root"), "x1", "nobody").status() == 400
    expect enroll(log_in("ann"), "x1", ann_id).status() == 403
  })
}
