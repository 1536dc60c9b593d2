// Helpers for the tests that run the real server on a simulated network, disk and clock.
import json
import server/scenarios { Reply, TestClient, anonymous, as_user }
import ./main

pub fn with_server(scenario: fn()) {
  scenarios.run(main.main, settings: ["ADMIN_NAME=root", "ADMIN_PASSWORD=root password"], scenario)
}

pub fn login_of(name: Str) -> Text {
  json.object().put("name", name).put("password", "{name} password").finish()
}

pub fn signed_in(name: Str) -> TestClient {
  as_user(name).with_login(anonymous().post("/login", login_of(name)))
}

// Returns the new employee's id.
pub fn hire(admin: TestClient, name: Str) -> Text {
  admin.post("/admin/employees", login_of(name)).text_at("id")
}

pub fn enroll(admin: TestClient, name: Str, owner_id: Str) -> Reply {
  admin.post("/admin/laptops", json.object().put("name", name).put("owner", owner_id).finish())
}
