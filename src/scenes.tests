// Helpers for scenes, which run the real server on a simulated network, disk and clock. Each starts
// on Monday 2027-03-01, just after 09:00.
import json
import server/scenarios { Reply, TestClient, anonymous, as_user }
import ./main

pub fn with_server(scene: fn()) {
  scenarios.run(main.main, settings: ["ADMIN_NAME=root", "ADMIN_PASSWORD=root password"], scene)
}

pub fn try_login(name: Str, password: Str) -> Reply {
  anonymous().post("/login", json.object().put("name", name).put("password", password).finish())
}

pub fn signed_in(name: Str) -> TestClient {
  as_user(name).with_login(try_login(name, "{name} password"))
}

pub fn new_user(name: Str, role: Str) -> Text {
  json.object().put("name", name).put("password", "{name} password").put("role", role).finish()
}

pub fn added(admin: TestClient, name: Str, role: Str) -> TestClient {
  expect admin.post("/users", new_user(name, role)).status() == 201
  signed_in(name)
}
