// Helpers for the tests that run the real server on a simulated network, disk and clock.
import json
import server/scenarios { Reply, TestClient, anonymous, as_user }
import ./access { Role }
import ./main

pub fn with_server(scene: fn()) {
  scenarios.run(main.main, settings: ["ADMIN_NAME=ada", "ADMIN_PASSWORD=ada password"], scene)
}

pub fn log_in(name: Str) -> TestClient {
  as_user(name)
    .with_login(anonymous().post("/login", "name={name}&password={name}+password", :form))
}

pub fn join(name: Str) -> Reply {
  anonymous().post("/join", "name={name}&password={name}+password", :form)
}

pub fn set_role(admin: TestClient, member_id: Str, role: Role) -> Reply {
  admin.put("/members/{member_id}/role", "\{\"role\":\"{role}\"}")
}

pub fn hire(admin: TestClient, name: Str, role: Role) -> TestClient {
  joined = join(name)
  expect set_role(admin, joined.text_at("id"), role).status() == 200
  as_user(name).with_login(joined)
}

// Adds a node, and returns its id.
pub fn add(planner: TestClient, parent: Int, name: Str, weight: Int) -> Int {
  body = json.object().put("parent", parent).put("name", name).put("weight", weight)
  planner.post("/nodes", body.finish()).int_at("id")
}
