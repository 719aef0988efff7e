// Helpers for the tests that run the real server on a simulated network, disk and clock.
import json
import server/scenarios { TestClient, anonymous, as_user }
import ./main

pub fn with_server(scene: fn()) {
  scenarios.run(main.main, settings: ["ADMIN_NAME=root", "ADMIN_PASSWORD=root's password"], scene)
}

pub fn signed_in(name: Str) -> TestClient {
  login = json.object().put("name", name).put("password", "{name}'s password").finish()
  as_user(name).with_login(anonymous().post("/login", login))
}

// Returns a JSON object that has one field.
pub fn field(name: Str, value: Str) -> Text { json.object().put(name, value).finish() }

pub fn open_kitchen(coordinator: TestClient, name: Str) -> Text {
  coordinator.post("/kitchens", field("name", name)).text_at("id")
}

// Adds an account, and returns a client that's signed in to it.
pub fn enlist(by: TestClient, name: Str, role: Str) -> TestClient {
  expect by.post("/accounts", new_account(name, role)).status() == 201
  signed_in(name)
}

pub fn new_account(name: Str, role: Str) -> Text {
  json.object().put("name", name).put("password", "{name}'s password").put("role", role).finish()
}
