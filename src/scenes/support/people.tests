// What a scene's people do to get in, and what the office does with their accounts.
import json
import server/scenarios { anonymous, as_user, Reply, start, TestClient }

pub fn try_login(name: Str) -> Reply {
  anonymous().post("/login", "name={name}&password={name}+password", :form)
}

pub fn log_in(name: Str) -> TestClient { as_user(name).with_login(try_login(name)) }

pub fn add_member(by: TestClient, name: Str) -> Reply {
  by.post("/members", json.object().put("name", name).put("password", "{name} password").finish())
}

// Has the office add a member, and returns them logged in.
pub fn new_member(name: Str) -> TestClient {
  expect add_member(log_in("office"), name).status() == 201
  log_in(name)
}

pub fn disable(by: TestClient, name: Str) -> Int {
  by.post("/members/{name.percent_encode()}/disable", "").status()
}

pub fn restart_with_office(name: Str) {
  start(["OFFICE_NAME={name}", "OFFICE_PASSWORD={name} password"])
}

// For a generated action. `everyone` has their clients in this order.
pub type Person = ann | bo | office

pub fn everyone() -> List<TestClient> { [new_member("ann"), new_member("bo"), log_in("office")] }
