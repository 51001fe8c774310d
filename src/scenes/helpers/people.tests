// Clients who are signed in. "head" is the admin that every scene's server starts with.
import json
import server/scenarios { Reply, TestClient, anonymous, as_user }
import ../../roles { Role }

pub fn log_in(name: Str) -> TestClient {
  as_user(name)
    .with_login(anonymous().post("/login", "name={name}&password={name}+password", :form))
}

pub fn sign_up(name: Str) -> TestClient {
  as_user(name).with_login(anonymous().post("/join", "name={name}&password={name}+password", :form))
}

pub fn set_role(client: TestClient, name: Str, role: Role) -> Reply {
  client.put("/members/{name}/role", json.object().put("role", role.name).finish())
}

pub fn member(name: Str, role: Role) -> TestClient {
  client = sign_up(name)
  expect set_role(log_in("head"), name, role).status() == 204
  client
}
