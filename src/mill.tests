// Helpers for tests that run the real server on a simulated network, disk and clock.
import json
import server/scenarios { Reply, TestClient, anonymous, as_user }

pub const admin_settings: List<Text> = ["ADMIN_NAME=admin", "ADMIN_PASSWORD=admin pass phrase"]

pub fn try_password(name: Str, password: Str) -> Reply {
  anonymous().post("/login", json.object().put("name", name).put("password", password).finish())
}

pub fn log_in(name: Str) -> TestClient {
  as_user(name).with_login(try_password(name, "{name} pass phrase"))
}

pub fn add_account(admin: TestClient, name: Str, role: Str) -> TestClient {
  account = json.object().put("name", name).put("password", "{name} pass phrase").put("role", role)
  expect admin.post("/accounts", account.finish()).status() == 201
  log_in(name)
}

pub data Mill { admin: TestClient, operator: TestClient, lab: TestClient, metallurgist: TestClient }

// Makes the staff's accounts, and declares the kinds of test and the processes.
pub fn open_mill() -> Mill {
  admin = log_in("admin")
  metallurgist = add_account(admin, "metallurgist", "metallurgist")
  declarations = [
    ("/kinds/chemistry", `{"required":true}`),
    ("/kinds/tensile", `{"required":true}`),
    ("/kinds/micrograph", `{"required":false}`),
    ("/processes/anneal", `{"invalidates":["tensile","micrograph"]}`),
    ("/processes/skin-pass", `{"invalidates":[]}`),
    ("/processes/recoil", `{"invalidates":[]}`),
    ("/processes/shear", `{"invalidates":[]}`),
  ]
  for (path, body) in declarations { expect metallurgist.put(path, body).status() == 200 }

  operator = add_account(admin, "operator", "operator")
  lab = add_account(admin, "lab", "lab")
  Mill { admin, operator, lab, metallurgist }
}

pub fn refusal(reply: Reply) -> Text { "{reply.status()} {reply.text_at("error")}" }
