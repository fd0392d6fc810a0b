// The steps and checks that several subjects' scenes share. Someone called "ann" has the address
// ann@example.com and the password "ann password".
import json
import server/scenarios {
  Checkpoint, Reply, TestClient, anonymous, as_user, becomes_true, checkpoint, last_as_reply, start,
}
import ../samples { instrument_json, scan_json }

pub fn try_login(email: Str, password: Str) -> Reply {
  anonymous().post("/login", json.object().put("email", email).put("password", password).finish())
}

pub fn log_in(name: Str) -> TestClient {
  as_user(name).with_login(try_login("{name}@example.com", "{name} password"))
}

pub fn invite(client: TestClient, name: Str) -> Reply {
  client.post("/users", "\{\"email\":\"{name}@example.com\"}")
}

pub fn set_password(code: Str, password: Str) -> Reply {
  anonymous().post("/password", "\{\"code\":\"{code}\",\"password\":\"{password}\"}")
}

pub fn forgot_password(name: Str) -> Reply {
  anonymous().post("/password/forgot", "\{\"email\":\"{name}@example.com\"}")
}

// Waits for a mail to this user, and returns the code in the latest.
pub fn mailed_code(since: Checkpoint, name: Str) -> Text {
  to = "MAIL {name}@example.com"
  expect becomes_true(20s, () => not since.outgoing_calls(to).is_empty())
  last_as_reply(since.outgoing_calls(to)).body.words().last() else panic("the mail is empty")
}

pub fn invitation_code(name: Str) -> Text {
  since = checkpoint()
  expect invite(log_in("manager"), name).status() == 201
  mailed_code(since, name)
}

pub fn reset_code(name: Str) -> Text {
  since = checkpoint()
  expect forgot_password(name).status() == 202
  mailed_code(since, name)
}

pub fn add_user(name: Str) -> TestClient {
  expect set_password(invitation_code(name), "{name} password").status() == 204
  log_in(name)
}

// The path of whoever is at this position in the list of users.
pub fn user_path(manager: TestClient, position: Int) -> Text {
  "/users/{manager.get("/users").text_at("users.{position}.id")}"
}

pub fn restart_with_manager(name: Str) {
  start(["MANAGER_EMAIL={name}@example.com", "MANAGER_PASSWORD={name} password"])
}

pub fn save_plan(client: TestClient, name: Str = "slide", scan: Str = scan_json) -> Reply {
  client.post("/plans", "\{\"name\":\"{name}\",\"scan\":{scan}}")
}

// Saves a plan that has to be accepted, and returns its path.
pub fn add_plan(client: TestClient, scan: Str = scan_json) -> Text {
  saved = save_plan(client, scan: scan)
  expect saved.status() == 201
  plan_path(saved)
}

pub fn plan_path(saved: Reply) -> Text { "/plans/{saved.text_at("id")}" }

// Returns the new instrument's id.
pub fn add_instrument(manager: TestClient, body: Str = instrument_json) -> Text {
  added = manager.post("/instruments", body)
  expect added.status() == 201
  added.text_at("id")
}

// `plan` is a path, and `instrument` is an id. `first` is text, so that it can be a bad one.
pub fn get_bookings(
  client: TestClient,
  plan: Str,
  instrument: Str,
  exposure_ms: Int,
  first: Str? = none,
) -> Reply {
  rest = if first is some(place) { "&first={place}" } else { "" }
  client.get("{plan}/bookings?instrument={instrument}&exposure_ms={exposure_ms}{rest}")
}

pub fn is_refused(reply: Reply, code: Str) -> Bool {
  reply.status() == 422 and reply.text_at("error") == code
}

pub const too_fine = "must have at most 3 decimal places"

pub fn expect_bad_field(reply: Reply, field: Str, reason: Str) {
  expect reply.status() == 400 and reply.text_at("field") == field
  expect reply.text_at("message") == "{field}: {reason}"
}
