// A scene runs the real server on a simulated network, disk, clock and mail relay. Those here are
// about the server as a whole, and scenes/ has a file for each subject.
import server/access_test { Customer }
import server/request_search
import server/scenarios { Reply, anonymous, mail_relay_address }
import server/two_worlds
import ./samples { scan_json }
import ./scenes/helpers {
  add_instrument, add_plan, add_user, forgot_password, get_bookings, invitation_code, log_in,
  reset_code, save_plan, set_password, user_path,
}

pub fn with_server(scenario: fn()) {
  settings = [
    "SMTP={mail_relay_address("smtp")}",
    "MAIL_FROM=facility@example.com",
    "MANAGER_EMAIL=manager@example.com",
    "MANAGER_PASSWORD=manager password",
  ]

  scenarios.run(main, settings: settings, scenario)
}

test "anyone may ask whether the server is up" with scenarios {
  with_server(() => { expect anonymous().get("/healthz").status() == 200 })
}

test "a request's body has at most 65,536 bytes" with scenarios {
  with_server(() => {
    ann = add_user("ann")
    body = "\{\"name\":\"slide 1\",\"scan\":{scan_json}}".pad_end(65_536)
    expect ann.post("/plans", body).status() == 201
    refused = ann.post("/plans", "{body} ")
    expect refused.status() == 413 and refused.text_at("error") == "too_large"
  })
}

fn expect_words_if_refused(reply: Reply) {
  if reply.status() < 400 { return }
  expect reply.text_at("message").split_text(": ").last() != reply.text_at("error")
}

test "no refusal has just its code for a message, whoever sends what to which route"
    with scenarios {
  with_server(() => {
    (manager, ann) = (log_in("manager"), add_user("ann"))
    (code, plan) = (invitation_code("bo"), add_plan(ann))
    paths = [
      "/login",
      "/password",
      "/password/forgot",
      "/users",
      user_path(manager, 0),
      "/plans",
      "{plan}/tiles",
      "{plan}/bookings",
      plan,
      "/instruments",
      "/instruments/unknown",
      "/logout",
    ]

    bodies: List<Text> = ["", "\{", "[]", "\{}"]
      + [`"manager@example.com"`, `"a@b"`, "\"{code}\"", `""`, "1"].flat_map(value => [
        "\{\"email\":{value}}",
        "\{\"email\":{value},\"code\":{value},\"password\":\"short\"}",
      ])

    for client in [anonymous(), ann, manager] {
      for path in paths {
        for method in ["GET", "DELETE"] { expect_words_if_refused(client.call(method, path, "")) }
        for body in bodies {
          for method in ["POST", "PUT"] { expect_words_if_refused(client.call(method, path, body)) }
        }
      }
    }
  })
}

test "whoever tries too often is told so in words, and how long to wait" with scenarios {
  with_server(() => {
    code = invitation_code("ann")
    for _ in 0..70 {
      _ = (forgot_password("stranger"), set_password(code, "short"))
    }

    for refused in [forgot_password("stranger"), set_password(code, "short")] {
      expect refused.status() == 429 and refused.text_at("error") == "too_many"
      expect refused.header("retry-after").to_int() is some(1..=60)
      expect_words_if_refused(refused)
    }
  })
}

// Each user is a customer of their own. The next three tests find each route by themselves.
fn set_up_customer(name: Str, scan: Str) -> Customer {
  (owner, spare) = (add_user(name), log_in(name))
  expect save_plan(owner, "{name}'s slide", scan).status() == 201

  // The password is too short, so this leaves a code that the search can still use.
  expect set_password(reset_code(name), "short").status() == 400

  Customer {
    people: [owner],
    staff: [log_in("manager")],
    staff_only: ["/users", "/users/*", "POST PUT DELETE /instruments/*"],
    leavers: [(spare, spare.new_request("POST", "/logout", ""))],
  }
}

// `two_worlds` can't be given the request for a stretch, since it would then try every combination
// of the scene's words in its three inputs.
fn set_up_with_queries(name: Str) -> Customer {
  customer = set_up_customer(name, scan_json)
  owner = customer.people[0]
  plan = "/plans/{owner.get("/plans").text_at("plans.0.id")}"
  expect owner.get("{plan}/tiles?first=1&count=2").status() == 200
  instrument = add_instrument(customer.staff[0])
  expect get_bookings(owner, plan, instrument, 1000).status() == 200
  customer
}

test "each route keeps users apart" with scenarios {
  set_time_limit(5m)

  // Every user may read every instrument, and ask for their own plans' bookings on it.
  access_test.run(with_server, set_up_with_queries, [
    :shared("GET /instruments/*"),
    :shared_input("GET /plans/:id/bookings", "instrument"),
  ])
}

// This sends thousands of generated requests, and fails if one breaks a rule in state.stet, causes
// a panic or gets a 500.
test "no sequence of requests breaks a rule" (seed: request_search.Seed) with scenarios {
  request_search.run(with_server, seed, set_up_with_queries)
}

// `two_worlds` tries every word and number in its scene in each of the three inputs of a plan's
// bookings, in every combination. So these have no numbers but 0 and 1.
const unit_scan = """
  \{"region":\{"x":0,"y":0,"width":1,"height":1},
  "field_of_view":\{"width":1,"height":1},"overlap":0,
  "focus_points":[\{"x":0,"y":0,"z":0},\{"x":1,"y":0,"z":0},\{"x":0,"y":1,"z":0}]}
  """

const unit_instrument = """
  \{"name":"A",
  "x":\{"min":0,"max":1,"speed":1},
  "y":\{"min":0,"max":1,"speed":1},
  "z":\{"min":0,"max":1,"speed":1},
  "settle_ms":0,"setup_minutes":0,"slot_minutes":1,"max_slots":1}
  """

// This runs in two worlds, and Ann saves her plan in only one. Then Bo and a guest try every
// route, and the test fails if they're sent anything different.
test "nobody else can tell that Ann has a plan" with scenarios {
  set_time_limit(5m)
  two_worlds.run(with_server, worlds => {
    (ann, bo) =
      (set_up_customer("ann", unit_scan).people[0], set_up_customer("bo", unit_scan).people[0])
    _ = add_instrument(log_in("manager"), unit_instrument)
    _ = worlds.secretly(
      owner: ann,
      outsiders: [bo, anonymous()],
      () => save_plan(ann, "secret", unit_scan),
    )
  })
}
