// How the routes treat a query's parameters.
import server/scenarios { Reply }
import ../main { with_server }
import ./helpers { add_instrument, add_plan, add_user, log_in }

fn expect_unknown_name(reply: Reply, name: Str) {
  expect reply.status() == 400 and reply.text_at("error") == "unknown_name"
  expect reply.text_at("field") == name
}

test "a misspelt stretch gets 400 for its first unknown name, but only for the plan's owner"
    with scenarios {
  with_server(() => {
    (ann, bo) = (add_user("ann"), add_user("bo"))
    path = "{add_plan(ann)}/tiles"
    for (query, name) in [
      ("start=3&limit=3", "start"),
      ("First=3&Count=3", "First"),
      ("first=3&count=3&x=1", "x"),
      ("first=-1&cuont=3", "cuont"),
      ("first%3D3%26count%3D3", "first=3&count=3"),
      ("?first=3&count=3", "?first"),
    ] {
      expect_unknown_name(ann.get("{path}?{query}"), name)
      expect bo.get("{path}?{query}").status() == 404
    }

    expect ann.get("{path}?=3").text_at("error") == "unknown_name"
    expect ann.get("{path}?").int_at("tiles.size") == 6
    expect ann.get("{path}?&%66irst=3&&count=3&").int_at("tiles.size") == 3
    expect ann.get("/plans?x=1").status() == 200
  })
}

test "bookings get 400 for an unknown name, ahead of any other refusal" with scenarios {
  with_server(() => {
    (a, ann, bo) = (add_instrument(log_in("manager")), add_user("ann"), add_user("bo"))
    path = "{add_plan(ann)}/bookings?instrument={a}"
    for client in [ann, bo] {
      expect_unknown_name(client.get("{path}&exposure_ms=15000&first=3&count=3"), "count")
      expect_unknown_name(client.get("{path}&exposure=15000"), "exposure")
    }
  })
}

type ParameterName = Text where 1 <= it.size <= 100

test "tiles and bookings never ignore a parameter, whatever it's called and wherever it comes" (
  name: ParameterName,
  has_value: Bool,
) with scenarios {
  with_server(() => {
    (a, ann) = (add_instrument(log_in("manager")), add_user("ann"))
    plan = add_plan(ann)
    added = name.percent_encode() + if has_value { "=1" } else { "" }
    for (route, good) in [
      ("tiles", "first=3&count=3"),
      ("bookings", "instrument={a}&exposure_ms=15000&first=3"),
    ] {
      expect ann.get("{plan}/{route}?{good}").status() == 200
      is_repeat = good.split('&').any(parameter => parameter.cut('=').0 == name)
      for query in ["{added}&{good}", good.replace("&", "&{added}&"), "{good}&{added}"] {
        refused = ann.get("{plan}/{route}?{query}")
        expect refused.status() == 400 and refused.text_at("field") == name
        expect refused.text_at("error") == if is_repeat { "bad_request" } else { "unknown_name" }
      }
    }
  })
}

test "every list takes a limit of 1 to 200" with scenarios {
  with_server(() => {
    manager = log_in("manager")
    for path in ["/plans", "/instruments", "/users"] {
      for limit in [1, 200] { expect manager.get("{path}?limit={limit}").status() == 200 }
      for limit in ["0", "201", ""] {
        refused = manager.get("{path}?limit={limit}")
        expect refused.status() == 400 and refused.text_at("field") == "limit"
      }
    }
  })
}
