// Adding, reading, replacing and removing instruments.
import tasks
import server/scenarios { TestClient, anonymous, becomes_true, kill, start, stored_rows }
import ../main { with_server }
import ../samples { instrument_json }
import ./helpers {
  add_instrument, add_user, expect_bad_field, log_in, restart_with_manager, save_plan, too_fine,
  user_path,
}

test "a manager adds an instrument, and every user can read it" with scenarios {
  with_server(() => {
    (manager, ann) = (log_in("manager"), add_user("ann"))
    expect ann.post("/instruments", instrument_json).status() == 403
    expect ann.get("/instruments").body == `{"instruments":[],"next":null}`

    added = manager.post("/instruments", instrument_json)
    id = added.text_at("id")
    expect added.status() == 201
    expect added.body
      == "\{\"id\":\"{id}\",\"name\":\"A\","
        + `"x":{"min":0.0000,"max":1000.0000,"speed":900},`
        + `"y":{"min":0.0000,"max":1000.0000,"speed":300},`
        + `"z":{"min":0.0000,"max":100.0000,"speed":100},`
        + `"settle_ms":50,"setup_minutes":1,"slot_minutes":1,"max_slots":2}`

    kill()
    start([])
    expect ann.get("/instruments/{id}").body == added.body
    expect ann.get("/instruments").json_at("instruments") == "[{added.body}]"
    expect ann.get("/instruments/unknown").status() == 404
    expect anonymous().get("/instruments").status() == 401
    expect anonymous().get("/instruments/{id}").status() == 401
  })
}

test "instruments are listed in pages, oldest first" with scenarios {
  with_server(() => {
    manager = log_in("manager")
    ids = List.filled_by(3, _ => add_instrument(manager))

    first = manager.get("/instruments?limit=2")
    expect [first.text_at("instruments.0.id"), first.text_at("instruments.1.id")] == ids[..2]
    second = manager.get("/instruments?limit=2&from={first.text_at("next")}")
    expect second.int_at("instruments.size") == 1 and second.text_at("instruments.0.id") == ids[2]
    expect second.json_at("next") == "null"
  })
}

test "only a manager replaces or removes an instrument, which keeps its id and its place"
    with scenarios {
  with_server(() => {
    (manager, ann) = (log_in("manager"), add_user("ann"))
    (id, later) = (add_instrument(manager), add_instrument(manager))
    (path, listed) = ("/instruments/{id}", ann.get("/instruments").body)
    renamed = instrument_json.replace(`"A"`, `"B"`)
    expect ann.put(path, renamed).status() == 403 and ann.delete(path).status() == 403
    expect manager.put("/instruments/unknown", renamed).status() == 404
    expect ann.get("/instruments").body == listed

    replaced = manager.put(path, renamed)
    expect replaced.status() == 200
    expect replaced.text_at("id") == id and replaced.text_at("name") == "B"
    expect ann.get("/instruments").json_at("instruments")
      == "[{replaced.body},{ann.get("/instruments/{later}").body}]"

    expect manager.delete(path).status() == 204 and manager.delete(path).status() == 404
    expect ann.get(path).status() == 404 and manager.put(path, renamed).status() == 404
    expect ann.get("/instruments").text_at("instruments.0.id") == later
  })
}

// Adding this instrument, and replacing the one at `path` with it, both get this 400.
fn expect_bad_instrument(manager: TestClient, path: Str, body: Str, field: Str, reason: Str) {
  for reply in [manager.post("/instruments", body), manager.put(path, body)] {
    expect_bad_field(reply, field, reason)
  }
}

test "a bad instrument is told which field is wrong, and changes nothing" with scenarios {
  with_server(() => {
    manager = log_in("manager")
    path = "/instruments/{add_instrument(manager)}"
    listed = manager.get("/instruments").body
    for (good, bad, field, reason) in [
      (`"name":"A",`, "", "name", "is needed"),
      (`"min":0,`, "", "x.min", "is needed"),
      (`"settle_ms":50,`, "", "settle_ms", "is needed"),
      (`"setup_minutes":1,`, "", "setup_minutes", "is needed"),
      (`"name":"A"`, `"name":""`, "name", "must have 1 to 200 characters"),
      (`"name":"A"`, `"id":"a","name":"A"`, "id", "isn't a known field"),
      (`"speed":900`, `"speed":1.5`, "x.speed", "must be a whole number"),
      (`"speed":900`, `"speed":1e-5`, "x.speed", "can't have an exponent"),
      (`"x":{"min":0`, `"x":{"min":1000.001`, "x", "must have a min that doesn't exceed its max"),
      (`"y":{"min":0`, `"y":{"min":-1000000.001`, "y.min", "must be -1000000 to 1000000"),
      (`"max":100,`, `"max":100.1234,`, "z.max", too_fine),
      (`"max":100,`, `"max":100.12345,`, "z.max", too_fine),
      (`"max":100,`, `"max":1.0012345e2,`, "z.max", too_fine),
    ] {
      expect_bad_instrument(manager, path, instrument_json.replace(good, bad), field, reason)
    }

    expect manager.put("/instruments/unknown", "\{}").status() == 400
    expect manager.get("/instruments").body == listed
  })
}

test "each whole number of an instrument may be at its limits, and not beyond" with scenarios {
  with_server(() => {
    manager = log_in("manager")
    path = "/instruments/{add_instrument(manager)}"
    for (field, lead, given, low, high) in [
      ("y.speed", `"speed":`, 300, 1, 1_000_000),
      ("settle_ms", `"settle_ms":`, 50, 0, 60_000),
      ("setup_minutes", `"setup_minutes":`, 1, 0, 1_440),
      ("slot_minutes", `"slot_minutes":`, 1, 1, 1_440),
      ("max_slots", `"max_slots":`, 2, 1, 1_000),
    ] {
      for value in [low - 1, low, high, high + 1] {
        body = instrument_json.replace("{lead}{given}", "{lead}{value}")
        if low <= value <= high {
          expect manager.put(path, body).int_at(field) == value
        } else {
          expect_bad_instrument(manager, path, body, field, "must be {low} to {high}")
        }
      }
    }

    // An axis needn't have any room to move.
    expect manager.put(path, instrument_json.replace(`"max":100,`, `"max":0,`)).status() == 200
  })
}

test "an instrument that's replaced while it's being removed doesn't come back" with scenarios {
  with_server(() => {
    manager = log_in("manager")
    path = "/instruments/{add_instrument(manager)}"
    statuses = simulate(only: [], () => {
      tasks.map_index(3, i => if i == 1 {
        manager.put(path, instrument_json).status()
      } else {
        manager.delete(path).status()
      })
    })

    expect statuses[1] is 200 | 404 and (statuses[0], statuses[2]) is (204, 404) | (404, 204)
    expect stored_rows("instruments").is_empty()
  })
}

test "an instrument outlasts the manager who added it" with scenarios {
  with_server(() => {
    first = log_in("manager")
    path = "/instruments/{add_instrument(first)}"
    expect save_plan(first).status() == 201
    restart_with_manager("second")
    second = log_in("second")
    expect second.delete(user_path(second, 0)).status() == 204
    expect becomes_true(1m, () => stored_rows("plans").is_empty())

    expect first.delete(path).status() == 401
    expect second.put(path, instrument_json).status() == 200
  })
}
