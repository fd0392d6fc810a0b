// Saving, reading, listing and deleting plans.
import json
import tasks
import server/scenarios { Reply, TestClient, kill, start, stored_rows }
import ../main { with_server }
import ../samples
import ../scan { Scan }
import ./helpers { add_plan, add_user, log_in, plan_path, save_plan }

test "a user reads back their scan, and nobody else can read or delete it" with scenarios {
  with_server(() => {
    (ann, bo) = (add_user("ann"), add_user("bo"))
    saved = save_plan(ann)
    path = plan_path(saved)
    expect bo.get(path).status() == 404 and bo.delete(path).status() == 404
    expect bo.get("/plans").int_at("plans.size") == 0
    expect ann.get(path).body == saved.body
    expect json.decode<Scan>(saved.json_at("scan")) == samples.sample_scan()
  })
}

test "a saved scan that's sent again with new heights makes a new plan" with scenarios {
  with_server(() => {
    ann = add_user("ann")
    plan = add_plan(ann)
    tiles = ann.get("{plan}/tiles").body

    var scan = ann.get(plan).json_at("scan")
    for z in [50, 52, 48] { scan = scan.replace("\"z\":{z}.0000", "\"z\":{z + 5}") }
    remounted = save_plan(ann, scan: scan)
    expect remounted.status() == 201 and plan_path(remounted) != plan
    expect remounted.json_at("lowest_z") == "53.3000"
    expect remounted.json_at("highest_z") == "56.5000"
    expect ann.get("{plan}/tiles").body == tiles
  })
}

test "the manager can't see or delete a user's plan" with scenarios {
  with_server(() => {
    (manager, ann) = (log_in("manager"), add_user("ann"))
    path = add_plan(ann)
    expect manager.get(path).status() == 404 and manager.get("{path}/tiles").status() == 404
    expect manager.delete(path).status() == 404
    expect manager.get("/plans").int_at("plans.size") == 0
    expect ann.get(path).status() == 200
  })
}

test "plans are listed in pages, newest first" with scenarios {
  with_server(() => {
    ann = add_user("ann")
    for name in ["a", "b", "c"] { _ = save_plan(ann, name) }

    first = ann.get("/plans?limit=2")
    expect first.text_at("plans.0.name") == "c" and first.text_at("plans.1.name") == "b"
    second = ann.get("/plans?limit=2&from={first.text_at("next")}")
    expect second.int_at("plans.size") == 1 and second.text_at("plans.0.name") == "a"
    expect second.json_at("next") == "null"
  })
}

test "a page has 50 plans unless it's given a limit" with scenarios {
  with_server(() => {
    ann = add_user("ann")
    for number in 0..=50 { expect save_plan(ann, "{number}").status() == 201 }

    first = ann.get("/plans")
    expect first.int_at("plans.size") == 50
    for i in 0..50 { expect first.text_at("plans.{i}.name") == "{50 - i}" }
    second = ann.get("/plans?from={first.text_at("next")}")
    expect second.int_at("plans.size") == 1 and second.text_at("plans.0.name") == "0"
    expect second.json_at("next") == "null"
  })
}

test "a deleted plan's id isn't given to a later one" with scenarios {
  with_server(() => {
    ann = add_user("ann")
    path = add_plan(ann)
    expect ann.delete(path).status() == 204
    kill()
    start([])
    expect save_plan(ann).status() == 201 and ann.get(path).status() == 404
  })
}

// With `only: []` there are no faults, and just the order of the server's tasks changes.
test "when two requests delete the same plan, only one succeeds" with scenarios {
  with_server(() => {
    ann = add_user("ann")
    path = add_plan(ann)
    statuses = simulate(only: [], () => tasks.map_index(2, _ => ann.delete(path).status()))
    expect statuses.has(204) and statuses.has(404)
    expect ann.get(path).status() == 404
  })
}

test "a plan is saved once for each idempotency key, and survives a crash" with scenarios {
  with_server(() => {
    ann = add_user("ann")
    for _ in 0..2 {
      expect save_plan(ann.with_header("idempotency-key", "k")).status() == 201
    }

    kill()
    start([])
    expect ann.get("/plans").int_at("plans.size") == 1
  })
}

fn save_with_key(client: TestClient, i: Int) -> Reply {
  save_plan(client.with_header("idempotency-key", "key-{i}"))
}

// This runs many times, each with a different fault inside `simulate`: a crash, a power loss, a
// full disk or a failed sync, at each write and sync in turn.
test "whatever fails, an acknowledged plan is kept and a retry doesn't save it twice"
    with scenarios {
  with_server(() => {
    ann = add_user("ann")
    replies = simulate(() => tasks.map_index(3, i => save_with_key(ann, i)))

    // A client that got no reply can't tell if its plan was saved, so it tries again.
    retries = tasks.map_index(3, i => save_with_key(ann, i))
    expect retries.all(reply => reply.status() == 201)
    for i, reply in replies {
      if reply.end is :status(201) { expect retries[i].text_at("id") == reply.text_at("id") }
    }

    expect stored_rows("plans").size == 3
  })
}
