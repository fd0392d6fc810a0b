// Getting a plan's tiles, or a stretch of them.
import server/scenarios { kill, start }
import ../main { with_server }
import ./helpers { add_plan, add_user, expect_bad_field, log_in }

test "a rerun gives the same tiles, even after a restart" with scenarios {
  with_server(() => {
    ann = add_user("ann")
    path = "{add_plan(ann)}/tiles"
    first = ann.get(path)
    expect first.int_at("tiles.size") == 6
    expect first.json_at("tiles.3") == `{"row":1,"column":2,"x":230.0000,"y":110.0000,"z":50.1000}`

    kill()
    start([])
    expect ann.get(path).body == first.body
    expect add_user("bo").get(path).status() == 404
  })
}

test "a stretch has just the tiles that were asked for, and the whole plan's size" with scenarios {
  with_server(() => {
    ann = add_user("ann")
    path = "{add_plan(ann)}/tiles"
    expect ann.get("{path}?first=2&count=2").body
      == `{"name":"slide","rows":2,"columns":3,"tiles":[`
        + `{"row":0,"column":2,"x":230.0000,"y":40.0000,"z":51.5000},`
        + `{"row":1,"column":2,"x":230.0000,"y":110.0000,"z":50.1000}]}`

    whole = ann.get(path)
    expect ann.get("{path}?first=0&count=6").body == whole.body
    expect ann.get("{path}?first=5&count=1").json_at("tiles") == "[{whole.json_at("tiles.5")}]"
  })
}

test "a bad stretch gets 400, but only for the plan's owner" with scenarios {
  with_server(() => {
    (manager, ann, bo) = (log_in("manager"), add_user("ann"), add_user("bo"))
    path = "{add_plan(ann)}/tiles"
    for query in [
      "first=5&count=2",
      "first=6&count=1",
      "first=0&count=0",
      "first=-1&count=1",
      "first=1.5&count=1",
      "first=1&count=1.5",
      "first=2",
      "count=2",
      "first=&count=",
      "first=",
      "first={Int.max_value()}&count={Int.max_value()}",
      "first=0&count=99999999999999999999",
    ] {
      expect ann.get("{path}?{query}").status() == 400
      for other in [bo, manager] {
        refused = other.get("{path}?{query}")
        expect refused.status() == 404
        expect refused.body == other.get("/plans/unknown/tiles?{query}").body
      }
    }

    expect bo.get("{path}?first=0&count=1").status() == 404
  })
}

test "a stretch is told if it lacks a count, or runs past the last tile" with scenarios {
  with_server(() => {
    ann = add_user("ann")
    path = "{add_plan(ann)}/tiles"
    expect_bad_field(ann.get("{path}?first=2"), "count", "is needed with first")
    expect ann.get("{path}?first=5&count=2").text_at("message")
      == "The stretch has to be within the plan's 6 tiles."
  })
}
