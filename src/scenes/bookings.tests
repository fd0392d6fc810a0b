// Asking how to book an instrument for a plan, from its start or from partway through.
import json
import tasks
import server/scenarios { Reply, stored_rows }
import ../instrument { Instrument }
import ../main { with_server }
import ../samples {
  flat_scan_json, instrument_json, narrowed, scan_json, slide_scan, slide_scanner,
}
import ./helpers { add_instrument, add_plan, add_user, get_bookings, is_refused, log_in }

test "bookings use the instrument as it is now, and save nothing" with scenarios {
  with_server(() => {
    (manager, ann) = (log_in("manager"), add_user("ann"))
    (plan, a) = (add_plan(ann), add_instrument(manager))
    stored = (stored_rows("plans"), stored_rows("instruments"))
    expect get_bookings(ann, plan, a, 1000).body
      == `{"bookings":[{"first":0,"count":6,"duration_ms":66934,"minutes":2}],"total_minutes":2}`
    expect get_bookings(ann, plan, a, 29_900).int_at("total_minutes") == 8
    expect is_refused(get_bookings(ann, plan, a, 59_951), "too_long")
    expect (stored_rows("plans"), stored_rows("instruments")) == stored

    slow_focus = instrument_json.replace(`"speed":100`, `"speed":1`)
    expect manager.put("/instruments/{a}", slow_focus).status() == 200
    expect get_bookings(ann, plan, a, 1000).json_at("bookings")
      == `[{"first":0,"count":6,"duration_ms":71300,"minutes":2}]`
  })
}

test "bookings that are asked for while the instrument changes come from one version of it"
    with scenarios {
  with_server(() => {
    (manager, ann) = (log_in("manager"), add_user("ann"))
    (plan, a) = (add_plan(ann), add_instrument(manager))
    before = get_bookings(ann, plan, a, 1000).body

    // Its speed would show in any bookings that were let through by the old limits.
    short = instrument_json.replace(`"max":100,"speed":100`, `"max":50,"speed":1`)
    replies = simulate(only: [], () => {
      tasks.map_index(3, i => if i == 1 {
        manager.put("/instruments/{a}", short)
      } else {
        get_bookings(ann, plan, a, 1000)
      })
    })

    expect replies[1].status() == 200
    for i in [0, 2] {
      expect replies[i].body == before or is_refused(replies[i], "beyond_travel")
    }

    expect is_refused(get_bookings(ann, plan, a, 1000), "beyond_travel")
  })
}

test "bookings get 400 for a bad parameter, and then 404 for all but the owner" with scenarios {
  with_server(() => {
    (manager, ann, bo) = (log_in("manager"), add_user("ann"), add_user("bo"))
    (plan, a) = (add_plan(ann), add_instrument(manager))
    for (query, field) in [
      ("exposure_ms=1000", "instrument"),
      ("instrument=&exposure_ms=1000", "instrument"),
      ("instrument={a}", "exposure_ms"),
      ("instrument={a}&exposure_ms=0", "exposure_ms"),
      ("instrument={a}&exposure_ms=1.5", "exposure_ms"),
      ("instrument=unknown&exposure_ms=3600001", "exposure_ms"),
    ] {
      for client in [ann, bo] {
        refused = client.get("{plan}/bookings?{query}")
        expect refused.status() == 400 and refused.text_at("field") == field
      }
    }

    unknown = get_bookings(ann, "/plans/unknown", a, 1000)
    expect unknown.status() == 404 and get_bookings(ann, plan, "unknown", 1000).status() == 404
    expect get_bookings(ann, plan, "x".repeat(10_000), 1000).status() == 404
    for exposure_ms in [1, 3_600_000] {
      expect get_bookings(ann, plan, a, exposure_ms).status()
        == if exposure_ms == 1 { 200 } else { 422 }
      for other in [bo, manager] {
        refused = get_bookings(other, plan, a, exposure_ms)
        expect refused.status() == 404 and refused.body == unknown.body
      }
    }
  })
}

test "a plan that's beyond an instrument's travel gets no bookings, and doesn't change"
    with scenarios {
  with_server(() => {
    (manager, ann) = (log_in("manager"), add_user("ann"))
    plan = add_plan(ann)
    replies = (ann.get(plan).body, ann.get("{plan}/tiles").body)
    snug = samples.snug_instrument()
    a = add_instrument(manager, json.encode(snug))
    expect get_bookings(ann, plan, a, 1000).int_at("bookings.0.duration_ms") == 66_934

    for (axis, narrower) in [
      ("x", Instrument { ..snug, x: narrowed(snug.x, :low) }),
      ("x", Instrument { ..snug, x: narrowed(snug.x, :high) }),
      ("y", Instrument { ..snug, y: narrowed(snug.y, :low) }),
      ("y", Instrument { ..snug, y: narrowed(snug.y, :high) }),
      ("z", Instrument { ..snug, z: narrowed(snug.z, :low) }),
      ("z", Instrument { ..snug, z: narrowed(snug.z, :high) }),
    ] {
      expect manager.put("/instruments/{a}", json.encode(narrower)).status() == 200
      refused = get_bookings(ann, plan, a, 1000)
      expect is_refused(refused, "beyond_travel") and refused.contains("Along {axis},")
      expect (ann.get(plan).body, ann.get("{plan}/tiles").body) == replies
    }

    both = Instrument { ..snug, y: narrowed(snug.y, :high), z: narrowed(snug.z, :low) }
    expect manager.put("/instruments/{a}", json.encode(both)).status() == 200
    refused = get_bookings(ann, plan, a, 59_951)
    expect is_refused(refused, "beyond_travel")
    expect refused.text_at("message")
      == "Along y, the tiles need 40 to 110 µm, and the allowed range is 40 to 109.999 µm."

    expect manager.delete("/instruments/{a}").status() == 204
    expect get_bookings(ann, plan, a, 1000).status() == 404
    expect (ann.get(plan).body, ann.get("{plan}/tiles").body) == replies
  })
}

const far_scan = """
  \{"region":\{"x":1000000,"y":0,"width":1000000,"height":100000},
  "field_of_view":\{"width":100000,"height":100000},"overlap":0,
  "focus_points":[\{"x":0,"y":0,"z":50},\{"x":200,"y":0,"z":50},\{"x":0,"y":100,"z":50}]}
  """

test "tiles that are beyond a metre are saved and listed, and can't be booked" with scenarios {
  with_server(() => {
    (a, ann) = (add_instrument(log_in("manager")), add_user("ann"))
    plan = add_plan(ann, far_scan)
    tiles = ann.get("{plan}/tiles")
    expect tiles.int_at("tiles.size") == 10 and tiles.json_at("tiles.9.x") == "1950000.0000"

    refused = get_bookings(ann, plan, a, 1000)
    expect is_refused(refused, "beyond_travel")
    expect refused.text_at("message")
      == "Along x, the tiles need 1050000 to 1950000 µm, and the allowed range is 0 to 1000 µm."
  })
}

test "a plan that needs over 100 bookings is saved, and its bookings are refused" with scenarios {
  with_server(() => {
    (a, ann) = (add_instrument(log_in("manager")), add_user("ann"))
    plans = [100, 101].map(columns => add_plan(ann, flat_scan_json(rows: 1, columns: columns)))
    most = get_bookings(ann, plans[0], a, 59_950)
    expect most.int_at("bookings.size") == 100 and most.int_at("total_minutes") == 200
    expect is_refused(get_bookings(ann, plans[1], a, 59_950), "too_long")
  })
}

test "a plan that's too long is told whether that's for one booking or for all" with scenarios {
  with_server(() => {
    (a, ann) = (add_instrument(log_in("manager")), add_user("ann"))
    for (scan, exposure_ms, message) in [
      (
        flat_scan_json(rows: 1, columns: 101),
        59_950,
        "The plan would take more than 100 bookings.",
      ),
      (scan_json, 59_951, "The setup and one tile don't fit in a booking."),
    ] {
      refused = get_bookings(ann, add_plan(ann, scan), a, exposure_ms)
      expect is_refused(refused, "too_long") and refused.text_at("message") == message
    }
  })
}

test "a whole slide takes two bookings, whose tiles together are the plan's" with scenarios {
  with_server(() => {
    (b, ann) = (add_instrument(log_in("manager"), slide_scanner), add_user("ann"))
    plan = add_plan(ann, slide_scan)
    expect get_bookings(ann, plan, b, 1200).body
      == `{"bookings":[{"first":0,"count":10251,"duration_ms":14233800,"minutes":240},`
        + `{"first":10251,"count":6030,"duration_ms":8619870,"minutes":150}],"total_minutes":390}`

    first = ann.get("{plan}/tiles?first=0&count=10251")
    second = ann.get("{plan}/tiles?first=10251&count=6030")
    expect second.int_at("rows") == 81 and second.int_at("columns") == 201
    expect second.json_at("tiles.0")
      == `{"row":51,"column":200,"x":69952.0000,"y":25294.7200,"z":3008.1667}`
    expect (first.json_at("tiles") + second.json_at("tiles")).replace("][", ",")
      == ann.get("{plan}/tiles").json_at("tiles")
  })
}

test "a slide's bookings end at the ends of rows, unless that would cost a booking" with scenarios {
  with_server(() => {
    (b, ann) = (add_instrument(log_in("manager"), slide_scanner), add_user("ann"))
    plan = add_plan(ann, slide_scan)
    expect get_bookings(ann, plan, b, 2000).body
      == `{"bookings":[{"first":0,"count":6432,"duration_ms":14300130,"minutes":240},`
        + `{"first":6432,"count":6432,"duration_ms":14300130,"minutes":240},`
        + `{"first":12864,"count":3417,"duration_ms":7878180,"minutes":135}],"total_minutes":615}`
    second = ann.get("{plan}/tiles?first=6432&count=6432")
    expect second.int_at("tiles.0.row") == 32 and second.int_at("tiles.0.column") == 0

    // There's room for 40 of the 81 rows, and 125 tiles of the next.
    expect get_bookings(ann, plan, b, 1560).body
      == `{"bookings":[{"first":0,"count":8165,"duration_ms":14398820,"minutes":240},`
        + `{"first":8165,"count":8116,"duration_ms":14316010,"minutes":240}],"total_minutes":480}`
  })
}

// Gives each booking as (first, count, duration_ms, minutes).
fn bookings_in(reply: Reply) -> List<(Int, Int, Int, Int)> {
  List.filled_by(
    reply.int_at("bookings.size"),
    i => (
      reply.int_at("bookings.{i}.first"),
      reply.int_at("bookings.{i}.count"),
      reply.int_at("bookings.{i}.duration_ms"),
      reply.int_at("bookings.{i}.minutes"),
    ),
  )
}

test "after the instrument has changed, a slide carries on from where it left off" with scenarios {
  with_server(() => {
    (manager, ann) = (log_in("manager"), add_user("ann"))
    b = add_instrument(manager, slide_scanner)
    plan = add_plan(ann, slide_scan)
    expect get_bookings(ann, plan, b, 1200).int_at("bookings.0.count") == 10_251

    quicker = slide_scanner.replace(`"settle_ms":100`, `"settle_ms":50`)
    expect manager.put("/instruments/{b}", quicker).status() == 200
    rest = get_bookings(ann, plan, b, 1200, "10251")
    expect bookings_in(rest) == [(10_251, 6030, 8_318_370, 150)]
    expect rest.int_at("total_minutes") == 150

    whole = get_bookings(ann, plan, b, 1200)
    expect bookings_in(whole) == [(0, 10_653, 14_235_810, 240), (10_653, 5628, 7_803_810, 135)]
    expect get_bookings(ann, plan, b, 1200, "0").body == whole.body
  })
}

test "bookings from partway along a row keep the plan's rows and places" with scenarios {
  with_server(() => {
    (a, ann) = (add_instrument(log_in("manager")), add_user("ann"))
    plan = add_plan(ann)
    expect bookings_in(get_bookings(ann, plan, a, 15_000, "1"))
      == [(1, 2, 90_200, 2), (3, 3, 105_350, 2)]
    expect bookings_in(get_bookings(ann, plan, a, 15_000, "5")) == [(5, 1, 75_050, 2)]
    expect bookings_in(get_bookings(ann, plan, a, 29_000, "2"))
      == [(2, 2, 118_334, 2), (4, 2, 118_200, 2)]
  })
}

test "a bad first gets 400 before the 404s, and one beyond the last tile after them"
    with scenarios {
  with_server(() => {
    (a, ann, bo) = (add_instrument(log_in("manager")), add_user("ann"), add_user("bo"))
    plan = add_plan(ann)
    for first in ["-1", "1.5", "", "1&first=1", "99999999999999999999"] {
      for client in [ann, bo] {
        refused = get_bookings(client, plan, a, 15_000, first)
        expect refused.status() == 400 and refused.text_at("field") == "first"
      }
    }

    for first in ["6", "7", "{Int.max_value()}"] {
      // This exposure would be refused as too long.
      refused = get_bookings(ann, plan, a, 59_951, first)
      expect refused.status() == 400 and refused.text_at("field") == "first"

      unknown = get_bookings(ann, "/plans/unknown", a, 15_000, first)
      expect unknown.status() == 404
      expect get_bookings(bo, plan, a, 15_000, first).body == unknown.body
      expect get_bookings(ann, plan, "unknown", 15_000, first).status() == 404
    }
  })
}

test "only the tiles from first on have to be within travel, and to fit in 100 bookings"
    with scenarios {
  with_server(() => {
    (manager, ann) = (log_in("manager"), add_user("ann"))
    plan = add_plan(ann)
    short = add_instrument(manager, instrument_json.replace(`"y":{"min":0`, `"y":{"min":100`))
    expect is_refused(get_bookings(ann, plan, short, 15_000, "2"), "beyond_travel")
    expect bookings_in(get_bookings(ann, plan, short, 15_000, "3")) == [(3, 3, 105_350, 2)]

    (row, a) = (add_plan(ann, flat_scan_json(rows: 1, columns: 101)), add_instrument(manager))
    expect is_refused(get_bookings(ann, row, a, 59_950, "0"), "too_long")
    expect bookings_in(get_bookings(ann, row, a, 59_950, "1"))
      == List.filled_by(100, i => (i + 1, 1, 120_000, 2))
  })
}

type Settling = Int where 0 <= it <= 40_000
type Settlings = List<Settling> where 1 <= it.size <= 6

test "whoever asks again after each booking images every tile once, however the instrument changes" (
  settlings: Settlings,
) with scenarios {
  with_server(() => {
    (manager, ann) = (log_in("manager"), add_user("ann"))
    twelve_tiles = scan_json.replace(`"height":150`, `"height":290`)
    plan = add_plan(ann, twelve_tiles)
    a = add_instrument(manager)

    var imaged = List<Text>(), done = 0
    while done < 12 {
      settle_ms = settlings[imaged.size % settlings.size]
      changed = instrument_json.replace(`"settle_ms":50`, "\"settle_ms\":{settle_ms}")
      expect manager.put("/instruments/{a}", changed).status() == 200

      (first, count, _, _) = bookings_in(get_bookings(ann, plan, a, 11_000, "{done}"))[0]
      imaged.push(ann.get("{plan}/tiles?first={first}&count={count}").json_at("tiles"))
      done += count
    }

    expect imaged.join("").replace("][", ",") == ann.get("{plan}/tiles").json_at("tiles")
  })
}
