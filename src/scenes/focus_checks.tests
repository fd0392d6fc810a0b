// The two checks on a new plan's focus: its tiles' heights are within the margin, and its points
// agree with their plane.
import server/scenarios { Reply, start, stored_rows }
import ../main { with_server }
import ../samples { scan_json, slide_scan, slide_scanner }
import ./helpers { add_instrument, add_user, is_refused, log_in, plan_path, save_plan }

// The sample scan with other points. Its heights rise along x from 0, through the one that's given.
fn sloping(x: Str, z: Str) -> Text {
  scan_json
    .replace(`"z":50`, `"z":0`)
    .replace(`"x":200,"y":0,"z":52`, "\"x\":{x},\"y\":0,\"z\":{z}")
    .replace(`"z":48`, `"z":0`)
}

const nearly_in_line = """
  \{"region":\{"x":0,"y":0,"width":10000,"height":10000},
  "field_of_view":\{"width":1000,"height":1000},"overlap":100,
  "focus_points":[\{"x":0,"y":0,"z":50},\{"x":5000,"y":5002,"z":51},\{"x":10000,"y":10000,"z":50}]}
  """

test "heights far from the measured ones are refused, unless the margin allows them"
    with scenarios {
  with_server(() => {
    ann = add_user("ann")
    refused = save_plan(ann, scan: nearly_in_line)
    expect is_refused(refused, "focus_beyond_margin")
    expect refused.text_at("message")
      == "The tiles' focus heights would be -4450 to 4550 µm, and the allowed range is -50 to 151 µm."
        + " Measure points nearer the region's corners."

    start(["FOCUS_MARGIN=4499.999"])
    expect is_refused(save_plan(ann, scan: nearly_in_line), "focus_beyond_margin")
    expect ann.get("/plans").int_at("plans.size") == 0

    start(["FOCUS_MARGIN=4500"])
    saved = save_plan(ann, scan: nearly_in_line)
    expect saved.status() == 201
    expect saved.json_at("lowest_z") == "-4450.0000" and saved.json_at("highest_z") == "4550.0000"
  })
}

test "the margin is 100 if it isn't set, and exactly that is accepted, above or below"
    with scenarios {
  with_server(() => {
    ann = add_user("ann")
    for (sign, field) in [("", "highest_z"), ("-", "lowest_z")] {
      saved = save_plan(ann, scan: sloping("130", "{sign}130"))
      expect saved.status() == 201 and saved.json_at(field) == "{sign}230.0000"
      expect is_refused(
        save_plan(ann, scan: sloping("129.999", "{sign}129.999")),
        "focus_beyond_margin",
      )
    }

    expect stored_rows("plans").size == 2
  })
}

test "a height is rounded before it's compared with the margin" with scenarios {
  with_server(() => {
    (ann, sign) = (add_user("ann"), each("", "-"))
    start(["FOCUS_MARGIN=0"])

    // The last column is at 0.00104545… in the first of these, and at 0.00105504… in the second.
    expect save_plan(ann, scan: sloping("220", "{sign}0.001")).status() == 201
    expect is_refused(save_plan(ann, scan: sloping("218", "{sign}0.001")), "focus_beyond_margin")
  })
}

test "a height that's beyond a metre is refused for that, and not for the margin" with scenarios {
  with_server(() => {
    another_point = each("", `,{"x":0,"y":100,"z":5000}`)  // This one disagrees, too.
    scan = sloping("0.001", "10").replace("}]}", "}{another_point}]}")
    refused = save_plan(add_user("ann"), scan: scan)
    expect is_refused(refused, "focus_out_of_range")
  })
}

test "a saved plan gives the same replies after the margin has been narrowed" with scenarios {
  with_server(() => {
    (ann, steep) = (add_user("ann"), sloping("130", "130"))
    saved = save_plan(ann.with_header("idempotency-key", "k"), scan: steep)
    path = plan_path(saved)
    tiles = ann.get("{path}/tiles")
    expect tiles.int_at("tiles.size") == 6

    start(["FOCUS_MARGIN=0"])
    expect ann.get(path).body == saved.body and ann.get("{path}/tiles").body == tiles.body
    expect save_plan(ann.with_header("idempotency-key", "k"), scan: steep).body == saved.body
    expect is_refused(save_plan(ann, scan: steep), "focus_beyond_margin")

    level = save_plan(ann)
    expect level.status() == 201
    expect level.json_at("lowest_z") == "48.3000" and level.json_at("highest_z") == "51.5000"
  })
}

// The plane through the slide's four points is at 3003 here.
fn slide_with_fifth_point(z: Str) -> Text {
  slide_scan.replace("}]}", "},\{\"x\":40000,\"y\":22000,\"z\":{z}}]}")
}

fn expect_disagreement(reply: Reply, point: Int, distance: Str, limit: Str) {
  expect is_refused(reply, "focus_points_disagree")
  expect reply.text_at("message")
    == "scan.focus_points[{point}] is {distance} µm from the fitted plane, and the limit is"
      + " {limit} µm. Check every point, since the wrong one may be another."
}

test "a scan with a mistyped height is refused, and exactly the limit is accepted" with scenarios {
  with_server(() => {
    ann = add_user("ann")
    for (z, distance) in [("8003", "4000"), ("3128.001", "100.0008"), ("2877.999", "100.0008")] {
      expect_disagreement(save_plan(ann, scan: slide_with_fifth_point(z)), 4, distance, "100")
    }

    // All four are equally far from the plane, and the tiles are beyond the margin too.
    expect_disagreement(save_plan(ann, scan: slide_scan.replace("3006", "8006")), 0, "1250", "100")
    expect stored_rows("plans").is_empty()

    for z in ["3003", "3128", "2878"] {
      expect save_plan(ann, scan: slide_with_fifth_point(z)).status() == 201
    }

    three_points = slide_scan.replace(`,{"x":70000,"y":34000,"z":3006}`, "")
    expect save_plan(ann, scan: three_points.replace("3012", "8012")).status() == 201
  })
}

test "a wider margin raises the limit on focus points, and a saved plan outlasts it"
    with scenarios {
  with_server(() => {
    (b, ann) = (add_instrument(log_in("manager"), slide_scanner), add_user("ann"))
    start(["FOCUS_MARGIN=0"])
    expect save_plan(ann, scan: slide_with_fifth_point("3128")).status() == 201
    refused = save_plan(ann, scan: slide_with_fifth_point("3128.001"))
    expect_disagreement(refused, 4, "100.0008", "100")

    mistyped = slide_with_fifth_point("8003")
    start(["FOCUS_MARGIN=3999.999"])
    expect_disagreement(save_plan(ann, scan: mistyped), 4, "4000", "3999.999")

    start(["FOCUS_MARGIN=4000"])
    saved = save_plan(ann, scan: mistyped)
    expect saved.json_at("lowest_z") == "3994.0144" and saved.json_at("highest_z") == "4011.9856"
    plan = plan_path(saved)
    paths = [plan, "{plan}/tiles", "{plan}/bookings?instrument={b}&exposure_ms=1200"]
    replies = paths.map(path => ann.get(path))

    start(["FOCUS_MARGIN=100"])
    expect_disagreement(save_plan(ann, scan: mistyped), 4, "4000", "100")
    for i, path in paths {
      expect replies[i].status() == 200 and ann.get(path).body == replies[i].body
    }
  })
}
