// Which scans are refused because they're malformed, or can't be planned.
import server/scenarios { anonymous, stored_rows }
import ../main { with_server }
import ../samples { scan_json }
import ./helpers { add_user, expect_bad_field, is_refused, save_plan, too_fine }

test "a scan that makes no sense is refused, and isn't saved" with scenarios {
  with_server(() => {
    ann = add_user("ann")
    for (good, bad) in [
      (`"width":280`, `"width":0`),
      (`"width":280`, `"width":1000000.001`),
      (`"width":280`, `"width":280.0001`),
      (`"height":80`, `"height":-80`),
      (`"overlap":10`, `"overlap":-1`),
      (`"overlap":10`, `"overlap":80`),
      (`"width":100`, `"width":10`),
      (`"z":50`, `"z":1e300`),
      (`{"x":0,"y":0,"z":50},`, ""),
    ] {
      expect save_plan(ann, scan: scan_json.replace(good, bad)).status() == 400
    }

    expect save_plan(ann, name: "").status() == 400
    expect save_plan(anonymous()).status() == 401
    expect stored_rows("plans").is_empty()
  })
}

test "a plan has at most 200 focus points, and 200 characters in its name" with scenarios {
  with_server(() => {
    ann = add_user("ann")
    point = `{"x":0,"y":0,"z":50},`
    expect save_plan(ann, "é".repeat(200), scan_json.replace(point, point.repeat(198))).status()
      == 201
    expect save_plan(ann, scan: scan_json.replace(point, point.repeat(199))).status() == 400
    expect save_plan(ann, "é".repeat(201)).status() == 400
  })
}

test "a length with too many decimal places is told that the limit is three" with scenarios {
  with_server(() => {
    ann = add_user("ann")
    for z in ["50.1234", "50.12345", "50.123456789012345", "5.012345e1"] {
      refused = save_plan(ann, scan: scan_json.replace(`"z":50`, "\"z\":{z}"))
      expect_bad_field(refused, "scan.focus_points[0].z", too_fine)
    }

    for z in ["50.123", "50.12300"] {
      expect save_plan(ann, scan: scan_json.replace(`"z":50`, "\"z\":{z}")).status() == 201
    }

    wide = scan_json.replace(`"width":100`, `"width":100.00000000000001`)
    expect_bad_field(save_plan(ann, scan: wide), "scan.field_of_view.width", too_fine)
  })
}

// Each length in `scan_json`, as its field, the text before it, and its value.
const lengths: List<(Text, Text, Int)> = [
  ("region.x", `"region":{"x":`, 0),
  ("region.y", `"region":{"x":0,"y":`, 0),
  ("region.width", `"width":`, 280),
  ("region.height", `"height":`, 150),
  ("field_of_view.width", `"width":`, 100),
  ("field_of_view.height", `"height":`, 80),
  ("overlap", `"overlap":`, 10),
  ("focus_points[0].x", `[{"x":`, 0),
  ("focus_points[1].y", `"x":200,"y":`, 0),
  ("focus_points[2].z", `"z":`, 48),
]

// Ways to write the number that's one in the given decimal place above `whole`.
fn spellings(whole: Int, place: Int) -> List<Text> {
  fraction = "0".repeat(place - 1) + "1"
  digits = if whole == 0 { "1" } else { "{whole}{fraction}" }
  [
    "{whole}.{fraction}",
    "{whole}.{fraction}000000000000000000000",
    "\"{whole}.{fraction}\"",
    "{digits}e-{place}",
    "0.000{digits}E{digits.size + 3 - place}",
  ]
}

test "a length's value decides the answer, whichever it is and however it's written"
    with scenarios {
  with_server(() => {
    ann = add_user("ann")
    for (field, lead, whole) in lengths {
      for place in [1, 2, 3, 4, 5, 6, 15, 19, 400] {
        for written in spellings(whole, place) {
          reply = save_plan(ann, scan: scan_json.replace("{lead}{whole}", "{lead}{written}"))
          if place <= 3 {
            expect reply.status() == 201
            expect reply.json_at("scan.{field}".replace("[", ".").replace("]", ""))
              == "{whole}.{"0".repeat(place - 1)}1{"0".repeat(4 - place)}"
          } else {
            expect_bad_field(reply, "scan.{field}", too_fine)
          }
        }
      }
    }
  })
}

test "a number that's refused for another reason is still given that reason" with scenarios {
  with_server(() => {
    ann = add_user("ann")
    for (good, bad, message) in [
      (`"overlap":10`, `"overlap":1e300`, "scan.overlap: is out of range"),
      (`"overlap":10`, `"overlap":2.00000012345e6`, "scan.overlap: is out of range"),
      (`"overlap":10`, `"overlap":1000000.001`, "scan.overlap: must be 0 to 1000000"),
      (`"overlap":10`, `"gap":1.23456,"overlap":1.23456`, "scan.gap: isn't a known field"),
      (`{"width":100,"height":80}`, "1.23456", "scan.field_of_view: must be an object"),
    ] {
      refused = save_plan(ann, scan: scan_json.replace(good, bad))
      expect refused.status() == 400 and refused.text_at("message") == message
    }
  })
}

test "a plan says how many tiles it takes, and too many are refused" with scenarios {
  with_server(() => {
    ann = add_user("ann")
    saved = save_plan(ann)
    expect saved.int_at("rows") == 2 and saved.int_at("columns") == 3
    expect saved.int_at("tile_count") == 6

    huge = scan_json.replace(`"width":280,"height":150`, `"width":100000,"height":100000`)
    refused = save_plan(ann, scan: huge)
    expect is_refused(refused, "too_many_tiles")
    expect ann.get("/plans").int_at("plans.size") == 1
  })
}

test "a plan gives its range of focus heights, and is refused if it has none" with scenarios {
  with_server(() => {
    ann = add_user("ann")
    saved = save_plan(ann)
    expect saved.json_at("lowest_z") == "48.3000" and saved.json_at("highest_z") == "51.5000"

    for (point, code) in [
      (`"x":100,"y":0`, "focus_points_in_line"),
      (`"x":-1000000,"y":0.001`, "focus_out_of_range"),
    ] {
      refused = save_plan(ann, scan: scan_json.replace(`"x":0,"y":100`, point))
      expect is_refused(refused, code)
    }

    expect ann.get("/plans").int_at("plans.size") == 1
  })
}
