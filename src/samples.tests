// A scan that several modules' tests use.
import json
import ./scan { Scan }

// Three columns and two rows, on the plane z = 50 + 0.01 x - 0.02 y.
pub const scan_json = """
  \{"region":\{"x":0,"y":0,"width":280,"height":150},
  "field_of_view":\{"width":100,"height":80},"overlap":10,
  "focus_points":[\{"x":0,"y":0,"z":50},\{"x":200,"y":0,"z":52},\{"x":0,"y":100,"z":48}]}
  """

pub fn sample_scan() -> Scan {
  json.try_decode<Scan>(scan_json) else panic("the sample is a scan")
}
