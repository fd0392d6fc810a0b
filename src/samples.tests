// A scan and an instrument that several modules' tests use.
import json
import ./instrument { Instrument }
import ./scan { Scan }

// Three columns and two rows, on the plane z = 50 + 0.01 x - 0.02 y.
pub const scan_json = """
  \{"region":\{"x":0,"y":0,"width":280,"height":150},
  "field_of_view":\{"width":100,"height":80},"overlap":10,
  "focus_points":[\{"x":0,"y":0,"z":50},\{"x":200,"y":0,"z":52},\{"x":0,"y":100,"z":48}]}
  """

pub fn sample_scan() -> Scan {
  json.try_decode<Scan>(scan_json) else panic("the sample is a scan")
}

// The sample scan's moves take it 100 ms along a row, and 234 ms between the rows.
pub const instrument_json = """
  \{"name":"A",
  "x":\{"min":0,"max":1000,"speed":900},
  "y":\{"min":0,"max":1000,"speed":300},
  "z":\{"min":0,"max":100,"speed":100},
  "settle_ms":50,"setup_minutes":1,"slot_minutes":1,"max_slots":2}
  """

pub fn sample_instrument() -> Instrument {
  json.try_decode<Instrument>(instrument_json) else panic("the sample is an instrument")
}
