// The scans and instruments that several modules' tests use.
import json
import ./instrument { Instrument, Travel }
import ./scan { Scan }

// Three columns and two rows, on the plane z = 50 + 0.01 x - 0.02 y.
pub const scan_json = """
  \{"region":\{"x":0,"y":0,"width":280,"height":150},
  "field_of_view":\{"width":100,"height":80},"overlap":10,
  "focus_points":[\{"x":0,"y":0,"z":50},\{"x":200,"y":0,"z":52},\{"x":0,"y":100,"z":48}]}
  """

fn scan_of(text: Str) -> Scan {
  json.try_decode<Scan>(text) else panic("the sample is a scan")
}

pub fn sample_scan() -> Scan { scan_of(scan_json) }

// Each move takes the sample instrument 10 ms.
pub fn flat_scan_json(rows: Int, columns: Int) -> Text {
  """
    \{"region":\{"x":0,"y":0,"width":{9 * columns},"height":{3 * rows}},
    "field_of_view":\{"width":9,"height":3},"overlap":0,
    "focus_points":[\{"x":0,"y":0,"z":50},\{"x":100,"y":0,"z":50},\{"x":0,"y":1,"z":50}]}
    """
}

pub fn flat_scan(rows: Int, columns: Int) -> Scan { scan_of(flat_scan_json(rows, columns)) }

// The sample scan's moves take it 100 ms along a row, and 234 ms between the rows.
pub const instrument_json = """
  \{"name":"A",
  "x":\{"min":0,"max":1000,"speed":900},
  "y":\{"min":0,"max":1000,"speed":300},
  "z":\{"min":0,"max":100,"speed":100},
  "settle_ms":50,"setup_minutes":1,"slot_minutes":1,"max_slots":2}
  """

pub fn sample_instrument() -> Instrument {
  json.try_decode<Instrument>(instrument_json) else panic("the sample is an instrument")
}

// The sample scan's tiles reach each of this instrument's six limits exactly.
pub fn snug_instrument() -> Instrument {
  sample = sample_instrument()
  Instrument {
    ..sample,
    x: Travel { ..sample.x, min: 50, max: 230 },
    y: Travel { ..sample.y, min: 40, max: 110 },
    z: Travel { ..sample.z, min: 48.3, max: 51.5 },
  }
}

pub type End = neither | low | high

// Moves one limit inwards by a nanometre.
pub fn narrowed(travel: Travel, end: End) -> Travel {
  match end {
    :neither => travel
    :low => Travel { ..travel, min: travel.min + 0.001 }
    :high => Travel { ..travel, max: travel.max - 0.001 }
  }
}

// A whole slide, which is 81 rows of 201 tiles.
pub const slide_scan = """
  \{"region":\{"x":10000,"y":10000,"width":60000,"height":24000},
  "field_of_view":\{"width":332.8,"height":332.8},"overlap":33.28,
  "focus_points":[\{"x":10000,"y":10000,"z":3000},\{"x":70000,"y":10000,"z":3012},
  \{"x":10000,"y":34000,"z":2994},\{"x":70000,"y":34000,"z":3006}]}
  """

pub const slide_scanner = """
  \{"name":"B",
  "x":\{"min":0,"max":130000,"speed":10000},
  "y":\{"min":0,"max":85000,"speed":10000},
  "z":\{"min":0,"max":10000,"speed":1000},
  "settle_ms":100,"setup_minutes":10,"slot_minutes":15,"max_slots":16}
  """
