// What a user asks for. Every number is in micrometres, and is kept exactly, to the nanometre.
import json { Json }

pub type Microns = Decimal(3)

// A metre is more than any stage travels, and keeps the planner's arithmetic in range.
pub type Coordinate = Microns where -1_000_000 <= it <= 1_000_000
pub type Length = Microns where 0.001 <= it <= 1_000_000
pub type Overlap = Microns where 0 <= it <= 1_000_000

// (x, y) is the corner with the lowest coordinates.
pub data Region { x: Coordinate, y: Coordinate, width: Length, height: Length }

pub data FieldOfView { width: Length, height: Length }

// The sample was in focus at height z when the stage was at (x, y).
pub data FocusPoint { x: Coordinate, y: Coordinate, z: Coordinate }

pub type FocusPoints = List<FocusPoint> where 3 <= it.size <= 200, "must have 3 to 200 points"

pub data Scan {
  region: Region,
  field_of_view: FieldOfView,
  overlap: Overlap,
  focus_points: FocusPoints,
}
  where overlap < field_of_view.width and overlap < field_of_view.height,
    "must have an overlap that's less than the field of view's width and height"

pub Scan is Json
