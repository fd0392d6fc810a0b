// What a user asks for. Every number is in micrometres, and is kept exactly, to the nanometre.
import json { Json }

// A user gives three decimal places at most. The fourth is for a tile's centre, which can fall on
// half a nanometre.
pub type Microns = Decimal(4)
type Measured = Microns where it.units % 10 == 0, "must have at most 3 decimal places"

// A metre is more than any stage travels, and keeps the planner's arithmetic in range.
pub type Coordinate = Measured where -1_000_000 <= it <= 1_000_000
pub type Length = Measured where 0.001 <= it <= 1_000_000
pub type Overlap = Measured where 0 <= it <= 1_000_000

// How far a tile's focus height may be outside the measured heights. The facility sets it.
pub type Margin = Measured where 0 <= it <= 1_000_000

// (x, y) is the corner with the lowest coordinates.
pub data Region { x: Coordinate, y: Coordinate, width: Length, height: Length }

pub data FieldOfView { width: Length, height: Length }

// The sample was in focus at height z when the stage was at (x, y).
pub data FocusPoint { x: Coordinate, y: Coordinate, z: Coordinate }

pub type FocusPoints = List<FocusPoint> where 3 <= it.size <= 200, "must have 3 to 200 points"

pub data Scan {
  region: Region,
  field_of_view: FieldOfView,
  overlap: Overlap,
  focus_points: FocusPoints,
}
  where overlap < field_of_view.width and overlap < field_of_view.height,
    "must have an overlap that's less than the field of view's width and height"

pub Scan is Json
