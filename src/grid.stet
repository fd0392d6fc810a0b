// Lays a grid of tiles over a region.
import ./scan { Coordinate, Length, Microns, Overlap, Scan }

pub const max_tiles = 250_000

// The tiles' centres along one axis are at `first`, `first + step` and so on.
pub type Axis { pub readonly first: Microns, pub readonly step: Microns, pub readonly count: Int }

// Columns run along x, and rows along y.
pub type Grid { pub readonly columns: Axis, pub readonly rows: Axis }

// Returns the fewest tiles that cover `length` from `start`. They overlap by exactly `overlap`, and
// what's left over hangs out equally at both ends.
fn cover(start: Coordinate, length: Length, field: Length, overlap: Overlap) -> Axis {
  require overlap < field

  step = field - overlap
  steps = if length <= field { 0 } else { (length - field).units.ceil_div(step.units) }
  Axis { first: start + (length - step * steps).div(2, :down), step, count: steps + 1 }
}

// Returns none if the scan needs more than `max_tiles`.
pub fn lay_out(scan: Scan) -> Grid? {
  (region, field) = (scan.region, scan.field_of_view)
  columns = cover(region.x, region.width, field.width, scan.overlap)
  rows = cover(region.y, region.height, field.height, scan.overlap)
  if rows.count * columns.count > max_tiles { return none }
  Grid { columns, rows }
}

pub fn Grid.tile_count(self) -> Int { @rows.count * @columns.count }
