// Lays a grid of tiles over a region, and puts them in order.
part proofs/grid

import ./scan { Coordinate, Length, Microns, Overlap, Scan }
import ./stage { Vector }

pub const max_tiles = 250_000

// The tiles' centres along one axis are at `first`, `first + step` and so on.
pub type Axis { pub readonly first: Microns, pub readonly step: Microns, pub readonly count: Int }
  claim 1 <= @count <= 1_000_000_000 and 0.001 <= @step <= 1_000_000
  claim -1_000_000 <= @first <= 2_000_000 and @step.units * (@count - 1) <= 10_000_000_000

// Where a tile's centre is, in the units of `Microns`.
pub spec fn Axis.centre(self, index: Int) -> Int { @first.units + @step.units * index }

// Whether the end tiles reach equally far past the region's edges with their centres inside it,
// where one tile fewer wouldn't reach.
pub spec fn Axis.spans(self, start: Microns, length: Microns, field: Microns) -> Bool {
  before = @centre(0) - start.units
  after = start.units + length.units - @centre(@count - 1)
  0 <= 2 * before <= field.units
    and after == before
    and (@count == 1 or field.units + @step.units * (@count - 2) < length.units)
}

// Columns run along x, and rows along y.
pub type Grid { pub readonly columns: Axis, pub readonly rows: Axis }

// n tiles in a line reach across n fields of view, less n - 1 overlaps.
pub spec fn fewest_across(length: Microns, field: Microns, overlap: Microns) -> Int {
  max(1, (length.units - overlap.units).ceil_div(max(1, field.units - overlap.units)))
}

pub spec fn columns_for(scan: Scan) -> Int {
  fewest_across(scan.region.width, scan.field_of_view.width, scan.overlap)
}

pub spec fn rows_for(scan: Scan) -> Int {
  fewest_across(scan.region.height, scan.field_of_view.height, scan.overlap)
}

// Where the centres of a column's tiles belong, in the units of `Microns`. The columns are a step
// apart, count from the lowest x, and have their middle at the region's.
pub spec fn x_of(scan: Scan, column: Int) -> Int {
  step = scan.field_of_view.width.units - scan.overlap.units
  middle = scan.region.x.units + scan.region.width.units / 2
  middle + step * column - step * (columns_for(scan) - 1) / 2
}

pub spec fn y_of(scan: Scan, row: Int) -> Int {
  step = scan.field_of_view.height.units - scan.overlap.units
  middle = scan.region.y.units + scan.region.height.units / 2
  middle + step * row - step * (rows_for(scan) - 1) / 2
}

// Returns the fewest tiles that cover `length` from `start`. They overlap by exactly `overlap`, and
// what's left over hangs out equally at both ends.
fn cover(start: Coordinate, length: Length, field: Length, overlap: Overlap) -> Axis {
  require overlap < field
  claim result.step == field - overlap and result.spans(start, length, field)
  claim result.count == fewest_across(length, field, overlap)

  step = field - overlap
  steps = if length <= field { 0 } else { (length - field).units.ceil_div(step.units) }
  Axis { first: start + (length - step * steps).div(2, :down), step, count: steps + 1 }
}

pub spec fn Grid.fits(self, scan: Scan) -> Bool {
  (region, field) = (scan.region, scan.field_of_view)
  @columns.spans(region.x, region.width, field.width)
    and @rows.spans(region.y, region.height, field.height)
    and @columns.step == field.width - scan.overlap
    and @rows.step == field.height - scan.overlap
    and @columns.count == columns_for(scan)
    and @rows.count == rows_for(scan)
    and @columns.first.units == x_of(scan, 0)
    and @rows.first.units == y_of(scan, 0)
}

// Returns none if the scan needs more than `max_tiles`.
pub fn lay_out(scan: Scan) -> Grid? {
  claim if result is some(grid) { grid.fits(scan) }

  (region, field) = (scan.region, scan.field_of_view)
  columns = cover(region.x, region.width, field.width, scan.overlap)
  rows = cover(region.y, region.height, field.height, scan.overlap)
  if rows.count * columns.count > max_tiles { return none }
  Grid { columns, rows }
}

pub fn Grid.tile_count(self) -> Int { @rows.count * @columns.count }

pub data Cell { row: Int, column: Int }

// Serpentine order: x rises along the first row, falls along the second, and so on.
pub fn Grid.cell_at(self, index: Int) -> Cell {
  require 0 <= index < @tile_count()

  (row, along) = (index / @columns.count, index % @columns.count)
  Cell { row, column: if row % 2 == 0 { along } else { @columns.count - 1 - along } }
}

pub fn Grid.centre_of(self, cell: Cell) -> (Microns, Microns) {
  require 0 <= cell.row < @rows.count, 0 <= cell.column < @columns.count
  claim result.0.units == @columns.centre(cell.column) and result.1.units == @rows.centre(cell.row)

  first = stage.vector_of(@columns.first, @rows.first)
  step = stage.vector_of(@columns.step, @rows.step)
  centre = first + step * Vector { x: F64(cell.column), y: F64(cell.row) }
  (x, y) = (stage.nearest_microns(centre.x), stage.nearest_microns(centre.y))
  proof floats_are_exact(@columns, cell.column, centre.x, x.units)
  proof floats_are_exact(@rows, cell.row, centre.y, y.units)
  (x, y)
}
