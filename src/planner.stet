// Turns a scan into the tiles that the instrument visits.
import arrays
import ./focus { Height, Plane }
import ./grid { Cell, Grid }
import ./scan { Microns, Scan }

// (x, y) is the stage position, which is the centre of the field of view. z is the focus height.
pub data Tile { row: Int, column: Int, x: Microns, y: Microns, z: Height }

// The tiles are in the order in which they're imaged.
pub data Run { rows: Int, columns: Int, tiles: List<Tile> }

pub type Refusal = too_many_tiles | focus_points_in_line | focus_out_of_range

data Layout { grid: Grid, plane: Plane }

fn lay_out(scan: Scan) -> Layout {
  Layout {
    grid: grid.lay_out(scan) else fail Refusal.too_many_tiles,
    plane: focus.fit(scan.focus_points) else fail Refusal.focus_points_in_line,
  }
}

fn Layout.tile_in(self, cell: Cell) -> Tile {
  require 0 <= cell.row < @grid.rows.count, 0 <= cell.column < @grid.columns.count

  (x, y) = @grid.centre_of(cell)
  z = @plane.height_at(x, y) else fail Refusal.focus_out_of_range
  Tile { row: cell.row, column: cell.column, x, y, z }
}

pub fn run(scan: Scan) -> Run {
  layout = lay_out(scan)
  tiles = List.filled_by(layout.grid.tile_count(), i => layout.tile_in(layout.grid.cell_at(i)))
  Run { rows: layout.grid.rows.count, columns: layout.grid.columns.count, tiles }
}

pub data Outline { rows: Int, columns: Int, lowest_z: Height, highest_z: Height }

// Sums up a run, quickly however many tiles it has. It refuses the same scans as `run`, since a
// plane is at its lowest and its highest in the corners.
pub fn outline(scan: Scan) -> Outline {
  layout = lay_out(scan)
  (rows, columns) = (layout.grid.rows.count, layout.grid.columns.count)
  corners = [(0, 0), (0, columns - 1), (rows - 1, 0), (rows - 1, columns - 1)]
  heights = arrays.map(corners, ((row, column)) => layout.tile_in(Cell { row, column }).z).sorted()
  Outline { rows, columns, lowest_z: heights[0], highest_z: heights[3] }
}
