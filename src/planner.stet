// Turns a scan into the tiles that the instrument visits.
import ./grid { Grid }
import ./scan { Microns, Scan }

// (x, y) is the stage position, which is the centre of the field of view.
pub data Tile { row: Int, column: Int, x: Microns, y: Microns }

// The tiles are in the order in which they're imaged.
pub data Run { rows: Int, columns: Int, tiles: List<Tile> }

pub type Refusal = too_many_tiles

// Works out all of a plan but its tiles, which is quick however many there are.
pub fn outline(scan: Scan) -> Grid { grid.lay_out(scan) else fail Refusal.too_many_tiles }

fn tile_at(layout: Grid, index: Int) -> Tile {
  require 0 <= index < layout.tile_count()

  cell = layout.cell_at(index)
  (x, y) = layout.centre_of(cell)
  Tile { row: cell.row, column: cell.column, x, y }
}

pub fn run(scan: Scan) -> Run {
  layout = outline(scan)
  tiles = List.filled_by(layout.tile_count(), index => tile_at(layout, index))
  Run { rows: layout.rows.count, columns: layout.columns.count, tiles }
}
