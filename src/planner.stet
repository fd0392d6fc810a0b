// Turns a scan into the tiles that the instrument visits.
part proofs/planner

import ./focus { Height, Plane }
import ./grid { Cell, Grid, columns_for, rows_for, x_of, y_of }
import ./scan { FieldOfView, Microns, Region, Scan }

// (x, y) is the stage position, which is the centre of the field of view. z is the focus height.
pub data Tile { row: Int, column: Int, x: Microns, y: Microns, z: Height }

// The tiles are in the order in which they're imaged.
pub data Run { rows: Int, columns: Int, tiles: List<Tile> }

pub type Refusal = too_many_tiles | focus_points_in_line | focus_out_of_range

data Layout { grid: Grid, plane: Plane }

spec fn Layout.is_for(self, scan: Scan) -> Bool {
  @grid.fits(scan) and @plane.equation() == focus.best_plane(scan.focus_points)
}

fn lay_out(scan: Scan) -> Layout {
  claim if succeeds { result.is_for(scan) }
  claim (fails Refusal.too_many_tiles) == (rows_for(scan) * columns_for(scan) > 250_000)

  Layout {
    grid: grid.lay_out(scan) else fail Refusal.too_many_tiles,
    plane: focus.fit(scan.focus_points) else fail Refusal.focus_points_in_line,
  }
}

fn Layout.tile_in(self, cell: Cell) -> Tile {
  require 0 <= cell.row < @grid.rows.count, 0 <= cell.column < @grid.columns.count

  (x, y) = @grid.centre_of(cell)
  z = @plane.height_at(x, y) else fail Refusal.focus_out_of_range
  Tile { row: cell.row, column: cell.column, x, y, z }
}

// Whether the point (x, y) is in the tile's field of view.
pub spec fn Tile.shows(self, field: FieldOfView, x: Microns, y: Microns) -> Bool {
  2 * (@x.units - x.units).abs() <= field.width.units
    and 2 * (@y.units - y.units).abs() <= field.height.units
}

pub spec fn is_inside(region: Region, x: Microns, y: Microns) -> Bool {
  0 <= x.units - region.x.units <= region.width.units
    and 0 <= y.units - region.y.units <= region.height.units
}

// Whether the tiles are side by side along x or along y, and share a strip as wide as the overlap.
pub spec fn are_a_step_apart(scan: Scan, a: Tile, b: Tile) -> Bool {
  (across, up) = ((a.x.units - b.x.units).abs(), (a.y.units - b.y.units).abs())
  (up == 0 and scan.field_of_view.width.units - across == scan.overlap.units)
    or (across == 0 and scan.field_of_view.height.units - up == scan.overlap.units)
}

pub spec fn are_adjacent(a: Tile, b: Tile) -> Bool {
  (a.row - b.row).abs() + (a.column - b.column).abs() == 1
}

// Whether a tile in the first column or row is as far from the region's edge as one in the last.
pub spec fn are_balanced(region: Region, rows: Int, columns: Int, a: Tile, b: Tile) -> Bool {
  (left, right) = (a.x.units - region.x.units, region.x.units + region.width.units - b.x.units)
  (below, above) = (a.y.units - region.y.units, region.y.units + region.height.units - b.y.units)
  (a.column != 0 or b.column != columns - 1 or left == right)
    and (a.row != 0 or b.row != rows - 1 or below == above)
}

pub spec fn has_every_cell(scan: Scan, tiles: [Tile]) -> Bool {
  every row in 0..rows_for(scan) {
    every column in 0..columns_for(scan) {
      any tile in tiles { tile.row == row and tile.column == column }
    }
  }
}

// The focus height that belongs to a row and a column, in the units of `Microns`.
pub spec fn z_of(scan: Scan, row: Int, column: Int) -> Int {
  focus.best_plane(scan.focus_points).height_at(x_of(scan, column), y_of(scan, row))
}

pub spec fn heights_are_in_range(scan: Scan) -> Bool {
  every row in 0..rows_for(scan) {
    every column in 0..columns_for(scan) { focus.is_within_a_metre(z_of(scan, row, column)) }
  }
}

pub spec fn can_be_planned(scan: Scan) -> Bool {
  rows_for(scan) * columns_for(scan) <= 250_000
    and not focus.are_in_line(scan.focus_points)
    and heights_are_in_range(scan)
}

pub fn run(scan: Scan) -> Run {
  // A good scan gets its tiles. With the next claims, that leaves `focus_out_of_range` for just the
  // scans in which some tile's height is beyond a metre.
  claim never panics except ["deep recursion"]  // `big` recurses on numbers far larger than these.
  claim terminates
  claim succeeds == can_be_planned(scan)

  // A scan gets no more rows and columns than it needs, and is too large only if those are.
  spec columns = columns_for(scan)
  spec rows = rows_for(scan)
  claim if succeeds { result.rows == rows and result.columns == columns }
  claim (fails Refusal.too_many_tiles) == (rows * columns > 250_000)

  // Otherwise its focus points are refused as in a line exactly when no three make a triangle.
  claim (fails Refusal.focus_points_in_line)
    == (rows * columns <= 250_000 and focus.are_in_line(scan.focus_points))

  // Every point of the region lies inside a tile.
  claim if succeeds {
    every x: Microns, y: Microns {
      if is_inside(scan.region, x, y) {
        any tile in result.tiles { tile.shows(scan.field_of_view, x, y) }
      }
    }
  }

  // Adjacent tiles overlap by the amount that was asked for.
  claim if succeeds {
    every a in result.tiles {
      every b in result.tiles {
        if are_adjacent(a, b) { are_a_step_apart(scan, a, b) }
      }
    }
  }

  // Each tile is one grid step, along one axis, from the one before.
  claim if succeeds {
    every i in 1..result.tiles.size {
      are_adjacent(result.tiles[i - 1], result.tiles[i])
        and are_a_step_apart(scan, result.tiles[i - 1], result.tiles[i])
    }
  }

  // The order is serpentine: row by row, with even rows running forwards and odd rows back.
  claim if succeeds {
    every i, tile in result.tiles {
      tile.row == i / columns
        and tile.column == if tile.row % 2 == 0 { i % columns } else { columns - 1 - i % columns }
    }
  }

  // A tile's row and column count from the lowest y and x, and say exactly where it is.
  claim if succeeds {
    every tile in result.tiles {
      tile.x.units == x_of(scan, tile.column) and tile.y.units == y_of(scan, tile.row)
    }
  }

  // What's left over hangs out equally on both sides of the region.
  claim if succeeds {
    every a in result.tiles {
      every b in result.tiles { are_balanced(scan.region, rows, columns, a, b) }
    }
  }

  // There are rows × columns tiles, each in one of those rows and columns.
  claim if succeeds {
    result.tiles.size == result.rows * result.columns and every tile in result.tiles {
      0 <= tile.row < result.rows and 0 <= tile.column < result.columns
    }
  }

  claim if succeeds { has_every_cell(scan, result.tiles) }

  // No place is imaged twice, which would bleach it.
  claim if succeeds {
    every i in 0..result.tiles.size {
      every j in 0..i {
        result.tiles[i].x != result.tiles[j].x or result.tiles[i].y != result.tiles[j].y
      }
    }
  }

  // The stage is never sent outside the region.
  claim if succeeds {
    every tile in result.tiles { is_inside(scan.region, tile.x, tile.y) }
  }

  // Each focus height is on the least-squares plane.
  spec plane = focus.best_plane(scan.focus_points)
  claim if succeeds {
    plane.d > 0
      and plane.fits_best(scan.focus_points)
      and every tile in result.tiles { plane.passes(tile.x, tile.y, tile.z) }
  }

  // It's rounded in just one way, so the claims allow a scan only one list of tiles.
  claim if succeeds {
    every tile in result.tiles { tile.z.units == z_of(scan, tile.row, tile.column) }
  }

  layout = lay_out(scan)
  var tiles = List<Tile>()
  for index in 0..layout.grid.tile_count() {
    // The lemmas below work out each rule of the tiling from this.
    invariant tiles.size == index and follow(layout.grid, tiles)
    invariant every tile in tiles { tile.z.units == z_of(scan, tile.row, tile.column) }

    cell = layout.grid.cell_at(index)
    proof height_of_cell(scan, layout, cell.row, cell.column)
    tiles.push(layout.tile_in(cell))
  }

  proof tiles_cover(scan, layout.grid, tiles)
  proof tiles_are_in_place(scan, layout.grid, tiles)
  proof tiles_are_in_order(layout.grid, tiles)
  proof tiles_are_distinct(layout.grid, tiles)
  proof every_cell_is_listed(scan, layout.grid, tiles)
  Run { rows: layout.grid.rows.count, columns: layout.grid.columns.count, tiles }
}

pub data Outline { rows: Int, columns: Int, lowest_z: Height, highest_z: Height }

pub spec fn has_height(scan: Scan, z: Int) -> Bool {
  any row in 0..rows_for(scan) {
    any column in 0..columns_for(scan) { z_of(scan, row, column) == z }
  }
}

pub spec fn heights_are_between(scan: Scan, low: Int, high: Int) -> Bool {
  every row in 0..rows_for(scan) {
    every column in 0..columns_for(scan) { low <= z_of(scan, row, column) <= high }
  }
}

// Sums up a run, quickly however many tiles it has. It refuses the same scans as `run`, since a
// plane is at its lowest and its highest in the corners.
pub fn outline(scan: Scan) -> Outline {
  claim never panics except ["deep recursion"]
  claim terminates
  claim succeeds == can_be_planned(scan)
  claim (fails Refusal.too_many_tiles) == (rows_for(scan) * columns_for(scan) > 250_000)
  claim (fails Refusal.focus_points_in_line)
    == (rows_for(scan) * columns_for(scan) <= 250_000 and focus.are_in_line(scan.focus_points))

  claim if succeeds {
    result.rows == rows_for(scan) and result.columns == columns_for(scan)
  }

  claim if succeeds {
    heights_are_between(scan, result.lowest_z.units, result.highest_z.units)
  }

  claim if succeeds {
    has_height(scan, result.lowest_z.units) and has_height(scan, result.highest_z.units)
  }

  layout = lay_out(scan)
  (rows, columns) = (layout.grid.rows.count, layout.grid.columns.count)

  // Each corner gets the height that a run gives it.
  proof height_of_cell(scan, layout, 0, 0)
  proof height_of_cell(scan, layout, 0, columns - 1)
  proof height_of_cell(scan, layout, rows - 1, 0)
  proof height_of_cell(scan, layout, rows - 1, columns - 1)
  a = layout.tile_in(Cell { row: 0, column: 0 }).z
  b = layout.tile_in(Cell { row: 0, column: columns - 1 }).z
  c = layout.tile_in(Cell { row: rows - 1, column: 0 }).z
  d = layout.tile_in(Cell { row: rows - 1, column: columns - 1 }).z
  (lowest_z, highest_z) = (min(min(a, b), min(c, d)), max(max(a, b), max(c, d)))
  proof corners_bound_the_heights(scan, lowest_z.units, highest_z.units)
  Outline { rows, columns, lowest_z, highest_z }
}

// A plan is accepted and summed up by `outline`, and its tiles come from `run`.
pub proof fn outline_agrees_with_run(scan: Scan) {
  claim (outline(scan) succeeds) == (run(scan) succeeds)
  claim if outline(scan) fails refusal { run(scan) fails refusal }
  claim if outline(scan) returns summary and run(scan) returns planned {
    summary.rows == planned.rows
      and summary.columns == planned.columns
      and (every tile in planned.tiles { summary.lowest_z <= tile.z <= summary.highest_z })
      and (any tile in planned.tiles { tile.z == summary.lowest_z })
      and (any tile in planned.tiles { tile.z == summary.highest_z })
  }

  if outline(scan) returns summary and run(scan) returns planned {
    height_is_listed(scan, planned.tiles, summary.lowest_z)
    height_is_listed(scan, planned.tiles, summary.highest_z)
  }
}
