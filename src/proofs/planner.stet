part of planner

spec fn is_centred(grid: Grid, tile: Tile) -> Bool {
  0 <= tile.row < grid.rows.count
    and 0 <= tile.column < grid.columns.count
    and tile.x.units == grid.columns.centre(tile.column)
    and tile.y.units == grid.rows.centre(tile.row)
}

// Where a cell comes in serpentine order.
spec fn index_of(grid: Grid, row: Int, column: Int) -> Int {
  row * grid.columns.count + if row % 2 == 0 { column } else { grid.columns.count - 1 - column }
}

// Whether these are the grid's first tiles, in order.
spec fn follow(grid: Grid, tiles: [Tile]) -> Bool {
  every i in 0..tiles.size {
    is_centred(grid, tiles[i]) and index_of(grid, tiles[i].row, tiles[i].column) == i
  }
}

// The tile whose centre is nearest to a position along an axis.
spec fn nearest(axis: grid.Axis, position: Int) -> Int {
  steps = (2 * (position - axis.first.units) + axis.step.units).floor_div(2 * axis.step.units)
  max(0, min(steps, axis.count - 1))
}

proof fn nearest_shows(axis: grid.Axis, start: Microns, length: Microns, field: Microns, at: Int) {
  require axis.spans(start, length, field), axis.step <= field
  require 0 <= at - start.units <= length.units
  claim 2 * (axis.centre(nearest(axis, at)) - at).abs() <= field.units
}

proof fn cell_is_listed(grid: Grid, tiles: [Tile], row: Int, column: Int) {
  require follow(grid, tiles), tiles.size == grid.rows.count * grid.columns.count
  require 0 <= row < grid.rows.count, 0 <= column < grid.columns.count

  spec index = index_of(grid, row, column)
  claim 0 <= index < tiles.size and tiles[index].row == row and tiles[index].column == column
}

proof fn point_is_shown(scan: Scan, grid: Grid, tiles: [Tile], x: Microns, y: Microns) {
  require grid.fits(scan), follow(grid, tiles), tiles.size == grid.rows.count * grid.columns.count
  claim if is_inside(scan.region, x, y) {
    any tile in tiles { tile.shows(scan.field_of_view, x, y) }
  }

  if is_inside(scan.region, x, y) {
    (region, field) = (scan.region, scan.field_of_view)

    // The nearest column reaches the point.
    nearest_shows(grid.columns, region.x, region.width, field.width, x.units)

    // The same goes for the rows.
    nearest_shows(grid.rows, region.y, region.height, field.height, y.units)
    (row, column) = (nearest(grid.rows, y.units), nearest(grid.columns, x.units))
    cell_is_listed(grid, tiles, row, column)
  }
}

proof fn tiles_cover(scan: Scan, grid: Grid, tiles: [Tile]) {
  require grid.fits(scan), follow(grid, tiles), tiles.size == grid.rows.count * grid.columns.count
  claim every x: Microns, y: Microns {
    if is_inside(scan.region, x, y) {
      any tile in tiles { tile.shows(scan.field_of_view, x, y) }
    }
  } by {
    point_is_shown(scan, grid, tiles, x, y)
  }
}

proof fn tiles_are_in_place(scan: Scan, grid: Grid, tiles: [Tile]) {
  require grid.fits(scan), follow(grid, tiles)
  claim every tile in tiles { is_inside(scan.region, tile.x, tile.y) }
  claim every tile in tiles {
    tile.x.units == x_of(scan, tile.column) and tile.y.units == y_of(scan, tile.row)
  }

  claim every a in tiles {
    every b in tiles {
      are_balanced(scan.region, grid.rows.count, grid.columns.count, a, b)
    }
  }

  claim every a in tiles {
    every b in tiles {
      if are_adjacent(a, b) { are_a_step_apart(scan, a, b) }
    }
  }
}

proof fn tiles_are_in_order(grid: Grid, tiles: [Tile]) {
  require follow(grid, tiles)

  spec columns = grid.columns.count
  claim every i in 1..tiles.size { are_adjacent(tiles[i - 1], tiles[i]) }
  claim every i, tile in tiles {
    tile.row == i / columns
      and tile.column == if tile.row % 2 == 0 { i % columns } else { columns - 1 - i % columns }
  }
}

proof fn tiles_are_distinct(grid: Grid, tiles: [Tile]) {
  require follow(grid, tiles)
  claim every i in 0..tiles.size {
    every j in 0..i { tiles[i].x != tiles[j].x or tiles[i].y != tiles[j].y }
  }
}

proof fn height_of_cell(scan: Scan, layout: Layout, row: Int, column: Int) {
  require layout.is_for(scan)
  require 0 <= row < layout.grid.rows.count, 0 <= column < layout.grid.columns.count

  spec (x, y) = (layout.grid.columns.centre(column), layout.grid.rows.centre(row))
  claim layout.plane.equation().height_at(x, y) == z_of(scan, row, column)
  claim if heights_are_in_range(scan) { focus.is_within_a_metre(z_of(scan, row, column)) }
}

proof fn every_cell_is_listed(scan: Scan, grid: Grid, tiles: [Tile]) {
  require grid.fits(scan), follow(grid, tiles), tiles.size == grid.rows.count * grid.columns.count
  require every tile in tiles { tile.z.units == z_of(scan, tile.row, tile.column) }
  claim has_every_cell(scan, tiles) and heights_are_in_range(scan)

  prove every row in 0..rows_for(scan) {
    every column in 0..columns_for(scan) {
      any tile in tiles { tile.row == row and tile.column == column }
    }
  } by {
    cell_is_listed(grid, tiles, row, column)
  }
}

proof fn corners_bound_the_heights(scan: Scan, low: Int, high: Int) {
  spec (top, right) = (rows_for(scan) - 1, columns_for(scan) - 1)

  require low <= z_of(scan, 0, 0) <= high, low <= z_of(scan, 0, right) <= high
  require low <= z_of(scan, top, 0) <= high, low <= z_of(scan, top, right) <= high

  claim heights_are_between(scan, low, high)

  plane = focus.best_plane(scan.focus_points)
  prove every row in 0..rows_for(scan) {
    every column in 0..columns_for(scan) { low <= z_of(scan, row, column) <= high }
  } by {
    (x, y) = (x_of(scan, column), y_of(scan, row))
    focus.height_is_between_along_y(plane, x_of(scan, 0), y_of(scan, 0), y, y_of(scan, top))
    focus.height_is_between_along_y(plane, x_of(scan, right), y_of(scan, 0), y, y_of(scan, top))
    focus.height_is_between_along_x(plane, x_of(scan, 0), x, x_of(scan, right), y)
  }
}

proof fn height_is_listed(scan: Scan, tiles: [Tile], z: Height) {
  require has_every_cell(scan, tiles), has_height(scan, z.units)
  require every tile in tiles { tile.z.units == z_of(scan, tile.row, tile.column) }
  claim any tile in tiles { tile.z == z }
}
