import ./samples { sample_scan }
import ./scan { FieldOfView, FocusPoint, Region }

fn positions(scan: Scan) -> List<(Microns, Microns)> {
  run(scan).tiles.map(tile => (tile.x, tile.y))
}

fn over(region: Region) -> Scan { Scan { ..sample_scan(), region } }

test "the stage turns back at the end of each row" {
  expect positions(sample_scan())
    == [(50, 40), (140, 40), (230, 40), (230, 110), (140, 110), (50, 110)]
}

test "a scan may have one column, one row or one tile" {
  expect positions(over(Region { x: 0, y: 0, width: 10, height: 220 }))
    == [(5, 40), (5, 110), (5, 180)]
  expect positions(over(Region { x: -190, y: 0, width: 190, height: 2 })) == [(-140, 1), (-50, 1)]
  expect positions(over(Region { x: 0, y: 0, width: 0.001, height: 1 })) == [(0.0005, 0.5)]
}

test "each tile is focused at its centre" {
  expect run(sample_scan()).tiles.map(tile => tile.z) == [49.7, 50.6, 51.5, 50.1, 49.2, 48.3]
}

// The steeper of these put a corner out of range.
type Slope = Int where -6000 <= it <= 6000

type Count = Int where 1 <= it <= 6

test "an outline agrees with the run, and refuses the same scans" (
  along_x: Slope,
  along_y: Slope,
  rows: Count,
  columns: Count,
) {
  scan = Scan {
    ..over(Region {
      x: 0,
      y: 0,
      width: Microns(10 + 90 * columns),
      height: Microns(10 + 70 * rows),
    }),
    focus_points: [
      FocusPoint { x: 0, y: 0, z: 0 },
      FocusPoint { x: 1, y: 0, z: Microns(along_x) },
      FocusPoint { x: 0, y: 1, z: Microns(along_y) },
    ],
  }

  planned = run(scan) catch refusal {
    expect outline(scan) fails refusal
    return
  }

  heights = planned.tiles.map(tile => tile.z).sorted()
  expect outline(scan)
    == Outline { rows, columns, lowest_z: heights[0], highest_z: heights[rows * columns - 1] }
}

// The plane is a metre from zero at this one tile's centre if `y` is 0, and rises by half a unit
// with each micrometre of `y`.
fn at_the_limit(sign: Int, y: Microns) -> Scan {
  Scan {
    ..over(Region { x: -1, y: y - 1, width: 2, height: 2 }),
    focus_points: [
      FocusPoint { x: 0, y: 0, z: Microns(1_000_000 * sign) },
      FocusPoint { x: 1, y: 0, z: Microns(1_000_000 * sign) },
      FocusPoint { x: 0, y: -20, z: Microns.units(9_999_999_990 * sign) },
    ],
  }
}

test "a height that rounds to a metre is accepted, and the next one isn't" {
  sign = each(-1, 1)
  expect run(at_the_limit(sign, 1)).tiles[0].z == Microns(1_000_000 * sign)
  expect outline(at_the_limit(sign, 1)).highest_z == Microns(1_000_000 * sign)
  expect run(at_the_limit(sign, 1.001)) fails :focus_out_of_range
  expect outline(at_the_limit(sign, 1.001)) fails :focus_out_of_range
}

type Few = Int where 1 <= it <= 14
type Place = Int where -1_000_000_000 <= it <= 1_000_000_000

fn nanometres(count: Int) -> Microns { Microns.units(count * 10) }

// The spec's four rules, checked by brute force on regions a few nanometres wide.
test "tiles cover the region, overlap, and follow each other by one step" (
  x: Place,
  y: Place,
  width: Few,
  height: Few,
  step_x: Few,
  step_y: Few,
  shared: Few,
) {
  overlap = nanometres(shared - 1)
  field = FieldOfView { width: nanometres(step_x) + overlap, height: nanometres(step_y) + overlap }
  region = Region {
    x: nanometres(x),
    y: nanometres(y),
    width: nanometres(width),
    height: nanometres(height),
  }

  planned = run(Scan { ..sample_scan(), region, field_of_view: field, overlap })
  tiles = planned.tiles

  expect tiles.size == planned.rows * planned.columns
  expect Set.of(tiles.map(tile => (tile.x, tile.y))).size == tiles.size

  // Edges fall on half nanometres, so a gap would hold one of these points.
  for across in 0..=width * 10 by 2 {
    for up in 0..=height * 10 by 2 {
      (point_x, point_y) = (region.x + Microns.units(across), region.y + Microns.units(up))
      expect tiles.any(
        tile => (tile.x - point_x).abs() * 2 <= field.width
          and (tile.y - point_y).abs() * 2 <= field.height
      )
    }
  }

  for i in 1..tiles.size {
    moved = ((tiles[i].x - tiles[i - 1].x).abs(), (tiles[i].y - tiles[i - 1].y).abs())
    expect moved == (field.width - overlap, 0) or moved == (0, field.height - overlap)
  }
}
