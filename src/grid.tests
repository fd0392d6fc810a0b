import ./samples
import ./scan { FieldOfView, Region }

test "tiles that fit exactly end at the region's edges" {
  expect cover(0, 280, 100, 10) == Axis { first: 50, step: 90, count: 3 }
  expect cover(-300, 300, 100, 0) == Axis { first: -250, step: 100, count: 3 }
}

test "one more nanometre takes one more tile, and the excess is shared by both ends" {
  expect cover(0, 280.001, 100, 10) == Axis { first: 5.0005, step: 90, count: 4 }
}

test "a region that fits in the field of view gets one tile, at its middle" {
  expect cover(10, 100, 100, 10) == Axis { first: 60, step: 90, count: 1 }
  expect cover(10, 4, 100, 10) == Axis { first: 12, step: 90, count: 1 }
}

test "lengths that a float can't hold don't cost an extra tile" {
  expect cover(0, 0.9, 0.3, 0).count == 3
  expect cover(0, 0.003, 0.001, 0) == Axis { first: 0.0005, step: 0.001, count: 3 }
}

// Each tile is a nanometre square.
fn fine_scan(width: Length, height: Length) -> Scan {
  Scan {
    ..samples.sample_scan(),
    region: Region { x: 0, y: 0, width, height },
    field_of_view: FieldOfView { width: 0.001, height: 0.001 },
    overlap: 0,
  }
}

test "a grid has at most 250,000 tiles" {
  expect lay_out(fine_scan(0.5, 0.5))?.tile_count() == 250_000
  expect lay_out(fine_scan(250, 0.001))?.tile_count() == 250_000
  expect lay_out(fine_scan(250.001, 0.001)) is none
  expect lay_out(fine_scan(1_000_000, 1_000_000)) is none
}
