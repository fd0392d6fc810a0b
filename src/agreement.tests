import ./scan { Coordinate }

fn at(x: Coordinate, y: Coordinate, z: Coordinate) -> FocusPoint { FocusPoint { x, y, z } }

test "three points always agree" (a: FocusPoint, b: FocusPoint, c: FocusPoint) {
  if focus.fit([a, b, c]) is not none { check([a, b, c], 0) }
}

test "the plane's height is rounded before it's compared with the limit" {
  // The plane passes the origin at the mean of the points that are there.
  others = [at(1, 0, 0), at(0, 1, 0), at(0, 0, 100)] + List.filled(23, at(0, 0, -4.348))
  check(others + [at(0, 0, 0.003)], 0)  // The mean is -0.00004.
  expect check(others + [at(0, 0, 0.002)], 0) fails Disagreement {
    point: 2,
    distance: 100.0001,
    limit: 100,
  }
}

test "a distance is exact where the plane is beyond a metre" {
  (high, low) = (at(1, 1, 1_000_000), at(0, 0, -1_000_000))
  points = [at(0, 1, 1_000_000), at(1, 0, 1_000_000), high, low]
  expect check(points, 499_999.999) fails Disagreement { point: 0, distance: 500_000, .. }
  check(points, 500_000)
}
