import ./scan { Coordinate }

fn points_at(places: [(Coordinate, Coordinate, Coordinate)]) -> FocusPoints {
  FocusPoints.of(places.map(((x, y, z)) => FocusPoint { x, y, z })) else panic("3 to 200 points")
}

fn plane_through(places: [(Coordinate, Coordinate, Coordinate)]) -> Plane {
  fit(points_at(places)) else panic("these points aren't in a line")
}

test "three points give the plane through them, however steep" {
  plane = plane_through([(0, 0, 5), (1, 0, 7), (0, 1, 2)])
  expect plane.height_at(0, 0) == 5 and plane.height_at(1, 0) == 7 and plane.height_at(0, 1) == 2
  expect plane.height_at(-10, 20.5) == -76.5
}

// One corner is 4 too high, so the best plane misses each corner by 1.
test "points that aren't on a plane share the error" {
  plane = plane_through([(0, 0, 0), (10, 0, 0), (0, 10, 0), (10, 10, 4)])
  expect plane.height_at(0, 0) == -1 and plane.height_at(10, 10) == 3
  expect plane.height_at(10, 0) == 1 and plane.height_at(0, 10) == 1
}

test "a place that's measured several times gets the mean, rounded to the nearest" {
  plane = plane_through([(0, 0, 0), (0, 0, 1), (0, 0, 1), (9, 0, 0), (0, 9, 0)])
  expect plane.height_at(0, 0) == 0.6667
}

// This plane rises by half a unit for each micrometre along x.
test "a height that's exactly halfway is rounded to the even one" {
  plane = plane_through([(0, 0, 0), (20, 0, 0.001), (0, 1, 0)])
  expect plane.height_at(1, 0) == 0 and plane.height_at(3, 0) == 0.0002
  expect plane.height_at(-1, 0) == 0 and plane.height_at(-3, 0) == -0.0002
}

test "points in a line, or at one place, have no best plane" {
  expect fit(points_at([(0, 0, 0), (0.1, 0.3, 5), (0.3, 0.9, 1)])) is none
  expect fit(points_at([(4, 0, 0), (4, 1, 1), (4, 2, 2), (4, 3, 0)])) is none
  expect fit(points_at([(1, 1, 0), (1, 1, 1), (1, 1, 2)])) is none
}

test "no digits are lost far from the origin, with points a nanometre off a line" {
  plane = plane_through([(-1_000_000, -1_000_000, 7), (1_000_000, 1_000_000, 7), (0.001, 0, 7.001)])
  expect plane.height_at(999_999, 999_990) == 16
}

test "a height that's out of range is none" {
  plane = plane_through([(0, 0, 0), (0.001, 0, 1_000_000), (0, 1, 0)])
  expect plane.height_at(0.001, 0) == 1_000_000 and plane.height_at(-0.001, 0) == -1_000_000
  expect plane.height_at(0.0011, 0) is none and plane.height_at(-0.0011, 0) is none
  expect plane.height_at(1_000_000, 0) is none
}

type Small = Int where -20 <= it <= 20
type Places = List<(Small, Small, Small)> where 3 <= it.size <= 8

// The sum of the squared errors, if the plane were raised by `lift` and tilted by the other two.
fn squared_error(plane: Plane, places: Places, lift: F64, tilt_x: F64, tilt_y: F64) -> F64 {
  places.sum(((x, y, z)) => {
    height = plane.height_at(Microns(x), Microns(y)) else panic("small points give small heights")
    (F64(height.units) / 10_000 + lift + tilt_x * F64(x) + tilt_y * F64(y) - F64(z)).powi(2)
  })
}

test "no nearby plane has a smaller squared error" (places: Places) {
  in_a_line = places.all(((ax, ay, _)) => places.all(((bx, by, _)) => {
    (x, y, _) = places[0]
    (ax - x) * (by - y) == (ay - y) * (bx - x)
  }))

  fitted = fit(points_at(places.map(((x, y, z)) => (Coordinate(x), Coordinate(y), Coordinate(z)))))
  expect (fitted is none) == in_a_line
  if fitted is some(plane) {
    best = squared_error(plane, places, 0, 0, 0)
    for nudge in [-0.001, 0.001] {
      expect best <= squared_error(plane, places, nudge, 0, 0)
      expect best <= squared_error(plane, places, 0, nudge, 0)
      expect best <= squared_error(plane, places, 0, 0, nudge)
    }
  }
}
