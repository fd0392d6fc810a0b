part of focus

spec fn are_sums_of(sums: Sums, points: [FocusPoint]) -> Bool {
  sums.x == points.sum(p => p.x.units)
    and sums.y == points.sum(p => p.y.units)
    and sums.z == points.sum(p => p.z.units)
    and sums.xx == points.sum(p => p.x.units * p.x.units)
    and sums.xy == points.sum(p => p.x.units * p.y.units)
    and sums.yy == points.sum(p => p.y.units * p.y.units)
    and sums.xz == points.sum(p => p.x.units * p.z.units)
    and sums.yz == points.sum(p => p.y.units * p.z.units)
}

// The sum of the plane's misses, each weighted by a linear function of its point's place.
spec fn weighted_misses(plane: Equation, points: [FocusPoint], weight: Equation) -> Int {
  points.sum(p => plane.miss(p.x, p.y, p.z) * weight.miss(p.x, p.y, 0))
}

proof fn weighted_misses_from_sums(plane: Equation, points: [FocusPoint], weight: Equation) {
  spec x = points.sum(p => p.x.units)
  spec y = points.sum(p => p.y.units)
  spec z = points.sum(p => p.z.units)
  spec xx = points.sum(p => p.x.units * p.x.units)
  spec xy = points.sum(p => p.x.units * p.y.units)
  spec yy = points.sum(p => p.y.units * p.y.units)
  spec xz = points.sum(p => p.x.units * p.z.units)
  spec yz = points.sum(p => p.y.units * p.z.units)
  claim weighted_misses(plane, points, weight)
    == weight.a * (plane.a * xx + plane.b * xy + plane.c * x - plane.d * xz)
      + weight.b * (plane.a * xy + plane.b * yy + plane.c * y - plane.d * yz)
      + weight.c * (plane.a * x + plane.b * y + plane.c * points.size - plane.d * z)

  if points.size > 0 {
    weighted_misses_from_sums(plane, points[..points.size - 1], weight)
  }
}

// The height between two planes, over their common divisor.
spec fn gap(own: Equation, other: Equation) -> Equation {
  Equation {
    a: own.d * other.a - other.d * own.a,
    b: own.d * other.b - other.d * own.b,
    c: own.d * other.c - other.d * own.c,
    d: 0,
  }
}

proof fn square_of_sum(sum: Int, a: Int, b: Int) {
  require sum == a + b
  claim sum * sum >= a * a + 2 * a * b
}

// At each point, the other plane's miss is this one's plus the gap between them.
proof fn expand_square(own: Equation, other: Equation, points: [FocusPoint]) {
  claim other.squared_error(points) * own.d * own.d
    >= own.squared_error(points) * other.d * other.d
      + 2 * other.d * weighted_misses(own, points, gap(own, other))

  if points.last() is some(p) {
    expand_square(own, other, points[..points.size - 1])
    (own_miss, other_miss) = (own.miss(p.x, p.y, p.z), other.miss(p.x, p.y, p.z))
    square_of_sum(own.d * other_miss, other.d * own_miss, gap(own, other).miss(p.x, p.y, 0))
  }
}

// The normal equations make every weighted sum of the misses zero, so no other plane does better.
proof fn normal_equations_give_the_best(plane: Plane, points: [FocusPoint], sums: Sums) {
  spec own = plane.equation()

  require are_sums_of(sums, points)
  require own.d * sums.xz == own.a * sums.xx + own.b * sums.xy + own.c * sums.x
  require own.d * sums.yz == own.a * sums.xy + own.b * sums.yy + own.c * sums.y
  require own.d * sums.z == own.a * sums.x + own.b * sums.y + own.c * points.size

  claim plane.fits_best(points)

  prove every other: Equation {
    own.squared_error(points) * other.d * other.d <= other.squared_error(points) * own.d * own.d
  } by {
    expand_square(own, other, points)
    weighted_misses_from_sums(own, points, gap(own, other))
  }
}
