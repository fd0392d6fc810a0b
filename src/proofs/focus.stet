part of focus

spec fn are_sums_of(sums: Sums, points: [FocusPoint]) -> Bool {
  sums.x == points.sum(p => p.x.units)
    and sums.y == points.sum(p => p.y.units)
    and sums.z == points.sum(p => p.z.units)
    and sums.xx == points.sum(p => p.x.units * p.x.units)
    and sums.xy == points.sum(p => p.x.units * p.y.units)
    and sums.yy == points.sum(p => p.y.units * p.y.units)
    and sums.xz == points.sum(p => p.x.units * p.z.units)
    and sums.yz == points.sum(p => p.y.units * p.z.units)
}

// Each point adds at most a square metre to a sum of products, so none overflows.
spec fn products_are_small(sums: Sums, count: Int) -> Bool {
  limit = count * 10_000_000_000 * 10_000_000_000
  sums.xx.abs() <= limit
    and sums.xy.abs() <= limit
    and sums.yy.abs() <= limit
    and sums.xz.abs() <= limit
    and sums.yz.abs() <= limit
}

// The sum of the plane's misses, each weighted by a linear function of its point's place.
spec fn weighted_misses(plane: Equation, points: [FocusPoint], weight: Equation) -> Int {
  points.sum(p => plane.miss(p.x, p.y, p.z) * weight.miss(p.x, p.y, 0))
}

proof fn weighted_misses_from_sums(plane: Equation, points: [FocusPoint], weight: Equation) {
  spec x = points.sum(p => p.x.units)
  spec y = points.sum(p => p.y.units)
  spec z = points.sum(p => p.z.units)
  spec xx = points.sum(p => p.x.units * p.x.units)
  spec xy = points.sum(p => p.x.units * p.y.units)
  spec yy = points.sum(p => p.y.units * p.y.units)
  spec xz = points.sum(p => p.x.units * p.z.units)
  spec yz = points.sum(p => p.y.units * p.z.units)
  claim weighted_misses(plane, points, weight)
    == weight.a * (plane.a * xx + plane.b * xy + plane.c * x - plane.d * xz)
      + weight.b * (plane.a * xy + plane.b * yy + plane.c * y - plane.d * yz)
      + weight.c * (plane.a * x + plane.b * y + plane.c * points.size - plane.d * z)

  if points.size > 0 {
    weighted_misses_from_sums(plane, points[..points.size - 1], weight)
  }
}

// The height between two planes, over their common divisor.
spec fn gap(own: Equation, other: Equation) -> Equation {
  Equation {
    a: own.d * other.a - other.d * own.a,
    b: own.d * other.b - other.d * own.b,
    c: own.d * other.c - other.d * own.c,
    d: 0,
  }
}

proof fn square_of_sum(sum: Int, a: Int, b: Int) {
  require sum == a + b
  claim sum * sum >= a * a + 2 * a * b
}

// At each point, the other plane's miss is this one's plus the gap between them.
proof fn expand_square(own: Equation, other: Equation, points: [FocusPoint]) {
  claim other.squared_error(points) * own.d * own.d
    >= own.squared_error(points) * other.d * other.d
      + 2 * other.d * weighted_misses(own, points, gap(own, other))

  if points.last() is some(p) {
    expand_square(own, other, points[..points.size - 1])
    (own_miss, other_miss) = (own.miss(p.x, p.y, p.z), other.miss(p.x, p.y, p.z))
    square_of_sum(own.d * other_miss, other.d * own_miss, gap(own, other).miss(p.x, p.y, 0))
  }
}

// The normal equations make every weighted sum of the misses zero, so no other plane does better.
proof fn normal_equations_give_the_best(own: Equation, points: [FocusPoint]) {
  spec m = moments_of(points)

  require own.d * points.sum(p => p.x.units * p.z.units)
    == own.a * m.xx + own.b * m.xy + own.c * m.x
  require own.d * points.sum(p => p.y.units * p.z.units)
    == own.a * m.xy + own.b * m.yy + own.c * m.y
  require own.d * points.sum(p => p.z.units) == own.a * m.x + own.b * m.y + own.c * m.n

  claim own.fits_best(points)

  prove every other: Equation {
    own.squared_error(points) * other.d * other.d <= other.squared_error(points) * own.d * own.d
  } by {
    expand_square(own, other, points)
    weighted_misses_from_sums(own, points, gap(own, other))
  }
}

// Cramer's rule, applied to the normal equations, given the sums of z, x * z and y * z.
spec fn Moments.solve(self, z: Int, sum_xz: Int, sum_yz: Int) -> Equation {
  (xx, xy, yy) = (@xx * @n - @x * @x, @xy * @n - @x * @y, @yy * @n - @y * @y)
  (xz, yz) = (sum_xz * @n - @x * z, sum_yz * @n - @y * z)
  (a, b, d) = (xz * yy - yz * xy, yz * xx - xz * xy, xx * yy - xy * xy)
  Equation { a: a * @n, b: b * @n, c: d * z - a * @x - b * @y, d: d * @n }
}

spec fn by_formula(points: [FocusPoint]) -> Equation {
  moments_of(points).solve(
    points.sum(p => p.z.units),
    points.sum(p => p.x.units * p.z.units),
    points.sum(p => p.y.units * p.z.units),
  )
}

spec fn Sums.solve(self, n: Int) -> Equation {
  Moments { n, x: @x, y: @y, xx: @xx, xy: @xy, yy: @yy }.solve(@z, @xz, @yz)
}

proof fn sums_give_the_best(sums: Sums, points: [FocusPoint]) {
  require are_sums_of(sums, points)

  spec plane = sums.solve(points.size)
  claim plane == best_plane(points)
  claim plane.d >= 0 and (plane.d == 0) == are_in_line(points)

  prove plane == by_formula(points)
  formula_gives_the_best(points)
}

proof fn formula_gives_the_best(points: [FocusPoint]) {
  spec plane = by_formula(points)
  claim plane.fits_best(points)
  claim plane.d >= 0 and (plane.d == 0) == are_in_line(points)

  normal_equations_give_the_best(plane, points)
  all_sums_squares(points)
  prove plane.d == points.size * points.size * moments_of(points).in_all()
}

proof fn only_one_is_nearest(quotient: Int, dividend: Int, divisor: Int) {
  spec twice_the_error = 2 * (quotient * divisor - dividend).abs()

  require divisor > 0
  require twice_the_error < divisor or (twice_the_error == divisor and quotient % 2 == 0)

  claim quotient == nearest_whole(dividend, divisor)

  // The quotient was either rounded down or up.
  prove dividend.floor_div(divisor)
    == if quotient * divisor <= dividend { quotient } else { quotient - 1 }
}

pub spec fn is_between(a: Int, b: Int, c: Int) -> Bool { a <= b <= c or c <= b <= a }

pub proof fn height_is_between_along_x(plane: Equation, from: Int, x: Int, to: Int, y: Int) {
  require from <= x <= to
  claim is_between(plane.height_at(from, y), plane.height_at(x, y), plane.height_at(to, y))
}

pub proof fn height_is_between_along_y(plane: Equation, x: Int, from: Int, y: Int, to: Int) {
  require from <= y <= to
  claim is_between(plane.height_at(x, from), plane.height_at(x, y), plane.height_at(x, to))
}
