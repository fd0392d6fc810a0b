// The determinant that `fit` tests is zero exactly when the points are in a line. That's because
// it's a multiple of the sum of the squared areas of all their triangles (Cauchy and Binet).
part of focus

// The sums of 1, x, y and their products over some points.
spec data Moments { n: Int, x: Int, y: Int, xx: Int, xy: Int, yy: Int }

spec fn moments_of(points: [FocusPoint]) -> Moments {
  Moments {
    n: points.size,
    x: points.sum(p => p.x.units),
    y: points.sum(p => p.y.units),
    xx: points.sum(p => p.x.units * p.x.units),
    xy: points.sum(p => p.x.units * p.y.units),
    yy: points.sum(p => p.y.units * p.y.units),
  }
}

spec fn Moments.and_point(self, p: FocusPoint) -> Moments {
  (x, y) = (p.x.units, p.y.units)
  Moments { n: @n + 1, x: @x + x, y: @y + y, xx: @xx + x * x, xy: @xy + x * y, yy: @yy + y * y }
}

// The sum of the squared areas of the triangles that one of the points makes with b and c.
spec fn Moments.on_side(self, b: FocusPoint, c: FocusPoint) -> Int {
  (u, v) = (b.y.units - c.y.units, c.x.units - b.x.units)
  w = b.x.units * c.y.units - b.y.units * c.x.units
  u * u * @xx + v * v * @yy + w * w * @n + 2 * (u * v * @xy + u * w * @x + v * w * @y)
}

// The same for the triangles that two of the points make with c.
spec fn Moments.on_corner(self, c: FocusPoint) -> Int {
  (x, y) = (c.x.units, c.y.units)
  x * x * (@yy * @n - @y * @y)
    + y * y * (@xx * @n - @x * @x)
    + (@xx * @yy - @xy * @xy)
    + 2 * (x * y * (@x * @y - @xy * @n) + x * (@xy * @y - @yy * @x) + y * (@xy * @x - @xx * @y))
}

// The same for the triangles that three of the points make.
spec fn Moments.in_all(self) -> Int {
  @n * (@xx * @yy - @xy * @xy) - @xx * @y * @y - @yy * @x * @x + 2 * @xy * @x * @y
}

proof fn one_more_point(m: Moments, p: FocusPoint, b: FocusPoint, c: FocusPoint) {
  claim m.and_point(p).on_side(b, c) == m.on_side(b, c) + area(p, b, c) * area(p, b, c)
  claim m.and_point(p).on_corner(c) == m.on_corner(c) + m.on_side(p, c)
  claim m.and_point(p).in_all() == m.in_all() + m.on_corner(p)
}

proof fn side_sums_squares(points: [FocusPoint], b: FocusPoint, c: FocusPoint) {
  spec total = moments_of(points).on_side(b, c)
  claim total >= 0
  claim (total == 0) == every a in points { area(a, b, c) == 0 }

  if points.last() is some(p) {
    rest = points[..points.size - 1]
    prove moments_of(points) == moments_of(rest).and_point(p)
    side_sums_squares(rest, b, c)
    one_more_point(moments_of(rest), p, b, c)
  }
}

proof fn corner_sums_squares(points: [FocusPoint], c: FocusPoint) {
  spec total = moments_of(points).on_corner(c)
  claim total >= 0
  claim (total == 0) == every a in points {
    every b in points { area(a, b, c) == 0 }
  }

  if points.last() is some(p) {
    rest = points[..points.size - 1]
    prove moments_of(points) == moments_of(rest).and_point(p)
    corner_sums_squares(rest, c)
    side_sums_squares(rest, p, c)
    one_more_point(moments_of(rest), p, p, c)
  }
}

proof fn all_sums_squares(points: [FocusPoint]) {
  spec total = moments_of(points).in_all()
  claim total >= 0
  claim (total == 0) == are_in_line(points)

  if points.last() is some(p) {
    rest = points[..points.size - 1]
    prove moments_of(points) == moments_of(rest).and_point(p)
    all_sums_squares(rest)
    corner_sums_squares(rest, p)
    one_more_point(moments_of(rest), p, p, p)
  }
}
