// Fits the least-squares plane through the focus points. It's worked out in whole numbers, since
// points that are far from the origin and nearly in a line would lose a float's digits.
part proofs/focus, proofs/in_line

import big { Integer }
import ./scan { FocusPoint, FocusPoints, Microns }

// z = (per_x * x + per_y * y + constant) / divisor, in the units of `Microns`.
pub type Plane { per_x: Integer, per_y: Integer, constant: Integer, divisor: Integer }
  claim @divisor.value() > 0

// Any plane at all, as d * z = a * x + b * y + c.
pub spec data Equation { a: Int, b: Int, c: Int, d: Int }

pub spec fn Plane.equation(self) -> Equation {
  Equation { a: @per_x.value(), b: @per_y.value(), c: @constant.value(), d: @divisor.value() }
}

// How far a point is above the plane, times d.
pub spec fn Equation.miss(self, x: Microns, y: Microns, z: Microns) -> Int {
  @d * z.units - (@a * x.units + @b * y.units + @c)
}

// The plane's height at (x, y), to the nearest unit. One that's exactly halfway goes to the even
// unit.
pub spec fn Equation.height_at(self, x: Int, y: Int) -> Int {
  opaque
  nearest_whole(@a * x + @b * y + @c, @d)
}

spec fn nearest_whole(dividend: Int, divisor: Int) -> Int {
  if divisor <= 0 { return 0 }
  (below, left_over) = (dividend.floor_div(divisor), dividend.floor_mod(divisor))
  is_halfway = 2 * left_over == divisor
  if 2 * left_over < divisor or (is_halfway and below % 2 == 0) { below } else { below + 1 }
}

pub spec fn Equation.squared_error(self, points: [FocusPoint]) -> Int {
  points.sum(p => @miss(p.x, p.y, p.z) * @miss(p.x, p.y, p.z))
}

// Whether no other plane has a smaller squared error, once each is divided by its own d * d.
pub spec fn Equation.fits_best(self, points: [FocusPoint]) -> Bool {
  every other: Equation {
    @squared_error(points) * other.d * other.d <= other.squared_error(points) * @d * @d
  }
}

// The least-squares plane. Its formula is among the proofs, since these claims say all that
// matters.
pub spec fn best_plane(points: [FocusPoint]) -> Equation {
  opaque

  claim if not are_in_line(points) { result.d > 0 and result.fits_best(points) }

  proof formula_gives_the_best(points)

  by_formula(points)
}

// Whether z is within half a unit of the plane at (x, y).
pub spec fn Equation.passes(self, x: Microns, y: Microns, z: Microns) -> Bool {
  2 * @miss(x, y, z).abs() <= @d.abs()
}

// Twice the area of the triangle that three points make on the stage, with a sign.
pub spec fn area(a: FocusPoint, b: FocusPoint, c: FocusPoint) -> Int {
  (b.x.units - a.x.units) * (c.y.units - a.y.units)
    - (b.y.units - a.y.units) * (c.x.units - a.x.units)
}

// Whether no three of the points make a triangle.
pub spec fn are_in_line(points: [FocusPoint]) -> Bool {
  every a in points {
    every b in points {
      every c in points { area(a, b, c) == 0 }
    }
  }
}

// The sums over the points that decide the plane: of x, of x * y, and so on.
data Sums {
  x: i128 = 0,
  y: i128 = 0,
  z: i128 = 0,
  xx: i128 = 0,
  xy: i128 = 0,
  yy: i128 = 0,
  xz: i128 = 0,
  yz: i128 = 0,
}

fn sums_of(points: FocusPoints) -> Sums {
  claim are_sums_of(result, points)

  var sums = Sums {}
  for done, point in points {
    invariant products_are_small(sums, done)

    (x, y, z) = (i128(point.x.units), i128(point.y.units), i128(point.z.units))
    sums = Sums {
      x: sums.x + x,
      y: sums.y + y,
      z: sums.z + z,
      xx: sums.xx + x * x,
      xy: sums.xy + x * y,
      yy: sums.yy + y * y,
      xz: sums.xz + x * z,
      yz: sums.yz + y * z,
    }
  }

  sums
}

// The covariance of two coordinates, times the square of the number of points.
fn spread(count: Int, sum_of_products: i128, sum_a: i128, sum_b: i128) -> Integer {
  Integer.from_i128(sum_of_products)
    .mul_int(count)
    .sub(Integer.from_i128(sum_a).mul(Integer.from_i128(sum_b)))
}

// Returns none if the points lie in one line on the stage, so that many planes fit equally well.
pub fn fit(points: FocusPoints) -> Plane? {
  claim (result is none) == are_in_line(points)
  claim if result is some(plane) { plane.equation() == best_plane(points) }

  (count, sums) = (points.size, sums_of(points))
  xx = spread(count, sums.xx, sums.x, sums.x)
  xy = spread(count, sums.xy, sums.x, sums.y)
  yy = spread(count, sums.yy, sums.y, sums.y)
  xz = spread(count, sums.xz, sums.x, sums.z)
  yz = spread(count, sums.yz, sums.y, sums.z)

  // Cramer's rule gives the slopes, which are these over the determinant.
  determinant = xx.mul(yy).sub(xy.mul(xy))
  proof sums_give_the_best(sums, points)
  prove determinant.value() * count == sums.solve(count).d
  if determinant.is_zero() { return none }
  rise_x = xz.mul(yy).sub(yz.mul(xy))
  rise_y = yz.mul(xx).sub(xz.mul(xy))

  // The plane passes through the mean of the points.
  constant = determinant.mul(Integer.from_i128(sums.z))
    .sub(rise_x.mul(Integer.from_i128(sums.x)))
    .sub(rise_y.mul(Integer.from_i128(sums.y)))

  plane = Plane {
    per_x: rise_x.mul_int(count),
    per_y: rise_y.mul_int(count),
    constant,
    divisor: determinant.mul_int(count),
  }

  // These are the formula's slopes.
  prove plane.per_x.value() == sums.solve(count).a
  prove plane.per_y.value() == sums.solve(count).b
  plane
}

// A focus height has the same range as one that's measured.
pub type Height = Microns where -1_000_000 <= it <= 1_000_000

pub spec fn is_within_a_metre(units: Int) -> Bool { units.abs() <= 10_000_000_000 }

// Returns the nearest height in the units of `Microns`, however far out of range it is.
pub fn Plane.units_at(self, x: Microns, y: Microns) -> Integer {
  claim result.value() == @equation().height_at(x.units, y.units)

  scaled = @per_x.mul_int(x.units).add(@per_y.mul_int(y.units)).add(@constant)
  nearest = scaled.div_rounded(@divisor, :half_even) else panic("a plane's divisor isn't zero")

  // `big` rounds as the claims do. Without this step, they take a long search.
  proof only_one_is_nearest(nearest.value(), scaled.value(), @divisor.value())
  nearest
}

// Returns the nearest height that can be written, or none if it's out of range.
pub fn Plane.height_at(self, x: Microns, y: Microns) -> Height? {
  spec height = @equation().height_at(x.units, y.units)
  claim (result is not none) == is_within_a_metre(height)
  claim if result is some(z) { z.units == height and @equation().passes(x, y, z) }

  Height.of(Microns.units(try @units_at(x, y).to_int()))
}
