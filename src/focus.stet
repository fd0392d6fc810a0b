// Fits the least-squares plane through the focus points. It's worked out in whole numbers, since
// points that are far from the origin and nearly in a line would lose a float's digits.
part proofs/focus, proofs/in_line

import big { Integer }
import ./scan { FocusPoint, FocusPoints, Microns }

// z = (per_x * x + per_y * y + constant) / divisor, in the units of `Microns`.
pub type Plane { per_x: Integer, per_y: Integer, constant: Integer, divisor: Integer }
  claim @divisor.value() > 0

// Any plane at all, as d * z = a * x + b * y + c.
pub spec data Equation { a: Int, b: Int, c: Int, d: Int }

pub spec fn Plane.equation(self) -> Equation {
  Equation { a: @per_x.value(), b: @per_y.value(), c: @constant.value(), d: @divisor.value() }
}

// How far a point is above the plane, times d.
pub spec fn Equation.miss(self, x: Microns, y: Microns, z: Microns) -> Int {
  @d * z.units - (@a * x.units + @b * y.units + @c)
}

pub spec fn Equation.squared_error(self, points: [FocusPoint]) -> Int {
  points.sum(p => @miss(p.x, p.y, p.z) * @miss(p.x, p.y, p.z))
}

// Whether no other plane has a smaller squared error, once each is divided by its own d * d.
pub spec fn Plane.fits_best(self, points: [FocusPoint]) -> Bool {
  own = @equation()
  every other: Equation {
    own.squared_error(points) * other.d * other.d <= other.squared_error(points) * own.d * own.d
  }
}

// Whether z is within half a unit of the plane at (x, y).
pub spec fn Plane.passes(self, x: Microns, y: Microns, z: Microns) -> Bool {
  2 * @equation().miss(x, y, z).abs() <= @equation().d.abs()
}

// Twice the area of the triangle that three points make on the stage, with a sign.
pub spec fn area(a: FocusPoint, b: FocusPoint, c: FocusPoint) -> Int {
  (b.x.units - a.x.units) * (c.y.units - a.y.units)
    - (b.y.units - a.y.units) * (c.x.units - a.x.units)
}

// Whether no three of the points make a triangle.
pub spec fn are_in_line(points: [FocusPoint]) -> Bool {
  every a in points {
    every b in points {
      every c in points { area(a, b, c) == 0 }
    }
  }
}

// The sums over the points that decide the plane: of x, of x * y, and so on.
data Sums {
  x: i128 = 0,
  y: i128 = 0,
  z: i128 = 0,
  xx: i128 = 0,
  xy: i128 = 0,
  yy: i128 = 0,
  xz: i128 = 0,
  yz: i128 = 0,
}

fn sums_of(points: FocusPoints) -> Sums {
  claim are_sums_of(result, points)

  var sums = Sums {}
  for point in points {
    (x, y, z) = (i128(point.x.units), i128(point.y.units), i128(point.z.units))
    sums = Sums {
      x: sums.x + x,
      y: sums.y + y,
      z: sums.z + z,
      xx: sums.xx + x * x,
      xy: sums.xy + x * y,
      yy: sums.yy + y * y,
      xz: sums.xz + x * z,
      yz: sums.yz + y * z,
    }
  }

  sums
}

// The covariance of two coordinates, times the square of the number of points.
fn spread(count: Int, sum_of_products: i128, sum_a: i128, sum_b: i128) -> Integer {
  Integer.from_i128(sum_of_products)
    .mul_int(count)
    .sub(Integer.from_i128(sum_a).mul(Integer.from_i128(sum_b)))
}

// Returns none if the points lie in one line on the stage, so that many planes fit equally well.
pub fn fit(points: FocusPoints) -> Plane? {
  claim (result is none) == are_in_line(points)
  claim if result is some(plane) { plane.fits_best(points) }

  (count, sums) = (points.size, sums_of(points))
  xx = spread(count, sums.xx, sums.x, sums.x)
  xy = spread(count, sums.xy, sums.x, sums.y)
  yy = spread(count, sums.yy, sums.y, sums.y)
  xz = spread(count, sums.xz, sums.x, sums.z)
  yz = spread(count, sums.yz, sums.y, sums.z)

  // Cramer's rule gives the slopes, which are these over the determinant.
  determinant = xx.mul(yy).sub(xy.mul(xy))
  proof determinant_is_zero_in_line(points, sums, determinant.value())
  if determinant.is_zero() { return none }
  rise_x = xz.mul(yy).sub(yz.mul(xy))
  rise_y = yz.mul(xx).sub(xz.mul(xy))

  // The plane passes through the mean of the points.
  constant = determinant.mul(Integer.from_i128(sums.z))
    .sub(rise_x.mul(Integer.from_i128(sums.x)))
    .sub(rise_y.mul(Integer.from_i128(sums.y)))

  plane = Plane {
    per_x: rise_x.mul_int(count),
    per_y: rise_y.mul_int(count),
    constant,
    divisor: determinant.mul_int(count),
  }

  proof normal_equations_give_the_best(plane, points, sums)
  plane
}

// A focus height has the same range as one that's measured.
pub type Height = Microns where -1_000_000 <= it <= 1_000_000

// Returns the nearest height that can be written, or none if it's out of range.
pub fn Plane.height_at(self, x: Microns, y: Microns) -> Height? {
  claim if result is some(z) { @passes(x, y, z) }

  scaled = @per_x.mul_int(x.units).add(@per_y.mul_int(y.units)).add(@constant)
  nearest = scaled.div_rounded(@divisor, :half_even) else panic("a plane's divisor isn't zero")
  Height.of(Microns.units(try nearest.to_int()))
}
