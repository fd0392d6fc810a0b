// Vector arithmetic on the stage. Its floats count the units of `Microns`, tenths of a nanometre,
// so that a position is a whole number, which a float holds exactly.
import ./scan { Microns }

pub data Vector { x: F64, y: F64 }
pub Vector is vector

pub fn vector_of(x: Microns, y: Microns) -> Vector { Vector { x: F64(x.units), y: F64(y.units) } }

// This gives `*` its meaning for two vectors.
pub fn Vector.times(self, other: Vector) -> Vector { Vector { x: @x * other.x, y: @y * other.y } }

pub fn nearest_microns(units: F64) -> Microns {
  require units.abs() <= 1e12
  claim (F64(result.units) - units).abs() <= 0.6 and result.units.abs() <= 2_000_000_000_000

  Microns.units(units.round().to_int() else panic("a number this small fits in an Int"))
}
