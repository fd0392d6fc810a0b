part of grid

// Working out a centre in floats, and rounding it, gives exactly the right whole number.
proof fn floats_are_exact(axis: Axis, index: Int, float: F64, rounded: Int) {
  require 0 <= index < axis.count
  require identical(float, F64(axis.first.units) + F64(axis.step.units) * F64(index))
  require (F64(rounded) - float).abs() <= 0.6 and rounded.abs() <= 2_000_000_000_000
  claim rounded == axis.centre(index)

  prove (float - F64(axis.first.units + axis.step.units * index)).abs() <= 0.01

  same_whole_number(rounded, axis.centre(index), float)
}

proof fn same_whole_number(a: Int, b: Int, near: F64) {
  require a.abs() <= 2_000_000_000_000 and b.abs() <= 2_000_000_000_000
  require (F64(a) - near).abs() <= 0.6 and (near - F64(b)).abs() <= 0.01
  claim a == b
}
