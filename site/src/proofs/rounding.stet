// Why rounding to whole nanometers doesn't spoil a bump.
part of collision

proof fn approach_in_millimeters(line: Point, one: Velocity, other: Velocity) {
  require is_direction(line), one.is_within(200), other.is_within(200)

  spec found = (one.step() - other.step()).dot(line) * F64(millimeter)
  claim (found - approach_along(line, one, other)).abs() <= 0.01 and found.abs() <= 8.05e8
}

proof fn stays_near_above_zero(rounded: Int, found: F64, exact: F64) {
  require found.abs() <= 8.05e8,
    (found - exact).abs() <= 0.01,
    (F64(rounded) - found).abs() <= 0.501

  claim (F64(max(0, rounded)) - max(0.0, exact)).abs() <= 0.6 and rounded <= 810 * millimeter
}

// A bowl is pushed once for each unit of the other's weight, and each push is half a nanometer out.
proof fn pushes_make_a_kick(weight: Weight, share: Int, line: Point, push: Velocity) {
  require 0 <= share <= 810 * millimeter, is_direction(line)
  require (F64(push.x) - line.x * F64(share)).abs() <= 0.51
  require (F64(push.y) - line.y * F64(share)).abs() <= 0.51

  claim is_part_of(weight * share, line.x, weight * push.x)
  claim is_part_of(weight * share, line.y, weight * push.y)

  // The same argument serves across and down.
  error_grows_with_weight(weight, share, line.x, push.x)
  error_grows_with_weight(weight, share, line.y, push.y)
}

proof fn error_grows_with_weight(weight: Weight, share: Int, fraction: F64, push: Int) {
  require 0 <= share <= 810 * millimeter, fraction.abs() <= 1.001
  require (F64(push) - fraction * F64(share)).abs() <= 0.51

  claim is_part_of(weight * share, fraction, weight * push)

  prove push.abs() <= 820 * millimeter
}

// If both parts of a change are nearly right, so is its length. The steps go by way of its square.
proof fn parts_make_the_size(change: Velocity, line: Point, kick: Int) {
  require is_direction(line), is_part_of(kick, line.x, change.x), is_part_of(kick, line.y, change.y)

  claim (change.speed() - kick).abs() <= 1000

  spec (x, y, size) = (F64(change.x), F64(change.y), F64(kick))
  spec (u, v) = (line.x * size, line.y * size)
  scaled_direction(line, size)
  near_squares(x, u, size)
  near_squares(y, v, size)
  sum_of_squares(x, y, u, v, size)
  near_roots(x * x + y * y, size)
}

proof fn scaled_direction(line: Point, size: F64) {
  require is_direction(line), 0.0 <= size <= 6e9

  spec (u, v) = (line.x * size, line.y * size)
  claim (u * u + v * v - size * size).abs() <= 0.1 * size + 0.1
  claim u.abs() <= 1.002 * size + 0.001 and v.abs() <= 1.002 * size + 0.001
  claim u.abs() <= 7e9 and v.abs() <= 7e9
}

proof fn near_squares(x: F64, u: F64, size: F64) {
  require 0.0 <= size <= 6e9, u.abs() <= 1.002 * size + 0.001
  require (x - u).abs() <= 4.0, x.abs() <= 7e9, u.abs() <= 7e9
  claim (x * x - u * u).abs() <= 10.0 * size + 20.0
}

proof fn sum_of_squares(x: F64, y: F64, u: F64, v: F64, size: F64) {
  require 0.0 <= size <= 6e9, x.abs() <= 7e9, y.abs() <= 7e9, u.abs() <= 7e9, v.abs() <= 7e9
  require (x * x - u * u).abs() <= 10.0 * size + 20.0, (y * y - v * v).abs() <= 10.0 * size + 20.0
  require (u * u + v * v - size * size).abs() <= 0.1 * size + 0.1
  claim (x * x + y * y - size * size).abs() <= 25.0 * size + 1e5
  claim 0.0 <= x * x + y * y <= 1e20
}

proof fn near_roots(square: F64, size: F64) {
  require 0.0 <= size <= 6e9,
    0.0 <= square <= 1e20,
    (square - size * size).abs() <= 25.0 * size + 1e5
  claim (square.sqrt() - size).abs() <= 400.0
}
