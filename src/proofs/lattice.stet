part of lattice

// Places that crowd each other are within reach along each axis.
pub proof fn crowding_is_within_reach(
  lattice: Lattice,
  reach: Reach,
  a: Place,
  b: Place,
  axis: Int,
) {
  require lattice.crowds(a, b, reach), 0 <= axis < 3

  claim -reach.steps <= lattice.gap(a, b, axis) <= reach.steps
}

proof fn masking_keeps_order(axis: Axis, least: u64, place: Place, most: u64) {
  require least & axis.mask() == least, most & axis.mask() == most
  require least <= place & axis.mask() <= most

  claim axis.position(least) <= axis.position(place) <= axis.position(most) by bits
}

pub proof fn crowding_is_mutual(lattice: Lattice, reach: Reach, a: Place, b: Place) {
  about lattice.crowds(a, b, reach)
  claim lattice.crowds(a, b, reach) == lattice.crowds(b, a, reach)
  claim if a == b { lattice.crowds(a, b, reach) }
}

// Changing each of three lengths by up to `error` changes their distance by less than twice that.
pub proof fn rounding_moves_little(
  x: Int,
  y: Int,
  z: Int,
  near_x: Int,
  near_y: Int,
  near_z: Int,
  error: Int,
  radius: Int,
) {
  require -error <= near_x - x <= error,
    -error <= near_y - y <= error,
    -error <= near_z - z <= error
  require radius >= 0, squared_length(x, y, z) < radius * radius

  claim squared_length(near_x, near_y, near_z) < (radius + 2 * error) * (radius + 2 * error)

  (a, b, c) = (max(x, -x), max(y, -y), max(z, -z))
  square_moves_little(x, near_x, error)
  square_moves_little(y, near_y, error)
  square_moves_little(z, near_z, error)
  sum_is_small(a, b, c, radius)
}

proof fn square_moves_little(length: Int, near: Int, error: Int) {
  require -error <= near - length <= error

  claim near * near <= length * length + 2 * max(length, -length) * error + error * error
}

proof fn sum_is_small(a: Int, b: Int, c: Int, radius: Int) {
  require radius >= 0, squared_length(a, b, c) < radius * radius

  claim a + b + c <= 2 * radius

  // The sum is largest when the three are equal, and the root of 3 is under 2.
  prove (a + b + c) * (a + b + c) <= 3 * squared_length(a, b, c)
}

// If x, y and z are a, b and c in whole units, and within `radius`, then those are within `most`.
pub proof fn near_in_units(
  x: Int,
  y: Int,
  z: Int,
  a: Int,
  b: Int,
  c: Int,
  unit: Int,
  radius: Int,
  most: Int,
) {
  require -unit < x * unit - a < unit, -unit < y * unit - b < unit, -unit < z * unit - c < unit
  require radius >= 0, squared_length(x, y, z) < radius * radius, (radius + 2) * unit <= most

  claim squared_length(a, b, c) < most * most

  rounding_moves_little(x * unit, y * unit, z * unit, a, b, c, unit, radius * unit)
}
