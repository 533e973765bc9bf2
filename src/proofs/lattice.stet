part of lattice

// Places that crowd each other are within reach along each axis.
pub proof fn crowding_is_within_reach(
  lattice: Lattice,
  reach: Reach,
  a: Place,
  b: Place,
  axis: Int,
) {
  require lattice.crowds(a, b, reach), 0 <= axis < 3

  claim -reach.steps <= lattice.gap(a, b, axis) <= reach.steps
}

proof fn stays_whole(point: Point, decimals: Decimals) {
  require decimals < 9, is_whole(point, decimals)

  claim is_whole(point, decimals + 1) by { cases decimals }
}

proof fn masking_keeps_order(axis: Axis, least: u64, place: Place, most: u64) {
  require least & axis.mask() == least, most & axis.mask() == most
  require least <= place & axis.mask() <= most

  claim axis.position(least) <= axis.position(place) <= axis.position(most) by bits
}

pub proof fn crowding_is_mutual(lattice: Lattice, reach: Reach, a: Place, b: Place) {
  about lattice.crowds(a, b, reach)
  claim lattice.crowds(a, b, reach) == lattice.crowds(b, a, reach)
  claim if a == b { lattice.crowds(a, b, reach) }
}
