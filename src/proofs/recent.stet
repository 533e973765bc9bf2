part of recent

import ../lattice as lattices

spec fn exact_hash(place: Place, lattice: Lattice, reach: Reach) -> Hash {
  opaque
  hash_of(place, lattice, u32(reach.steps), scale_of(reach))
}

spec fn Hashes.are_of(self, places: [Place], lattice: Lattice, reach: Reach) -> Bool {
  @homes.size == places.size
    and @across.size == places.size
    and @along.size == places.size
    and @up.size == places.size
    and every k in 0..places.size {
      Hash { home: @homes[k], across: @across[k], along: @along[k], up: @up[k] }
        == exact_hash(places[k], lattice, reach)
    }
}

spec fn is_in_layer(hash: u32, home: u32, across: u32, along: u32) -> Bool {
  hash == home or hash == home +% across or hash == home +% along or hash == home +% across +% along
}

spec fn Hash.reaches(self, hash: u32) -> Bool {
  is_in_layer(hash, @home, @across, @along) or is_in_layer(hash, @home +% @up, @across, @along)
}

proof fn cells_are_enough(lattice: Lattice, reach: Reach, place: Place, other: Place) {
  require lattice.crowds(place, other, reach)

  claim exact_hash(place, lattice, reach).reaches(exact_hash(other, lattice, reach).home)

  unfold exact_hash(place, lattice, reach)
  unfold exact_hash(other, lattice, reach)

  // Along each axis, the other place is in this one's cell or the one that it moves to.
  prove every axis in 0..3 {
    exact_share(place, lattice, reach, axis).reaches(exact_share(other, lattice, reach, axis).own)
  } by {
    shares_are_enough(lattice, reach, place, other, axis)
  }

  shares_add_up(
    [
      exact_share(place, lattice, reach, 0),
      exact_share(place, lattice, reach, 1),
      exact_share(place, lattice, reach, 2),
    ],
    [
      exact_share(other, lattice, reach, 0).own,
      exact_share(other, lattice, reach, 1).own,
      exact_share(other, lattice, reach, 2).own,
    ],
  )
}

spec fn Share.reaches(self, own: u32) -> Bool { own == @own or own == @own +% @move }

proof fn shares_add_up(shares: [Share; 3], owns: [u32; 3]) {
  require shares[0].reaches(owns[0]), shares[1].reaches(owns[1]), shares[2].reaches(owns[2])

  spec hash = Hash {
    home: shares[0].own +% shares[1].own +% shares[2].own,
    across: shares[0].move,
    along: shares[1].move,
    up: shares[2].move,
  }

  claim hash.reaches(owns[0] +% owns[1] +% owns[2])
}

spec fn exact_share(place: Place, lattice: Lattice, reach: Reach, axis: Int) -> Share {
  require 0 <= axis < 3

  share_of(lattice.axes[axis].narrow_position(place), u32(reach.steps), scale_of(reach), axis)
}

proof fn shares_are_enough(lattice: Lattice, reach: Reach, place: Place, other: Place, axis: Int) {
  require lattice.crowds(place, other, reach), 0 <= axis < 3

  claim exact_share(place, lattice, reach, axis)
    .reaches(exact_share(other, lattice, reach, axis).own)

  lattices.crowding_is_within_reach(lattice, reach, place, other, axis)
  (steps, scale) = (u32(reach.steps), scale_of(reach))
  (a, b) = (lattice.axes[axis].narrow_position(place), lattice.axes[axis].narrow_position(other))
  prove 2 * steps * scale < 1 << 32
  cells_are_close(a, b +% steps, a +% steps +% steps, scale, axis)
  own = cell_at(a +% steps, scale, axis)
  prove (own +% 1) *% multipliers[axis] == own *% multipliers[axis] +% multipliers[axis]

  prove (own -% 1) *% multipliers[axis] == own *% multipliers[axis] +% (0 -% multipliers[axis])
}

proof fn cells_are_close(low: u32, middle: u32, high: u32, scale: u32, axis: Int) {
  require low <= middle <= high, (high - low) * scale < 1 << 32

  claim cell_at(low, scale, axis) <= cell_at(middle, scale, axis) <= cell_at(high, scale, axis)
  claim cell_at(high, scale, axis) <= cell_at(low, scale, axis) + 1
}

spec fn squares_up_to(lattice: Lattice, a: Place, b: Place, axes: Int) -> Int {
  lattices.squared_length(
    if axes > 0 { lattice.gap(a, b, 0) } else { 0 },
    if axes > 1 { lattice.gap(a, b, 1) } else { 0 },
    if axes > 2 { lattice.gap(a, b, 2) } else { 0 },
  )
}

spec fn Recent.is_sound(self) -> Bool {
  @counts.size == 1 << (32 - @shift) and @counts.size <= @rows.size and every row: u32 {
    if @spilled.has(row) { row < @counts.size and @counts[row] > row_capacity }
  }
}

spec fn Recent.row_of(self, place: Place) -> u32 {
  exact_hash(place, @lattice, @reach).home >> @shift
}

spec fn Recent.lanes_crowd(self, row: u32, place: Place) -> Bool {
  row < @counts.size and row < @rows.size and any lane in 0..row_capacity {
    lane < @counts[row] and @lattice.crowds(@rows[row][lane], place, @reach)
  }
}

spec fn Recent.spill_crowds(self, row: u32, place: Place) -> Bool {
  @spilled.get(row) is some(rest) and @lattice.any_crowds(rest, place, @reach)
}

// A search for this place would find one that crowds it.
spec fn Recent.finds(self, place: Place) -> Bool {
  @lanes_crowd(@row_of(place), place) or @spill_crowds(@row_of(place), place)
}

spec fn is_clear_of(
  bits: u16,
  place: Place,
  group: [Place; window],
  lattice: Lattice,
  reach: Reach,
) -> Bool {
  every other in 0..window {
    has_bit(bits, other) == not lattice.crowds(place, group[other], reach)
  }
}

// The places that are being thinned.
spec data Batch { lattice: Lattice, reach: Reach, places: List<Place> }

spec fn Batch.crowds(self, at: Int, place: Place) -> Bool {
  0 <= at < @places.size and @lattice.crowds(@places[at], place, @reach)
}

spec fn Batch.is_crowded(self, picks: [u32], place: Place) -> Bool {
  any pick in picks { @crowds(pick, place) }
}

spec fn Recent.has_just(self, batch: Batch, picks: [u32]) -> Bool {
  every place: Place { @finds(place) == batch.is_crowded(picks, place) }
}

// The picks are right for the places before `end`.
spec fn Batch.is_done(self, picks: [u32], end: Int) -> Bool {
  (every pick in picks { pick < end })
    and @lattice.are_spaced([], @places, picks, @reach)
    and every at in 0..min(end, @places.size) { @lattice.gives_way([], @places, picks, at, @reach) }
}
