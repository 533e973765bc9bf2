// Why dropping the crowded places first, on any number of cores, picks what one core would.
part of sieve

// The places that a set has.
spec data Contents { lattice: Lattice, bounds: Bounds, reach: Reach, held: List<Place> }

spec fn Sieve.contents(self) -> Contents {
  Contents { lattice: @lattice, bounds: @bounds, reach: @reach, held: @held }
}

spec fn Contents.plus(self, places: [Place]) -> Contents {
  Contents { ..self, held: @held + places }
}

spec fn Contents.crowd(self, place: Place) -> Bool { @lattice.any_crowds(@held, place, @reach) }

spec fn Contents.are_within_bounds(self) -> Bool { @bounds.has_all(@held, @lattice) }

// Nothing is promised if a place is out of bounds.
spec fn Contents.can_take(self, offered: [Place]) -> Bool {
  @are_within_bounds() and @bounds.has_all(offered, @lattice)
}

spec fn Contents.are_in(self, hash: PackedHash, tree: BoxTree) -> Bool {
  hash.is_sound()
    and hash.is_for(@lattice, @bounds, @reach)
    and (if @are_within_bounds() { hash.is_within_bounds() })
    and every place: Place {
      (hash.crowds(place) or @crowd_from(tree, place)) == @crowd(place)
    }
}

spec fn Contents.crowd_from(self, tree: BoxTree, place: Place) -> Bool {
  any point in tree.points {
    geometry.squared_distance(point, @lattice.in_steps(place)) < @reach.squared
  }
}

spec fn Contents.include(self, witnesses: Witnesses) -> Bool {
  witnesses.is_sound()
    and witnesses.squares.is_for(@lattice, @bounds, @reach)
    and (if @are_within_bounds() { witnesses.is_within_bounds() })
    and every place: Place {
      if witnesses.crowds(place) { @crowd(place) }
    }
}

proof fn tree_has_its_places(contents: Contents, tree: BoxTree) {
  require tree.points == contents.held.map(place => contents.lattice.in_steps(place))

  claim every place: Place { contents.crowd_from(tree, place) == contents.crowd(place) }
}

proof fn order_is_ignored(contents: Contents, held: [Place]) {
  require is_permutation(contents.held, held)

  spec other = Contents { ..contents, held }
  claim every place: Place { other.crowd(place) == contents.crowd(place) }
  claim other.are_within_bounds() == contents.are_within_bounds()
}

proof fn contents_grow(contents: Contents, places: [Place]) {
  spec grown = contents.plus(places)
  claim every place: Place {
    grown.crowd(place)
      == (contents.crowd(place) or contents.lattice.any_crowds(places, place, contents.reach))
  }

  claim grown.are_within_bounds() == contents.can_take(places)
}

spec fn are_in_order(positions: [u32], from: Int, to: Int) -> Bool {
  every n in 0..positions.size {
    from <= positions[n] < to and every m in 0..n { positions[m] < positions[n] }
  }
}

spec fn lists(positions: [u32], at: Int) -> Bool {
  any n in 0..positions.size { positions[n] == at }
}

// `left` has the places from `from` to `to` in order, apart from some that are crowded.
spec fn Contents.spare(self, offered: [Place], left: Picks, from: Int, to: Int) -> Bool {
  0 <= from <= to <= offered.size
    and left.are_from(offered)
    and are_in_order(left.positions, from, to)
    and if @can_take(offered) {
      every at in from..to { @crowd(offered[at]) or lists(left.positions, at) }
    }
}

// The same, and it has none that are crowded.
spec fn Contents.leave(self, offered: [Place], left: Picks, from: Int, to: Int) -> Bool {
  @spare(offered, left, from, to)
    and if @can_take(offered) {
      every place in left.places { not @crowd(place) }
    }
}

// The same as `spare`, for positions that count from `from`.
spec fn Contents.spare_within(self, offered: [Place], kept: [u32], from: Int, to: Int) -> Bool {
  0 <= from <= to <= offered.size
    and are_in_order(kept, 0, to - from)
    and if @can_take(offered) {
      every at in from..to { @crowd(offered[at]) or lists(kept, at - from) }
    }
}

proof fn witnesses_spare(
  contents: Contents,
  witnesses: Witnesses,
  offered: [Place],
  share: [Place],
  kept: [u32],
  first: Size,
) {
  require contents.include(witnesses),
    witnesses.keeps(share, kept, share.size),
    first + share.size <= offered.size
  require every at in 0..share.size { share[at] == offered[first + at] }

  claim contents.spare_within(offered, kept, first, first + share.size)
}

proof fn all_are_spared(contents: Contents, offered: [Place], kept: [u32], first: Size, end: Size) {
  require first <= end <= offered.size,
    kept.size == end - first,
    every n in 0..kept.size { kept[n] == n }

  claim contents.spare_within(offered, kept, first, end)

  prove every at in first..end { lists(kept, at - first) } by {
    prove kept[at - first] == at - first
  }
}

proof fn positions_move(
  contents: Contents,
  offered: [Place],
  kept: [u32],
  left: Picks,
  first: Size,
  end: Size,
) {
  require contents.spare_within(offered, kept, first, end),
    left.positions.size == kept.size,
    left.places.size == kept.size
  require every n in 0..kept.size {
    left.positions[n] == first + kept[n] and left.places[n] == offered[first + kept[n]]
  }

  claim contents.spare(offered, left, first, end)
}

// One core's places.
spec data Share { contents: Contents, offered: List<Place>, first: Int, end: Int }

inline fn share_of(
  contents: ProofOnly<Contents>,
  _places: [u8],
  _first: Size,
  _end: Size,
) -> ProofOnly<Share> {
  proof_only(Share { contents, offered: places_in(_places), first: _first, end: _end })
}

spec fn Share.is_answer(self, place: Place, is_crowded: Bool) -> Bool {
  if @contents.can_take(@offered) { is_crowded == @contents.crowd(place) }
}

// Of the places that were spared, those before `done` have been searched for, and the `kept` that
// weren't crowded have been moved to the front.
spec fn Share.is_searched(
  self,
  spared: Picks,
  places: [Place],
  positions: [u32],
  kept: Int,
  done: Int,
) -> Bool {
  size = spared.places.size
  spared.positions.size == size
    and places.size == size
    and positions.size == size
    and 0 <= kept <= done <= size
    and (every n in done..size {
      places[n] == spared.places[n] and positions[n] == spared.positions[n]
    })
    and (every n in 0..kept {
      @first <= positions[n] < min(@end, @offered.size)
        and places[n] == @offered[positions[n]]
        and @is_answer(places[n], false)
        and (every m in 0..n { positions[m] < positions[n] })
        and every later in done..size { positions[n] < spared.positions[later] }
    })
    and every n in 0..done {
      @is_answer(spared.places[n], true) or any m in 0..kept { positions[m] == spared.positions[n] }
    }
}

proof fn all_are_searched(share: Share, spared: Picks, searched: Picks, left: Picks, kept: Int) {
  require share.contents.spare(share.offered, spared, share.first, share.end)
  require share.is_searched(spared, searched.places, searched.positions, kept, spared.places.size)
  require left.places == searched.places[..kept], left.positions == searched.positions[..kept]

  claim share.contents.leave(share.offered, left, share.first, share.end)
}

// The picks are right for the places before `end`.
spec fn Contents.is_done(self, offered: [Place], accepted: Picks, end: Int) -> Bool {
  accepted.are_from(offered)
    and (every pick in accepted.positions { pick < end })
    and if @can_take(offered) {
      @lattice.are_spaced(@held, offered, accepted.positions, @reach)
        and every at in 0..min(end, offered.size) {
          @lattice.gives_way(@held, offered, accepted.positions, at, @reach)
        }
    }
}

// These are the earlier picks, and then those from `left`.
spec fn Picks.extends(self, earlier: Picks, left: Picks, picks: [u32]) -> Bool {
  size = earlier.places.size
  @places.size == size + picks.size
    and @positions.size == @places.size
    and earlier.positions.size == size
    and (every n in 0..size {
      @places[n] == earlier.places[n] and @positions[n] == earlier.positions[n]
    })
    and every n in size..@places.size {
      left.places.get(picks[n - size]) == @places[n]
        and left.positions.get(picks[n - size]) == @positions[n]
    }
}

proof fn batch_is_done(
  start: Contents,
  offered: [Place],
  earlier: Picks,
  left: Picks,
  picks: [u32],
  accepted: Picks,
  from: Int,
  to: Int,
) {
  spec now = start.plus(earlier.places)

  require start.is_done(offered, earlier, from),
    now.leave(offered, left, from, min(to, offered.size))
  require start.lattice.thins([], left.places, picks, start.reach),
    accepted.extends(earlier, left, picks)

  claim start.is_done(offered, accepted, to)

  Contents { lattice, reach, held, .. } = start
  size = earlier.places.size
  contents_grow(start, earlier.places)
  prove every n in 0..picks.size { accepted.positions[size + n] == left.positions[picks[n]] }

  prove accepted.are_from(offered)
  prove every n in 0..accepted.positions.size {
    accepted.positions[n] < if n < size { from } else { to }
  }

  if start.can_take(offered) {
    prove now.can_take(offered)

    prove every k in 0..accepted.places.size {
      every j in 0..k {
        accepted.positions[j] < accepted.positions[k]
          and not lattice.crowds(accepted.places[j], accepted.places[k], reach)
      }
    }

    prove every at in 0..from {
      lattice.gives_way(held, offered, accepted.positions, at, reach)
    } by {
      prove lattice.gives_way(held, offered, earlier.positions, at, reach)
    }
  }
}

proof fn few_are_in_order(positions: [u32], from: Int, to: Int) {
  require from <= to, are_in_order(positions, from, to)

  claim positions.size <= to - from

  prove every n in 0..positions.size { positions[n] >= from + n }
}
