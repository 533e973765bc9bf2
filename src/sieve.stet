// Chooses a set's places, a batch at a time. All cores drop those that are crowded already, which
// is most of them. No place is ever taken back, so they'd be crowded when their turn came too. The
// rest can only be crowded by each other, and one core takes them in order.
must only panic explicitly

part proofs/sieve

import ./box_tree { BoxTree }
import ./dense_markers
import ./geometry
import ./lattice { Bounds, Lattice, Place, Reach, place_bytes, places_in }
import ./packed_hash { PackedHash, Scratch, max_places }
import ./recent { Recent }
import ./witnesses { Squares, Witnesses }

// A larger batch leaves more to the one core, and a smaller one has the cores meet more often.
pub data Sizes {
  batch_size: Size = 8192,
  part_count: Size = 4,
  cell_room: Size = dense_markers.usual_cell_room,
} where batch_size > 0, part_count > 0

// There are only witnesses once the set is large enough for their table, so memory follows its
// size.
const squares_per_place = 16
const free_squares = 1 << 16

// Places, and their positions among those that were offered.
pub data Picks { places: List<Place> = [], positions: List<u32> = [] }

// One core's share of a batch.
type Part { scratch: Scratch = Scratch.new(), left: Picks = Picks {} }

// For the proofs, `held` has all the set's places.
pub type Sieve {
  pub readonly lattice: Lattice,
  pub readonly bounds: Bounds,
  pub readonly reach: Reach,
  pub readonly held: ProofOnly<List<Place>> = proof_only([]),
  sizes: Sizes,
  size: Size = 0,
  hash: PackedHash,
  tree: BoxTree,  // the markers that aren't in the hash
  squares: Squares?,
  witnesses: Witnesses? = none,
  recent: Recent,
  parts: List<Part>,
}
  claim @parts.size == @sizes.part_count and @recent.lattice == @lattice and @recent.reach == @reach
  claim if @squares is some(squares) { squares.is_for(@lattice, @bounds, @reach) }
  claim @contents().are_in(@hash, @tree)
  claim if @witnesses is some(witnesses) { @contents().include(witnesses) }

// Starts a set that has the markers, however crowded they are. They and the places that are
// offered have to be within the bounds.
pub fn Sieve.new(
  lattice: Lattice,
  bounds: Bounds,
  reach: Reach,
  markers: [Place],
  sizes: Sizes,
) -> Sieve {
  claim result.held == markers
    and result.lattice == lattice
    and result.bounds == bounds
    and result.reach == reach

  (for_hash, for_tree) =
    dense_markers.split(markers, reach.steps + 1, sizes.cell_room, place => lattice.in_steps(place))
  tree = BoxTree.of(for_tree.map(place => lattice.in_steps(place)))
  proof tree_has_its_places(Contents { lattice, bounds, reach, held: for_tree }, tree)
  var sieve = Sieve {
    lattice,
    bounds,
    reach,
    held: proof_only(for_tree),
    sizes,
    size: for_tree.size,
    tree,
    hash: PackedHash.new(lattice, bounds, reach),
    squares: Squares.covering(lattice, bounds, reach),
    recent: Recent.new(lattice, reach),
    parts: List.filled(sizes.part_count, Part {}),
  }

  sieve.add_all(for_hash)
  if edit sieve.witnesses is some(witnesses) { witnesses.add_all(for_tree) }
  proof order_is_ignored(sieve.contents(), markers)
  sieve.held = proof_only(markers)
  sieve
}

// Accepts each of these places in turn unless an accepted one crowds it, and returns those.
pub fn Sieve.offer(edit self, places: [u8]) -> Picks {
  require places.size < place_bytes << 32
  spec offered = places_in(places)
  claim if @bounds.has_all(old @held, @lattice) and @bounds.has_all(offered, @lattice) {
    @lattice.thins(old @held, offered, result.positions, @reach)
  }

  claim result.are_from(offered) and @held == old @held + result.places
  claim @lattice == old @lattice and @bounds == old @bounds and @reach == old @reach

  spec start = @contents()
  var accepted = Picks {}
  for batch in 0..places.size / place_bytes by @sizes.batch_size {
    invariant @contents() == start.plus(accepted.places) and start.is_done(offered, accepted, batch)

    left = @uncrowded(places, batch)
    picks = @recent.thin(left.places)
    spec earlier = accepted
    before = accepted.places.size
    for n, at in picks {
      invariant accepted.extends(earlier, left, picks[..n])

      accepted.places.push(left.places[at])
      accepted.positions.push(left.positions[at])
    }

    proof batch_is_done(
      start,
      offered,
      earlier,
      left,
      picks,
      accepted,
      batch,
      batch + @sizes.batch_size,
    )
    @add_all(accepted.places[before..])
  }

  accepted
}

// Each place is the one that was offered at its position.
pub spec fn Picks.are_from(self, offered: [Place]) -> Bool {
  @places.size == @positions.size and every n in 0..@places.size {
    @positions[n] < offered.size and @places[n] == offered[@positions[n]]
  }
}

// Returns the places of the batch that starts at `batch`, apart from those that the set crowds.
fn Sieve.uncrowded(edit self, places: [u8], batch: Size) -> Picks {
  spec offered = places_in(places)
  proved require batch <= offered.size < 1 << 32
  claim result.places.size <= offered.size
  claim @contents().leave(offered, result, batch, min(batch + @sizes.batch_size, offered.size))

  contents: ProofOnly<Contents> = proof_only(@contents())
  (sizes, hash, tree, witnesses) = (@sizes, @hash, @tree, @witnesses)
  (lattice, reach) = (@lattice, @reach)
  count = places.size / place_bytes
  @parts.parallel_each((n, edit part) => {
    invariant @parts.size == sizes.part_count
    invariant every k in 0..n {
      contents.leave(
        offered,
        @parts[k].left,
        share_start(sizes, batch, count, k),
        share_start(sizes, batch, count, k + 1),
      )
    }

    (first, end) = (share_start(sizes, batch, count, n), share_start(sizes, batch, count, n + 1))
    part.sift(places, first, end, sizes, witnesses, contents)
    part.search(hash, tree, lattice, reach, share_of(contents, places, first, end))
  })

  var left = Picks {}
  for n, part in @parts {
    invariant left.places.size <= share_start(sizes, batch, count, n)
    invariant contents.leave(offered, left, batch, share_start(sizes, batch, count, n))

    proof few_are_in_order(
      part.left.positions,
      share_start(sizes, batch, count, n),
      share_start(sizes, batch, count, n + 1),
    )
    left.places.extend(part.left.places)
    left.positions.extend(part.left.positions)
  }

  left
}

// Where the nth share of a batch starts, among `count` places.
inline fn share_start(sizes: Sizes, batch: Size, count: Size, n: Size) -> Size {
  share = sizes.batch_size.ceil_div(sizes.part_count)
  min(batch + Int(min(i128(n) * share, sizes.batch_size)), count)
}

// Adds places that are at least a spacing apart, such as a coarser set's. Denser ones are slow.
pub fn Sieve.add_all(edit self, places: [Place]) {
  claim @held == old @held + places
  claim @lattice == old @lattice and @bounds == old @bounds and @reach == old @reach

  spec was = @contents()
  spec hash_before = @hash
  @hash.add_all(places, edit @parts[0].scratch)
  @held = proof_only(@held + places)
  proof contents_grow(was, places)
  prove @contents().are_in(@hash, @tree)
  @size = Size.of(@size + places.size) else panic("a set has under 2^56 points")
  if @witnesses is none and @squares is some(squares) {
    if squares.count <= free_squares + squares_per_place * @size {
      @witnesses = Witnesses.new(squares)
    }
  }

  prove if @witnesses is some(witnesses) { was.include(witnesses) }
  if edit @witnesses is some(witnesses) { witnesses.add_all(places) }
}

// Takes the places from `first` to `end`, apart from what the witnesses drop.
fn Part.sift(
  edit self,
  all: [u8],
  first: Size,
  end: Size,
  sizes: Sizes,
  witnesses: Witnesses?,
  contents: ProofOnly<Contents>,
) {
  spec offered = places_in(all)
  proved require first <= end <= offered.size < 1 << 32
    and if witnesses is some(table) { contents.include(table) }
  claim contents.spare(offered, @left, first, end)

  bytes = all[first * place_bytes..end * place_bytes]
  coming = all[min((first + sizes.batch_size) * place_bytes, all.size)..]
  spec share = places_in(bytes)

  edit positions = @left.positions
  edit places = @left.places
  positions.grow_to(end - first, 0)
  match witnesses {
    some(table) => {
      positions.truncate(table.sift(bytes, coming, edit positions))
      proof witnesses_spare(contents, table, offered, share, positions, first)
    }
    none => {
      positions = List.filled_by(end - first, at => u32(at))
      proof all_are_spared(contents, offered, positions, first, end)
    }
  }

  spec kept = positions
  places.grow_to(positions.size, 0)
  places.truncate(positions.size)
  for at, edit position in positions {
    places[at] = bytes.load_le64(position * place_bytes)
    position += u32(first)
  }

  proof positions_move(contents, offered, kept, @left, first, end)
}

// Drops the places that the hash or the tree crowds.
fn Part.search(
  edit self,
  hash: PackedHash,
  tree: BoxTree,
  lattice: Lattice,
  reach: Reach,
  share: ProofOnly<Share>,
) {
  proved require share.contents.are_in(hash, tree)
    and share.contents.lattice == lattice
    and share.contents.reach == reach
    and share.contents.spare(share.offered, @left, share.first, share.end)
  claim share.contents.leave(share.offered, @left, share.first, share.end)

  spec spared = @left
  edit positions = @left.positions
  edit places = @left.places
  var kept = 0
  for start in 0..places.size by max_places {
    end = min(start + max_places, places.size)
    hash.find_crowded(places[start..end], edit @scratch)

    for at in start..end {
      invariant share.is_searched(spared, places, positions, kept, at)

      var is_crowded = @scratch.is_crowded[at - start]
      if tree.size > 0 and not is_crowded {
        is_crowded = tree.find_within(lattice.in_steps(places[at]), reach.squared) is not none
      }

      (places[kept], positions[kept]) = (places[at], positions[at])
      kept += Int(not is_crowded)
    }
  }

  spec searched = Picks { places, positions }
  places.truncate(kept)
  positions.truncate(kept)
  proof all_are_searched(share, spared, searched, @left, kept)
}
