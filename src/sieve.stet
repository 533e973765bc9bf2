// Chooses a set's places, a batch at a time. All cores drop those that are crowded already, which
// is most of them. No place is ever taken back, so they'd be crowded when their turn came too. The
// rest can only be crowded by each other, and one core takes them in order.
import ./lattice { Bounds, Lattice, Place, Reach, place_bytes }
import ./packed_hash { PackedHash, Scratch, max_places }
import ./recent { Recent }
import ./witnesses { Squares, Witnesses }

// A larger batch leaves more to the one core, and a smaller one has the cores meet more often.
pub data Sizes { batch_size: Size = 8192, part_count: Size = 4 }
  where batch_size > 0, part_count > 0

// There are only witnesses once the set is large enough for their table, so memory follows its
// size.
const squares_per_place = 16
const free_squares = 1 << 16

// Places, and their positions among those that were offered.
pub data Picks { places: List<Place> = [], positions: List<u32> = [] }

// One core's share of a batch.
type Part { scratch: Scratch = Scratch.new(), left: Picks = Picks {} }

pub type Sieve {
  sizes: Sizes,
  size: Size = 0,
  hash: PackedHash,
  squares: Squares?,
  witnesses: Witnesses? = none,
  recent: Recent,
  parts: List<Part>,
}
  claim @hash.is_sound()
  claim if @witnesses is some(witnesses) { witnesses.is_sound() }

// Starts a set that has the `held` places, however crowded they are. They and those that are
// offered have to be within the bounds.
pub fn Sieve.new(
  lattice: Lattice,
  bounds: Bounds,
  reach: Reach,
  held: [Place],
  sizes: Sizes,
) -> Sieve {
  var sieve = Sieve {
    sizes,
    hash: PackedHash.new(lattice, bounds, reach),
    squares: Squares.covering(lattice, bounds, reach),
    recent: Recent.new(lattice, reach),
    parts: List.filled(sizes.part_count, Part {}),
  }

  sieve.add_all(held)
  sieve
}

// Accepts each of these places in turn unless an accepted one crowds it, and returns those.
pub fn Sieve.offer(edit self, places: [u8]) -> Picks {
  var accepted = Picks {}
  for batch in 0..places.size / place_bytes by @sizes.batch_size {
    (sizes, hash, witnesses) = (@sizes, @hash, @witnesses)
    @parts.parallel_each((n, edit part) => {
      part.sift(places, batch, n, sizes, witnesses)
      part.search(hash)
    })

    var left = Picks {}
    for part in @parts {
      left.places.extend(part.left.places)
      left.positions.extend(part.left.positions)
    }

    before = accepted.places.size
    for at in @recent.thin(left.places) {
      accepted.places.push(left.places[at])
      accepted.positions.push(left.positions[at])
    }

    @add_all(accepted.places[before..])
  }

  accepted
}

fn Sieve.add_all(edit self, places: [Place]) {
  @hash.add_all(places, edit @parts[0].scratch)
  @size += places.size
  if @witnesses is none and @squares is some(squares) {
    if squares.count <= free_squares + squares_per_place * @size {
      @witnesses = Witnesses.new(squares)
    }
  }

  if edit @witnesses is some(witnesses) { witnesses.add_all(places) }
}

// Takes the nth share of the batch that starts at `batch`, apart from what the witnesses drop.
fn Part.sift(edit self, all: [u8], batch: Size, n: Size, sizes: Sizes, witnesses: Witnesses?) {
  proved require if witnesses is some(table) { table.is_sound() }

  share = sizes.batch_size.ceil_div(sizes.part_count)
  end = min(batch + min((n + 1) * share, sizes.batch_size), all.size / place_bytes)
  first = min(batch + n * share, end)
  bytes = all[first * place_bytes..end * place_bytes]
  coming = all[min((first + sizes.batch_size) * place_bytes, all.size)..]

  edit positions = @left.positions
  edit places = @left.places
  positions.grow_to(end - first, 0)
  match witnesses {
    some(table) => positions.truncate(table.sift(bytes, coming, edit positions))
    none => positions = List.filled_by(end - first, at => u32(at))
  }

  places.grow_to(positions.size, 0)
  places.truncate(positions.size)
  for at, edit position in positions {
    places[at] = bytes.load_le64(position * place_bytes)
    position += u32(first)
  }
}

// Drops the places that the hash crowds.
fn Part.search(edit self, hash: PackedHash) {
  proved require hash.is_sound()

  edit positions = @left.positions
  edit places = @left.places
  var kept = 0
  for start in 0..places.size by max_places {
    end = min(start + max_places, places.size)
    hash.find_crowded(places[start..end], edit @scratch)
    for at in start..end {
      (places[kept], positions[kept]) = (places[at], positions[at])
      kept += Int(not @scratch.is_crowded[at - start])
    }
  }

  places.truncate(kept)
  positions.truncate(kept)
}
