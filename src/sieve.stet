// Chooses a set's places, a batch at a time. All cores drop those that are crowded already, which
// is most of them. No place is ever taken back, so they'd be crowded when their turn came too. The
// rest can only be crowded by each other, and one core takes them in order.
import ./lattice { Bounds, Lattice, Place, Reach, place_bytes }
import ./packed_hash { PackedHash, Scratch, max_places }
import ./recent { Recent }
import ./witnesses { Squares, Witnesses }

// A larger batch leaves more to the one core, and a smaller one has the cores meet more often.
pub const usual_batch_size = 8192

// How much of a batch a core takes at a time.
const part_size = 1024

// There are only witnesses once the set is large enough for their table, so memory follows its
// size.
const squares_per_place = 16
const free_squares = 1 << 16

// Places, and their positions in a batch.
pub data Picks { places: List<Place> = [], positions: List<u32> = [] }

type Part { scratch: Scratch = Scratch.new(), left: Picks = Picks {} }

pub type Sieve {
  size: Size = 0,
  hash: PackedHash,
  squares: Squares?,
  witnesses: Witnesses? = none,
  recent: Recent,
  parts: List<Part> = [Part {}],
}

// Starts a set that has the `held` places, however crowded they are. They and those that are
// offered have to be within the bounds.
pub fn Sieve.new(lattice: Lattice, bounds: Bounds, reach: Reach, held: [Place]) -> Sieve {
  var sieve = Sieve {
    hash: PackedHash.new(lattice, bounds, reach),
    squares: Squares.covering(lattice, bounds, reach),
    recent: Recent.new(lattice, reach),
  }

  sieve.add_all(held)
  sieve
}

// Accepts each of the batch's places in turn unless an accepted one crowds it, and returns those.
pub fn Sieve.offer(edit self, batch: [u8]) -> Picks {
  part_count = batch.size.ceil_div(part_size * place_bytes)
  while @parts.size < part_count { @parts.push(Part {}) }

  (hash, witnesses) = (@hash, @witnesses)
  edit parts = @parts[..part_count]
  parts.parallel_each((n, edit part) => {
    part.sift(batch.chunk_up_to(n, part_size * place_bytes), n * part_size, hash, witnesses)
  })

  var left = Picks {}
  for part in parts {
    left.places.extend(part.left.places)
    left.positions.extend(part.left.positions)
  }

  chosen = @recent.thin(left.places)
  places = chosen.map(at => left.places[at])
  @add_all(places)
  Picks { places, positions: chosen.map(at => left.positions[at]) }
}

fn Sieve.add_all(edit self, places: [Place]) {
  @size += places.size
  if @witnesses is none and @squares is some(squares) {
    if squares.count <= free_squares + squares_per_place * @size {
      @witnesses = Witnesses.new(squares)
    }
  }

  if edit @witnesses is some(witnesses) { witnesses.add_all(places) }
  @hash.add_all(places, edit @parts[0].scratch)
}

// Leaves the places that aren't crowded yet in `left`. The first of them is at `first` in the
// batch.
fn Part.sift(edit self, bytes: [u8], first: Size, hash: PackedHash, witnesses: Witnesses?) {
  edit positions = @left.positions
  edit places = @left.places
  var count = bytes.size / place_bytes
  positions.grow_to(count, 0)
  match witnesses {
    some(table) => count = table.sift(bytes, edit positions)
    none => for at in 0..count { positions[at] = u32(at) }
  }

  places.grow_to(count, 0)
  for at, position in positions[..count] { places[at] = bytes.load_le64(position * place_bytes) }

  var kept = 0
  for start in 0..count by max_places {
    end = min(start + max_places, count)
    hash.find_crowded(places[start..end], edit @scratch)
    for at in start..end {
      (places[kept], positions[kept]) = (places[at], u32(first + positions[at]))
      kept += Int(not @scratch.is_crowded[at - start])
    }
  }

  places.truncate(kept)
  positions.truncate(kept)
}
