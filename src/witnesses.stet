// Drops most crowded places before they get to the hash. Seen from above, the site is divided into
// squares about one spacing wide, and each remembers one accepted place, roughly. Sixteen places at
// a time are measured against the four nearest squares' witnesses, and dropped only if one surely
// crowds them.
import masks
import cpu/simd
import cpu/simd512
import ./vectors { each_bit, halves, paired_squares }
import ./lattice { Bounds, Lattice, Place, Reach, place_bytes, per_axis }

// A place in units of a 64th of a square or more: the low 8 bits of x, those of y, and 16 of z.
type Witness = u32

// Every z is at least this, so a square that's still 0 is far from everything.
const least_height = 128
const max_height = (1 << 16) - 2 * least_height

const lanes = 16

// Witnesses are fetched ahead for this many places at once.
const stretch = 256
const lookahead = 32

// A larger table than this won't stay in a core's cache.
const cached_squares = 400_000

data Axis { shift: Shift, last: u32, low: u32 }

type Shift = Int where 0 <= it < 64
type Bits = Int where 0 <= it < 32

// A position times `scale`, without its `fraction_bits`, is in units. A square is 2^`square_bits`
// units wide, and a witness surely crowds a place if their squared distance is below `surely`.
pub data Squares {
  axes: [Axis; 3],
  scale: u32,
  fraction_bits: Bits,
  square_bits: Bits,
  columns: u32,
  count: Size,
  surely: i32,
}

// Returns none if the site is too many spacings wide or high.
pub fn Squares.covering(lattice: Lattice, bounds: Bounds, reach: Reach) -> Squares? {
  spacing = reach.squared.isqrt()
  spans = per_axis([0, 1, 2], at => max(bounds.high[at] - bounds.low[at], 0))
  for square_bits in reverse 4..=6 {
    // No position times the scale may overflow.
    units = (max(spans[0], max(spans[1], spans[2])) << square_bits).ceil_div(spacing)
    fraction_bits = try Bits.of(min(32 - u64(units).bit_width(), 31 - square_bits))
    scale = (1 << (square_bits + fraction_bits)) / spacing
    [width, depth, height] = per_axis(spans, span => (span * scale) >> fraction_bits)
    if height > max_height { continue }

    // There's a spare square on each side. Rounding changes each difference by less than a unit,
    // and so a distance by less than 2.
    (columns, rows) = ((width >> square_bits) + 3, (depth >> square_bits) + 3)
    return Squares {
      axes: per_axis([0, 1, 2], at => Axis {
        shift: lattice.axes[at].shift,
        last: u32(lattice.axes[at].last),
        low: u32(bounds.low[at]),
      }),
      scale: u32(scale),
      fraction_bits,
      square_bits,
      columns: u32(columns),
      count: try i32.of(columns * rows),
      surely: i32(max(((spacing * scale) >> fraction_bits) - 2, 0).pow(2)),
    }
  }

  none
}

inline fn Squares.units(self, place: Place, axis: Int) -> u32 {
  Axis { shift, last, low } = @axes[axis]
  (((u32.wrap(place >> shift) & last) -% low) *% @scale) >> @fraction_bits
}

// Returns a place as a witness, and the square that has the point `offset` units further along x
// and y.
inline fn Squares.locate(self, place: Place, offset: u32) -> (Witness, u32) {
  (x, y, z) = (@units(place, 0), @units(place, 1), @units(place, 2))
  witness = (x & 0xff) | ((y & 0xff) << 8) | ((z +% least_height) <<% 16)
  (witness, ((x +% offset) >> @square_bits) +% ((y +% offset) >> @square_bits) *% @columns)
}

pub type Witnesses { squares: Squares, table: List<Witness> }

// Every place that's added or sifted has to be within the squares' bounds.
pub fn Witnesses.new(squares: Squares) -> Witnesses {
  Witnesses { squares, table: List.filled(squares.count, 0) }
}

pub simd fn Witnesses.add_all(edit self, places: [Place]) {
  simd512.enable()
  squares = @squares
  var found = [Witness(0); stretch], homes = [u32(0); stretch]
  for part in places.chunks(stretch) {
    for at, place in part {
      (found[at], homes[at]) = squares.locate(place, u32(1) << squares.square_bits)
    }

    for home in homes[..part.size] { @table.prefetch(home) }

    // The lowest stays, since most of a scan is ground. Taking 1 makes an empty square the highest.
    for at, home in homes[..part.size] {
      @table[home] = min(@table[home] -% 1, found[at] -% 1) +% 1
    }
  }
}

// Stores the positions of the places that no witness surely crowds in `kept`, in order, and returns
// how many there are. The places that are `coming` next are only fetched ahead of time.
pub simd fn Witnesses.sift(self, places: [u8], coming: [u8], edit kept: [u32]) -> Size {
  require kept.size * place_bytes >= places.size

  simd512.enable()
  simd.enable_gathers()
  (squares, table) = (@squares, @table[..])
  last = u32(i32(table.size - 1))
  half = (u32(1) << squares.square_bits) / 2
  var found = [Witness(0); stretch]
  var corners = [u32(0); stretch + lookahead]
  var misses = [u8(0); stretch / 8]
  var total: Size = 0
  for first in 0..places.size / place_bytes by stretch {
    part = places[first * place_bytes..].first_items(stretch * place_bytes)
    count = part.size / place_bytes
    for at in 0..count {
      (found[at], corners[at]) = squares.locate(part.load_le64(at * place_bytes), half)
    }

    if table.size > cached_squares {
      for at in 0..lookahead { fetch(table, corners[at], squares.columns) }
    }

    for at in 0..count by lanes {
      coming.prefetch(first * place_bytes + at * place_bytes)
      coming.prefetch(first * place_bytes + at * place_bytes + 64)
      if table.size > cached_squares {
        for k in 0..lanes { fetch(table, corners[at + lookahead + k], squares.columns) }
      }

      var own = [Witness(0); lanes], nearest = [i32.max_value(); lanes]
      for k in 0..lanes { own[k] = found[at + k] }
      for step in [0, 1, squares.columns, squares.columns +% 1] {
        // Every square is in the table. A guard in place of `min` would load them one at a time.
        var witnesses = [Witness(0); lanes]
        for k in 0..lanes { witnesses[k] = table[min(corners[at + k] +% step, last)] }
        distances = squared_distances(witnesses, own)
        for k in 0..lanes { nearest[k] = min(nearest[k], distances[k]) }
      }

      misses.store_le16(at / 8, masks.bitmask_x16(k => nearest[k] >= squares.surely))
    }

    for at in 0..count by 64 {
      each_bit(misses.load_le64(at / 8) & (u64.max_value() >> max(at + 64 - count, 0)), k => {
        kept[total] = u32.wrap(first + at + k)
        total += 1
      })
    }
  }

  total
}

inline fn fetch(table: [Witness], corner: u32, columns: u32) {
  table.prefetch(corner)
  table.prefetch(corner +% columns)
}

// A witness in one of the four nearest squares is under two squares away, so 8 bits give the gap.
inline fn squared_distances(witnesses: [Witness; lanes], own: [Witness; lanes]) -> [i32; lanes] {
  var plan = [u32(0); lanes], height = [u32(0); lanes]
  for k in 0..lanes {
    x = (witnesses[k] -% own[k]) & 0xffff
    y = ((witnesses[k] <<% 8) -% ((own[k] <<% 8) & 0xff_0000)) & 0xffff_0000
    plan[k] = x | y
    height[k] = (witnesses[k] -% (own[k] & 0xffff_0000)) >> 16
  }

  var across = halves(plan)
  for k in 0..2 * lanes { across[k] = (across[k] <<% 8) >> 8 }
  paired_squares(across, halves(height))
}
