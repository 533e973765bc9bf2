// Packs a line of a scan into two words: the point's place, and a tag that has the point's priority
// and the line's offset in the file. How to pack them is guessed from a sample, so a line may not
// fit.
must only panic explicitly

import ./lattice { Decimals, Lattice, Place }
import ./priority { Priority }
import ./xyz { Block, Column, Columns, Row }

// Tags are in the order that points are considered in. The rank is above the offset.
pub type Tag = u64

pub data Packing { columns: Columns?, lattice: Lattice, ranking: Ranking?, offset_bits: OffsetBits }
  where (ranking?.last else 0) < 1 << (63 - offset_bits)

pub type OffsetBits = Int where 0 <= it <= 57

// What the offset leaves of a tag, apart from its top bit. An empty scan's offsets take none.
type RankBits = Int where 6 <= it <= 63

// Turns a priority into a rank from 0 to `last`. It's read as a whole number of its last decimal,
// and negated if the highest come first. `first` is then the number that has rank 0.
pub data Ranking { priority: Priority, decimals: Decimals, first: Whole, last: Size }

// Priorities are compared as floats. With up to 15 digits, those tie just when the digits do.
const max_whole = 999_999_999_999_999

type Whole = Int where -max_whole <= it <= max_whole

// Packed lines, as two columns.
pub data Entries { places: List<Place> = [], tags: List<Tag> = [] }

pub fn Entries.resize(edit self, size: Size) {
  @places.truncate(size)
  @places.grow_to(size, 0)
  @tags.truncate(size)
  @tags.grow_to(size, 0)
}

// The scan has a line that can't be packed, or that has a mistake.
pub data DoesNotFit {}

pub fn Packing.guess(
  sample: Block,
  markers: [Block],
  priority: Priority?,
  scan_bytes: Size,
) -> Packing {
  claim if succeeds { scan_bytes < 1 << result.offset_bits }
  claim if succeeds {
    every block in markers {
      every row in block.rows { result.lattice.has(row.point) }
    }
  }

  var points = sample.rows.map(row => row.point)
  for at, block in markers {
    invariant every earlier in markers[..at] {
      every row in earlier.rows { points.has(row.point) }
    }

    points.append(block.rows.map(row => row.point))
  }

  offset_bits = u64(scan_bytes).bit_width()
  Packing {
    columns: sample.columns,
    lattice: Lattice.around(points) else fail DoesNotFit {},
    ranking: priority.map(order => Ranking.guess(sample, order, 63 - offset_bits)),
    offset_bits,
  }
}

// Leaves as much room on each side of the sample's priorities as `bits` allow.
fn Ranking.guess(sample: Block, priority: Priority, bits: RankBits) -> Ranking {
  claim if succeeds { result.last < 1 << bits }

  values = sample.rows.map(row => value_in(sample.line(row), priority, sample.columns))
  var decimals: Decimals = 0
  for value in values {
    while whole_number(value, decimals) is none {
      decimals = Decimals.of(decimals + 1) else fail DoesNotFit {}
    }
  }

  numbers = values.map(value => whole_number(value, decimals) else fail DoesNotFit {})
  middle = ((numbers.min() else 0) + (numbers.max() else 0)) / 2
  half = 1 << (bits - 1)
  first = max(middle - half, -max_whole)
  Ranking { priority, decimals, first, last: min(middle + half - 1, max_whole) - first }
}

// Returns a line's priority, negated if the highest come first.
fn value_in(line: [u8], priority: Priority, columns: Columns?) -> F64 {
  value = xyz.number_in(line, priority.column, columns) else fail DoesNotFit {}
  if priority.direction is :highest_first { -value } else { value }
}

// Moves the decimal point, unless the value has more decimals than that.
fn whole_number(value: F64, decimals: Decimals) -> Whole? {
  scale = F64(10.pow(decimals))
  whole = try (value * scale).round().to_int(-max_whole, max_whole)
  if F64(whole) / scale == value { whole } else { none }
}

fn Ranking.rank(self, line: [u8], columns: Columns?) -> Size {
  claim if succeeds { result <= @last }

  whole = whole_number(value_in(line, @priority, columns), @decimals) else fail DoesNotFit {}
  if not (0 <= whole - @first <= @last) { fail DoesNotFit {} }
  whole - @first
}

pub fn Packing.priority_column(self) -> Column? { @ranking?.priority.column }

pub spec fn Packing.offset_in(self, tag: Tag) -> u64 { tag & ((u64(1) << @offset_bits) - 1) }

// Packs a row of `text`, whose line is at `offset` in the file.
pub fn Packing.pack(self, text: [u8], row: Row, offset: Size) -> (Place, Tag) {
  require offset < 1 << @offset_bits, row.start <= row.end <= text.size
  claim if succeeds {
    @lattice.is_at(result.0, row.point) and @offset_in(result.1) == offset
  }

  place = @lattice.place_of(row.point) else fail DoesNotFit {}
  rank = if @ranking is some(ranking) {
    ranking.rank(text[row.start..row.end], @columns)
  } else {
    0
  }

  (place, @tag_of(rank, offset))
}

inline fn Packing.tag_of(self, rank: Size, offset: Size) -> Tag {
  proved require offset < 1 << @offset_bits and rank < 1 << (63 - @offset_bits)
  claim @offset_in(result) == offset and result >> @offset_bits == rank

  u64(rank) <<% @offset_bits | u64(offset)
}
