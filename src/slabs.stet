// Sorts packed lines by priority, when there are more than fit in memory. Each run of the scan is
// split into slabs, which are ranges of rank, and put in a spool. Then each slab is read back and
// sorted by itself. Every step keeps ties in order, and a slab that's too large is split again.
import cores
import cpu/simd512
import ./chunks { Chunk, Width, mask_of, width_of }
import ./lattice { Place, place_bytes }
import ./packing { Entries, OffsetBits, Tag }
import ./spool { Extent, Spool }

// A pass of the sort in memory takes up to this many bits of the rank.
const digit_bits = 11

// There are up to 2^`slab_bits` slabs, and up to `sorted_size` entries are sorted in memory.
pub data Sizes {
  slab_bits: SlabBits = 9,
  sorted_size: Size = 1 << 19,
  chunk_size: Size = chunks.max_chunk_size,
}

type SlabBits = Int where 1 <= it <= 16
type Shift = Int where 0 <= it < 64

// Slabs have 2^`shift` ranks each, from `low`. The first and the last also have any ranks beyond
// them.
pub data Split { offset_bits: OffsetBits, low: u64, shift: Shift, count: Size }

fn Split.between(low: u64, high: u64, offset_bits: OffsetBits, sizes: Sizes) -> Split {
  shift = max((high - low).bit_width() - sizes.slab_bits, 0)
  Split { offset_bits, low, shift, count: Int((high - low) >> shift) + 1 }
}

// Leaves the sample's furthest ranks to the outer slabs, so that a few stray points don't widen
// them all.
pub fn Split.guess(sample: [Tag], offset_bits: OffsetBits, sizes: Sizes) -> Split {
  ranks = sample.map(tag => tag >> offset_bits).sorted()
  strays = (ranks.size - 1) >> sizes.slab_bits
  Split.between(
    ranks.get(strays) else 0,
    ranks.get(ranks.size - 1 - strays) else 0,
    offset_bits,
    sizes,
  )
}

inline fn Split.slab_of(self, tag: Tag) -> Int {
  Int(min((tag >> @offset_bits).saturating_sub(@low) >> @shift, u64(@count - 1)))
}

// How a run's tags are shortened to `width` bytes. The rank and the offset each count from the
// run's least, and the offset takes `kept_bits`.
data Shortening { offset_bits: OffsetBits, least: Tag, kept_bits: OffsetBits, width: Width }

simd fn Shortening.of(tags: [Tag], offset_bits: OffsetBits) -> Shortening {
  simd512.enable()
  mask = (u64(1) << offset_bits) - 1
  var least = u64.max_value(), most: u64 = 0, first = mask, last: u64 = 0
  for tag in tags {
    (least, most) = (min(least, tag), max(most, tag))
    (first, last) = (min(first, tag & mask), max(last, tag & mask))
  }

  kept_bits = last.saturating_sub(first).bit_width()
  ranks = (most >> offset_bits).saturating_sub(least >> offset_bits)
  Shortening {
    offset_bits,
    least: (least & ~mask) | first,
    kept_bits,
    width: width_of(ranks << kept_bits | last.saturating_sub(first)),
  }
}

inline fn Shortening.shorten(self, tag: Tag) -> u64 {
  rest = tag -% @least
  (rest >> @offset_bits) <<% @kept_bits | (rest & ((1 << @offset_bits) - 1))
}

inline fn Shortening.restore(self, short: u64) -> Tag {
  @least +% ((short >> @kept_bits) <<% @offset_bits | (short & ((1 << @kept_bits) - 1)))
}

// A record is a shortened tag and then a place.
fn Shortening.record_bytes(self) -> Size { @width + place_bytes }

// A run's slabs take turns on the shelves, so each shelf has an extent with several of them.
// `counts` says how many records each slab has.
pub data Run { shortening: Shortening, extents: List<Extent>, counts: List<u32> }

// The part of a slab that's from one run.
data Section { shortening: Shortening, extent: Extent, count: Size }

pub fn Run.store(entries: Entries, split: Split, spool: Spool, shelves: [Size]) -> Run {
  require entries.places.size == entries.tags.size

  shortening = Shortening.of(entries.tags, split.offset_bits)
  var counts = List.filled(split.count, u32(0)), nexts = List.filled(split.count, Size(0))
  for tag in entries.tags { counts[split.slab_of(tag)] += 1 }

  var end: Size = 0, ends: List<Size> = [0]
  for turn in 0..shelves.size {
    for slab in turn..split.count by shelves.size {
      nexts[slab] = end
      end += counts[slab] * shortening.record_bytes()
    }

    ends.push(end)
  }

  // The place is written over the tag's spare bytes.
  var bytes = List.filled(end, u8(0))
  for at, tag in entries.tags {
    edit next = nexts[split.slab_of(tag)]
    bytes.store_le64(next, shortening.shorten(tag))
    bytes.store_le64(next + shortening.width, entries.places[at])
    next += shortening.record_bytes()
  }

  extents = List.filled_by(
    shelves.size,
    turn => spool.add(shelves[turn], bytes[ends[turn]..ends[turn + 1]]),
  )
  Run { shortening, extents, counts }
}

fn Run.section(self, slab: Size) -> Section {
  (turns, size) = (@extents.size, @shortening.record_bytes())
  var start: Size = 0
  for earlier in slab % turns..slab by turns { start += @counts[earlier] * size }

  extent = @extents[slab % turns].part(start, start + @counts[slab] * size)
  Section { shortening: @shortening, extent, count: @counts[slab] }
}

// Moves the runs, which have to be on all of `unsorted`'s shelves and in the scan's order, to
// chunks in `sorted`. A shelf is discarded as soon as it's done, so the two together take little
// more than one.
pub fn sort(
  runs: [Run],
  split: Split,
  unsorted: Spool,
  sorted: Spool,
  sizes: Sizes,
) -> List<Chunk> {
  shelves = unsorted.shelves()
  by_shelf = cores.map(List.filled_by(shelves, shelf => shelf), shelf => {
    var sorter = Sorter { unsorted, sorted, shelf, offset_bits: split.offset_bits, sizes }
    var done = List<List<Chunk>>()
    for slab in shelf..split.count by shelves { done.push(sorter.sort_slab(runs, slab)) }

    unsorted.discard(shelf)
    done
  })

  List.filled_by(split.count, slab => by_shelf[slab % shelves][slab / shelves]).flatten()
}

// Sorts the slabs of one shelf. The lists are kept between them, to save making new ones.
type Sorter {
  unsorted: read Spool,
  sorted: read Spool,
  shelf: Size,
  offset_bits: OffsetBits,
  sizes: Sizes,
  entries: Entries = Entries {},
  spare: Entries = Entries {},
  bytes: List<u8> = [],
}

fn Sorter.sort_slab(edit self, runs: [Run], slab: Size) -> List<Chunk> {
  sections = runs.map(run => run.section(slab)).filter(section => section.count > 0)
  loads = loads_of(sections, @sizes.sorted_size)
  var low = u64.max_value(), high: u64 = 0
  for load in loads {
    @load(load)
    (least, most) = range_of(@entries.tags)
    (low, high) = (min(low, least >> @offset_bits), max(high, most >> @offset_bits))
  }

  if loads.size == 1 {
    @sort_entries(low, high)
    return @store()
  }

  if low >= high {
    return loads.flat_map(load => {
      @load(load)
      @store()
    })
  }

  split = Split.between(low, high, @offset_bits, @sizes)
  smaller = loads.map(load => {
    @load(load)
    Run.store(@entries, split, @unsorted, [@shelf])
  })

  List.filled_by(split.count, part => @sort_slab(smaller, part)).flatten()
}

// Groups sections so that each group has up to `size` records, or else just one section.
fn loads_of(sections: [Section], size: Size) -> List<List<Section>> {
  var loads = List<List<Section>>(), count: Size = 0
  for section in sections {
    if loads.is_empty() or count + section.count > size {
      loads.push([])
      count = 0
    }

    loads[loads.size - 1].push(section)
    count += section.count
  }

  loads
}

simd fn range_of(tags: [Tag]) -> (Tag, Tag) {
  simd512.enable()
  var least = u64.max_value(), most: u64 = 0
  for tag in tags { (least, most) = (min(least, tag), max(most, tag)) }
  (least, most)
}

fn Sorter.load(edit self, sections: [Section]) {
  @entries.resize(sections.sum(section => section.count))
  var first: Size = 0
  for Section { shortening, extent, count } in sections {
    @bytes.grow_to(extent.size, 0)
    @unsorted.read_into(extent, edit @bytes)
    unpack(
      @bytes,
      shortening,
      edit @entries.places[first..first + count],
      edit @entries.tags[first..first + count],
    )
    first += count
  }
}

fn unpack(bytes: [u8], shortening: Shortening, edit places: [Place], edit tags: [Tag]) {
  require places.size == tags.size

  (mask, size) = (mask_of(shortening.width), shortening.record_bytes())
  for at in 0..places.size {
    tags[at] = shortening.restore(bytes.load_le64(at * size) & mask)
    places[at] = bytes.load_le64(at * size + shortening.width)
  }
}

// A radix sort, of ranks from `low` to `high`.
fn Sorter.sort_entries(edit self, low: u64, high: u64) {
  bits = (high - low).bit_width()
  if bits == 0 { return }

  step = bits.ceil_div(bits.ceil_div(digit_bits))
  @spare.resize(@entries.tags.size)
  for shift in 0..bits by step {
    sort_by_digit(@entries, edit @spare, low << @offset_bits, @offset_bits + shift, step)
    swap(edit @entries, edit @spare)
  }
}

fn sort_by_digit(from: Entries, edit to: Entries, least: Tag, shift: Shift, bits: Int) {
  require from.places.size == from.tags.size,
    to.places.size == to.tags.size,
    1 <= bits <= digit_bits

  mask = (u64(1) << bits) - 1
  var nexts = [u32(0); 1 << digit_bits], total: u32 = 0
  for tag in from.tags { nexts[Int(((tag -% least) >> shift) & mask)] += 1 }
  for edit next in nexts[..1 << bits] { (next, total) = (total, total + next) }

  for at, tag in from.tags {
    edit next = nexts[Int(((tag -% least) >> shift) & mask)]
    (to.places[next], to.tags[next]) = (from.places[at], tag)
    next += 1
  }
}

fn Sorter.store(self) -> List<Chunk> {
  chunks.store_all(@sorted, @shelf, @entries, @offset_bits, @sizes.chunk_size)
}
