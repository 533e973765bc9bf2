// Keeps packed lines in a spool, in the order that they're to be considered. A chunk has its
// places, and then its lines' offsets, which are only needed for the points that are retained.
import cpu/simd512
import ./lattice { Place, place_bytes }
import ./packing { Entries, OffsetBits, Tag }
import ./spool { Extent, Spool }

// A position in a chunk fits a u16.
pub const max_chunk_size = 1 << 16

// Each offset is stored as its distance from `least_offset`, in `width` bytes.
pub data Chunk { places: Extent, offsets: Extent, least_offset: u64, width: Width }

pub type Width = Int where 0 <= it <= 8

// Numbers are read and written as whole words, so there's a spare one after the last.
const spare_bytes = 8

pub fn width_of(largest: u64) -> Width { largest.bit_width().ceil_div(8) }

pub fn mask_of(width: Width) -> u64 { u64((i128(1) << (8 * width)) - 1) }

// Only the tags' offsets are kept.
pub fn store_all(
  spool: Spool,
  shelf: Size,
  entries: Entries,
  offset_bits: OffsetBits,
  chunk_size: Size,
) -> List<Chunk> {
  List.filled_by(entries.places.size.ceil_div(chunk_size), n => {
    (places, tags) =
      (entries.places.chunk_up_to(n, chunk_size), entries.tags.chunk_up_to(n, chunk_size))
    store(spool, shelf, places, tags, offset_bits)
  })
}

simd fn store(
  spool: Spool,
  shelf: Size,
  places: [Place],
  tags: [Tag],
  offset_bits: OffsetBits,
) -> Chunk {
  require tags.size == places.size <= max_chunk_size

  simd512.enable()
  mask = (u64(1) << offset_bits) - 1
  var least = mask, most: u64 = 0
  for tag in tags {
    (least, most) = (min(least, tag & mask), max(most, tag & mask))
  }

  width = width_of(most.saturating_sub(least))
  var bytes = List<u8>()
  bytes.reserve(places.size * (place_bytes + width) + spare_bytes)
  bytes.put_le64s(places, place => place)
  split = bytes.size
  bytes.grow_by(tags.size * width + spare_bytes, 0)
  for at, tag in tags { bytes.store_le64(split + at * width, (tag & mask) - least) }

  extent = spool.add(shelf, bytes)
  Chunk {
    places: extent.part(0, split),
    offsets: extent.part(split, extent.size),
    least_offset: least,
    width,
  }
}

// Returns the offsets of the lines at these positions.
pub fn Chunk.offsets_at(self, positions: [u16], spool: Spool) -> List<u64> {
  if positions.is_empty() { return [] }

  (bytes, mask) = (spool.read(@offsets), mask_of(@width))
  positions.map(at => @least_offset + (bytes.load_le64(Int(at) * @width) & mask))
}
