// Fetches the retained points' lines from the scan, in one pass over it. The output is divided into
// portions. Each piece of the scan puts its lines for each portion in a spool, and a portion is put
// in order only as it's written, so the output is never in memory all at once.
import cores
import sorted/numbers
import ./chunks { max_chunk_size }
import ./joined_scan { ScanPiece, Scan }
import ./packing { DoesNotFit }
import ./packed_scan { PackedScan }
import ./spool { Extent, Spool }
import ./xyz

const max_shelves = 8

// A larger output has larger portions, so the table of their parts doesn't grow as its square.
const usual_portions = 256

const line_ending = ascii_set("\r\n")

pub data Sizes {
  piece_bytes: Size = 8 << 20,
  window_bytes: Size = 256 << 10,
  portion_lines: Size = 1 << 15,
} where window_bytes > 0

// The points that one spacing adds, as their positions in each of the scan's chunks.
pub data Additions { positions: List<List<u16>> }

pub fn Additions.count(self) -> Size { @positions.sum(picked => picked.size) }

// Some of a level's lines. Each item is a line's offset in the scan, and then `index_bits` that say
// where it goes in the portion. They're sorted, so they're in the scan's order.
data Portion { level: Size, lines: List<u64>, index_bits: IndexBits }

type IndexBits = Int where 0 <= it < 64

// What a piece of the scan has for each portion, which starts where the last one's ends.
data Harvest { extent: Extent, ends: List<Size> }

pub type Lines { portions: List<Portion>, harvests: List<Harvest>, spool: Spool }

pub fn Lines.gather(
  scan: Scan,
  take packed: PackedScan,
  take levels: List<Additions>,
  folder: Path,
  sizes: Sizes,
) -> Lines {
  portions = divide(packed, levels, u64(scan.size()).bit_width(), sizes)
  pieces = scan.pieces(sizes.piece_bytes)
  spool = Spool.new(folder, pieces.size.clamp(1, max_shelves))
  harvests = cores.map(List.filled_by(pieces.size, n => n), n => {
    parts = lines_in(scan, pieces[n], portions, sizes)
    var end: Size = 0, ends = List<Size>()
    for part in parts {
      end += part.size
      ends.push(end)
    }

    Harvest { extent: spool.add(n % spool.shelves(), parts.flatten()), ends }
  })

  scan.fail_if_changed()
  Lines { portions, harvests, spool }
}

// A portion has the additions from some whole chunks.
data Span { level: Size, first: Size, end: Size }

// This takes the packed scan and the additions, so that they're freed before the lines are fetched.
fn divide(
  take packed: PackedScan,
  take levels: List<Additions>,
  offset_bits: Int,
  sizes: Sizes,
) -> List<Portion> {
  // Each of a portion's lines needs an index, and it can have a whole chunk's.
  index_bits = IndexBits(min(64 - offset_bits, 56))
  if 1 << index_bits < max_chunk_size { fail DoesNotFit {} }

  share = levels.sum(level => level.count()) / usual_portions
  most_lines = min(max(share, sizes.portion_lines), 1 << index_bits)
  max_span = packed.chunks.size / 8 + 1
  var spans = List<Span>()
  for level, additions in levels {
    var count: Size = 0
    for chunk, picked in additions.positions {
      // A coarse level has few lines, but reading its offsets is still shared among the cores.
      count += picked.size
      if chunk % max_span == 0 or count > most_lines {
        spans.push(Span { level, first: chunk, end: chunk })
        count = picked.size
      }

      spans[spans.size - 1].end += 1
    }
  }

  portions = cores.map(spans, span => {
    positions = levels[span.level].positions
    var lines = List<u64>()
    lines.reserve_exact(positions[span.first..span.end].sum(picked => picked.size))
    for chunk in span.first..span.end {
      for offset in packed.chunks[chunk].offsets_at(positions[chunk], packed.spool) {
        lines.push(offset << index_bits | u64(lines.size))
      }
    }

    if not lines.is_sorted() { numbers.sort_u64s(edit lines) }
    Portion { level: span.level, lines, index_bits }
  })

  packed.spool.discard_all()
  portions
}

// Returns the lines that a piece has for each portion, each with an LF.
fn lines_in(scan: Scan, piece: ScanPiece, portions: [Portion], sizes: Sizes) -> List<List<u8>> {
  var parts = List.filled(portions.size, List<u8>())
  var nexts = portions.map(
    portion => portion.lines.partition_point(
      line => line >> portion.index_bits < u64(piece.start())
    )
  )
  scan.each_window(piece, sizes.window_bytes, 0, (text, offset) => {
    for n, portion in portions {
      edit part = parts[n]
      for line in portion.lines[nexts[n]..] {
        start = Int(line >> portion.index_bits) - offset
        if start >= text.size { break }

        // In a scan that's been overwritten, any number of offsets could be in one long line.
        if not xyz.starts_line(text, start) { fail scan.files[piece.file].changed() }

        part.extend(text[start..][..text[start..].find_in_or_end(line_ending)])
        part.push('\n')
        nexts[n] += 1
      }
    }
  })

  parts
}

// Passes `add` the lines of each level up to this one, in the order that they were accepted.
pub fn Lines.write<E>(self, level: Size, add: fn([u8]) fails E) {
  count = @portions.partition_point(portion => portion.level <= level)
  for batch in List.filled_by(count, n => n).chunks(cores.count()) {
    for text in cores.map(batch, n => @text_of(n)) { add(text) }
  }
}

fn Lines.text_of(self, n: Size) -> List<u8> {
  extents =
    @harvests.map(harvest => harvest.extent.part(harvest.ends.get(n - 1) else 0, harvest.ends[n]))
  var text = List.filled(extents.sum(extent => extent.size), u8(0)), filled: Size = 0
  for extent in extents {
    if extent.size > 0 { @spool.read_into(extent, edit text[filled..]) }
    filled += extent.size
  }

  in_accepted_order(text, @portions[n])
}

fn in_accepted_order(take text: List<u8>, portion: Portion) -> List<u8> {
  mask = (u64(1) << portion.index_bits) - 1
  if portion.lines.is_sorted_by(line => line & mask) { return text }

  var ranges = List.filled(portion.lines.size, (0, 0)), start: Size = 0
  for line in portion.lines {
    end = start + text[start..].find_or_end('\n') + 1
    ranges[Int(line & mask)] = (start, end)
    start = end
  }

  var ordered = List<u8>()
  ordered.reserve_exact(text.size)
  for (from, to) in ranges { ordered.extend(text[from..to]) }
  ordered
}
