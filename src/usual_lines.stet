// Packs lines with vector instructions, if they're written as most of the scan's are: one separator
// between columns, and a fixed number of decimals in each. Any other line is read by xyz.
import masks
import cpu/simd512
import ./lattice { Decimals }
import ./packing { DoesNotFit, Entries, Packing }
import ./xyz { Block }

// The text has to have this many bytes, of any value, before its first line and after its last.
pub const margin = 128

// The lines that end in this much text are packed together.
const stretch_bytes = 8192
const group_lines = 64

// The columns that are read are x, y, z and the priority's. They have to end in a line's first 64
// bytes.
const columns = 4

// With its point, a fraction has to fit in a word.
type Written = Int where 0 <= it <= 7

// How a scan's lines are written. `decimals` is for each of the columns that are read.
pub data Layout { separator: u8 = ' ', decimals: [Written; columns] = [0; columns] }

// Returns the layout that most of the sample's lines have. A wrong guess only costs time.
pub fn Layout.guess(sample: Block, packing: Packing) -> Layout {
  priority_column = packing.ranking?.priority.column else 1
  var counts = Map<Layout, Int>()
  for row in sample.rows {
    line = sample.line(row)
    separator = line.first_where(byte => byte is ' ' | '\t' | ',' | ';') else continue
    cells = line.split(separator).list()
    decimals = [1, 2, 3, priority_column].filter_map(
      column => Written.of((try cells.get(column - 1)).cut('.').1?.size else 0)
    )
    if decimals is [x, y, z, priority] {
      counts.increment(Layout { separator, decimals: [x, y, z, priority] })
    }
  }

  counts.entry_list().max_by(entry => entry.value)?.key else Layout {}
}

// How to turn a column's text into its part of a place or a tag.
data Format {
  fraction_bytes: Bytes,  // with the point
  fraction_mask: u64,     // where they are in the word that ends the column
  zeros: u64,             // what they'd be if each digit were 0
  to_overflow: u64,       // what sets each one's top bit, if it's higher than it may be
  unused_bits: Shift,     // the digits that are finer than a step, which have to be 0
  whole_scale: u32,
  fraction_scale: u32,
  negation: u64,  // all ones if the number is to be negated
  first: Int,
  last: u64,
  shift: Shift,
}

type Bytes = Int where 0 <= it <= 8
type Shift = Int where 0 <= it < 64

const zero_digits: u64 = 0x3030_3030_3030_3030
const above_nine: u64 = 0x7676_7676_7676_7676
const top_bits: u64 = 0x8080_8080_8080_8080

fn Format.new(
  written: Written,
  decimals: Decimals,
  first: Int,
  last: Size,
  shift: Shift,
) -> Format {
  used = min(written, decimals)
  point = if written == 0 { "" } else { "." }
  Format {
    fraction_bytes: point.size + written,
    fraction_mask: word_ending_with([u8(0xff)].repeat(point.size + written)),
    zeros: word_ending_with(point + "0".repeat(written)),
    to_overflow: word_ending_with(
      [u8(0x7f)].repeat(point.size) + [u8(0x76)].repeat(used) + [u8(0x7f)].repeat(written - used)
    ),
    unused_bits: 8 * (written - used),
    whole_scale: u32(10.pow(decimals)),
    fraction_scale: u32(10.pow(decimals - used)),
    negation: 0,
    first,
    last: u64(last),
    shift,
  }
}

fn word_ending_with(bytes: [u8]) -> u64 { ([u8(0)].repeat(8 - bytes.size) + bytes).load_le64(0) }

// One column of a group of lines: the eight bytes before each point, the eight that end each cell,
// and where in its line each cell ends.
data Cells {
  wholes: [u64; group_lines] = [0; group_lines],
  fractions: [u64; group_lines] = [0; group_lines],
  ends: [u8; group_lines] = [0; group_lines],
}

// A group of lines on its way to being packed. A line's fault isn't 0 if it's unusual.
data Group {
  cells: [Cells; columns] = [Cells {}; columns],
  after_z: [u8; group_lines] = [0; group_lines],          // the byte after z's separator
  priority_starts: [u8; group_lines] = [0; group_lines],  // where that cell starts in its line
  places: [u64; group_lines] = [0; group_lines],
  tags: [u64; group_lines] = [0; group_lines],
  faults: [u64; group_lines] = [0; group_lines],
}

// `starts` is where the lines of a stretch start.
pub type Reader {
  packing: Packing,
  separator: u8,
  formats: [Format; columns],
  group: Group = Group {},
  starts: List<Size>,
}

pub fn Reader.new(packing: Packing, layout: Layout) -> Reader {
  var formats = [Format.new(0, 0, 0, 0, 0); columns]
  for at, axis in packing.lattice.axes {
    formats[at] =
      Format.new(layout.decimals[at], packing.lattice.decimals, axis.corner, axis.last, axis.shift)
  }

  if packing.ranking is some(ranking) {
    formats[3] = Format.new(
      layout.decimals[3],
      ranking.decimals,
      ranking.first,
      ranking.last,
      packing.offset_bits,
    )
    if ranking.priority.direction is :highest_first { formats[3].negation = u64.max_value() }
  }

  starts = List.filled(stretch_bytes + 2 * group_lines, Size(0))
  Reader { packing, separator: layout.separator, formats, starts }
}

// Adds an entry for each point. Apart from its margins, `text` has whole lines that each end with
// LF, and the first of them is at `offset` in the file.
pub fn Reader.pack(edit self, text: [u8], offset: Size, edit entries: Entries) {
  require text.size >= 2 * margin

  end = text.size - margin
  var waiting = 0
  @starts[0] = margin
  for at in margin..end by stretch_bytes {
    lines =
      waiting + find_lines(text, at, min(at + stretch_bytes, end), edit @starts[waiting + 1..])

    // Only the last group is left short.
    ready = if at + stretch_bytes < end { lines - lines % group_lines } else { lines }
    for first in 0..ready by group_lines {
      @pack_group(text, first, min(group_lines, ready - first), offset - margin, edit entries)
    }

    waiting = lines - ready
    @starts.copy_items(ready, 0, waiting + 1)
  }
}

// Stores the offset after each LF from `from` to `to`, and returns how many there are.
simd fn find_lines(text: [u8], from: Size, to: Size, edit starts: [Size]) -> Size {
  require to + margin <= text.size

  simd512.enable()
  var count: Size = 0, returns: u64 = 0
  for at in from..to by 64 {
    var feeds = masks.bitmask_x64(k => text[at + k] == '\n')
    returns |= masks.bitmask_x64(k => text[at + k] == '\r')
    if at + 64 > to { feeds &= (1 << (to - at)) - 1 }

    // Two are stored whether or not they're there, which usually saves a mispredicted branch.
    total = count + feeds.count_ones()
    loop {
      edit pair = starts[count..count + 2]
      for edit start in pair {
        start = at + feeds.trailing_zeros() + 1
        feeds = masks.clear_first_set_bit(feeds)
      }

      count += 2
      if count >= total { break }
    }

    count = total
  }

  if returns != 0 {
    var lone: u8 = 0
    for at in from..to { lone |= u8((text[at] == '\r') & (text[at + 1] != '\n')) }
    if lone != 0 { fail DoesNotFit {} }
  }

  count
}

// `origin` is where `text` would start in the file.
fn Reader.pack_group(
  edit self,
  text: [u8],
  first: Size,
  count: Size,
  origin: Int,
  edit entries: Entries,
) {
  require count <= group_lines

  starts = @starts[first..first + group_lines + 1]
  priority_column = @packing.ranking?.priority.column else 0
  edit group = @group
  group.cut(text, starts[..count + 1], @separator, @formats, priority_column)
  is_usual = group.convert(starts, @formats, priority_column > 0, origin)

  var kept = count
  if not is_usual {
    kept = 0
    for line in 0..count {
      (group.places[kept], group.tags[kept]) = if group.faults[line] == 0 {
        (group.places[line], group.tags[line])
      } else {
        pack_plainly(@packing, text, starts[line], origin) else continue
      }

      kept += 1
    }
  }

  entries.places.extend(group.places[..kept])
  entries.tags.extend(group.tags[..kept])
}

// Returns none for a line that has no point.
fn pack_plainly(packing: Packing, text: [u8], start: Size, origin: Int) -> (u64, u64)? {
  (found, _) = xyz.read_line(text, start) catch _ { fail DoesNotFit {} }
  row = try found
  packing.pack(text, row, origin + row.start)
}

// Copies the columns of each line. `priority_column` is 0 if there's none.
simd fn Group.cut(
  edit self,
  text: [u8],
  starts: [Size],
  separator: u8,
  formats: [Format; columns],
  priority_column: Int,
) {
  require 1 <= starts.size <= group_lines + 1

  simd512.enable()
  var fraction_bytes = [Bytes(0); columns]
  for at, format in formats { fraction_bytes[at] = format.fraction_bytes }

  for line in 0..starts.size - 1 {
    around = text[starts[line] - 16..starts[line] + 80]
    separators = masks.bitmask_x64(k => around[16 + k] == separator)

    // Each bit is the end of a cell, though perhaps of one in a later line.
    all_ends = separators | masks.bitmask_x64(k => around[16 + k] is '\r' | '\n')
    var ends = all_ends, end = 0
    for axis in 0..3 {
      end = ends.trailing_zeros()
      ends = masks.clear_first_set_bit(ends)
      @cells[axis].copy(line, around, end, fraction_bytes[axis])
    }

    @after_z[line] = around[17 + end]
    if priority_column == 0 { continue }

    if priority_column != 4 {
      (ends, end) = (all_ends, -1)
      for _ in 1..min(priority_column, 64) {
        end = ends.trailing_zeros()
        ends = masks.clear_first_set_bit(ends)
      }

      // Any run of whitespace before the cell would count as one separator.
      if priority_column > 4 {
        spaces = masks.bitmask_x64(k => around[16 + k] <= ' ')
        if ((spaces & ~separators) | (spaces & (spaces >> 1))).trailing_zeros() < end { ends = 0 }
      }
    }

    @priority_starts[line] = u8(end + 1)
    @cells[3].copy(line, around, ends.trailing_zeros(), fraction_bytes[3])
  }
}

// `around` has 16 bytes before the line.
inline fn Cells.copy(edit self, line: Size, around: [u8], end: Int, fraction_bytes: Bytes) {
  @wholes[line] = around.load_le64(8 + end - fraction_bytes)
  @fractions[line] = around.load_le64(8 + end)
  @ends[line] = u8(end)
}

// Makes the places and tags from the cells, and says whether no line has a fault.
simd fn Group.convert(
  edit self,
  starts: [Size],
  formats: [Format; columns],
  has_priority: Bool,
  origin: Int,
) -> Bool {
  require starts.size == group_lines + 1

  simd512.enable()
  var faulty = [u8(0); group_lines], cell_starts = [u8(0); group_lines]
  for line in 0..group_lines {
    last_end = max(@cells[2].ends[line], @cells[3].ends[line])
    line_size = u8.wrap(min(starts[line + 1] -% starts[line], 64))

    // After blanks, a comma or a semicolon would be a mistake.
    faulty[line] = u8((last_end >= line_size) | (@after_z[line] is ' ' | '\t' | ',' | ';'))
  }

  for line in 0..group_lines {
    @faults[line] = u64(faulty[line])
    @places[line] = 0
    @tags[line] = u64.wrap(origin +% starts[line])
  }

  for axis in 0..3 {
    add_numbers(@cells[axis], cell_starts, formats[axis], edit @places, edit @faults)
    for line in 0..group_lines { cell_starts[line] = @cells[axis].ends[line] +% 1 }
  }

  if has_priority {
    add_numbers(@cells[3], @priority_starts, formats[3], edit @tags, edit @faults)
  }

  var any_fault: u64 = 0
  for fault in @faults { any_fault |= fault }
  any_fault == 0
}

// Adds each cell's number to its word, or else sets its fault.
simd fn add_numbers(
  cells: Cells,
  cell_starts: [u8; group_lines],
  format: Format,
  edit words: [u64; group_lines],
  edit faults: [u64; group_lines],
) {
  simd512.enable()
  var whole_sizes = [u8(0); group_lines]
  for line in 0..group_lines {
    whole_sizes[line] = cells.ends[line] -% cell_starts[line] -% u8(format.fraction_bytes)
  }

  for at in 0..group_lines by 8 {
    var wholes = [u64(0); 8], fractions = [u64(0); 8], negatives = [u64(0); 8], bad = [u64(0); 8]
    for k in 0..8 {
      whole_size = u64(whole_sizes[at + k])
      spare_bits = Int((0 -% whole_size) & 7) * 8
      signed = (cells.wholes[at + k] ^ zero_digits) >> spare_bits
      is_negative = signed & 0xff == '-' ^ '0'
      whole = (if is_negative { signed & ~0xff } else { signed }) <<% spare_bits
      fraction = (cells.fractions[at + k] & format.fraction_mask) ^ format.zeros

      not_digits = whole | (whole +% above_nine) | fraction | (fraction +% format.to_overflow)
      least_size: u64 = if is_negative { 2 } else { 1 }
      bad[k] = if (whole_size < least_size) | (whole_size > 8) { top_bits } else { not_digits }
      negatives[k] = if is_negative { ~format.negation } else { format.negation }
      (wholes[k], fractions[k]) = (whole, fraction <<% format.unused_bits)
    }

    (units, parts) = (values_of(wholes), values_of(fractions))
    for k in 0..8 {
      size = u64(u32.wrap(units[k])) * u64(format.whole_scale)
        +% u64(u32.wrap(parts[k])) * u64(format.fraction_scale)
      position = (size ^ negatives[k]) -% negatives[k] -% u64.wrap(format.first)
      words[at + k] |= position <<% format.shift
      faults[at + k] |= if position > format.last { top_bits } else { bad[k] & top_bits }
    }
  }
}

// Joins each word's eight digits into four pairs, those into two fours, and those into one number.
inline fn values_of(words: [u64; 8]) -> [u64; 8] {
  var digits = [u8(0); 64], pairs = [i16(0); 32], fours = [i32(0); 16], values = [u64(0); 8]
  for k in 0..8 { digits.store_le64(8 * k, words[k]) }
  for k in 0..32 { pairs[k] = i16(digits[2 * k]) * 10 + i16(digits[2 * k + 1]) }
  for k in 0..16 { fours[k] = i32(pairs[2 * k]) * 100 + i32(pairs[2 * k + 1]) }
  for k in 0..8 {
    values[k] = u64(u32.wrap(fours[2 * k])) * 10_000 + u64(u32.wrap(fours[2 * k + 1]))
  }

  values
}
