// Packs lines with vector instructions, if they're written as most of the scan's are: one separator
// between columns, and a fixed number of decimals in each. Any other line is read by xyz.
must only panic explicitly

part usual_columns, proofs/usual_cells, proofs/usual_columns, proofs/usual_lines

import masks
import cpu/simd512
import ./decimal
import ./lattice { Axis, Corner, Decimals }
import ./packing { DoesNotFit, Entries, Packing }
import ./vectors { either, first_bits, running_parity }
import ./xyz { AxisOrder, Block, Column, Columns, Row }

// The text has to have this many bytes, of any value, before its first line and after its last.
pub const margin = 128

// The lines that end in this much text are packed together.
const stretch_bytes = 8192
const group_lines = 64

// The cells that are read are x, y, z and the priority's. They have to end in a line's first 64
// bytes.
const cells_per_line = 4

// How much text is looked at on either side of a line's start. A cell is copied as the two words
// that end with it, which may begin before the line. After the start come the 64 bytes, and room to
// look past a cell that ends there.
const bytes_before = 16
const bytes_after = 80

// With its point, a fraction has to fit in a word.
type Written = Int where 0 <= it <= 7

// How a scan's lines are written. `decimals` is for each of the columns that are read.
pub data Layout {
  separator: Separator = ' ',
  decimals: [Written; cells_per_line] = [0; cells_per_line],
}

type Separator = u8 where it is ' ' | '\t' | ',' | ';'

// Returns the layout that most of the sample's lines have. A wrong guess only costs time.
pub fn Layout.guess(sample: Block, packing: Packing) -> Layout {
  Columns { east, north, up } = (sample.columns else xyz.first_three)
  var counts = Map<Layout, Int>()
  for row in sample.rows {
    line = sample.line(row)
    separator = Separator.of(xyz.shape_of(line, sample.columns).separator) else continue
    cells = line.split(separator).list()
    decimals = [east, north, up].filter_map(column => decimals_in(cells, column))
    priority = if packing.priority_column() is some(column) {
      decimals_in(cells, column)
    } else {
      0
    }

    if decimals is [x, y, z] and priority is some(written) {
      counts.increment(Layout { separator, decimals: [x, y, z, written] })
    }
  }

  counts.entry_list().max_by(entry => entry.value)?.key else Layout {}
}

fn decimals_in(cells: [[u8]], column: Column) -> Written? {
  Written.of((try cells.get(column - 1)).cut('.').1?.size else 0)
}

// How to turn a column's text into its part of a place or a tag.
type Format {
  written: Written,
  decimals: Decimals,
  fraction_bytes: Bytes,  // with the point
  fraction_mask: u64,     // where they are in the word that ends the column
  zeros: u64,             // what they'd be if each digit were 0
  to_overflow: u64,       // what sets each one's top bit, if it's higher than it may be
  unused_bits: Shift,     // the digits that are finer than a step, which have to be 0
  whole_scale: u32,
  fraction_scale: u32,
  negation: u64,  // all ones if the number is to be negated
  first: Corner,
  last: u64,
  shift: Shift,
}
  claim @has_masks() and @has_scales() and @last <= 1 << 56

type Bytes = Int where 0 <= it <= 8
type Shift = Int where 0 <= it < 64

const zero_digits: u64 = 0x3030_3030_3030_3030
const above_nine: u64 = 0x7676_7676_7676_7676
const top_bits: u64 = 0x8080_8080_8080_8080

fn Format.new(
  written: Written,
  decimals: Decimals,
  first: Corner,
  last: Size,
  shift: Shift,
) -> Format {
  claim result.decimals == decimals and result.first == first and result.last == last
  claim result.shift == shift and result.negation == 0

  used = min(written, decimals)
  fraction_bytes = if written == 0 { 0 } else { written + 1 }
  Format {
    written,
    decimals,
    fraction_bytes,
    fraction_mask: last_bytes(0xff, fraction_bytes),
    zeros: zeros_of(written),
    to_overflow: overflows_of(written, used),
    unused_bits: 8 * (written - used),
    whole_scale: powers_of_ten[decimals],
    fraction_scale: powers_of_ten[decimals - used],
    negation: 0,
    first,
    last: u64(last),
    shift,
  }
}

const powers_of_ten: [u32; 10] = [
  1, 10, 100, 1000, 10_000, 100_000, 1_000_000, 10_000_000, 100_000_000, 1_000_000_000,
]

// Returns a word that ends with `count` of this byte.
fn last_bytes(byte: u8, count: Bytes) -> u64 {
  if count == 0 { 0 } else { (u64(byte) * 0x0101_0101_0101_0101) <<% (64 - 8 * count) }
}

// The point and then zeros.
fn zeros_of(written: Written) -> u64 {
  if written == 0 { 0 } else { u64('.') <<% (56 - 8 * written) | last_bytes('0', written) }
}

// Only the digits that are used can be above 0, and the point has to be a point.
fn overflows_of(written: Written, used: Written) -> u64 {
  require used <= written

  digits = last_bytes(0xff, written) & ~last_bytes(0xff, written - used)
  if written == 0 {
    0
  } else {
    (above_nine & digits) | (last_bytes(0x7f, written + 1) & ~digits)
  }
}

// One column of a group of lines: the eight bytes before each point, the eight that end each cell,
// and where in its line each cell starts and ends.
data Cells {
  wholes: [u64; group_lines] = [0; group_lines],
  fractions: [u64; group_lines] = [0; group_lines],
  starts: [u8; group_lines] = [0; group_lines],
  ends: [u8; group_lines] = [0; group_lines],
}

// A group of lines on its way to being packed. A line's fault isn't 0 if it's unusual.
data Group {
  cells: [Cells; cells_per_line] = [Cells {}; cells_per_line],
  misfits: [u8; group_lines] = [0; group_lines],  // not 0 if xyz may find other cells, or none
  places: [u64; group_lines] = [0; group_lines],
  tags: [u64; group_lines] = [0; group_lines],
  faults: [u64; group_lines] = [0; group_lines],
}

// `starts` is where the lines of a stretch start.
pub type Reader {
  pub readonly packing: Packing,
  axes: AxisOrder?,
  separator: Separator,
  formats: [Format; cells_per_line],
  group: Group = Group {},
  starts: List<Size>,
}
  claim @starts.size == stretch_bytes + 2 * group_lines and are_formats_of(@packing, @formats)

// It gives up on a heading that doesn't have these axes.
pub fn Reader.new(packing: Packing, layout: Layout, axes: AxisOrder?) -> Reader {
  claim result.packing == packing

  lattice = packing.lattice
  formats = [
    axis_format(lattice.axes[0], layout.decimals[0], lattice.decimals),
    axis_format(lattice.axes[1], layout.decimals[1], lattice.decimals),
    axis_format(lattice.axes[2], layout.decimals[2], lattice.decimals),
    rank_format(packing, layout.decimals[3]),
  ]
  starts = List.filled(stretch_bytes + 2 * group_lines, Size(0))
  Reader { packing, axes, separator: layout.separator, formats, starts }
}

fn axis_format(axis: Axis, written: Written, decimals: Decimals) -> Format {
  Format.new(written, decimals, axis.corner, axis.last, axis.shift)
}

fn rank_format(packing: Packing, written: Written) -> Format {
  claim result.shift == packing.offset_bits

  ranking = packing.ranking else return Format.new(0, 0, 0, 0, packing.offset_bits)
  var format =
    Format.new(written, ranking.decimals, ranking.first, ranking.last, packing.offset_bits)
  if ranking.priority.direction is :highest_first { format.negation = u64.max_value() }
  format
}

// Adds an entry for each point. Apart from its margins, `text` has whole lines that each end with
// LF, and the first of them is at `offset` in the file.
pub fn Reader.pack(edit self, text: [u8], offset: Size, edit entries: Entries) {
  require 0 <= text.size - 2 * margin <= min(1 << @packing.offset_bits, Size.largest()) - offset

  // It gives the points that xyz reads, in order, and fails if xyz would. Ranks are only tested.
  spec window = Window { text, origin: offset - margin, packing: old @packing }
  claim if succeeds and text[text.size - margin - 1] == '\n' {
    window.is_packed(margin, text.size - margin, old entries, entries)
  }

  end = text.size - margin
  var waiting = 0
  @starts[0] = margin
  for at in margin..end by stretch_bytes {
    invariant 0 <= waiting < group_lines and (at < end or waiting == 0)
    invariant window.has_lines(@starts, waiting, min(at, end))
    invariant window.is_packed(margin, @starts[0], old entries, entries)

    spec had = @starts
    stop = min(at + stretch_bytes, end)
    found = find_lines(text, at, stop, edit @starts[waiting + 1..])
    proof lines_are_found(window, had, @starts, waiting, found, at, stop)
    lines = waiting + found

    // Only the last group is left short.
    ready = if at + stretch_bytes < end { lines - lines % group_lines } else { lines }
    for first in 0..ready by group_lines {
      spec earlier = entries
      count = min(group_lines, ready - first)
      @pack_group(text, first, count, offset - margin, edit entries)
      proof packing_goes_on(
        window,
        margin,
        @starts[first],
        @starts[first + count],
        old entries,
        earlier,
        entries,
      )
    }

    waiting = lines - ready
    @starts.copy_items(ready, 0, waiting + 1)
  }
}

// Some whole lines of a file between their margins, which would start at `origin` in the file.
pub spec data Window { text: List<u8>, origin: Int, packing: Packing }

// Xyz reads each line from `from` to `to`, and `now` has gained just their points and offsets.
pub spec fn Window.is_packed(self, from: Int, to: Int, was: Entries, now: Entries) -> Bool {
  opaque
  rows = @rows(from, to)
  from <= to
    and (every at in from..to {
      if @is_line_start(at) { @is_read(at) }
    })
    and was.places.is_prefix_of(now.places)
    and was.tags.is_prefix_of(now.tags)
    and @are_entries_of(rows, now.places[was.places.size..], now.tags[was.tags.size..])
}

spec fn Window.are_entries_of(self, rows: [Row], places: [u64], tags: [u64]) -> Bool {
  places.size == rows.size
    and tags.size == rows.size
    and every n in 0..rows.size { @is_entry_of(rows[n], places[n], tags[n]) }
}

spec fn Window.is_entry_of(self, row: Row, place: u64, tag: u64) -> Bool {
  opaque
  @packing.lattice.is_at(place, row.point) and @packing.offset_in(tag) == @origin + row.start
}

spec fn Window.is_line_start(self, at: Int) -> Bool { at == margin or @text.get(at - 1) == '\n' }

spec fn Window.is_read(self, at: Int) -> Bool {
  opaque
  0 <= at <= @text.size <= 1 << 48 and xyz.read_line(@text, at, @packing.columns) returns _
}

spec fn Window.row_at(self, at: Int) -> Row? {
  opaque
  if 0 <= at <= @text.size <= 1 << 48
      and xyz.read_line(@text, at, @packing.columns) returns (found, _) {
    found
  } else {
    none
  }
}

spec fn Window.rows(self, from: Int, to: Int) -> [Row] {
  decreases to - from

  if to <= from { return [] }
  earlier = @rows(from, to - 1)
  if @is_line_start(to - 1) and @row_at(to - 1) is some(row) { earlier + [row] } else { earlier }
}

// Stores the offset after each LF from `from` to `to`, and returns how many there are.
simd fn find_lines(text: [u8], from: Size, to: Size, edit starts: [Size]) -> Size {
  require from <= to <= from + stretch_bytes,
    to + margin <= text.size,
    starts.size >= stretch_bytes + 2
  claim if succeeds {
    result <= stretch_bytes
      and lists_feeds(text, from, to, starts, result)
      and has_no_lone_return(text, from, to)
  }

  simd512.enable()
  var count: Size = 0, any_return: u64 = 0
  for at in from..to by 64 {
    invariant (at - from) % 64 == 0
      and count <= min(at - from, stretch_bytes)
      and lists_feeds(text, from, min(at, to), starts, count)
    invariant any_return != 0 or every k in from..min(at, to) { text[k] != '\r' }

    var feeds = masks.bitmask_x64(k => text[at + k] == '\n')
    new_returns = masks.bitmask_x64(k => text[at + k] == '\r')
    prove new_returns != 0 or every k in at..at + 64 { text[k] != '\r' } by {
      no_bit_is_set(text, at, new_returns)
    }

    any_return |= new_returns
    if at + 64 > to { feeds = first_bits(feeds, to - at) }

    // Two are stored whether or not they're there, which usually saves a mispredicted branch.
    total = count + feeds.count_ones()
    spec block = Feeds { text, from, at, end: min(at + 64, to), total }
    proof listing_starts(block, feeds, starts, count)
    loop {
      store_next(at, edit feeds, edit starts, count, proof_only(block))
      store_next(at, edit feeds, edit starts, count + 1, proof_only(block))
      count += 2
      if count >= total { break }
    }

    proof listing_ends(block, feeds, starts, count)
    count = total
  }

  if any_return != 0 {
    var lone: u8 = 0
    for at in from..to {
      invariant lone != 0 or has_no_lone_return(text, from, at)

      lone |= u8((text[at] == '\r') & (text[at + 1] != '\n'))
    }

    if lone != 0 { fail DoesNotFit {} }
  }

  count
}

// Moves the first of the feeds in the 64 bytes from `at` to `starts[n]`.
inline fn store_next(
  at: Size,
  edit feeds: u64,
  edit starts: [Size],
  n: Size,
  block: ProofOnly<Feeds>,
) {
  proved require at == block.at
    and at + 65 <= 1 << 56
    and n < starts.size
    and block.is_listing(feeds, starts, n)
  claim block.is_listing(feeds, starts, n + 1)

  starts[n] = at + masks.first_set_bit(feeds) + 1
  feeds = masks.clear_first_set_bit(feeds)
  proof one_more_is_listed(block, old feeds, old starts, starts, n)
}

// `origin` is where `text` would start in the file.
fn Reader.pack_group(
  edit self,
  text: [u8],
  first: Size,
  count: Size,
  origin: Int,
  edit entries: Entries,
) {
  require count <= group_lines
  spec window = Window { text, origin, packing: old @packing }
  proved require first + group_lines < @starts.size
    and window.fits()
    and window.are_lines(@starts, first, first + count)
  claim if succeeds {
    window.is_packed(@starts[first], @starts[first + count], old entries, entries)
  }

  starts = @starts[first..first + group_lines + 1]

  priority_column = @packing.priority_column()
  edit group = @group
  if @packing.columns is some(chosen) {
    group.cut_chosen(text, starts[..count + 1], @separator, @formats, chosen, priority_column)
  } else {
    group.cut(text, starts[..count + 1], @separator, @formats, priority_column)
  }

  is_usual = group.convert(starts, @formats, priority_column is not none, origin)
  prove every line in 0..count {
    if group.faults[line] == 0 {
      window.is_line_entry(starts[line], group.places[line], group.tags[line])
    }
  } by {
    (start, next) = (starts[line], starts[line + 1])
    match @packing.columns {
      none => first_columns_are_read(window, group, line, start, next, @separator, @formats)
      some(chosen) =>
        chosen_columns_are_read(window, group, line, start, next, @separator, @formats, chosen)
    }

    usual_line_is_right(window, group, line, start, next, @separator, @formats)
  }

  var kept = count
  if is_usual {
    proof all_lines_are_usual(window, starts, group.places, group.tags, count)
  } else {
    spec converted = group
    kept = 0
    for line in 0..count {
      invariant every later in line..count {
        group.places[later] == converted.places[later]
          and group.tags[later] == converted.tags[later]
      }

      proof line_is_added(
        window,
        starts[0],
        starts[line],
        starts[line + 1],
        group.places[..kept],
        group.tags[..kept],
      )
      (group.places[kept], group.tags[kept]) = if group.faults[line] == 0 {
        (group.places[line], group.tags[line])
      } else {
        pack_plainly(@packing, @axes, text, starts[line], origin) else continue
      }

      kept += 1
    }
  }

  entries.places.extend(group.places[..kept])
  entries.tags.extend(group.tags[..kept])
}

// Returns none for a line that has no point.
fn pack_plainly(
  packing: Packing,
  axes: AxisOrder?,
  text: [u8],
  start: Size,
  origin: Int,
) -> (u64, u64)? {
  spec window = Window { text, origin, packing }
  proved require window.fits()
    and margin <= start
    and any feed in start..text.size - margin { text[feed] == '\n' }
  claim if succeeds {
    match result {
      some((place, tag)) => window.is_line_entry(start, place, tag)
      none => window.is_read(start) and window.row_at(start) is none
    }
  }

  (found, next) = xyz.read_line(text, start, packing.columns) catch _ { fail DoesNotFit {} }
  row = found else {
    if xyz.axes_of_remark(text[start..next], packing.columns) is some(named) and axes != named {
      fail DoesNotFit {}
    }

    return none
  }

  packing.pack(text, row, origin + row.start)
}

// Copies each line's first three columns, and its priority's. It's apart from `cut_chosen` for
// speed: these columns follow each other, and no other text comes before them that needs checking.
simd fn Group.cut(
  edit self,
  text: [u8],
  starts: [Size],
  separator: u8,
  formats: [Format; cells_per_line],
  priority_column: Column?,
) {
  require 1 <= starts.size <= group_lines + 1
  proved require every line in 0..starts.size - 1 { margin <= starts[line] <= text.size - margin }
  claim every line in 0..starts.size - 1 { @is_cut(line, text, starts[line], separator, formats) }

  simd512.enable()
  fraction_bytes: [Bytes; cells_per_line] = [
    formats[0].fraction_bytes,
    formats[1].fraction_bytes,
    formats[2].fraction_bytes,
    formats[3].fraction_bytes,
  ]
  var after_z = [u8(0); group_lines]  // the byte after z's separator
  for line in 0..starts.size - 1 {
    invariant every done in 0..line {
      @has_cells(done, text, starts[done], separator, formats)
        and text.get(starts[done] + @cells[2].ends[done] + 1) == after_z[done]
    }

    around = text[starts[line] - bytes_before..starts[line] + bytes_after]
    separators = masks.bitmask_x64(k => around[bytes_before + k] == separator)

    // Each bit is the end of a cell, though perhaps of one in a later line.
    all_ends = either(separators, masks.bitmask_x64(k => around[bytes_before + k] is '\r' | '\n'))
    var ends = all_ends
    of: ProofOnly<Line> = proof_only(Line { text, start: starts[line], separator })
    _ = @cells[0].copy_next(line, around, edit ends, fraction_bytes[0], of)
    _ = @cells[1].copy_next(line, around, edit ends, fraction_bytes[1], of)
    z_end = @cells[2].copy_next(line, around, edit ends, fraction_bytes[2], of)
    after_z[line] = around[bytes_before + z_end + 1]

    column = priority_column else continue
    edit priority = @cells[3]
    if column == 4 {
      // This is only for speed. Intensity is usually here, and counting from the line's start again
      // would make reading it about 7% slower.
      priority.starts[line] = u8(z_end + 1)
      _ = priority.copy_next(line, around, edit ends, fraction_bytes[3], of)
      continue
    }

    _ = priority.copy_column(line, around, all_ends, column, fraction_bytes[3], of)

    // A cell that ends at 64 gives its line a fault.
    if column > 4 and may_miscount(around, separators, Int(priority.starts[line])) {
      priority.ends[line] = 64
    }
  }

  @cells[0].starts = [0; group_lines]
  @cells[1].starts = @cells[0].next_starts()
  @cells[2].starts = @cells[1].next_starts()

  // After blanks, a comma or a semicolon would be a mistake.
  var misfits = [u8(0); group_lines]
  for line in 0..group_lines { misfits[line] = u8(after_z[line] is ' ' | '\t' | ',' | ';') }
  @misfits = misfits
}

// Says whether xyz may count fewer or more columns than there are separators, before `cell_start`.
inline fn may_miscount(around: [u8], separators: u64, cell_start: Int) -> Bool {
  proved require around.size == bytes_before + bytes_after

  // Between blanks, any run of whitespace would count as one separator.
  spaces = masks.bitmask_x64(k => around[bytes_before + k] <= ' ')
  odd_spaces = (spaces & ~separators) | (spaces & (spaces >> 1))
  if odd_spaces.trailing_zeros() < cell_start - 1 { return true }

  // A separator that comes after an odd number of quotes may be inside a quoted column.
  quotes = masks.bitmask_x64(k => around[bytes_before + k] == '"')
  quotes != 0 and (separators & running_parity(quotes)).trailing_zeros() < cell_start
}

// Copies the cell that ends at the first of `ends`, which it takes and returns.
inline fn Cells.copy_next(
  edit self,
  line: Size,
  around: [u8],
  edit ends: u64,
  fraction_bytes: Bytes,
  of: ProofOnly<Line>,
) -> Int {
  proved require line < group_lines
    and bytes_before <= of.start <= of.text.size - bytes_after
    and around == of.text[of.start - bytes_before..of.start + bytes_after]
  proved require of.text.size <= 1 << 48 and are_ends(ends, of.text, of.start, of.separator)
  claim are_ends(ends, of.text, of.start, of.separator) and result == @ends[line]
  claim result == masks.first_set_bit(old ends) and @starts == old @starts
  claim @is_cut(line, of.text, of.start, of.separator, fraction_bytes)
  claim every other in 0..group_lines {
    other == line
      or @ends[other] == (old @ends)[other]
        and @wholes[other] == (old @wholes)[other]
        and @fractions[other] == (old @fractions)[other]
  }

  end = masks.first_set_bit(ends)
  ends = masks.clear_first_set_bit(ends)
  @wholes[line] = around.load_le64(bytes_before + end - fraction_bytes - 8)
  @fractions[line] = around.load_le64(bytes_before + end - 8)
  @ends[line] = u8(end)
  end
}

// Skips to a column's cell, copies it, and returns where it ends. Each bit of `ends` ends one.
inline fn Cells.copy_column(
  edit self,
  line: Size,
  around: [u8],
  ends: u64,
  column: Column,
  fraction_bytes: Bytes,
  of: ProofOnly<Line>,
) -> Int {
  proved require line < group_lines
    and bytes_before <= of.start <= of.text.size - bytes_after
    and around == of.text[of.start - bytes_before..of.start + bytes_after]
  proved require of.text.size <= 1 << 48 and are_ends_from(ends, 0, of.text, of.start, of.separator)
  claim result == @ends[line]
    and @has_column(line, of.text, of.start, of.separator, column, fraction_bytes)
  claim every other in 0..group_lines {
    other == line
      or @starts[other] == (old @starts)[other]
        and @ends[other] == (old @ends)[other]
        and @wholes[other] == (old @wholes)[other]
        and @fractions[other] == (old @fractions)[other]
  }

  var later = ends, start = 0
  for n in 1..min(column, 65) {
    invariant n - 1 <= start <= 65 and are_ends_from(later, start, of.text, of.start, of.separator)

    // Once the ends run out, the cell's is 64, which gives its line a fault.
    invariant start == 65 or of.start + start == column_start(of.text, of.start, of.separator, n)

    proof first_end_is_next(later, start, of.text, of.start, of.separator)
    start = masks.first_set_bit(later) + 1
    later = masks.clear_first_set_bit(later)
  }

  @starts[line] = u8(start)
  @copy_next(line, around, edit later, fraction_bytes, of)
}

// Makes the places and tags from the cells, and says whether no line has a fault.
simd fn Group.convert(
  edit self,
  starts: [Size],
  formats: [Format; cells_per_line],
  has_priority: Bool,
  origin: Int,
) -> Bool {
  require starts.size == group_lines + 1
  claim every line in 0..group_lines {
    if @faults[line] == 0 {
      @is_converted(line, starts[line], starts[line + 1], formats, origin)
    }
  }

  claim if result {
    every line in 0..group_lines { @faults[line] == 0 }
  }

  simd512.enable()
  var faulty = [u8(0); group_lines]
  for line in 0..group_lines {
    last_end = max(
      max(@cells[0].ends[line], @cells[1].ends[line]),
      max(@cells[2].ends[line], @cells[3].ends[line]),
    )
    line_size = u8.wrap(min(starts[line + 1] -% starts[line], 64))
    faulty[line] = u8(last_end >= line_size) | @misfits[line]
  }

  for line in 0..group_lines {
    invariant every done in 0..line {
      @faults[done] == faulty[done]
        and @places[done] == 0
        and @tags[done] == u64.wrap(origin +% starts[done])
    }

    @faults[line] = u64(faulty[line])
    @places[line] = 0
    @tags[line] = u64.wrap(origin +% starts[line])
  }

  add_numbers(@cells[0], formats[0], edit @places, edit @faults)
  add_numbers(@cells[1], formats[1], edit @places, edit @faults)
  add_numbers(@cells[2], formats[2], edit @places, edit @faults)
  if has_priority { add_numbers(@cells[3], formats[3], edit @tags, edit @faults) }

  prove every line in 0..group_lines {
    has_low_bits(@tags[line], u64.wrap(origin +% starts[line]), formats[3].shift)
  } by {
    ranks_leave_offsets(
      u64.wrap(origin +% starts[line]),
      @cells[3].number(line, formats[3]).position,
      formats[3].shift,
    )
  }

  var any_fault: u64 = 0
  for fault in @faults { any_fault |= fault }

  any_fault == 0
}

// Where the cell after each of these starts.
inline fn Cells.next_starts(self) -> [u8; group_lines] {
  claim every line in 0..group_lines { result[line] == @ends[line] +% 1 }

  var starts = [u8(0); group_lines]
  for line in 0..group_lines { starts[line] = @ends[line] +% 1 }
  starts
}

// Adds each cell's number to its word, or else sets its fault.
simd fn add_numbers(
  cells: Cells,
  format: Format,
  edit words: [u64; group_lines],
  edit faults: [u64; group_lines],
) {
  claim every line in 0..group_lines {
    cells.number(line, format)
      .is_added(format, (old words)[line], (old faults)[line], words[line], faults[line])
  }

  simd512.enable()
  var whole_sizes = [u8(0); group_lines]
  for line in 0..group_lines {
    whole_sizes[line] = cells.ends[line] -% cells.starts[line] -% u8(format.fraction_bytes)
  }

  for at in 0..group_lines by 8 {
    invariant at % 8 == 0 and every line in 0..min(at, group_lines) {
      cells.number(line, format)
        .is_added(format, (old words)[line], (old faults)[line], words[line], faults[line])
    }

    var wholes = [u64(0); 8], fractions = [u64(0); 8], negatives = [u64(0); 8], bad = [u64(0); 8]
    for k in 0..8 {
      invariant every done in 0..k {
        Digits {
          whole: wholes[done],
          fraction: fractions[done],
          negative: negatives[done],
          bad: bad[done],
        } == cells.digits(at + done, format)
      }

      digits = format.digits(cells.wholes[at + k], cells.fractions[at + k], whole_sizes[at + k])
      (wholes[k], fractions[k], negatives[k], bad[k]) =
        (digits.whole, digits.fraction, digits.negative, digits.bad)
    }

    (units, parts) = (values_of(wholes), values_of(fractions))
    for k in 0..8 {
      invariant every line in 0..at + k {
        cells.number(line, format)
          .is_added(format, (old words)[line], (old faults)[line], words[line], faults[line])
      }

      invariant every line in at + k..group_lines {
        words[line] == (old words)[line] and faults[line] == (old faults)[line]
      }

      number = format.number(units[k], parts[k], negatives[k], bad[k])
      prove number == cells.number(at + k, format)
      words[at + k] |= number.position <<% format.shift
      faults[at + k] |= number.fault
    }
  }
}

// A cell's digits, one in each byte. `negative` is all ones if its number is to be negated, and
// one of `bad`'s bytes has its top bit set if it isn't written as the format says.
data Digits { whole: u64, fraction: u64, negative: u64, bad: u64 }

// Takes the eight bytes before a cell's point and the eight that end it.
inline fn Format.digits(self, before_point: u64, before_end: u64, size: u8) -> Digits {
  whole_size = u64(size)
  spare_bits = Int((0 -% whole_size) & 7) * 8
  signed = (before_point ^ zero_digits) >> spare_bits
  is_negative = signed & 0xff == '-' ^ '0'
  whole = (if is_negative { signed & ~0xff } else { signed }) <<% spare_bits
  fraction = (before_end & @fraction_mask) ^ @zeros

  not_digits = whole | (whole +% above_nine) | fraction | (fraction +% @to_overflow)
  least_size: u64 = if is_negative { 2 } else { 1 }
  Digits {
    whole,
    fraction: fraction <<% @unused_bits,
    negative: if is_negative { ~@negation } else { @negation },
    bad: if (whole_size < least_size) | (whole_size > 8) { top_bits } else { not_digits },
  }
}

data Number { position: u64, fault: u64 }

// Takes the values of a cell's whole and fraction, and the rest of its Digits.
inline fn Format.number(self, units: u64, parts: u64, negative: u64, bad: u64) -> Number {
  size = u64(u32.wrap(units)) * u64(@whole_scale) +% u64(u32.wrap(parts)) * u64(@fraction_scale)
  position = (size ^ negative) -% negative -% u64.wrap(@first)
  Number { position, fault: if position > @last { top_bits } else { bad & top_bits } }
}

// Joins each word's eight digits into four pairs, those into two fours, and those into one number.
inline fn values_of(words: [u64; 8]) -> [u64; 8] {
  claim every k in 0..8 { result[k] == decimal.value_of_bytes(words[k]) }

  var digits = [u8(0); 64], pairs = [i16(0); 32], fours = [i32(0); 16], values = [u64(0); 8]
  for k in 0..8 { digits.store_le64(8 * k, words[k]) }
  for k in 0..32 { pairs[k] = i16(digits[2 * k]) * 10 + i16(digits[2 * k + 1]) }
  for k in 0..16 { fours[k] = i32(pairs[2 * k]) * 100 + i32(pairs[2 * k + 1]) }
  for k in 0..8 {
    values[k] = u64(u32.wrap(fours[2 * k])) * 10_000 + u64(u32.wrap(fours[2 * k + 1]))
  }

  values
}
