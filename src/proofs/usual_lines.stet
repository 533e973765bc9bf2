// Why each line is found, and gets the entry that xyz would give it.
part of usual_lines

import ../lattice as lattices
import ../xyz { is_end }

// Finding the lines.

spec fn has_no_feed(text: [u8], from: Int, to: Int) -> Bool {
  0 <= from <= to <= text.size and every at in from..to { text[at] != '\n' }
}

spec fn has_no_lone_return(text: [u8], from: Int, to: Int) -> Bool {
  0 <= from and to < text.size and every at in from..to { text[at] != '\r' or text[at + 1] == '\n' }
}

spec fn start_before(from: Int, starts: [Size], n: Int) -> Int { starts.get(n - 1) else from }

spec fn lists_feeds(text: [u8], from: Int, to: Int, starts: [Size], count: Int) -> Bool {
  0 <= count <= starts.size
    and from <= start_before(from, starts, count)
    and has_no_feed(text, start_before(from, starts, count), to)
    and every n in 0..count {
      from < starts[n] <= to
        and text[starts[n] - 1] == '\n'
        and has_no_feed(text, start_before(from, starts, n), starts[n] - 1)
    }
}

proof fn no_bit_is_set(text: [u8], at: Int, bits: u64) {
  require 0 <= at <= text.size - 64, every k in 0..64 { has_bit(bits, k) == (text[at + k] == '\r') }

  claim every k in at..at + 64 { bits != 0 or text[k] != '\r' }
}

// The bytes from `at` to `end` have feeds, which bring the number since `from` to `total`.
spec data Feeds { text: List<u8>, from: Int, at: Int, end: Int, total: Int }

spec fn Feeds.next(self, feeds: u64) -> Int {
  if feeds == 0 { @end } else { @at + masks.first_set_bit(feeds) }
}

spec fn Feeds.are_from(self, feeds: u64, first: Int) -> Bool {
  0 <= @at <= first <= @end <= min(@at + 64, @text.size) and every k in 0..64 {
    has_bit(feeds, k) == (first <= @at + k < @end and @text[@at + k] == '\n')
  }
}

spec fn Feeds.is_listing(self, feeds: u64, starts: [Size], count: Int) -> Bool {
  opaque
  feeds.count_ones() == @total - min(count, @total)
    and @are_from(feeds, @next(feeds))
    and lists_feeds(@text, @from, @next(feeds), starts, min(count, @total))
}

proof fn next_feed_is_first(block: Feeds, feeds: u64, first: Int) {
  require block.are_from(feeds, first)

  claim block.are_from(feeds, block.next(feeds))
    and has_no_feed(block.text, first, block.next(feeds))
}

proof fn one_bit_is_cleared(feeds: u64) {
  claim (feeds.count_ones() == 0) == (feeds == 0)
  claim feeds == 0 or masks.clear_first_set_bit(feeds).count_ones() == feeds.count_ones() - 1
}

proof fn listing_starts(block: Feeds, feeds: u64, starts: [Size], count: Int) {
  require block.are_from(feeds, block.at),
    block.total == count + feeds.count_ones(),
    lists_feeds(block.text, block.from, block.at, starts, count)

  claim block.is_listing(feeds, starts, count)

  next_feed_is_first(block, feeds, block.at)
}

proof fn one_more_is_listed(block: Feeds, feeds: u64, was: [Size], now: [Size], n: Int) {
  require block.is_listing(feeds, was, n), 0 <= n < was.size, now.size == was.size
  require now[n] == block.at + masks.first_set_bit(feeds) + 1,
    every earlier in 0..n { now[earlier] == was[earlier] }

  spec rest = masks.clear_first_set_bit(feeds)
  claim block.is_listing(rest, now, n + 1)

  unfold block.is_listing(feeds, was, n)
  unfold block.is_listing(rest, now, n + 1)
  one_bit_is_cleared(feeds)
  if feeds != 0 {
    prove n < block.total and has_bit(feeds, masks.first_set_bit(feeds))
    next_feed_is_first(block, rest, block.next(feeds) + 1)
    prove lists_feeds(block.text, block.from, block.next(rest), now, n + 1)
  } else {
    prove lists_feeds(block.text, block.from, block.end, now, block.total)
  }
}

proof fn listing_ends(block: Feeds, feeds: u64, starts: [Size], count: Int) {
  require block.is_listing(feeds, starts, count), count >= block.total

  claim lists_feeds(block.text, block.from, block.end, starts, block.total)
}

spec fn Window.fits(self) -> Bool {
  @text.size <= 1 << 48
    and @origin >= -margin
    and @origin + @text.size - margin <= min(1 << @packing.offset_bits, 1 << 56)
}

spec fn Window.is_line(self, start: Int, next: Int) -> Bool {
  margin <= start < next <= @text.size - margin
    and @is_line_start(start)
    and @text[next - 1] == '\n'
    and has_no_feed(@text, start, next - 1)
    and has_no_lone_return(@text, start, next)
}

spec fn Window.are_lines(self, starts: [Size], first: Int, end: Int) -> Bool {
  0 <= first <= end < starts.size and every n in first..end { @is_line(starts[n], starts[n + 1]) }
}

// `starts` has `count` whole lines, and then the start of one that goes on to `to` at least.
spec fn Window.has_lines(self, starts: [Size], count: Int, to: Int) -> Bool {
  @are_lines(starts, 0, count)
    and margin <= starts[count]
    and @is_line_start(starts[count])
    and has_no_feed(@text, starts[count], to)
    and has_no_lone_return(@text, starts[count], to)
}

proof fn lines_are_found(
  window: Window,
  was: [Size],
  now: [Size],
  waiting: Int,
  found: Int,
  from: Int,
  to: Int,
) {
  require window.has_lines(was, waiting, from),
    now.size == was.size,
    every n in 0..waiting + 1 { now[n] == was[n] }
  require lists_feeds(window.text, from, to, now[waiting + 1..], found),
    has_no_lone_return(window.text, from, to),
    to <= window.text.size - margin

  claim window.has_lines(now, waiting + found, to)
}

// One line.

spec data Line { text: List<u8>, start: Int, separator: u8 }

spec fn are_ends(ends: u64, text: [u8], start: Int, separator: u8) -> Bool {
  every k in 0..64 {
    if has_bit(ends, k) { is_end(text, start + k, separator) }
  }
}

spec fn Cells.is_cut(
  self,
  line: Int,
  text: [u8],
  start: Int,
  separator: u8,
  fraction_bytes: Bytes,
) -> Bool {
  0 <= line < group_lines
    and is_cell(
      @ends[line],
      @wholes[line],
      @fractions[line],
      text,
      start,
      separator,
      fraction_bytes,
    )
}

spec fn is_cell(
  end: u8,
  before_point: u64,
  before_end: u64,
  text: [u8],
  start: Int,
  separator: u8,
  fraction_bytes: Bytes,
) -> Bool {
  opaque
  bytes_before <= start <= text.size - bytes_after
    and text.size <= 1 << 56
    and (end == 64 or end < 64 and is_end(text, start + end, separator))
    and before_point == text.load_le64(start + end - fraction_bytes - 8)
    and before_end == text.load_le64(start + end - 8)
}

spec fn Group.has_cells(
  self,
  line: Int,
  text: [u8],
  start: Int,
  separator: u8,
  formats: [Format; cells_per_line],
) -> Bool {
  @cells[0].is_cut(line, text, start, separator, formats[0].fraction_bytes)
    and @cells[1].is_cut(line, text, start, separator, formats[1].fraction_bytes)
    and @cells[2].is_cut(line, text, start, separator, formats[2].fraction_bytes)
}

spec fn Group.is_cut(
  self,
  line: Int,
  text: [u8],
  start: Int,
  separator: u8,
  formats: [Format; cells_per_line],
) -> Bool {
  @has_cells(line, text, start, separator, formats)
    and @cells[0].starts[line] == 0
    and @cells[1].starts[line] == @cells[0].ends[line] +% 1
    and @cells[2].starts[line] == @cells[1].ends[line] +% 1
    and (@misfits[line] != 0
      or text.get(start + @cells[2].ends[line] + 1) is not some(' ' | '\t' | ',' | ';'))
}

spec fn Group.ends_well(self, line: Int, start: Size, next: Size) -> Bool {
  0 <= line < group_lines
    and (next < start or every axis in 0..3 { @cells[axis].ends[line] < min(next - start, 64) })
    and @misfits[line] == 0
}

spec fn has_low_bits(tag: u64, offset: u64, bits: Shift) -> Bool {
  (tag ^ offset) & ((u64(1) << bits) - 1) == 0
}

proof fn ranks_leave_offsets(offset: u64, rank: u64, bits: Shift) {
  claim has_low_bits(offset, offset, bits)
    and has_low_bits(offset | (rank <<% bits), offset, bits) by bits
}

proof fn low_bits_are_offset(tag: u64, offset: u64, bits: Shift) {
  require has_low_bits(tag, offset, bits), offset < u64(1) << bits

  claim tag & ((u64(1) << bits) - 1) == offset by bits
}

spec fn Group.is_converted(
  self,
  line: Int,
  start: Size,
  next: Size,
  formats: [Format; cells_per_line],
  origin: Int,
) -> Bool {
  require 0 <= line < group_lines

  x = @cells[0].number(line, formats[0])
  y = @cells[1].number(line, formats[1])
  z = @cells[2].number(line, formats[2])
  @ends_well(line, start, next)
    and x.fault == 0
    and y.fault == 0
    and z.fault == 0
    and @places[line]
      == (x.position <<% formats[0].shift)
        | (y.position <<% formats[1].shift)
        | (z.position <<% formats[2].shift)
    and has_low_bits(@tags[line], u64.wrap(origin +% start), formats[3].shift)
}

spec fn Format.is_for(self, axis: Axis, decimals: Decimals) -> Bool {
  @decimals == decimals
    and @first == axis.corner
    and @last == axis.last
    and @shift == axis.shift
    and @negation == 0
}

spec fn are_formats_of(packing: Packing, formats: [Format; cells_per_line]) -> Bool {
  formats[0].is_for(packing.lattice.axes[0], packing.lattice.decimals)
    and formats[1].is_for(packing.lattice.axes[1], packing.lattice.decimals)
    and formats[2].is_for(packing.lattice.axes[2], packing.lattice.decimals)
    and formats[3].shift == packing.offset_bits
}

spec fn Window.is_line_entry(self, start: Int, place: u64, tag: u64) -> Bool {
  @is_read(start) and @row_at(start) is some(row) and @is_entry_of(row, place, tag)
}

proof fn column_is_usual(
  cells: Cells,
  line: Int,
  text: [u8],
  start: Int,
  separator: Separator,
  format: Format,
) {
  require cells.is_cut(line, text, start, separator, format.fraction_bytes),
    cells.starts[line] <= 65,
    format.negation == 0,
    text.size <= 1 << 48

  spec number = cells.number(line, format)
  spec cell_start = cells.starts[line]
  spec end = cells.ends[line]

  require number.fault == 0

  claim cell_start < end <= 64
  claim if end < 64 {
    is_end(text, start + end, separator)
      and decimal.is_usual(text, start + cell_start)
      and decimal.usual_end(text, start + cell_start) == start + end
      and number.position <= format.last
      and decimal.usual_value(text, start + cell_start)
        == (format.first + number.position) * lattices.step_of(format.decimals)
  }

  unfold is_cell(
    end,
    cells.wholes[line],
    cells.fractions[line],
    text,
    start,
    separator,
    format.fraction_bytes,
  )
  unfold cells.number(line, format)
  size = end -% cell_start -% u8(format.fraction_bytes)
  whole_is_checked(format, cells.wholes[line], cells.fractions[line], size)
  if end < 64 {
    cell_is_usual(format, text, start + cell_start, start + end, size)
  }
}

// Xyz reads the line's point from the cells that were cut.
spec fn Window.is_read_from(self, group: Group, line: Int, start: Int) -> Bool {
  0 <= line < group_lines
    and (every axis in 0..3 { group.cells[axis].starts[line] < 64 })
    and @is_read(start)
    and @row_at(start) is some(row)
    and row.start == start
    and row.point.x == decimal.usual_value(@text, start + group.cells[0].starts[line])
    and row.point.y == decimal.usual_value(@text, start + group.cells[1].starts[line])
    and row.point.z == decimal.usual_value(@text, start + group.cells[2].starts[line])
}

proof fn first_columns_are_read(
  window: Window,
  group: Group,
  line: Int,
  start: Size,
  next: Size,
  separator: Separator,
  formats: [Format; cells_per_line],
) {
  require window.fits(), window.is_line(start, next), are_formats_of(window.packing, formats)
  require window.packing.columns is none,
    group.is_cut(line, window.text, start, separator, formats),
    group.is_converted(line, start, next, formats, window.origin)

  claim window.is_read_from(group, line, start)

  text = window.text
  column_is_usual(group.cells[0], line, text, start, separator, formats[0])
  column_is_usual(group.cells[1], line, text, start, separator, formats[1])
  column_is_usual(group.cells[2], line, text, start, separator, formats[2])
  usual_line_is_read(window, start)
}

proof fn positions_make_place(
  lattice: lattices.Lattice,
  formats: [Format; cells_per_line],
  x: u64,
  y: u64,
  z: u64,
) {
  require every axis in 0..3 { formats[axis].is_for(lattice.axes[axis], lattice.decimals) }
  require x <= formats[0].last, y <= formats[1].last, z <= formats[2].last

  claim (x <<% formats[0].shift) | (y <<% formats[1].shift) | (z <<% formats[2].shift)
    == lattice.place_at(Int(x), Int(y), Int(z))
}

proof fn usual_line_is_right(
  window: Window,
  group: Group,
  line: Int,
  start: Size,
  next: Size,
  separator: Separator,
  formats: [Format; cells_per_line],
) {
  require window.fits(), window.is_line(start, next), are_formats_of(window.packing, formats)
  require group.has_cells(line, window.text, start, separator, formats),
    group.is_converted(line, start, next, formats, window.origin),
    window.is_read_from(group, line, start)

  claim window.is_line_entry(start, group.places[line], group.tags[line])

  (text, lattice) = (window.text, window.packing.lattice)
  column_is_usual(group.cells[0], line, text, start, separator, formats[0])
  column_is_usual(group.cells[1], line, text, start, separator, formats[1])
  column_is_usual(group.cells[2], line, text, start, separator, formats[2])
  x = group.cells[0].number(line, formats[0]).position
  y = group.cells[1].number(line, formats[1]).position
  z = group.cells[2].number(line, formats[2]).position
  positions_make_place(lattice, formats, x, y, z)
  prove group.places[line] == lattice.place_at(Int(x), Int(y), Int(z))
  low_bits_are_offset(group.tags[line], u64.wrap(window.origin +% start), formats[3].shift)
  if window.row_at(start) is some(row) { prove lattice.is_at(group.places[line], row.point) }
}

proof fn usual_line_is_read(window: Window, start: Size) {
  require window.fits(), xyz.has_usual_point(window.text, start), xyz.ends_well(window.text, start)
  require window.packing.columns is none

  claim window.is_read(start)
    and window.row_at(start) is some(row)
    and row.start == start
    and xyz.is_usual_point(row.point, window.text, start)
}

// All the lines.

spec fn Window.has_entries(self, from: Int, to: Int, places: [u64], tags: [u64]) -> Bool {
  from <= to
    and (every at in from..to {
      if @is_line_start(at) { @is_read(at) }
    })
    and @are_entries_of(@rows(from, to), places, tags)
}

proof fn rows_can_be_split(window: Window, from: Int, middle: Int, to: Int) {
  require from <= middle <= to
  decreases to - middle

  claim window.rows(from, to) == window.rows(from, middle) + window.rows(middle, to)

  if middle < to { rows_can_be_split(window, from, middle, to - 1) }
}

proof fn no_line_starts_within(window: Window, from: Int, start: Int, to: Int) {
  require from <= start, margin <= start < to, has_no_feed(window.text, start, to - 1)
  decreases to - start

  claim window.rows(from, to) == window.rows(from, start + 1)

  if start + 1 < to { no_line_starts_within(window, from, start, to - 1) }
}

proof fn line_is_added(
  window: Window,
  from: Int,
  start: Int,
  next: Int,
  places: [u64],
  tags: [u64],
) {
  require window.is_line(start, next), window.has_entries(from, start, places, tags)

  claim if window.is_read(start) and window.row_at(start) is none {
    window.has_entries(from, next, places, tags)
  }

  claim every place: u64 {
    every tag: u64 {
      if window.is_line_entry(start, place, tag) {
        window.has_entries(from, next, places + [place], tags + [tag])
      }
    }
  }

  no_line_starts_within(window, from, start, next)
}

proof fn all_lines_are_usual(
  window: Window,
  starts: [Size],
  places: [u64; group_lines],
  tags: [u64; group_lines],
  count: Int,
) {
  require count <= group_lines, window.are_lines(starts, 0, count)
  require every line in 0..count { window.is_line_entry(starts[line], places[line], tags[line]) }
  decreases count

  claim window.has_entries(starts[0], starts[count], places[..count], tags[..count])

  if count > 0 {
    all_lines_are_usual(window, starts, places, tags, count - 1)
    line_is_added(
      window,
      starts[0],
      starts[count - 1],
      starts[count],
      places[..count - 1],
      tags[..count - 1],
    )
    prove window.is_line_entry(starts[count - 1], places[count - 1], tags[count - 1])
  }
}

proof fn packing_goes_on(
  window: Window,
  from: Int,
  middle: Int,
  to: Int,
  was: Entries,
  earlier: Entries,
  now: Entries,
) {
  require window.is_packed(from, middle, was, earlier), window.is_packed(middle, to, earlier, now)

  claim window.is_packed(from, to, was, now)

  rows_can_be_split(window, from, middle, to)
}
