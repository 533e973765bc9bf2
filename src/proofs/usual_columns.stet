// Why the cells that are cut from a line are the chosen columns that xyz reads.
part of usual_lines

import ../xyz { column_start, next_end }

// `ends` has a bit for each cell's end from `first` on.
spec fn are_ends_from(ends: u64, first: Int, text: [u8], start: Int, separator: u8) -> Bool {
  every k in 0..64 {
    has_bit(ends, k) == (k >= first and is_end(text, start + k, separator))
  }
}

proof fn first_end_is_next(ends: u64, first: Int, text: [u8], start: Int, separator: u8) {
  require 0 <= first,
    0 <= start <= text.size - 64,
    are_ends_from(ends, first, text, start, separator)

  spec end = masks.first_set_bit(ends)
  claim end == 64 or first <= end and start + end == next_end(text, start + first, separator)
  claim are_ends_from(masks.clear_first_set_bit(ends), end + 1, text, start, separator)
}

// A cell that ends in the line's first 64 bytes is this column.
spec fn is_column(from: u8, to: u8, text: [u8], start: Int, separator: u8, column: Int) -> Bool {
  opaque
  from <= 65
    and (to >= 64
      or start + from == column_start(text, start, separator, column)
        and start + to == next_end(text, start + from, separator))
}

spec fn Cells.has_column(
  self,
  line: Int,
  text: [u8],
  start: Int,
  separator: u8,
  column: Int,
  fraction_bytes: Bytes,
) -> Bool {
  @is_cut(line, text, start, separator, fraction_bytes)
    and is_column(@starts[line], @ends[line], text, start, separator, column)
}

spec fn has_no_other(text: [u8], from: Int, to: Int) -> Bool {
  0 <= from and to <= text.size and every at in from..to { text[at] is not '\t' | ',' | ';' }
}

// The line is plain for `size` bytes, and no other separator takes the place of this one.
spec fn is_plain_line(text: [u8], start: Int, next: Int, separator: u8, size: Int) -> Bool {
  opaque
  if 0 < size < 64 {
    xyz.is_plain(text, start, separator, start + size)
      and has_no_other(
        text,
        start,
        if separator == ' ' { next } else { next_end(text, start, separator) },
      )
  }
}

spec fn Group.last_end(self, line: Int) -> Int {
  require 0 <= line < group_lines

  max(@cells[0].ends[line], max(@cells[1].ends[line], @cells[2].ends[line]))
}

spec fn Group.is_cut_chosen(
  self,
  line: Int,
  text: [u8],
  start: Int,
  next: Int,
  separator: u8,
  formats: [Format; cells_per_line],
  chosen: Columns,
) -> Bool {
  @cells[0].has_column(line, text, start, separator, chosen.east, formats[0].fraction_bytes)
    and @cells[1].has_column(line, text, start, separator, chosen.north, formats[1].fraction_bytes)
    and @cells[2].has_column(line, text, start, separator, chosen.up, formats[2].fraction_bytes)
    and (@misfits[line] != 0 or is_plain_line(text, start, next, separator, @last_end(line)))
}

// The cell is a column that has a usual number, and that ends before the line's ending.
proof fn cell_is_chosen(
  window: Window,
  cells: Cells,
  line: Int,
  start: Size,
  next: Size,
  separator: Separator,
  column: Int,
  format: Format,
) {
  spec text = window.text

  require window.fits(), window.is_line(start, next), format.negation == 0
  require cells.has_column(line, text, start, separator, column, format.fraction_bytes)
  require cells.number(line, format).fault == 0, cells.ends[line] < min(next - start, 64)

  spec end = start + cells.ends[line]
  claim cells.starts[line] < cells.ends[line]
    and start + cells.starts[line] == column_start(text, start, separator, column)
    and end == next_end(text, start + cells.starts[line], separator)
    and xyz.has_usual_cell(text, start, separator, column)
  claim every at in start..end { text[at] is not '\r' | '\n' }

  column_is_usual(cells, line, text, start, separator, format)
}

proof fn separator_is_usual(
  window: Window,
  start: Size,
  next: Size,
  separator: Separator,
  size: Int,
) {
  spec text = window.text

  require window.is_line(start, next), is_plain_line(text, start, next, separator, size)
  require size < min(next - start, 64), next_end(text, start, separator) < start + size
  require every at in start..start + size { text[at] is not '\r' | '\n' }

  claim xyz.usual_separator(text, start) == separator
    and xyz.is_plain(text, start, separator, start + size)
}

proof fn chosen_columns_are_read(
  window: Window,
  group: Group,
  line: Int,
  start: Size,
  next: Size,
  separator: Separator,
  formats: [Format; cells_per_line],
  chosen: Columns,
) {
  require window.fits(), window.is_line(start, next), are_formats_of(window.packing, formats)
  require window.packing.columns == chosen,
    group.is_cut_chosen(line, window.text, start, next, separator, formats, chosen),
    group.is_converted(line, start, next, formats, window.origin)

  claim window.is_read_from(group, line, start)

  text = window.text
  cell_is_chosen(window, group.cells[0], line, start, next, separator, chosen.east, formats[0])
  cell_is_chosen(window, group.cells[1], line, start, next, separator, chosen.north, formats[1])
  cell_is_chosen(window, group.cells[2], line, start, next, separator, chosen.up, formats[2])
  last = chosen.last()
  if chosen.east < last {
    xyz.columns_are_in_order(text, start, separator, chosen.east, last)
  }

  if chosen.north < last {
    xyz.columns_are_in_order(text, start, separator, chosen.north, last)
  }

  if chosen.up < last {
    xyz.columns_are_in_order(text, start, separator, chosen.up, last)
  }

  prove start + group.last_end(line)
    == next_end(text, column_start(text, start, separator, last), separator)
  separator_is_usual(window, start, next, separator, group.last_end(line))
  chosen_line_is_read(window, start, chosen)
}

proof fn chosen_line_is_read(window: Window, start: Size, chosen: Columns) {
  require window.fits(), window.packing.columns == chosen
  require xyz.has_chosen_point(window.text, start, chosen), xyz.ends_well(window.text, start)

  claim window.is_read(start)
    and window.row_at(start) is some(row)
    and row.start == start
    and xyz.is_chosen_point(row.point, window.text, start, chosen)
}
