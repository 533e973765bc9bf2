// Finds the cells of lines whose columns are chosen. Each separator is taken to end a column, so a
// line where one may not is left to xyz.
part of usual_lines

// Copies each line's chosen columns, and its priority's. `priority_column` is 0 if there's none.
simd fn Group.cut_chosen(
  edit self,
  text: [u8],
  starts: [Size],
  separator: u8,
  formats: [Format; columns],
  chosen: Columns,
  priority_column: Int,
) {
  require 1 <= starts.size <= group_lines + 1

  simd512.enable()
  for line in 0..starts.size - 1 {
    around = text[starts[line] - 16..starts[line] + 80]
    separators = masks.bitmask_x64(k => around[16 + k] == separator)
    ends = either(separators, masks.bitmask_x64(k => around[16 + k] is '\r' | '\n'))
    x_end = @cells[0].copy_column(line, around, ends, chosen.east, formats[0].fraction_bytes)
    y_end = @cells[1].copy_column(line, around, ends, chosen.north, formats[1].fraction_bytes)
    z_end = @cells[2].copy_column(line, around, ends, chosen.up, formats[2].fraction_bytes)
    var last_end = max(x_end, max(y_end, z_end))
    if priority_column > 0 {
      end = @cells[3].copy_column(line, around, ends, priority_column, formats[3].fraction_bytes)
      last_end = max(last_end, end)
    }

    is_misfit = (plain_size(around, separator, separators) < last_end)
      | (separator == ' ' and has_other_separator(text, starts[line], starts[line + 1]))
    @misfits[line] = u8(is_misfit)
  }
}

// Copies a column's cell, and returns where it ends. Each bit of `ends` ends one.
inline fn Cells.copy_column(
  edit self,
  line: Size,
  around: [u8],
  ends: u64,
  column: Column,
  fraction_bytes: Bytes,
) -> Int {
  var later = ends, start = 0
  for _ in 1..min(column, 65) {
    start = masks.first_set_bit(later) + 1
    later = masks.clear_first_set_bit(later)
  }

  end = masks.first_set_bit(later)
  @starts[line] = u8(start)
  @copy(line, around, end, fraction_bytes)
  end
}

// Returns how far into a line xyz is sure to end a column at just each of `separators`.
inline fn plain_size(around: [u8], separator: u8, separators: u64) -> Int {
  // The line may be a comment, perhaps after blanks or a byte-order mark.
  first = around[16]
  if first <= ' ' or first is '#' | '/' | 0xef { return 0 }

  // Only the first column can be quoted, as points' names often are.
  first_end = masks.first_set_bit(separators)
  var doubts = masks.bitmask_x64(k => around[16 + k] == '"')
  if first == '"' and first_end >= 2 and around[15 + first_end] == '"' {
    doubts = masks.clear_first_set_bit(doubts)
    if masks.first_set_bit(doubts) != first_end - 1 { return 0 }
    doubts = masks.clear_first_set_bit(doubts)
  }

  if separator == ' ' {
    // Any run of whitespace would count as one separator.
    spaces = masks.bitmask_x64(k => around[16 + k] <= ' ')
    doubts |= (spaces & ~separators) | (spaces & (spaces >> 1))
  } else if masks.first_set_bit(other_separators(around[16..])) < first_end {
    return 0
  }

  masks.first_set_bit(doubts)
}

// Blanks only separate a line that has no comma, semicolon or tab.
inline fn has_other_separator(text: [u8], start: Size, end: Size) -> Bool {
  var found: u64 = 0
  for at in start..end by 64 { found |= first_bits(other_separators(text[at..]), end - at) }
  found != 0
}

inline fn other_separators(text: [u8]) -> u64 {
  bytes = text[..64]
  masks.bitmask_x64(k => bytes[k] is '\t' | ',' | ';')
}
