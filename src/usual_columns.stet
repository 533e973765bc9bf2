// Finds the cells of lines whose columns are chosen. Each separator is taken to end a column, so a
// line where one may not is left to xyz.
part of usual_lines

// Copies each line's chosen columns, and its priority's.
simd fn Group.cut_chosen(
  edit self,
  text: [u8],
  starts: [Size],
  separator: u8,
  formats: [Format; cells_per_line],
  chosen: Columns,
  priority_column: Column?,
) {
  require 1 <= starts.size <= group_lines + 1
  proved require every line in 0..starts.size - 1 {
    margin <= starts[line] < starts[line + 1] <= text.size - margin
  }

  claim every line in 0..starts.size - 1 {
    @is_cut_chosen(line, text, starts[line], starts[line + 1], separator, formats, chosen)
  }

  simd512.enable()
  for line in 0..starts.size - 1 {
    invariant every done in 0..line {
      @is_cut_chosen(done, text, starts[done], starts[done + 1], separator, formats, chosen)
    }

    start = starts[line]
    around = text[start - bytes_before..start + bytes_after]
    separators = masks.bitmask_x64(k => around[bytes_before + k] == separator)
    ends = either(separators, masks.bitmask_x64(k => around[bytes_before + k] is '\r' | '\n'))
    of: ProofOnly<Line> = proof_only(Line { text, start, separator })
    x_end = @cells[0].copy_column(line, around, ends, chosen.east, formats[0].fraction_bytes, of)
    y_end = @cells[1].copy_column(line, around, ends, chosen.north, formats[1].fraction_bytes, of)
    z_end = @cells[2].copy_column(line, around, ends, chosen.up, formats[2].fraction_bytes, of)
    var last_end = max(x_end, max(y_end, z_end))
    if priority_column is some(column) {
      end = @cells[3].copy_column(line, around, ends, column, formats[3].fraction_bytes, of)
      last_end = max(last_end, end)
    }

    @misfits[line] = u8(last_end > plain_size(text, start, starts[line + 1], separator, ends))
  }
}

// Returns how far into a line xyz is sure to end a column at just each of `ends`.
inline fn plain_size(text: [u8], start: Size, next: Size, separator: u8, ends: u64) -> Int {
  proved require max(start, next) + margin <= text.size
    and are_ends_from(ends, 0, text, start, separator)
  claim every size in 0..result + 1 { is_plain_line(text, start, next, separator, size) }

  // The line may be a comment, perhaps after blanks or a byte-order mark.
  bytes = text[start..start + 64]
  if ends == 0 or bytes[0] <= ' ' or bytes[0] is '#' | '/' | 0xef { return 0 }

  // Blanks only separate a line that has no other separator, and the rest have to come first.
  proof first_end_is_next(ends, 0, text, start, separator)
  first_end = masks.first_set_bit(ends)
  if has_other_separator(text, start, if separator == ' ' { next } else { start + first_end }) {
    return 0
  }

  unquoted = unquoted_size(bytes, first_end)
  if separator == ' ' { min(unquoted, singly_spaced_size(bytes)) } else { unquoted }
}

inline fn has_other_separator(text: [u8], from: Size, to: Size) -> Bool {
  proved require to + 64 <= text.size
  claim result or has_no_other(text, from, to)

  for at in from..to by 64 {
    bytes = text[at..at + 64]
    first = masks.first_set_bit(masks.bitmask_x64(k => bytes[k] is '\t' | ',' | ';'))
    if first < min(to - at, 64) { return true }
  }

  false
}

// Returns where the first quote is, apart from a pair around the first column, as a name may have.
inline fn unquoted_size(bytes: [u8], first_end: Int) -> Int {
  proved require bytes.size == 64 and 0 <= first_end < 64
  spec is_quoted = first_end >= 2 and bytes[0] == '"' and bytes[first_end - 1] == '"'
  claim 0 <= result <= 64 and every k in 0..result {
    bytes[k] != '"' or is_quoted and (k == 0 or k == first_end - 1)
  }

  quotes = masks.bitmask_x64(k => bytes[k] == '"')
  later = masks.clear_first_set_bit(quotes)
  if bytes[0] == '"' and masks.first_set_bit(later) == first_end - 1 {
    masks.first_set_bit(masks.clear_first_set_bit(later))
  } else {
    masks.first_set_bit(quotes)
  }
}

// Returns where there's first any whitespace but a lone space. Xyz takes a run for one separator.
inline fn singly_spaced_size(bytes: [u8]) -> Int {
  proved require bytes.size == 64
  claim 0 <= result <= 64
    and every k in 0..min(result, 63) { bytes[k] > ' ' or bytes[k] == ' ' and bytes[k + 1] > ' ' }

  spaces = masks.bitmask_x64(k => bytes[k] <= ' ')
  doubled = spaces & (spaces >> 1)
  masks.first_set_bit(either(doubled, masks.bitmask_x64(k => bytes[k] < ' ')))
}
