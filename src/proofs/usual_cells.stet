// Why a cell that has no fault is a usual number, and gives that number's position.
part of usual_lines

import ../decimal {
  are_digits, byte_of, digit_in, digits_start, eight_digits, is_digit, value_of_bytes,
}
import ../lattice { step_of }

spec fn Format.used(self) -> Int { min(@written, @decimals) }

spec fn Format.has_masks(self) -> Bool {
  @fraction_bytes == (if @written == 0 { 0 } else { @written + 1 })
    and @fraction_mask == last_bytes(0xff, @fraction_bytes)
    and @zeros == zeros_of(@written)
    and @to_overflow == overflows_of(@written, @used())
    and @unused_bits == 8 * (@written - @used())
}

spec fn Format.has_scales(self) -> Bool {
  @whole_scale == powers_of_ten[@decimals] and @fraction_scale == powers_of_ten[@decimals - @used()]
}

spec fn Cells.digits(self, line: Int, format: Format) -> Digits {
  opaque

  require 0 <= line < group_lines

  format.digits(
    @wholes[line],
    @fractions[line],
    @ends[line] -% @starts[line] -% u8(format.fraction_bytes),
  )
}

spec fn Format.number_of(self, digits: Digits) -> Number {
  @number(
    u64(value_of_bytes(digits.whole)),
    u64(value_of_bytes(digits.fraction)),
    digits.negative,
    digits.bad,
  )
}

spec fn Cells.number(self, line: Int, format: Format) -> Number {
  opaque

  require 0 <= line < group_lines

  format.number_of(@digits(line, format))
}

spec fn Number.is_added(
  self,
  format: Format,
  word: u64,
  fault: u64,
  new_word: u64,
  new_fault: u64,
) -> Bool {
  new_word == word | (@position <<% format.shift) and (new_fault != 0 or fault == 0 and @fault == 0)
}

// What the bytes have to be, for the digits not to be bad.
proof fn whole_is_checked(format: Format, before_point: u64, before_end: u64, size: u8) {
  spec digits = format.digits(before_point, before_end, size)

  require digits.bad & top_bits == 0, format.negation == 0

  spec sign = Int(byte_of(before_point, 8 - size) == '-')
  claim 1 + sign <= size <= 8
    and digits.negative == if sign == 1 { u64.max_value() } else { 0 } by bits
  claim every k in 0..8 {
    if k < 8 - size + sign {
      byte_of(digits.whole, k) == 0
    } else {
      is_digit(byte_of(before_point, k))
        and byte_of(digits.whole, k) == byte_of(before_point, k) - '0'
    }
  } by {
    cases size, sign
  }

  prove (digits.whole | (digits.whole +% above_nine)) & top_bits == 0 by bits
  prove every k in 0..8 { byte_of(digits.whole, k) <= 9 } by bits
  prove every k in 0..8 {
    byte_of(digits.whole, k) == if k < 8 - size + sign { 0 } else { byte_of(before_point, k) ^ '0' }
  } by bits

  prove every byte: u8 { byte ^ '0' > 9 or byte ^ '0' == byte - '0' } by bits
}

proof fn fraction_is_checked(format: Format, before_point: u64, before_end: u64, size: u8) {
  spec digits = format.digits(before_point, before_end, size)

  require digits.bad & top_bits == 0

  claim is_fraction(before_end, format.written, format.used(), digits.fraction)

  fraction = (before_end & format.fraction_mask) ^ format.zeros
  prove (fraction | (fraction +% format.to_overflow)) & top_bits == 0 by bits
  masks_check_fraction(before_end, format.written, format.used())
}

// The word ends with a point and `written` digits, of which `digits` ends with the first `used`.
spec fn is_fraction(word: u64, written: Written, used: Written, digits: u64) -> Bool {
  (written == 0 or byte_of(word, 7 - written) == '.') and every k in 0..8 {
    (k < 8 - written or is_digit(byte_of(word, k)))
      and (k < 8 - written + used or byte_of(word, k) == '0')
      and byte_of(digits, k)
        == if k < 8 - used { 0 } else { byte_of(word, k - written + used) - '0' }
  }
}

proof fn masks_check_fraction(word: u64, written: Written, used: Written) {
  spec fraction =
    (word & last_bytes(0xff, if written == 0 { 0 } else { written + 1 })) ^ zeros_of(written)

  require used <= written, (fraction | (fraction +% overflows_of(written, used))) & top_bits == 0

  claim is_fraction(word, written, used, fraction <<% (8 * (written - used))) by bits
}

proof fn number_is_exact(format: Format, units: u64, parts: u64, negative: u64, bad: u64) {
  spec number = format.number(units, parts, negative, bad)

  require number.fault == 0,
    units < 100_000_000,
    parts < 100_000_000,
    negative == 0 or negative == u64.max_value()

  spec size = units * format.whole_scale + parts * format.fraction_scale
  claim number.position <= format.last
    and format.first + number.position == if negative == 0 { size } else { -size }

  prove format.whole_scale <= 1_000_000_000 and format.fraction_scale <= 1_000_000_000
  prove size < 1 << 58
  prove (u64(size) ^ u64.max_value()) == u64.max_value() - size by bits
}

// Moving the last `used` digits of a word to the front of nine multiplies them by this much.
proof fn fraction_is_scaled(text: [u8], from: Int, to: Int, used: Written, digits: u64) {
  require every k in 0..8 {
    byte_of(digits, k) == digit_in(text, from, to, from + k - 8 + used)
  }

  require every k in used..10 { digit_in(text, from, to, from + k) == 0 }

  claim value_of_bytes(digits) * powers_of_ten[9 - used] == eight_digits(text, from, to, from) * 10
}

proof fn scales_make_billionths(decimals: Decimals, used: Written, units: Int, parts: Int) {
  require used <= decimals

  claim (units * powers_of_ten[decimals] + parts * powers_of_ten[decimals - used])
      * step_of(decimals)
    == units * 1_000_000_000 + parts * powers_of_ten[9 - used]
}

proof fn cell_is_usual(format: Format, text: [u8], from: Int, to: Int, size: u8) {
  spec point = to - format.fraction_bytes

  require bytes_before <= from,
    bytes_before <= to < text.size <= 1 << 48,
    format.negation == 0,
    size > 8 or size == point - from or size == 0
  require text[to] is ' ' | '\t' | ',' | ';' | '\r' | '\n'

  spec digits = format.digits(text.load_le64(point - 8), text.load_le64(to - 8), size)
  spec number = format.number_of(digits)

  require number.fault == 0

  claim decimal.is_usual(text, from) and decimal.usual_end(text, from) == to and from < to
  claim number.position <= format.last
    and decimal.usual_value(text, from)
      == (format.first + number.position) * step_of(format.decimals)

  (before_point, before_end) = (text.load_le64(point - 8), text.load_le64(to - 8))
  whole_is_checked(format, before_point, before_end, size)
  fraction_is_checked(format, before_point, before_end, size)
  decimal.word_has_bytes(text, point - 8)
  prove byte_of(before_point, 8 - size) == text[from]
  whole_is_written(text, digits_start(text, from), point, before_point, digits.whole)
  fraction_is_written(text, point, to, format.written, format.used(), before_end, digits.fraction)
  decimal.written_is_usual(text, from, point, to)
  (units, parts) = (value_of_bytes(digits.whole), value_of_bytes(digits.fraction))
  number_is_exact(format, u64(units), u64(parts), digits.negative, digits.bad)
  scales_make_billionths(format.decimals, format.used(), units, parts)
  magnitude = units * 1_000_000_000 + parts * powers_of_ten[9 - format.used()]
  steps = units * format.whole_scale + parts * format.fraction_scale
  prove format.first + number.position == if text[from] == '-' { -steps } else { steps }
  prove steps * step_of(format.decimals) == magnitude
}

proof fn whole_is_written(text: [u8], start: Int, point: Int, word: u64, digits: u64) {
  require 8 <= point <= text.size,
    1 <= point - start <= 8,
    every k in 0..8 { byte_of(word, k) == text[point - 8 + k] }
  require every k in 0..8 {
    if point - 8 + k < start {
      byte_of(digits, k) == 0
    } else {
      is_digit(byte_of(word, k)) and byte_of(digits, k) == byte_of(word, k) - '0'
    }
  }

  claim are_digits(text, start, point) and value_of_bytes(digits) < 100_000_000
  claim value_of_bytes(digits) == eight_digits(text, start, point, point - 8)
}

proof fn fraction_is_written(
  text: [u8],
  point: Int,
  end: Int,
  written: Written,
  used: Written,
  word: u64,
  digits: u64,
) {
  require 8 <= end <= text.size,
    end - point == (if written == 0 { 0 } else { written + 1 }),
    used <= written
  require is_fraction(word, written, used, digits),
    every k in 0..8 { byte_of(word, k) == text[end - 8 + k] }

  claim written == 0 or text[point] == '.' and are_digits(text, point + 1, end)
  claim value_of_bytes(digits) < 100_000_000
  claim value_of_bytes(digits) * powers_of_ten[9 - used]
    == eight_digits(text, point + 1, end, point + 1) * 10

  fraction_is_scaled(text, point + 1, end, used, digits)
}
