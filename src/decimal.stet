// Reads decimal numbers as whole billionths of the scan's unit, so that distances are exact. In
// floating point, two points that are written one spacing apart could come out on either side of
// it.
must not panic

part proofs/decimal

const places = 9
const one = 1_000_000_000

// Four billion units. It's the roundest limit at which the difference of two numbers fits an Int.
pub const limit = 4_000_000_000 * one

pub type Billionths = Int where -limit <= it <= limit
pub type Magnitude = Int where 0 <= it <= limit
pub type Problem = not_a_number | too_large

// The quick reader looks this far ahead, at a sign, a point and three words of digits.
const usual_margin = 26

const digit = ascii_set("0123456789")

// Reads the number that starts at `at`, such as 12, -.5 or 1.25e+03, and returns it with the offset
// where it ends. Digits past the ninth place are rounded, with halves going away from zero.
pub inline fn read(text: [u8], at: Size) -> (Billionths, Size) {
  require at <= text.size
  claim if succeeds { at < result.1 <= text.size }
  claim if is_usual(text, at) {
    succeeds and result.0 == usual_value(text, at) and result.1 == usual_end(text, at)
  }

  read_usual(text, at) else read_any(text, at)
}

// A usual number is an optional minus sign, one to eight digits, and any fraction.
pub spec fn is_usual(text: [u8], at: Int) -> Bool {
  opaque
  0 <= at < text.size
    and 1 <= point_of(text, at) - digits_start(text, at) <= 8
    and text.get(usual_end(text, at)) is not some('e' | 'E')
}

pub spec fn digits_start(text: [u8], at: Int) -> Int { at + Int(text.get(at) == '-') }

spec fn digits_end(text: [u8], from: Int) -> Int {
  if 0 <= from <= text.size { text.skip(from, digit) } else { from }
}

// Where the decimal point is, or would be.
spec fn point_of(text: [u8], at: Int) -> Int { digits_end(text, digits_start(text, at)) }

pub spec fn usual_end(text: [u8], at: Int) -> Int {
  opaque
  point = point_of(text, at)
  if text.get(point) == '.' { digits_end(text, point + 1) } else { point }
}

pub spec fn usual_value(text: [u8], at: Int) -> Int {
  opaque
  value_between(text, at, point_of(text, at), usual_end(text, at))
}

// In billionths. The tenth decimal rounds it.
pub spec fn value_between(text: [u8], at: Int, point: Int, end: Int) -> Int {
  magnitude = eight_digits(text, digits_start(text, at), point, point - 8) * 1_000_000_000
    + eight_digits(text, point + 1, end, point + 1) * 10
    + digit_in(text, point + 1, end, point + 9)
    + Int(digit_in(text, point + 1, end, point + 10) >= 5)
  if text.get(at) == '-' { -magnitude } else { magnitude }
}

// The digits outside `from..to` count as zeros.
pub spec fn digit_in(text: [u8], from: Int, to: Int, at: Int) -> Int {
  if from <= at < to and text.get(at) is some(byte) { byte - '0' } else { 0 }
}

pub spec fn eight_digits(text: [u8], from: Int, to: Int, first: Int) -> Int {
  digit_in(text, from, to, first) * 10_000_000
    + digit_in(text, from, to, first + 1) * 1_000_000
    + digit_in(text, from, to, first + 2) * 100_000
    + digit_in(text, from, to, first + 3) * 10_000
    + digit_in(text, from, to, first + 4) * 1000
    + digit_in(text, from, to, first + 5) * 100
    + digit_in(text, from, to, first + 6) * 10
    + digit_in(text, from, to, first + 7)
}

// A quicker reader for what scanners write, which is up to eight digits, any fraction and no
// exponent. It returns none for anything else, and near the end of the text.
inline fn read_usual(text: [u8], at: Size) -> (Billionths, Size)? {
  claim if result is some((_, end)) { at < end <= text.size }
  claim if result is some((value, end)) {
    is_usual(text, at) and value == usual_value(text, at) and end == usual_end(text, at)
  }

  claim if result is some(found) { found == read_any(text, at) }

  if at > text.size - usual_margin { return none }

  is_negative = text[at] == '-'
  start = at + Int(is_negative)
  (whole, whole_size) = load_digits(text, start)
  if whole_size == 0 { return none }

  // The shift pads it with leading zeros.
  proof padded_digits_are_right(text, start, whole, whole_size)
  units = value_of(whole <<% (64 - 8 * whole_size))
  (fraction, end) = read_fraction(text, start + whole_size)
  if text.get(end) is some('0'..='9' | 'e' | 'E') { return none }

  proof written_is_usual(text, at, start + whole_size, end)
  magnitude = units * one + fraction
  (if is_negative { -magnitude } else { magnitude }, end)
}

// Returns the value in billionths of the point and digits at `at`, if there are any, and their end.
inline fn read_fraction(text: [u8], at: Size) -> (Int, Size) {
  proved require at + 17 <= text.size
  spec end = result.1
  claim if text[at] == '.' {
    at < end <= text.size and are_digits(text, at + 1, end)
  } else {
    end == at
  }

  claim result.0
    == eight_digits(text, at + 1, end, at + 1) * 10
      + digit_in(text, at + 1, end, at + 9)
      + Int(digit_in(text, at + 1, end, at + 10) >= 5)
  claim 0 <= result.0 <= one

  if text[at] != '.' { return (0, at) }

  (digits, size) = load_digits(text, at + 1)
  first_eight = value_of(digits) * 10
  if size < 8 { return (first_eight, at + 1 + size) }

  (rest, _) = load_digits(text, at + 9)
  ninth = Int(rest & 0xff)
  tenth = (rest >> 8) & 0xff
  prove ninth == byte_of(rest, 0) and tenth == byte_of(rest, 1)
  (first_eight + ninth + Int(tenth >= 5), text.skip(at + 9, digit))
}

// Returns up to eight digits, one in each byte from the lowest and then zeros, and their count.
inline fn load_digits(text: [u8], at: Size) -> (u64, Int) {
  proved require at + 8 <= text.size
  claim 0 <= result.1 <= 8
    and are_digits(text, at, at + result.1)
    and (result.1 == 8 or not is_digit(text[at + result.1]))
  claim has_digits(result.0, text, at, at + result.1, at)

  digits_of(text.load_le64(at))
}

inline fn digits_of(word: u64) -> (u64, Int) {
  claim 0 <= result.1 <= 8
  claim every k in 0..8 {
    if k < result.1 {
      is_digit(byte_of(word, k)) and byte_of(result.0, k) == byte_of(word, k) - '0'
    } else {
      byte_of(result.0, k) == 0 and (k > result.1 or not is_digit(byte_of(word, k)))
    }
  } by bits

  bytes = word ^ 0x3030_3030_3030_3030
  above_nine = (bytes | (bytes +% 0x7676_7676_7676_7676)) & 0x8080_8080_8080_8080
  before_the_first = ((above_nine >> 7) -% 1) & ~(above_nine >> 7)
  (bytes & before_the_first, Int(above_nine.trailing_zeros()) / 8)
}

// Joins eight digits into four pairs, those into two fours, and those into one number.
inline fn value_of(digits: u64) -> Int {
  claim if every k in 0..8 { byte_of(digits, k) <= 9 } { result == value_of_bytes(digits) }

  pairs = (digits *% 10 +% (digits >> 8)) & 0x00ff_00ff_00ff_00ff
  fours = (pairs *% 100 +% (pairs >> 16)) & 0x0000_ffff_0000_ffff
  Int(fours & 0xffff) * 10_000 + Int((fours >> 32) & 0xffff)
}

fn read_any(text: [u8], at: Size) -> (Billionths, Size) {
  require at <= text.size
  claim if succeeds { at < result.1 <= text.size }
  claim if is_usual(text, at) {
    succeeds and result.0 == usual_value(text, at) and result.1 == usual_end(text, at)
  }

  proof if is_usual(text, at) { usual_is_scaled(text, at) }
  whole_start = skip_sign(text, at)
  whole_end = text.skip(whole_start, digit)
  fraction_start = if text.get(whole_end) == '.' { whole_end + 1 } else { whole_end }
  fraction_end = text.skip(fraction_start, digit)
  if whole_start == whole_end and fraction_start == fraction_end { fail Problem.not_a_number }

  (exponent, end) = read_exponent(text, fraction_end)
  magnitude = scale(text[whole_start..whole_end], text[fraction_start..fraction_end], exponent)
  (if text.get(at) == '-' { -magnitude } else { magnitude }, end)
}

// Reads a text that holds one number and nothing else.
pub fn parse(text: [u8]) -> Billionths {
  (number, end) = read(text, 0)
  if end < text.size { fail Problem.not_a_number }
  number
}

// Says whether a text is written as one number, however large or small that is.
pub fn is_number(text: [u8]) -> Bool {
  whole_start = skip_sign(text, 0)
  whole_end = text.skip(whole_start, digit)
  has_point = text.get(whole_end) == '.'
  end = if has_point { text.skip(whole_end + 1, digit) } else { whole_end }
  if end - whole_start == Int(has_point) { return false }
  if text.get(end) is not some('e' | 'E') { return end == text.size }

  exponent_start = skip_sign(text, end + 1)
  exponent_start < text.size and text.skip(exponent_start, digit) == text.size
}

// Writes a number in its shortest form, such as 5 or 0.25.
pub fn format(number: Magnitude) -> Text {
  "{number / one}.{(number % one).zero_pad(places)}".trim_end_chars("0").trim_suffix(".")
}

inline fn skip_sign(text: [u8], at: Size) -> Size {
  if text.get(at) is some('+' | '-') { at + 1 } else { at }
}

// Returns the exponent at `at` and its end, or 0 and `at` if the number has none.
fn read_exponent(text: [u8], at: Size) -> (i32, Size) {
  require at <= text.size
  claim if succeeds { at <= result.1 <= text.size }
  claim if text.get(at) is not some('e' | 'E') { succeeds and result == (0, at) }

  if text.get(at) is not some('e' | 'E') { return (0, at) }
  end = text.skip(skip_sign(text, at + 1), digit)
  exponent = text[at + 1..end].to_int() else fail Problem.not_a_number
  (i32.of(exponent) else fail Problem.not_a_number, end)
}

// Returns whole.fraction times ten to the exponent, in billionths.
fn scale(whole: [u8], fraction: [u8], exponent: i32) -> Magnitude {
  spec exact = rounded(whole, fraction, whole.size + exponent + places)
  claim if exact <= limit { succeeds and result == exact } else { fails }

  // This many digits come before the place where the number is rounded.
  significant = whole.size + exponent + places
  var magnitude: Magnitude = 0
  for position in 0..significant {
    invariant magnitude == leading(whole, fraction, position)

    proof more_digits_are_more(whole, fraction, position + 1, significant)

    // Without this, 0e2000000000 would take seconds.
    if magnitude == 0 and position >= whole.size + fraction.size { return 0 }
    if magnitude > limit / 10 { fail Problem.too_large }
    shifted = magnitude * 10 + digit_at(whole, fraction, position)
    magnitude = Magnitude.of(shifted) else fail Problem.too_large
  }

  rounds_up = digit_at(whole, fraction, significant) >= 5
  Magnitude.of(magnitude + Int(rounds_up)) else fail Problem.too_large
}

// The number that the first `count` digits make, rounded by the next one.
spec fn rounded(whole: [u8], fraction: [u8], count: Int) -> Int {
  leading(whole, fraction, count) + Int(nth_digit(whole, fraction, count) >= 5)
}

spec fn leading(whole: [u8], fraction: [u8], count: Int) -> Int {
  claim result >= 0

  if count <= 0 {
    0
  } else {
    leading(whole, fraction, count - 1) * 10 + nth_digit(whole, fraction, count - 1)
  }
}

spec fn nth_digit(whole: [u8], fraction: [u8], n: Int) -> Int {
  if 0 <= n < whole.size {
    whole[n] % 16
  } else if 0 <= n - whole.size < fraction.size {
    fraction[n - whole.size] % 16
  } else {
    0
  }
}

// Counts from the first digit that's written. All the digits on either side of those are zeros.
inline fn digit_at(whole: [u8], fraction: [u8], position: Int) -> Int {
  byte = whole.get(position) else fraction.get(position - whole.size) else '0'
  Int(byte & 0xf)
}
