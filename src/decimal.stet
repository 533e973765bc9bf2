// Reads decimal numbers as whole billionths of the scan's unit, so that distances are exact. In
// floating point, two points that are written one spacing apart could come out on either side of
// it.
must not panic

const places = 9
const one = 1_000_000_000

// Four billion units. It's the roundest limit at which the difference of two numbers fits an Int.
pub const limit = 4_000_000_000 * one

pub type Billionths = Int where -limit <= it <= limit
pub type Magnitude = Int where 0 <= it <= limit
pub type Problem = not_a_number | too_large

// The quick reader looks this far ahead, at a sign, a point and three words of digits.
const usual_margin = 26

const digit = ascii_set("0123456789")

// Reads the number that starts at `at`, such as 12, -.5 or 1.25e+03, and returns it with the offset
// where it ends. Digits past the ninth place are rounded, with halves going away from zero.
pub inline fn read(text: [u8], at: Size) -> (Billionths, Size) {
  require at <= text.size
  claim if succeeds { at < result.1 <= text.size }

  read_usual(text, at) else read_any(text, at)
}

// A quicker reader for what scanners write, which is up to eight digits, any fraction and no
// exponent. It returns none for anything else, and near the end of the text.
inline fn read_usual(text: [u8], at: Size) -> (Billionths, Size)? {
  claim if result is some((_, end)) { at < end <= text.size }
  tested claim if result is some(found) { found == read_any(text, at) }

  if at > text.size - usual_margin { return none }

  is_negative = text[at] == '-'
  start = at + Int(is_negative)
  (whole, whole_size) = load_digits(text, start)
  if whole_size == 0 { return none }

  // The shift pads it with leading zeros.
  units = value_of(whole <<% (64 - 8 * whole_size))
  (fraction, end) = read_fraction(text, start + whole_size)
  if text.get(end) is some('0'..='9' | 'e' | 'E') { return none }

  magnitude = units * one + fraction
  (if is_negative { -magnitude } else { magnitude }, end)
}

// Returns the value in billionths of the point and digits at `at`, if there are any, and their end.
inline fn read_fraction(text: [u8], at: Size) -> (Int, Size) {
  if text[at] != '.' { return (0, at) }

  (digits, size) = load_digits(text, at + 1)
  first_eight = value_of(digits) * 10
  if size < 8 { return (first_eight, at + 1 + size) }

  (rest, _) = load_digits(text, at + 9)
  ninth = Int(rest & 0xff)
  tenth = (rest >> 8) & 0xff
  (first_eight + ninth + Int(tenth >= 5), text.skip(at + 9, digit))
}

// Returns up to eight digits, one in each byte from the lowest and then zeros, and their count.
inline fn load_digits(text: [u8], at: Size) -> (u64, Int) {
  bytes = text.load_le64(at) ^ 0x3030_3030_3030_3030
  above_nine = (bytes | (bytes +% 0x7676_7676_7676_7676)) & 0x8080_8080_8080_8080
  before_the_first = ((above_nine >> 7) -% 1) & ~(above_nine >> 7)
  (bytes & before_the_first, Int(above_nine.trailing_zeros()) / 8)
}

// Joins eight digits into four pairs, those into two fours, and those into one number.
inline fn value_of(digits: u64) -> Int {
  pairs = (digits *% 10 +% (digits >> 8)) & 0x00ff_00ff_00ff_00ff
  fours = (pairs *% 100 +% (pairs >> 16)) & 0x0000_ffff_0000_ffff
  Int(fours & 0xffff) * 10_000 + Int((fours >> 32) & 0xffff)
}

fn read_any(text: [u8], at: Size) -> (Billionths, Size) {
  require at <= text.size
  claim if succeeds { at < result.1 <= text.size }

  whole_start = skip_sign(text, at)
  whole_end = text.skip(whole_start, digit)
  fraction_start = if text.get(whole_end) == '.' { whole_end + 1 } else { whole_end }
  fraction_end = text.skip(fraction_start, digit)
  if whole_start == whole_end and fraction_start == fraction_end { fail Problem.not_a_number }

  (exponent, end) = read_exponent(text, fraction_end)
  magnitude = scale(text[whole_start..whole_end], text[fraction_start..fraction_end], exponent)
  (if text.get(at) == '-' { -magnitude } else { magnitude }, end)
}

// Reads a text that holds one number and nothing else.
pub fn parse(text: [u8]) -> Billionths {
  (number, end) = read(text, 0)
  if end < text.size { fail Problem.not_a_number }
  number
}

// Writes a number in its shortest form, such as 5 or 0.25.
pub fn format(number: Magnitude) -> Text {
  "{number / one}.{(number % one).zero_pad(places)}".trim_end_chars("0").trim_suffix(".")
}

inline fn skip_sign(text: [u8], at: Size) -> Size {
  if text.get(at) is some('+' | '-') { at + 1 } else { at }
}

// Returns the exponent at `at` and its end, or 0 and `at` if the number has none.
fn read_exponent(text: [u8], at: Size) -> (i32, Size) {
  require at <= text.size
  claim if succeeds { at <= result.1 <= text.size }

  if text.get(at) is not some('e' | 'E') { return (0, at) }
  end = text.skip(skip_sign(text, at + 1), digit)
  exponent = text[at + 1..end].to_int() else fail Problem.not_a_number
  (i32.of(exponent) else fail Problem.not_a_number, end)
}

// Returns whole.fraction times ten to the exponent, in billionths.
fn scale(whole: [u8], fraction: [u8], exponent: i32) -> Magnitude {
  // This many digits come before the place where the number is rounded.
  significant = whole.size + exponent + places
  var magnitude: Magnitude = 0
  for position in 0..significant {
    // Without this, 0e2000000000 would take seconds.
    if magnitude == 0 and position >= whole.size + fraction.size { return 0 }
    if magnitude > limit / 10 { fail Problem.too_large }
    shifted = magnitude * 10 + digit_at(whole, fraction, position)
    magnitude = Magnitude.of(shifted) else fail Problem.too_large
  }

  rounds_up = digit_at(whole, fraction, significant) >= 5
  Magnitude.of(magnitude + Int(rounds_up)) else fail Problem.too_large
}

// Counts from the first digit that's written. All the digits on either side of those are zeros.
inline fn digit_at(whole: [u8], fraction: [u8], position: Int) -> Int {
  byte = whole.get(position) else fraction.get(position - whole.size) else '0'
  Int(byte & 0xf)
}
