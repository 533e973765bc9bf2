// Reads decimal numbers as whole billionths of the scan's unit, so that distances are exact. In
// floating point, two points that are written one spacing apart could come out on either side of
// it.
must not panic

const places = 9
const one = 1_000_000_000

// Four billion units. It's the roundest limit at which the difference of two numbers fits an Int.
pub const limit = 4_000_000_000 * one

pub type Billionths = Int where -limit <= it <= limit
pub type Magnitude = Int where 0 <= it <= limit
pub type Problem = not_a_number | too_large

const digit = ascii_set("0123456789")

// Reads the number that starts at `at`, such as 12, -.5 or 1.25e+03, and returns it with the offset
// where it ends. Digits past the ninth place are rounded, with halves going away from zero.
pub fn read(text: [u8], at: Size) -> (Billionths, Size) {
  require at <= text.size
  claim if succeeds { at < result.1 <= text.size }

  whole_start = skip_sign(text, at)
  whole_end = text.skip(whole_start, digit)
  fraction_start = if text.get(whole_end) == '.' { whole_end + 1 } else { whole_end }
  fraction_end = text.skip(fraction_start, digit)
  if whole_start == whole_end and fraction_start == fraction_end { fail Problem.not_a_number }

  (exponent, end) = read_exponent(text, fraction_end)
  magnitude = scale(text[whole_start..whole_end], text[fraction_start..fraction_end], exponent)
  (if text.get(at) == '-' { -magnitude } else { magnitude }, end)
}

// Reads a text that holds one number and nothing else.
pub fn parse(text: [u8]) -> Billionths {
  (number, end) = read(text, 0)
  if end < text.size { fail Problem.not_a_number }
  number
}

// Writes a number in its shortest form, such as 5 or 0.25.
pub fn format(number: Magnitude) -> Text {
  "{number / one}.{(number % one).zero_pad(places)}".trim_end_chars("0").trim_suffix(".")
}

inline fn skip_sign(text: [u8], at: Size) -> Size {
  if text.get(at) is some('+' | '-') { at + 1 } else { at }
}

// Returns the exponent at `at` and its end, or 0 and `at` if the number has none.
fn read_exponent(text: [u8], at: Size) -> (i32, Size) {
  require at <= text.size
  claim if succeeds { at <= result.1 <= text.size }

  if text.get(at) is not some('e' | 'E') { return (0, at) }
  end = text.skip(skip_sign(text, at + 1), digit)
  exponent = text[at + 1..end].to_int() else fail Problem.not_a_number
  (i32.of(exponent) else fail Problem.not_a_number, end)
}

// Returns whole.fraction times ten to the exponent, in billionths.
fn scale(whole: [u8], fraction: [u8], exponent: i32) -> Magnitude {
  // This many digits come before the place where the number is rounded.
  significant = whole.size + exponent + places
  var magnitude: Magnitude = 0
  for position in 0..significant {
    // Without this, 0e2000000000 would take seconds.
    if magnitude == 0 and position >= whole.size + fraction.size { return 0 }
    if magnitude > limit / 10 { fail Problem.too_large }
    shifted = magnitude * 10 + digit_at(whole, fraction, position)
    magnitude = Magnitude.of(shifted) else fail Problem.too_large
  }

  rounds_up = digit_at(whole, fraction, significant) >= 5
  Magnitude.of(magnitude + Int(rounds_up)) else fail Problem.too_large
}

// Counts from the first digit that's written. All the digits on either side of those are zeros.
inline fn digit_at(whole: [u8], fraction: [u8], position: Int) -> Int {
  byte = whole.get(position) else fraction.get(position - whole.size) else '0'
  Int(byte & 0xf)
}
