// Why reading digits a word at a time gives what reading them one by one does.
part of decimal

pub spec fn is_digit(byte: Int) -> Bool { '0' <= byte <= '9' }

pub spec fn are_digits(text: [u8], from: Int, to: Int) -> Bool {
  0 <= from and to <= text.size and every at in from..to { is_digit(text[at]) }
}

pub spec fn byte_of(word: u64, k: Int) -> u8 {
  if 0 <= k < 8 { u8.wrap(word >> (8 * k)) } else { 0 }
}

pub spec fn value_of_bytes(word: u64) -> Int {
  byte_of(word, 0) * 10_000_000
    + byte_of(word, 1) * 1_000_000
    + byte_of(word, 2) * 100_000
    + byte_of(word, 3) * 10_000
    + byte_of(word, 4) * 1000
    + byte_of(word, 5) * 100
    + byte_of(word, 6) * 10
    + byte_of(word, 7)
}

// The word's bytes are the eight digits from `first` on.
pub spec fn has_digits(word: u64, text: [u8], from: Int, to: Int, first: Int) -> Bool {
  (every k in 0..8 {
    byte_of(word, k) == digit_in(text, from, to, first + k) and byte_of(word, k) <= 9
  }) and value_of_bytes(word) == eight_digits(text, from, to, first)
}

pub proof fn word_has_bytes(text: [u8], at: Size) {
  require at + 8 <= text.size

  claim every k in 0..8 { byte_of(text.load_le64(at), k) == text[at + k] }
}

proof fn padded_digits_are_right(text: [u8], start: Int, word: u64, size: Int) {
  require 1 <= size <= 8, has_digits(word, text, start, start + size, start)

  spec padded = word <<% (64 - 8 * size)
  claim has_digits(padded, text, start, start + size, start + size - 8)

  prove every k in 0..8 { byte_of(padded, k) == byte_of(word, k + size - 8) } by bits
}

// A number that's written like this is a usual one.
pub proof fn written_is_usual(text: [u8], at: Int, point: Int, end: Int) {
  spec start = digits_start(text, at)

  require 0 <= at, 1 <= point - start <= 8, are_digits(text, start, point), point <= end
  require if text.get(point) == '.' {
    point < end and are_digits(text, point + 1, end)
  } else {
    end == point
  }

  require text.get(end) is not some('0'..='9' | 'e' | 'E')

  claim is_usual(text, at)
    and usual_end(text, at) == end
    and usual_value(text, at) == value_between(text, at, point, end)

  prove usual_end(text, at) == end
}

pub proof fn usual_is_written(text: [u8], at: Int) {
  require is_usual(text, at)

  claim 0 <= at < usual_end(text, at) <= text.size and (text[at] == '-' or is_digit(text[at]))
  claim every k in at..usual_end(text, at) { text[k] is '0'..='9' | '-' | '.' }
}

proof fn more_digits_are_more(whole: [u8], fraction: [u8], count: Int, more: Int) {
  require count <= more
  decreases more - count

  claim leading(whole, fraction, count) <= leading(whole, fraction, more)
  claim if leading(whole, fraction, count) == 0 and count >= whole.size + fraction.size {
    leading(whole, fraction, more) == 0
  }

  if count < more { more_digits_are_more(whole, fraction, count, more - 1) }
}

proof fn usual_is_scaled(text: [u8], at: Int) {
  require is_usual(text, at)

  spec start = digits_start(text, at)
  spec point = point_of(text, at)
  spec end = usual_end(text, at)
  spec fraction_start = if text.get(point) == '.' { point + 1 } else { point }
  claim 0 <= start < point <= fraction_start <= end <= text.size
    and text[at] != '+'
    and end == text.skip(fraction_start, digit)
  claim text.get(end) is not some('e' | 'E')
  spec magnitude = rounded(text[start..point], text[fraction_start..end], point - start + places)
  claim magnitude <= limit
    and usual_value(text, at) == if text[at] == '-' { -magnitude } else { magnitude }

  (whole, fraction) = (text[start..point], text[fraction_start..end])
  prove every k in 1..9 {
    nth_digit(whole, fraction, whole.size - k) == digit_in(text, start, point, point - k)
  }

  prove every k in 0..10 {
    nth_digit(whole, fraction, whole.size + k) == digit_in(text, point + 1, end, point + 1 + k)
  }

  eight_more_digits(whole, fraction, whole.size - 8)
  eight_more_digits(whole, fraction, whole.size)
}

proof fn eight_more_digits(whole: [u8], fraction: [u8], n: Int) {
  claim leading(whole, fraction, n + 8)
    == leading(whole, fraction, n) * 100_000_000
      + nth_digit(whole, fraction, n) * 10_000_000
      + nth_digit(whole, fraction, n + 1) * 1_000_000
      + nth_digit(whole, fraction, n + 2) * 100_000
      + nth_digit(whole, fraction, n + 3) * 10_000
      + nth_digit(whole, fraction, n + 4) * 1000
      + nth_digit(whole, fraction, n + 5) * 100
      + nth_digit(whole, fraction, n + 6) * 10
      + nth_digit(whole, fraction, n + 7)
}
