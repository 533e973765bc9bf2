test "each way to write a number" {
  expect parse("0") == 0
  expect parse("-0.0") == 0
  expect parse("+12") == 12_000_000_000
  expect parse("12.") == 12_000_000_000
  expect parse("-.5") == -500_000_000
  expect parse("5412345.678") == 5_412_345_678_000_000
  expect parse("000000000000000000000007") == 7_000_000_000
  expect parse("1.25e+03") == 1_250_000_000_000
  expect parse("125E-2") == 1_250_000_000
  expect parse("5.412345678000000305e+06") == 5_412_345_678_000_000
}

test "digits past the ninth place are rounded" {
  expect parse("0.30000000000000004") == 300_000_000
  expect parse("0.29999999999999999") == 300_000_000
  expect parse("0.00000000049") == 0
  expect parse("0.0000000005") == 1
  expect parse("-5e-10") == -1
  expect parse("9e-11") == 0
}

test "the ends of the range" {
  expect parse("4000000000") == limit
  expect parse("-4e9") == -limit
  expect parse("0e2000000000") == 0
  expect parse("1e-2000000000") == 0
  expect parse(
    each("4000000000.000000001", "4000000000.0000000005", "-1e10", "1e2000000000")
  ) fails :too_large
}

test "what isn't a number" {
  expect parse(
    each("", "-", ".", "+.", "e5", "1e", "1e+", "--1", "1.2.3", "0x10", "nan", "inf")
  ) fails :not_a_number
}

test "a number ends where its characters do" { expect read("a 1.5,2", 2) == (1_500_000_000, 5) }

test "the shortest form" {
  expect [0, 1, 250_000_000, 100 * one].map(n => format(n)) == ["0", "0.000000001", "0.25", "100"]
}

test "a number reads back the same, with or without an exponent" (number: Magnitude) {
  expect parse(format(number)) == number
  expect parse("-{number}e-9") == -number
  expect parse("0.{number.zero_pad(19)}e10") == number
}

// These make long runs of digits, carries, and the bytes on either side of the digits.
table Part | text: Str {
  zero     | "0"
  four     | "4"
  five     | "5"
  mixed    | "1234567"
  nines    | "9999"
  point    | "."
  minus    | "-"
  exponent | "e"
  slash    | "/"
  colon    | ":"
  accented | "é"
}

const padding = " ".repeat(usual_margin)

fn expect_readers_agree(number: Str) {
  text = number + padding
  if read_usual(text, 0) is some(found) { expect found == read_any(text, 0) }
}

test "the quick reader agrees with the plain one" (whole: List<Part>, fraction: List<Part>) {
  rest = fraction.map(part => part.text).join("")
  expect_readers_agree(whole.map(part => part.text).join("") + "." + rest)
  expect_readers_agree("-7." + rest)
}

test "the quick reader takes each usual length" {
  digits = each("98765432149876", "99999999999999", "10000000050000")
  number = each("", "-") + digits[..each(1..9)] + ".{digits}"[..each(0..15)]
  expect read_usual(number + padding, 0) == read_any(number, 0)
}

test "a word is written as a number even if it's out of range, but not if it only starts as one" {
  expect is_number(each("2", "-1", "+.5", "5.", "5e9", "1E-99999999999999999999"))
  expect not is_number(each("", "-", ".", "e5", "1e", "1e+", "1,5", " 1", "2.pts", "nan"))
  expect not is_number("20270109120000.pts")
}

test "a short word is written as a number just if it can be read as one" {
  letters = [".", "-", "+", "e", "0", "1", "x"]
  for n in 0..letters.size.pow(4) {
    word = List.filled_by(4, at => letters[n / letters.size.pow(at) % letters.size]).join("")
    is_read = {
      _ = parse(word)
      true
    } catch problem {
      problem is :too_large
    }

    expect is_number(word) == is_read
  }
}
