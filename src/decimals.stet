// Reads decimal numbers exactly, however many digits they have.
part proofs/decimals

import big { Integer }
import ./integers { power_of_ten }
import ./numerals { is_digits, value_of }

// The number digits × 10^exponent.
pub data Number { digits: Integer, exponent: Int }

// The same, for claims.
pub spec data Value { digits: Int, exponent: Int }

pub spec fn Number.value(self) -> Value { Value { digits: @digits.value(), exponent: @exponent } }

pub spec fn Value.equals(self, other: Value) -> Bool {
  opaque

  if @exponent >= other.exponent {
    @digits * Int(10).power(@exponent - other.exponent) == other.digits
  } else {
    other.digits * Int(10).power(other.exponent - @exponent) == @digits
  }
}

// The number that a word stands for, or none if it isn't one. Every reader is held to this.
pub spec fn written(word: [u8]) -> Value? {
  opaque

  mark = word.find_where(byte => byte == 'e' or byte == 'E') else word.size
  exponent = if mark < word.size { try parsed_int(word[mark + 1..]) } else { 0 }
  if not (-999 <= exponent <= 999) { return none }
  number = try written_plainly(word[..mark])
  Value { digits: number.digits, exponent: number.exponent + exponent }
}

spec fn written_plainly(mantissa: [u8]) -> Value? {
  opaque

  is_negative = mantissa.starts_with("-")
  (whole, after_point) = mantissa[Int(is_negative or mantissa.starts_with("+"))..].cut('.')
  fraction = after_point else []
  if whole.size + fraction.size == 0 or not is_digits(whole + fraction) { return none }
  digits = value_of(whole + fraction)
  Value { digits: if is_negative { -digits } else { digits }, exponent: -fraction.size }
}

// Whether the word stands for count × 10^unit.
pub spec fn says(word: [u8], count: Int, unit: Int) -> Bool {
  written(word) is some(number) and number.equals(Value { digits: count, exponent: unit })
}

// This is enough for any float. A longer exponent would let a few bytes stand for gigabytes of
// digits.
const max_exponent = 999
pub const exponent_rule = "exponent has to be from -{max_exponent} to {max_exponent}"

pub type BadNumber = malformed | far_exponent

// The subject is what the number was meant to be, such as "an amount".
pub fn BadNumber.message(self, subject: Str) -> Text {
  match self {
    :malformed => "{subject} isn't a decimal number"
    :far_exponent => "{subject}'s {exponent_rule}"
  }
}

// Reads a number such as 14, -0.061, .5 or 2.5e-07.
pub fn parse(word: [u8]) -> Number fails BadNumber {
  claim fails == (written(word) is none)
  claim if succeeds { says(word, result.digits.value(), result.exponent) }

  mark = word.find_where(byte => byte == 'e' or byte == 'E') else word.size
  number = parse_plain(word[..mark]) else fail :malformed
  exponent = if mark < word.size { parse_exponent(word[mark + 1..]) } else { 0 }
  if number.digits.is_zero() { return number }
  Number { digits: number.digits, exponent: number.exponent + exponent }
}

fn parse_exponent(text: [u8]) -> Int fails BadNumber {
  if text.to_int() is some(exponent) and -max_exponent <= exponent <= max_exponent {
    return exponent
  }

  // A whole number may be too far from zero even for an Int.
  digits = text[Int(text.starts_with("-") or text.starts_with("+"))..]
  is_whole = not digits.is_empty() and digits.all(byte => byte.is_digit())
  fail if is_whole { :far_exponent } else { :malformed }
}

fn parse_plain(mantissa: [u8]) -> Number? {
  claim (result is none) == (written_plainly(mantissa) is none)
  claim if result is some(number) {
    written_plainly(mantissa) is some(value) and value.equals(number.value())
  }

  is_negative = mantissa.starts_with("-")
  (whole, after_point) = mantissa[Int(is_negative or mantissa.starts_with("+"))..].cut('.')
  fraction = after_point else []
  var all_digits = copy whole
  all_digits.extend(fraction)
  if all_digits.is_empty() or not all_digits.all(byte => byte.is_digit()) { return none }

  // Trailing zeros go into the exponent, so that they don't lengthen the numbers beside this one.
  size = if all_digits.find_last_where(digit => digit != '0') is some(last) { last + 1 } else { 0 }
  proof numerals.trailing_zeros(all_digits, size)
  if size == 0 { return Number { digits: Integer.from_int(0), exponent: 0 } }
  significant = all_digits[..size].utf8() else panic("these are digits")
  magnitude = big.Nat.parse_decimal(significant, size) else panic("these are digits")
  Number {
    digits: Integer.from_sign_and_magnitude(is_negative, magnitude),
    exponent: whole.size - size,
  }
}

// Returns the exponent of the largest power of ten of which all the numbers are whole multiples.
pub fn common_exponent(numbers: [Number]) -> Int {
  numbers.filter_map(number => if number.digits.is_zero() { none } else { number.exponent }).min()
    else 0
}

// Returns the number as a multiple of 10^exponent, where that's from `common_exponent`.
pub fn Number.in_units(self, exponent: Int) -> Integer {
  claim @value().equals(Value { digits: result.value(), exponent })

  if @digits.is_zero() or @exponent == exponent { return @digits }
  @digits.mul(power_of_ten(@exponent - exponent))
}
