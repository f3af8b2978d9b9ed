// Reads decimal numbers exactly, however many digits they have.
part proofs/decimals

import big { Integer }
import ./numerals { is_digits, value_of }

// The number digits × 10^exponent.
pub data Number { digits: Integer, exponent: Int }

// The same, for claims.
pub spec data Value { digits: Int, exponent: Int }

pub spec fn Number.value(self) -> Value { Value { digits: @digits.value(), exponent: @exponent } }

pub spec fn Value.equals(self, other: Value) -> Bool {
  opaque

  if @exponent >= other.exponent {
    @digits * Int(10).power(@exponent - other.exponent) == other.digits
  } else {
    other.digits * Int(10).power(other.exponent - @exponent) == @digits
  }
}

// The number that a word stands for, or none if it isn't one. Every reader is held to this.
pub spec fn written(word: [u8]) -> Value? {
  opaque

  mark = word.find_where(byte => byte == 'e' or byte == 'E') else word.size
  exponent = if mark < word.size { try parsed_int(word[mark + 1..]) } else { 0 }
  if not (-999 <= exponent <= 999) { return none }
  number = try written_plainly(word[..mark])
  Value { digits: number.digits, exponent: number.exponent + exponent }
}

spec fn written_plainly(mantissa: [u8]) -> Value? {
  opaque

  is_negative = mantissa.starts_with("-")
  (whole, after_point) = mantissa[Int(is_negative or mantissa.starts_with("+"))..].cut('.')
  fraction = after_point else []
  if whole.size + fraction.size == 0 or not is_digits(whole + fraction) { return none }
  digits = value_of(whole + fraction)
  Value { digits: if is_negative { -digits } else { digits }, exponent: -fraction.size }
}

// Whether the word stands for count × 10^unit.
pub spec fn says(word: [u8], count: Int, unit: Int) -> Bool {
  written(word) is some(number) and number.equals(Value { digits: count, exponent: unit })
}

// Reads a number such as 14, -0.061, .5 or 2.5e-07. The exponent may have three digits, which is
// enough for any float. A longer one would let a few bytes stand for gigabytes of digits.
pub fn parse(word: [u8]) -> Number? {
  claim (result is none) == (written(word) is none)
  claim if result is some(number) { says(word, number.digits.value(), number.exponent) }

  mark = word.find_where(byte => byte == 'e' or byte == 'E') else word.size
  exponent = if mark < word.size { try word[mark + 1..].to_int() } else { 0 }
  if not (-999 <= exponent <= 999) { return none }
  number = try parse_plain(word[..mark])
  if number.digits.is_zero() { return number }
  Number { digits: number.digits, exponent: number.exponent + exponent }
}

// Whether a word that `parse` refuses is a decimal number all the same, whose exponent is too far
// from zero. That may be too far for an Int.
pub fn has_far_exponent(refused: [u8]) -> Bool {
  mark = refused.find_where(byte => byte == 'e' or byte == 'E') else return false
  exponent = refused[mark + 1..]
  digits = exponent[Int(exponent.starts_with("-") or exponent.starts_with("+"))..]
  parse_plain(refused[..mark]) is not none
    and not digits.is_empty()
    and digits.all(byte => byte.is_digit())
}

pub const exponent_rule = "exponent has to be from -999 to 999"

fn parse_plain(mantissa: [u8]) -> Number? {
  claim (result is none) == (written_plainly(mantissa) is none)
  claim if result is some(number) {
    written_plainly(mantissa) is some(value) and value.equals(number.value())
  }

  is_negative = mantissa.starts_with("-")
  (whole, after_point) = mantissa[Int(is_negative or mantissa.starts_with("+"))..].cut('.')
  fraction = after_point else []
  var all_digits = copy whole
  all_digits.extend(fraction)
  if all_digits.is_empty() or not all_digits.all(byte => byte.is_digit()) { return none }

  // Trailing zeros go into the exponent, so that they don't lengthen the numbers beside this one.
  size = if all_digits.find_last_where(digit => digit != '0') is some(last) { last + 1 } else { 0 }
  proof numerals.trailing_zeros(all_digits, size)
  if size == 0 { return Number { digits: Integer.from_int(0), exponent: 0 } }
  significant = all_digits[..size].utf8() else panic("these are digits")
  magnitude = big.Nat.parse_decimal(significant, size) else panic("these are digits")
  Number {
    digits: Integer.from_sign_and_magnitude(is_negative, magnitude),
    exponent: whole.size - size,
  }
}

// Returns the exponent of the largest power of ten of which all the numbers are whole multiples.
pub fn common_exponent(numbers: [Number]) -> Int {
  numbers.filter_map(number => if number.digits.is_zero() { none } else { number.exponent }).min()
    else 0
}

// Returns the number as a multiple of 10^exponent, where that's from `common_exponent`.
pub fn Number.in_units(self, exponent: Int) -> Integer {
  claim @value().equals(Value { digits: result.value(), exponent })

  if @digits.is_zero() or @exponent == exponent { return @digits }
  proof powers_agree(@exponent - exponent)
  @digits.mul(Integer.from_int(10).pow(@exponent - exponent))
}
