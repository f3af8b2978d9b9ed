// Reads decimal numbers exactly, however many digits they have.
import big { Integer }

// The number digits × 10^exponent.
pub data Number { digits: Integer, exponent: Int }

// Reads a number such as 14, -0.061, .5 or 2.5e-07. The exponent may have three digits, which is
// enough for any float. A longer one would let a few bytes stand for gigabytes of digits.
pub fn parse(word: [u8]) -> Number? {
  (mantissa, exponent_text) = word.cut_in(exponent_marks)
  exponent = if exponent_text is some(text) { try text.to_int() } else { 0 }
  if not (-999 <= exponent <= 999) { return none }

  (signed_whole, after_point) = mantissa.cut('.')
  is_negative = signed_whole.starts_with("-")
  whole = if is_negative or signed_whole.starts_with("+") {
    signed_whole[1..]
  } else {
    signed_whole
  }

  fraction = after_point else []
  all_digits = concat([whole, fraction])
  if all_digits.is_empty() or not all_digits.all(byte => byte.is_digit()) { return none }

  // Trailing zeros go into the exponent, so that they don't lengthen the numbers beside this one.
  last = all_digits.find_last_where(digit => digit != '0')
    else return Number { digits: Integer.from_int(0), exponent: 0 }
  significant = all_digits[..=last].utf8_lossy()
  magnitude = big.Nat.parse_decimal(significant, significant.size) else panic("these are digits")
  Number {
    digits: Integer.from_sign_and_magnitude(is_negative, magnitude),
    exponent: exponent + whole.size - significant.size,
  }
}

const exponent_marks = ascii_set("eE")

// Returns the exponent of the largest power of ten of which all the numbers are whole multiples.
pub fn common_exponent(numbers: [Number]) -> Int {
  numbers.filter_map(number => if number.digits.is_zero() { none } else { number.exponent }).min()
    else 0
}

// Returns the number as a multiple of 10^exponent, where that's from `common_exponent`.
pub fn Number.in_units(self, exponent: Int) -> Integer {
  if @digits.is_zero() or @exponent == exponent { return @digits }
  @digits.mul(Integer.from_int(10).pow(@exponent - exponent))
}
