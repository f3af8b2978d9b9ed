part of decimals

// The number as a multiple of 10^unit, for a unit that's no larger than its own.
spec fn Value.scaled(self, unit: Int) -> Int { @digits * Int(10).power(@exponent - unit) }

proof fn equal_in_any_unit(x: Value, y: Value, unit: Int) {
  require unit <= x.exponent, unit <= y.exponent
  claim x.equals(y) == (x.scaled(unit) == y.scaled(unit))

  if x.exponent >= y.exponent {
    equal_in_a_lower_unit(x, y, unit)
  } else {
    equal_in_a_lower_unit(y, x, unit)
  }
}

proof fn equal_in_a_lower_unit(x: Value, y: Value, unit: Int) {
  require unit <= y.exponent <= x.exponent
  claim (x.scaled(y.exponent) == y.digits) == (x.scaled(unit) == y.scaled(unit))

  power_of_sum(10, x.exponent - y.exponent, y.exponent - unit)
}

proof fn equality_carries_over(x: Value, y: Value, z: Value) {
  require x.equals(y), y.equals(z)
  claim x.equals(z)

  unit = min(x.exponent, min(y.exponent, z.exponent))
  equal_in_any_unit(x, y, unit)
  equal_in_any_unit(y, z, unit)
  equal_in_any_unit(x, z, unit)
}

// A word says the same number in other units.
pub proof fn rescaling(word: [u8], number: Value, count: Int, unit: Int) {
  require says(word, number.digits, number.exponent),
    number.equals(Value { digits: count, exponent: unit })
  claim says(word, count, unit)

  if written(word) is some(value) {
    equality_carries_over(value, number, Value { digits: count, exponent: unit })
  }
}

// Whether the text is digits with a point at this position, or with none if that's its end.
pub spec fn is_unsigned(text: [u8], point: Int) -> Bool {
  0 <= point <= text.size and text.size > Int(point < text.size) and every at, byte in text {
    if at == point { byte == '.' } else { '0' <= byte <= '9' }
  }
}

pub spec fn without_point(text: [u8], point: Int) -> [u8] {
  if 0 <= point < text.size { text[..point] + text[point + 1..] } else { text }
}

// What the faster readers rely on: the value of such a text, and of any exponent after it.
pub proof fn unsigned_word(word: [u8], point: Int, mark: Int, exponent: Int) {
  require 0 <= mark <= word.size, is_unsigned(word[..mark], point), -999 <= exponent <= 999
  require if mark == word.size {
    exponent == 0
  } else {
    (word[mark] == 'e' or word[mark] == 'E') and parsed_int(word[mark + 1..]) == exponent
  }

  claim says(
    word,
    value_of(without_point(word[..mark], point)),
    exponent - max(mark - point - 1, 0),
  )

  mantissa = word[..mark]
  unsigned_mantissa(mantissa, point)
}

proof fn unsigned_mantissa(text: [u8], point: Int) {
  require is_unsigned(text, point)
  claim written_plainly(text) == Value {
    digits: value_of(without_point(text, point)),
    exponent: -max(text.size - point - 1, 0),
  }
}

// Zeros on the end of a count make up for a smaller unit.
pub proof fn adding_zeros(word: [u8], count: Int, unit: Int, zeros: Int) {
  require says(word, count, unit), zeros >= 0
  claim says(word, count * Int(10).power(zeros), unit - zeros)

  rescaling(
    word,
    Value { digits: count, exponent: unit },
    count * Int(10).power(zeros),
    unit - zeros,
  )
}
