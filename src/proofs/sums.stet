part of sums

// Here `unit` is how many grains are in 1 of a head.

spec fn Fraction.is_worth(self, value: Int, unit: Int) -> Bool {
  @denominator.value() > 0 and @numerator.value() * unit == value * @denominator.value()
}

spec fn Fraction.worth(self, unit: Int) -> Int {
  opaque

  if @denominator.value() > 0 { @numerator.value() * unit / @denominator.value() } else { 0 }
}

// Whether the fraction is a whole number of grains, and less than 1.
spec fn Fraction.is_cut(self, unit: Int) -> Bool {
  opaque

  @is_worth(@worth(unit), unit) and 0 <= @worth(unit) < unit
}

spec fn Tail.value(self, unit: Int) -> Int { @weight * @fraction.worth(unit) }
spec fn value_of(tails: [Tail], unit: Int) -> Int { tails.sum(tail => tail.value(unit)) }

spec fn are_tails(tails: [Tail], unit: Int) -> Bool {
  every tail in tails { tail.fraction.is_cut(unit) }
}

proof fn more_grains(exponent: Int, more: Int) {
  require exponent >= Int.min_value(), more >= 0
  claim grains(exponent + more) == grains(exponent) * Int(10).power(more)
}

proof fn same_grains(number: decimals.Value, count: Int, unit: Int) {
  require Int.min_value() <= unit <= number.exponent
  require number.equals(decimals.Value { digits: count, exponent: unit })
  claim count * grains(unit) == number.digits * grains(number.exponent)

  more_grains(unit, number.exponent - unit)
}

proof fn cutting(fraction: Fraction, step: Int, unit: Int) {
  require 0 <= fraction.numerator.value() < fraction.denominator.value()
  require step > 0, unit == step * fraction.denominator.value()
  claim fraction.worth(unit) == fraction.numerator.value() * step
  claim fraction.is_cut(unit)
}

proof fn weighing_tails(tails: [Tail], weighed: [Tail], weight: Int, unit: Int) {
  require if weight == 0 {
    weighed.size == 0
  } else {
    weighed.size == tails.size and every at, tail in tails {
      weighed[at].fraction == tail.fraction and weighed[at].weight == tail.weight * weight
    }
  }

  claim value_of(weighed, unit) == value_of(tails, unit) * weight

  if weight != 0 and tails.size > 0 {
    weighing_tails(tails[..tails.size - 1], weighed[..tails.size - 1], weight, unit)
  }
}

proof fn bounding_tails(tails: [Tail], unit: Int) {
  require are_tails(tails, unit)
  claim value_of(tails, unit).abs() <= tails.sum(tail => max(tail.weight, -tail.weight)) * unit

  if tails.last() is some(last) { bounding_tails(tails[..tails.size - 1], unit) }
}

proof fn adding_a_tail(total: Fraction, value: Int, tail: Tail, unit: Int) {
  require total.is_worth(value, unit), tail.fraction.is_cut(unit)

  spec top = tail.fraction.numerator.value() * tail.weight
  spec bottom = tail.fraction.denominator.value()
  claim bottom > 0 and top * unit == tail.value(unit) * bottom
  claim (total.numerator.value() * bottom + top * total.denominator.value()) * unit
    == (value + tail.value(unit)) * total.denominator.value() * bottom
}

proof fn rounding_exactly(ratio: Ratio, exact: Fraction, count: Int, unit: Int) {
  spec divisor = exact.denominator.value() * ratio.bottom

  require unit > 0, exact.is_worth(ratio.top, unit)
  require (count - 1) * divisor < exact.numerator.value() <= count * divisor

  claim ratio.rounds_up_to(count, unit)
}

proof fn showing(ratio: Ratio, shown: Millionths, text: [u8]) {
  require ratio.bottom > 0, ratio.rounds_up_to(shown.count, grains(-6))
  require if shown.count >= 0 { text == shown.text() }
  claim if ratio.top >= 0 { ratio.is_shown_as(text) }
}

pub proof fn scaling_keeps_a_sign(number: Int, factor: Int) {
  require factor > 0
  claim (number * factor).sign() == number.sign()
}
