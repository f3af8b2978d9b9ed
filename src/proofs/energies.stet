part of energies

proof fn more_zeros(digits: Int, some_zeros: Int, more: Int) {
  require some_zeros >= 0, more >= 0
  claim digits * Int(10).power(some_zeros) * Int(10).power(more)
    == digits * Int(10).power(some_zeros + more)
}

proof fn zeros_keep_a_bound(digits: Int, zeros: Int, places: Int) {
  require 0 <= zeros <= places, digits.abs() < Int(10).power(places - zeros)
  claim (digits * Int(10).power(zeros)).abs() < Int(10).power(places)
}

// A number has no more digits than it has bits.
proof fn few_bits_stay_below(number: Scaled, bits: Int, places: Int) {
  require 0 <= bits <= places - number.zeros, number.digits.value().abs() < big.power(2, bits)
  claim number.value().abs() < Int(10).power(places)

  prove big.power(2, bits) == Int(2).power(bits)

  power_grows_with_base(2, 10, bits)
  zeros_keep_a_bound(number.digits.value(), number.zeros, places)
}

proof fn division_cuts(number: Scaled, quotient: Int, remainder: Int, places: Int) {
  require number.zeros <= places, remainder.abs() < Int(10).power(places - number.zeros)
  require quotient * Int(10).power(places - number.zeros) + remainder == number.digits.value()
  claim quotient * Int(10).power(places) + remainder * Int(10).power(number.zeros) == number.value()
  claim (remainder * Int(10).power(number.zeros)).abs() < Int(10).power(places)

  more_zeros(quotient, places - number.zeros, number.zeros)
  zeros_keep_a_bound(remainder, number.zeros, places)
}

proof fn weighing_a_tail(tail: Int, weight: Int, limit: Int) {
  require tail.abs() < limit
  claim (tail * weight).abs() <= weight.abs() * limit
}
