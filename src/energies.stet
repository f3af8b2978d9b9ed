// Keeps a list's energies exactly, however many digits they have.
//
// Each is a whole multiple of the finest decimal place that any of them uses, and is cut in two at
// the same place. The head fits in 128 bits, and settles nearly every question. The tail is the
// rest, which most lists don't have. Its zeros aren't written out, so one long energy doesn't make
// the others long.
part proofs/energies

import big { Integer }
import ./decimals { Number, Value }
import ./integers { power_of_ten }

// With the limit on atoms, this keeps the hull's determinants of heads within 128 bits.
const head_digits = 21
const head_limit: i128 = 1_000_000_000_000_000_000_000
pub type Head = i128 where -head_limit < it < head_limit

// The whole number digits × 10^zeros.
data Scaled { digits: Integer, zeros: Size }

spec fn Scaled.value(self) -> Int { @digits.value() * Int(10).power(@zeros) }

pub type Energy { pub readonly head: Head, pub readonly tail_places: Size, tail: Box<Scaled>? }
  claim @tail_value().abs() < Int(10).power(@tail_places)

pub spec fn Energy.value(self) -> Int {
  opaque

  @head * Int(10).power(@tail_places) + @tail_value()
}

spec fn Energy.tail_value(self) -> Int {
  if @tail is some(tail) { tail.digits.value() * Int(10).power(tail.zeros) } else { 0 }
}

// Returns an energy for a list in which none has a tail.
pub fn Energy.short(head: Head) -> Energy { Energy { head, tail_places: 0, tail: none } }

// A list's energies are multiples of 10^unit, and their tails have this many places.
pub data Scale { unit: Int, tail_places: Size }

pub fn scale_of(numbers: [Number]) -> Scale {
  unit = decimals.common_exponent(numbers)
  var tail_places = 0
  for number in numbers {
    if number.digits.is_zero() { continue }
    size = number.digits.magnitude.decimal().size + number.exponent - unit
    tail_places = max(tail_places, size - head_digits)
  }

  Scale { unit, tail_places }
}

// The scale has to be that of a list which has this number.
pub fn Energy.new(number: Number, scale: Scale) -> Energy {
  claim number.value().equals(Value { digits: result.value(), exponent: scale.unit })

  tail_places = scale.tail_places
  if number.digits.is_zero() { return Energy { head: 0, tail_places, tail: none } }
  (head, tail) =
    Scaled { digits: number.digits, zeros: number.exponent - scale.unit }.cut(tail_places)
  Energy {
    head: head.to_i128() else panic("the scale leaves a head few digits"),
    tail_places,
    tail: if tail.digits.is_zero() { none } else { Box.of(tail) },
  }
}

// Returns the number without its last places, and what those places hold.
fn Scaled.cut(self, places: Size) -> (Integer, Scaled) {
  claim result.0.value() * Int(10).power(places) + result.1.value() == @value()
  claim result.1.value().abs() < Int(10).power(places)

  zero = Integer.from_int(0)
  if @zeros >= places {
    return (@without_zeros(places), Scaled { digits: zero, zeros: 0 })
  }

  // A number that's far below the cut would need a divisor that's far longer than it is.
  if @digits.magnitude.bit_length() <= places - @zeros {
    proof few_bits_stay_below(self, @digits.magnitude.bit_length(), places)
    return (zero, self)
  }

  division = @digits.div_rem_truncated(power_of_ten(places - @zeros)) else panic("it isn't zero")
  proof division_cuts(self, division.quotient.value(), division.remainder.value(), places)
  (division.quotient, Scaled { digits: division.remainder, zeros: @zeros })
}

// Returns the number divided by 10^count.
fn Scaled.without_zeros(self, count: Size) -> Integer {
  require count <= @zeros
  claim result.value() * Int(10).power(count) == @value()

  proof more_zeros(@digits.value(), @zeros - count, count)
  if count == @zeros { @digits } else { @digits.mul(power_of_ten(@zeros - count)) }
}

fn Scaled.plus(take self, take other: Scaled) -> Scaled {
  claim result.value() == (old self).value() + (old other).value()

  if @digits.is_zero() { return other }
  zeros = min(@zeros, other.zeros)
  Scaled { digits: @without_zeros(zeros).add(other.without_zeros(zeros)), zeros }
}

// This is enough for a formula's atoms times the area of three others.
const max_weight = 30_000_000_000_000_000
pub type Weight = Int where -max_weight <= it <= max_weight

pub data Term { energy: read Energy, weight: Weight }

pub spec fn Term.value(self) -> Int { @energy.value() * @weight }
spec fn Term.tail_value(self) -> Int { @energy.tail_value() * @weight }

// Returns the exact sign of the sum. The energies have to be from one list.
pub inline fn sign_of_sum(terms: [Term]) -> Int {
  claim result == terms.sum(term => term.value()).sign()

  // A tail is worth less than 1 in a head, so the tails can't move the sum by more than `doubt`.
  places = terms[0].energy.tail_places
  var heads: i128 = 0, doubt = 0
  for done, term in terms {
    spec tails = terms[..done].sum(each => each.tail_value())

    invariant terms[..done].sum(each => each.value()) == heads * Int(10).power(places) + tails
    invariant doubt >= 0 and tails.abs() <= doubt * Int(10).power(places)

    if term.energy.tail_places != places { panic("the energies are from one list") }
    proof weighing_a_tail(term.energy.tail_value(), term.weight, Int(10).power(places))
    heads += term.energy.head * term.weight
    if term.energy.tail is not none { doubt += term.weight.abs() }
  }

  if doubt == 0 or heads.abs() > doubt { return Int(heads.sign()) }
  add_tails(Scaled { digits: Integer.from_i128(heads), zeros: places }, terms).digits.sign()
}

fn add_tails(heads: Scaled, terms: [Term]) -> Scaled {
  claim result.value() == heads.value() + terms.sum(term => term.tail_value())

  var sum = copy heads
  for done, term in terms {
    invariant sum.value() == heads.value() + terms[..done].sum(each => each.tail_value())

    if term.weight != 0 and term.energy.tail is some(tail) {
      sum = sum.plus(Scaled { digits: tail.digits.mul_int(term.weight), zeros: tail.zeros })
    }
  }

  sum
}

// Returns -1, 0 or 1, as this energy is below the other, the same or above it.
pub fn Energy.compare(self, other: Energy) -> Int {
  claim result == (@value() - other.value()).sign()

  sign_of_sum([Term { energy: self, weight: 1 }, Term { energy: other, weight: -1 }])
}
