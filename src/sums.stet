// Exact sums of multiples of decimal numbers, and their quotients, which gaps and margins are.
//
// energies.stet only finds a sum's sign, in 128 bits where it can. Here the value is needed, so a
// number's head is a big integer, with as many places as most of the list needs. A number that's
// far longer than the rest leaves a tail, which is only added up when the heads can't decide.
part proofs/sums

import big { Integer }
import ./decimals { Number }
import ./integers { ceil_div, power_of_ten }

const printed_places = 6

// How many decimal places the heads have. Only speed depends on it.
pub type Places = Size where it >= printed_places

// Heads can always have this many places, which is enough for any float that's printed in full.
const float_places = 350

// One long number doesn't make the others long: the heads grow with the average length.
pub fn places_for(numbers: [Number]) -> Places {
  places = numbers.map(number => max(-number.exponent, 0))
  most = places.max() else return printed_places
  printed_places + min(most, float_places + 2 * places.sum() / places.size)
}

// Claims count in grains, which are so fine that every Number is a whole multiple of one. This is
// how many are in 10^exponent.
pub spec fn grains(exponent: Int) -> Int {
  opaque

  claim result > 0

  Int(10).power(max(exponent - Int.min_value(), 0))
}

pub spec fn in_grains(number: Number) -> Int { number.digits.value() * grains(number.exponent) }

data Fraction { numerator: Integer, denominator: Integer }

// A multiple of what was cut from one number, which is less than 1 in a head.
data Tail { fraction: Frozen<Fraction>, weight: i128 }

pub type Sum { head: Integer, tails: List<Tail>, pub readonly places: Places }
  claim are_tails(@tails, grains(-@places))

pub spec fn Sum.value(self) -> Int {
  opaque

  @head.value() * grains(-@places) + value_of(@tails, grains(-@places))
}

pub fn Sum.new(number: Number, places: Places) -> Sum {
  claim result.value() == in_grains(number) and result.places == places

  if number.exponent >= -places {
    head = number.in_units(-places)
    proof same_grains(number.value(), head.value(), -places)
    return Sum { head, tails: [], places }
  }

  denominator = power_of_ten(-places - number.exponent)
  division = number.digits.div_rem_floor(denominator) else panic("it isn't zero")
  fraction = Frozen.of(Fraction { numerator: division.remainder, denominator })
  proof more_grains(number.exponent, -places - number.exponent)
  proof cutting(fraction, grains(number.exponent), grains(-places))
  Sum { head: division.quotient, tails: [Tail { fraction, weight: 1 }], places }
}

pub fn Sum.times(self, weight: Int) -> Sum {
  claim result.value() == @value() * weight and result.places == @places

  tails = if weight == 0 {
    []
  } else {
    @tails.map(tail => Tail { ..tail, weight: tail.weight * weight })
  }

  proof weighing_tails(@tails, tails, weight, grains(-@places))
  Sum { head: @head.mul_int(weight), tails, places: @places }
}

pub fn Sum.plus(self, other: Sum) -> Sum {
  require @places == other.places
  claim result.value() == @value() + other.value() and result.places == @places

  var tails = copy @tails
  spec unit = grains(-@places)
  for done, tail in other.tails {
    invariant value_of(tails, unit) == value_of(@tails, unit) + value_of(other.tails[..done], unit)

    add_tail(edit tails, tail, proof_only(@places))
  }

  Sum { head: @head.add(other.head), tails, places: @places }
}

// Two gaps that tie usually have the same tails, which cancel here without being multiplied out.
fn add_tail(edit tails: List<Tail>, tail: Tail, places: ProofOnly<Places>) {
  spec unit = grains(-places)
  proved require are_tails(tails, unit), tail.fraction.is_cut(unit)
  claim are_tails(tails, unit)
  claim value_of(tails, unit) == value_of(old tails, unit) + tail.value(unit)

  same = tails.find_where(each => each.fraction == tail.fraction) else {
    tails.push(tail)
    return
  }

  weight = tails.remove(same).weight + tail.weight
  if weight != 0 { tails.push(Tail { ..tail, weight }) }
}

// The tails can't move the head by more than this.
fn Sum.doubt(self) -> Integer {
  claim value_of(@tails, grains(-@places)).abs() <= result.value() * grains(-@places)
  claim result.value() >= 0

  proof bounding_tails(@tails, grains(-@places))

  Integer.from_i128(@tails.sum(tail => tail.weight.abs()))
}

// These are bounds on the sum, as multiples of 10^-places.
pub fn Sum.low(self) -> Integer {
  claim result.value() * grains(-@places) <= @value()

  @head.sub(@doubt())
}

fn Sum.high(self) -> Integer {
  claim result.value() * grains(-@places) >= @value()

  @head.add(@doubt())
}

// Returns the head with the tails added.
fn Sum.exact(self) -> Fraction {
  claim result.is_worth(@value(), grains(-@places))

  var total = Fraction { numerator: @head, denominator: Integer.from_int(1) }
  spec unit = grains(-@places)
  for done, tail in @tails {
    invariant total.is_worth(@head.value() * unit + value_of(@tails[..done], unit), unit)

    proof adding_a_tail(total, @head.value() * unit + value_of(@tails[..done], unit), tail, unit)
    numerator = tail.fraction.numerator.mul(Integer.from_i128(tail.weight))
    total = total.plus(numerator, tail.fraction.denominator)
  }

  total
}

// Long energies often have the same number of places, and multiplying two long numbers is slow.
fn Fraction.plus(self, numerator: Integer, denominator: Integer) -> Fraction {
  if denominator == @denominator {
    return Fraction { numerator: @numerator.add(numerator), denominator }
  }

  Fraction {
    numerator: @numerator.mul(denominator).add(numerator.mul(@denominator)),
    denominator: @denominator.mul(denominator),
  }
}

pub fn Sum.sign(self) -> Int {
  claim result == @value().sign()

  if @tails.is_empty() { return @head.sign() }
  (low, high) = (@low(), @high())
  proof scaling_keeps_a_sign(low.value(), grains(-@places))
  proof scaling_keeps_a_sign(high.value(), grains(-@places))
  if low.sign() == high.sign() { return low.sign() }

  exact = @exact()
  proof scaling_keeps_a_sign(exact.numerator.value(), grains(-@places))
  proof scaling_keeps_a_sign(@value(), exact.denominator.value())
  exact.numerator.sign()
}

// Returns the sum divided by divisor × 10^-places, and rounded up.
fn Sum.ceil_div(self, divisor: Integer) -> Integer {
  proved require divisor.value() > 0
  claim Ratio { top: @value(), bottom: divisor.value() }.rounds_up_to(
    result.value(),
    grains(-@places),
  )

  spec ratio = Ratio { top: @value(), bottom: divisor.value() }
  (low, high) = (@low(), @high())
  most = ceil_div(high, divisor)
  if ceil_div(low, divisor) == most { return most }

  exact = @exact()
  rounded = ceil_div(exact.numerator, exact.denominator.mul(divisor))
  proof rounding_exactly(ratio, exact, rounded.value(), grains(-@places))
  rounded
}

pub data Quotient { sum: Sum, divisor: Int } where divisor > 0

// A number of grains, which needn't be whole.
pub spec data Ratio { top: Int, bottom: Int }

pub spec fn Quotient.value(self) -> Ratio { Ratio { top: @sum.value(), bottom: @divisor } }

pub spec fn Ratio.is_at_most(self, other: Ratio) -> Bool {
  opaque

  @top * other.bottom <= other.top * @bottom
}

// Whether this is the least whole number of steps that reaches the ratio.
pub spec fn Ratio.rounds_up_to(self, count: Int, step: Int) -> Bool {
  (count - 1) * step * @bottom < @top <= count * step * @bottom
}

// Whether the text is the ratio with six places, rounded up.
pub spec fn Ratio.is_shown_as(self, text: [u8]) -> Bool {
  any shown: Millionths {
    @rounds_up_to(shown.count, grains(-6)) and text == shown.text()
  }
}

pub spec data Millionths { count: Int }

pub spec fn Millionths.text(self) -> [u8] {
  signed_decimal(@count / 1_000_000) + "." + zero_padded(@count % 1_000_000, 6)
}

// Returns an upper bound, as a multiple of 10^-places.
pub fn Quotient.high(self) -> Integer {
  claim @sum.value() <= result.value() * grains(-@sum.places) * @divisor

  ceil_div(@sum.high(), Integer.from_int(@divisor))
}

// Returns -1, 0 or 1, as this is below the other, the same or above it.
pub fn Quotient.compare(self, other: Quotient) -> Int {
  claim (result <= 0) == @value().is_at_most(other.value())
  claim (result >= 0) == other.value().is_at_most(@value())

  @sum.times(other.divisor).plus(other.sum.times(-@divisor)).sign()
}

// Returns it with six places, rounded up. It can't be negative.
pub fn Quotient.text(self) -> Text {
  claim if @sum.value() >= 0 { @value().is_shown_as(result) }

  // Only a true zero shows as zero.
  claim if @sum.value() >= 0 { (result == "0.000000") == (@sum.value() == 0) }

  millionth = power_of_ten(@sum.places - printed_places)
  millionths = @sum.ceil_div(millionth.mul_int(@divisor))
  proof more_grains(-@sum.places, @sum.places - printed_places)
  division = millionths.div_rem_floor(Integer.from_int(1_000_000)) else panic("it isn't zero")
  rest = division.remainder.to_int() else panic("it's under a million")
  text = "{division.quotient.decimal()}.{rest.zero_pad(printed_places)}"
  spec shown = Millionths { count: millionths.value() }
  prove @value().rounds_up_to(shown.count, grains(-6))
  prove division.quotient.value() == shown.count.floor_div(1_000_000)
    and rest == shown.count.floor_mod(1_000_000)
  prove if shown.count >= 0 { text == shown.text() }
  proof showing(@value(), shown, text)
  text
}
