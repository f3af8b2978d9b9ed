// Exact sums of multiples of decimal numbers, and their quotients, which gaps and margins are.
//
// energies.stet only finds a sum's sign, in 128 bits where it can. Here the value is needed, so a
// number's head is a big integer, with as many places as most of the list needs. A number that's
// far longer than the rest leaves a tail, which is only added up when the heads can't decide.
import big { Integer }
import ./decimals { Number }
import ./energies

const printed_places = 6

// How many decimal places the heads have. Only speed depends on it.
pub type Places = Size where it >= printed_places

// Heads can always have this many places, which is enough for any float that's printed in full.
const float_places = 350

// One long number doesn't make the others long: the heads grow with the average length.
pub fn places_for(numbers: [Number]) -> Places {
  places = numbers.map(number => max(-number.exponent, 0))
  most = places.max() else return printed_places
  printed_places + min(most, float_places + 2 * places.sum() / places.size)
}

data Fraction { numerator: Integer, denominator: Integer }

// A multiple of what was cut from one number, which is less than 1 in a head.
data Tail { fraction: Frozen<Fraction>, weight: i128 }

pub type Sum { head: Integer, tails: List<Tail>, pub readonly places: Places }

pub fn Sum.new(number: Number, places: Places) -> Sum {
  if number.exponent >= -places {
    return Sum { head: number.in_units(-places), tails: [], places }
  }

  denominator = energies.power_of_ten(-places - number.exponent)
  division = number.digits.div_rem_floor(denominator) else panic("it isn't zero")
  fraction = Frozen.of(Fraction { numerator: division.remainder, denominator })
  Sum { head: division.quotient, tails: [Tail { fraction, weight: 1 }], places }
}

pub fn Sum.times(self, weight: Int) -> Sum {
  tails = if weight == 0 {
    []
  } else {
    @tails.map(tail => Tail { ..tail, weight: tail.weight * weight })
  }

  Sum { head: @head.mul_int(weight), tails, places: @places }
}

pub fn Sum.plus(self, other: Sum) -> Sum {
  require @places == other.places

  var tails = copy @tails
  for tail in other.tails { add_tail(edit tails, tail) }
  Sum { head: @head.add(other.head), tails, places: @places }
}

// Two gaps that tie usually have the same tails, which cancel here without being multiplied out.
fn add_tail(edit tails: List<Tail>, tail: Tail) {
  same = tails.find_where(each => each.fraction == tail.fraction) else {
    tails.push(tail)
    return
  }

  weight = tails.remove(same).weight + tail.weight
  if weight != 0 { tails.push(Tail { ..tail, weight }) }
}

// The tails can't move the head by more than this.
fn Sum.doubt(self) -> Integer { Integer.from_i128(@tails.sum(tail => tail.weight.abs())) }

// These are bounds on the sum, as multiples of 10^-places.
pub fn Sum.low(self) -> Integer { @head.sub(@doubt()) }
fn Sum.high(self) -> Integer { @head.add(@doubt()) }

// Returns the head with the tails added.
fn Sum.exact(self) -> Fraction {
  var total = Fraction { numerator: @head, denominator: Integer.from_int(1) }
  for tail in @tails {
    numerator = tail.fraction.numerator.mul(Integer.from_i128(tail.weight))
    total = total.plus(numerator, tail.fraction.denominator)
  }

  total
}

// Long energies often have the same number of places, and multiplying two long numbers is slow.
fn Fraction.plus(self, numerator: Integer, denominator: Integer) -> Fraction {
  if denominator == @denominator {
    return Fraction { numerator: @numerator.add(numerator), denominator }
  }

  Fraction {
    numerator: @numerator.mul(denominator).add(numerator.mul(@denominator)),
    denominator: @denominator.mul(denominator),
  }
}

pub fn Sum.sign(self) -> Int {
  if @tails.is_empty() or @low().sign() > 0 or @high().sign() < 0 { return @head.sign() }
  @exact().numerator.sign()
}

// Returns the sum divided by divisor × 10^-places, and rounded up.
fn Sum.ceil_div(self, divisor: Integer) -> Integer {
  most = ceil_div(@high(), divisor)
  if @tails.is_empty() or ceil_div(@low(), divisor) == most { return most }
  exact = @exact()
  ceil_div(exact.numerator, exact.denominator.mul(divisor))
}

pub fn ceil_div(number: Integer, divisor: Integer) -> Integer {
  number.div_rounded(divisor, :ceiling) else panic("a divisor isn't zero")
}

pub data Quotient { sum: Sum, divisor: Int } where divisor > 0

// Returns an upper bound, as a multiple of 10^-places.
pub fn Quotient.high(self) -> Integer { ceil_div(@sum.high(), Integer.from_int(@divisor)) }

// Returns -1, 0 or 1, as this is below the other, the same or above it.
pub fn Quotient.compare(self, other: Quotient) -> Int {
  @sum.times(other.divisor).plus(other.sum.times(-@divisor)).sign()
}

// Returns it with six places, rounded up. It can't be negative.
pub fn Quotient.text(self) -> Text {
  millionth = energies.power_of_ten(@sum.places - printed_places)
  millionths = @sum.ceil_div(millionth.mul_int(@divisor))
  division = millionths.div_rem_floor(Integer.from_int(1_000_000)) else panic("it isn't zero")
  rest = division.remainder.to_int() else panic("it's under a million")
  "{division.quotient.decimal()}.{rest.zero_pad(printed_places)}"
}
