fn number(word: Str) -> Number { decimals.parse(word) }

// Only six places are kept, so that most numbers have a tail.
const coarse = 6
const fine = 1006

fn quotient(word: Str, divisor: Int, places: Places) -> Quotient {
  Quotient { sum: Sum(number(word), places), divisor }
}

test "a quotient is rounded up, so only zero shows as zero" {
  places = each(coarse, fine)
  expect quotient("0", 7, places).text() == "0.000000"
  expect quotient("1e-999", 7, places).text() == "0.000001"
  expect quotient("0.03", 17, places).text() == "0.001765"
  expect quotient("0.435", 3, places).text() == "0.145000"
  expect quotient("0.435{"0".repeat(900)}1", 3, places).text() == "0.145001"
  expect quotient("0.9999991", 1, places).text() == "1.000000"
  expect quotient("1e30", 1, places).text() == "1{"0".repeat(30)}.000000"
}

test "tails can cancel, or decide" {
  third = Sum(number("0.{"3".repeat(40)}"), coarse)
  rest = Sum(number("0.{"6".repeat(39)}7"), coarse)
  minus_one = Sum(number("-1"), coarse)
  expect third.times(3).plus(minus_one).sign() == -1
  expect third.plus(rest).plus(minus_one).sign() == 0
  expect third.plus(rest).times(2).plus(third.times(-2)) == rest.times(2)
  expect Quotient { sum: third.plus(rest), divisor: 1 }.text() == "1.000000"
  expect Quotient { sum: rest.times(3), divisor: 2 }.text() == "1.000001"
}

test "floats have no tails, and one long number doesn't make the others long" {
  expect places_for([number("-0.38"), number("4.9406564584124654e-324")]) == 346
  expect places_for([number("1e999")]) == 6

  var numbers = List.filled(5000, number("0"))
  numbers[0] = number("0.{"7".repeat(5000)}")
  expect places_for(numbers) == 358
}

type Small = Int where -4 <= it <= 4
type Exponent = Int where -9 <= it <= -4
type Divisor = Int where 1 <= it <= 4
data Part { digits: Small, exponent: Exponent, weight: Small }

// Returns the sum, and the same in billionths.
fn added_up(parts: [Part]) -> (Sum, Int) {
  var sum = Sum(number("0"), coarse), billionths = 0
  for Part { digits, exponent, weight } in parts {
    sum = sum.plus(Sum(number("{digits}e{exponent}"), coarse).times(weight))
    billionths += digits * Int(10).pow(9 + exponent) * weight
  }

  (sum, billionths)
}

test "quotients are ordered and rounded as plain integers are" (
  first: List<Part>,
  second: List<Part>,
  p: Divisor,
  q: Divisor,
) {
  ((x, plain_x), (y, plain_y)) = (added_up(first.first_items(4)), added_up(second.first_items(4)))
  expect Quotient { sum: x, divisor: p }.compare(Quotient { sum: y, divisor: q })
    == (plain_x * q - plain_y * p).sign()
  expect Quotient { sum: x.times(plain_x.sign()), divisor: p }.text()
    == "0.{plain_x.abs().ceil_div(1000 * p).zero_pad(6)}"
}
