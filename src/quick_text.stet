// Reads and writes the usual forms of numbers without allocating.
import ./decimals { says }
import ./lines { Span, is_gap, is_word }
import ./numerals { is_digits, value_of }
import ./quick_shares { Amount, Recipe, amount_limit, max_digits }
import ./true_answers { Reading }

const powers_of_ten: [Int; max_digits + 1] = [
  1,
  10,
  100,
  1000,
  10_000,
  100_000,
  1_000_000,
  10_000_000,
  100_000_000,
  1_000_000_000,
  10_000_000_000,
  100_000_000_000,
  1_000_000_000_000,
  10_000_000_000_000,
  100_000_000_000_000,
  1_000_000_000_000_000,
  10_000_000_000_000_000,
  100_000_000_000_000_000,
  1_000_000_000_000_000_000,
]

// Reads three plain decimals, such as `2 14.5 .25`, and returns them as multiples of a power of
// ten, with its exponent. Returns none for any other line, whether or not it's a recipe, and leaves
// that to the general parser.
pub fn parse_recipe(line: [u8]) -> (Recipe, Int)? {
  claim if result is some((recipe, unit)) { Reading { recipe: recipe.point(), unit }.is_of(line) }

  var at: Size = 0
  a = try next_decimal(line, edit at)
  spec second = at
  b = try next_decimal(line, edit at)
  spec third = at
  c = try next_decimal(line, edit at)
  if at < line.size or (a.digits | b.digits | c.digits) == 0 { return none }

  proof lines.three_words(
    line,
    Span { from: 0, to: a.end },
    Span { from: second, to: b.end },
    Span { from: third, to: c.end },
  )
  places = max(a.places, max(b.places, c.places))
  proof decimals.adding_zeros(line[..a.end], a.digits, -a.places, places - a.places)
  proof decimals.adding_zeros(line[second..b.end], b.digits, -b.places, places - b.places)
  proof decimals.adding_zeros(line[third..c.end], c.digits, -c.places, places - c.places)
  recipe = Recipe {
    a: try a.with_places(places),
    b: try b.with_places(places),
    c: try c.with_places(places),
  }

  (recipe, -places)
}

// The number digits / 10^places, and where it ends in its line.
data PlainDecimal { digits: u64, places: Size, end: Size }

fn PlainDecimal.with_places(self, places: Size) -> Amount? {
  claim if result is some(amount) { amount == @digits * Int(10).power(places - @places) }

  Amount.of(i128(@digits) * power_of_ten(places - @places))
}

inline fn power_of_ten(exponent: Int) -> Int {
  require 0 <= exponent <= max_digits
  claim result == Int(10).power(exponent)

  powers_of_ten[exponent]
}

// Reads a number and the blanks after it.
inline fn next_decimal(line: [u8], edit at: Size) -> PlainDecimal? {
  claim if result is some(PlainDecimal { digits, places, end }) {
    is_word(line, old at, end)
      and is_gap(line, end, at)
      and (end < at or at == line.size)
      and says(line[old at..end], digits, -places)
  }

  spec start = at
  var digits = u64(0), places: Size = 0
  whole_size = add_digits(line, edit at, edit digits, proof_only([]))
  if at < line.size and line[at] == '.' {
    at += 1
    places = add_digits(line, edit at, edit digits, proof_only(line[start..at - 1]))
  }

  // A u64 holds any 19 digits. With more, `digits` may have wrapped.
  if not (1 <= whole_size + places <= 19) or places > max_digits { return none }

  end = at
  prove says(line[start..end], digits, -places) by {
    decimals.unsigned_word(line[start..end], whole_size, end - start, 0)
  }

  while at < line.size and line[at].is_space() { at += 1 }

  if at == end and at < line.size { return none }
  PlainDecimal { digits, places, end }
}

// Returns how many digits there were. `front` is those that `digits` has so far.
inline fn add_digits(
  line: [u8],
  edit at: Size,
  edit digits: u64,
  front: ProofOnly<List<u8>>,
) -> Size {
  proved require is_digits(front), if front.size <= 19 { digits == value_of(front) }
  claim at == old at + result and (result == 0 or at <= line.size)
  claim every k in old at..at { line[k].is_digit() }
  claim if front.size + result <= 19 {
    digits == value_of(front + if result > 0 { line[old at..at] } else { [] })
  }

  start = at
  spec var all = front
  while at < line.size and line[at].is_digit() {
    proof one_more_digit_fits(all, line[at])
    spec all = all + [line[at]]
    digits = digits *% 10 +% u64(line[at] - '0')
    at += 1
  }

  at - start
}

proof fn one_more_digit_fits(front: [u8], digit: u8) {
  require is_digits(front), digit.is_digit()
  claim value_of(front + [digit]) == 10 * value_of(front) + (digit - '0')
  claim if front.size <= max_digits { value_of(front) < amount_limit }
}

pub fn write_number(number: i128, edit out: List<u8>) {
  require number >= 0
  claim out == old out + signed_decimal(number)

  if Int.of(number) is some(small) { return out.extend_number(small, 10) }

  // The last 18 digits are written after a 1, which keeps their leading zeros.
  (high, low) = (number / amount_limit, Int(number % amount_limit))
  write_number(high, edit out)
  one_at = out.size
  out.extend_number(amount_limit + low, 10)
  proof numerals.low_digits_follow(high, low, 18)
  _ = out.remove(one_at)
}

test "a number is written as the library writes it" (high: u64, low: u64, small: u8) {
  number = each(
    i128(high >> 1) * 0x1_0000_0000_0000_0000 + low,
    i128(high) * powers_of_ten[18] + small,
    low,
  )
  var out = List<u8>()
  write_number(number, edit out)
  expect out == number.text().bytes
}
