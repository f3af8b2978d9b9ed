// Reads and writes the usual forms of numbers without allocating.
import ./numerals
import ./quick_shares { Amount, Recipe, amount_limit, max_digits }

const powers_of_ten: List<Int> = List.filled_by(max_digits + 1, n => Int(10).pow(n))

// Reads three plain decimals, such as `2 14.5 .25`. Returns none for any other line, whether or not
// it's a recipe, and leaves that to the general parser.
pub fn parse_recipe(line: [u8]) -> Recipe? {
  var at: Size = 0
  a = try next_decimal(line, edit at)
  b = try next_decimal(line, edit at)
  c = try next_decimal(line, edit at)
  if at < line.size or (a.digits | b.digits | c.digits) == 0 { return none }

  places = max(a.places, max(b.places, c.places))
  Recipe {
    a: try a.with_places(places),
    b: try b.with_places(places),
    c: try c.with_places(places),
  }
}

// The number digits / 10^places.
data PlainDecimal { digits: u64, places: Size }

fn PlainDecimal.with_places(self, places: Size) -> Amount? {
  Amount.of(i128(@digits) * powers_of_ten[places - @places])
}

// Reads a number and the blanks after it.
inline fn next_decimal(line: [u8], edit at: Size) -> PlainDecimal? {
  var digits = u64(0), places: Size = 0
  whole_size = add_digits(line, edit at, edit digits)
  if at < line.size and line[at] == '.' {
    at += 1
    places = add_digits(line, edit at, edit digits)
  }

  // A u64 holds any 19 digits. With more, `digits` may have wrapped.
  if not (1 <= whole_size + places <= 19) or places > max_digits { return none }

  end = at
  while at < line.size and (line[at] == ' ' or line[at] == '\t') { at += 1 }
  if at == end and at < line.size { return none }
  PlainDecimal { digits, places }
}

// Returns how many digits there were.
inline fn add_digits(line: [u8], edit at: Size, edit digits: u64) -> Size {
  start = at
  while at < line.size and line[at].is_digit() {
    digits = digits *% 10 +% u64(line[at] - '0')
    at += 1
  }

  at - start
}

pub fn write_number(number: i128, edit out: List<u8>) {
  require number >= 0
  claim out == old out + signed_decimal(number)

  if Int.of(number) is some(small) { return out.extend_number(small, 10) }

  // The last 18 digits are written after a 1, which keeps their leading zeros.
  (high, low) = (number / amount_limit, Int(number % amount_limit))
  write_number(high, edit out)
  one_at = out.size
  out.extend_number(amount_limit + low, 10)
  proof numerals.low_digits_follow(high, low, 18)
  prove Int(10).power(18) == amount_limit by { unfold Int(10).power(18) 19 }
  _ = out.remove(one_at)
}

test "a number is written as the library writes it" (high: u64, low: u64, small: u8) {
  number = each(
    i128(high >> 1) * 0x1_0000_0000_0000_0000 + low,
    i128(high) * powers_of_ten[18] + small,
    low,
  )
  var out = List<u8>()
  write_number(number, edit out)
  expect out == number.text().bytes
}
