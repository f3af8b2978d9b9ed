// Greatest common divisors, which take most of an answer's time if they're found by dividing.

// Returns the greatest common divisor of each part and the whole, by Stein's binary method. Each
// step waits for the one before it, so running several side by side costs little more than one.
pub inline fn with_whole<n>(parts: [u64; n], whole: u64) -> [u64; n] {
  require whole > 0

  var first = parts, second = [odd_part(whole); n]
  for edit number in first { number = odd_part(number) }

  // A pair that has finished stays as its divisor and zero.
  loop {
    var unfinished = u64(0)
    for k in 0..n {
      smaller = min(first[k], second[k])
      first[k] = odd_part(max(first[k], second[k]) - smaller)
      second[k] = smaller
      unfinished |= smaller
    }

    if unfinished == 0 { break }
  }

  for k in 0..n { first[k] <<= (parts[k] | whole).trailing_zeros() }
  first
}

// Zero has 64 trailing zeros. The mask makes that a shift by 0, which leaves it as zero.
fn odd_part(number: u64) -> u64 { number >> (number.trailing_zeros() & 63) }

// Takes Euclid's steps only until the numbers fit in 64 bits, as a 128-bit division is slow.
pub fn wide(part: i128, whole: i128) -> i128 {
  require 0 <= part <= whole, whole > 0

  var larger = whole, smaller = part
  while larger > u64.max_value() {
    if smaller == 0 { return larger }
    (larger, smaller) = (smaller, larger % smaller)
  }

  with_whole([u64(smaller)], u64(larger))[0]
}

test "the divisors are the library's" (parts: [u64; 3], whole: u64, factor: u16) {
  if whole == 0 or factor == 0 { return }
  expect with_whole(parts, whole) == parts.map(part => part.gcd(whole))

  // Generated numbers seldom have much in common.
  multiples = [(parts[0] >> 16) * factor, (parts[1] >> 40) * factor, 0]
  multiple = ((whole >> 17) + 1) * factor
  expect with_whole(multiples, multiple) == multiples.map(part => part.gcd(multiple))
}

test "a common factor carries over to a wide divisor" (part: u32, rest: u32, factor: u64) {
  whole = u64(part) + rest + 1
  scale = (i128(factor) + 1) * each(1, 1_000_003)
  expect wide(part * scale, whole * scale) == u64(part).gcd(whole) * scale
}
