import random
import ./columns { Wide }

fn plain_divisor(x: i128, y: i128) -> i128 {
  if y == 0 { x } else { plain_divisor(y, x % y) }
}

fn wide_of(number: i128) -> Wide {
  var wide = Wide { high: 0.0, low: 0.0 }
  for unit in [i128(10_000_000_000_000_000) * 100_000_000, 10_000_000_000_000_000, 100_000_000, 1] {
    wide = wide.with_limb(F64(Int(number / unit % 100_000_000)))
  }

  wide
}

fn expect_plain_divisors(pairs: [(i128, i128)]) {
  var parts = WideColumn {}, wholes = WideColumn {}, divisors = [0.0; lanes]
  for lane in 0..lanes {
    (part, whole) = pairs[lane % pairs.size]
    (parts.high[lane], parts.low[lane]) = (wide_of(part).high, wide_of(part).low)
    (wholes.high[lane], wholes.low[lane]) = (wide_of(whole).high, wide_of(whole).low)
  }

  find_divisors(parts, wholes, edit divisors)
  for lane, (part, whole) in pairs {
    expected = plain_divisor(part, whole)
    if expected < 1 << 50 {
      expect divisors[lane] == F64(Int(expected))
    } else {
      expect divisors[lane] >= narrow_limit
    }
  }
}

// Returns a number from 1 to 2^bits.
fn random_number(edit rng: random.Rng, bits: Int) -> i128 {
  1 + (((i128(rng.below(1 << 51)) << 51) + rng.below(1 << 51)) >> (102 - bits))
}

test "the divisors are the plain ones, for numbers of every size" (seed: Int, size: u8) {
  var rng = random.new(seed)
  bits = Int(size) % 103
  expect_plain_divisors(List.filled_by(lanes, _ => {
    shared_bits = rng.between(0, bits)
    factor = random_number(edit rng, shared_bits)
    part_bits = if rng.below(2) == 0 {
      bits - shared_bits
    } else {
      rng.between(0, bits - shared_bits)
    }

    (
      factor * random_number(edit rng, part_bits),
      factor * random_number(edit rng, bits - shared_bits),
    )
  }))
}

test "the divisors are the plain ones at the limits" {
  most = i128(10_000_000_000_000_000) * 1_000_000_000_000_000 - 1
  edge = each(most, (1 << 50) - 2, 1 << 50, 1 << 53)
  expect_plain_divisors([
    (1, edge),
    (2, edge),
    (3, edge),
    (edge, edge),
    (edge - 1, edge),
    (edge / 2, edge),
  ])
}
