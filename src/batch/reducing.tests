import big { Integer }
import random
import ../geometry { Formula }
import ../shares
import ./reading { Amounts }
import ./splitting { Splits, pack }

fn value_of(limbs: [Limbs], lane: Int) -> Integer {
  var value = Integer.from_int(0)
  for limb in reverse limbs {
    value = value.mul_int(100_000_000).add(Integer.from_int(limb[lane]))
  }

  value
}

// Returns how many lanes weren't declined. The triangles are each around the center of the map.
fn expect_proved_shares<limbs>(edit rng: random.Rng, most_atoms: Int) -> Int {
  var triangles = List<[Formula; 3]>(), corners = [[u64(0); lanes]; 3]
  var amounts: Amounts = [[[0; lanes]; max_limbs]; 3]
  for lane in 0..lanes {
    var triangle = geometry.pure_elements
    for corner in 0..3 {
      var counts = List.filled_by(3, _ => rng.between(0, most_atoms / 8))
      counts[corner] = rng.between(most_atoms / 4 + 1, most_atoms * 3 / 4 + 1)
      triangle[corner] = Formula { a: counts[0], b: counts[1], c: counts[2] }
    }

    rng.shuffle(edit triangle)
    triangles.push(triangle)
    is_round = rng.below(4) == 0
    for f in 0..3 {
      corners[f][lane] = pack(triangle[f])
      for j in 0..limbs {
        limb = if is_round {
          [0, 1, 50_000_000, 99_999_999][rng.below(4)]
        } else {
          rng.below(100_000_000)
        }

        amounts[f][j][lane] = i32(limb)
      }
    }
  }

  var splits = Splits {}
  var floats = Floats {}
  var fractions = [Fractions {}; 3]
  var declined = [u64(0); lanes]
  splits.split<limbs>(corners, amounts, edit declined)
  floats.set_whole<limbs>(splits.whole)
  for corner, part in splits.parts {
    fractions[corner].reduce<limbs>(part, splits.whole, edit floats, edit declined)
  }

  for lane, triangle in triangles {
    if declined[lane] != 0 { continue }
    [a, b, c] = amounts.map(amount => value_of(amount[..limbs], lane)) else panic("three amounts")
    split = shares.split(triangle, shares.Recipe { a, b, c }) else panic("it's inside")
    for corner, part in split.parts {
      expect shares.share_of(part, split.whole) == shares.Share {
        numerator: value_of(fractions[corner].numerator[..=limbs], lane),
        denominator: value_of(fractions[corner].denominator[..=limbs], lane),
      }
    }
  }

  declined.count(lane => lane == 0)
}

test "the shares are the proved code's, on both sides of the limits" (seed: Int, size: u16) {
  var rng = random.new(seed)
  most_atoms = [4, 40, 250, 450, 1 + Int(size) % 9999][rng.below(5)]
  _ = expect_proved_shares<1>(edit rng, most_atoms)
  _ = expect_proved_shares<2>(edit rng, most_atoms)
  _ = expect_proved_shares<3>(edit rng, most_atoms)
}

test "recipes that are inside a triangle of small formulas aren't declined" {
  var rng = random.new(1)
  expect expect_proved_shares<1>(edit rng, 40) > lanes / 3
  expect expect_proved_shares<3>(edit rng, 40) > lanes / 3
}

test "a proposal that's off by one in any limb is declined" {
  var part = Scaled { factor: [-3; lanes] }, quotient: Reduced = [[0; lanes]; max_limbs + 1]
  for j, limb in [-14_000_000_007, 99_999_999, -700_000_000] { part.limbs[j] = [limb; lanes] }

  // The part is 20_99999997_00000423_00000021, and this is its quotient by 3.
  for j, limb in [7, 141, 99_999_999, 6] { quotient[j] = [i32(limb); lanes] }
  quotient[each(0..=max_limbs)][5] -= 1
  var declined = [u64(0); lanes]
  confirm<3>(part, [3; lanes], quotient, edit declined)
  expect declined[5] != 0 and declined.count(lane => lane != 0) == 1
}

// Confirming can't tell that a divisor isn't the greatest, so the floats' own limits have to.
test "a whole that's too large for the floats is declined, and not left unreduced" {
  (factor, is_declined) = each((10_000_000, true), (1_000_000, false))
  var part = Scaled { factor: [2; lanes] }, whole = Scaled { factor: [i32(factor); lanes] }
  (part.limbs[0], whole.limbs[0], whole.limbs[2]) = ([3; lanes], [1; lanes], [150_000_000; lanes])
  var floats = Floats {}, fractions = Fractions {}, declined = [u64(0); lanes]
  floats.set_whole<3>(whole)
  fractions.reduce<3>(part, whole, edit floats, edit declined)
  expect declined.all(lane => (lane != 0) == is_declined)
  if not is_declined { expect fractions.divisor == [2; lanes] }
}
