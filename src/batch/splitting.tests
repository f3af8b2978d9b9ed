import big { Integer }
import random
import ../geometry
import ../shares

fn value_of(limbs: [Column], lane: Int) -> Integer {
  var value = Integer.from_int(0)
  for limb in reverse limbs {
    digits = limb[lane].to_int(0, 99_999_999) else panic("a limb has eight digits")
    value = value.mul_int(100_000_000).add(Integer.from_int(digits))
  }

  value
}

// Returns how many lanes weren't declined. The triangles are each around the center of the map.
fn expect_proved_shares<limbs>(edit rng: random.Rng, most_atoms: Int) -> Int {
  var triangles = List<[Formula; 3]>(), corners = [[u64(0); lanes]; 3]
  var amounts = [[[0.0; lanes]; max_limbs]; 3]
  for lane in 0..lanes {
    var triangle = geometry.pure_elements
    for corner in 0..3 {
      var counts = List.filled_by(3, _ => rng.between(0, most_atoms / 8))
      counts[corner] = rng.between(most_atoms / 4 + 1, most_atoms * 3 / 4 + 1)
      triangle[corner] = Formula { a: counts[0], b: counts[1], c: counts[2] }
    }

    rng.shuffle(edit triangle)
    triangles.push(triangle)
    is_round = rng.below(4) == 0
    for f in 0..3 {
      corners[f][lane] = pack(triangle[f])
      for j in 0..limbs {
        limb = if is_round {
          [0, 1, 50_000_000, 99_999_999][rng.below(4)]
        } else {
          rng.below(100_000_000)
        }

        amounts[f][j][lane] = F64(limb)
      }
    }
  }

  var batch = Shares {}, declined = [u64(0); lanes]
  var numerators = [[[0.0; lanes]; max_limbs + 1]; 3]
  var denominators = [[[0.0; lanes]; max_limbs + 1]; 3]
  batch.split<limbs>(corners, amounts, edit declined)
  for corner in 0..3 {
    batch.reduce<limbs>(corner, edit numerators[corner], edit denominators[corner], edit declined)
  }

  for lane, triangle in triangles {
    if declined[lane] != 0 { continue }
    [a, b, c] = amounts.map(amount => value_of(amount[..limbs], lane)) else panic("three amounts")
    split = shares.split(triangle, shares.Recipe { a, b, c }) else panic("it's inside")
    for corner, part in split.parts {
      expect shares.share_of(part, split.whole) == shares.Share {
        numerator: value_of(numerators[corner][..=limbs], lane),
        denominator: value_of(denominators[corner][..=limbs], lane),
      }
    }
  }

  declined.count(lane => lane == 0)
}

test "the shares are the proved code's, on both sides of the limits" (seed: Int, size: u16) {
  var rng = random.new(seed)
  most_atoms = [4, 40, 250, 450, 1 + Int(size) % 9999][rng.below(5)]
  _ = expect_proved_shares<1>(edit rng, most_atoms)
  _ = expect_proved_shares<2>(edit rng, most_atoms)
  _ = expect_proved_shares<3>(edit rng, most_atoms)
}

test "recipes that are inside a triangle of small formulas aren't declined" {
  var rng = random.new(1)
  expect expect_proved_shares<1>(edit rng, 40) > lanes / 3
  expect expect_proved_shares<3>(edit rng, 40) > lanes / 3
}
