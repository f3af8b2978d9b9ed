// Puts a batch's shares in their lowest terms. Floats propose a divisor and the quotients by it,
// and integers multiply those back. So a float that was rounded can't lead to a wrong share.
import ../shares { Fraction }
import ./columns {
  Column, Lane, Limb, Limbs, Wide, Words, each_lane, float_of, join_limbs, lanes, limb_base,
  limb_of, wide_limit,
}
import ./euclid { WideColumn }
import ./reading { max_limbs }
import ./splitting { Scaled, max_scaled_limb }

// A numerator or a denominator for each lane. It has one more limb than an amount does.
pub type Reduced = [Limbs; max_limbs + 1]

pub spec fn number_in(reduced: Reduced, width: Int, lane: Lane) -> Int {
  join_limbs(width, reduced[0][lane], reduced[1][lane], reduced[2][lane], reduced[3][lane])
}

// Proposals that have been confirmed, for the lanes that weren't declined.
pub data Fractions {
  numerator: Reduced = [[0; lanes]; max_limbs + 1],
  denominator: Reduced = [[0; lanes]; max_limbs + 1],
  divisor: Limbs = [0; lanes],
}

pub spec fn Fractions.share_in(self, limbs: Int, lane: Lane) -> Fraction {
  Fraction {
    numerator: number_in(@numerator, limbs + 1, lane),
    denominator: number_in(@denominator, limbs + 1, lane),
  }
}

// Whether the fraction is part / whole, and all four of those numbers are above zero.
pub spec fn is_share(share: Fraction, part: Int, whole: Int) -> Bool {
  part > 0 and whole > 0 and share.numerator > 0 and share.equals(part, whole)
}

// Declines a recipe unless its part and its whole are both above zero. So one that's on a boundary
// is left to the code that's proved to drop a zero share.
pub simd fn Fractions.reduce<limbs>(
  edit self,
  part: Scaled,
  whole: Scaled,
  edit floats: Floats,
  edit declined: Words,
) {
  require 1 <= limbs <= max_limbs
  claim every lane in 0..lanes {
    if declined[lane] == 0 {
      (old declined)[lane] == 0
        and if part.fits(limbs, lane) and whole.fits(limbs, lane) {
          is_share(@share_in(limbs, lane), part.value(limbs, lane), whole.value(limbs, lane))
        }
    }
  }

  floats.propose<limbs>(part, edit self)
  confirm<limbs>(part, @divisor, @numerator, edit declined)
  confirm<limbs>(whole, @divisor, @denominator, edit declined)
}

// An excess that's larger than this can't be made up by the lower limbs.
const max_excess = 40_000_000_000

// Declines a lane unless the quotient times the divisor is the number, and that's above zero.
simd fn confirm<limbs>(number: Scaled, divisor: Limbs, quotient: Reduced, edit declined: Words) {
  require 1 <= limbs <= max_limbs
  claim every lane in 0..lanes {
    if declined[lane] == 0 {
      (old declined)[lane] == 0
        and if number.fits(limbs, lane) {
          is_product(number.value(limbs, lane), number_in(quotient, limbs + 1, lane), divisor[lane])
        }
    }
  }

  each_lane(lane => {
    declined[lane] |= mismatch<limbs>(number, divisor[lane], quotient, lane)
  })
}

spec fn is_product(number: Int, quotient: Int, divisor: Int) -> Bool {
  opaque

  quotient > 0 and divisor > 0 and number == quotient * divisor
}

inline fn mismatch<limbs>(number: Scaled, divisor: Limb, quotient: Reduced, lane: Lane) -> u64 {
  require 1 <= limbs <= max_limbs
  claim if result == 0 and number.fits(limbs, lane) {
    is_product(number.value(limbs, lane), number_in(quotient, limbs + 1, lane), divisor)
  }

  var excess = Int(quotient[limbs][lane]) * divisor, products = excess
  for j in reverse 0..limbs {
    product = Int(quotient[j][lane]) * divisor
    products |= product
    excess = carry_down(excess, product, number.limbs[j][lane] *% number.factor[lane])
  }

  if products == 0 { 1 } else { u64.wrap(excess) }
}

// Returns how far the products are above the number, with one more limb of each.
inline fn carry_down(excess: Int, product: Int, limb: Int) -> Int {
  claim if 0 <= product < limb_base * limb_base
      and limb.abs() <= max_scaled_limb
      and result.abs() <= max_excess {
    excess.abs() <= max_excess and result == excess * limb_base + product - limb
  }

  excess.clamp(-max_excess, max_excess) * limb_base +% product -% limb
}

// The rest of this file is the floats' work, of which nothing is proved. A mistake in it can only
// get a recipe declined, or leave a share that isn't in its lowest terms.

// A larger divisor would leave remainders that don't fit in a float with the next limb.
const max_divisor = 4e7

// A number as limbs that may be negative or more than `limb_base`, and as a whole.
data Spread {
  limbs: [Column; max_limbs] = [[0.0; lanes]; max_limbs],
  wide: WideColumn = WideColumn {},
}

pub type Floats {
  part: Spread = Spread {},
  whole: Spread = Spread {},
  divisors: Column = [0.0; lanes],
  quotient: [Column; max_limbs] = [[0.0; lanes]; max_limbs],
}

pub fn Floats.new() -> Floats { Floats {} }

// Sets the whole that the next parts are reduced with.
pub simd fn Floats.set_whole<limbs>(edit self, whole: Scaled) {
  for j in 0..limbs {
    each_lane(lane => {
      @whole.limbs[j][lane] = float_of(whole.limbs[j][lane]) * float_of(whole.factor[lane])
    })
  }

  @whole.widen<limbs>()
}

simd fn Floats.propose<limbs>(edit self, part: Scaled, edit fractions: Fractions) {
  // Carrying keeps the lower limbs small. If no part is negative, the whole bounds the top one.
  each_lane(lane => {
    factor = float_of(part.factor[lane])
    var carry = 0.0
    for j in 0..limbs {
      limb = float_of(part.limbs[j][lane])
      side = if j == 0 { limb } else { limb + carry }
      carry = (limb * (1.0 / limb_base)).round_half_even()
      @part.limbs[j][lane] = if j == limbs - 1 {
        side * factor
      } else {
        carry.mul_add(-limb_base, side) * factor
      }
    }
  })

  @part.widen<limbs>()
  euclid.find_divisors(@part.wide, @whole.wide, edit @divisors)
  var reciprocals = [0.0; lanes]
  each_lane(lane => {
    reciprocals[lane] = 1.0 / @divisors[lane]

    // A divisor of zero is never confirmed. A whole of 1 stands for one that's out of range.
    is_usable = (@divisors[lane] <= max_divisor) & (@whole.wide.high[lane] > 1.0)
    fractions.divisor[lane] = nearest_limb(if is_usable { @divisors[lane] } else { 0.0 })
  })

  divide<limbs>(@part.limbs, @divisors, reciprocals, edit @quotient, edit fractions.numerator)
  divide<limbs>(@whole.limbs, @divisors, reciprocals, edit @quotient, edit fractions.denominator)
}

inline fn nearest_limb(number: F64) -> Limb { limb_of(u32.wrap(columns.word_of(number))) }

// Joins the limbs. A number that's out of range is replaced by 1, which is harmless to reduce.
inline fn Spread.widen<limbs>(edit self) {
  var high = copy @limbs[limbs - 1], low = [0.0; lanes]
  for j in reverse 0..limbs - 1 {
    each_lane(lane => {
      longer = Wide { high: high[lane], low: low[lane] }.with_limb(@limbs[j][lane])
      (high[lane], low[lane]) = (longer.high, longer.low)
    })
  }

  each_lane(lane => {
    is_usable = (high[lane] > 0.0) & (high[lane] < wide_limit)
    @wide.high[lane] = if is_usable { high[lane] } else { 1.0 }
    @wide.low[lane] = if is_usable { low[lane] } else { 0.0 }
  })
}

// `quotient` is only room to work in.
simd fn divide<limbs>(
  number: [Column; max_limbs],
  divisors: Column,
  reciprocals: Column,
  edit quotient: [Column; max_limbs],
  edit reduced: Reduced,
) {
  var remainders = [0.0; lanes]
  for j in reverse 0..limbs {
    each_lane(lane => {
      current = if j == limbs - 1 {
        number[j][lane]
      } else {
        remainders[lane].mul_add(limb_base, number[j][lane])
      }

      quotient[j][lane] = (current * reciprocals[lane]).round_half_even()
      remainders[lane] = (-quotient[j][lane]).mul_add(divisors[lane], current)
    })
  }

  // Those limbs are whole numbers of any size and sign, so carry them. Adding a half keeps
  // a multiple of `limb_base` from being rounded down.
  var carries = [0.0; lanes]
  for j in 0..limbs {
    each_lane(lane => {
      current = if j == 0 { quotient[j][lane] } else { quotient[j][lane] + carries[lane] }
      carries[lane] = current.mul_add(1.0 / limb_base, 0.5 / limb_base).floor()
      reduced[j][lane] = nearest_limb(carries[lane].mul_add(-limb_base, current))
    })
  }

  each_lane(lane => { reduced[limbs][lane] = nearest_limb(carries[lane]) })
}
