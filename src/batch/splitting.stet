// Does what quick_shares.stet does, for a batch: splits each recipe among its triangle's corners,
// and puts the shares in their lowest terms.
import ../geometry { Formula }
import ./columns { Column, Lane, Wide, Words, each_lane, float_of, lanes, limb_base, wide_limit }
import ./euclid { WideColumn }
import ./reading { Amounts, max_limbs }

// A formula's three counts, in the low 48 bits of a word.
pub fn pack(formula: Formula) -> u64 { u64(formula.a | (formula.b << 16) | (formula.c << 32)) }

// These keep every limb below 2^52, which is about 4.5e15. An amount's limbs are below 1e8.
const max_line_size = 4e7  // the sum of a line's coefficients, without their signs
const max_area = 1e7
const max_divisor = 4e7

// Each corner's share of the atoms is its part, divided by the whole. Their limbs may be negative,
// or more than `limb_base`.
pub data Shares {
  counts: [[Column; 3]; 3] = [[[0.0; lanes]; 3]; 3],  // for each corner, of each element
  direction: Column = [0.0; lanes],  // 1 if the corners are counterclockwise, and otherwise -1
  parts: [[Column; max_limbs]; 3] = [[[0.0; lanes]; max_limbs]; 3],
  whole: [Column; max_limbs] = [[0.0; lanes]; max_limbs],
  wide_parts: [WideColumn; 3] = [WideColumn {}; 3],
  wide_whole: WideColumn = WideColumn {},
  divisors: Column = [0.0; lanes],
}

// Declines a recipe unless it's strictly inside its triangle, and within the limits above. So one
// that's on a boundary is left to the code that's proved to drop a zero share.
pub simd fn Shares.split<limbs>(
  edit self,
  corners: [Words; 3],
  amounts: Amounts,
  edit declined: Words,
) {
  for corner in 0..3 {
    each_lane(lane => {
      for f in 0..3 {
        @counts[corner][f][lane] = float_of((corners[corner][lane] >> (16 * f)) & 0xffff)
      }
    })
  }

  each_lane(lane => {
    var area = 0.0
    for f in 0..3 {
      area = coefficient(@counts[1], @counts[2], f, lane).mul_add(@counts[0][f][lane], area)
    }

    @direction[lane] = if area < 0.0 { -1.0 } else { 1.0 }
    for j in 0..limbs {
      @whole[j][lane] =
        area.abs() * (amounts[0][j][lane] + amounts[1][j][lane] + amounts[2][j][lane])
    }

    declined[lane] = if area.abs() <= max_area { declined[lane] } else { 1 }
  })

  widen<limbs>(@whole, edit @wide_whole, edit declined)
  for corner in 0..3 { @find_parts<limbs>(corner, amounts, edit declined) }
}

// By Cramer's rule, a corner's part grows with the recipe's distance from the opposite edge.
simd fn Shares.find_parts<limbs>(edit self, corner: Int, amounts: Amounts, edit declined: Words) {
  require 0 <= corner < 3

  (own, from, to) = (@counts[corner], @counts[(corner + 1) % 3], @counts[(corner + 2) % 3])
  edit part = @parts[corner]
  each_lane(lane => {
    a = coefficient(from, to, 0, lane)
    b = coefficient(from, to, 1, lane)
    c = coefficient(from, to, 2, lane)
    declined[lane] = if a.abs() + b.abs() + c.abs() <= max_line_size { declined[lane] } else { 1 }
    for j in 0..limbs {
      part[j][lane] =
        a.mul_add(amounts[0][j][lane], b.mul_add(amounts[1][j][lane], c * amounts[2][j][lane]))
    }
  })

  // Carrying keeps the lower limbs small. If no part is negative, the whole bounds the top one.
  each_lane(lane => {
    factor = (own[0][lane] + own[1][lane] + own[2][lane]) * @direction[lane]
    var carry = 0.0
    for j in 0..limbs {
      side = if j == 0 { part[j][lane] } else { part[j][lane] + carry }
      carry = (part[j][lane] * (1.0 / limb_base)).round_half_even()
      part[j][lane] = if j == limbs - 1 {
        side * factor
      } else {
        carry.mul_add(-limb_base, side) * factor
      }
    }
  })

  widen<limbs>(part, edit @wide_parts[corner], edit declined)
}

// Returns a coefficient of the line through two formulas, as `geometry.line_through` does.
inline fn coefficient(from: [Column; 3], to: [Column; 3], element: Int, lane: Lane) -> F64 {
  first = (element + 1) % 3
  second = (element + 2) % 3
  from[first][lane].mul_add(to[second][lane], -(from[second][lane] * to[first][lane]))
}

// Declines a number that's out of range, and replaces it by 1, which is harmless to reduce.
inline fn widen<limbs>(number: [Column; max_limbs], edit wide: WideColumn, edit declined: Words) {
  var high = copy number[limbs - 1], low = [0.0; lanes]
  for j in reverse 0..limbs - 1 {
    each_lane(lane => {
      longer = Wide { high: high[lane], low: low[lane] }.with_limb(number[j][lane])
      (high[lane], low[lane]) = (longer.high, longer.low)
    })
  }

  each_lane(lane => {
    is_usable = (high[lane] > 0.0) & (high[lane] < wide_limit)
    wide.high[lane] = if is_usable { high[lane] } else { 1.0 }
    wide.low[lane] = if is_usable { low[lane] } else { 0.0 }
    declined[lane] = if is_usable { declined[lane] } else { 1 }
  })
}

// A number's limbs, each from 0 to below `limb_base`. It has one more of them than an amount does.
pub type Reduced = [Column; max_limbs + 1]

// Puts a corner's share in its lowest terms. It declines a lane if the divisor is very large, or
// if dividing leaves a remainder.
pub simd fn Shares.reduce<limbs>(
  edit self,
  corner: Int,
  edit numerator: Reduced,
  edit denominator: Reduced,
  edit declined: Words,
) {
  require 0 <= corner < 3

  euclid.find_divisors(@wide_parts[corner], @wide_whole, edit @divisors)
  var reciprocals = [0.0; lanes]
  each_lane(lane => {
    reciprocals[lane] = 1.0 / @divisors[lane]
    declined[lane] = if @divisors[lane] <= max_divisor { declined[lane] } else { 1 }
  })

  divide<limbs>(@parts[corner], @divisors, reciprocals, edit numerator, edit declined)
  divide<limbs>(@whole, @divisors, reciprocals, edit denominator, edit declined)
}

simd fn divide<limbs>(
  number: [Column; max_limbs],
  divisors: Column,
  reciprocals: Column,
  edit quotient: Reduced,
  edit declined: Words,
) {
  var remainders = [0.0; lanes]
  for j in reverse 0..limbs {
    each_lane(lane => {
      current = if j == limbs - 1 {
        number[j][lane]
      } else {
        remainders[lane].mul_add(limb_base, number[j][lane])
      }

      quotient[j][lane] = (current * reciprocals[lane]).round_half_even()
      remainders[lane] = (-quotient[j][lane]).mul_add(divisors[lane], current)
    })
  }

  each_lane(lane => {
    declined[lane] = if remainders[lane] == 0.0 { declined[lane] } else { 1 }
  })

  // Those limbs are whole numbers of any size and sign, so carry them.
  var carries = [0.0; lanes]
  for j in 0..limbs {
    each_lane(lane => {
      current = if j == 0 { quotient[j][lane] } else { quotient[j][lane] + carries[lane] }
      nearest = (current * (1.0 / limb_base)).round_half_even()
      limb = nearest.mul_add(-limb_base, current)
      carries[lane] = if limb < 0.0 { nearest - 1.0 } else { nearest }
      quotient[j][lane] = if limb < 0.0 { limb + limb_base } else { limb }
    })
  }

  quotient[limbs] = carries
}
