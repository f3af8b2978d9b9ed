// Does what quick_shares.stet does, for a batch: finds each recipe's triangle, and its corners'
// shares in their lowest terms.
import ../geometry { Formula }
import ../graph { Graph, Link, spot_parts }
import ./columns {
  Column, Lane, Wide, Words, each_lane, float_of, lanes, limb_base, wide_limit, word_of,
}
import ./euclid { WideColumn }
import ./reading { Amounts, max_limbs }

pub data Search {
  b: [Int; lanes] = [0; lanes],
  c: [Int; lanes] = [0; lanes],
  cells: [Int; lanes] = [0; lanes],
  links: [Link; lanes] = [0; lanes],
}

// Sets each lane's link to a triangle. The search goes by the recipe's rough spot, so one that's a
// hair from an edge may get the triangle on its other side, which `Shares.split` then declines.
pub simd fn Search.run<limbs>(edit self, search_graph: Graph, amounts: Amounts) {
  side = search_graph.side
  each_lane(lane => {
    var rough = [0.0; 3]
    for f in 0..3 {
      for j in reverse 0..limbs { rough[f] = rough[f].mul_add(limb_base, amounts[f][j][lane]) }
    }

    // Scaling a little short leaves room for both shares to be rounded up.
    scale = F64(spot_parts - 2) / (rough[0] + rough[1] + rough[2] + 1e-30)
    (b, c) = (Int(word_of(rough[1] * scale)), Int(word_of(rough[2] * scale)))
    (@b[lane], @c[lane]) = (b, c)
    @cells[lane] = graph.cells_before(((c * side) >> 30) & 0xffff, side) + ((b * side) >> 30)
  })

  // The lanes take turns, with no branch for each, so that their waits for memory overlap.
  var unfinished: [u8; lanes] = [0; lanes], count = 0
  for lane in 0..lanes {
    link = search_graph.entrances[@cells[lane]]
    @links[lane] = link
    unfinished[count] = u8(lane)
    count += Int(link >= 0)
  }

  while count > 0 {
    for turn in 0..replace(edit count, 0) {
      lane = unfinished[turn]
      node = search_graph.nodes[@links[lane]]
      (b, c) = (@b[lane], @c[lane])
      side_of = (spot_parts -% b -% c) *% node.line.a +% b *% node.line.b +% c *% node.line.c
      link = node.right ^ ((node.right ^ node.left) & -i32(side_of > 0))
      @links[lane] = link
      unfinished[count] = lane
      count += Int(link >= 0)
    }
  }
}

// A formula's three counts, in the low 48 bits of a word.
pub fn pack(formula: Formula) -> u64 { u64(formula.a | (formula.b << 16) | (formula.c << 32)) }

inline fn unpack(word: u64) -> [F64; 3] {
  [float_of(word & 0xffff), float_of((word >> 16) & 0xffff), float_of((word >> 32) & 0xffff)]
}

inline fn line_through(p: [F64; 3], q: [F64; 3]) -> [F64; 3] {
  [
    p[1].mul_add(q[2], -(p[2] * q[1])),
    p[2].mul_add(q[0], -(p[0] * q[2])),
    p[0].mul_add(q[1], -(p[1] * q[0])),
  ]
}

inline fn dot(p: [F64; 3], q: [F64; 3]) -> F64 {
  p[0].mul_add(q[0], p[1].mul_add(q[1], p[2] * q[2]))
}

// These keep every limb below 2^52, which is about 4.5e15. An amount's limbs are below 1e8.
const max_line_size = 4e7  // the sum of a line's coefficients, without their signs
const max_area = 1e7
const max_divisor = 4e7

// Each corner's share of the atoms is its part, divided by the whole. Their limbs may be negative,
// or more than `limb_base`.
pub data Shares {
  parts: [[Column; max_limbs]; 3] = [[[0.0; lanes]; max_limbs]; 3],
  whole: [Column; max_limbs] = [[0.0; lanes]; max_limbs],
  wide_parts: [WideColumn; 3] = [WideColumn {}; 3],
  wide_whole: WideColumn = WideColumn {},
  divisors: Column = [0.0; lanes],
}

// Declines a recipe unless it's strictly inside its triangle, and within the limits above. So one
// that's on a boundary is left to the code that's proved to drop a zero share.
pub simd fn Shares.split<limbs>(
  edit self,
  corners: [Words; 3],
  amounts: Amounts,
  edit declined: Words,
) {
  each_lane(lane => {
    formulas = [unpack(corners[0][lane]), unpack(corners[1][lane]), unpack(corners[2][lane])]
    area = dot(line_through(formulas[1], formulas[2]), formulas[0])

    var whole = Wide { high: 0.0, low: 0.0 }
    for j in reverse 0..limbs {
      limb = area.abs() * (amounts[0][j][lane] + amounts[1][j][lane] + amounts[2][j][lane])
      @whole[j][lane] = limb
      whole = if j == limbs - 1 { Wide { high: limb, low: 0.0 } } else { whole.with_limb(limb) }
    }

    var is_usable = (declined[lane] == 0) & (area.abs() <= max_area) & (whole.high < wide_limit)
    var wide_parts = [whole; 3]
    for corner in 0..3 {
      // By Cramer's rule, a corner's part grows with the recipe's distance from the opposite edge.
      line = line_through(formulas[(corner + 1) % 3], formulas[(corner + 2) % 3])
      atoms = formulas[corner][0] + formulas[corner][1] + formulas[corner][2]
      factor = if area < 0.0 { -atoms } else { atoms }

      // Carrying keeps the lower limbs small. If no part is negative, the top one is bounded by the
      // whole's.
      var part = [0.0; limbs], carry = 0.0
      for j in 0..limbs {
        side = dot(line, [amounts[0][j][lane], amounts[1][j][lane], amounts[2][j][lane]]) + carry
        carry = if j == limbs - 1 { 0.0 } else { (side * (1.0 / limb_base)).round_half_even() }
        part[j] = carry.mul_add(-limb_base, side) * factor
        @parts[corner][j][lane] = part[j]
      }

      var wide = Wide { high: part[limbs - 1], low: 0.0 }
      for j in reverse 0..limbs - 1 { wide = wide.with_limb(part[j]) }
      wide_parts[corner] = wide
      is_usable &= (line[0].abs() + line[1].abs() + line[2].abs() <= max_line_size)
        & (wide.high > 0.0)
    }

    // A lane that's declined gets 1/1, which is harmless to reduce.
    declined[lane] = u64(not is_usable)
    @wide_whole.high[lane] = if is_usable { whole.high } else { 1.0 }
    @wide_whole.low[lane] = if is_usable { whole.low } else { 0.0 }
    for corner in 0..3 {
      @wide_parts[corner].high[lane] = if is_usable { wide_parts[corner].high } else { 1.0 }
      @wide_parts[corner].low[lane] = if is_usable { wide_parts[corner].low } else { 0.0 }
    }
  })
}

// A number's limbs, each from 0 to below `limb_base`. It has one more of them than an amount does.
pub type Reduced = [Column; max_limbs + 1]

// Puts a corner's share in its lowest terms. It declines a lane if the divisor is very large, and
// so it would if dividing left a remainder.
pub simd fn Shares.reduce<limbs>(
  edit self,
  corner: Int,
  edit numerator: Reduced,
  edit denominator: Reduced,
  edit declined: Words,
) {
  require 0 <= corner < 3

  euclid.find_divisors(@wide_parts[corner], @wide_whole, edit @divisors)
  each_lane(lane => {
    divisor = @divisors[lane]
    reciprocal = 1.0 / divisor
    top = divide<limbs>(@parts[corner], lane, divisor, reciprocal, edit numerator)
    bottom = divide<limbs>(@whole, lane, divisor, reciprocal, edit denominator)
    declined[lane] |= u64(not ((divisor <= max_divisor) & (top == 0.0) & (bottom == 0.0)))
  })
}

// Divides one lane by long division, and returns the remainder.
inline fn divide<limbs>(
  number: [Column; max_limbs],
  lane: Lane,
  divisor: F64,
  reciprocal: F64,
  edit quotient: Reduced,
) -> F64 {
  var rough = [0.0; limbs], remainder = 0.0
  for j in reverse 0..limbs {
    current = remainder.mul_add(limb_base, number[j][lane])
    rough[j] = (current * reciprocal).round_half_even()
    remainder = rough[j].mul_add(-divisor, current)
  }

  // Those limbs are whole numbers of any size and sign, so carry them.
  var carry = 0.0
  for j in 0..limbs {
    current = rough[j] + carry
    nearest = (current * (1.0 / limb_base)).round_half_even()
    limb = nearest.mul_add(-limb_base, current)
    carry = if limb < 0.0 { nearest - 1.0 } else { nearest }
    quotient[j][lane] = if limb < 0.0 { limb + limb_base } else { limb }
  }

  quotient[limbs][lane] = carry
  remainder
}
