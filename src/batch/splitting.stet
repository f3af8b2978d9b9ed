// Does what quick_shares.stet does, for a batch: finds each recipe's triangle, and its corners'
// shares in their lowest terms.
import masks
import ../geometry { Formula }
import ../graph { Graph, Link, Node, spot_parts }
import ./columns {
  Column, Lane, Wide, Words, each_lane, float_of, lanes, limb_base, wide_limit, word_of,
}
import ./euclid { WideColumn }
import ./reading { Amounts, max_limbs }

pub data Search {
  b: [Int; lanes] = [0; lanes],
  c: [Int; lanes] = [0; lanes],
  cells: [Int; lanes] = [0; lanes],
  links: [Link; lanes] = [0; lanes],
}

// Sets each lane's link to a triangle. The search goes by the recipe's rough spot, so one that's a
// hair from an edge may get the triangle on its other side, which `Shares.split` then declines.
pub simd fn Search.run<limbs>(edit self, search_graph: Graph, amounts: Amounts) {
  var scales = [0.0; lanes]
  each_lane(lane => {
    total = rough<limbs>(amounts[0], lane)
      + rough<limbs>(amounts[1], lane)
      + rough<limbs>(amounts[2], lane)

    // Scaling a little short leaves room for both shares to be rounded up.
    scales[lane] = F64(spot_parts - 2) / (total + 1e-30)
  })

  each_lane(lane => {
    @b[lane] = Int(word_of(rough<limbs>(amounts[1], lane) * scales[lane]))
  })

  each_lane(lane => {
    @c[lane] = Int(word_of(rough<limbs>(amounts[2], lane) * scales[lane]))
  })

  side = search_graph.side
  each_lane(lane => {
    row = ((@c[lane] *% side) >> 30) & 0xffff
    @cells[lane] = graph.cells_before(row, side) + ((@b[lane] *% side) >> 30)
  })

  nodes = search_graph.nodes[..]
  for cell in @cells { search_graph.entrances.prefetch(cell) }
  for lane in 0..lanes {
    @links[lane] = search_graph.entrances[@cells[lane]]
    nodes.prefetch(max(@links[lane], 0))
  }

  // The lanes take turns, with no branch for each, so that their waits for memory overlap.
  loop {
    var unfinished = masks.bitmask_x64(lane => @links[lane] >= 0)
    if unfinished == 0 { break }
    while unfinished != 0 {
      lane = masks.first_set_bit(unfinished)
      unfinished = masks.clear_first_set_bit(unfinished)
      Node { line, left, right } = nodes[@links[lane]]
      (b, c) = (@b[lane], @c[lane])
      side_of = (spot_parts -% b -% c) *% line.a +% b *% line.b +% c *% line.c
      @links[lane] = right ^ ((right ^ left) & i32((0 -% side_of) >> 63))
      nodes.prefetch(max(@links[lane], 0))
    }
  }
}

inline fn rough<limbs>(amount: [Column; max_limbs], lane: Lane) -> F64 {
  var value = amount[limbs - 1][lane]
  for j in reverse 0..limbs - 1 { value = value.mul_add(limb_base, amount[j][lane]) }
  value
}

// A formula's three counts, in the low 48 bits of a word.
pub fn pack(formula: Formula) -> u64 { u64(formula.a | (formula.b << 16) | (formula.c << 32)) }

// These keep every limb below 2^52, which is about 4.5e15. An amount's limbs are below 1e8.
const max_line_size = 4e7  // the sum of a line's coefficients, without their signs
const max_area = 1e7
const max_divisor = 4e7

// Each corner's share of the atoms is its part, divided by the whole. Their limbs may be negative,
// or more than `limb_base`.
pub data Shares {
  counts: [[Column; 3]; 3] = [[[0.0; lanes]; 3]; 3],  // for each corner, of each element
  direction: Column = [0.0; lanes],  // 1 if the corners are counterclockwise, and otherwise -1
  parts: [[Column; max_limbs]; 3] = [[[0.0; lanes]; max_limbs]; 3],
  whole: [Column; max_limbs] = [[0.0; lanes]; max_limbs],
  wide_parts: [WideColumn; 3] = [WideColumn {}; 3],
  wide_whole: WideColumn = WideColumn {},
  divisors: Column = [0.0; lanes],
}

// Declines a recipe unless it's strictly inside its triangle, and within the limits above. So one
// that's on a boundary is left to the code that's proved to drop a zero share.
pub simd fn Shares.split<limbs>(
  edit self,
  corners: [Words; 3],
  amounts: Amounts,
  edit declined: Words,
) {
  for corner in 0..3 {
    each_lane(lane => {
      for f in 0..3 {
        @counts[corner][f][lane] = float_of((corners[corner][lane] >> (16 * f)) & 0xffff)
      }
    })
  }

  each_lane(lane => {
    var area = 0.0
    for f in 0..3 {
      area = @coefficient(0, f, lane).mul_add(@counts[0][f][lane], area)
    }

    @direction[lane] = if area < 0.0 { -1.0 } else { 1.0 }
    for j in 0..limbs {
      @whole[j][lane] =
        area.abs() * (amounts[0][j][lane] + amounts[1][j][lane] + amounts[2][j][lane])
    }

    whole = wide_of<limbs>(@whole, lane)
    is_usable = (area.abs() <= max_area) & (whole.high > 0.0) & (whole.high < wide_limit)
    set_wide(edit @wide_whole, lane, whole, is_usable, edit declined)
  })

  @find_parts<limbs, 0>(amounts, edit declined)
  @find_parts<limbs, 1>(amounts, edit declined)
  @find_parts<limbs, 2>(amounts, edit declined)
}

// By Cramer's rule, a corner's part grows with the recipe's distance from the opposite edge.
inline fn Shares.find_parts<limbs, corner>(edit self, amounts: Amounts, edit declined: Words) {
  each_lane(lane => {
    a = @coefficient(corner, 0, lane)
    b = @coefficient(corner, 1, lane)
    c = @coefficient(corner, 2, lane)
    atoms = @counts[corner][0][lane] + @counts[corner][1][lane] + @counts[corner][2][lane]
    factor = atoms * @direction[lane]

    // Carrying keeps the lower limbs small. If no part is negative, the whole bounds the top one.
    var carry = 0.0
    for j in 0..limbs {
      side = a.mul_add(
        amounts[0][j][lane],
        b.mul_add(amounts[1][j][lane], c.mul_add(amounts[2][j][lane], carry)),
      )
      carry = if j == limbs - 1 { 0.0 } else { (side * (1.0 / limb_base)).round_half_even() }
      @parts[corner][j][lane] = carry.mul_add(-limb_base, side) * factor
    }

    part = wide_of<limbs>(@parts[corner], lane)
    is_usable =
      (a.abs() + b.abs() + c.abs() <= max_line_size) & (part.high > 0.0) & (part.high < wide_limit)
    set_wide(edit @wide_parts[corner], lane, part, is_usable, edit declined)
  })
}

// Returns a coefficient of the line through the other two corners, as `geometry.line_through` does.
inline fn Shares.coefficient(self, corner: Int, element: Int, lane: Lane) -> F64 {
  from = (corner + 1) % 3
  to = (corner + 2) % 3
  first = (element + 1) % 3
  second = (element + 2) % 3
  @counts[from][first][lane].mul_add(
    @counts[to][second][lane],
    -(@counts[from][second][lane] * @counts[to][first][lane]),
  )
}

inline fn wide_of<limbs>(number: [Column; max_limbs], lane: Lane) -> Wide {
  var wide = Wide { high: number[limbs - 1][lane], low: 0.0 }
  for j in reverse 0..limbs - 1 { wide = wide.with_limb(number[j][lane]) }
  wide
}

// A number that isn't usable is declined, and replaced by 1, which is harmless to reduce.
inline fn set_wide(
  edit column: WideColumn,
  lane: Lane,
  number: Wide,
  is_usable: Bool,
  edit declined: Words,
) {
  column.high[lane] = if is_usable { number.high } else { 1.0 }
  column.low[lane] = if is_usable { number.low } else { 0.0 }
  declined[lane] = if is_usable { declined[lane] } else { 1 }
}

// A number's limbs, each from 0 to below `limb_base`. It has one more of them than an amount does.
pub type Reduced = [Column; max_limbs + 1]

// Puts a corner's share in its lowest terms. It declines a lane if the divisor is very large, and
// so it would if dividing left a remainder.
pub simd fn Shares.reduce<limbs>(
  edit self,
  corner: Int,
  edit numerator: Reduced,
  edit denominator: Reduced,
  edit declined: Words,
) {
  require 0 <= corner < 3

  euclid.find_divisors(@wide_parts[corner], @wide_whole, edit @divisors)
  var reciprocals = [0.0; lanes]
  each_lane(lane => {
    reciprocals[lane] = 1.0 / @divisors[lane]
    declined[lane] = if @divisors[lane] <= max_divisor { declined[lane] } else { 1 }
  })

  divide<limbs>(@parts[corner], @divisors, reciprocals, edit numerator, edit declined)
  divide<limbs>(@whole, @divisors, reciprocals, edit denominator, edit declined)
}

inline fn divide<limbs>(
  number: [Column; max_limbs],
  divisors: Column,
  reciprocals: Column,
  edit quotient: Reduced,
  edit declined: Words,
) {
  var remainders = [0.0; lanes]
  for j in reverse 0..limbs {
    each_lane(lane => {
      current = if j == limbs - 1 {
        number[j][lane]
      } else {
        remainders[lane].mul_add(limb_base, number[j][lane])
      }

      quotient[j][lane] = (current * reciprocals[lane]).round_half_even()
      remainders[lane] = (-quotient[j][lane]).mul_add(divisors[lane], current)
    })
  }

  each_lane(lane => {
    declined[lane] = if remainders[lane] == 0.0 { declined[lane] } else { 1 }
  })

  // Those limbs are whole numbers of any size and sign, so carry them.
  var carries = [0.0; lanes]
  for j in 0..limbs {
    each_lane(lane => {
      current = if j == 0 { quotient[j][lane] } else { quotient[j][lane] + carries[lane] }
      nearest = (current * (1.0 / limb_base)).round_half_even()
      limb = nearest.mul_add(-limb_base, current)
      carries[lane] = if limb < 0.0 { nearest - 1.0 } else { nearest }
      quotient[j][lane] = if limb < 0.0 { limb + limb_base } else { limb }
    })
  }

  quotient[limbs] = carries
}
