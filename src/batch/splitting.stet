// Does what quick_shares.split does, for a batch: splits each recipe among its triangle's corners.
import ../geometry { Formula, Point, area }
import ../shares { part_of, sign_of, whole_of }
import ./columns {
  Ints, Lane, Words, decline_where, each_lane, each_narrow_lane, join_limbs, lanes,
}
import ./reading { Amounts, max_limbs, recipe_in }

// A formula's three counts, in the low 48 bits of a word.
pub fn pack(formula: Formula) -> u64 {
  claim unpacked(result) == formula.point() and result < 1 << 48

  u64(formula.a) | (u64(formula.b) << 16) | (u64(formula.c) << 32)
}

type Count = i32 where 0 <= it < 1 << 14

inline fn count_in(packed: u64, element: Int) -> Count {
  require 0 <= element < 3
  claim never panics

  i32(u32.wrap(packed >> (16 * element)) & 0x3fff)
}

pub spec fn unpacked(packed: u64) -> Point {
  Point { a: count_in(packed, 0), b: count_in(packed, 1), c: count_in(packed, 2) }
}

// For each lane, a number that's given as limbs times a factor. The limbs may be negative, or more
// than `limb_base`.
pub data Scaled {
  limbs: [Ints; max_limbs] = [[0; lanes]; max_limbs],
  factor: [i32; lanes] = [0; lanes],
}

// A recipe is declined if a limb times its factor could be larger than this.
pub const max_scaled_limb = 3_000_000_000_000_000_000
const max_weight = max_scaled_limb / columns.limb_base

pub spec fn Scaled.limb(self, j: Int, lane: Lane) -> Int {
  require 0 <= j < max_limbs

  @limbs[j][lane] * @factor[lane]
}

pub spec fn Scaled.value(self, limbs: Int, lane: Lane) -> Int {
  join_limbs(limbs, @limb(0, lane), @limb(1, lane), @limb(2, lane), 0)
}

pub spec fn Scaled.fits(self, limbs: Int, lane: Lane) -> Bool {
  @limb(0, lane).abs() <= max_scaled_limb
    and (limbs < 2 or @limb(1, lane).abs() <= max_scaled_limb)
    and (limbs < 3 or @limb(2, lane).abs() <= max_scaled_limb)
}

pub spec fn Scaled.holds(self, limbs: Int, lane: Lane, number: Int) -> Bool {
  @fits(limbs, lane) and @value(limbs, lane) == number
}

// A larger triangle's whole wouldn't fit in the floats that reduce it.
const max_area = 10_000_000

type Coefficient = i32 where -(1 << 28) < it < 1 << 28
type Counts = [[Count; lanes]; 3]
type Lines = [[Coefficient; lanes]; 3]

spec fn point_in(counts: Counts, lane: Lane) -> Point {
  Point { a: counts[0][lane], b: counts[1][lane], c: counts[2][lane] }
}

spec fn is_line_through(lines: Lines, lane: Lane, p: Point, q: Point) -> Bool {
  lines[0][lane] == p.b * q.c - p.c * q.b
    and lines[1][lane] == p.c * q.a - p.a * q.c
    and lines[2][lane] == p.a * q.b - p.b * q.a
}

// Each corner's share of the atoms is its part, divided by the whole.
pub data Splits {
  parts: [Scaled; 3] = [Scaled {}; 3],
  whole: Scaled = Scaled {},

  // The rest is only room to work in.
  counts: [Counts; 3] = [[[0; lanes]; 3]; 3],
  lines: [Lines; 3] = [[[0; lanes]; 3]; 3],
  areas: Ints = [0; lanes],
}

// Whether the lane holds what Cramer's rule gives for this recipe and these corners.
pub spec fn Splits.holds(self, limbs: Int, lane: Lane, corners: [Words; 3], recipe: Point) -> Bool {
  (p, q, r) = (unpacked(corners[0][lane]), unpacked(corners[1][lane]), unpacked(corners[2][lane]))
  @whole.holds(limbs, lane, whole_of(p, q, r, recipe))
    and @parts[0].holds(limbs, lane, part_of(p, q, r, recipe))
    and @parts[1].holds(limbs, lane, part_of(q, r, p, recipe))
    and @parts[2].holds(limbs, lane, part_of(r, p, q, recipe))
}

pub simd fn Splits.split<limbs>(
  edit self,
  corners: [Words; 3],
  amounts: Amounts,
  edit declined: Words,
) {
  require 1 <= limbs <= max_limbs
  claim every lane in 0..lanes {
    if declined[lane] == 0 {
      (old declined)[lane] == 0 and @holds(limbs, lane, corners, recipe_in(amounts, limbs, lane))
    }
  }

  for corner in 0..3 { unpack(corners[corner], edit @counts[corner]) }
  find_lines(@counts[1], @counts[2], edit @lines[0])
  find_lines(@counts[2], @counts[0], edit @lines[1])
  find_lines(@counts[0], @counts[1], edit @lines[2])
  find_whole<limbs>(@counts[0], @lines[0], amounts, edit @areas, edit @whole, edit declined)
  find_part<limbs>(@counts[0], @lines[0], @areas, amounts, edit @parts[0], edit declined)
  find_part<limbs>(@counts[1], @lines[1], @areas, amounts, edit @parts[1], edit declined)
  find_part<limbs>(@counts[2], @lines[2], @areas, amounts, edit @parts[2], edit declined)
  prove every lane in 0..lanes {
    if declined[lane] == 0 {
      @holds(limbs, lane, corners, recipe_in(amounts, limbs, lane))
    }
  } by {
    (p, q, r) = (unpacked(corners[0][lane]), unpacked(corners[1][lane]), unpacked(corners[2][lane]))
    recipe = recipe_in(amounts, limbs, lane)
    is_cramers_whole(@lines[0], lane, p, q, r, recipe)
    is_cramers_part(@lines[0], lane, p, q, r, recipe)
    is_cramers_part(@lines[1], lane, q, r, p, recipe)
    is_cramers_part(@lines[2], lane, r, p, q, recipe)
  }
}

proof fn is_cramers_whole(
  lines: Lines,
  lane: Lane,
  own: Point,
  from: Point,
  to: Point,
  recipe: Point,
) {
  require is_line_through(lines, lane, from, to)
  claim side_of(lines, lane, own) == area(own, from, to)
  claim whole_for(area(own, from, to), recipe) == whole_of(own, from, to, recipe)
}

proof fn is_cramers_part(
  lines: Lines,
  lane: Lane,
  own: Point,
  from: Point,
  to: Point,
  recipe: Point,
) {
  require is_line_through(lines, lane, from, to), area(own, from, to) != 0
  claim part_for(lines, lane, own, area(own, from, to), recipe) == part_of(own, from, to, recipe)
}

inline fn unpack(packed: Words, edit counts: Counts) {
  claim every lane in 0..lanes { point_in(counts, lane) == unpacked(packed[lane]) }

  each_narrow_lane(lane => {
    counts[0][lane] = count_in(packed[lane], 0)
    counts[1][lane] = count_in(packed[lane], 1)
    counts[2][lane] = count_in(packed[lane], 2)
  })
}

inline fn find_lines(from: Counts, to: Counts, edit lines: Lines) {
  claim every lane in 0..lanes {
    is_line_through(lines, lane, point_in(from, lane), point_in(to, lane))
  }

  each_narrow_lane(lane => {
    lines[0][lane] = from[1][lane] * to[2][lane] - from[2][lane] * to[1][lane]
    lines[1][lane] = from[2][lane] * to[0][lane] - from[0][lane] * to[2][lane]
    lines[2][lane] = from[0][lane] * to[1][lane] - from[1][lane] * to[0][lane]
  })
}

spec fn whole_for(signed_area: Int, recipe: Point) -> Int {
  opaque

  signed_area.abs() * recipe.total()
}

spec fn part_for(lines: Lines, lane: Lane, own: Point, signed_area: Int, recipe: Point) -> Int {
  opaque

  side_of(lines, lane, recipe) * if signed_area < 0 { -own.total() } else { own.total() }
}

spec fn side_of(lines: Lines, lane: Lane, point: Point) -> Int {
  lines[0][lane] * point.a + lines[1][lane] * point.b + lines[2][lane] * point.c
}

inline fn find_whole<limbs>(
  own: Counts,
  lines: Lines,
  amounts: Amounts,
  edit areas: Ints,
  edit whole: Scaled,
  edit declined: Words,
) {
  require 1 <= limbs <= max_limbs
  claim every lane in 0..lanes {
    if declined[lane] == 0 {
      (old declined)[lane] == 0
        and areas[lane] == side_of(lines, lane, point_in(own, lane))
        and areas[lane] != 0
        and whole.holds(limbs, lane, whole_for(areas[lane], recipe_in(amounts, limbs, lane)))
    }
  }

  find_areas(own, lines, edit areas)
  decline_where(edit declined, lane => (areas[lane] == 0) | (areas[lane].abs() > max_area))
  drop_signs(areas, edit whole.factor)
  for j in 0..limbs { add_amounts(amounts, j, edit whole.limbs[j]) }
  prove every lane in 0..lanes {
    if declined[lane] == 0 {
      whole.holds(limbs, lane, whole_for(areas[lane], recipe_in(amounts, limbs, lane)))
    }
  } by {
    totals_make_the_whole(whole, amounts, limbs, lane, areas[lane])
  }
}

proof fn totals_make_the_whole(
  whole: Scaled,
  amounts: Amounts,
  limbs: Int,
  lane: Lane,
  signed_area: Int,
) {
  require 1 <= limbs <= max_limbs, whole.factor[lane] == signed_area.abs() <= max_area
  require every j in 0..limbs { whole.limbs[j][lane] == limbs_at(amounts, j, lane).total() }
  claim whole.holds(limbs, lane, whole_for(signed_area, recipe_in(amounts, limbs, lane)))
}

inline fn drop_signs(areas: Ints, edit sizes: [i32; lanes]) {
  claim every lane in 0..lanes {
    if areas[lane].abs() <= max_area { sizes[lane] == areas[lane].abs() }
  }

  each_lane(lane => { sizes[lane] = i32.wrap(max(areas[lane], 0 -% areas[lane])) })
}

inline fn find_areas(own: Counts, lines: Lines, edit areas: Ints) {
  claim every lane in 0..lanes { areas[lane] == side_of(lines, lane, point_in(own, lane)) }

  each_lane(lane => {
    areas[lane] = dot(lines, lane, own[0][lane], own[1][lane], own[2][lane])
  })
}

inline fn dot(lines: Lines, lane: Lane, a: i32, b: i32, c: i32) -> Int {
  Int(lines[0][lane]) * a + Int(lines[1][lane]) * b + Int(lines[2][lane]) * c
}

inline fn add_amounts(amounts: Amounts, j: Int, edit totals: Ints) {
  require 0 <= j < max_limbs
  claim every lane in 0..lanes {
    totals[lane] == amounts[0][j][lane] + amounts[1][j][lane] + amounts[2][j][lane]
  }

  each_lane(lane => {
    totals[lane] = amounts[0][j][lane] + amounts[1][j][lane] + amounts[2][j][lane]
  })
}

// By Cramer's rule, a corner's part grows with the recipe's distance from the opposite edge.
simd fn find_part<limbs>(
  own: Counts,
  lines: Lines,
  areas: Ints,
  amounts: Amounts,
  edit part: Scaled,
  edit declined: Words,
) {
  require 1 <= limbs <= max_limbs
  claim every lane in 0..lanes {
    if declined[lane] == 0 {
      (old declined)[lane] == 0
        and part.holds(
          limbs,
          lane,
          part_for(lines, lane, point_in(own, lane), areas[lane], recipe_in(amounts, limbs, lane)),
        )
    }
  }

  decline_where(edit declined, lane => weight_of(own, lines, lane) > max_weight)
  find_factors(own, areas, edit part.factor)
  for j in 0..limbs { find_sides(lines, amounts, j, edit part.limbs[j]) }
  prove every lane in 0..lanes {
    if declined[lane] == 0 { part.fits(limbs, lane) }
  } by {
    weight_bounds_a_limb(own, lines, amounts, 0, lane)
    weight_bounds_a_limb(own, lines, amounts, 1, lane)
    weight_bounds_a_limb(own, lines, amounts, 2, lane)
  }
}

inline fn size_in(own: Counts, lane: Lane) -> i32 { own[0][lane] + own[1][lane] + own[2][lane] }

inline fn weight_of(own: Counts, lines: Lines, lane: Lane) -> Int {
  Int(lines[0][lane].abs() + lines[1][lane].abs() + lines[2][lane].abs()) * size_in(own, lane)
}

inline fn find_factors(own: Counts, areas: Ints, edit factors: [i32; lanes]) {
  claim every lane in 0..lanes {
    factors[lane] == if areas[lane] < 0 { -size_in(own, lane) } else { size_in(own, lane) }
  }

  each_lane(lane => {
    factors[lane] = if areas[lane] < 0 { -size_in(own, lane) } else { size_in(own, lane) }
  })
}

inline fn find_sides(lines: Lines, amounts: Amounts, j: Int, edit sides: Ints) {
  require 0 <= j < max_limbs
  claim every lane in 0..lanes {
    sides[lane] == side_of(lines, lane, limbs_at(amounts, j, lane))
  }

  each_lane(lane => {
    sides[lane] = dot(lines, lane, amounts[0][j][lane], amounts[1][j][lane], amounts[2][j][lane])
  })
}

spec fn limbs_at(amounts: Amounts, j: Int, lane: Lane) -> Point {
  require 0 <= j < max_limbs

  Point { a: amounts[0][j][lane], b: amounts[1][j][lane], c: amounts[2][j][lane] }
}

proof fn weight_bounds_a_limb(own: Counts, lines: Lines, amounts: Amounts, j: Int, lane: Lane) {
  require 0 <= j < max_limbs, weight_of(own, lines, lane) <= max_weight
  claim (side_of(lines, lane, limbs_at(amounts, j, lane)) * size_in(own, lane)).abs()
    <= max_scaled_limb

  line_size = lines[0][lane].abs() + lines[1][lane].abs() + lines[2][lane].abs()
  prove side_of(lines, lane, limbs_at(amounts, j, lane)).abs() <= Int(line_size) * columns.limb_base
}
