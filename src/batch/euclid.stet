// Greatest common divisors for a column of fractions at once, by Euclid's algorithm on floats.
//
// Taking any whole multiple of one number from the other keeps their common divisors. So a quotient
// may be rough, as long as the remainder is exact, and a fused multiply-add sees to that.
import ./columns { Column, each_lane, exact_sum, lanes }

pub data WideColumn { high: Column = [0.0; lanes], low: Column = [0.0; lanes] }

// Steps on numbers below this need no `low` half and no division.
const narrow_limit = F64(1 << 50)

// Sets each divisor to the greatest common divisor of the part and the whole, or to a number of at
// least 2^50 if it's that large. Both have to be positive, and below `wide_limit`.
pub simd fn find_divisors(parts: WideColumn, wholes: WideColumn, edit divisors: Column) {
  var x = copy wholes, y = copy parts
  while is_any_wide(x.high, y.high) {
    take_wide_step(edit x, y)
    take_wide_step(edit y, x)
  }

  divisors = x.high
  reduce_narrow(edit divisors, y.high)
}

type Row = [F64; 8]

inline fn any_in(row: Row, test: fn(F64) -> Bool) -> Bool {
  var found: u32 = 0
  for k in 0..8 {
    found |= if test(row[k]) { u32(1) << k } else { 0 }
  }

  found != 0
}

// Whether any pair that hasn't reached zero is past `narrow_limit`.
inline fn is_any_wide(xs: Column, ys: Column) -> Bool {
  var largest = [0.0; 8]
  for r in 0..8 {
    for k in 0..8 {
      (x, y) = (xs[8 * r + k], ys[8 * r + k])
      size = if x * y != 0.0 { x.abs() + y.abs() } else { 0.0 }
      largest[k] = if size > largest[k] { size } else { largest[k] }
    }
  }

  any_in(largest, size => size >= narrow_limit)
}

// The remainder of one float by another is always exact. The tiny term changes no divisor but zero,
// and the quotient is then finite, so that x is left as it is.
inline fn take_wide_step(edit x: WideColumn, y: WideColumn) {
  var quotients = [0.0; lanes]
  each_lane(lane => { quotients[lane] = x.high[lane] / (y.high[lane] + 1e-200) })
  each_lane(lane => {
    quotient = quotients[lane].round_half_even()
    remainder = exact_sum(
      (-quotient).mul_add(y.high[lane], x.high[lane]),
      (-quotient).mul_add(y.low[lane], x.low[lane]),
    )
    (x.high[lane], x.low[lane]) = (remainder.high, remainder.low)
  })
}

// The numbers are scaled by this power of two, so that a rough quotient by zero is finite too.
const scale = 1.0 / (F64(1 << 60) * F64(1 << 60))

inline fn reduce_narrow(edit xs: Column, ys: Column) {
  var x = [[0.0; 8]; 8], y = [[0.0; 8]; 8]
  for r in 0..8 {
    for k in 0..8 {
      (x[r][k], y[r][k]) = (xs[8 * r + k] * scale, ys[8 * r + k] * scale)
    }
  }

  loop {
    for _ in 0..2 {
      for r in 0..8 {
        for k in 0..8 { x[r][k] = rough_remainder(x[r][k], y[r][k]) }
      }

      for r in 0..8 {
        for k in 0..8 { y[r][k] = rough_remainder(y[r][k], x[r][k]) }
      }
    }

    var unfinished = [0.0; 8]
    for r in 0..8 {
      for k in 0..8 { unfinished[k] += (x[r][k] * y[r][k]).abs() }
    }

    if not any_in(unfinished, product => product != 0.0) { break }
  }

  for r in 0..8 {
    for k in 0..8 { xs[8 * r + k] = (x[r][k] + y[r][k]).abs() * (1.0 / scale) }
  }
}

// Subtracting a float's bits from these gives its reciprocal, to within about 5%.
const reciprocal_bits: u64 = 0x7fde_6238_22fc_16e6

// Adding this to a number below 2^51 rounds it to a whole one.
const rounder = F64(3 << 51)

inline fn rough_remainder(x: F64, y: F64) -> F64 {
  reciprocal = F64.from_bits(reciprocal_bits -% y.bits())
  (rounder - x.mul_add(reciprocal, rounder)).mul_add(y, x)
}
