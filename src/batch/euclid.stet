// Greatest common divisors for a column of fractions at once, by Euclid's algorithm on floats.
//
// Taking any whole multiple of one number from the other keeps their common divisors. So a quotient
// may be rough, as long as the remainder is exact, and a fused multiply-add sees to that.
import ./columns { Column, Wide, exact_sum, lanes }

pub data WideColumn { high: Column = [0.0; lanes], low: Column = [0.0; lanes] }

// Steps on numbers below this need no `low` half and no division.
const narrow_limit = F64(1 << 50)

// Sets each divisor to the greatest common divisor of the part and the whole, or to a number of at
// least 2^50 if it's that large. Both have to be positive, and below `wide_limit`.
pub simd fn find_divisors(parts: WideColumn, wholes: WideColumn, edit divisors: Column) {
  var others = [0.0; lanes]
  for first in 0..lanes by 32 {
    reduce_wide(parts, wholes, first, edit divisors, edit others)
  }

  reduce_narrow(edit divisors, others)
}

type Row = [F64; 8]

inline fn any_in(row: Row, test: fn(F64) -> Bool) -> Bool {
  var found: u32 = 0
  for k in 0..8 {
    found |= if test(row[k]) { u32(1) << k } else { 0 }
  }

  found != 0
}

// Takes steps on 32 lanes until each pair is below `narrow_limit`, or has reached zero.
inline fn reduce_wide(
  parts: WideColumn,
  wholes: WideColumn,
  first: Int,
  edit xs: Column,
  edit ys: Column,
) {
  require 0 <= first <= lanes - 32

  var x_high = [[0.0; 8]; 4], x_low = [[0.0; 8]; 4], y_high = [[0.0; 8]; 4], y_low = [[0.0; 8]; 4]
  for r in 0..4 {
    for k in 0..8 {
      lane = first + 8 * r + k
      (x_high[r][k], x_low[r][k]) = (wholes.high[lane], wholes.low[lane])
      (y_high[r][k], y_low[r][k]) = (parts.high[lane], parts.low[lane])
    }
  }

  loop {
    var largest = [0.0; 8]
    for r in 0..4 {
      for k in 0..8 {
        (x, y) = (x_high[r][k], y_high[r][k])
        size = x.abs() + y.abs()
        largest[k] = if x * y != 0.0 and size > largest[k] { size } else { largest[k] }
      }
    }

    if not any_in(largest, size => size >= narrow_limit) { break }
    for r in 0..4 {
      for k in 0..8 {
        y = Wide { high: y_high[r][k], low: y_low[r][k] }
        x = wide_remainder(Wide { high: x_high[r][k], low: x_low[r][k] }, y)
        next_y = wide_remainder(y, x)
        (x_high[r][k], x_low[r][k]) = (x.high, x.low)
        (y_high[r][k], y_low[r][k]) = (next_y.high, next_y.low)
      }
    }
  }

  for r in 0..4 {
    for k in 0..8 {
      (xs[first + 8 * r + k], ys[first + 8 * r + k]) = (x_high[r][k], y_high[r][k])
    }
  }
}

// The remainder of one float by another is always exact. The tiny term changes no divisor but zero,
// and the quotient is then finite, so that x is left as it is.
inline fn wide_remainder(x: Wide, y: Wide) -> Wide {
  quotient = -(x.high / (y.high + 1e-200)).round_half_even()
  exact_sum(quotient.mul_add(y.high, x.high), quotient.mul_add(y.low, x.low))
}

// The numbers are scaled by this power of two, so that a rough quotient by zero is finite too.
const scale = 1.0 / (F64(1 << 60) * F64(1 << 60))

inline fn reduce_narrow(edit xs: Column, ys: Column) {
  var x = [[0.0; 8]; 8], y = [[0.0; 8]; 8]
  for r in 0..8 {
    for k in 0..8 {
      (x[r][k], y[r][k]) = (xs[8 * r + k] * scale, ys[8 * r + k] * scale)
    }
  }

  loop {
    for _ in 0..2 {
      for r in 0..8 {
        for k in 0..8 { x[r][k] = rough_remainder(x[r][k], y[r][k]) }
      }

      for r in 0..8 {
        for k in 0..8 { y[r][k] = rough_remainder(y[r][k], x[r][k]) }
      }
    }

    var unfinished = [0.0; 8]
    for r in 0..8 {
      for k in 0..8 { unfinished[k] += (x[r][k] * y[r][k]).abs() }
    }

    if not any_in(unfinished, product => product != 0.0) { break }
  }

  for r in 0..8 {
    for k in 0..8 { xs[8 * r + k] = (x[r][k] + y[r][k]).abs() * (1.0 / scale) }
  }
}

// Subtracting a float's bits from these gives its reciprocal, to within about 5%.
const reciprocal_bits: u64 = 0x7fde_6238_22fc_16e6

// Adding this to a number below 2^51 rounds it to a whole one.
const rounder = F64(3 << 51)

inline fn rough_remainder(x: F64, y: F64) -> F64 {
  reciprocal = F64.from_bits(reciprocal_bits -% y.bits())
  (rounder - x.mul_add(reciprocal, rounder)).mul_add(y, x)
}
