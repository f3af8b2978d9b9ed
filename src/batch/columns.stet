// Recipes are answered in batches, with one recipe in each *lane* of some columns of numbers. Each
// step is then a loop over the lanes, which compiles to vector instructions.
//
// Amounts and shares are whole numbers, which are kept in floats and never rounded. A float holds
// any whole number below 2^53, and floats have the fastest multiplication in a vector.

pub const lanes = 64
pub type Lane = Int where 0 <= it < lanes
pub type LaneCount = Int where 0 <= it <= lanes
pub type Column = [F64; lanes]
pub type Words = [u64; lanes]

// A long number is cut into *limbs* of eight decimal digits, with the lowest first.
pub const limb_base = 1e8

// Calls `step` for each lane, in rows of 64 bytes, which is what gets a version for AVX-512.
// The processor only overlaps the rows of a short step, so a long calculation is cut into several.
pub inline fn each_lane(step: fn(Lane)) {
  for row in 0..lanes / 8 {
    for k in 0..8 { step(8 * row + k) }
  }
}

// The same, for the 32-bit halves of a column of words.
pub inline fn each_half(step: fn(Int)) {
  for row in 0..lanes / 8 {
    for k in 0..16 { step(16 * row + k) }
  }
}

// The whole number high + low, where `high` is the nearest float to it. It's exact below
// `wide_limit`, since every `low` that arises is then below 2^53.
pub data Wide { high: F64, low: F64 }
pub const wide_limit = 1e31

// Returns a + b, for whole numbers where b is below 2^53 (Dekker's sum).
pub inline fn exact_sum(a: F64, b: F64) -> Wide {
  high = a + b
  Wide { high, low: b - (high - a) }
}

// Returns the number times `limb_base`, plus a limb that's below 2^52.
pub inline fn Wide.with_limb(self, limb: F64) -> Wide {
  product = @high * limb_base
  rounded_off = @high.mul_add(limb_base, -product)
  exact_sum(product, @low.mul_add(limb_base, rounded_off) + limb)
}

// From 2^52 up, the low bits of a float count in ones. Not every processor can convert a vector of
// 64-bit numbers in another way.
const ones_float = F64(1 << 52)
const ones_bits: u64 = 0x4330_0000_0000_0000

// The number has to be below 2^52.
pub inline fn float_of(number: u64) -> F64 { F64.from_bits(number | ones_bits) - ones_float }

// Rounds to the nearest, for a number from 0 to 2^32.
pub inline fn word_of(number: F64) -> u64 { (number + ones_float).bits() & 0xffff_ffff }
