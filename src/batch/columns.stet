// Recipes are answered in batches, with one recipe in each *lane* of some columns of numbers. Each
// step is then a loop over the lanes, which compiles to vector instructions.
//
// Amounts and shares are whole numbers. Floats have the only fast division in a vector, so they
// find what a share reduces to. They only propose it, and integers then confirm it.

pub const lanes = 64
pub type Lane = Int where 0 <= it < lanes
pub type LaneCount = Int where 0 <= it <= lanes
pub type Column = [F64; lanes]
pub type Words = [u64; lanes]
pub type Ints = [Int; lanes]

// A long number is cut into *limbs* of eight decimal digits, with the lowest first.
pub const limb_base = 100_000_000
pub type Limb = i32 where 0 <= it < limb_base
pub type Limbs = [Limb; lanes]

// A lane that's been declined may hold anything, so this takes any number.
pub inline fn limb_of(number: u32) -> Limb { i32(min(number, limb_base - 1)) }

// The number that the first `count` of these limbs make.
pub spec fn join_limbs(count: Int, first: Int, second: Int, third: Int, fourth: Int) -> Int {
  first
    + (if count > 1 { second * limb_base } else { 0 })
    + (if count > 2 { third * limb_base * limb_base } else { 0 })
    + (if count > 3 { fourth * limb_base * limb_base * limb_base } else { 0 })
}

// Calls `step` for each lane, in rows of 64 bytes, which is what gets a version for AVX-512.
// The processor only overlaps the rows of a short step, so a long calculation is cut into several.
pub inline fn each_lane(step: fn(Int)) {
  for row in 0..lanes / 8 {
    for k in 0..8 { step(8 * row + k) }
  }
}

// A lane's word in `declined` isn't zero if its line has to be answered some other way.
pub inline fn decline_where(edit declined: Words, is_unusable: fn(Int) -> Bool) {
  claim every lane in 0..lanes {
    (declined[lane] == 0) == ((old declined)[lane] == 0 and not is_unusable(lane))
  }

  each_lane(lane => {
    invariant every k in 0..lanes {
      declined[k] == if k < lane and is_unusable(k) { 1 } else { (old declined)[k] }
    }

    declined[lane] = if is_unusable(lane) { 1 } else { declined[lane] }
  })
}

// The same, for a step whose numbers all have 32 bits.
pub inline fn each_narrow_lane(step: fn(Int)) {
  for row in 0..lanes / 16 {
    for k in 0..16 { step(16 * row + k) }
  }
}

// The same, for the 32-bit halves of a column of words.
pub inline fn each_half(step: fn(Int)) {
  for row in 0..lanes / 8 {
    for k in 0..16 { step(16 * row + k) }
  }
}

// The whole number high + low, where `high` is the nearest float to it. It's exact below
// `wide_limit`, since every `low` that arises is then below 2^53.
pub data Wide { high: F64, low: F64 }
pub const wide_limit = 1e31

// Returns a + b, for whole numbers where b is below 2^53 (Dekker's sum).
pub inline fn exact_sum(a: F64, b: F64) -> Wide {
  high = a + b
  Wide { high, low: b - (high - a) }
}

// Returns the number times `limb_base`, plus a limb that's below 2^52.
pub inline fn Wide.with_limb(self, limb: F64) -> Wide {
  product = @high * limb_base
  rounded_off = @high.mul_add(limb_base, -product)
  exact_sum(product, @low.mul_add(limb_base, rounded_off) + limb)
}

// The low bits of a float that's near this one count in ones. Not every processor can convert a
// vector of 64-bit numbers in another way.
const ones_float = F64(3 << 51)
const ones_bits: u64 = 0x4338_0000_0000_0000

// This is exact for a number that's within 2^51 of zero.
pub inline fn float_of(number: Int) -> F64 {
  F64.from_bits(u64.wrap(number) +% ones_bits) - ones_float
}

// Rounds to the nearest, for a number from 0 to 2^32.
pub inline fn word_of(number: F64) -> u64 { (number + ones_float).bits() & 0xffff_ffff }
