// Reads a batch's fields into columns of amounts. It takes unsigned decimals such as `14`, `0.25`
// or `2.5e-07`, and declines a line with any other, which is left to the general parser.
import ../geometry { Point }
import ./columns { Lane, Limbs, Words, each_half, each_lane, join_limbs, lanes, limb_of }
import ./layout { Fields, Layout }

// The most limbs that an amount can have. Its point takes up one of the digits.
pub const max_limbs = 3
const max_width = 8 * max_limbs

// For each element, the limbs of its amount.
pub type Amounts = [[Limbs; max_limbs]; 3]

pub spec fn amount_in(amount: [Limbs; max_limbs], limbs: Int, lane: Lane) -> Int {
  join_limbs(limbs, amount[0][lane], amount[1][lane], amount[2][lane], 0)
}

pub spec fn recipe_in(amounts: Amounts, limbs: Int, lane: Lane) -> Point {
  Point {
    a: amount_in(amounts[0], limbs, lane),
    b: amount_in(amounts[1], limbs, lane),
    c: amount_in(amounts[2], limbs, lane),
  }
}

type Counts = [i16; lanes]

// How the first, second or third number of each line is written.
pub data Numbers {
  end: Counts = [0; lanes],  // This and `size` leave out any exponent.
  size: Counts = [0; lanes],
  digits: Counts = [0; lanes],
  after_point: Counts = [0; lanes],  // With no point, that's all the digits.
  places: Counts = [0; lanes],  // The number is its digits divided by 10^places.
  zeros: Counts = [0; lanes],  // It's read as if these followed it, to line it up with the others.
}

// Lines up the decimal places of each line's numbers, and returns how many limbs the longest needs,
// or 0 if none is usable. It sets `declined`, which isn't zero for a line that the batch can't
// answer.
pub simd fn align(fields: [Fields; 3], edit numbers: [Numbers; 3], edit declined: Words) -> Int {
  for f in 0..3 { numbers[f].measure(fields[f]) }

  var places = [i16.min_value(); lanes], widths = [i16(0); lanes]
  for number in numbers {
    for lane in 0..lanes { places[lane] = max(places[lane], number.places[lane]) }
  }

  for edit number in numbers {
    for lane in 0..lanes {
      number.zeros[lane] = places[lane] -% number.places[lane]
      width = if number.digits[lane] > 0 {
        number.size[lane] +% number.zeros[lane]
      } else {
        i16.max_value()
      }

      widths[lane] = max(widths[lane], width)
    }
  }

  // A line that's declined is still loaded, so its numbers are kept near its start.
  for edit number in numbers {
    for lane in 0..lanes {
      number.end[lane] = if widths[lane] <= max_width {
        number.end[lane] +% number.zeros[lane]
      } else {
        0
      }
    }
  }

  var widest = i16(0)
  for lane in 0..lanes {
    widest = max(widest, if widths[lane] <= max_width { widths[lane] } else { 0 })
  }

  each_lane(lane => { declined[lane] = u64(widths[lane] > max_width) })
  Int(widest).ceil_div(8)
}

inline fn Numbers.measure(edit self, fields: Fields) {
  for lane in 0..lanes {
    // An exponent such as `e-07` has to have its sign and two digits, as C and Python write it.
    marks = u16(fields.tail[lane] >> 16) | 0x2000
    figures = u16.wrap(fields.tail[lane]) ^ 0x3030
    (tens, ones) = (figures >> 8, figures & 0xff)
    has_exponent = ((marks == 0x652d) | (marks == 0x652b)) & (max(tens, ones) <= 9)
    magnitude = if has_exponent { i16(10 * tens + ones) } else { 0 }
    exponent_size: i16 = if has_exponent { 4 } else { 0 }

    size = i16(fields.size[lane]) - exponent_size
    point = i16(fields.point[lane])
    digits = if point < size { size - 1 } else { size }
    fraction = if point < size { digits - point } else { 0 }
    @end[lane] = i16(fields.end[lane]) - exponent_size
    @size[lane] = size
    @digits[lane] = digits
    @after_point[lane] = if point < size { fraction } else { digits }
    @places[lane] = if marks == 0x652d { fraction + magnitude } else { fraction - magnitude }
  }
}

// Converts numbers that have been aligned, and declines any with a character that isn't a digit.
// `words` is only room to work in.
pub simd fn Numbers.convert<limbs>(
  self,
  text: [u8],
  lines: Layout,
  edit words: [Words; max_limbs + 1],
  edit amount: [Limbs; max_limbs],
  edit declined: Words,
) {
  require lines.starts[lines.count] <= text.size - layout.margin

  for lane in 0..lines.count {
    end = lines.starts[lane] +% @end[lane]
    window = text[end - 8 * limbs..end]
    for j in 0..limbs { words[j][lane] = window.load_be64(8 * (limbs - 1 - j)) }
  }

  for j in 0..limbs {
    @convert_limb(i16(8 * j), words[j], words[j + 1], edit amount[j], edit declined)
  }
}

// `word` is the eight bytes that end `offset` bytes before the number's zeros do.
simd fn Numbers.convert_limb(
  self,
  offset: i16,
  word: Words,
  before: Words,
  edit limbs: Limbs,
  edit declined: Words,
) {
  var zeros_at = [i16(0); lanes], point_at = [i16(0); lanes], start_at = [i16(0); lanes]
  for lane in 0..lanes {
    zeros = @zeros[lane] -% offset
    zeros_at[lane] = bit_of(zeros)
    point_at[lane] = bit_of(zeros +% @after_point[lane])
    start_at[lane] = bit_of(zeros +% @digits[lane])
  }

  var digits = [u64(0); lanes]
  each_lane(lane => {
    // The digits before the point move over by a byte, to close the gap.
    moved = (word[lane] >> 8) | (before[lane] <<% 56)
    closed = word[lane] ^ ((word[lane] ^ moved) & bits_from(point_at[lane]))
    kept = bits_from(zeros_at[lane]) ^ bits_from(start_at[lane])
    digits[lane] = (closed ^ 0x3030_3030_3030_3030) & kept
  })

  each_lane(lane => {
    declined[lane] |= (digits[lane] | (digits[lane] +% 0x7676_7676_7676_7676))
      & 0x8080_8080_8080_8080
  })

  join_digits(digits, edit limbs)
}

inline fn bit_of(byte: i16) -> i16 { max(byte, 0) <<% 3 }

// Returns a word with only the bits at this position and above.
inline fn bits_from(position: i16) -> u64 {
  shift = u64(u16.wrap(position))
  if shift < 64 { u64.max_value() <<% Int(shift) } else { 0 }
}

// Each byte holds a digit. Neighbors are joined into pairs, then fours and then all eight.
inline fn join_digits(digits: Words, edit limbs: Limbs) {
  var halves = [u32(0); 2 * lanes]
  each_lane(lane => {
    halves[2 * lane] = u32.wrap(digits[lane])
    halves[2 * lane + 1] = u32.wrap(digits[lane] >> 32)
  })

  each_half(k => {
    halves[k] -%= ((halves[k] >> 8) & 0x00ff_00ff) *% (0x100 - 10)
  })

  each_half(k => { halves[k] -%= (halves[k] >> 16) *% (0x1_0000 - 100) })
  each_lane(lane => {
    limbs[lane] = limb_of(u32.wrap(u64(halves[2 * lane]) + u64(halves[2 * lane + 1]) * 10_000))
  })
}
