// Reads a batch's fields into columns of amounts. It takes unsigned decimals such as `14`, `0.25`
// or `2.5e-07`, and declines a line with any other, which is left to the general parser.
part proofs/reading

import ../geometry { Point }
import ../true_answers { Reading }
import ./columns { Lane, Limb, Limbs, Words, each_half, each_lane, join_limbs, lanes, limb_of }
import ./layout { Field, Fields, Layout, has_fields, line_at }

// The most limbs that an amount can have. Its point takes up one of the digits.
pub const max_limbs = 3
const max_width = 8 * max_limbs

// For each element, the limbs of its amount.
pub type Amounts = [[Limbs; max_limbs]; 3]

pub spec fn amount_in(amount: [Limbs; max_limbs], limbs: Int, lane: Lane) -> Int {
  join_limbs(limbs, amount[0][lane], amount[1][lane], amount[2][lane], 0)
}

pub spec fn recipe_in(amounts: Amounts, limbs: Int, lane: Lane) -> Point {
  Point {
    a: amount_in(amounts[0], limbs, lane),
    b: amount_in(amounts[1], limbs, lane),
    c: amount_in(amounts[2], limbs, lane),
  }
}

type Counts = [i16; lanes]

// How a number is written.
data Number {
  end: i16,  // This and `size` leave out any exponent.
  size: i16,
  digits: i16,
  after_point: i16,  // With no point, that's all the digits.
  places: i16,       // The number is its digits divided by 10^places.
  zeros: i16,        // It's read as if these followed it, to line it up with the others.
}

// The first, second or third number of each line.
pub data Numbers {
  end: Counts = [0; lanes],
  size: Counts = [0; lanes],
  digits: Counts = [0; lanes],
  after_point: Counts = [0; lanes],
  places: Counts = [0; lanes],
  zeros: Counts = [0; lanes],
}

inline fn Numbers.at(self, lane: Lane) -> Number {
  Number {
    end: @end[lane],
    size: @size[lane],
    digits: @digits[lane],
    after_point: @after_point[lane],
    places: @places[lane],
    zeros: @zeros[lane],
  }
}

// The room that a batch is read in.
pub data Reader {
  numbers: [Numbers; 3] = [Numbers {}; 3],
  words: [Words; max_limbs + 1] = [[0; lanes]; max_limbs + 1],
}

// Whether the lane has exactly the amounts that its line says, in some unit.
pub spec fn has_amounts(line: [u8], amounts: Amounts, limbs: Int, lane: Lane) -> Bool {
  opaque

  1 <= limbs <= max_limbs and any unit: Int {
    Reading { recipe: recipe_in(amounts, limbs, lane), unit }.is_of(line)
  }
}

// Returns how many limbs the amounts have, or 0 if no line is usable. It sets `declined`, which
// isn't zero for a line that the batch can't answer.
pub fn Reader.read(
  edit self,
  text: [u8],
  lines: Layout,
  edit amounts: Amounts,
  edit declined: Words,
) -> Int {
  proved require every lane in 0..lines.count { has_fields(text, lines.starts, lines.fields, lane) }
  claim every lane in 0..lines.count {
    if declined[lane] == 0 {
      has_amounts(line_at(text, lines.starts, lane), amounts, result, lane)
    }
  }

  limbs = align(lines.fields, edit @numbers, edit declined)
  match limbs {
    0 => {}
    1 => @convert<1>(text, lines, edit amounts, edit declined)
    2 => @convert<2>(text, lines, edit amounts, edit declined)
    else => @convert<3>(text, lines, edit amounts, edit declined)
  }

  limbs
}

fn Reader.convert<limbs>(
  edit self,
  text: [u8],
  lines: Layout,
  edit amounts: Amounts,
  edit declined: Words,
) {
  require 1 <= limbs <= max_limbs
  proved require every lane in 0..lines.count {
    has_fields(text, lines.starts, lines.fields, lane)
      and (declined[lane] != 0 or is_aligned(lines.fields, @numbers, limbs, lane))
  }

  claim every lane in 0..lines.count {
    if declined[lane] == 0 {
      has_amounts(line_at(text, lines.starts, lane), amounts, limbs, lane)
    }
  }

  @numbers[0].convert<limbs>(text, lines, edit @words, edit amounts[0], edit declined)
  @numbers[1].convert<limbs>(text, lines, edit @words, edit amounts[1], edit declined)
  @numbers[2].convert<limbs>(text, lines, edit @words, edit amounts[2], edit declined)
  prove every lane in 0..lines.count {
    if declined[lane] == 0 {
      has_amounts(line_at(text, lines.starts, lane), amounts, limbs, lane)
    }
  } by {
    limbs_make_the_recipe(text, lines, @numbers, amounts, limbs, lane)
  }
}

// Lines up the decimal places of each line's numbers, and returns how many limbs the longest needs.
simd fn align(fields: [Fields; 3], edit numbers: [Numbers; 3], edit declined: Words) -> Int {
  claim 0 <= result <= max_limbs
  claim every lane in 0..lanes {
    declined[lane] != 0 or (result > 0 and is_aligned(fields, numbers, result, lane))
  }

  numbers[0].measure(fields[0])
  numbers[1].measure(fields[1])
  numbers[2].measure(fields[2])
  var places = [i16(0); lanes], widths = [i16(0); lanes]
  find_places(numbers, edit places)
  find_widths(numbers, places, edit widths)
  numbers[0].pad(places, widths)
  numbers[1].pad(places, widths)
  numbers[2].pad(places, widths)
  decline_wide(widths, edit declined)
  limbs = Int(widest_of(widths)).ceil_div(8)

  limbs
}

inline fn find_places(numbers: [Numbers; 3], edit places: Counts) {
  claim every lane in 0..lanes {
    places[lane]
      == max(numbers[0].places[lane], max(numbers[1].places[lane], numbers[2].places[lane]))
  }

  for lane in 0..lanes {
    places[lane] =
      max(numbers[0].places[lane], max(numbers[1].places[lane], numbers[2].places[lane]))
  }
}

inline fn find_widths(numbers: [Numbers; 3], places: Counts, edit widths: Counts) {
  claim every lane in 0..lanes { widths[lane] == line_width(numbers, lane, places[lane]) }

  for lane in 0..lanes { widths[lane] = line_width(numbers, lane, places[lane]) }
}

inline fn line_width(numbers: [Numbers; 3], lane: Lane, places: i16) -> i16 {
  max(
    numbers[0].at(lane).width(places),
    max(numbers[1].at(lane).width(places), numbers[2].at(lane).width(places)),
  )
}

// How many bytes the number takes when it has this many places.
inline fn Number.width(self, places: i16) -> i16 {
  if @digits > 0 { @size +% (places -% @places) } else { i16.max_value() }
}

inline fn Numbers.pad(edit self, places: Counts, widths: Counts) {
  claim every lane in 0..lanes {
    @at(lane) == (old self).at(lane).padded(places[lane], widths[lane])
  }

  for lane in 0..lanes {
    padded = @at(lane).padded(places[lane], widths[lane])
    (@zeros[lane], @end[lane]) = (padded.zeros, padded.end)
  }
}

// A line that's declined is still loaded, so its numbers are kept near its start.
inline fn Number.padded(self, places: i16, width: i16) -> Number {
  zeros = places -% @places
  Number { ..self, zeros, end: if width <= max_width { @end +% zeros } else { 0 } }
}

inline fn decline_wide(widths: Counts, edit declined: Words) {
  claim every lane in 0..lanes { (declined[lane] == 0) == (widths[lane] <= max_width) }

  each_lane(lane => { declined[lane] = u64(widths[lane] > max_width) })
}

inline fn widest_of(widths: Counts) -> i16 {
  claim 0 <= result <= max_width and every width in widths { width <= result or width > max_width }

  var widest = i16(0)
  for lane in 0..lanes {
    widest = max(widest, if widths[lane] <= max_width { widths[lane] } else { 0 })
  }

  widest
}

inline fn Numbers.measure(edit self, fields: Fields) {
  claim every lane in 0..lanes { @at(lane) == measured(fields.at(lane)) }

  for lane in 0..lanes {
    number = measured(fields.at(lane))
    (@end[lane], @size[lane], @digits[lane]) = (number.end, number.size, number.digits)
    (@after_point[lane], @places[lane], @zeros[lane]) =
      (number.after_point, number.places, number.zeros)
  }
}

inline fn measured(field: Field) -> Number {
  claim never panics

  (exponent_size, exponent) = exponent_in(field.tail)
  size = i16(field.size) - exponent_size
  point = i16(field.point)
  digits = if point < size { size - 1 } else { size }
  fraction = if point < size { digits - point } else { 0 }
  Number {
    end: i16(field.end) - exponent_size,
    size,
    digits,
    after_point: if point < size { fraction } else { digits },
    places: fraction - exponent,
    zeros: 0,
  }
}

// Returns the size and the value of any exponent in a field's last four bytes. One such as `e-07`
// has to have its sign and two digits, as C and Python write it.
inline fn exponent_in(tail: u32) -> (i16, i16) {
  claim never panics
  claim -99 <= result.1 <= 99
  claim (result.0 == 0 and result.1 == 0) or (result.0 == 4 and is_exponent(tail, result.1))

  marks = u16(tail >> 16) | 0x2000
  figures = u16.wrap(tail) ^ 0x3030
  (tens, ones) = (figures >> 8, figures & 0xff)
  has_exponent = ((marks == 0x652d) | (marks == 0x652b)) & (max(tens, ones) <= 9)
  magnitude = if has_exponent { i16(10 * tens + ones) } else { 0 }
  (if has_exponent { 4 } else { 0 }, if marks == 0x652d { -magnitude } else { magnitude })
}

// Converts numbers that have been aligned, and declines any with a character that isn't a digit.
// `words` is only room to work in.
simd fn Numbers.convert<limbs>(
  self,
  text: [u8],
  lines: Layout,
  edit words: [Words; max_limbs + 1],
  edit amount: [Limbs; max_limbs],
  edit declined: Words,
) {
  require lines.starts[lines.count] <= text.size - layout.margin, 1 <= limbs <= max_limbs
  claim every lane in 0..lines.count {
    if declined[lane] == 0 {
      (old declined)[lane] == 0
        and is_converted(@at(lane), text, lines.starts[lane], amount, limbs, lane)
    }
  }

  @load<limbs>(text, lines, edit words)
  @convert_limb(0, words[0], words[1], edit amount[0], edit declined)
  if limbs > 1 {
    @convert_limb(8, words[1], words[2], edit amount[1], edit declined)
  }

  if limbs > 2 {
    @convert_limb(16, words[2], words[3], edit amount[2], edit declined)
  }

  prove every lane in 0..lines.count {
    if declined[lane] == 0 {
      is_converted(@at(lane), text, lines.starts[lane], amount, limbs, lane)
    }
  } by {
    words_convert_the_text(@at(lane), text, lines.starts[lane], words, amount, limbs, lane)
  }
}

inline fn Numbers.load<limbs>(self, text: [u8], lines: Layout, edit words: [Words; max_limbs + 1]) {
  require 1 <= limbs <= max_limbs
  claim every lane in 0..lines.count {
    is_loaded(words, lane, limbs, text, lines.starts[lane] +% @end[lane])
  }

  for lane in 0..lines.count {
    end = lines.starts[lane] +% @end[lane]
    window = text[end - 8 * limbs..end]
    for j in 0..limbs { words[j][lane] = window.load_be64(8 * (limbs - 1 - j)) }
  }
}

// `word` is the eight bytes that end `offset` bytes before the number's zeros do.
simd fn Numbers.convert_limb(
  self,
  offset: i16,
  word: Words,
  before: Words,
  edit limbs: Limbs,
  edit declined: Words,
) {
  claim every lane in 0..lanes {
    if declined[lane] == 0 {
      (old declined)[lane] == 0
        and is_limb(limbs[lane], @at(lane).digits_at(offset, word[lane], before[lane]))
    }
  }

  var zeros_at = [i16(0); lanes], point_at = [i16(0); lanes], start_at = [i16(0); lanes]
  for lane in 0..lanes {
    (zeros_at[lane], point_at[lane], start_at[lane]) = @at(lane).bits_at(offset)
  }

  var digits = [u64(0); lanes]
  each_lane(lane => {
    invariant every done in 0..lane {
      digits[done] == @at(done).digits_at(offset, word[done], before[done])
    }

    digits[lane] =
      digits_between(word[lane], before[lane], zeros_at[lane], point_at[lane], start_at[lane])
  })

  decline_others(digits, edit declined)
  join_digits(digits, edit limbs)
}

// Where in a word the number's zeros, its fraction and its digits end, counting from the low bit.
inline fn Number.bits_at(self, offset: i16) -> (i16, i16, i16) {
  zeros = @zeros -% offset
  (bit_of(zeros), bit_of(zeros +% @after_point), bit_of(zeros +% @digits))
}

inline fn bit_of(byte: i16) -> i16 { max(byte, 0) <<% 3 }

// Returns a digit's value in each byte, if the number's characters are digits.
inline fn digits_between(
  word: u64,
  before: u64,
  zeros_at: i16,
  point_at: i16,
  start_at: i16,
) -> u64 {
  claim never panics

  // The digits before the point move over by a byte, to close the gap.
  moved = (word >> 8) | (before <<% 56)
  closed = word ^ ((word ^ moved) & bits_from(point_at))
  (closed ^ 0x3030_3030_3030_3030) & (bits_from(zeros_at) ^ bits_from(start_at))
}

// Returns a word with only the bits at this position and above.
inline fn bits_from(position: i16) -> u64 {
  shift = u64(u16.wrap(position))
  if shift < 64 { u64.max_value() <<% Int(shift) } else { 0 }
}

inline fn decline_others(digits: Words, edit declined: Words) {
  claim every lane in 0..lanes {
    declined[lane] == (old declined)[lane] | above_nine(digits[lane])
  }

  each_lane(lane => { declined[lane] |= above_nine(digits[lane]) })
}

inline fn above_nine(bytes: u64) -> u64 {
  claim if result == 0 { are_figures(bytes) }

  (bytes | (bytes +% 0x7676_7676_7676_7676)) & 0x8080_8080_8080_8080
}

// Each byte holds a digit. Neighbors are joined into pairs, then fours and then all eight.
inline fn join_digits(digits: Words, edit limbs: Limbs) {
  claim every lane in 0..lanes {
    if are_figures(digits[lane]) { is_limb(limbs[lane], digits[lane]) }
  }

  var halves = [u32(0); 2 * lanes]
  each_lane(lane => {
    invariant every done in 0..lane {
      halves[2 * done] == u32.wrap(digits[done])
        and halves[2 * done + 1] == u32.wrap(digits[done] >> 32)
    }

    halves[2 * lane] = u32.wrap(digits[lane])
    halves[2 * lane + 1] = u32.wrap(digits[lane] >> 32)
  })

  join_halves(edit halves)
  each_lane(lane => {
    invariant every done in 0..lane {
      limbs[done] == join_fours(halves[2 * done], halves[2 * done + 1])
    }

    limbs[lane] = join_fours(halves[2 * lane], halves[2 * lane + 1])
  })

  prove every lane in 0..lanes {
    if are_figures(digits[lane]) { is_limb(limbs[lane], digits[lane]) }
  } by {
    joining_makes_a_limb(digits[lane])
  }
}

inline fn join_halves(edit halves: [u32; 2 * lanes]) {
  claim every k in 0..2 * lanes { halves[k] == join_pairs(join_singles((old halves)[k])) }

  each_half(k => {
    invariant every i in 0..2 * lanes {
      halves[i] == if i < k { join_singles((old halves)[i]) } else { (old halves)[i] }
    }

    halves[k] = join_singles(halves[k])
  })

  spec pairs = halves
  each_half(k => {
    invariant every i in 0..2 * lanes {
      halves[i] == if i < k { join_pairs(pairs[i]) } else { pairs[i] }
    }

    halves[k] = join_pairs(halves[k])
  })
}

inline fn join_singles(half: u32) -> u32 { half -% ((half >> 8) & 0x00ff_00ff) *% (0x100 - 10) }
inline fn join_pairs(half: u32) -> u32 { half -% (half >> 16) *% (0x1_0000 - 100) }

inline fn join_fours(low: u32, high: u32) -> Limb {
  limb_of(u32.wrap(u64(low) + u64(high) * 10_000))
}
