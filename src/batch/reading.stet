// Reads a batch of lines into columns of amounts. It takes three unsigned decimals such as `14`,
// `0.25` or `2.5e-07`, and declines any other line, which is left to the general parser.
import masks
import ./columns { Column, Lane, Words, each_lane, lanes }

// The text has to have this many bytes before its first line and after its last. Whatever they are,
// they're loaded along with the lines and then masked off.
pub const margin = 64

// The most limbs that an amount can have. Its point takes up one of the digits.
pub const max_limbs = 3

pub data Lines {
  count: Int = 0,
  starts: [Int; lanes + 64] = [0; lanes + 64],  // The one after the last is where that line ends.
  fields: [Fields; 3] = [Fields {}; 3],
  declined: Words = [0; lanes],  // This isn't zero for a line that the batch can't answer.
}

// Where the first, second or third number is in each line.
data Fields {
  end: [Int; lanes] = [0; lanes],
  size: [Int; lanes] = [0; lanes],
  point: [Int; lanes] = [0; lanes],  // how far after its start the next `.` is
  tail: Words = [0; lanes],          // its last eight bytes

  // These are worked out from those above, and `end` and `size` then leave out any exponent.
  digits: [Int; lanes] = [0; lanes],
  after_point: [Int; lanes] = [0; lanes],  // With no point, that's all the digits.
  places: [Int; lanes] = [0; lanes],       // The number is its digits divided by 10^places.

  // To line up the three numbers, each is read as if zeros followed its digits. `end` is then the
  // end of those zeros, and these count bits back from it.
  zeros_bits: [Int; lanes] = [0; lanes],
  point_bits: [Int; lanes] = [0; lanes],
  start_bits: [Int; lanes] = [0; lanes],
}

// Each blank is at the position of its low four bits.
const blanks: [u8; 16] = [' ', 0, 0, 0, 0, 0, 0, 0, 0, '\t', '\n', 0, 0, '\r', 0, 0]

inline fn is_in_field(byte: u8) -> Bool { blanks[byte & 15] != byte }

// Finds up to `lanes` lines in `text[start..end]`, which has to end with a newline, and lines up
// their numbers. Returns how many limbs the longest needs.
pub simd fn Lines.scan(edit self, text: [u8], start: Size, end: Size) -> Int {
  require margin <= start < end <= text.size - margin

  @find_starts(text, start, end)
  for lane in 0..@count { @find_fields(lane, text) }
  for unused in @count..lanes {
    for edit field in @fields { (field.end[unused], field.size[unused]) = (start, 0) }
  }

  @align()
}

inline fn Lines.find_starts(edit self, text: [u8], start: Size, end: Size) {
  @starts[0] = start
  var count = 0, at = start
  while count < lanes and at < end {
    var newlines = masks.bitmask_x64(k => text[at + k] == '\n')
    if end - at < 64 { newlines &= (u64(1) << (end - at)) - 1 }

    // Most blocks have at most three, and storing that many saves a branch that's hard to predict.
    edit next = @starts[count + 1..count + 65]
    found = newlines.count_ones()
    for k in 0..3 {
      next[k] = at + 1 + masks.first_set_bit(newlines)
      newlines = masks.clear_first_set_bit(newlines)
    }

    for k in 3..found {
      next[k] = at + 1 + masks.first_set_bit(newlines)
      newlines = masks.clear_first_set_bit(newlines)
    }

    count += found
    at += 64
  }

  @count = min(count, lanes)
}

inline fn Lines.find_fields(edit self, lane: Lane, text: [u8]) {
  (start, end) = (@starts[lane], @starts[lane + 1] -% 1)

  // The first two fields and the start of the third are found from the line's start.
  head = text[start - 8..start + 64]
  filled = masks.bitmask_x64(k => is_in_field(head[8 + k]))
  points = masks.bitmask_x64(k => head[8 + k] == '.')
  var edges = filled ^ (filled <<% 1), bounds = [0; 5]
  for edit bound in bounds {
    bound = masks.first_set_bit(edges)
    edges = masks.clear_first_set_bit(edges)
  }

  for f in 0..2 {
    (from, to) = (bounds[2 * f], bounds[2 * f + 1])
    @fields[f].set(lane, start + to, to - from, points >> (from & 63), head.load_be64(to))
  }

  // The last field is found from the line's end. If that isn't the third, the third gets no size.
  rear = text[end - 40..end]
  ending = masks.bitmask_x32(k => is_in_field(rear[8 + k]))
  trailing = ending.leading_zeros() & 31
  size = (~(ending <<% trailing)).leading_zeros()
  is_third = end - trailing - size == start + bounds[4]
  @fields[2].set(
    lane,
    end - trailing,
    if is_third and bounds[4] < 64 { size } else { 0 },
    points >> (bounds[4] & 63),
    rear.load_be64(32 - trailing),
  )
}

inline fn Fields.set(edit self, lane: Lane, end: Int, size: Int, points: u64, tail: u64) {
  (@end[lane], @size[lane], @point[lane], @tail[lane]) = (end, size, points.trailing_zeros(), tail)
}

// Lines up the decimal places of each line's numbers, and returns how many limbs the longest needs.
inline fn Lines.align(edit self) -> Int {
  for edit field in @fields { each_lane(lane => field.measure(lane)) }

  var places = [Int.min_value(); lanes], widths = [0; lanes]
  for field in @fields {
    each_lane(lane => { places[lane] = max(places[lane], field.places[lane]) })
  }

  for field in @fields {
    each_lane(lane => {
      width = field.size[lane] +% places[lane] -% field.places[lane]
      widths[lane] = max(widths[lane], if field.digits[lane] > 0 { width } else { Int.max_value() })
    })
  }

  for edit field in @fields {
    each_lane(lane => {
      zeros = if widths[lane] <= 8 * max_limbs { places[lane] -% field.places[lane] } else { 0 }
      field.zeros_bits[lane] = zeros <<% 3
      field.point_bits[lane] = (zeros +% field.after_point[lane]) <<% 3
      field.start_bits[lane] = (zeros +% field.digits[lane]) <<% 3
      field.end[lane] +%= zeros
    })
  }

  var widest = 1
  for lane in 0..lanes {
    @declined[lane] = if widths[lane] <= 8 * max_limbs { 0 } else { 1 }
    widest = max(widest, if widths[lane] <= 8 * max_limbs { widths[lane] } else { 0 })
  }

  widest.ceil_div(8)
}

// Takes any exponent off the field, and counts its digits and places.
inline fn Fields.measure(edit self, lane: Lane) {
  // An exponent such as `e-07` has to have its sign and two digits, as C and Python write it.
  tail = @tail[lane]
  marks = (tail | 0x2000_0000) & 0xffff_0000
  tens = Int((tail >> 8) & 0xff) ^ 0x30
  ones = Int(tail & 0xff) ^ 0x30
  has_exponent = ((marks == 0x652d_0000) | (marks == 0x652b_0000)) & (max(tens, ones) <= 9)
  magnitude = if has_exponent { 10 * tens + ones } else { 0 }
  exponent_size = if has_exponent { 4 } else { 0 }

  size = @size[lane] -% exponent_size
  has_point = @point[lane] < size
  digits = if has_point { size -% 1 } else { size }
  fraction = if has_point { digits -% @point[lane] } else { 0 }
  @end[lane] -%= exponent_size
  @size[lane] = size
  @digits[lane] = digits
  @after_point[lane] = if has_point { fraction } else { digits }
  @places[lane] = if marks == 0x652d_0000 { fraction +% magnitude } else { fraction -% magnitude }
}

// For each element, the limbs of its amount.
pub type Amounts = [[Column; max_limbs]; 3]

// Converts the digits of lines that have been aligned, and declines any that has another character.
pub simd fn Lines.convert<limbs>(
  edit self,
  text: [u8],
  edit words: [[Words; max_limbs]; 3],
  edit amounts: Amounts,
) {
  for f in 0..3 {
    for lane in 0..lanes {
      end = @fields[f].end[lane]
      window = text[end - 8 * limbs..end]
      for j in 0..limbs { words[f][j][lane] = window.load_be64(8 * (limbs - 1 - j)) }
    }
  }

  for f in 0..3 {
    field = @fields[f]
    for j in 0..limbs {
      var digits = [u64(0); lanes]
      each_lane(lane => {
        // The digits before the point move over by a byte, to close the gap.
        word = words[f][j][lane]
        carried = if j + 1 < limbs { words[f][min(j + 1, limbs - 1)][lane] <<% 56 } else { 0 }
        before_point = bits_from(field.point_bits[lane] -% 64 * j)
        closed = word ^ ((word ^ ((word >> 8) | carried)) & before_point)
        kept =
          bits_from(field.zeros_bits[lane] -% 64 * j) ^ bits_from(field.start_bits[lane] -% 64 * j)
        digits[lane] = (closed ^ 0x3030_3030_3030_3030) & kept
      })

      each_lane(lane => {
        @declined[lane] |= (digits[lane] | (digits[lane] +% 0x7676_7676_7676_7676))
          & 0x8080_8080_8080_8080
      })

      join_digits(digits, edit amounts[f][j])
    }
  }
}

// Returns a word with only the bits at this position and above.
inline fn bits_from(position: Int) -> u64 {
  shift = max(position, 0)
  if shift < 64 { u64.max_value() <<% (shift & 63) } else { 0 }
}

// Each byte holds a digit. Neighbors are joined into pairs, then fours and then all eight.
inline fn join_digits(digits: Words, edit limbs: Column) {
  var halves = [u32(0); 2 * lanes]
  each_lane(lane => {
    halves[2 * lane] = u32.wrap(digits[lane])
    halves[2 * lane + 1] = u32.wrap(digits[lane] >> 32)
  })

  columns.each_half(k => {
    halves[k] -%= ((halves[k] >> 8) & 0x00ff_00ff) *% (0x100 - 10)
  })

  columns.each_half(k => { halves[k] -%= (halves[k] >> 16) *% (0x1_0000 - 100) })
  each_lane(lane => {
    limbs[lane] = columns.float_of(u64(halves[2 * lane]) + u64(halves[2 * lane + 1]) * 10_000)
  })
}
