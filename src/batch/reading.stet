// Reads a batch of lines into columns of amounts. It takes three unsigned decimals such as `14`,
// `0.25` or `2.5e-07`, and declines any other line, which is left to the general parser.
import hint
import masks
import ./columns { Column, Words, each_lane, lanes }

// The text has to have this many bytes before its first line and after its last. Whatever they are,
// they're loaded along with the lines and then masked off.
pub const margin = 128

// The most limbs that an amount can have. Its point takes up one of the digits.
pub const max_limbs = 3

pub data Lines {
  count: Int = 0,
  starts: [Int; lanes + 1] = [0; lanes + 1],  // The one after the last is where that line ends.
  fields: [Fields; 3] = [Fields {}; 3],
  declined: Words = [0; lanes],  // This isn't zero for a line that the batch can't answer.
}

// Where the first, second or third number is in each line.
data Fields {
  end: [Int; lanes] = [0; lanes],
  size: [Int; lanes] = [0; lanes],
  point: [Int; lanes] = [0; lanes],  // how far after its start the next `.` is
  tail: Words = [0; lanes],          // its last eight bytes

  // To line up the three numbers, each is read as if zeros followed its digits. These count bits
  // back from the end of those zeros.
  zeros_bits: [Int; lanes] = [0; lanes],
  point_bits: [Int; lanes] = [0; lanes],
  start_bits: [Int; lanes] = [0; lanes],
}

inline fn is_in_field(byte: u8) -> Bool {
  (byte != ' ') & (byte != '\t') & (byte != '\r') & (byte != '\n')
}

// Finds up to `lanes` lines in `text[start..end]`, which has to end with a newline.
pub simd fn Lines.scan(edit self, text: [u8], start: Size, end: Size) {
  require margin <= start < end <= text.size - margin

  var at = start, lane = 0
  while lane < lanes and at < end {
    window = text[at - 32..at + 128]
    @starts[lane] = at
    near = masks.bitmask_x64(k => window[32 + k] == '\n').trailing_zeros()
    far = masks.bitmask_x64(k => window[96 + k] == '\n').trailing_zeros()
    size = near + (far & -(near >> 6))
    if size == 128 {
      hint.cold_path()
      for edit field in @fields { (field.end[lane], field.size[lane]) = (at, 0) }
      at += text[at..].find_or_end('\n') + 1
      lane += 1
      continue
    }

    // The first two fields and the start of the third are found from the line's start.
    filled = masks.bitmask_x64(k => is_in_field(window[32 + k]))
    points = masks.bitmask_x64(k => window[32 + k] == '.')
    var edges = filled ^ (filled <<% 1), bounds = [0; 6]
    for k in 0..5 {
      bounds[k] = edges.trailing_zeros()
      edges = masks.clear_first_set_bit(edges)
    }

    // The last field is found from the line's end. If that isn't the third, the third gets no size.
    ending = u64(masks.bitmask_x32(k => is_in_field(window[size + k]))) << 32
    blanks = ending.leading_zeros() & 31
    last_start = size - blanks - (~(ending <<% blanks)).leading_zeros()
    is_third = (last_start == bounds[4]) & (last_start < 64)
    bounds[5] = if is_third { size - blanks } else { bounds[4] }

    for f in 0..3 {
      (from, to) = (bounds[2 * f], bounds[2 * f + 1])
      @fields[f].end[lane] = at + to
      @fields[f].size[lane] = to - from
      @fields[f].point[lane] = (points >> (from & 63)).trailing_zeros()
      @fields[f].tail[lane] = window.load_be64(24 + to)
    }

    at += size + 1
    lane += 1
  }

  @count = lane
  @starts[lane] = at
  for unused in lane..lanes {
    for edit field in @fields { (field.end[unused], field.size[unused]) = (start, 0) }
  }
}

// Lines up the decimal places of each line's numbers, and returns how many limbs the longest needs.
pub simd fn Lines.align(edit self) -> Int {
  var widest = [0; 8]
  for row in 0..lanes / 8 {
    for k in 0..8 {
      lane = 8 * row + k
      shapes = [@fields[0].shape(lane), @fields[1].shape(lane), @fields[2].shape(lane)]
      places = max(shapes[0].places, max(shapes[1].places, shapes[2].places))
      var width = 0, fewest_digits = 1
      for shape in shapes {
        width = max(width, shape.size +% places -% shape.places)
        fewest_digits = min(fewest_digits, shape.digits)
      }

      is_usable = (width <= 8 * max_limbs) & (fewest_digits > 0)
      @declined[lane] = u64(not is_usable)
      widest[k] = max(widest[k], if is_usable { width } else { 0 })
      for f in 0..3 {
        shape = shapes[f]
        zeros = if is_usable { places -% shape.places } else { 0 }
        @fields[f].end[lane] +%= zeros -% shape.exponent_size
        @fields[f].zeros_bits[lane] = zeros *% 8
        @fields[f].point_bits[lane] = (zeros +% shape.after_point) *% 8
        @fields[f].start_bits[lane] = (zeros +% shape.digits) *% 8
      }
    }
  }

  var width = 1
  for each in widest { width = max(width, each) }
  width.ceil_div(8)
}

// `size` and `digits` leave out the exponent. With no point, all the digits count as after it.
data Shape { size: Int, digits: Int, after_point: Int, places: Int, exponent_size: Int }

inline fn Fields.shape(self, lane: Int) -> Shape {
  // An exponent such as `e-07` has to have its sign and two digits, as C and Python write it.
  tail = @tail[lane]
  marks = (tail | 0x2000_0000) & 0xffff_0000
  (is_negative, is_positive) = (marks == 0x652d_0000, marks == 0x652b_0000)
  (tens, ones) = (((tail >> 8) & 0xff) ^ 0x30, (tail & 0xff) ^ 0x30)
  has_exponent = (is_negative | is_positive) & (max(tens, ones) <= 9)
  magnitude = if has_exponent { Int(10 * tens + ones) } else { 0 }
  exponent_size = if has_exponent { 4 } else { 0 }

  size = @size[lane] -% exponent_size
  has_point = @point[lane] < size
  digits = if has_point { size -% 1 } else { size }
  fraction = if has_point { digits -% @point[lane] } else { 0 }
  Shape {
    size,
    digits,
    after_point: if has_point { fraction } else { digits },
    places: if is_negative { fraction +% magnitude } else { fraction -% magnitude },
    exponent_size,
  }
}

// For each element, the limbs of its amount.
pub type Amounts = [[Column; max_limbs]; 3]

// Converts the digits of lines that have been aligned, and declines any that has another character.
pub simd fn Lines.convert<limbs>(
  edit self,
  text: [u8],
  edit words: [[Words; max_limbs]; 3],
  edit amounts: Amounts,
) {
  for f in 0..3 {
    for lane in 0..lanes {
      end = @fields[f].end[lane]
      window = text[end - 8 * limbs..end]
      for j in 0..limbs { words[f][j][lane] = window.load_be64(8 * (limbs - 1 - j)) }
    }
  }

  for f in 0..3 {
    each_lane(lane => {
      var faults = u64(0)
      for j in 0..limbs {
        // The digits before the point move over by a byte, to close the gap.
        word = words[f][j][lane]
        moved = (word >> 8)
          | if j + 1 < limbs { words[f][min(j + 1, limbs - 1)][lane] <<% 56 } else { 0 }
        before_point = bits_from(@fields[f].point_bits[lane] -% 64 * j)
        closed = (moved & before_point) | (word & ~before_point)
        kept = bits_from(@fields[f].zeros_bits[lane] -% 64 * j)
          & ~bits_from(@fields[f].start_bits[lane] -% 64 * j)
        digits = (closed ^ 0x3030_3030_3030_3030) & kept
        faults |= digits | (digits +% 0x7676_7676_7676_7676)
        amounts[f][j][lane] = value_of(digits)
      }

      @declined[lane] |= faults & 0x8080_8080_8080_8080
    })
  }
}

// Returns a word with only the bits at this position and above.
inline fn bits_from(position: Int) -> u64 {
  shift = max(position, 0)
  if shift < 64 { u64.max_value() <<% (shift & 63) } else { 0 }
}

// Each byte holds a digit. Neighbors are joined into pairs, then fours and then all eight.
inline fn value_of(digits: u64) -> F64 {
  pairs = digits -% ((digits >> 8) & 0x00ff_00ff_00ff_00ff) *% (0x100 - 10)
  fours = pairs -% ((pairs >> 16) & 0x0000_ffff_0000_ffff) *% (0x1_0000 - 100)
  columns.float_of((fours & 0xffff_ffff) + (fours >> 32) * 10_000)
}
