// Prints a batch's answers. The lines are written backward, from the end of a buffer. So a name or
// a number can be stored at its full width, and what comes before it overwrites the padding.
import ./columns { Words, each_lane, lanes, word_of }
import ./reading { max_limbs }
import ./splitting { Reduced }

// A product as a batch needs it, in one piece of a cache line. It has the packed formula, and at
// its end the name, with a space on each side.
pub type Label = [u8; label_size]
const label_size = 32
const max_name_size = label_size - 10

// The top byte of the formula's word has the size of the name and its spaces. A name that doesn't
// fit gets a formula of no atoms, so that any triangle which has it is declined.
pub fn label_of(name: Str, packed_formula: u64) -> Label {
  var label = [u8(' '); label_size]
  if name.size > max_name_size {
    label.store_le64(0, 0)
  } else {
    label.store_le64(0, packed_formula | (u64(name.size + 2) << 56))
    label[label_size - 1 - name.size..label_size - 1].copy_from(name)
  }

  label
}

// A number's digits, eight to a word, and how many are left without the leading zeros.
pub data Digits {
  words: [Words; max_limbs + 1] = [[0; lanes]; max_limbs + 1],
  count: [Int; lanes] = [0; lanes],
}

pub simd fn Digits.set<width>(edit self, number: Reduced) {
  each_lane(lane => {
    var top = u64(1) << 56, count = 0
    for j in 0..width {
      digits = digits_of(word_of(number[j][lane]))
      @words[j][lane] = digits | 0x3030_3030_3030_3030
      top = if digits != 0 { digits } else { top }
      count = if digits != 0 { 8 * j } else { count }
    }

    @count[lane] = count + 8 - (top.trailing_zeros() >> 3)
  })
}

// Returns a limb's eight digits, with the first in the lowest byte. It's cut into fours, then pairs
// and then digits, and each division is done by a multiplication that's exact in its range.
inline fn digits_of(limb: u64) -> u64 {
  high = (limb *% 109_951_163) >> 40
  fours = (limb <<% 32) -% high *% ((10_000 << 32) - 1)
  hundreds = ((fours *% 10_486) >> 20) & 0x7f_0000_007f
  pairs = (fours <<% 16) -% hundreds *% ((100 << 16) - 1)
  tens = ((pairs *% 103) >> 10) & 0x000f_000f_000f_000f
  (pairs <<% 8) -% tens *% ((10 << 8) - 1)
}

// A corner's term of each answer, such as `Fe 1/18`.
pub data Terms {
  products: [u32; lanes] = [0; lanes],
  numerator: Digits = Digits {},
  denominator: Digits = Digits {},
}

const max_line_size = 3 * (label_size + 16 * (max_limbs + 1) + 1)
pub const buffer_size = lanes * max_line_size + 32

// Writes these lanes' answers at the end of the buffer, and returns where they start.
pub simd fn write_lines<width>(
  terms: [Terms; 3],
  labels: [Label],
  from: Int,
  to: Int,
  edit buffer: [u8; buffer_size],
) -> Int {
  require 0 <= from <= to <= lanes

  var at = buffer_size
  for lane in reverse from..to {
    edit line = buffer[at - max_line_size..at]
    var end = max_line_size - 1
    line[end] = '\n'
    for corner in reverse 0..3 {
      end = write_number<width>(terms[corner].denominator, lane, end, edit line) - 1
      line[end] = '/'
      end = write_number<width>(terms[corner].numerator, lane, end, edit line)
      label = labels[terms[corner].products[lane]]
      line[end - label_size..end].copy_from(label)
      end -= label[7]
    }

    // The line doesn't start with a space.
    at -= max_line_size - end - 1
  }

  at
}

inline fn write_number<width>(digits: Digits, lane: Int, end: Int, edit line: [u8]) -> Int {
  edit place = line[end - 8 * width..end]
  for j in 0..width { place.store_le64(8 * (width - 1 - j), digits.words[j][lane]) }
  end - digits.count[lane]
}

test "a limb's digits are the library's" (number: u32) {
  limb = each(u64(number) % 100_000_000, u64(number) % 10_000 * 10_000 + 9999, 99_999_999)
  expect (digits_of(limb) | 0x3030_3030_3030_3030).le_bytes() == limb.zero_pad(8).bytes
}
