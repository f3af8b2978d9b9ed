// Prints a batch's answers. The lines are written backward, from the end of a buffer. So a name or
// a number can be stored at its full width, and what comes before it overwrites the padding.
import ./columns { Limbs, each_half, each_lane, lanes }
import ./reading { max_limbs }
import ./reducing { Reduced }

// A product as a batch needs it: the packed formula, and at the end the name, with a space on each
// side. A batch only prints shares that are between 0 and 1, so a fraction always follows.
pub type Label = [u8; label_size]
const label_size = 32
const max_name_size = label_size - 10

// The top byte of the formula's word has the size of the name and its spaces. A name that doesn't
// fit gets a formula of no atoms, so that any triangle which has it is declined.
pub fn label_of(name: Str, packed_formula: u64) -> Label {
  var label = [u8(' '); label_size]
  if name.size > max_name_size {
    label.store_le64(0, 0)
  } else {
    label.store_le64(0, packed_formula | (u64(name.size + 2) << 56))
    label[label_size - 1 - name.size..label_size - 1].copy_from(name)
  }

  label
}

// Each lane's number has `width` words of eight digits, and `count` digits without leading zeros.
pub data Digits {
  words: [u64; (max_limbs + 1) * lanes] = [0; (max_limbs + 1) * lanes],
  count: [u8; lanes] = [0; lanes],
}

// Eight digits for each lane.
pub type Spelled = [u8; 8 * lanes]

// `limb_words` is only room to work in.
pub simd fn Digits.set<width>(
  edit self,
  number: Reduced,
  edit limb_words: [Spelled; max_limbs + 1],
) {
  for j in 0..width { spell(number[j], edit limb_words[j]) }

  var top = [u64(0); lanes], counts = [u64(0); lanes]
  each_lane(lane => {
    var word = limb_words[0].load_le64(8 * lane), count = u64(8)
    for j in 1..width {
      higher = limb_words[j].load_le64(8 * lane)
      word = if higher != zeros { higher } else { word }
      count = if higher != zeros { u64(8 * j + 8) } else { count }
    }

    (top[lane], counts[lane]) = (word ^ zeros, count)
    for j in 0..width {
      @words[width * lane + j] = limb_words[width - 1 - j].load_le64(8 * lane)
    }
  })

  // Vectors can't count trailing zeros. This marks each byte below the first digit, and adds those.
  each_lane(lane => {
    top[lane] = (((top[lane] -% 1) & ~top[lane]) >> 7) & each_byte
  })

  each_lane(lane => {
    @count[lane] = u8.wrap(counts[lane] -% ((top[lane] *% each_byte) >> 56))
  })
}

const each_byte: u64 = 0x0101_0101_0101_0101
const zeros = each_byte * '0'

// Sets each word to a limb's eight digits, with the first in the lowest byte. A limb is cut into
// fours, then pairs and then digits. Each division is a multiplication that's exact in its range.
simd fn spell(limbs: Limbs, edit words: Spelled) {
  each_lane(lane => {
    limb = u64(u32(limbs[lane]))
    high = (limb * 109_951_163) >> 40
    words.store_le64(8 * lane, high | ((limb -% u64(u32.wrap(high)) * 10_000) <<% 32))
  })

  each_half(k => {
    four = words.load_le32(4 * k)
    words.store_le32(4 * k, (four <<% 16) -% ((four *% 5243) >> 19) *% ((100 << 16) - 1))
  })

  for row in 0..lanes / 8 {
    for k in 0..32 {
      pair = words.load_le16(64 * row + 2 * k)
      tens = u16((u32(pair) * 6554) >> 16)
      words.store_le16(64 * row + 2 * k, (pair <<% 8) +% 0x3030 -% tens *% ((10 << 8) - 1))
    }
  }
}

// A corner's term of each answer, such as `Fe 1/18`.
pub data Terms {
  products: [u32; lanes] = [0; lanes],
  numerator: Digits = Digits {},
  denominator: Digits = Digits {},
}

const max_line_size = 3 * (label_size + 16 * (max_limbs + 1) + 1)

// A line is written in a window that would be long enough if every size were as large as a byte
// allows, so that no store needs a guard.
const window_size = 10 * 256
pub const buffer_size = lanes * max_line_size + window_size

// Writes these lanes' answers at the end of the buffer, and returns where they start.
pub simd fn write_lines<width>(
  terms: [Terms; 3],
  labels: [Label],
  from: Int,
  to: Int,
  edit buffer: [u8; buffer_size],
) -> Int {
  require 0 <= from <= to <= lanes

  var at = buffer_size
  for lane in reverse from..to {
    edit line = buffer[at - window_size..at]
    var end = window_size - 1
    line[end] = '\n'
    for corner in reverse 0..3 {
      end = write_number<width>(terms[corner].denominator, lane, end, edit line) - 1
      line[end] = '/'
      end = write_number<width>(terms[corner].numerator, lane, end, edit line)
      label = labels[terms[corner].products[lane]]
      line[end - label_size..end].copy_from(label)
      end -= label[7]
    }

    // The line doesn't start with a space.
    at -= window_size - end - 1
  }

  at
}

inline fn write_number<width>(digits: Digits, lane: Int, end: Int, edit line: [u8]) -> Int {
  edit place = line[end - 8 * width..end]
  for j in 0..width { place.store_le64(8 * j, digits.words[width * lane + j]) }
  end - digits.count[lane]
}

test "a limb's digits are the library's" (number: u32) {
  limb = each(Int(number) % 100_000_000, Int(number) % 10_000 * 10_000 + 9999, 99_999_999)
  var words = [u8(0); 8 * lanes]
  spell([i32(limb); lanes], edit words)
  expect words[..8] == limb.zero_pad(8).bytes
}
