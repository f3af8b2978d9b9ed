// Spells a batch's numerators or denominators in decimal.
part proofs/digits

import ./columns { Lane, Limb, Limbs, Words, each_half, each_lane, lanes }
import ./reading { max_limbs }
import ./reducing { Reduced, number_in }

// Each lane's number has `width` words of eight digits, and `count` digits without leading zeros.
pub data Digits {
  words: [u64; (max_limbs + 1) * lanes] = [0; (max_limbs + 1) * lanes],
  count: [u8; lanes] = [0; lanes],
}

// The lane's words as text, with their leading zeros.
pub spec fn Digits.padded(self, width: Int, lane: Lane) -> [u8] {
  require 2 <= width <= max_limbs + 1
  claim result.size == 8 * width

  bytes_of(@words[width * lane])
    + bytes_of(@words[width * lane + 1])
    + (if width > 2 { bytes_of(@words[width * lane + 2]) } else { [] })
    + (if width > 3 { bytes_of(@words[width * lane + 3]) } else { [] })
}

pub spec fn bytes_of(word: u64) -> [u8] {
  claim result.size == 8
  claim every k in 0..8 { result[k] == byte_of(word, k) }

  range_list(0, 8).map(k => u8.wrap(word >> (8 * k)))
}

pub spec fn Digits.text(self, width: Int, lane: Lane) -> [u8] {
  require 2 <= width <= max_limbs + 1

  @padded(width, lane).last_items(@count[lane])
}

// Whether the lane holds this number, as the library would print it.
pub spec fn Digits.spells(self, width: Int, lane: Lane, number: Int) -> Bool {
  opaque

  require 2 <= width <= max_limbs + 1

  @count[lane] <= 8 * width and @text(width, lane) == signed_decimal(number)
}

// Eight digits for each lane.
pub type Spelled = [u8; 8 * lanes]

// `limb_words` is only room to work in.
pub simd fn Digits.set<width>(
  edit self,
  number: Reduced,
  edit limb_words: [Spelled; max_limbs + 1],
) {
  require 2 <= width <= max_limbs + 1
  claim every lane in 0..lanes {
    if number_in(number, width, lane) > 0 { @spells(width, lane, number_in(number, width, lane)) }
  }

  for j in 0..width { spell(number[j], edit limb_words[j]) }

  gather<width>(limb_words, edit @words)
  count_digits<width>(limb_words, edit @count)
  prove every lane in 0..lanes {
    if number_in(number, width, lane) > 0 { @spells(width, lane, number_in(number, width, lane)) }
  } by {
    limbs_spell_the_number(self, number, limb_words, width, lane)
  }
}

// Puts each lane's words side by side, with the highest first.
inline fn gather<width>(
  limb_words: [Spelled; max_limbs + 1],
  edit words: [u64; (max_limbs + 1) * lanes],
) {
  require 2 <= width <= max_limbs + 1
  claim every lane in 0..lanes { is_gathered(words, limb_words, width, lane) }

  each_lane(lane => {
    invariant every done in 0..lane { is_gathered(words, limb_words, width, done) }

    for j in 0..width {
      words[width * lane + j] = limb_words[width - 1 - j].load_le64(8 * lane)
    }
  })
}

inline fn count_digits<width>(limb_words: [Spelled; max_limbs + 1], edit counts: [u8; lanes]) {
  require 2 <= width <= max_limbs + 1
  claim every lane in 0..lanes { counts[lane] == count_in<width>(limb_words, lane) }

  each_lane(lane => { counts[lane] = count_in<width>(limb_words, lane) })
}

inline fn count_in<width>(limb_words: [Spelled; max_limbs + 1], lane: Lane) -> u8 {
  require 2 <= width <= max_limbs + 1
  claim result == digit_count(limb_words, width, lane)

  var word = limb_words[0].load_le64(8 * lane), count = u64(8)
  for j in 1..width {
    higher = limb_words[j].load_le64(8 * lane)
    word = if higher != zeros { higher } else { word }
    count = if higher != zeros { u64(8 * j + 8) } else { count }
  }

  u8.wrap(count -% leading_zeros_in(word))
}

const each_byte: u64 = 0x0101_0101_0101_0101
const zeros = each_byte * '0'

// Vectors can't count trailing zeros. This marks each byte below the first digit, and adds those.
inline fn leading_zeros_in(word: u64) -> u64 {
  claim result <= 8
  claim every k in 0..8 {
    if k < result {
      byte_of(word, k) == '0'
    } else if k == result {
      byte_of(word, k) != '0'
    } else {
      true
    }
  } by bits

  claim (result == 8) == (word == zeros)

  figures = word ^ zeros
  marks = (((figures -% 1) & ~figures) >> 7) & each_byte
  (marks *% each_byte) >> 56
}

// Sets each word to a limb's eight digits, with the first in the lowest byte. A limb is cut into
// fours, then pairs and then digits. Each division is a multiplication that's exact in its range.
simd fn spell(limbs: Limbs, edit words: Spelled) {
  claim every lane in 0..lanes { is_spelling(words.load_le64(8 * lane), limbs[lane]) }

  cut_into_fours(limbs, edit words)
  spec fours = words
  cut_into_pairs(edit words)
  spec pairs = words
  cut_into_digits(edit words)
  prove every lane in 0..lanes { is_spelling(words.load_le64(8 * lane), limbs[lane]) } by {
    cuts_spell_a_limb(limbs[lane], fours, pairs, words, lane)
  }
}

inline fn cut_into_fours(limbs: Limbs, edit words: Spelled) {
  claim every lane in 0..lanes { has_fours(words, lane, limbs[lane]) }

  each_lane(lane => {
    invariant every done in 0..lane { has_fours(words, done, limbs[done]) }

    words.store_le64(8 * lane, fours_of(limbs[lane]))
  })
}

inline fn fours_of(limb: Limb) -> u64 {
  claim result == Int(limb) / 10_000 + ((Int(limb) % 10_000) << 32)

  high = (u64(u32(limb)) * 109_951_163) >> 40
  (u64(u32(limb)) <<% 32) -% high *% ((10_000 << 32) - 1)
}

inline fn cut_into_pairs(edit words: Spelled) {
  claim every k in 0..2 * lanes { has_pairs(words, k, (old words).load_le32(4 * k)) }

  each_half(k => {
    invariant every done in 0..k { has_pairs(words, done, (old words).load_le32(4 * done)) }
    invariant every at in 4 * k..8 * lanes { words[at] == (old words)[at] }

    words.store_le32(4 * k, pairs_of(words.load_le32(4 * k)))
  })
}

inline fn pairs_of(four: u32) -> u32 {
  claim if four < 10_000 { result == four / 100 + ((four % 100) << 16) }

  (four <<% 16) -% ((four *% 5243) >> 19) *% ((100 << 16) - 1)
}

inline fn cut_into_digits(edit words: Spelled) {
  claim every k in 0..4 * lanes { has_digits(words, k, (old words).load_le16(2 * k)) }

  each_quarter(k => {
    invariant every done in 0..k { has_digits(words, done, (old words).load_le16(2 * done)) }
    invariant every at in 2 * k..8 * lanes { words[at] == (old words)[at] }

    words.store_le16(2 * k, digits_of(words.load_le16(2 * k)))
  })
}

inline fn each_quarter(step: fn(Int)) {
  for row in 0..lanes / 8 {
    for k in 0..32 { step(32 * row + k) }
  }
}

inline fn digits_of(pair: u16) -> u16 {
  claim if pair < 100 { result == '0' + pair / 10 + (('0' + pair % 10) << 8) }

  tens = u16((u32(pair) * 6554) >> 16)
  (pair <<% 8) +% 0x3030 -% tens *% ((10 << 8) - 1)
}

test "a limb's digits are the library's" (number: u32) {
  limb = each(Int(number) % 100_000_000, Int(number) % 10_000 * 10_000 + 9999, 99_999_999)
  var words = [u8(0); 8 * lanes]
  spell([i32(limb); lanes], edit words)
  expect words[..8] == limb.zero_pad(8).bytes
}
