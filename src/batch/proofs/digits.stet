part of digits

import ../../numerals { is_digits, value_of }

spec fn is_spelling(word: u64, limb: Int) -> Bool {
  opaque

  is_digits(bytes_of(word)) and value_of(bytes_of(word)) == limb
}

spec fn has_fours(words: Spelled, lane: Lane, limb: Int) -> Bool {
  words.load_le32(8 * lane) == limb / 10_000 and words.load_le32(8 * lane + 4) == limb % 10_000
}

spec fn has_pairs(words: Spelled, k: Int, four: Int) -> Bool {
  require 0 <= k < 2 * lanes

  if four < 10_000 {
    words.load_le16(4 * k) == four / 100 and words.load_le16(4 * k + 2) == four % 100
  }
}

spec fn has_digits(words: Spelled, k: Int, pair: Int) -> Bool {
  require 0 <= k < 4 * lanes

  if pair < 100 {
    words[2 * k] == '0' + pair / 10 and words[2 * k + 1] == '0' + pair % 10
  }
}

proof fn cuts_spell_a_limb(limb: Limb, fours: Spelled, pairs: Spelled, words: Spelled, lane: Lane) {
  require has_fours(fours, lane, limb)
  require every k in 0..2 * lanes { has_pairs(pairs, k, fours.load_le32(4 * k)) }
  require every k in 0..4 * lanes { has_digits(words, k, pairs.load_le16(2 * k)) }
  claim is_spelling(words.load_le64(8 * lane), limb)

  cuts_spell_a_four(Int(limb) / 10_000, pairs, words, 2 * lane)
  cuts_spell_a_four(Int(limb) % 10_000, pairs, words, 2 * lane + 1)
  text = words[8 * lane..8 * lane + 8]
  loaded_word_has_bytes(words, 8 * lane)
  prove bytes_of(words.load_le64(8 * lane)) == text
}

proof fn cuts_spell_a_four(four: Int, pairs: Spelled, words: Spelled, half: Int) {
  require 0 <= four < 10_000, 0 <= half < 2 * lanes, has_pairs(pairs, half, four)
  require has_digits(words, 2 * half, pairs.load_le16(4 * half))
  require has_digits(words, 2 * half + 1, pairs.load_le16(4 * half + 2))
  claim every at in 4 * half..4 * half + 4 { '0' <= words[at] <= '9' }
  claim four
    == 1000 * (words[4 * half] - 48)
      + 100 * (words[4 * half + 1] - 48)
      + 10 * (words[4 * half + 2] - 48)
      + (words[4 * half + 3] - 48)
}

spec fn word_in(limb_words: [Spelled; max_limbs + 1], j: Int, lane: Lane) -> u64 {
  require 0 <= j <= max_limbs

  limb_words[j].load_le64(8 * lane)
}

spec fn is_gathered(
  words: [u64; (max_limbs + 1) * lanes],
  limb_words: [Spelled; max_limbs + 1],
  width: Int,
  lane: Lane,
) -> Bool {
  require 2 <= width <= max_limbs + 1

  words[width * lane] == word_in(limb_words, width - 1, lane)
    and words[width * lane + 1] == word_in(limb_words, width - 2, lane)
    and (width < 3 or words[width * lane + 2] == word_in(limb_words, width - 3, lane))
    and (width < 4 or words[width * lane + 3] == word_in(limb_words, 0, lane))
}

// How many digits the highest word that isn't all zeros has, with the words below it.
spec fn digit_count(limb_words: [Spelled; max_limbs + 1], width: Int, lane: Lane) -> Int {
  require 1 <= width <= max_limbs + 1

  top = word_in(limb_words, width - 1, lane)
  if width > 1 and top == zeros { return digit_count(limb_words, width - 1, lane) }
  8 * width - leading_zeros_in(top)
}

// The lane's lowest words, with the highest of them first.
spec fn joined(limb_words: [Spelled; max_limbs + 1], width: Int, lane: Lane) -> [u8] {
  require 0 <= width <= max_limbs + 1
  claim result.size == 8 * width

  if width == 0 { return [] }
  bytes_of(word_in(limb_words, width - 1, lane)) + joined(limb_words, width - 1, lane)
}

proof fn words_spell_the_number(
  number: Reduced,
  limb_words: [Spelled; max_limbs + 1],
  width: Int,
  lane: Lane,
) {
  require 1 <= width <= max_limbs + 1
  require every j in 0..width { is_spelling(word_in(limb_words, j, lane), number[j][lane]) }
  claim is_digits(joined(limb_words, width, lane))
  claim value_of(joined(limb_words, width, lane)) == number_in(number, width, lane)

  top = word_in(limb_words, width - 1, lane)
  if width > 1 {
    words_spell_the_number(number, limb_words, width - 1, lane)
    numerals.digits_join(bytes_of(top), joined(limb_words, width - 1, lane))
    power_of_sum(10, 16, 8)
  }
}

proof fn zeros_come_first(limb_words: [Spelled; max_limbs + 1], width: Int, lane: Lane) {
  require 1 <= width <= max_limbs + 1

  spec start = 8 * width - digit_count(limb_words, width, lane)
  claim 0 <= start <= 8 * width
  claim every at in 0..start { joined(limb_words, width, lane)[at] == '0' }
  claim start == 8 * width or joined(limb_words, width, lane)[start] != '0'

  top = word_in(limb_words, width - 1, lane)
  if width > 1 and top == zeros { zeros_come_first(limb_words, width - 1, lane) }
}

proof fn limbs_spell_the_number(
  digits: Digits,
  number: Reduced,
  limb_words: [Spelled; max_limbs + 1],
  width: Int,
  lane: Lane,
) {
  require 2 <= width <= max_limbs + 1, number_in(number, width, lane) > 0
  require every j in 0..width { is_spelling(word_in(limb_words, j, lane), number[j][lane]) }
  require is_gathered(digits.words, limb_words, width, lane)
  require digits.count[lane] == digit_count(limb_words, width, lane)
  claim digits.spells(width, lane, number_in(number, width, lane))

  text = joined(limb_words, width, lane)
  prove digits.padded(width, lane) == text by { unfold joined(limb_words, width, lane) 5 }

  words_spell_the_number(number, limb_words, width, lane)
  zeros_come_first(limb_words, width, lane)
  if digits.count[lane] == 0 { numerals.zeros_are_zero(text) }
  numerals.dropping_zeros(text, 8 * width - digits.count[lane])
}
