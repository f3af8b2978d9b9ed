part of reading

import ../../decimals { says, without_point }
import ../../lines as line_rules
import ../../numerals { is_digits, value_of }

// ## Lining up

// Whether the number is this field's, padded to this many places, and fits in the limbs.
spec fn Number.is_padded(self, field: Field, places: Int, limbs: Int) -> Bool {
  plain = measured(field)
  @digits == plain.digits
    and @after_point == plain.after_point
    and @places == plain.places
    and @zeros == places - plain.places
    and @end == plain.end + @zeros
    and @digits > 0
    and @zeros >= 0
    and plain.size + @zeros <= 8 * limbs
}

spec fn is_aligned(fields: [Fields; 3], numbers: [Numbers; 3], limbs: Int, lane: Lane) -> Bool {
  opaque

  places = Int(numbers[0].places[lane]) + numbers[0].zeros[lane]
  numbers[0].at(lane).is_padded(fields[0].at(lane), places, limbs)
    and numbers[1].at(lane).is_padded(fields[1].at(lane), places, limbs)
    and numbers[2].at(lane).is_padded(fields[2].at(lane), places, limbs)
}

// ## Exponents

spec fn is_exponent(tail: u32, value: Int) -> Bool {
  (mark, sign, tens, ones) = (tail >> 24, (tail >> 16) & 0xff, (tail >> 8) & 0xff, tail & 0xff)
  magnitude = 10 * (Int(tens) - '0') + (Int(ones) - '0')
  (mark == 'e' or mark == 'E')
    and '0' <= tens <= '9'
    and '0' <= ones <= '9'
    and ((sign == '-' and value == -magnitude) or (sign == '+' and value == magnitude))
}

proof fn tail_is_an_exponent(text: [u8], value: Int) {
  require text.size == 4, is_exponent(text.load_be32(0), value)
  claim (text[0] == 'e' or text[0] == 'E') and parsed_int(text[1..]) == value
}

// ## From words to limbs

spec fn are_figures(word: u64) -> Bool {
  every k in 0..8 { byte_of(word, k) <= 9 }
}

// Whether the word has a digit's value in each byte, with the last digit lowest, and they make the
// limb.
spec fn is_limb(limb: Int, word: u64) -> Bool {
  opaque

  are_figures(word)
    and limb
      == byte_of(word, 0)
        + 10 * byte_of(word, 1)
        + 100 * byte_of(word, 2)
        + 1000 * byte_of(word, 3)
        + 10_000 * byte_of(word, 4)
        + 100_000 * byte_of(word, 5)
        + 1_000_000 * byte_of(word, 6)
        + 10_000_000 * byte_of(word, 7)
}

proof fn joining_makes_a_limb(word: u64) {
  require are_figures(word)
  claim is_limb(
    join_fours(
      join_pairs(join_singles(u32.wrap(word))),
      join_pairs(join_singles(u32.wrap(word >> 32))),
    ),
    word,
  )

  (low, high) = (u32.wrap(word), u32.wrap(word >> 32))
  prove every k in 0..4 {
    byte_of(low, k) == byte_of(word, k) and byte_of(high, k) == byte_of(word, k + 4)
  }

  joining_makes_a_four(low)
  joining_makes_a_four(high)
}

proof fn joining_makes_a_four(half: u32) {
  require every k in 0..4 { byte_of(half, k) <= 9 }
  claim join_pairs(join_singles(half))
    == byte_of(half, 0)
      + 10 * byte_of(half, 1)
      + 100 * byte_of(half, 2)
      + 1000 * byte_of(half, 3) by bits
}

spec fn Number.digits_at(self, offset: i16, word: u64, before: u64) -> u64 {
  opaque

  (zeros_at, point_at, start_at) = @bits_at(offset)
  digits_between(word, before, zeros_at, point_at, start_at)
}

spec fn is_loaded(
  words: [Words; max_limbs + 1],
  lane: Lane,
  limbs: Int,
  text: [u8],
  end: Int,
) -> Bool {
  8 * limbs <= end <= text.size
    and limbs >= 1
    and words[0][lane] == text.load_be64(end - 8)
    and (limbs < 2 or words[1][lane] == text.load_be64(end - 16))
    and (limbs < 3 or words[2][lane] == text.load_be64(end - 24))
}

spec fn Number.fits(self, limbs: Int) -> Bool {
  0 <= @zeros
    and 0 <= @after_point <= @digits
    and @zeros + @digits + Int(@after_point < @digits) <= 8 * limbs
}

// The number's digit that's i places from the end of its zeros, which are at `end` in the text.
spec fn Number.figure(self, text: [u8], end: Int, i: Int) -> Int {
  if not (@zeros <= i < @zeros + @digits) { return 0 }
  (text.get(end - 1 - i - Int(i >= @zeros + @after_point)) else 0) ^ '0'
}

// Whether the limb is made of the number's eight digits from place i up.
spec fn Number.has_limb(self, text: [u8], end: Int, i: Int, limb: Int) -> Bool {
  opaque

  (every k in i..i + 8 { @figure(text, end, k) <= 9 })
    and limb
      == @figure(text, end, i)
        + 10 * @figure(text, end, i + 1)
        + 100 * @figure(text, end, i + 2)
        + 1000 * @figure(text, end, i + 3)
        + 10_000 * @figure(text, end, i + 4)
        + 100_000 * @figure(text, end, i + 5)
        + 1_000_000 * @figure(text, end, i + 6)
        + 10_000_000 * @figure(text, end, i + 7)
}

spec fn is_converted(
  number: Number,
  text: [u8],
  start: Int,
  amount: [Limbs; max_limbs],
  limbs: Int,
  lane: Lane,
) -> Bool {
  opaque

  end = start + number.end
  if number.fits(limbs) and 0 <= start <= text.size <= 1 << 56 {
    number.has_limb(text, end, 0, amount[0][lane])
      and (limbs < 2 or number.has_limb(text, end, 8, amount[1][lane]))
      and (limbs < 3 or number.has_limb(text, end, 16, amount[2][lane]))
  }
}

proof fn bytes_between(word: u64, before: u64, zeros: i16, point: i16, start: i16, k: Int) {
  require -16 <= zeros <= point <= start <= max_width, 0 <= k < 8
  claim byte_of(digits_between(word, before, bit_of(zeros), bit_of(point), bit_of(start)), k)
    == if not (zeros <= k < start) {
      0
    } else if k < point {
      byte_of(word, k) ^ '0'
    } else if k < 7 {
      byte_of(word, k + 1) ^ '0'
    } else {
      byte_of(before, 0) ^ '0'
    } by bits
}

proof fn loading_reverses(text: [u8], end: Int, k: Int) {
  require 8 <= end <= text.size, 0 <= k < 8
  claim byte_of(text.load_be64(end - 8), k) == text[end - 1 - k]
}

proof fn a_word_converts(
  number: Number,
  text: [u8],
  end: Int,
  limbs: Int,
  offset: i16,
  word: u64,
  before: u64,
  limb: Int,
) {
  require number.fits(limbs), limbs <= max_limbs, 8 * limbs <= end <= text.size
  require offset == 0 or offset == 8 or offset == 16, offset < 8 * limbs
  require word == text.load_be64(end - offset - 8)
  require offset + 8 == 8 * limbs or before == text.load_be64(end - offset - 16)
  require is_limb(limb, number.digits_at(offset, word, before))
  claim number.has_limb(text, end, offset, limb)

  figures = number.digits_at(offset, word, before)
  zeros = number.zeros - offset
  (point, start) = (zeros + number.after_point, zeros + number.digits)
  prove every k in 0..8 { byte_of(figures, k) == number.figure(text, end, offset + k) } by {
    bytes_between(word, before, zeros, point, start, k)
    loading_reverses(text, end - offset, k)
    if k < 7 { loading_reverses(text, end - offset, k + 1) }
    if offset + 8 < 8 * limbs { loading_reverses(text, end - offset - 8, 0) }
  }
}

proof fn words_convert_the_text(
  number: Number,
  text: [u8],
  start: Int,
  words: [Words; max_limbs + 1],
  amount: [Limbs; max_limbs],
  limbs: Int,
  lane: Lane,
) {
  require 1 <= limbs <= max_limbs
  require if 0 <= start <= 1 << 56 { is_loaded(words, lane, limbs, text, start + number.end) }
  require is_limb(amount[0][lane], number.digits_at(0, words[0][lane], words[1][lane]))
  require limbs < 2 or is_limb(amount[1][lane], number.digits_at(8, words[1][lane], words[2][lane]))
  require limbs < 3
    or is_limb(amount[2][lane], number.digits_at(16, words[2][lane], words[3][lane]))
  claim is_converted(number, text, start, amount, limbs, lane)

  end = start + number.end
  if number.fits(limbs) and 0 <= start <= 1 << 56 {
    a_word_converts(number, text, end, limbs, 0, words[0][lane], words[1][lane], amount[0][lane])
    if limbs > 1 {
      a_word_converts(number, text, end, limbs, 8, words[1][lane], words[2][lane], amount[1][lane])
    }

    if limbs > 2 {
      a_word_converts(number, text, end, limbs, 16, words[2][lane], words[3][lane], amount[2][lane])
    }
  }
}

// ## From limbs to amounts

// Whether the number's figures are these characters, from the last one back.
spec fn Number.has_figures(self, text: [u8], end: Int, characters: [u8]) -> Bool {
  characters.size == @zeros + @digits and @zeros >= 0 and every i in 0..characters.size {
    @figure(text, end, i) == characters[characters.size - 1 - i] ^ '0'
  }
}

// The value of all but the last few digits.
spec fn front_value(digits: [u8], dropped: Int) -> Int {
  value_of(digits[..(digits.size - dropped).clamp(0, digits.size)])
}

proof fn a_limb_joins(number: Number, text: [u8], end: Int, digits: [u8], i: Int, limb: Int) {
  require number.has_figures(text, end, digits), i >= 0, number.has_limb(text, end, i, limb)
  claim every k in i..min(i + 8, digits.size) { digits[digits.size - 1 - k].is_digit() }
  claim front_value(digits, i) == limb + 100_000_000 * front_value(digits, i + 8)

  prove every k in i..i + 8 {
    front_value(digits, k) == number.figure(text, end, k) + 10 * front_value(digits, k + 1)
      and (k >= digits.size or digits[digits.size - 1 - k].is_digit())
  } by {
    a_figure_joins(digits, k, number.figure(text, end, k))
  }
}

proof fn a_figure_joins(digits: [u8], k: Int, figure: Int) {
  require k >= 0,
    figure <= 9,
    figure == if k < digits.size { Int(digits[digits.size - 1 - k] ^ '0') } else { 0 }
  claim k >= digits.size or digits[digits.size - 1 - k].is_digit()
  claim front_value(digits, k) == figure + 10 * front_value(digits, k + 1)
}

proof fn limbs_join(
  number: Number,
  text: [u8],
  start: Int,
  digits: [u8],
  amount: [Limbs; max_limbs],
  limbs: Int,
  lane: Lane,
) {
  require 1 <= limbs <= max_limbs, number.fits(limbs), 0 <= start <= text.size <= 1 << 56
  require is_converted(number, text, start, amount, limbs, lane),
    number.has_figures(text, start + number.end, digits)
  claim is_digits(digits) and value_of(digits) == amount_in(amount, limbs, lane)

  end = start + number.end
  a_limb_joins(number, text, end, digits, 0, amount[0][lane])
  if limbs > 1 { a_limb_joins(number, text, end, digits, 8, amount[1][lane]) }
  if limbs > 2 { a_limb_joins(number, text, end, digits, 16, amount[2][lane]) }
}

proof fn limbs_make_an_amount(
  text: [u8],
  start: Int,
  line: [u8],
  field: Field,
  number: Number,
  places: Int,
  amount: [Limbs; max_limbs],
  limbs: Int,
  lane: Lane,
) {
  require 1 <= limbs <= max_limbs,
    text.size <= 1 << 56,
    appears_at(text, line, start),
    field.is_marked(line)
  require number.is_padded(field, places, limbs),
    is_converted(number, text, start, amount, limbs, lane)
  claim says(line[field.span().from..field.end], amount_in(amount, limbs, lane), -places)

  from = field.span().from
  word = line[from..field.end]
  (exponent_size, exponent) = exponent_in(field.tail)
  mark = word.size - exponent_size
  point = min(Int(field.point), mark)
  if exponent_size > 0 { tail_is_an_exponent(word[mark..], exponent) }

  plain = without_point(word[..mark], point)
  digits = plain + repeated_byte('0', number.zeros)
  figures_skip_the_point(number, text, start + from, word[..mark], point)
  limbs_join(number, text, start, digits, amount, limbs, lane)
  decimals.unsigned_word(word, point, mark, exponent)
  numerals.trailing_zeros(digits, plain.size)
}

proof fn figures_skip_the_point(number: Number, text: [u8], from: Int, mantissa: [u8], point: Int) {
  require appears_at(text, mantissa, from), 0 <= point <= mantissa.size, number.zeros >= 0
  require number.digits == mantissa.size - Int(point < mantissa.size)
  require number.after_point
    == if point < mantissa.size { mantissa.size - point - 1 } else { mantissa.size }
  claim number.has_figures(
    text,
    from + mantissa.size + number.zeros,
    without_point(mantissa, point) + repeated_byte('0', number.zeros),
  )
}

proof fn limbs_make_the_recipe(
  text: [u8],
  lines: Layout,
  numbers: [Numbers; 3],
  amounts: Amounts,
  limbs: Int,
  lane: Lane,
) {
  require 1 <= limbs <= max_limbs, text.size <= 1 << 56
  require has_fields(text, lines.starts, lines.fields, lane),
    is_aligned(lines.fields, numbers, limbs, lane)
  require is_converted(numbers[0].at(lane), text, lines.starts[lane], amounts[0], limbs, lane)
  require is_converted(numbers[1].at(lane), text, lines.starts[lane], amounts[1], limbs, lane)
  require is_converted(numbers[2].at(lane), text, lines.starts[lane], amounts[2], limbs, lane)
  claim has_amounts(line_at(text, lines.starts, lane), amounts, limbs, lane)

  (start, line) = (lines.starts[lane], line_at(text, lines.starts, lane))
  (first, second, third) =
    (lines.fields[0].at(lane), lines.fields[1].at(lane), lines.fields[2].at(lane))
  places = Int(numbers[0].places[lane]) + numbers[0].zeros[lane]
  line_rules.three_words(line, first.span(), second.span(), third.span())
  limbs_make_an_amount(
    text,
    start,
    line,
    first,
    numbers[0].at(lane),
    places,
    amounts[0],
    limbs,
    lane,
  )
  limbs_make_an_amount(
    text,
    start,
    line,
    second,
    numbers[1].at(lane),
    places,
    amounts[1],
    limbs,
    lane,
  )
  limbs_make_an_amount(
    text,
    start,
    line,
    third,
    numbers[2].at(lane),
    places,
    amounts[2],
    limbs,
    lane,
  )
  prove Reading { recipe: recipe_in(amounts, limbs, lane), unit: -places }.is_of(line)
}
