// Facts about whole numbers that are written in decimal. Only proofs use these.

pub spec fn is_digits(text: [u8]) -> Bool {
  every byte in text { '0' <= byte <= '9' }
}

pub spec fn value_of(text: [u8]) -> Int { value_of_digits(text, 10) }

pub proof fn digits_join(front: [u8], back: [u8]) {
  claim value_of(front + back) == value_of(front) * Int(10).power(back.size) + value_of(back)

  if back.size > 0 { digits_join(front, back[..back.size - 1]) }
}

pub proof fn zeros_are_zero(text: [u8]) {
  require every byte in text { byte == '0' }
  claim value_of(text) == 0

  if text.size > 0 { zeros_are_zero(text[..text.size - 1]) }
}

// Without its leading zeros, a number is as the library prints it.
pub proof fn dropping_zeros(text: [u8], start: Int) {
  require is_digits(text), 0 <= start < text.size, text[start] != '0'
  require every at in 0..start { text[at] == '0' }
  claim text[start..] == signed_decimal(value_of(text))

  zeros_are_zero(text[..start])
  digits_join(text[..start], text[start..])
  one_decimal(text[start..])
}

// A number's last digits, with their leading zeros, are those that follow the 1 of a power of ten
// that's added to them.
pub proof fn low_digits_follow(high: Int, low: Int, count: Int) {
  require high > 0, count >= 0, 0 <= low < Int(10).power(count)
  decreases count
  claim signed_decimal(Int(10).power(count) + low).size == count + 1
  claim signed_decimal(high * Int(10).power(count) + low)
    == signed_decimal(high) + signed_decimal(Int(10).power(count) + low)[1..]

  if count > 0 { low_digits_follow(high, low / 10, count - 1) }
}

pub proof fn trailing_zeros(text: [u8], size: Int) {
  require 0 <= size <= text.size, every at in size..text.size { text[at] == '0' }
  claim value_of(text) == value_of(text[..size]) * Int(10).power(text.size - size)

  zeros_are_zero(text[size..])
  digits_join(text[..size], text[size..])
}

pub proof fn digits_are_bounded(text: [u8]) {
  require is_digits(text)
  claim value_of(text) < Int(10).power(text.size)

  if text.size > 0 { digits_are_bounded(text[..text.size - 1]) }
}
