// The form of an answer, and how it's written and read back.
//
// An answer is one line. It has a term for each of one to three products, in order of their names,
// or is blank if its line had no recipe. A term is a name and a share, and one space separates each
// word from the next. A share is a fraction in its lowest terms, or `1`, or else a percentage:
//
//   Fe 1/18 Nd2Fe14B 17/18
//   Nd2Fe14B 1
//   Fe 5.56% Nd2Fe14B 94.44%
//
// Answers are written with fractions, here and for a whole batch in batch/writing.stet. All else
// starts from that text, so that no option can change the products or slow a plain `find`.
// percents.stet reads it back to replace the fractions, and then gaps.stet and margins.stet read
// the names, from either form, before they add to the line.
import big { Integer }
import ./phase_map { Product }
import ./quick_shares
import ./quick_text
import ./shares { Fraction, Share, Split }
import ./true_answers { term }

// The terms of an answer that starts at `start`, with a space before the first one too.
spec fn terms_in(out: [u8], start: Int) -> [u8] {
  if 0 <= start < out.size { " " + out[start..] } else { [] }
}

// Returns the share that it printed.
pub fn add_term(
  product: Product,
  part: Integer,
  whole: Integer,
  start: Size,
  edit out: List<u8>,
) -> ProofOnly<Fraction> {
  proved require start <= out.size, part.value() >= 0, whole.value() > 0
  claim result.equals(part.value(), whole.value())
  claim (old out).is_prefix_of(out)
    and terms_in(out, start) == terms_in(old out, start) + term(product, result)

  share =
    shares.share_of(part, whole) else return proof_only(Fraction { numerator: 0, denominator: 1 })
  add_name(product, start, edit out)
  out.extend(share.numerator.decimal())
  if share.denominator.to_int() != 1 {
    out.push('/')
    out.extend(share.denominator.decimal())
  }

  proof_only(
    Fraction { numerator: share.numerator.value(), denominator: share.denominator.value() }
  )
}

// The same, in machine integers. The divisor is common to the part and the whole.
pub inline fn add_quick_term(
  product: Product,
  part: i128,
  whole: i128,
  divisor: i128,
  start: Size,
  edit out: List<u8>,
) -> ProofOnly<Fraction> {
  proved require start <= out.size, whole > 0
  claim result.equals(part, whole)
  claim (old out).is_prefix_of(out)
    and terms_in(out, start) == terms_in(old out, start) + term(product, result)

  share = quick_shares.share_of(part, whole, divisor)
    else return proof_only(Fraction { numerator: 0, denominator: 1 })
  add_name(product, start, edit out)
  quick_text.write_number(share.numerator, edit out)
  if share.denominator != 1 {
    out.push('/')
    quick_text.write_number(share.denominator, edit out)
  }

  proof_only(Fraction { numerator: share.numerator, denominator: share.denominator })
}

inline fn add_name(product: Product, start: Size, edit out: List<u8>) {
  proved require start <= out.size
  claim (old out).is_prefix_of(out) and start < out.size
  claim terms_in(out, start) == terms_in(old out, start) + " " + product.name + " "

  if out.size > start { out.push(' ') }
  out.extend(product.name)
  out.push(' ')
}

// One product of an answer, as it's written.
pub data Term { name: [u8], share: [u8] }

// Reads an answer whose shares are in either form.
pub fn terms_of(answer: [u8]) -> Terms {
  claim result.remaining() == paired(answer.word_list())

  Terms { words: answer.words() }
}

pub type Terms { words: ByteWordParts }

pub spec fn Terms.remaining(self) -> [Term] { paired(@words.remaining()) }

// A name may look like a share, so only a word's position says which it is.
spec fn paired(words: [[u8]]) -> [Term] {
  range_list(0, words.size / 2).map(at => Term { name: words[2 * at], share: words[2 * at + 1] })
}

pub Terms is Iterator {
  fn next(edit self) -> Term? {
    claim if result is some(first) {
      (old self).remaining() == [first] + @remaining()
    } else {
      (old self).remaining().is_empty()
    }

    Term { name: try @words.next(), share: try @words.next() }
  }
}

// Returns the exact shares of an answer that has fractions. They sum to one, so the third is what
// the first two leave.
pub fn split_of(terms: [Term]) -> Split {
  first = read_share(terms[0].share)
  second = read_share(if terms.size > 1 { terms[1].share } else { "0" })
  whole = first.denominator.mul(second.denominator)
  (p, q) = (first.numerator.mul(second.denominator), second.numerator.mul(first.denominator))
  Split { parts: [p, q, whole.sub(p).sub(q)], whole }
}

fn read_share(word: [u8]) -> Share {
  (numerator, denominator) = word.cut('/')
  Share { numerator: read_number(numerator), denominator: read_number(denominator else "1") }
}

fn read_number(word: [u8]) -> Integer {
  digits = word.utf8() else panic("a share is written in digits")
  number = big.Nat.parse_decimal(digits, digits.size) else panic("a share is written in digits")
  number.to_integer()
}
