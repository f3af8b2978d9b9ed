// Shows an answer's shares as percentages, as in `Fe 5.56% Nd2Fe14B 94.44%`.
//
// They're worked out from the finished answer's exact fractions, so its products can't change.
import big { Integer }
import ./shares { Share, Split }

// Percentages are counted in hundredths, so this is 100.00%.
const full = 10_000

// Returns the same lines, with a percentage in place of each fraction.
pub fn shown(answers: [u8]) -> List<u8> {
  var out = List<u8>()
  for answer in answers.lines() {
    add_terms(answer.words().list(), edit out)
    out.push('\n')
  }

  out
}

// A name may look like a share, so only a word's position says which it is.
fn add_terms(words: [[u8]], edit out: List<u8>) {
  if words.is_empty() { return }
  hundredths = hundredths_of(split_in(words))
  for term in 0..words.size / 2 {
    if term > 0 { out.push(' ') }
    out.extend(words[2 * term])
    out.push(' ')
    add_percentage(hundredths[term], edit out)
  }
}

fn add_percentage(hundredths: Int, edit out: List<u8>) {
  out.extend_number(hundredths / 100, 10)
  out.extend(['.', '0' + u8(hundredths / 10 % 10), '0' + u8(hundredths % 10), '%'])
}

// Shares sum to one, so the third is what the first two leave.
fn split_in(words: [[u8]]) -> Split {
  first = read_share(words[1])
  second = read_share(if words.size > 2 { words[3] } else { "0" })
  whole = first.denominator.mul(second.denominator)
  (p, q) = (first.numerator.mul(second.denominator), second.numerator.mul(first.denominator))
  Split { parts: [p, q, whole.sub(p).sub(q)], whole }
}

fn read_share(word: [u8]) -> Share {
  (numerator, denominator) = word.cut('/')
  Share { numerator: read_number(numerator), denominator: read_number(denominator else "1") }
}

fn read_number(word: [u8]) -> Integer {
  digits = word.utf8() else panic("a share is written in digits")
  number = big.Nat.parse_decimal(digits, digits.size) else panic("a share is written in digits")
  number.to_integer()
}

// Rounds each share to the nearest hundredth, unless the total would then be wrong or a product
// would be left with nothing.
fn hundredths_of(split: Split) -> [Int; 3] {
  Split { parts, whole } = split
  cuts = [cut(parts[0], whole), cut(parts[1], whole), cut(parts[2], whole)]
  spare = full - cuts[0].hundredths - cuts[1].hundredths - cuts[2].hundredths
  [settled(cuts, 0, spare), settled(cuts, 1, spare), settled(cuts, 2, spare)]
}

// A share that's been rounded down, or up if it's only a trace. It lost loss / whole hundredths.
data Cut { hundredths: Int, loss: Integer }

fn cut(part: Integer, whole: Integer) -> Cut {
  division = part.mul_int(full).div_rem_floor(whole) else panic("a denominator isn't zero")
  hundredths = division.quotient.to_int() else panic("a share is at most one")
  if hundredths == 0 and not part.is_zero() {
    return Cut { hundredths: 1, loss: division.remainder.sub(whole) }
  }

  Cut { hundredths, loss: division.remainder }
}

// The spare hundredths go to the shares that lost most, and to the first of those that tie.
fn settled(cuts: [Cut; 3], at: Size, spare: Int) -> Int {
  Cut { hundredths, loss } = cuts[at]

  // Two traces can take one too many between them, which the third share pays for.
  if spare < 0 {
    return if hundredths > 1 { hundredths + spare } else { hundredths }
  }

  var ahead = 0
  for other in 0..3 {
    order = cuts[other].loss.compare(loss)
    if order > 0 or (order == 0 and other < at) { ahead += 1 }
  }

  hundredths + Int(ahead < spare)
}
