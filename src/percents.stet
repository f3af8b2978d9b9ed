// Shows an answer's shares as percentages, as in `Fe 5.56% Nd2Fe14B 94.44%`.
//
// They're worked out from the finished answer's exact fractions, so its products can't change.
part proofs/percents

import big { Integer }
import ./answer_text { Term, split_of, terms_of }
import ./shares { Split }

// Percentages are counted in hundredths, so this is 100.00%.
const full = 10_000

// Returns the same lines, with a percentage in place of each fraction.
pub fn shown(answers: [u8]) -> List<u8> {
  var out = List<u8>()
  for answer in answers.lines() {
    add_terms(terms_of(answer).list(), edit out)
    out.push('\n')
  }

  out
}

// The first `count` names of an answer, each with its percentage.
spec fn text_of(terms: [Term], hundredths: [Int; 3], count: Int) -> [u8] {
  decreases count

  if not (0 < count <= 3 and count <= terms.size) { return [] }
  last = terms[count - 1].name + " " + percentage(hundredths[count - 1])
  if count == 1 { last } else { text_of(terms, hundredths, count - 1) + " " + last }
}

spec fn percentage(hundredths: Int) -> [u8] {
  signed_decimal(hundredths / 100) + "." + zero_padded(hundredths % 100, 2) + "%"
}

fn add_terms(terms: [Term], edit out: List<u8>) {
  claim if terms.size > 0 {
    out == old out + text_of(terms, hundredths_of(split_of(terms)), terms.size)
  } else {
    out == old out
  }

  if terms.is_empty() { return }
  hundredths = hundredths_of(split_of(terms))
  for at, term in terms {
    invariant out == old out + text_of(terms, hundredths, at)

    if at > 0 { out.push(' ') }
    out.extend(term.name)
    out.push(' ')
    add_percentage(hundredths[at], edit out)
  }
}

fn add_percentage(hundredths: Int, edit out: List<u8>) {
  require hundredths >= 0
  claim out == old out + percentage(hundredths)

  out.extend_number(hundredths / 100, 10)
  out.extend(['.', '0' + u8(hundredths / 10 % 10), '0' + u8(hundredths % 10), '%'])
}

// Whether the shares are never negative, and sum to one.
spec fn is_sound(split: Split) -> Bool {
  (p, q, r) = (split.parts[0].value(), split.parts[1].value(), split.parts[2].value())
  p >= 0 and q >= 0 and r >= 0 and p + q + r == split.whole.value() and split.whole.value() > 0
}

// Whether they add up to 100.00%, and just the corners that have a share get some of it.
spec fn is_shared_out(split: Split, hundredths: [Int; 3]) -> Bool {
  hundredths[0] + hundredths[1] + hundredths[2] == 10_000
    and every at in 0..3 { hundredths[at].sign() == split.parts[at].value().sign() }
}

// A percentage is off by this many hundredths, divided by the whole.
spec fn error_of(split: Split, hundredths: [Int; 3], at: Int) -> Int {
  require 0 <= at < 3

  (hundredths[at] * split.whole.value() - split.parts[at].value() * 10_000).abs()
}

spec fn are_nearest(split: Split, hundredths: [Int; 3]) -> Bool {
  every at in 0..3 { 2 * error_of(split, hundredths, at) <= split.whole.value() }
}

// Rounds each share to the nearest hundredth, unless the total would then be wrong or a product
// would be left with nothing.
fn hundredths_of(split: Split) -> [Int; 3] {
  claim if is_sound(split) { is_shared_out(split, result) }
  claim if is_sound(split) {
    every other: [Int; 3] {
      if is_shared_out(split, other) and are_nearest(split, other) { are_nearest(split, result) }
    }
  }

  // None is off by a hundredth, except that 99.98% may be off by less than two.
  claim if is_sound(split) {
    every at in 0..3 {
      error_of(split, result, at) < split.whole.value() * if result[at] == 9998 { 2 } else { 1 }
    }
  }

  Split { parts, whole } = split
  cuts = [cut(parts[0], whole), cut(parts[1], whole), cut(parts[2], whole)]
  spare = full - cuts[0].hundredths - cuts[1].hundredths - cuts[2].hundredths
  hundredths = [settled(cuts, 0, spare), settled(cuts, 1, spare), settled(cuts, 2, spare)]
  proof if is_sound(split) { settling(split, cuts, spare, hundredths) }
  hundredths
}

// A share that's been rounded down, or up if it's only a trace. It lost loss / whole hundredths.
data Cut { hundredths: Int, loss: Integer }

spec fn Cut.is_of(self, part: Int, whole: Int) -> Bool {
  @hundredths * whole + @loss.value() == part * full
    and @hundredths.sign() == part.sign()
    and @loss.value().abs() < whole
    and (@loss.value() >= 0 or @hundredths == 1)
}

fn cut(part: Integer, whole: Integer) -> Cut {
  claim if 0 <= part.value() and 0 < whole.value() { result.is_of(part.value(), whole.value()) }

  division = part.mul_int(full).div_rem_floor(whole) else panic("a denominator isn't zero")
  hundredths = division.quotient.to_int() else panic("a share is at most one")
  if hundredths == 0 and not part.is_zero() {
    return Cut { hundredths: 1, loss: division.remainder.sub(whole) }
  }

  Cut { hundredths, loss: division.remainder }
}

// The spare hundredths go to the shares that lost most, and to the first of those that tie.
fn settled(cuts: [Cut; 3], at: Size, spare: Int) -> Int {
  claim result == cuts[at].hundredths + step(cuts, at, spare)

  Cut { hundredths, loss } = cuts[at]

  // Two traces can take one too many between them, which the third share pays for.
  if spare < 0 {
    return if hundredths > 1 { hundredths + spare } else { hundredths }
  }

  ahead = [0, 1, 2].count(other => {
    order = cuts[other].loss.compare(loss)
    order > 0 or (order == 0 and other < at)
  })

  hundredths + Int(ahead < spare)
}
