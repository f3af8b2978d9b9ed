// Shows an answer's shares as percentages, as in `Fe 5.56% Nd2Fe14B 94.44%`.
import big { Integer }
import ./shares { Split }

// Percentages are counted in hundredths, so this is 100.00%.
const full = 10_000

// Rounds each share to the nearest hundredth, unless the total would then be wrong or a product
// would be left with nothing.
fn hundredths_of(split: Split) -> [Int; 3] {
  Split { parts, whole } = split
  cuts = [cut(parts[0], whole), cut(parts[1], whole), cut(parts[2], whole)]
  spare = full - cuts[0].hundredths - cuts[1].hundredths - cuts[2].hundredths
  [settled(cuts, 0, spare), settled(cuts, 1, spare), settled(cuts, 2, spare)]
}

// A share that's been rounded down, or up if it's only a trace. It lost loss / whole hundredths.
data Cut { hundredths: Int, loss: Integer }

fn cut(part: Integer, whole: Integer) -> Cut {
  division = part.mul_int(full).div_rem_floor(whole) else panic("a denominator isn't zero")
  hundredths = division.quotient.to_int() else panic("a share is at most one")
  if hundredths == 0 and not part.is_zero() {
    return Cut { hundredths: 1, loss: division.remainder.sub(whole) }
  }

  Cut { hundredths, loss: division.remainder }
}

// The spare hundredths go to the shares that lost most, and to the first of those that tie.
fn settled(cuts: [Cut; 3], at: Size, spare: Int) -> Int {
  Cut { hundredths, loss } = cuts[at]

  // Two traces can take one too many between them, which the third share pays for.
  if spare < 0 {
    return if hundredths > 1 { hundredths + spare } else { hundredths }
  }

  var ahead = 0
  for other in 0..3 {
    order = cuts[other].loss.compare(loss)
    if order > 0 or (order == 0 and other < at) { ahead += 1 }
  }

  hundredths + Int(ahead < spare)
}
