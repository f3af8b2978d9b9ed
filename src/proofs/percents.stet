part of percents

// How far `settled` moves a cut.
spec fn step(cuts: [Cut; 3], at: Int, spare: Int) -> Int {
  require 0 <= at < 3

  if spare < 0 {
    return if cuts[at].hundredths > 1 { spare } else { 0 }
  }

  Int(is_ahead(cuts, 0, at) + is_ahead(cuts, 1, at) + is_ahead(cuts, 2, at) < spare)
}

spec fn is_ahead(cuts: [Cut; 3], other: Int, at: Int) -> Int {
  require 0 <= other < 3, 0 <= at < 3

  (theirs, own) = (cuts[other].loss.value(), cuts[at].loss.value())
  Int(theirs > own or (theirs == own and other < at))
}

proof fn settling(split: Split, cuts: [Cut; 3], spare: Int, settled: [Int; 3]) {
  require is_sound(split),
    spare == full - cuts[0].hundredths - cuts[1].hundredths - cuts[2].hundredths
  require every at in 0..3 { cuts[at].is_of(split.parts[at].value(), split.whole.value()) }
  require every at in 0..3 { settled[at] == cuts[at].hundredths + step(cuts, at, spare) }
  claim is_shared_out(split, settled)
  claim every other: [Int; 3] {
    if is_shared_out(split, other) and are_nearest(split, other) { are_nearest(split, settled) }
  }

  claim every at in 0..3 {
    error_of(split, settled, at) < split.whole.value() * if settled[at] == 9998 { 2 } else { 1 }
  }

  spec whole = split.whole.value()
  prove spare * whole == cuts[0].loss.value() + cuts[1].loss.value() + cuts[2].loss.value()
  prove -2 <= spare <= 2
  prove every other: [Int; 3] {
    if is_shared_out(split, other) and are_nearest(split, other) { are_nearest(split, settled) }
  } by {
    // Both roundings are judged by the cuts' losses, and the largest losses were made up first.
    nearest_is_close(cuts[0], split.parts[0].value(), whole, other[0])
    nearest_is_close(cuts[1], split.parts[1].value(), whole, other[1])
    nearest_is_close(cuts[2], split.parts[2].value(), whole, other[2])
    nearest_is_close(cuts[0], split.parts[0].value(), whole, settled[0])
    nearest_is_close(cuts[1], split.parts[1].value(), whole, settled[1])
    nearest_is_close(cuts[2], split.parts[2].value(), whole, settled[2])
  }
}

// The nearest hundredth is a cut's own or the next, by whether it lost half of one.
proof fn nearest_is_close(cut: Cut, part: Int, whole: Int, hundredths: Int) {
  require cut.is_of(part, whole)
  claim if hundredths.sign() == part.sign() {
    (2 * (hundredths * whole - part * full).abs() <= whole)
      == ((hundredths == cut.hundredths and 2 * cut.loss.value().abs() <= whole)
        or (hundredths == cut.hundredths + 1 and 2 * cut.loss.value() >= whole))
  }
}
