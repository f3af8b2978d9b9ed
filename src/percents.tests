fn rounded(parts: [Int; 3]) -> [Int; 3] {
  [a, b, c] = parts
  hundredths_of(Split {
    parts: [Integer.from_int(a), Integer.from_int(b), Integer.from_int(c)],
    whole: Integer.from_int(a + b + c),
  })
}

test "shares go to the nearest hundredth" {
  expect rounded([1, 17, 0]) == [556, 9444, 0]
  expect rounded([4, 2, 1]) == [5714, 2857, 1429]
  expect rounded([199, 1, 0]) == [9950, 50, 0]
  expect rounded([1, 0, 0]) == [10_000, 0, 0]
}

test "where that wouldn't add up, the share that's nearest to halfway goes the other way" {
  expect rounded([100_030, 200_040, 699_930]) == [1000, 2001, 6999]
  expect rounded([100_070, 200_060, 699_870]) == [1001, 2000, 6999]
}

test "of shares that tie, the first is rounded up" {
  expect rounded([1, 1, 1]) == [3334, 3333, 3333]
  expect rounded([1, 1, 4]) == [1667, 1667, 6666]
  expect rounded([1, 31, 0]) == [313, 9687, 0]
  expect rounded([31, 1, 0]) == [9688, 312, 0]
}

test "a trace isn't rounded to nothing" {
  expect rounded([1, 999_999, 0]) == [1, 9999, 0]
  expect rounded([1, 499_990, 500_009]) == [1, 4999, 5000]
  expect rounded([1, 999_998, 1]) == [1, 9998, 1]
}

// Tries every nearby way to share out 100.00% that leaves no product with nothing, and returns the
// one with the least squared error.
fn closest(parts: [Int; 3]) -> [Int; 3] {
  whole = parts.sum()
  near = parts.map(part => part * 10_000 / whole)
  var ways = List<[Int; 3]>()
  for a in reverse near[0] - 3..=near[0] + 3 {
    for b in reverse near[1] - 3..=near[1] + 3 {
      way = [a, b, 10_000 - a - b]
      if [0, 1, 2].all(at => way[at].sign() == parts[at].sign()) { ways.push(way) }
    }
  }

  ways.min_by(way => [0, 1, 2].sum(at => (way[at] * whole - parts[at] * 10_000).pow(2)))
    else panic("there's always a way")
}

test "the percentages are the closest that add up and show every product" (a: u16, b: u16, c: u16) {
  parts = [Int(a) % each(7, 65_536) + 1, Int(b) % each(7, 65_536), Int(c) * each(0, 1, 1000)]
  expect rounded(parts) == closest(parts)
}

test "both places are written, after a digit, and blank lines stay" {
  expect shown("\nA 1\n\nA 1/200 B 199/200\nA 1/2000 B 1/10 C 1799/2000\n").utf8()
    == "\nA 100.00%\n\nA 0.50% B 99.50%\nA 0.05% B 10.00% C 89.95%\n"
  expect shown("").is_empty()
}

test "a name that looks like a share is left alone" {
  expect shown("1 1/4 1/2 1/4 50% 1/2\n").utf8() == "1 25.00% 1/2 25.00% 50% 50.00%\n"
}
