fn listed(text: Str) -> List<Energy> {
  numbers = text.words().map(word => decimals.parse(word))
  scale = scale_of(numbers)
  numbers.map(number => Energy(number, scale))
}

test "the heads keep the largest energy's first 21 places" {
  expect listed("-1.5 0 2.5e-20 -5e-324").map(energy => energy.head)
    == [-150_000_000_000_000_000_000, 0, 2, 0]
  expect listed("{"9".repeat(50)} 1").map(energy => energy.head) == [head_limit - 1, 0]
}

test "a long energy doesn't make the others long" {
  long = "1".repeat(5000)
  for energy in listed("{each("0.{long}", long)} -0.38 7e-999 0")[1..] {
    expect (energy.tail?.digits.magnitude.bit_length() else 0) <= 6
  }
}

test "tails can outweigh the heads" {
  [one, third, more] = listed("1 0.{"3".repeat(40)} 0.{"3".repeat(39)}4") else panic("three")
  expect sign_of_sum([Term { energy: one, weight: -1 }, Term { energy: third, weight: 3 }]) == -1
  expect sign_of_sum([Term { energy: one, weight: -1 }, Term { energy: more, weight: 3 }]) == 1
  expect third.compare(more) == -1 and third.compare(third) == 0
}
