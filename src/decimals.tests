fn lined_up(text: Str) -> Text {
  numbers = text.words().map(word => parse(word))
  exponent = common_exponent(numbers)
  numbers.map(number => number.in_units(exponent).decimal()).join(" ")
}

expect lined_up("2 14 1") == "2 14 1"
expect lined_up("0.15 -.775 +3.") == "150 -775 3000"
expect lined_up("2.5e-07 1E2 0") == "25 10000000000 0"
expect lined_up("1200 300.000 -0.00") == "12 3 0"
expect lined_up("0 0e5") == "0 0"
expect lined_up("1e999 20e+998") == "1 2"
expect lined_up("1 0.0000000000000000000000003") == "10000000000000000000000000 3"

test "other words aren't numbers" {
  word = each("", ".", "-", "+-1", "1.2.3", ".-5", "e5", "1e", "1e1.5", "nan", "1/3", "٣")
  expect parse(word) fails :malformed
}

test "an exponent is only called too far in a word that's otherwise a number" {
  exponent = each("1000", "-1000", "+01000", "9".repeat(30), "-" + "9".repeat(30))
  expect parse("{each("1", "0", "-.5")}e{exponent}") fails :far_exponent
  expect parse(each("e{exponent}", "1,5e{exponent}", "1e{exponent}.5")) fails :malformed
}

test "moving the point is the same as changing the exponent" (whole: i32, fraction: u8) {
  digits = Int(fraction).zero_pad(3)
  expect parse("{whole}.{digits}") == parse("{whole}{digits}e-3")
}

test "a whole number keeps its value" (number: Int) {
  expect lined_up("{number} 1") == "{number} 1"
}
