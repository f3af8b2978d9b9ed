fn names_in(answer: Str) -> List<Text> { terms_of(answer).map(each => each.name.utf8_lossy()) }

test "the names are read back from fractions and from percentages" {
  expect names_in(each("Fe 1/18 Nd2Fe14B 17/18", "Fe 5.56% Nd2Fe14B 94.44%")) == ["Fe", "Nd2Fe14B"]
  expect names_in("1 1/4 1/2 1/4 50% 1/2") == ["1", "1/2", "50%"]
  expect names_in("").is_empty()
}

fn shares_in(answer: Str) -> Text {
  Split { parts, whole } = split_of(terms_of(answer).list())
  "{parts[0]} {parts[1]} {parts[2]} of {whole}"
}

test "the exact shares are read back from one, two or three terms" {
  expect shares_in("A 1") == "1 0 0 of 1"
  expect shares_in("A 1/3 B 2/3") == "3 6 0 of 9"
  expect shares_in("A 1/2 B 1/3 C 1/6") == "3 2 1 of 6"
}
