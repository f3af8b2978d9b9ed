import big { Integer }
import random
import ../decimals
import ./layout { margin }

// Returns each line's amounts, or none if it's declined.
fn read(lines: [Text], padding: u8 = '7') -> List<List<Integer>?> {
  pad = List.filled(margin, padding)
  text = concat([pad, lines.join("\n"), "\n", pad])
  var found = Layout {}, reader = Reader {}, declined = [u64(0); lanes]
  var amounts: Amounts = [[[0; lanes]; max_limbs]; 3]
  found.find(text, margin, text.size - margin)
  expect found.count == lines.size and found.starts[found.count] == text.size - margin
  limbs = reader.read(text, found, edit amounts, edit declined)
  List.filled_by(lines.size, lane => {
    if declined[lane] != 0 { return none }
    amounts.map(amount => {
      var value = Integer.from_int(0)
      for limb in reverse amount[..limbs] {
        value = value.mul_int(100_000_000).add(Integer.from_int(limb[lane]))
      }

      value
    })
  })
}

fn read_one(line: Str) -> Text? {
  read([line], each('7', '.', ' '))[0]
    .map(amounts => amounts.map(amount => amount.decimal()).join(" "))
}

test "the usual forms are read, with their places lined up" {
  (line, amounts) = each(
    ("2 14 1", "2 14 1"),
    ("\t.5  12. 0.25 \r", "50 1200 25"),
    ("0.682357 0.239996 0.077646", "682357 239996 77646"),
    ("1E+02 2.5e-01 0", "10000 25 0"),
    (
      "0.1482511239438119 5.0592090307823856e-05 0.5",
      "148251123943811900000 50592090307823856 500000000000000000000",
    ),
    (
      "5.185806337975397140e-01 4.478427356766207651e-05 1.000000000000000001e-02",
      "51858063379753971400000 4478427356766207651 1000000000000000001000",
    ),
  )
  expect read_one(line) == amounts
}

test "other lines are declined" {
  line = each(
    "",
    "1 2",
    "1 2 3 4",
    "# 1 2",
    "5.185806337975397140e-01 4.478427356766207651e-05 0.000000000000000000e+00",
    "1 2 .",
    "1 2 e-01",
    "1 -2 3",
    "1 2 3.4.5",
    "1 2 3\0",
    "1 2 3e-0:",
    "1 2 1e5",
  )
  expect read_one(line) is none
}

fn random_field(edit rng: random.Rng, most_digits: Int) -> Text {
  var field = ""
  for _ in 0..rng.between(0, 2) { field.add_int(rng.below(10)) }
  if rng.below(8) > 0 { field.add(".") }
  for _ in 0..rng.between(0, most_digits) { field.add_int(rng.below(10)) }
  if rng.below(4) == 0 {
    field.add("{["e-", "e+", "E-"][rng.below(3)]}0{rng.below(4)}")
  }

  if rng.below(10) == 0 {
    field.insert(
      rng.between(0, field.size),
      [".", "e", "-", "+", "/", ":", " ", "\0", "é", "e-01"][rng.below(10)],
    )
  }

  field
}

fn random_blanks(edit rng: random.Rng, least: Int) -> Text {
  [" ", "\t", "\r", "\u{c}"][rng.below(4)].repeat(
    if rng.below(10) == 0 { rng.below(70) } else { least }
  )
}

fn random_line(edit rng: random.Rng, most_digits: Int) -> Text {
  fields =
    List.filled_by(3, f => random_blanks(edit rng, min(f, 1)) + random_field(edit rng, most_digits))
  fields.join("") + random_blanks(edit rng, 0)
}

test "a line that's read has the general parser's proportions" (seed: Int, size: u8) {
  var rng = random.new(seed)
  lines = List.filled_by(rng.between(1, lanes), _ => random_line(edit rng, Int(size) % 27))
  for lane, found in read(lines) {
    amounts = found else continue
    numbers = lines[lane].words().map(word => decimals.parse(word))
    expect numbers.size == 3
    expected = numbers.map(number => number.in_units(decimals.common_exponent(numbers)))
    for i in 0..3 {
      expect amounts[i].is_zero() == expected[i].is_zero()
      expect amounts[i].mul(expected[(i + 1) % 3]) == amounts[(i + 1) % 3].mul(expected[i])
    }
  }
}

test "lines of one shape are read together as they are alone" (seed: Int, size: u8) {
  var rng = random.new(seed)
  shape =
    [random_line(edit rng, Int(size) % 22), "1 2 1e5", "1.1e-01 1.1e-01\t1.1e+01\r"][rng.below(3)]
  var lines = List.filled_by(lanes, _ => {
    shape.replace("-0", "-x").chars
      .map(c => if c.is_digit() { "{rng.below(10)}" } else { "{c}" })
      .join("")
      .replace("-x", "-0")
  })

  // Now and then one line has the same size but another shape.
  edit odd = lines[rng.below(lanes)]
  if rng.below(2) == 0 and odd.is_ascii() and odd.size > 0 {
    at = rng.below(odd.size)
    odd = "{odd[..at]}{[" ", ".", "7", "+"][rng.below(4)]}{odd[at + 1..]}"
  }

  for lane, found in read(lines) { expect found == read(lines[lane..=lane])[0] }
}
