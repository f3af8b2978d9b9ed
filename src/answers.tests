import random
import ./compounds { Compound }
import ./geometry { Formula }
import ./graph
import ./grid
import ./hull
import ./plain { energy_of }
import ./samples { Sample, with_pure_elements }

fn magnets() -> PhaseMap {
  phase_map.compile(compounds.parse("""
    Nd 1 0 0 0
    Fe 0 1 0 0
    B 0 0 1 0
    Nd2Fe14B 2 14 1 -0.06
    FeB 0 1 1 -0.38
    Fe3B 0 3 1 -0.1
    """))
}

fn answer(map: PhaseMap, line: Str) -> Text {
  var out = List<u8>(), has_strayed = false
  answer_line(map, line, edit out, edit has_strayed)
  expect not has_strayed
  out.utf8_lossy().trim_suffix("\n")
}

fn general_answer(map: PhaseMap, line: Str) -> Text {
  var out = List<u8>(), has_strayed = false
  answer_recipe(map, parse_recipe(line).0, edit out, edit has_strayed)
  expect not has_strayed
  out.utf8_lossy()
}

// The plain version, which answers one line at a time in big numbers.
fn plain_answers(map: PhaseMap, text: Str) -> Answers {
  var answers = Answers {}
  for line in text.lines() {
    if not is_blank_or_comment(line) {
      answers.output.extend(general_answer(map, line) catch refusal {
        answers.refusal = refusal
        break
      })
    }

    answers.output.push('\n')
    answers.lines_answered += 1
  }

  answers
}

test "inside a triangle, on an edge and at a corner" {
  map = magnets()
  expect answer(map, "2 16 2") == "Fe 1/20 FeB 1/10 Nd2Fe14B 17/20"
  expect answer(map, "2 15 1") == "Fe 1/18 Nd2Fe14B 17/18"
  expect answer(map, "\t0.2  1.4 1e-1 \r") == "Nd2Fe14B 1"
  expect answer(map, "0 7 0") == "Fe 1"
}

test "a compound that's above the surface isn't named, even for its own recipe" {
  expect answer(magnets(), "0 3 1") == "Fe 1/2 FeB 1/2"
}

test "a recipe that's a hair off an edge is told apart from one that's on it" {
  zeros = "0".repeat(39)
  expect answer(magnets(), "0 1 1.{zeros}1") == "B 1/2{zeros}1 FeB 2{zeros}0/2{zeros}1"
}

// The grid's margins, the rough spots and the rule for a mixture on a line have to agree, or
// `answer` finds that the search has strayed.
test "no search strays at a hair from a corner that's on the grid's lines" (bumps: u8, seed: Int) {
  list = samples.bowl(6, Int(bumps) % 8, seed)
  var map = phase_map.compile(list), rng = random.new(seed)
  side = 6 * rng.between(1, 4)
  map.graph =
    grid.build_on_grid(list.map(compound => compound.formula), hull.lowest_surface(list), side)

  // These lengths take 64-bit tests, 128-bit tests and big numbers.
  for digits in [9, 16, 30] {
    for compound in list {
      counts = [compound.formula.a, compound.formula.b, compound.formula.c]
      words = counts.map(count => match rng.below(3) {
        0 if count > 0 => "{count - 1}{"9".repeat(digits)}"
        1 => "{count}{"0".repeat(digits - 1)}1"
        else => "{count}{"0".repeat(digits)}"
      })

      expect answer(map, words.join(" ")) != ""
    }
  }
}

test "a recipe that's exactly on a test's line takes the right link" {
  var map = phase_map.compile(compounds.parse("A 1 0 0 0\nB 0 1 0 0\nC 0 0 1 0\nX 1 1 0 -1"))
  map.triangles = [[0, 2, 3], [1, 2, 3]]
  node = graph.Node { line: geometry.Line { a: 1, b: -2, c: 0 }, left: -2, right: -1 }
  map.graph = graph.Graph { nodes: [node], side: 1, entrances: [0] }

  // These lengths take 64-bit tests, 128-bit tests and big numbers.
  zeros = "0".repeat(each(0, 16, 30))
  expect answer(map, "2{zeros} 1{zeros} 0") == "A 1/3 X 2/3"
}

test "a line with no recipe gets a blank answer" {
  expect answer(magnets(), each("", " \r", "# Nd Fe B")) == ""
}

test "a line that isn't a recipe is refused" {
  map = magnets()
  expect answer(map, each("1 2", "1 2 3 4", "1,5 2", "1 2 3 # note")) fails :wrong_field_count
  expect answer(map, each("1 2 x", "1 . 3", "1 2 3.4.5", "1 2 3\0")) fails :bad_amount(:malformed)
  expect answer(map, "1 2 1e1000") fails :bad_amount(:far_exponent)
  expect answer(map, "1 -1e-30 1") fails :negative_amount
  expect answer(map, each("0 0 0", "0.0 -0 0e9")) fails :nothing_to_mix
}

test "a graph that leads to the wrong triangle is noticed, and changes no answer" {
  var map = magnets()
  for edit node in map.graph.nodes { swap(edit node.left, edit node.right) }
  expect Finder(map).answer(Block.of(each("2 16 2", "+2 16 2"))) == Answers {
    output: copy "Fe 1/20 FeB 1/10 Nd2Fe14B 17/20\n".bytes,
    lines_answered: 1,
    has_strayed: true,
  }
}

test "every mixture gets its answer, wherever the graph leads" (samples: List<Sample>, lead: u8) {
  map = phase_map.compile(with_pure_elements(samples.first_items(12)))
  entrance = graph.link_to_triangle(Int(lead) % map.triangles.size)
  astray = PhaseMap { ..map, graph: graph.Graph { nodes: [], side: 1, entrances: [entrance] } }
  var text = ""
  for a in 0..=6 {
    for b in 0..=6 - a { text.add("{a} {b} {6 - a - b}\n") }
  }

  expect Finder(astray).answer(Block.of(text))
    == Answers { ..plain_answers(map, text), has_strayed: map.triangles.size > 1 }
}

test "a recipe that no triangle holds gets no answer" {
  var map = magnets()
  map.triangles = List.filled(map.triangles.size, [0, 2, 3])
  expect answer(map, each("2 16 2", "+2 16 2")) fails :no_triangle
}

test "every line gets one line of answer" {
  answers =
    Finder(magnets()).answer(Block.of("2 15 1\r\n\n# note\n0 3 1\n\n\n1e0 0 0{each("", "\n")}"))
  expect answers.output.utf8() == "Fe 1/18 Nd2Fe14B 17/18\n\n\nFe 1/2 FeB 1/2\n\n\nNd 1\n"
  expect answers.lines_answered == 7
}

// Each `#` becomes a random digit.
const amount_forms = [
  "#",
  "###",
  "0.#",
  "0.######",
  "##.############",
  "0.################",
  "0.00#################",
  "#.################e-05",
  "#.##################e-01",
  "#.##################e-03",
  "#.#00000000000000000e-01",
  "########################",
  "#e+0#",
]

fn random_amount(edit rng: random.Rng, form: Int) -> Text {
  amount_forms[form].chars.map(c => if c == '#' { "{rng.below(10)}" } else { "{c}" }).join("")
}

test "batches give the plain version's answers, up to the first bad line" (seed: Int) {
  var rng = random.new(seed), list = samples.bowl(rng.between(1, 7), rng.below(9), seed)
  for position, edit compound in list {
    compound.name = "{position}".pad_end(1 + rng.below(24), 'x')
    Formula { a, b, c } = copy compound.formula
    times = [1, 1, 1, 3, 40, 1400][rng.below(6)]
    compound.formula = Formula { a: a * times, b: b * times, c: c * times }
  }

  (usual, longest) = (rng.below(amount_forms.size), rng.below(amount_forms.size))
  text = List
    .filled_by(rng.between(1, 150), _ => {
      if rng.below(40) == 0 {
        return ["", "# note", "1 1 1\r", "0 1 2", "1 2 +3", "1 2"][rng.below(6)]
      }

      List
        .filled_by(3, _ => {
          form = if rng.below(8) == 0 { rng.between(0, longest) } else { usual }
          random_amount(edit rng, form)
        })
        .join(" ")
    })
    .join("\n")

  map = phase_map.compile(list)
  expect Finder(map).answer(Block.of(text)) == plain_answers(map, text)
}

fn expect_same_answer(map: PhaseMap, line: Str) {
  expect (answer(map, line) catch refusal { refusal.message() })
    == (general_answer(map, line) catch refusal { refusal.message() })
}

fn random_digits(edit rng: random.Rng, most: Int) -> Text {
  List.filled_by(rng.between(0, most), _ => "{rng.below(10)}").join("")
}

test "the quick path agrees with the general one, on both sides of its limits" (seed: Int) {
  map = phase_map.compile(compounds.parse("""
    A 10000 0 0 0
    B 0 9999 0 0
    C 0 0 9973 0
    X 9001 997 1 -1
    Y 13 4999 4987 -2
    Z 1 1 1 -2
    """))
  var rng = random.new(seed)
  for _ in 0..20 {
    size = rng.between(1, 21)
    whole_size = rng.between(0, size)
    words = List.filled_by(3, _ => {
      "{random_digits(edit rng, whole_size)}.{random_digits(edit rng, size - whole_size)}"
    })

    expect_same_answer(map, words.join(" "))
  }

  most = "9".repeat(18)
  for line in ["{most} {most} {most}", "0 {most} 1", "18446744073709551617 1 1", "1 .{most} 0"] {
    expect_same_answer(map, line)
  }
}

table Piece | text: Str {
  zero      | "0"
  seven     | "7"
  number    | "12 "
  point     | "."
  space     | " "
  tab       | "\t"
  minus     | "-"
  exponent  | "e"
  below_0   | "/"
  above_9   | ":"
}

test "the quick path accepts no line that the general one refuses" (pieces: List<Piece>) {
  map = magnets()
  middle = pieces.first_items(6).map(piece => piece.text).join("")
  for line in ["1 2 {middle}", "0 {middle}0", "{middle}3 1", "1{middle}"] {
    expect_same_answer(map, line)
  }
}

// The model below works from the spec's words, and uses none of the program's geometry. Every size
// of a sample's formula divides this, so a composition is a whole number of these units.
const units = 27_720

fn composition(compound: Compound) -> [Int; 3] {
  formula = compound.formula
  size = formula.a + formula.b + formula.c
  [formula.a * units / size, formula.b * units / size, formula.c * units / size]
}

// Twice the signed area of a triangle on the flat map.
fn area(p: [Int; 3], q: [Int; 3], r: [Int; 3]) -> Int {
  (q[0] - p[0]) * (r[1] - p[1]) - (q[1] - p[1]) * (r[0] - p[0])
}

// Whether any three compounds make this composition with less energy than energy / denominator.
fn has_lower_mixture(list: [Compound], target: [Int; 3], energy: i128, denominator: Int) -> Bool {
  points = list.map(compound => composition(compound))
  for i, p in points {
    for j, q in points[..i] {
      for k, r in points[..j] {
        whole = area(p, q, r)
        parts = [area(target, q, r), area(p, target, r), area(p, q, target)]
        if whole == 0 or parts.any(part => part.sign() == -whole.sign()) { continue }
        mixed = energy_of(list[i]) * parts[0]
          + energy_of(list[j]) * parts[1]
          + energy_of(list[k]) * parts[2]
        if mixed * whole.sign() * denominator < energy * whole.abs() { return true }
      }
    }
  }

  false
}

data Term { compound: Compound, numerator: Int, denominator: Int }

fn terms_in(text: Str, list: [Compound]) -> List<Term> {
  text.words().list().chunks(2).map(pair => {
    (numerator, denominator) = pair[1].cut('/')
    Term {
      compound: list.first_where(compound => compound.name == pair[0]) else panic("a known name"),
      numerator: numerator.to_int() else panic("a numerator"),
      denominator: (denominator else "1").to_int() else panic("a denominator"),
    }
  })
}

test "every answer is a mixture of the lowest energy that reproduces the recipe" (
  samples: List<Sample>,
) {
  list = with_pure_elements(samples.first_items(15))
  map = phase_map.compile(list)
  for a in 0..=12 {
    for b in 0..=12 - a {
      target = [a * units / 12, b * units / 12, (12 - a - b) * units / 12]
      terms = terms_in(answer(map, "{a} {b} {12 - a - b}"), list)
      expect terms.all(term => term.numerator > 0 and term.numerator.gcd(term.denominator) == 1)

      var whole = 1, total = 0, mixed = [0; 3], energy: i128 = 0
      for term in terms { whole *= term.denominator }
      for term in terms {
        part = term.numerator * whole / term.denominator
        total += part
        energy += energy_of(term.compound) * part
        for element in 0..3 { mixed[element] += part * composition(term.compound)[element] }
      }

      expect total == whole
      for element in 0..3 { expect mixed[element] == target[element] * whole }
      expect not has_lower_mixture(list, target, energy, whole)
    }
  }
}

test "no mixture of other compounds even ties with a product" (samples: List<Sample>) {
  list = with_pure_elements(samples.first_items(25))
  for product in phase_map.compile(list).products {
    compound = list.first_where(each => each.name == product.name) else panic("a known name")
    others = list.filter(other => composition(other) != composition(compound))

    // No triangle's area is this large, so no mixture is above the product by less than one part.
    parts = 2 * units * units
    expect not has_lower_mixture(
      others,
      composition(compound),
      energy_of(compound) * parts + 1,
      parts,
    )
  }
}
