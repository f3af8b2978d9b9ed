import random
import ../blocks { Block }
import ../compounds
import ../samples

// Returns how many lines were answered, and the answers. It panics if a batch declines a line.
fn answered_in_batches(map: PhaseMap, recipes: Str) -> (Int, Text) {
  block = Block.of(recipes)
  var out = List<u8>(), answered = 0
  answer_lines(
    map,
    labels_of(map),
    block.bytes,
    block.start,
    block.end,
    edit out,
    edit answered,
    (_, _, edit _out) => panic("a line was declined"),
  )

  (answered, out.utf8_lossy())
}

// The other tests would still pass if every line were declined, and only be slower.
test "recipes in the usual forms are answered in batches" {
  map = phase_map.compile(compounds.parse("Nd 1 0 0 0\nFe 0 1 0 0\nB 0 0 1 0\nFeB 0 1 1 -0.38"))
  (recipe, answer) = each(
    ("2\t15  1\r", "Fe 7/9 FeB 1/9 Nd 1/9"),
    ("0.682357 0.239996 0.077646", "Fe 162350/999999 FeB 51764/333333 Nd 52489/76923"),
    (
      "0.1482511239438119 5.0592090307823856e-05 0.8516982839658803",
      "B 4094460057094098443/4807692307692307807 FeB 6324011288477982/62500000000000001491 Nd 9265695246488243750/62500000000000001491",
    ),
    (
      "5.185806337975397140e-01 4.478427356766207651e-02 4.366350926347982164e-01",
      "B 39185081906713613989/100000000000000000691 FeB 8956854713532415302/100000000000000000691 Nd 51858063379753971400/100000000000000000691",
    ),
  )
  count = each(1, lanes, 5 * lanes + 1)
  expect answered_in_batches(map, "{recipe}\n".repeat(count)) == (count, "{answer}\n".repeat(count))
}

// A wrong turn in a batch's search only gets the recipe declined, so no other test would show it.
test "recipes from all over a map of many triangles are answered in batches" {
  var rng = random.new(1), text = ""
  map = phase_map.compile(samples.bowl(8, each(0, 8), 1))
  count = 6 * lanes
  for _ in 0..count {
    text.add(List.filled_by(3, _ => "{rng.below(1 << 40)}").join(" ") + "\n")
  }

  expect answered_in_batches(map, text).0 == count
}
