import ./answers { Finder }
import ./blocks { Block }
import ./compounds
import ./phase_map
import ./samples
import ./mixtures { Mixable, Named, Traced, in_order, map_of, mixables, plain_margins, text_of }

fn margins_of(list: Str, limit: Str) -> Margins {
  map = phase_map.compile(compounds.parse(list))
  Margins(Landscape(map, list), map.graph, decimals.parse(limit))
}

fn annotated(margins: Margins, answers: Str, room: Size = usual_room) -> Text {
  var out = List<u8>(), notes = Notes()
  margins.annotate(answers, edit notes, piece => out.extend(piece), room)
  out.utf8_lossy()
}

fn plain_line(list: [Mixable], recipe: [Int; 3], answer: Str, tenths: Int) -> Text {
  near = in_order(plain_margins(list, recipe))
    .filter(each => each.height.is_within(tenths) and not answer.words().has(each.name))
    .map(each => "{each.name} {each.height.text()}")
  if near.is_empty() { "{answer}\n" } else { "{answer} # {near.join(" ")}\n" }
}

type Tenths = Int where 0 <= it <= 6

// The compounds' own formulas are often corners, and the sum of two is often on an edge.
test "the lines are the slow model's, whatever the order of the list and the room for notes" (
  drawn: List<Traced>,
  limit: Tenths,
) {
  list = mixables(drawn)
  var recipes: List<[Int; 3]> = [[7, 11, 13], [17, 3, 2]]
  for position, compound in list {
    [a, b, c] = list[position / 2].counts
    recipes.push(compound.counts)
    recipes.push([compound.counts[0] + a, compound.counts[1] + b, compound.counts[2] + c])
  }

  text = recipes.map(recipe => "{recipe[0]} {recipe[1]} {recipe[2]}\n").join("")
  answers = Finder(map_of(list)).answer(Block.of(text)).output.utf8_lossy()
  var expected = ""
  for at, answer in answers.lines() { expected.add(plain_line(list, recipes[at], answer, limit)) }
  expect annotated(margins_of(text_of(list), "0.{limit}"), answers.repeat(2)) == expected.repeat(2)
  expect annotated(margins_of(text_of(list.reversed()), "0.{limit}"), answers, room: 0) == expected
}

test "long lines are printed in pieces, and their notes aren't all kept" {
  name = "x".repeat(100_000)
  list = "A 1 0 0 0\nB 0 1 0 0\nC 0 0 1 0\n{name} 1 0 0 1"
  margins = margins_of(list, "1")
  answers = ["A 1", "A 1/2 B 1/2", "A 1/2 C 1/2", "A 1/3 B 1/3 C 1/3"]
  var out = List<u8>(), notes = Notes()
  margins.annotate(answers.map(answer => "{answer}\n").join("").repeat(3), edit notes, piece => {
    expect piece.size < 4 * name.size
    out.extend(piece)
  }, room: 150_000)

  expect out.utf8() == answers.map(answer => "{answer} # {name} 1.000000\n").join("").repeat(3)
  expect notes.by_products.size <= 2
}

fn bowl_text(atoms: Int, bumps: Int, seed: Int) -> Text {
  samples.bowl(atoms, bumps, seed)
    .map(each => {
      "{each.name} {each.formula.a} {each.formula.b} {each.formula.c} {each.energy.head}\n"
    })
    .join("")
}

// A bowl's margins are often whole numbers, so many are just at the limit.
test "the floors hide no compound, in a triangle, on an edge or at a corner" (
  bumps: u8,
  seed: Int,
  limit: u8,
) {
  margins = margins_of(bowl_text(7, Int(bumps) % 12, seed), "{limit % 16}")
  land = margins.land
  for triangle in land.triangles {
    for count in 1..=3 {
      products = triangle[..count]
      expected = List<Size>.filled_by(land.sites.size, site => site).filter(site => {
        not products.has(site)
          and land.elements_of(products).has_all(land.sites[site].formula.elements())
          and land.margin(site, land.triangles_with(products), margins.limit) is not none
      })

      expect margins.near(products).map(near => near.site).sorted() == expected
    }
  }
}

test "the floors leave few compounds to try" {
  margins = margins_of(bowl_text(40, 0, 0), "0")
  for at, triangle in margins.land.triangles {
    ceiling = margins.land.ceiling(at, margins.limit)
    expect margins.floors.candidates(margins.land.elements_of(triangle), [ceiling]).size <= 20
  }
}
