// Makes lists of compounds for the tests.
import random
import ./compounds { Compound }
import ./energies { Energy }
import ./geometry { Formula, formula_of, pure_elements }

// Few values are used, so that compounds are often in line, level or of the same proportions.
pub type SmallCount = Int where 0 <= it <= 4
pub type SmallEnergy = Int where -3 <= it <= 1
pub data Sample { a: SmallCount, b: SmallCount, c: SmallCount, energy: SmallEnergy }

pub fn with_pure_elements(samples: [Sample]) -> List<Compound> {
  var list = pure_elements.map(formula => (formula, 0))
  for sample in samples {
    if formula_of(sample.a, sample.b, sample.c) is some(formula) {
      list.push((formula, sample.energy))
    }
  }

  named(list)
}

// Returns a compound for every formula of this many atoms, in a bowl with bumps up to this high.
// With no bumps, all the compounds are on the lowest surface.
pub fn bowl(atoms: Int, bumps: Int, seed: Int) -> List<Compound> {
  var rng = random.new(seed), list = List<(Formula, Int)>()
  for a in 0..=atoms {
    for b in 0..=atoms - a {
      c = atoms - a - b
      list.push((Formula { a, b, c }, a * a + b * b + c * c + rng.below(bumps + 1)))
    }
  }

  named(list)
}

// Returns compounds whose map is this many slivers, which all meet at the second element.
pub fn fan(slivers: Int) -> List<Compound> {
  var list: List<(Formula, Int)> = [(pure_elements[1], 0)]
  for a in 0..=slivers { list.push((Formula { a, b: 0, c: slivers - a }, a * a)) }
  named(list)
}

fn named(list: [(Formula, Int)]) -> List<Compound> {
  List.filled_by(list.size, i => Compound {
    name: "c{i}",
    formula: list[i].0,
    energy: Energy.short(list[i].1),
  })
}
