// A slow model of gaps and margins, which tries every mixture of three compounds. It works from the
// definitions, and knows nothing of planes or of the map.
import big { Integer }
import ./compounds
import ./phase_map { PhaseMap }
import ./samples { Sample, SmallEnergy }

// The energy is in tenths, and a few have a trace more or less, which is too fine for the heads.
pub data Traced { sample: Sample, trace: SmallEnergy, rarity: SmallEnergy }

// The energy is a multiple of 10^-999.
pub data Mixable { name: Text, counts: [Int; 3], energy: Integer }

fn ten_to(exponent: Int) -> Integer { Integer.from_int(10).pow(exponent) }

pub fn mixables(drawn: [Traced]) -> List<Mixable> {
  var list = List<Mixable>()
  for k, counts in [[1, 0, 0], [0, 1, 0], [0, 0, 1]] {
    list.push(Mixable { name: "e{k}", counts, energy: Integer.from_int(0) })
  }

  for k, Traced { sample, trace, rarity } in drawn.first_items(9) {
    if sample.a + sample.b + sample.c == 0 { continue }
    energy = ten_to(998).mul_int(sample.energy).add_int(if rarity == 1 { trace } else { 0 })
    list.push(Mixable { name: "c{k * 5 % 9}", counts: [sample.a, sample.b, sample.c], energy })
  }

  list
}

pub fn text_of(list: [Mixable]) -> Text {
  list
    .map(
      each => "{each.name} {each.counts[0]} {each.counts[1]} {each.counts[2]} {each.energy}e-999\n"
    )
    .join("")
}

pub fn map_of(list: [Mixable]) -> PhaseMap { phase_map.compile(compounds.parse(text_of(list))) }

pub data Ratio { top: Integer, bottom: Int }

pub fn Ratio.minus(self, other: Ratio) -> Ratio {
  Ratio {
    top: @top.mul_int(other.bottom).sub(other.top.mul_int(@bottom)),
    bottom: @bottom * other.bottom,
  }
}

pub fn Ratio.compare(self, other: Ratio) -> Int {
  @top.mul_int(other.bottom).compare(other.top.mul_int(@bottom))
}

pub fn Ratio.is_within(self, tenths: Int) -> Bool {
  @compare(Ratio { top: ten_to(998).mul_int(tenths), bottom: 1 }) <= 0
}

pub fn Ratio.text(self) -> Text {
  division = @top.div_rem_floor(ten_to(993).mul_int(@bottom)) else panic("it isn't zero")
  millionths = (division.quotient.to_int() else panic("it's small")) + division.remainder.sign()
  "{millionths / 1_000_000}.{(millionths % 1_000_000).zero_pad(6)}"
}

fn determinant(p: [Int; 3], q: [Int; 3], r: [Int; 3]) -> Int {
  p[0] * (q[1] * r[2] - q[2] * r[1])
    - p[1] * (q[0] * r[2] - q[2] * r[0])
    + p[2] * (q[0] * r[1] - q[1] * r[0])
}

// Each member has this many of the atoms. The energy is per atom.
data Mixture { members: [Size; 3], atoms: [Int; 3], energy: Ratio }

fn mixtures_for(list: [Mixable], recipe: [Int; 3]) -> List<Mixture> {
  var found = List<Mixture>()
  for i, p in list {
    for j, q in list[..i] {
      for k, r in list[..j] {
        sign = determinant(p.counts, q.counts, r.counts).sign()
        atoms = [
          determinant(recipe, q.counts, r.counts) * sign * p.counts.sum(),
          determinant(p.counts, recipe, r.counts) * sign * q.counts.sum(),
          determinant(p.counts, q.counts, recipe) * sign * r.counts.sum(),
        ]
        if sign == 0 or atoms.any(count => count < 0) { continue }
        top = p.energy.mul_int(atoms[0])
          .add(q.energy.mul_int(atoms[1]))
          .add(r.energy.mul_int(atoms[2]))
        found.push(Mixture {
          members: [i, j, k],
          atoms,
          energy: Ratio { top, bottom: atoms.sum() },
        })
      }
    }
  }

  found
}

fn least(take ratios: List<Ratio>) -> Ratio? {
  ratios.sort_with((first, second) => first.compare(second) < 0)
  ratios.first()
}

fn best_energy(mixtures: [Mixture]) -> Ratio {
  least(mixtures.map(mixture => mixture.energy)) else panic("the elements make any recipe")
}

pub fn plain_gap(list: [Mixable], compound: Mixable) -> Ratio {
  Ratio { top: compound.energy, bottom: 1 }.minus(best_energy(mixtures_for(list, compound.counts)))
}

pub data Named { name: Text, height: Ratio }

// Returns how far each compound's energy could fall before a mixture that has it beat the best one.
// A compound that's in no mixture for the recipe is left out.
pub fn plain_margins(list: [Mixable], recipe: [Int; 3]) -> List<Named> {
  mixtures = mixtures_for(list, recipe)
  best = best_energy(mixtures)
  var falls = List.filled(list.size, List<Ratio>())
  for Mixture { members, atoms, energy } in mixtures {
    excess = energy.minus(best)
    for k, member in members {
      if atoms[k] == 0 { continue }
      falls[member].push(Ratio {
        top: excess.top.mul_int(atoms.sum()),
        bottom: excess.bottom * atoms[k],
      })
    }
  }

  var margins = List<Named>()
  for position, compound in list {
    if least(falls[position]) is some(height) {
      margins.push(Named { name: compound.name, height })
    }
  }

  margins
}

pub fn in_order(take list: List<Named>) -> List<Named> {
  list.sort_by(each => each.name[..])
  list.sort_with((first, second) => first.height.compare(second.height) < 0)
  list
}
