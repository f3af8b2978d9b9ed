// Reads the list of compounds, which has a line such as `Nd2Fe14B 2 14 1 -0.061` for each.
import ./decimals
import ./lines { is_blank_or_comment, without_byte_order_mark }
import ./geometry { Count, Formula, formula_of, max_atoms }

// With the limit on atoms, this keeps the hull's determinants within 128 bits.
const max_energy_digits = 21
const energy_limit: i128 = 1_000_000_000_000_000_000_000

// An energy per atom, in units of the finest decimal place that any energy in the list uses.
pub type Energy = i128 where -energy_limit < it < energy_limit

pub data Compound { name: Text, formula: Formula, energy: Energy }

pub type Mistake =
  | wrong_field_count
  | bad_name
  | repeated_name(first_line: Int)
  | bad_count
  | bad_total
  | bad_energy
  | energy_too_long

pub data BadLine { line_number: Int, mistake: Mistake }

BadLine is Shown {
  fn text(self) -> Text {
    reason = match @mistake {
      :wrong_field_count => "expected a name, three counts of atoms and an energy"
      :bad_name => "a name has to be printable UTF-8"
      :repeated_name(first_line) => "this name was already used on line {first_line}"
      :bad_count => "a count of atoms has to be a whole number from 0 to {max_atoms}"
      :bad_total => "a formula has to have from 1 to {max_atoms} atoms"
      :bad_energy => "the energy isn't a decimal number"
      :energy_too_long =>
        "this energy has over {max_energy_digits} digits when it's written to as many decimal "
          + "places as the most precise one, so round the energies"
    }

    "line {@line_number}: {reason}"
  }
}

// A line as it's written. Its energy can't be scaled until all the lines have been read.
data Entry { name: Str, formula: Formula, energy: decimals.Number }

pub fn parse(text: [u8]) -> List<Compound> {
  var compounds = List<Compound>()
  var energies = List<decimals.Number>()
  var line_by_name = Map<Str, Int>()
  for index, line in without_byte_order_mark(text).lines() {
    line_number = index + 1
    if is_blank_or_comment(line) { continue }
    Entry { name, formula, energy } = parse_entry(line) catch mistake {
      fail BadLine { line_number, mistake }
    }

    first_line = line_by_name.get_or_insert(name, line_number)
    if first_line != line_number {
      fail BadLine { line_number, mistake: :repeated_name(first_line) }
    }

    compounds.push(Compound { name, formula, energy: 0 })
    energies.push(energy)
  }

  exponent = decimals.common_exponent(energies)
  for position, edit compound in compounds {
    compound.energy = scale_energy(energies[position], exponent)
      else fail BadLine { line_number: line_by_name[compound.name], mistake: :energy_too_long }
  }

  compounds
}

fn parse_entry(line: [u8]) -> Entry {
  [name, a, b, c, energy] = line.words().list() else fail Mistake.wrong_field_count
  Entry {
    name: parse_name(name) else fail Mistake.bad_name,
    formula: formula_of(parse_count(a), parse_count(b), parse_count(c)) else fail Mistake.bad_total,
    energy: decimals.parse(energy) else fail Mistake.bad_energy,
  }
}

// A name is printed as one word of an answer, so it can't hold a space or a control character.
pub fn parse_name(word: [u8]) -> Str? {
  name = try word.utf8()
  if name.is_empty() or name.chars.any(c => c.is_space() or c.is_unsafe_to_print()) { return none }
  name
}

fn parse_count(word: [u8]) -> Count {
  count = word.parse_digits(10) else fail Mistake.bad_count
  Count.of(count) else fail Mistake.bad_count
}

fn scale_energy(energy: decimals.Number, exponent: Int) -> Energy? {
  Energy.of(try energy.in_units(exponent).to_i128())
}
