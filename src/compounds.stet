// Reads the list of compounds, which has a line such as `Nd2Fe14B 2 14 1 -0.061` for each.
//
// A compound takes four forms. They differ in how they hold its energy, since each job needs
// different arithmetic:
//
// - An `Entry` has it as it's written, in digits and an exponent. That's all that one line gives.
//   The other forms take their unit from the whole list, and so have to wait for its last line.
// - A `Compound` is for `compile`, which only needs the signs of sums of energies, but needs very
//   many. Its `Energy` gives those in 128 bits, nearly always (energies.stet).
// - A `landscape.Site` is for `list` and `--within`, which print gaps and margins, and so need the
//   sums' values. Its `Sum` gives those in big integers (sums.stet). It's made from an Entry too.
// - A `floors.Member` has just a lower bound on a Site's energy, as one big integer, and no name.
//   That's enough to rule out most compounds for `find --within`, with no exact sums.
//
// A plain `find` needs no energy, so the map's `Product` has only a name and a formula.
import unicode
import ./decimals
import ./energies { Energy }
import ./lines {
  hidden_line_message, hides_a_line, is_blank_or_comment, is_skipped, without_byte_order_mark,
}
import ./geometry { Count, Formula, formula_of, max_atoms }

// The energy is per atom.
pub data Compound { name: Text, formula: Formula, energy: Energy }

pub type Mistake =
  | hidden_line
  | wrong_field_count
  | bad_name
  | repeated_name(first_line: Int)
  | bad_count
  | bad_total
  | bad_energy(decimals.BadNumber)

pub data BadLine { line_number: Int, mistake: Mistake }

BadLine is Shown {
  fn text(self) -> Text {
    reason = match @mistake {
      :hidden_line => hidden_line_message
      :wrong_field_count => "expected a name, three counts of atoms and an energy"
      :bad_name => "a name has to be printable UTF-8, with no invisible characters"
      :repeated_name(first_line) => "this name was already used on line {first_line}"
      :bad_count => "a count of atoms has to be a whole number from 0 to {max_atoms}"
      :bad_total => "a formula has to have from 1 to {max_atoms} atoms"
      :bad_energy(bad) => bad.message("the energy")
    }

    "line {@line_number}: {reason}"
  }
}

// A line as it's written. Its energy can't be scaled until all the lines have been read.
pub data Entry { name: Str, formula: Formula, energy: decimals.Number }

// The lines that aren't blank or comments.
pub spec fn entries_in(lines: [[u8]]) -> [[u8]] { lines.filter(line => not is_skipped(line)) }

// Whether the compounds are those of these lines, with their energies as multiples of 10^unit.
pub spec fn are_read_from(compounds: [Compound], entries: [[u8]], unit: Int) -> Bool {
  compounds.size == entries.size and every position, compound in compounds {
    is_read_from(entries[position], compound.name, compound.formula, compound.energy.value(), unit)
  }
}

pub spec fn is_read_from(line: [u8], name: [u8], formula: Formula, energy: Int, unit: Int) -> Bool {
  opaque

  [first, a, b, c, last] = line.word_list() else return false
  first == name
    and a.parse_digits(10) == formula.a
    and b.parse_digits(10) == formula.b
    and c.parse_digits(10) == formula.c
    and decimals.says(last, energy, unit)
}

// Whether the line is wrong by itself, or has the name of an earlier one.
spec fn is_at_fault(lines: [[u8]], index: Int) -> Bool {
  0 <= index < lines.size
    and not is_skipped(lines[index])
    and (not is_well_formed(lines[index]) or any earlier in 0..index {
      lines[earlier].word_list().first() == lines[index].word_list().first()
    })
}

// Any number will do for the energy, however long, large or small it is.
spec fn is_well_formed(line: [u8]) -> Bool {
  opaque

  [name, first, second, third, energy] = line.word_list() else return false
  not name.starts_with("#")
    and parse_name(name) is not none
    and first.parse_digits(10) is some(a)
    and second.parse_digits(10) is some(b)
    and third.parse_digits(10) is some(c)
    and 1 <= a + b + c <= max_atoms
    and decimals.written(energy) is not none
}

pub fn parse(text: [u8]) -> List<Compound> {
  claim if succeeds {
    any unit: Int {
      are_read_from(result, entries_in(without_byte_order_mark(text).line_list()), unit)
    }
  }

  claim if fails BadLine { line_number, .. } {
    is_at_fault(without_byte_order_mark(text).line_list(), line_number - 1)
  }

  entries = parse_entries(text)
  spec lines = entries_in(without_byte_order_mark(text).line_list())
  scale = energies.scale_of(entries.map(entry => entry.energy))
  var compounds = List<Compound>()
  compounds.reserve_exact(entries.size)
  for position, entry in entries {
    invariant are_read_from(compounds, lines[..position], scale.unit)

    compound = Compound {
      name: entry.name,
      formula: entry.formula,
      energy: Energy(entry.energy, scale),
    }

    proof rescaling_an_entry(lines[position], compound, entry.energy.value(), scale.unit)
    compounds.push(compound)
  }

  compounds
}

pub fn parse_entries(text: [u8]) -> List<Entry> {
  claim if succeeds {
    are_entries(result, entries_in(without_byte_order_mark(text).line_list()))
  }

  claim if fails BadLine { line_number, .. } {
    is_at_fault(without_byte_order_mark(text).line_list(), line_number - 1)
  }

  lines = without_byte_order_mark(text).lines()
  var entries = List<Entry>()
  var line_by_name = Map<Str, Int>()
  for index, line in lines {
    invariant every name, number in line_by_name {
      1 <= number <= index and lines[number - 1].word_list().first() == name
    }

    line_number = index + 1
    if is_blank_or_comment(line) { continue }
    entry = parse_entry(line) catch mistake { fail BadLine { line_number, mistake } }
    first_line = line_by_name.get_or_insert(entry.name, line_number)
    if first_line != line_number {
      fail BadLine { line_number, mistake: :repeated_name(first_line) }
    }

    entries.push(entry)
  }

  entries
}

pub spec fn are_entries(entries: [Entry], lines: [[u8]]) -> Bool {
  entries.size == lines.size and every position, entry in entries {
    is_read_from(
      lines[position],
      entry.name,
      entry.formula,
      entry.energy.digits.value(),
      entry.energy.exponent,
    )
  }
}

proof fn rescaling_an_entry(line: [u8], compound: Compound, energy: decimals.Value, unit: Int) {
  require is_read_from(line, compound.name, compound.formula, energy.digits, energy.exponent)
  require energy.equals(decimals.Value { digits: compound.energy.value(), exponent: unit })
  claim is_read_from(line, compound.name, compound.formula, compound.energy.value(), unit)

  decimals.rescaling(line.word_list()[4], energy, compound.energy.value(), unit)
}

fn parse_entry(line: [u8]) -> Entry {
  claim if is_well_formed(line) { succeeds }
  claim if succeeds {
    is_read_from(
      line,
      result.name,
      result.formula,
      result.energy.digits.value(),
      result.energy.exponent,
    )
  }

  if hides_a_line(line) { fail Mistake.hidden_line }
  [name, a, b, c, energy] = line.words().list() else fail Mistake.wrong_field_count
  Entry {
    name: parse_name(name) else fail Mistake.bad_name,
    formula: formula_of(parse_count(a), parse_count(b), parse_count(c)) else fail Mistake.bad_total,
    energy: decimals.parse(energy) catch bad { fail Mistake.bad_energy(bad) },
  }
}

// A name is printed as one word of an answer, so it can't hold a space or a control character. An
// invisible one would let it pass for another name.
pub fn parse_name(word: [u8]) -> Str? {
  claim if result is some(name) { name == word }

  name = try word.utf8()
  if name.is_empty() or not name.chars.all(is_visible) { return none }
  name
}

fn is_visible(c: Char) -> Bool {
  // Unicode's classes leave out the blank Braille pattern, and the marks around an annotation.
  if c is '\u{2800}' | '\u{fff9}'..='\u{fffb}' { return false }
  not (c.is_space() or c.is_unsafe_to_print() or unicode.is_default_ignorable(c))
}

fn parse_count(word: [u8]) -> Count {
  count = word.parse_digits(10) else fail Mistake.bad_count
  Count.of(count) else fail Mistake.bad_count
}
