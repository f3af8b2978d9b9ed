// Prints a batch's answers. The lines are written backward, from the end of a buffer. So a name or
// a number can be stored at its full width, and what comes before it overwrites the padding.
// answer_text.stet gives their form.
import ../geometry { Point }
import ../phase_map { Product }
import ./columns { Lane, lanes }
import ./digits { Digits }
import ./reading { max_limbs }
import ./splitting { unpacked }

// A product as a batch needs it: the packed formula, and at the end the name, with a space on each
// side. A batch only prints shares that are between 0 and 1, so a fraction always follows.
pub type Label = [u8; label_size]
const label_size = 32
const max_name_size = label_size - 10

// The top byte of the formula's word has the size of the name and its spaces. A name that doesn't
// fit gets a formula of no atoms, so that any triangle which has it is declined.
pub fn label_of(product: Product) -> Label {
  claim is_label_of(result, product)

  var label = [u8(' '); label_size]
  name = product.name
  if name.size > max_name_size {
    label.store_le64(0, 0)
  } else {
    label[label_size - 1 - name.size..label_size - 1].copy_from(name)
    label.store_le64(0, splitting.pack(product.formula) | (u64(name.size + 2) << 56))
  }

  label
}

pub spec fn is_label_of(label: Label, product: Product) -> Bool {
  opaque

  formula = unpacked(label.load_le64(0))
  formula == Point { a: 0, b: 0, c: 0 }
    or (formula == product.formula.point() and is_named(label, product))
}

pub spec fn is_named(label: Label, product: Product) -> Bool {
  label[7] <= label_size and name_in(label) == " " + product.name + " "
}

pub spec fn name_in(label: Label) -> [u8] { label.last_items(label[7]) }

// A corner's term of each answer, such as `Fe 1/18`.
pub data Terms {
  products: [u32; lanes] = [0; lanes],
  numerator: Digits = Digits {},
  denominator: Digits = Digits {},
}

// The lane's term, after a space.
pub spec fn Terms.text(self, labels: [Label], width: Int, lane: Lane) -> [u8] {
  require 2 <= width <= max_limbs + 1

  label = labels.get(@products[lane]) else return []
  name_in(label) + @numerator.text(width, lane) + "/" + @denominator.text(width, lane)
}

// Whether each piece of the term is no longer than the room that it's kept in.
pub spec fn Terms.fits(self, labels: [Label], width: Int, lane: Lane) -> Bool {
  labels.get(@products[lane]) is some(label)
    and 1 <= label[7] <= label_size
    and @numerator.count[lane] <= 8 * width
    and @denominator.count[lane] <= 8 * width
}

// The lane's answer, after a space.
pub spec fn spaced_answer(terms: [Terms; 3], labels: [Label], width: Int, lane: Lane) -> [u8] {
  opaque

  require 2 <= width <= max_limbs + 1

  terms[0].text(labels, width, lane)
    + terms[1].text(labels, width, lane)
    + terms[2].text(labels, width, lane)
}

pub spec fn is_printable(terms: [Terms; 3], labels: [Label], width: Int, lane: Lane) -> Bool {
  terms[0].fits(labels, width, lane)
    and terms[1].fits(labels, width, lane)
    and terms[2].fits(labels, width, lane)
}

pub spec fn answer_in(terms: [Terms; 3], labels: [Label], width: Int, lane: Lane) -> [u8] {
  require 2 <= width <= max_limbs + 1

  spaced = spaced_answer(terms, labels, width, lane)
  spaced[min(1, spaced.size)..]
}

// The answers of these lanes, each on its own line.
pub spec fn lines_in(terms: [Terms; 3], labels: [Label], width: Int, from: Int, to: Int) -> [u8] {
  require 2 <= width <= max_limbs + 1, 0 <= from <= to <= lanes
  decreases to - from

  if from == to { return [] }
  answer_in(terms, labels, width, from) + "\n" + lines_in(terms, labels, width, from + 1, to)
}

const max_line_size = 3 * (label_size + 16 * (max_limbs + 1) + 1)

// A line is written in a window that would be long enough if every size were as large as a byte
// allows, so that no store needs a guard.
const window_size = 10 * 256
pub const buffer_size = lanes * max_line_size + window_size

// Writes these lanes' answers at the end of the buffer, and returns where they start.
pub simd fn write_lines<width>(
  terms: [Terms; 3],
  labels: [Label],
  from: Int,
  to: Int,
  edit buffer: [u8; buffer_size],
) -> Int {
  require 0 <= from <= to <= lanes, 2 <= width <= max_limbs + 1
  proved require every lane in from..to { is_printable(terms, labels, width, lane) }
  claim 0 <= result <= buffer_size and buffer[result..] == lines_in(terms, labels, width, from, to)

  var at = buffer_size
  for lane in reverse from..to {
    start = write_line<width>(terms, labels, lane, edit buffer[at - window_size..at])
    at -= window_size - start
  }

  at
}

inline fn write_line<width>(
  terms: [Terms; 3],
  labels: [Label],
  lane: Lane,
  edit line: [u8],
) -> Int {
  require line.size == window_size, 2 <= width <= max_limbs + 1
  proved require is_printable(terms, labels, width, lane)
  claim 0 <= result <= window_size
    and line[result..] == answer_in(terms, labels, width, lane) + "\n"

  line[window_size - 1] = '\n'
  third = write_term<width>(terms[2], labels, lane, window_size - 1, edit line)
  second = write_term<width>(terms[1], labels, lane, third, edit line)
  first = write_term<width>(terms[0], labels, lane, second, edit line)

  // The line doesn't start with a space.
  first + 1
}

// Writes the lane's term so that it ends at `end`, and returns where it starts.
inline fn write_term<width>(
  terms: Terms,
  labels: [Label],
  lane: Lane,
  end: Int,
  edit line: [u8],
) -> Int {
  require 3 * 256 <= end <= line.size, 2 <= width <= max_limbs + 1
  proved require terms.fits(labels, width, lane)
  claim end - 3 * 256 <= result < end
  claim line[result..] == terms.text(labels, width, lane) + (old line)[end..]

  slash = write_number<width>(terms.denominator, lane, end, edit line) - 1
  line[slash] = '/'
  start = write_number<width>(terms.numerator, lane, slash, edit line)
  write_name(labels[terms.products[lane]], start, edit line)
}

inline fn write_name(label: Label, end: Int, edit line: [u8]) -> Int {
  require label_size <= end <= line.size
  proved require label[7] <= label_size
  claim result == end - label[7]
  claim line[result..] == name_in(label) + (old line)[end..]

  line[end - label_size..end].copy_from(label)
  end - label[7]
}

inline fn write_number<width>(number: Digits, lane: Lane, end: Int, edit line: [u8]) -> Int {
  require 8 * width <= end <= line.size, 2 <= width <= max_limbs + 1
  proved require number.count[lane] <= 8 * width
  claim result == end - number.count[lane]
  claim line[result..] == number.text(width, lane) + (old line)[end..]

  edit place = line[end - 8 * width..end]
  for j in 0..width { place.store_le64(8 * j, number.words[width * lane + j]) }
  prove place == number.padded(width, lane)
  end - number.count[lane]
}
