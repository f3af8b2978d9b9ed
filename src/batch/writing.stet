// Prints a batch's answers. The lines are written backward, from the end of a buffer. So a name or
// a number can be stored at its full width, and what comes before it overwrites the padding.
import ./columns { lanes }
import ./digits { Digits }
import ./reading { max_limbs }

// A product as a batch needs it: the packed formula, and at the end the name, with a space on each
// side. A batch only prints shares that are between 0 and 1, so a fraction always follows.
pub type Label = [u8; label_size]
const label_size = 32
const max_name_size = label_size - 10

// The top byte of the formula's word has the size of the name and its spaces. A name that doesn't
// fit gets a formula of no atoms, so that any triangle which has it is declined.
pub fn label_of(name: Str, packed_formula: u64) -> Label {
  var label = [u8(' '); label_size]
  if name.size > max_name_size {
    label.store_le64(0, 0)
  } else {
    label.store_le64(0, packed_formula | (u64(name.size + 2) << 56))
    label[label_size - 1 - name.size..label_size - 1].copy_from(name)
  }

  label
}

// A corner's term of each answer, such as `Fe 1/18`.
pub data Terms {
  products: [u32; lanes] = [0; lanes],
  numerator: Digits = Digits {},
  denominator: Digits = Digits {},
}

const max_line_size = 3 * (label_size + 16 * (max_limbs + 1) + 1)

// A line is written in a window that would be long enough if every size were as large as a byte
// allows, so that no store needs a guard.
const window_size = 10 * 256
pub const buffer_size = lanes * max_line_size + window_size

// Writes these lanes' answers at the end of the buffer, and returns where they start.
pub simd fn write_lines<width>(
  terms: [Terms; 3],
  labels: [Label],
  from: Int,
  to: Int,
  edit buffer: [u8; buffer_size],
) -> Int {
  require 0 <= from <= to <= lanes

  var at = buffer_size
  for lane in reverse from..to {
    edit line = buffer[at - window_size..at]
    var end = window_size - 1
    line[end] = '\n'
    for corner in reverse 0..3 {
      end = write_number<width>(terms[corner].denominator, lane, end, edit line) - 1
      line[end] = '/'
      end = write_number<width>(terms[corner].numerator, lane, end, edit line)
      label = labels[terms[corner].products[lane]]
      line[end - label_size..end].copy_from(label)
      end -= label[7]
    }

    // The line doesn't start with a space.
    at -= window_size - end - 1
  }

  at
}

inline fn write_number<width>(digits: Digits, lane: Int, end: Int, edit line: [u8]) -> Int {
  edit place = line[end - 8 * width..end]
  for j in 0..width { place.store_le64(8 * j, digits.words[width * lane + j]) }
  end - digits.count[lane]
}
