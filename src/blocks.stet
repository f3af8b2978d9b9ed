// Cuts the recipes into blocks of whole lines, which the cores can answer separately.
import ./lines { without_byte_order_mark }

// A block's last line usually ends within this many bytes after it.
const usual_overhang = 256

// Returns the lines that start in `start..end` of a file. So blocks can be read in any order, and
// without knowing where the others end. `read_at` has to fill its buffer.
pub fn lines_starting_in<E>(
  start: Size,
  end: Size,
  file_size: Size,
  read_at: fn(Size, edit [u8]) fails E,
) -> Block fails E {
  require start < end <= file_size

  // A line starts after each newline, so this is where to look for those.
  (first, last) = (max(start - 1, 0), end - 1)
  var bytes = List<u8>.filled(min(end + usual_overhang, file_size) - first, 0)
  read_at(first, edit bytes)
  from = if start == 0 {
    0
  } else {
    1 + (bytes[..last - first].find('\n') else return Block { bytes: [] })
  }

  var searched = last - first
  loop {
    if bytes[searched..].find('\n') is some(more) {
      bytes.truncate(searched + more + 1)
      break
    }

    searched = bytes.size
    if first + searched == file_size { break }
    bytes.grow_to(min(2 * searched, file_size - first), 0)
    read_at(first + searched, edit bytes[searched..])
  }

  Block { bytes, from, is_first: start == 0 }
}

pub type Block { bytes: List<u8>, from: Size = 0, is_first: Bool = false }

pub fn Block.lines(self) -> [u8] {
  if @is_first { without_byte_order_mark(@bytes) } else { @bytes[@from..] }
}

// Input that has to be read in order, such as a pipe.
pub type Stream { unfinished_line: List<u8> = [], has_begun: Bool = false }

pub fn Stream.new() -> Stream { Stream {} }

// Returns as soon as there's a whole line, so that another program can send a recipe and wait for
// the reply.
pub fn Stream.next<E>(edit self, next_chunk: fn() -> List<u8>? fails E) -> Block? fails E {
  var bytes = @unfinished_line.take()
  while next_chunk() is some(chunk) {
    if chunk.find_last('\n') is some(end) {
      bytes.extend(chunk[..=end])
      @unfinished_line.extend(chunk[end + 1..])
      break
    }

    bytes.extend(chunk)
  }

  if bytes.is_empty() { return none }
  Block { bytes, is_first: not replace(edit @has_begun, true) }
}

test "the blocks hold each line once, whatever their size" (lengths: List<u8>, size: u16) {
  text = lengths.map(length => "x".repeat(Int(length) * 3 % 400)).join("\n").bytes.list()
  block_size = each(1, 7, Int(size) % 1000 + 1)
  var joined = List<u8>()
  for start in 0..text.size by block_size {
    block = lines_starting_in(
      start,
      min(start + block_size, text.size),
      text.size,
      (at, edit to) => { to.copy_from(text[at..at + to.size]) },
    )

    joined.extend(block.lines())
    expect block.lines().is_empty() or joined.ends_with("\n") or joined.size == text.size
  }

  expect joined == text
}
