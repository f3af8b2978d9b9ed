// Cuts the recipes into blocks of whole lines, which the cores can answer separately.
import ./batch/layout { margin }
import ./lines { without_byte_order_mark }

// A block's last line usually ends within this many bytes after it.
const usual_overhang = 256

// Returns the lines that start in `start..end` of a file. So blocks can be read in any order, and
// without knowing where the others end. `read_at` has to fill its buffer.
pub fn lines_starting_in<E>(
  start: Size,
  end: Size,
  file_size: Size,
  read_at: fn(Size, edit [u8]) fails E,
) -> Block fails E {
  require start < end <= file_size

  // A line starts after each newline. The file's byte at `first` is read to `bytes[margin]`.
  first = max(start - 1, 0)
  (last, file_end) = (margin + end - 1 - first, margin + file_size - first)
  var filled = min(last + usual_overhang, file_end), bytes = List<u8>.filled(filled + margin + 1, 0)
  read_at(first, edit bytes[margin..filled])
  var from: Size = margin, searched = last
  if start > 0 {
    from += 1 + (bytes[margin..last].find('\n') else return Block.of([]))
  }

  loop {
    if bytes[searched..filled].find('\n') is some(more) {
      return Block.within(bytes, from, searched + more + 1, start == 0)
    }

    if filled == file_end { return Block.within(bytes, from, filled, start == 0) }
    (searched, filled) = (filled, min(2 * filled, file_end))
    bytes.grow_to(filled + margin + 1, 0)
    read_at(first + searched - margin, edit bytes[searched..filled])
  }
}

// The lines are `bytes[start..end]`. Each ends with a newline, and there's a margin around them.
pub type Block { pub readonly bytes: List<u8>, pub readonly start: Size, pub readonly end: Size }
  where start <= end <= bytes.size

pub fn Block.of(lines: [u8]) -> Block {
  Block.within(concat([[u8(0); margin], lines]), margin, margin + lines.size, false)
}

fn Block.within(take bytes: List<u8>, from: Size, to: Size, is_first: Bool) -> Block {
  start = if is_first { to - without_byte_order_mark(bytes[from..to]).size } else { from }
  end = if start < to and bytes[to - 1] != '\n' { to + 1 } else { to }
  bytes.grow_to(end + margin, 0)
  if end > to { bytes[to] = '\n' }
  Block { bytes, start, end }
}

// Input that has to be read in order, such as a pipe.
pub type Stream { unfinished_line: List<u8> = [], has_begun: Bool = false }

pub fn Stream.new() -> Stream { Stream {} }

// Returns as soon as there's a whole line, so that another program can send a recipe and wait for
// the reply.
pub fn Stream.next<E>(edit self, next_chunk: fn() -> List<u8>? fails E) -> Block? fails E {
  var bytes = List<u8>.filled(margin, 0)
  bytes.append(@unfinished_line.take())
  while next_chunk() is some(chunk) {
    if chunk.find_last('\n') is some(end) {
      bytes.extend(chunk[..=end])
      @unfinished_line.extend(chunk[end + 1..])
      break
    }

    bytes.extend(chunk)
  }

  size = bytes.size
  if size == margin { return none }
  Block.within(bytes, margin, size, not replace(edit @has_begun, true))
}

test "the blocks hold each line once, whatever their size" (lengths: List<u8>, size: u16) {
  text = lengths.map(length => "x".repeat(Int(length) * 3 % 400)).join("\n").bytes.list()
  block_size = each(1, 7, Int(size) % 1000 + 1)
  var joined = List<u8>()
  for start in 0..text.size by block_size {
    block = lines_starting_in(
      start,
      min(start + block_size, text.size),
      text.size,
      (at, edit to) => { to.copy_from(text[at..at + to.size]) },
    )

    joined.extend(block.bytes[block.start..block.end])
    expect joined.is_empty() or joined.ends_with("\n")
    expect block.start >= margin and block.bytes.size >= block.end + margin
  }

  expect joined == if text.is_empty() or text.ends_with("\n") { text } else { concat([text, "\n"]) }
}

test "a stream's blocks hold each line once, wherever its chunks end" (
  lengths: List<u8>,
  sizes: List<u8>,
) {
  text = lengths.map(length => "x".repeat(Int(length) % 5)).join("\n").bytes.list()
  var chunks = List<List<u8>>(), rest = concat([each("", "\u{feff}"), text])
  for size in sizes {
    if rest.is_empty() { break }
    chunks.push(rest.split_off(max(rest.size - 1 - Int(size) % 7, 0)))
  }

  if not rest.is_empty() { chunks.push(rest) }
  var stream = Stream(), joined = List<u8>()
  while stream.next(() => chunks.pop()) is some(block) {
    joined.extend(block.bytes[block.start..block.end])
    expect joined.is_empty() or joined.ends_with("\n")
    expect block.start >= margin and block.bytes.size >= block.end + margin
  }

  expect joined == if text.is_empty() or text.ends_with("\n") { text } else { concat([text, "\n"]) }
}
