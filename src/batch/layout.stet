// Finds a batch's lines, and where the three fields are in each.
import masks
import ./columns { Lane, LaneCount, lanes }

// The text has to have this many bytes before its first line and after its last. Whatever they are,
// they're loaded along with the lines and then masked off.
pub const margin = 64

pub data Layout {
  count: LaneCount = 0,
  starts: [Int; lanes + 64] = [0; lanes + 64],  // The one after the last is where that line ends.
  fields: [Fields; 3] = [Fields {}; 3],
}

// The first, second or third field of each line. A line that doesn't have just three, or whose
// third doesn't start in its first 64 bytes, has a field of size 0.
pub data Fields {
  end: [u8; lanes] = [0; lanes],  // how far after the line's start it ends
  size: [u8; lanes] = [0; lanes],
  point: [u8; lanes] = [0; lanes],  // how far after its own start the next `.` is, up to 64
  tail: [u32; lanes] = [0; lanes],  // its last four bytes, with the last one lowest
}

// Finds up to `lanes` lines in `text[start..end]`, which has to end with a newline.
pub simd fn Layout.find(edit self, text: [u8], start: Size, end: Size) {
  require margin <= start < end <= text.size - margin

  size = text[start..end].find_or_end('\n') + 1
  if lanes * size <= end - start and are_alike(text[start..start + lanes * size], size) {
    return @copy_first_line(text, start, size)
  }

  @count = @find_starts(text, start, end)
  for lane in 0..@count { @find_fields(lane, text) }
  for unused in @count..lanes {
    for edit field in @fields { field.size[unused] = 0 }
  }
}

// Whether lines of this size differ only in their digits, as they do if a format such as `%.6f`
// printed them.
inline fn are_alike(lines: [u8], size: Size) -> Bool {
  if size > 128 or not lines.ends_with("\n") { return false }
  (earlier, later) = (lines[..lines.size - size], lines[size..])
  var differences = u8(0)
  for at in 0..earlier.size {
    differences |= without_digit(earlier[at]) ^ without_digit(later[at])
  }

  differences == 0
}

inline fn without_digit(byte: u8) -> u8 {
  if byte.is_digit() { '0' } else { byte }
}

inline fn Layout.copy_first_line(edit self, text: [u8], start: Size, size: Size) {
  @count = lanes
  for lane in 0..=lanes { @starts[lane] = start +% lane *% size }
  @find_fields(0, text)
  for edit field in @fields {
    field.end = [field.end[0]; lanes]
    field.size = [field.size[0]; lanes]
    field.point = [field.point[0]; lanes]
    field.tail = [field.tail[0]; lanes]

    // The digits of a tail only matter in an exponent.
    if (field.tail[0] >> 24) | 0x20 == 'e' {
      first = start + field.end[0] - 4
      for lane in 0..lanes { field.tail[lane] = text.load_be32(first +% lane *% size) }
    }
  }
}

inline fn Layout.find_starts(edit self, text: [u8], start: Size, end: Size) -> LaneCount {
  @starts[0] = start
  var count = 0, at = start
  while count < lanes and at < end {
    var newlines = masks.bitmask_x64(k => text[at + k] == '\n')
    if end - at < 64 { newlines &= (u64(1) << (end - at)) - 1 }

    // There are seldom more than two, and always storing that many saves a branch.
    edit next = @starts[count + 1..count + 65]
    found = newlines.count_ones()
    for k in 0..2 {
      next[k] = at + 1 + masks.first_set_bit(newlines)
      newlines = masks.clear_first_set_bit(newlines)
    }

    var stored = 2
    while newlines != 0 {
      next[stored] = at + 1 + masks.first_set_bit(newlines)
      newlines = masks.clear_first_set_bit(newlines)
      stored += 1
    }

    count += found
    at += 64
  }

  min(count, lanes)
}

// Each blank is at the position of its low four bits.
const blanks: [u8; 16] = [' ', 0, 0, 0, 0, 0, 0, 0, 0, '\t', '\n', 0, 0, '\r', 0, 0]

inline fn is_in_field(byte: u8) -> Bool { blanks[byte & 15] != byte }

inline fn Layout.find_fields(edit self, lane: Lane, text: [u8]) {
  (start, end) = (@starts[lane], @starts[lane + 1] - 1)

  // The first two fields and the start of the third are found from the line's start.
  head = text[start - 4..start + 64]
  filled = masks.bitmask_x64(k => is_in_field(head[4 + k]))
  points = masks.bitmask_x64(k => head[4 + k] == '.')
  var edges = filled ^ (filled <<% 1), bounds = [0; 5]
  for edit bound in bounds {
    bound = masks.first_set_bit(edges)
    edges = masks.clear_first_set_bit(edges)
  }

  for f in 0..2 {
    (from, to) = (bounds[2 * f], bounds[2 * f + 1])
    @fields[f].set(lane, from, to, points, head.load_be32(to))
  }

  // The last field is found from the line's end.
  rear = text[end - 36..end]
  ending = masks.bitmask_x32(k => is_in_field(rear[4 + k]))
  trailing = ending.leading_zeros() & 31
  size = (~(ending <<% trailing)).leading_zeros()
  from = bounds[4]
  is_third = (end - trailing - size == start + from) & (from < 64)
  @fields[2].set(
    lane,
    from,
    if is_third { from + size } else { from },
    points,
    rear.load_be32(32 - trailing),
  )
}

inline fn Fields.set(edit self, lane: Lane, from: Int, to: Int, points: u64, tail: u32) {
  @end[lane] = u8(to)
  @size[lane] = u8(to) -% u8(from)
  @point[lane] = u8((points >> (from & 63)).trailing_zeros())
  @tail[lane] = tail
}
