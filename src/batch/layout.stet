// Finds a batch's lines, and where the three fields are in each.
part proofs/layout

import masks
import ../lines { Span, has_three_words, is_line }
import ./columns { Lane, LaneCount, lanes }

// The text has to have this many bytes before its first line and after its last. Whatever they are,
// they're loaded along with the lines and then masked off.
pub const margin = 64

pub data Layout {
  count: LaneCount = 0,
  starts: [Int; lanes + 64] = [0; lanes + 64],  // The one after the last is where that line ends.
  fields: [Fields; 3] = [Fields {}; 3],
}

// A line that doesn't have just three fields, or whose third doesn't start in its first 64 bytes,
// has a third field of size 0.
pub data Field {
  end: u8,  // how far after the line's start it ends
  size: u8,
  point: u8,  // how far after its own start the next `.` is, up to 64
  tail: u32,  // its last four bytes, with the last one lowest
}

// The first, second or third field of each line.
pub data Fields {
  end: [u8; lanes] = [0; lanes],
  size: [u8; lanes] = [0; lanes],
  point: [u8; lanes] = [0; lanes],
  tail: [u32; lanes] = [0; lanes],
}

pub inline fn Fields.at(self, lane: Lane) -> Field {
  claim never panics

  Field { end: @end[lane], size: @size[lane], point: @point[lane], tail: @tail[lane] }
}

inline fn Fields.set(edit self, lane: Lane, field: Field) {
  claim every k in 0..lanes {
    @at(k) == if k == lane { field } else { (old self).at(k) }
  }

  (@end[lane], @size[lane], @point[lane], @tail[lane]) =
    (field.end, field.size, field.point, field.tail)
}

pub spec fn Field.span(self) -> Span { Span { from: Int(@end) - @size, to: @end } }

// Whether the field has a point where it says so, and the tail is right if it could be an exponent.
pub spec fn Field.is_marked(self, line: [u8]) -> Bool {
  @size <= @end <= line.size
    and (@point >= @size or line[@span().from + @point] == '.')
    and (@size < 4 or not could_be_exponent(@tail) or @tail == line.load_be32(@end - 4))
}

inline fn could_be_exponent(tail: u32) -> Bool { (tail >> 24) | 0x20 == 'e' }

pub spec fn are_fields_of(line: [u8], first: Field, second: Field, third: Field) -> Bool {
  opaque

  third.size == 0
    or (has_three_words(line, first.span(), second.span(), third.span())
      and first.is_marked(line)
      and second.is_marked(line)
      and third.is_marked(line))
}

pub spec fn line_at(text: [u8], starts: [Int; lanes + 64], lane: Lane) -> [u8] {
  (from, to) = (starts[lane], starts[lane + 1] - 1)
  if 0 <= from <= to <= text.size { text[from..to] } else { [] }
}

pub spec fn has_fields(
  text: [u8],
  starts: [Int; lanes + 64],
  fields: [Fields; 3],
  lane: Lane,
) -> Bool {
  are_fields_of(
    line_at(text, starts, lane),
    fields[0].at(lane),
    fields[1].at(lane),
    fields[2].at(lane),
  )
}

// Whether these are the next lines from `start` on, and go no further than `end`.
pub spec fn Layout.has_lines(self, text: [u8], start: Int, end: Int) -> Bool {
  @starts[0] == start
    and @starts[@count] <= end
    and every lane in 0..@count { is_line(text, @starts[lane], @starts[lane + 1]) }
}

// Finds up to `lanes` lines in `text[start..end]`, which has to end with a newline.
pub simd fn Layout.find(edit self, text: [u8], start: Size, end: Size) {
  require margin <= start < end <= text.size - margin
  claim @has_lines(text, start, end)
  claim every lane in 0..@count { has_fields(text, @starts, @fields, lane) }

  size = text[start..end].find_or_end('\n') + 1
  if lanes * size <= end - start and are_alike(text, start, size) {
    return @copy_first_line(text, start, size)
  }

  @count = find_starts(text, start, end, edit @starts)
  find_each_line(text, @starts, @count, edit @fields)
}

inline fn find_each_line(
  text: [u8],
  starts: [Int; lanes + 64],
  count: LaneCount,
  edit fields: [Fields; 3],
) {
  proved require every lane in 0..count { is_line(text, starts[lane], starts[lane + 1]) }
  claim every lane in 0..count { has_fields(text, starts, fields, lane) }

  for unused in count..lanes {
    for edit field in fields { field.size[unused] = 0 }
  }

  for lane in 0..count {
    invariant every done in 0..lane { has_fields(text, starts, fields, done) }

    [first, second, third] = find_fields(text, starts[lane], starts[lane + 1] - 1)
    fields[0].set(lane, first)
    fields[1].set(lane, second)
    fields[2].set(lane, third)
  }
}

// Whether lines of this size differ only in their digits, as they do if a format such as `%.6f`
// printed them.
inline fn are_alike(text: [u8], start: Size, size: Size) -> Bool {
  require lanes * size <= text.size - start
  claim if result { repeats(text, start, size) }

  lines = text[start..start + lanes * size]
  if size > 128 or not lines.ends_with("\n") { return false }
  (earlier, later) = (lines[..lines.size - size], lines[size..])
  var differences = u8(0)
  for at in 0..earlier.size {
    invariant if differences == 0 {
      every k in start..start + at { without_digit(text[k]) == without_digit(text[k + size]) }
    }

    differences |= without_digit(earlier[at]) ^ without_digit(later[at])
  }

  differences == 0
}

inline fn without_digit(byte: u8) -> u8 {
  if byte.is_digit() { '0' } else { byte }
}

inline fn Layout.copy_first_line(edit self, text: [u8], start: Size, size: Size) {
  proved require repeats(text, start, size), is_line(text, start, start + size)
  claim @has_lines(text, start, start + lanes * size)
  claim every lane in 0..@count { has_fields(text, @starts, @fields, lane) }

  @count = lanes
  space_evenly(start, size, edit @starts)
  [first, second, third] = find_fields(text, start, start + size - 1)
  @fields[0].fill(first, text, start, size)
  @fields[1].fill(second, text, start, size)
  @fields[2].fill(third, text, start, size)
  prove every lane in 0..lanes {
    is_line(text, @starts[lane], @starts[lane + 1]) and has_fields(text, @starts, @fields, lane)
  } by {
    each_line_is_like_the_first(text, start, size, lane)
    alike_lines_have_alike_fields(
      text,
      start,
      @starts[lane],
      size,
      [first, second, third],
      [@fields[0].at(lane), @fields[1].at(lane), @fields[2].at(lane)],
    )
  }
}

inline fn space_evenly(start: Size, size: Size, edit starts: [Int; lanes + 64]) {
  proved require size <= 128
  claim every lane in 0..=lanes { starts[lane] == nth_start(start, size, lane) }

  for lane in 0..lanes + 1 { starts[lane] = start_of(lane, start, size) }
}

inline fn start_of(lane: Int, start: Size, size: Size) -> Int {
  claim if 0 <= lane <= lanes and size <= 128 { result == nth_start(start, size, lane) }

  start +% lane *% size
}

inline fn Fields.fill(edit self, field: Field, text: [u8], start: Size, size: Size) {
  proved require size <= 128
  claim every lane in 0..lanes {
    is_copy(@at(lane), field, text, nth_start(start, size, lane))
  }

  (@end, @size) = ([field.end; lanes], [field.size; lanes])
  (@point, @tail) = ([field.point; lanes], [field.tail; lanes])

  // The digits of a tail only matter in an exponent.
  if not could_be_exponent(field.tail) { return }
  for lane in 0..lanes {
    @tail[lane] = text.load_be32(start_of(lane, start, size) +% field.end -% 4)
  }
}

inline fn find_starts(
  text: [u8],
  start: Size,
  end: Size,
  edit starts: [Int; lanes + 64],
) -> LaneCount {
  require start < end <= text.size - margin
  claim starts[0] == start and starts[result] <= end
  claim every lane in 0..result { is_line(text, starts[lane], starts[lane + 1]) }

  starts[0] = start
  var count = 0, at = start
  while count < lanes and at < end {
    invariant starts[0] == start and has_starts(text, starts, count, min(at, end))

    newlines = newlines_at(text, at, end)
    spec before = starts
    found = store_bits(newlines, at + 1, edit starts[count + 1..count + 65])
    proof newlines_end_lines(text, before, starts, count, at, end, newlines, found)
    count += found
    at += 64
  }

  min(count, lanes)
}

inline fn newlines_at(text: [u8], at: Size, end: Size) -> u64 {
  require at < end, at + 64 <= text.size
  claim every k in 0..64 {
    has_bit(result, k) == (at + k < end and text[at + k] == '\n')
  }

  newlines = masks.bitmask_x64(k => text[at + k] == '\n')
  if end - at < 64 { low_bits(newlines, end - at) } else { newlines }
}

inline fn low_bits(mask: u64, count: Int) -> u64 {
  require 0 <= count < 64
  claim every k in 0..64 { has_bit(result, k) == (k < count and has_bit(mask, k)) }

  mask & ((u64(1) << count) - 1)
}

// Stores `base` plus the position of each set bit, and returns how many there are.
inline fn store_bits(mask: u64, base: Size, edit positions: [Int]) -> Int {
  require positions.size == 64
  claim 0 <= result <= 64 and cleared(mask, result) == 0
  claim every i in 0..result {
    cleared(mask, i) != 0 and positions[i] == base + masks.first_set_bit(cleared(mask, i))
  }

  // There are seldom more than two, and always storing that many saves a branch.
  var rest = mask
  for k in 0..2 {
    positions[k] = base + masks.first_set_bit(rest)
    rest = masks.clear_first_set_bit(rest)
  }

  var stored = 2
  while rest != 0 {
    invariant 2 <= stored <= 64 and rest == cleared(mask, stored)
    invariant every i in 0..stored { positions[i] == base + masks.first_set_bit(cleared(mask, i)) }

    positions[stored] = base + masks.first_set_bit(rest)
    rest = masks.clear_first_set_bit(rest)
    stored += 1
  }

  prove every i in 0..=64 { (cleared(mask, i) == 0) == (i >= mask.count_ones()) }

  mask.count_ones()
}

// Each blank is at the position of its low four bits.
const blanks: [u8; 16] = [' ', 0, 0, 0, 0, 0, 0, 0, 0, '\t', '\n', 0, 0x0c, '\r', 0, 0]

inline fn is_in_field(byte: u8) -> Bool {
  claim result == not byte.is_space()

  blanks[byte & 15] != byte
}

// The line is `text[start..end]`.
inline fn find_fields(text: [u8], start: Int, end: Int) -> [Field; 3] {
  proved require start <= end
  claim 0 <= start
    and end <= text.size
    and are_fields_of(text[start..end], result[0], result[1], result[2])

  // The first two fields and the start of the third are found from the line's start.
  head = text[start - 4..start + 64]
  filled = masks.bitmask_x64(k => is_in_field(head[4 + k]))
  points = masks.bitmask_x64(k => head[4 + k] == '.')
  bounds = first_edges(filled)

  // The last field is found from the line's end.
  rear = text[end - 36..end]
  ending = masks.bitmask_x32(k => is_in_field(rear[4 + k]))
  (trailing, size) = last_run(ending)
  from = bounds[4]
  is_third = (end - trailing - size == start + from) & (from < 64)
  found = [
    field_of(bounds[0], bounds[1], points, head.load_be32(bounds[1])),
    field_of(bounds[2], bounds[3], points, head.load_be32(bounds[3])),
    field_of(
      from,
      if is_third { from + size } else { from },
      points,
      rear.load_be32(32 - trailing),
    ),
  ]

  proof if is_third and size > 0 {
    masks_show_three_words(text, start, end, filled, points, ending, bounds, trailing, size)
  }

  found
}

type Bound = Int where 0 <= it <= 64

// Returns where the first runs of set bits start and end, or 64 for those that are missing.
inline fn first_edges(mask: u64) -> [Bound; 5] {
  claim result[0] <= result[1] <= result[2] <= result[3] <= result[4]
  claim if result[4] < 64 { are_edges(mask, result) }

  var edges = edges_in(mask), bounds = [Bound(0); 5]
  for edit bound in bounds {
    bound = masks.first_set_bit(edges)
    edges = masks.clear_first_set_bit(edges)
  }

  proof edges_bound_runs(mask, bounds)
  bounds
}

inline fn edges_in(mask: u64) -> u64 {
  claim every k in 0..64 {
    has_bit(result, k) == (has_bit(mask, k) != has_bit(mask, k - 1))
  }

  mask ^ (mask <<% 1)
}

// Returns how many clear bits are at the top, and how many set bits are below those.
inline fn last_run(mask: u32) -> (Int, Int) {
  claim 0 <= result.0 < 32 and 0 <= result.1 <= 32 - result.0
  claim every k in 0..32 {
    if k >= 32 - result.0 - result.1 { has_bit(mask, k) == (k < 32 - result.0) }
  }

  trailing = mask.leading_zeros() & 31
  (trailing, (~(mask <<% trailing)).leading_zeros())
}

inline fn field_of(from: Bound, to: Int, points: u64, tail: u32) -> Field {
  proved require from <= to <= from + 64
  claim result.span() == Span { from, to } and result.tail == tail
  claim result.point <= 64
    and if from < 64 and result.point < 64 { has_bit(points, from + result.point) }

  Field {
    end: u8(to),
    size: u8(to) -% u8(from),
    point: u8((points >> (from & 63)).trailing_zeros()),
    tail,
  }
}
