part of layout

// ## Lines of one shape

spec fn nth_start(start: Int, size: Int, lane: Int) -> Int {
  opaque

  start + lane * size
}

spec fn repeats(text: [u8], start: Int, size: Int) -> Bool {
  0 <= start
    and 0 <= size <= 128
    and start + lanes * size <= text.size
    and every k in start..start + (lanes - 1) * size {
      without_digit(text[k]) == without_digit(text[k + size])
    }
}

spec fn is_like(text: [u8], start: Int, other: Int, size: Int) -> Bool {
  0 <= start <= other and other + size <= text.size and every k in 0..size {
    without_digit(text[start + k]) == without_digit(text[other + k])
  }
}

proof fn each_line_is_like_the_first(text: [u8], start: Int, size: Int, lane: Int) {
  require repeats(text, start, size), 0 <= lane < lanes
  claim is_like(text, start, nth_start(start, size, lane), size)
  claim nth_start(start, size, lane + 1) == nth_start(start, size, lane) + size

  if lane > 0 { each_line_is_like_the_first(text, start, size, lane - 1) }
}

spec fn is_tail(tail: u32, text: [u8], end: Int) -> Bool {
  4 <= end <= text.size and tail == text.load_be32(end - 4)
}

// Whether the field is the first line's, with its own tail if that matters.
spec fn is_copy(field: Field, first: Field, text: [u8], start: Int) -> Bool {
  field.end == first.end
    and field.size == first.size
    and field.point == first.point
    and if could_be_exponent(field.tail) { is_tail(field.tail, text, start + field.end) }
}

proof fn alike_lines_have_alike_fields(
  text: [u8],
  start: Int,
  other: Int,
  size: Int,
  first: [Field; 3],
  copies: [Field; 3],
) {
  require is_like(text, start, other, size), is_line(text, start, start + size)
  require are_fields_of(text[start..start + size - 1], first[0], first[1], first[2])
  require is_copy(copies[0], first[0], text, other),
    is_copy(copies[1], first[1], text, other),
    is_copy(copies[2], first[2], text, other)
  claim is_line(text, other, other + size)
  claim are_fields_of(text[other..other + size - 1], copies[0], copies[1], copies[2])
}

// ## Set bits, one after another

// The mask without this many of its lowest set bits.
spec fn cleared(mask: u64, count: Int) -> u64 {
  if count <= 0 { mask } else { masks.clear_first_set_bit(cleared(mask, count - 1)) }
}

// The position after the last bit that's been cleared.
spec fn cleared_up_to(mask: u64, count: Int) -> Int {
  if count <= 0 { 0 } else { masks.first_set_bit(cleared(mask, count - 1)) + 1 }
}

proof fn clearing_goes_upward(mask: u64, count: Int) {
  require count >= 0
  claim every k in 0..64 {
    has_bit(cleared(mask, count), k) == (has_bit(mask, k) and k >= cleared_up_to(mask, count))
  }

  if count > 0 { clearing_goes_upward(mask, count - 1) }
}

// Whether `bit` is the first set bit from `from` on, or 64 if there's none.
spec fn is_next_bit(mask: u64, from: Int, bit: Int) -> Bool {
  min(from, 64) <= bit <= 64
    and (bit == 64 or has_bit(mask, bit))
    and every k in from..bit { not has_bit(mask, k) }
}

proof fn next_bit(mask: u64, count: Int) {
  require count >= 0
  claim is_next_bit(mask, cleared_up_to(mask, count), masks.first_set_bit(cleared(mask, count)))

  clearing_goes_upward(mask, count)
}

// ## Where lines start

// Whether these are all the lines that end before `at`.
spec fn has_starts(text: [u8], starts: [Int; lanes + 64], count: Int, at: Int) -> Bool {
  0 <= count < lanes + 64
    and 0 <= starts[count] <= at <= text.size
    and (every lane in 0..count { is_line(text, starts[lane], starts[lane + 1]) })
    and every k in starts[count]..at { text[k] != '\n' }
}

proof fn newlines_end_lines(
  text: [u8],
  before: [Int; lanes + 64],
  starts: [Int; lanes + 64],
  count: Int,
  at: Int,
  end: Int,
  newlines: u64,
  found: Int,
) {
  require has_starts(text, before, count, at),
    count < lanes,
    at < end,
    at + 64 <= text.size,
    0 <= found <= 64
  require every lane in 0..=count { starts[lane] == before[lane] }
  require every k in 0..64 {
    has_bit(newlines, k) == (at + k < end and text[at + k] == '\n')
  }

  require every i in 0..found {
    cleared(newlines, i) != 0
      and starts[count + 1 + i] == at + 1 + masks.first_set_bit(cleared(newlines, i))
  }

  decreases found
  claim has_starts(
    text,
    starts,
    count + found,
    min(at + masks.first_set_bit(cleared(newlines, found)), end),
  )

  next_bit(newlines, found)

  if found > 0 {
    newlines_end_lines(text, before, starts, count, at, end, newlines, found - 1)
    next_bit(newlines, found - 1)
  }
}

pub proof fn starts_rise(text: [u8], starts: [Int; lanes + 64], from: Int, to: Int) {
  require 0 <= from <= to < lanes + 64,
    every lane in 0..to { is_line(text, starts[lane], starts[lane + 1]) }
  decreases to
  claim starts[from] <= starts[to]

  if from < to { starts_rise(text, starts, from, to - 1) }
}

// ## The fields of a line

spec fn are_masks_of(text: [u8], start: Int, filled: u64, points: u64) -> Bool {
  0 <= start <= text.size - 64
    and (every k in 0..64 { has_bit(filled, k) == not text[start + k].is_space() })
    and every k in 0..64 { has_bit(points, k) == (text[start + k] == '.') }
}

spec fn is_ending_of(text: [u8], end: Int, ending: u32) -> Bool {
  32 <= end <= text.size
    and every k in 0..32 { has_bit(ending, k) == not text[end - 32 + k].is_space() }
}

spec fn is_run(mask: u64, from: Int, to: Int, is_set: Bool) -> Bool {
  every k in from..to { has_bit(mask, k) == is_set }
}

spec fn are_edges(mask: u64, bounds: [Bound; 5]) -> Bool {
  bounds[0] < bounds[1] < bounds[2] < bounds[3] < bounds[4]
    and is_run(mask, 0, bounds[0], false)
    and is_run(mask, bounds[0], bounds[1], true)
    and is_run(mask, bounds[1], bounds[2], false)
    and is_run(mask, bounds[2], bounds[3], true)
    and is_run(mask, bounds[3], bounds[4], false)
}

// The bits stay as they are from one edge to the next.
proof fn between_edges(mask: u64, from: Int, to: Int) {
  require 0 <= from <= to <= 64, every k in from..to { not has_bit(edges_in(mask), k) }
  decreases to - from
  claim is_run(mask, from - 1, to, has_bit(mask, from - 1))

  if from < to { between_edges(mask, from, to - 1) }
}

proof fn edges_bound_runs(mask: u64, bounds: [Bound; 5]) {
  require every i in 0..5 { bounds[i] == masks.first_set_bit(cleared(edges_in(mask), i)) }
  claim bounds[0] <= bounds[1] <= bounds[2] <= bounds[3] <= bounds[4]
  claim if bounds[4] < 64 { are_edges(mask, bounds) }

  edges = edges_in(mask)
  prove is_next_bit(edges, bounds[0] + 1, bounds[1])
  prove is_next_bit(edges, bounds[1] + 1, bounds[2]) by { next_bit(edges, 2) }
  prove is_next_bit(edges, bounds[2] + 1, bounds[3]) by { next_bit(edges, 3) }
  prove is_next_bit(edges, bounds[3] + 1, bounds[4]) by { next_bit(edges, 4) }
  if bounds[4] < 64 {
    next_run(mask, -1, bounds[0], false)
    next_run(mask, bounds[0], bounds[1], true)
    next_run(mask, bounds[1], bounds[2], false)
    next_run(mask, bounds[2], bounds[3], true)
  }
}

proof fn next_run(mask: u64, from: Int, to: Int, is_set: Bool) {
  require -1 <= from < to < 64,
    is_next_bit(edges_in(mask), from + 1, to),
    has_bit(mask, from) == is_set
  claim is_run(mask, from, to, is_set) and has_bit(mask, to) != is_set

  between_edges(mask, from + 1, to)
}

proof fn masks_show_three_words(
  text: [u8],
  start: Int,
  end: Int,
  filled: u64,
  points: u64,
  ending: u32,
  bounds: [Bound; 5],
  trailing: Int,
  size: Int,
) {
  require are_masks_of(text, start, filled, points),
    is_ending_of(text, end, ending),
    are_edges(filled, bounds)
  require 0 <= trailing, 0 < size <= 32 - trailing, end - trailing - size == start + bounds[4]
  require every k in 0..32 {
    if k >= 32 - trailing - size { has_bit(ending, k) == (k < 32 - trailing) }
  }

  claim has_three_words(
    text[start..end],
    Span { from: bounds[0], to: bounds[1] },
    Span { from: bounds[2], to: bounds[3] },
    Span { from: bounds[4], to: bounds[4] + size },
  )
}
