// Takes batches of lines through each step, from their text to their answers.
part proofs/batch

import masks
import ../graph { Link, triangle_at }
import ../phase_map { PhaseMap }
import ../true_answers { are_replies, is_true_answer, stops_at_a_bad_line }
import ./columns { Lane, LaneCount, Words, lanes }
import ./digits { Spelled }
import ./layout { Layout, line_at }
import ./reading { Amounts, Reader, max_limbs, recipe_in }
import ./reducing { Floats, Fractions }
import ./search { Search }
import ./splitting { Scaled, Splits }
import ./writing { Label, Terms, buffer_size }

// Returns a label for each of the map's products.
pub fn labels_of(map: PhaseMap) -> List<Label> {
  claim are_labels_of(result, map)

  map.products.map(product => writing.label_of(product))
}

pub spec fn are_labels_of(labels: [Label], map: PhaseMap) -> Bool {
  labels.size == map.products.size
    and every number, label in labels { writing.is_label_of(label, map.products[number]) }
}

// Up to `lanes` lines, as they're read.
type Batch {
  layout: Layout = Layout {},
  declined: Words = [0; lanes],
  amounts: Amounts = [[[0; lanes]; max_limbs]; 3],
  limbs: Int = 0,  // This is 0 if every line has been declined.
}

// The room that one batch at a time works in.
type Scratch {
  reader: Reader = Reader {},
  corners: [Words; 3] = [[0; lanes]; 3],
  splits: Splits = Splits {},
  reducer: Reducer = Reducer {},
  terms: [Terms; 3] = [Terms {}; 3],
  buffer: [u8; buffer_size] = [0; buffer_size],
}

// The room that one corner's shares are reduced and spelled in.
type Reducer {
  floats: Floats = Floats.new(),
  fractions: Fractions = Fractions {},
  spelled: [Spelled; max_limbs + 1] = [[0; 8 * lanes]; max_limbs + 1],
}

// A large map isn't in the cache, so this many batches take turns at each step of their searches.
const batches_at_once = 4

// Answers the lines of `text[start..end]`, which has to end with a newline and have a margin on
// both sides. Each line that a batch declines is passed to `answer_declined`, in its turn.
pub inline fn answer_lines<E>(
  map: PhaseMap,
  labels: [Label],
  text: [u8],
  start: Size,
  end: Size,
  edit out: List<u8>,
  edit lines_answered: Int,
  answer_declined: fn(PhaseMap, [u8], edit List<u8>) fails E,
) fails E {
  proved require map.is_sound(),
    are_labels_of(labels, map),
    start <= end <= text.size,
    out.size == 0,
    lines_answered == 0
  claim if succeeds {
    are_replies(map, text[start..end], out, lines_answered)
  } else {
    stops_at_a_bad_line(map, text, start, end, out, lines_answered)
  }

  var scratch = Scratch {}, at = start
  var batches = [Batch {}; batches_at_once], searches = [Search {}; batches_at_once]
  while at < end {
    // The output so far is the replies to the lines so far.
    invariant start <= at <= end and are_replies(map, text[start..at], out, lines_answered)

    spec first = at
    var used = 0
    while used < batches_at_once and at < end {
      invariant every turn, each in searches {
        each.is_among(if turn < used { map.graph.nodes.size } else { 0 }, map.triangles.size)
      }

      invariant 0 <= used <= batches_at_once and at == end_of(batches, used, first) and at <= end
      invariant every turn in 0..used {
        batches[turn].is_read(text, end_of(batches, turn, first), end)
      }

      at = batches[used].read(text, at, end, edit scratch.reader)
      batches[used].begin_search(map, edit searches[used])
      used += 1
    }

    search.finish(edit searches[..used], map.graph.nodes, proof_only(map.triangles.size))
    spec read = batches
    for turn in 0..used {
      invariant start <= end_of(read, turn, first) <= end
      invariant are_replies(map, text[start..end_of(read, turn, first)], out, lines_answered)

      edit batch = batches[turn]
      prove batch.is_read(text, end_of(read, turn, first), end)
      batch.solve(map, labels, searches[turn].links, edit scratch)
      batch.print(
        map,
        labels,
        scratch.terms,
        text,
        start,
        end,
        edit scratch.buffer,
        edit out,
        edit lines_answered,
        answer_declined,
      )
    }
  }
}

// Adds the replies to the batch's lines, after those to the lines of `text` from `start` up to
// them.
inline fn Batch.print<E>(
  self,
  map: PhaseMap,
  labels: [Label],
  terms: [Terms; 3],
  text: [u8],
  start: Size,
  end: Size,
  edit buffer: [u8; buffer_size],
  edit out: List<u8>,
  edit lines_answered: Int,
  answer_declined: fn(PhaseMap, [u8], edit List<u8>) fails E,
) fails E {
  proved require map.is_sound()
  proved require start <= @layout.starts[0],
    end <= text.size,
    @is_read(text, @layout.starts[0], end)
  proved require @has_replied(map, text, start, 0, out, lines_answered)
  proved require every lane in 0..@layout.count {
    @declined[lane] != 0 or @is_solved(map, terms, labels, lane)
  }

  claim if succeeds {
    @has_replied(map, text, start, @layout.count, out, lines_answered)
  } else {
    stops_at_a_bad_line(map, text, start, end, out, lines_answered)
  }

  var declined = declined_lanes(@declined), lane = 0
  while lane < @layout.count {
    invariant 0 <= lane <= @layout.count
      and @has_replied(map, text, start, lane, out, lines_answered)
    invariant every k in 0..lanes { has_bit(declined, k) == (k >= lane and @declined[k] != 0) }

    spec before = out
    run_end = min(masks.first_set_bit(declined), @layout.count)
    if lane < run_end {
      proof a_run_replies(
        self, map, terms, labels, text, start, end, lane, run_end, out, lines_answered,
      )
      @write(proof_only(map), terms, labels, lane, run_end, edit buffer, edit out)
      lines_answered += run_end - lane
      lane = run_end
    } else {
      (from, to) = (@layout.starts[lane], @layout.starts[lane + 1])
      answer_declined(map, text[from..to - 1], edit out)
      spec reply = out[before.size..out.size - 1]
      proof true_answers.one_more_reply(map, text, start, from, to, before, lines_answered, reply)
      declined = masks.clear_first_set_bit(declined)
      lines_answered += 1
      lane += 1
    }
  }
}

simd fn declined_lanes(declined: Words) -> u64 {
  claim every lane in 0..lanes { has_bit(result, lane) == (declined[lane] != 0) }

  masks.bitmask_x64(lane => declined[lane] != 0)
}

// Reads the next lines, and returns where they end.
fn Batch.read(edit self, text: [u8], start: Size, end: Size, edit reader: Reader) -> Size {
  claim @is_read(text, start, end) and result == @layout.starts[@layout.count] and result <= end

  @layout.find(text, start, end)
  @limbs = reader.read(text, @layout, edit @amounts, edit @declined)
  @layout.starts[@layout.count]
}

// Whether the batch has the lines from `start` on, and the amounts of each that isn't declined.
spec fn Batch.is_read(self, text: [u8], start: Int, end: Int) -> Bool {
  @layout.has_lines(text, start, end) and every lane in 0..@layout.count {
    @declined[lane] != 0
      or reading.has_amounts(line_at(text, @layout.starts, lane), @amounts, @limbs, lane)
  }
}

fn Batch.begin_search(self, map: PhaseMap, edit own: Search) {
  proved require map.is_sound(), own.is_among(0, map.triangles.size)
  claim never panics
  claim own.is_among(map.graph.nodes.size, map.triangles.size)

  match @limbs {
    0 => return
    1 => own.locate<1>(map.graph.side, @amounts)
    2 => own.locate<2>(map.graph.side, @amounts)
    else => own.locate<3>(map.graph.side, @amounts)
  }

  own.enter(map.graph, @layout.count)
}

// Whether the terms make a true answer for the lane's recipe.
spec fn Batch.is_solved(
  self,
  map: PhaseMap,
  terms: [Terms; 3],
  labels: [Label],
  lane: Lane,
) -> Bool {
  1 <= @limbs <= max_limbs
    and writing.is_printable(terms, labels, @limbs + 1, lane)
    and is_true_answer(
      map,
      recipe_in(@amounts, @limbs, lane),
      writing.answer_in(terms, labels, @limbs + 1, lane),
    )
}

// Sets the terms of each answer, for the triangles that the links propose. A recipe that isn't
// strictly inside its triangle is declined.
fn Batch.solve(
  edit self,
  map: PhaseMap,
  labels: [Label],
  links: [Link; lanes],
  edit scratch: Scratch,
) {
  proved require are_labels_of(labels, map), are_triangles_of(links, map)
  claim every lane in 0..@layout.count {
    if @declined[lane] == 0 {
      (old @declined)[lane] == 0 and @is_solved(map, scratch.terms, labels, lane)
    }
  }

  match @limbs {
    1 => @solve_limbs<1>(map, labels, links, edit scratch)
    2 => @solve_limbs<2>(map, labels, links, edit scratch)
    3 => @solve_limbs<3>(map, labels, links, edit scratch)
    else => @declined = [1; lanes]
  }
}

fn Batch.solve_limbs<limbs>(
  edit self,
  map: PhaseMap,
  labels: [Label],
  links: [Link; lanes],
  edit scratch: Scratch,
) {
  require 1 <= limbs <= max_limbs
  proved require are_labels_of(labels, map), are_triangles_of(links, map), @limbs == limbs
  claim every lane in 0..@layout.count {
    if @declined[lane] == 0 {
      (old @declined)[lane] == 0 and @is_solved(map, scratch.terms, labels, lane)
    }
  }

  find_corners(map, labels, links, @layout.count, edit scratch.terms, edit scratch.corners)
  scratch.splits.split<limbs>(scratch.corners, @amounts, edit @declined)
  scratch.reducer.find_terms<limbs>(scratch.splits, edit scratch.terms, edit @declined)
  prove every lane in 0..@layout.count {
    if @declined[lane] == 0 { @is_solved(map, scratch.terms, labels, lane) }
  } by {
    terms_make_a_true_answer(
      map,
      labels,
      links[lane],
      scratch.corners,
      scratch.splits,
      scratch.terms,
      limbs,
      lane,
      recipe_in(@amounts, limbs, lane),
    )
  }
}

// Sets each lane's products, and their packed formulas.
fn find_corners(
  map: PhaseMap,
  labels: [Label],
  links: [Link; lanes],
  count: LaneCount,
  edit terms: [Terms; 3],
  edit corners: [Words; 3],
) {
  proved require are_labels_of(labels, map), are_triangles_of(links, map)
  claim never panics
  claim every lane in 0..count {
    has_products(terms, lane, map, links[lane]) and has_formulas(corners, lane, terms, labels)
  }

  for lane in 0..count {
    invariant every done in 0..lane { has_products(terms, done, map, links[done]) }

    [p, q, r] = map.triangles[triangle_at(links[lane])]
    (terms[0].products[lane], terms[1].products[lane], terms[2].products[lane]) = (p, q, r)
  }

  for lane in 0..count {
    invariant every done in 0..lane { has_formulas(corners, done, terms, labels) }

    corners[0][lane] = labels[terms[0].products[lane]].load_le64(0)
    corners[1][lane] = labels[terms[1].products[lane]].load_le64(0)
    corners[2][lane] = labels[terms[2].products[lane]].load_le64(0)
  }
}

inline fn Reducer.find_terms<limbs>(
  edit self,
  splits: Splits,
  edit terms: [Terms; 3],
  edit declined: Words,
) {
  require 1 <= limbs <= max_limbs
  claim every corner in 0..3 { terms[corner].products == (old terms)[corner].products }
  claim every lane in 0..lanes {
    if declined[lane] == 0 {
      (old declined)[lane] == 0
        and shows_share(terms[0], limbs, lane, splits.parts[0], splits.whole)
        and shows_share(terms[1], limbs, lane, splits.parts[1], splits.whole)
        and shows_share(terms[2], limbs, lane, splits.parts[2], splits.whole)
    }
  }

  @floats.set_whole<limbs>(splits.whole)
  @find_term<limbs>(splits.parts[0], splits.whole, edit terms[0], edit declined)
  @find_term<limbs>(splits.parts[1], splits.whole, edit terms[1], edit declined)
  @find_term<limbs>(splits.parts[2], splits.whole, edit terms[2], edit declined)
}

fn Reducer.find_term<limbs>(
  edit self,
  part: Scaled,
  whole: Scaled,
  edit terms: Terms,
  edit declined: Words,
) {
  require 1 <= limbs <= max_limbs
  claim terms.products == old terms.products
  claim every lane in 0..lanes {
    if declined[lane] == 0 {
      (old declined)[lane] == 0 and shows_share(terms, limbs, lane, part, whole)
    }
  }

  @fractions.reduce<limbs>(part, whole, edit @floats, edit declined)
  terms.numerator.set<limbs + 1>(@fractions.numerator, edit @spelled)
  terms.denominator.set<limbs + 1>(@fractions.denominator, edit @spelled)
  prove every lane in 0..lanes {
    if declined[lane] == 0 { shows_share(terms, limbs, lane, part, whole) }
  } by {
    spelling_shows_the_share(terms, limbs, lane, part, whole, @fractions.share_in(limbs, lane))
  }
}

// Adds the answers to these lanes. Nothing is printed from a batch in any other way.
fn Batch.write(
  self,
  map: ProofOnly<PhaseMap>,
  terms: [Terms; 3],
  labels: [Label],
  from: Int,
  to: Int,
  edit buffer: [u8; buffer_size],
  edit out: List<u8>,
) {
  require 0 <= from < to <= lanes
  proved require every lane in from..to { @is_solved(map, terms, labels, lane) }
  claim 1 <= @limbs <= max_limbs
    and out == old out + writing.lines_in(terms, labels, @limbs + 1, from, to)

  first = match @limbs {
    1 => writing.write_lines<2>(terms, labels, from, to, edit buffer)
    2 => writing.write_lines<3>(terms, labels, from, to, edit buffer)
    else => writing.write_lines<4>(terms, labels, from, to, edit buffer)
  }

  out.extend(buffer[first..])
}
