// Takes batches of lines through each step, from their text to their answers.
import masks
import ../graph { Graph, triangle_at }
import ../phase_map { PhaseMap }
import ./columns { Words, lanes }
import ./digits { Spelled }
import ./layout { Layout }
import ./reading { Amounts, Numbers, max_limbs }
import ./reducing { Floats, Fractions }
import ./search { Search }
import ./splitting { Splits }
import ./writing { Label, Terms, buffer_size }

// Returns a label for each of the map's products.
pub fn labels_of(map: PhaseMap) -> List<Label> {
  map.products.map(product => writing.label_of(product.name, splitting.pack(product.formula)))
}

// Up to `lanes` lines, as they're read and searched for.
type Batch {
  layout: Layout = Layout {},
  declined: Words = [0; lanes],
  amounts: Amounts = [[[0; lanes]; max_limbs]; 3],
  search: Search = Search {},
  limbs: Int = 0,  // This is 0 if every line has been declined.
}

// The room that one batch at a time works in.
type Scratch {
  numbers: [Numbers; 3] = [Numbers {}; 3],
  words: [Words; max_limbs + 1] = [[0; lanes]; max_limbs + 1],
  corners: [Words; 3] = [[0; lanes]; 3],
  splits: Splits = Splits {},
  floats: Floats = Floats.new(),
  fractions: Fractions = Fractions {},
  spelled: [Spelled; max_limbs + 1] = [[0; 8 * lanes]; max_limbs + 1],
  terms: [Terms; 3] = [Terms {}; 3],
  buffer: [u8; buffer_size] = [0; buffer_size],
}

// A large map isn't in the cache, so this many batches take turns at each step of their searches.
const batches_at_once = 4

// Answers the lines of `text[start..end]`, which has to end with a newline and have a margin on
// both sides. Each line that a batch declines is passed to `answer_declined`, in its turn.
pub inline fn answer_lines<E>(
  map: PhaseMap,
  labels: [Label],
  text: [u8],
  start: Size,
  end: Size,
  edit out: List<u8>,
  edit lines_answered: Int,
  answer_declined: fn([u8], edit List<u8>) fails E,
) fails E {
  var scratch = Scratch {}, batches = [Batch {}; batches_at_once], at = start
  while at < end {
    var used = 0
    while used < batches_at_once and at < end {
      at = batches[used].read(map.graph, text, at, end, edit scratch)
      used += 1
    }

    find_triangles(map, edit batches[..used])
    for edit batch in batches[..used] {
      batch.solve(map, labels, edit scratch)
      var declined = declined_lanes(batch.declined), lane = 0
      while lane < batch.layout.count {
        run_end = min(masks.first_set_bit(declined), batch.layout.count)
        if lane < run_end {
          scratch.write(batch.limbs, labels, lane, run_end, edit out)
          lines_answered += run_end - lane
          lane = run_end
        } else {
          line = text[batch.layout.starts[lane]..batch.layout.starts[lane + 1] - 1]
          answer_declined(line.strip_suffix("\r") else line, edit out)
          declined = masks.clear_first_set_bit(declined)
          lines_answered += 1
          lane += 1
        }
      }
    }
  }
}

simd fn declined_lanes(declined: Words) -> u64 { masks.bitmask_x64(lane => declined[lane] != 0) }

// Reads the next lines, begins their searches and returns where the lines end.
fn Batch.read(
  edit self,
  search_graph: Graph,
  text: [u8],
  start: Size,
  end: Size,
  edit scratch: Scratch,
) -> Size {
  @layout.find(text, start, end)
  @limbs = reading.align(@layout.fields, edit scratch.numbers, edit @declined)
  match @limbs {
    0 => {}
    1 => @read_limbs<1>(search_graph, text, edit scratch)
    2 => @read_limbs<2>(search_graph, text, edit scratch)
    else => @read_limbs<3>(search_graph, text, edit scratch)
  }

  @layout.starts[@layout.count]
}

fn Batch.read_limbs<limbs>(edit self, search_graph: Graph, text: [u8], edit scratch: Scratch) {
  for f, numbers in scratch.numbers {
    numbers.convert<limbs>(text, @layout, edit scratch.words, edit @amounts[f], edit @declined)
  }

  @search.locate<limbs>(search_graph.side, @amounts)
  @search.enter(search_graph, @layout.count)
}

fn find_triangles(map: PhaseMap, edit batches: [Batch]) {
  loop {
    var has_moved = false
    for edit batch in batches { has_moved |= batch.search.step(map.graph.nodes) }
    if not has_moved { return }
  }
}

fn Batch.solve(edit self, map: PhaseMap, labels: [Label], edit scratch: Scratch) {
  if @limbs == 0 { return }
  count = @layout.count
  for lane in 0..count {
    for corner, product in map.triangles[triangle_at(@search.links[lane])] {
      scratch.terms[corner].products[lane] = product
    }
  }

  for lane in 0..count {
    for corner in 0..3 {
      scratch.corners[corner][lane] = labels[scratch.terms[corner].products[lane]].load_le64(0)
    }
  }

  match @limbs {
    1 => scratch.find_terms<1>(@amounts, edit @declined)
    2 => scratch.find_terms<2>(@amounts, edit @declined)
    else => scratch.find_terms<3>(@amounts, edit @declined)
  }
}

fn Scratch.find_terms<limbs>(edit self, amounts: Amounts, edit declined: Words) {
  @splits.split<limbs>(@corners, amounts, edit declined)
  @floats.set_whole<limbs>(@splits.whole)
  for corner in 0..3 {
    @fractions.reduce<limbs>(@splits.parts[corner], @splits.whole, edit @floats, edit declined)
    @terms[corner].numerator.set<limbs + 1>(@fractions.numerator, edit @spelled)
    @terms[corner].denominator.set<limbs + 1>(@fractions.denominator, edit @spelled)
  }
}

// Adds the answers to these lanes.
fn Scratch.write(edit self, limbs: Int, labels: [Label], from: Int, to: Int, edit out: List<u8>) {
  first = match limbs {
    1 => writing.write_lines<2>(@terms, labels, from, to, edit @buffer)
    2 => writing.write_lines<3>(@terms, labels, from, to, edit @buffer)
    else => writing.write_lines<4>(@terms, labels, from, to, edit @buffer)
  }

  out.extend(@buffer[first..])
}
