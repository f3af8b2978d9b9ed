// Takes a batch of lines through each step, from their text to their answers.
import masks
import ../graph { triangle_at }
import ../phase_map { PhaseMap }
import ./columns { Words, lanes }
import ./layout { Layout }
import ./reading { Amounts, Numbers, max_limbs }
import ./search { Search }
import ./splitting { Reduced, Shares }
import ./writing { Label, Spelled, Terms, buffer_size }

// Returns a label for each of the map's products.
pub fn labels_of(map: PhaseMap) -> List<Label> {
  map.products.map(product => writing.label_of(product.name, splitting.pack(product.formula)))
}

// The room that a batch works in.
type Batch {
  layout: Layout = Layout {},
  numbers: [Numbers; 3] = [Numbers {}; 3],
  declined: Words = [0; lanes],
  words: [Words; max_limbs + 1] = [[0; lanes]; max_limbs + 1],
  amounts: Amounts = [[[0.0; lanes]; max_limbs]; 3],
  search: Search = Search {},
  corners: [Words; 3] = [[0; lanes]; 3],
  shares: Shares = Shares {},
  numerator: Reduced = [[0.0; lanes]; max_limbs + 1],
  denominator: Reduced = [[0.0; lanes]; max_limbs + 1],
  spelled: [Spelled; max_limbs + 1] = [[0; 8 * lanes]; max_limbs + 1],
  terms: [Terms; 3] = [Terms {}; 3],
  buffer: [u8; buffer_size] = [0; buffer_size],
}

// Answers the lines of `text[start..end]`, which has to end with a newline and have a margin on
// both sides. Each line that a batch declines is passed to `answer_declined`, in its turn.
pub inline fn answer_lines<E>(
  map: PhaseMap,
  labels: [Label],
  text: [u8],
  start: Size,
  end: Size,
  edit out: List<u8>,
  edit lines_answered: Int,
  answer_declined: fn([u8], edit List<u8>) fails E,
) fails E {
  var batch = Batch {}, at = start
  while at < end {
    batch.layout.find(text, at, end)
    count = batch.layout.count
    limbs = reading.align(batch.layout.fields, edit batch.numbers, edit batch.declined)
    match limbs {
      1 => batch.solve<1>(map, labels, text)
      2 => batch.solve<2>(map, labels, text)
      else => batch.solve<3>(map, labels, text)
    }

    var declined = declined_lanes(batch.declined), lane = 0
    while lane < count {
      run_end = min(masks.first_set_bit(declined), count)
      if lane < run_end {
        first = match limbs {
          1 => writing.write_lines<2>(batch.terms, labels, lane, run_end, edit batch.buffer)
          2 => writing.write_lines<3>(batch.terms, labels, lane, run_end, edit batch.buffer)
          else => writing.write_lines<4>(batch.terms, labels, lane, run_end, edit batch.buffer)
        }

        out.extend(batch.buffer[first..])
        lines_answered += run_end - lane
        lane = run_end
      } else {
        line = text[batch.layout.starts[lane]..batch.layout.starts[lane + 1] - 1]
        answer_declined(line.strip_suffix("\r") else line, edit out)
        declined = masks.clear_first_set_bit(declined)
        lines_answered += 1
        lane += 1
      }
    }

    at = batch.layout.starts[lane]
  }
}

simd fn declined_lanes(declined: Words) -> u64 { masks.bitmask_x64(lane => declined[lane] != 0) }

fn Batch.solve<limbs>(edit self, map: PhaseMap, labels: [Label], text: [u8]) {
  for f in 0..3 {
    @numbers[f].convert<limbs>(text, @layout, edit @words, edit @amounts[f], edit @declined)
  }

  @search.begin<limbs>(map.graph.side, @amounts)
  @search.finish(map.graph, @layout.count)
  @fetch_corners(map.triangles, labels)
  @shares.split<limbs>(@corners, @amounts, edit @declined)
  for corner in 0..3 {
    @shares.reduce<limbs>(corner, edit @numerator, edit @denominator, edit @declined)
    @terms[corner].numerator.set<limbs + 1>(@numerator, edit @spelled)
    @terms[corner].denominator.set<limbs + 1>(@denominator, edit @spelled)
  }
}

fn Batch.fetch_corners(edit self, triangles: [[u32; 3]], labels: [Label]) {
  count = @layout.count
  for lane in 0..count {
    for corner, product in triangles[triangle_at(@search.links[lane])] {
      @terms[corner].products[lane] = product
    }
  }

  for lane in 0..count {
    for corner in 0..3 {
      @corners[corner][lane] = labels[@terms[corner].products[lane]].load_le64(0)
    }
  }
}
