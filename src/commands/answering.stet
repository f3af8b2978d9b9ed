// What `find` and `list` have in common: opening the index, answering recipes and printing.
import io
import ../answers { Answers, Finder }
import ../blocks { Block }
import ../decimals { Number }
import ../index_file { BadIndex, Index }
import ../landscape { Landscape }
import ../percents
import ./outcomes { Failure }

// What `--within` and `--percent` ask for.
pub data Request { limit: Number?, in_percent: Bool }

// Answers recipes in the form that was asked for.
pub type Answerer { finder: Finder, in_percent: Bool }

// Returns an answerer, and whatever else the command needs from the index. An Index borrows from
// its file, which isn't kept.
pub fn open_index<T: Owned>(
  path: Path,
  request: Request,
  extract: fn(Index) -> T fails BadIndex,
) -> (Answerer, T) {
  file = io.reader(path).read_all()
  index = index_file.decode(file)
  extracted = extract(index)
  (Answerer { finder: Finder(index.map), in_percent: request.in_percent }, extracted)
}

pub fn landscape_of(index: Index) -> Landscape {
  proved require index.map.is_sound()

  Landscape(index.map, index.compounds else fail BadIndex.no_compounds)
}

pub fn Answerer.answer(self, block: Block, take buffer: List<u8> = []) -> Answers {
  var answered = @finder.answer(block, buffer)
  if @in_percent { answered.output = percents.shown(answered.output) }
  answered
}

pub fn print(output: [u8]) {
  io.write_stdout(output) catch e { fail Failure.write_failed("the output is incomplete: {e}") }
}
