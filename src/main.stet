// phasemap compile COMPOUNDS INDEX
// phasemap find INDEX [RECIPES] [--within LIMIT] [--percent]
// phasemap list INDEX [--within LIMIT] [--percent]
import cli
import cores
import io
import system
import ./answers { Answers, Finder }
import ./blocks
import ./commands/compile
import ./commands/inputs { Input }
import ./commands/outcomes { Failure }
import ./decimals
import ./gaps
import ./index_file { BadIndex, Index }
import ./landscape { Landscape }
import ./margins { Margins, Notes }
import ./percents

// A save only begins where no file was found, or one that's empty or begins as an index does.
claim before io.save_with(path, _, _) {
  (any io.stat(seen) returned found { seen == path and found?.kind != :file })
    or every contents: List<u8> {
      if io.holds(path.display(), contents) {
        contents.is_empty() or contents.starts_with("PHASEMAP")
      }
    }
}

claim never uses files except [files.read, io.save_with]

// Says which compounds a mixture of three elements would settle into.
type Command =
  | compile(compounds: cli.File, index: cli.File)  // index lines of NAME A B C ENERGY_PER_ATOM
  | find(index: cli.File, Find)  // answer lines of A B C, which are amounts of atoms
  | list(index: cli.File, Listing)  // print each compound's gap above the lowest surface

data Find {
  recipes: cli.FileOrDash?,
  within: Limit?,  // also name the compounds whose margin is at most LIMIT
  percent: Bool,   // print shares as percentages, with two decimal places
}

data Listing {
  within: Limit?,  // keep only the compounds whose gap is at most LIMIT
  percent: Bool,   // print shares as percentages, with two decimal places
}

Command is cli.Cli
Find is cli.Cli { recipes as "RECIPES", within as "--within LIMIT" }
Listing is cli.Cli { within as "--within LIMIT" }

data Limit { energy: decimals.Number }

Limit is Shown, FromText {
  misfit = "must be a decimal number that isn't below zero, and its {decimals.exponent_rule}"

  fn text(self) -> Text { "{@energy.digits}e{@energy.exponent}" }

  fn read(text: Str) -> Limit? {
    energy = try decimals.parse(text)
    if energy.digits.sign() < 0 { none } else { Limit { energy } }
  }
}

fn landscape_of(index: Index) -> Landscape {
  proved require index.map.is_sound()

  Landscape(index.map, index.compounds else fail BadIndex.no_compounds)
}

fn as_asked(take answered: Answers, in_percent: Bool) -> Answers {
  if in_percent { answered.output = percents.shown(answered.output) }
  answered
}

// Returns whether the search graph led any compound to the wrong triangle.
fn list_compounds(path: Path, limit: decimals.Number?, in_percent: Bool) -> Bool {
  file = io.reader(path).read_all()
  index = index_file.decode(file)
  land = landscape_of(index)
  answered = as_asked(Finder(index.map).answer(gaps.own_recipes(land)), in_percent)
  if answered.refusal is not none { fail BadIndex.damaged }
  print(gaps.listing(land, answered.output.lines(), limit))
  if answered.has_strayed { io.print_error("phasemap: {stray_message}") }
  answered.has_strayed
}

fn print(output: [u8]) {
  io.write_stdout(output) catch e { fail Failure.write_failed("the output is incomplete: {e}") }
}

fn open_to_find(path: Path, limit: decimals.Number?) -> (Finder, Margins?) {
  file = io.reader(path).read_all()
  index = index_file.decode(file)
  near = limit.map(energy => Margins(landscape_of(index), index.map.graph, energy))
  (Finder(index.map), near)
}

fn find(index: Path, recipes: Path?, limit: decimals.Number?, in_percent: Bool) -> Progress {
  // Standard input is open already, and could change while the index is read.
  standard_input = if recipes is none { inputs.standard_input() } else { none }
  (finder, near) = open_to_find(index, limit)
  input = standard_input else inputs.open(recipes else panic("it's not standard input"))
  if input.file_size() is some(size) and size > block_size {
    answer_file(finder, near, in_percent, size, (at, edit to) => input.read_at(at, edit to))
  } else {
    answer_stream(finder, near, in_percent, input)
  }
}

// Buffers whose answers have been printed. The last one in is the likeliest to be in a cache.
type SpareBuffers { buffers: List<List<u8>> = [] }

fn SpareBuffers.borrow(edit self) -> List<u8> { @buffers.pop() else [] }
fn SpareBuffers.give_back(edit self, take buffer: List<u8>) { @buffers.push(buffer) }

locked port Spares = SpareBuffers { borrow, give_back }

// Larger blocks take more memory and are no faster, and smaller ones keep the cores waiting.
const block_size = 96 * 1024

// Each core reads its own blocks, and whichever is free prints the answers that are next.
fn answer_file(
  finder: Finder,
  near: Margins?,
  in_percent: Bool,
  size: Size,
  read_at: concurrent fn(Size, edit [u8]) fails io.Error | Failure,
) -> Progress {
  cores.fold_stream(
    0,
    (edit next: Int) => if next < size { replace(edit next, next + block_size) } else { none },
    :in_order,
    Progress {},
    (take start) => {
      block = blocks.lines_starting_in(start, min(start + block_size, size), size, read_at)
      as_asked(finder.answer(block, Spares.borrow()), in_percent)
    },
    (edit progress, take answered) => print_answers(answered, near, edit progress),
  ).0
}

data Piped { reader: io.Reader, stream: blocks.Stream }

fn answer_stream(finder: Finder, near: Margins?, in_percent: Bool, input: Input) -> Progress {
  cores.fold_stream(
    Piped { reader: input.reader(), stream: blocks.Stream() },
    (edit piped) => piped.stream.next(() => input.next_chunk(edit piped.reader)),
    :in_order,
    Progress {},
    (take block) => as_asked(finder.answer(block, Spares.borrow()), in_percent),
    (edit progress, take answered) => print_answers(answered, near, edit progress),
  ).0
}

data Progress { lines_done: Int = 0, has_strayed: Bool = false, notes: Notes = Notes() }

const stray_message = "the index led a recipe to the wrong triangle, so compile it again. The answers are still right, but slow"

// Prints the answers that come before the first bad line, if there is one, and then fails.
fn print_answers(take answered: Answers, near: Margins?, edit progress: Progress) {
  match near {
    some(within) => within.annotate(answered.output, edit progress.notes, piece => print(piece))
    none => print(answered.output)
  }

  Spares.give_back(take answered.output)
  progress.lines_done += answered.lines_answered
  if answered.has_strayed and not progress.has_strayed {
    progress.has_strayed = true
    io.print_error("phasemap: {stray_message}")
  }

  if answered.refusal is some(reason) {
    message = "line {progress.lines_done + 1}: {reason.message}"
    if reason is :no_triangle { fail Failure.bad_file(message) }
    fail Failure.bad_input(message)
  }
}

// Returns the exit code.
fn run(command: Command) -> u8 {
  match command {
    :compile(source, index) => compile.run(source.path(), index.path())
    :find(index, options) => with Spares = SpareBuffers {} {
      progress =
        find(index.path(), options.recipes?.path(), options.within?.energy, options.percent)
      if progress.has_strayed { return 2 }
    }
    :list(index, options) => {
      if list_compounds(index.path(), options.within?.energy, options.percent) { return 2 }
    }
  }

  0
}

// Prints the message on standard error, with any control characters escaped, and returns the code.
fn report(exit_code: u8, message: Str) -> u8 {
  io.report(exit_code, "phasemap: {system.unquoted_line(message)}")
}

fn main() -> u8 {
  command = cli.read<Command>("phasemap") catch e { return cli.report(e) }
  run(command) catch e {
    match e {
      Failure(:bad_input(message)) => report(1, message)
      Failure(:bad_file(message)) => report(2, message)
      BadIndex(bad) => report(2, bad.message)
      io.Error(reason) => report(2, "{reason}")
      Failure(:write_failed(message)) => report(3, message)
    }
  }
}
