// phasemap compile COMPOUNDS INDEX
// phasemap find INDEX [RECIPES]
import cli
import io
import system
import ./answers
import ./compounds
import ./hull
import ./index_file
import ./lines
import ./phase_map { PhaseMap }

// Says which compounds a mixture of three elements would settle into.
type Command =
  | compile(compounds: cli.File, index: cli.File)  // index lines of NAME A B C ENERGY_PER_ATOM
  | find(index: cli.File, Find)  // answer lines of A B C, which are amounts of atoms

data Find { recipes: cli.FileOrDash? }

Command is cli.Cli
Find is cli.Cli { recipes as "RECIPES" }

// The ways that a run can fail. Each one holds the message for the user.
type Failure = bad_input(Text) | bad_file(Text) | write_failed(Text)

fn compile(source: Path, index: Path) {
  if io.is_same_file(source, index) {
    fail Failure.bad_file("the index would overwrite the list of compounds")
  }

  list = compounds.parse(io.reader(source).read_all()) catch compounds.BadLine(bad) {
    fail Failure.bad_input("{bad}")
  }

  map = phase_map.compile(list) catch hull.MissingElement { position } {
    ordinal = ["first", "second", "third"][position]
    fail Failure.bad_input("the list needs a compound of the {ordinal} element alone")
  }

  io.save(index, index_file.encode(map)) catch e { fail Failure.write_failed("{e}") }
  Console.print(
    "{map.products.size} of {list.size} compounds are stable: "
      + "{map.triangles.size.with_noun("triangle")}, {map.graph.nodes.size.with_noun("line test")}"
  )
}

fn find(index: Path, recipes: Path?) {
  map = index_file.decode(io.reader(index).read_all()) catch index_file.BadIndex(bad) {
    fail Failure.bad_file(bad.message)
  }

  var input = io.reader_or_stdin(recipes), pending = List<u8>(), lines_done = 0

  // A file is read in large blocks, to keep the cores busy. A pipe's lines are answered as they
  // arrive, so that another program can send a recipe and wait for the reply.
  block_size = if input.size() is none { 1 } else { 1 << 20 }
  while input.fill(block_size) > 0 {
    block = input.buffered()
    end = (block.find_last('\n') else -1) + 1
    if end > 0 {
      pending.extend(block[..end])
      print_answers(map, pending, edit lines_done)
      pending.clear()
    }

    pending.extend(block[end..])
    input.skip(block.size)
  }

  print_answers(map, pending, edit lines_done)
}

// Prints the answers that come before the first bad line, if there is one, and then fails.
fn print_answers(map: PhaseMap, text: [u8], edit lines_done: Int) {
  recipes = if lines_done == 0 { lines.without_byte_order_mark(text) } else { text }
  var output = List<u8>(), refusal: answers.Refusal? = none
  for batch in answers.answer_lines(map, recipes) {
    output.extend(batch.output)
    lines_done += batch.lines_answered
    refusal = batch.refusal
    if refusal is not none { break }
  }

  io.write_stdout(output) catch e { fail Failure.write_failed("the output is incomplete: {e}") }
  if refusal is some(reason) {
    message = "line {lines_done + 1}: {reason.message}"
    if reason is :wrong_triangle { fail Failure.bad_file(message) }
    fail Failure.bad_input(message)
  }
}

fn run(command: Command) {
  match command {
    :compile(source, index) => compile(source.path(), index.path())
    :find(index, options) => find(index.path(), options.recipes?.path())
  }
}

// Prints the message on standard error, with any control characters escaped, and returns the code.
fn report(exit_code: u8, message: Str) -> u8 {
  io.report(exit_code, "phasemap: {system.unquoted_line(message)}")
}

fn main() -> u8 {
  command = cli.read<Command>("phasemap") catch e { return cli.report(e) }
  run(command) catch e {
    return match e {
      Failure(:bad_input(message)) => report(1, message)
      Failure(:bad_file(message)) => report(2, message)
      io.Error(reason) => report(2, "{reason}")
      Failure(:write_failed(message)) => report(3, message)
    }
  }

  0
}
