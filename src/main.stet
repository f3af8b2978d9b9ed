// Reads the command line, and turns a command's end into an exit code. The commands are in
// src/commands.
//
// phasemap compile COMPOUNDS INDEX
// phasemap find INDEX [RECIPES] [--within LIMIT] [--percent]
// phasemap list INDEX [--within LIMIT] [--percent]
import cli
import io
import system
import ./commands/answering { Request }
import ./commands/compile
import ./commands/find
import ./commands/list
import ./commands/outcomes { Failure, Outcome }
import ./decimals
import ./index_file { BadIndex }

// A save only begins where no file was found, or one that's empty or begins as an index does.
claim before io.save_with(path, _, _) {
  (any io.stat(seen) returned found { seen == path and found?.kind != :file })
    or every contents: List<u8> {
      if io.holds(path.display(), contents) {
        contents.is_empty() or contents.starts_with("PHASEMAP")
      }
    }
}

claim never uses files except [files.read, io.save_with]

// Says which compounds a mixture of three elements would settle into.
type Command =
  | compile(compounds: cli.File, index: cli.File)  // index lines of NAME A B C ENERGY_PER_ATOM
  | find(index: cli.File, Find)  // answer lines of A B C, which are amounts of atoms
  | list(index: cli.File, Listing)  // print each compound's gap above the lowest surface

data Find {
  recipes: cli.FileOrDash?,
  within: Limit?,  // also name the compounds whose margin is at most LIMIT
  percent: Bool,   // print shares as percentages, with two decimal places
}

data Listing {
  within: Limit?,  // keep only the compounds whose gap is at most LIMIT
  percent: Bool,   // print shares as percentages, with two decimal places
}

Command is cli.Cli
Find is cli.Cli { recipes as "RECIPES", within as "--within LIMIT" }
Listing is cli.Cli { within as "--within LIMIT" }

data Limit { energy: decimals.Number }

Limit is Shown, FromText {
  misfit = "must be a decimal number that isn't below zero, and its {decimals.exponent_rule}"

  fn text(self) -> Text { "{@energy.digits}e{@energy.exponent}" }

  fn read(text: Str) -> Limit? {
    energy = decimals.parse(text) catch _ { return none }
    if energy.digits.sign() < 0 { none } else { Limit { energy } }
  }
}

fn run(command: Command) -> Outcome {
  match command {
    :compile(source, index) => {
      compile.run(source.path(), index.path())
      :done
    }
    :find(index, Find { recipes, within, percent }) => find.run(
      index.path(),
      recipes?.path(),
      Request { limit: within?.energy, in_percent: percent },
    )
    :list(index, Listing { within, percent }) =>
      list.run(index.path(), Request { limit: within?.energy, in_percent: percent })
  }
}

// Prints the message on standard error, with any control characters escaped, and returns the code.
fn report(exit_code: u8, message: Str) -> u8 {
  io.report(exit_code, "phasemap: {system.unquoted_line(message)}")
}

fn main() -> u8 {
  command = cli.read<Command>("phasemap") catch e { return cli.report(e) }
  run(command).exit_code catch e {
    match e {
      Failure(:bad_input(message)) => report(1, message)
      Failure(:bad_file(message)) => report(2, message)
      BadIndex(bad) => report(2, bad.message)
      io.Error(reason) => report(2, "{reason}")
      Failure(:write_failed(message)) => report(3, message)
    }
  }
}
