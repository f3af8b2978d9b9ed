// The command `find`, which answers blocks of recipes on all the cores and prints them in order.
import cores
import io
import ../answers { Answers }
import ../blocks { Block }
import ../margins { Margins, Notes }
import ./answering { Answerer, Request, landscape_of, open_index, print }
import ./buffers { SpareBuffers, Spares }
import ./inputs { Input }
import ./outcomes { Failure, Outcome }

// Larger blocks take more memory and are no faster, and smaller ones keep the cores waiting.
pub const block_size = 96 * 1024

// Reads standard input if there's no path for the recipes.
pub fn run(index_path: Path, recipes: Path?, request: Request) -> Outcome {
  (input, search) = match recipes {
    some(path) => {
      search = Search(index_path, request)
      (inputs.open(path), search)
    }
    // Standard input is open already, and could change while the index is read.
    none => (inputs.standard_input(), Search(index_path, request))
  }

  if input.file_size() is some(size) and size > block_size {
    search.answer_file(input, size)
  } else {
    search.answer_stream(input)
  }
}

// All that a run needs from the index. It has margins if it was asked what's near.
type Search { answerer: Answerer, near: Margins? }

fn Search.new(index_path: Path, request: Request) -> Search {
  (answerer, near) = open_index(index_path, request, index => {
    request.limit.map(limit => Margins(landscape_of(index), index.map.graph, limit))
  })

  Search { answerer, near }
}

// The cores only take turns to pick where a block starts. Each one reads its own.
fn Search.answer_file(self, input: Input, size: Size) -> Outcome {
  @answer_blocks(
    0,
    (edit next: Int) => if next < size { replace(edit next, next + block_size) } else { none },
    (take start) => {
      end = min(start + block_size, size)
      blocks.lines_starting_in(start, end, size, (at, edit to) => input.read_at(at, edit to))
    },
  )
}

data Piped { reader: io.Reader, stream: blocks.Stream }

// The cores take turns to read a block.
fn Search.answer_stream(self, input: Input) -> Outcome {
  @answer_blocks(
    Piped { reader: input.reader(), stream: blocks.Stream() },
    (edit piped) => piped.stream.next(() => input.next_chunk(edit piped.reader)),
    (take block) => block,
  )
}

// One core at a time calls `next` for a job, and then goes on to make its block and answer it.
// Whichever core is free prints the answers that are next.
fn Search.answer_blocks<Source: Owned, Job: Owned>(
  self,
  take source: Source,
  next: concurrent fn(edit Source) -> Job? fails io.Error | Failure,
  block_of: concurrent fn(take Job) -> Block fails io.Error | Failure,
) -> Outcome {
  with Spares = SpareBuffers {} {
    (progress, _) = cores.fold_stream(
      source,
      next,
      :in_order,
      Progress {},
      (take job) => @answerer.answer(block_of(job), Spares.borrow()),
      (edit progress, take answered) => @print_answers(answered, edit progress),
    )

    progress.outcome
  }
}

data Progress { lines_done: Int = 0, notes: Notes = Notes(), outcome: Outcome = :done }

// Prints the answers that come before the first bad line, if there is one, and then fails.
fn Search.print_answers(self, take answered: Answers, edit progress: Progress) {
  match @near {
    some(near) => near.annotate(answered.output, edit progress.notes, piece => print(piece))
    none => print(answered.output)
  }

  progress.lines_done += answered.lines_answered
  progress.outcome.report_straying(answered)
  Spares.give_back(take answered.output)
  if answered.refusal is some(reason) {
    message = "line {progress.lines_done + 1}: {reason.message()}"
    if reason is :no_triangle { fail Failure.bad_file(message) }
    fail Failure.bad_input(message)
  }
}
