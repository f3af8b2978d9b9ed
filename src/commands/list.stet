// The command `list`, which prints each compound's gap above the lowest surface.
import ../gaps
import ../index_file { BadIndex }
import ./answering { Request, landscape_of, open_index, print }
import ./outcomes { Outcome }

pub fn run(index_path: Path, request: Request) -> Outcome {
  (answerer, land) = open_index(index_path, request, index => landscape_of(index))
  answered = answerer.answer(gaps.own_recipes(land))
  if answered.refusal is not none { fail BadIndex.damaged }
  print(gaps.listing(land, answered.output.lines(), request.limit))

  var outcome = Outcome.done
  outcome.report_straying(answered)
  outcome
}
