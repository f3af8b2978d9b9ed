// The ways that a command can end.
import io
import ../answers { Answers }

// Each failure holds the message for the user.
pub type Failure = bad_input(Text) | bad_file(Text) | write_failed(Text)

// How a command ends if it doesn't fail. It has strayed if the index's search graph led any recipe
// to the wrong triangle.
pub table Outcome | exit_code: u8 {
  done            | 0
  strayed         | 2
}

// Tells the user about a graph that strays, but only the first time.
pub fn Outcome.report_straying(edit self, answered: Answers) {
  if not answered.has_strayed or self is :strayed { return }
  self = :strayed
  io.print_error("phasemap: {stray_message}")
}

pub const stray_message = "the index led a recipe to the wrong triangle, so compile it again. "
  + "The answers are still right, but slow"
