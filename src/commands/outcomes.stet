// The ways that a command can end.

// Each failure holds the message for the user.
pub type Failure = bad_input(Text) | bad_file(Text) | write_failed(Text)
