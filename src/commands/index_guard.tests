import file_details
import server/scenarios { CommandResult, read_file, read_file_bytes, run_command, write_file }
import ../main { failure, with_index }

fn not_an_index(name: Str) -> CommandResult {
  failure(2, "won't replace \"{name}\", because it isn't an index")
}

type SignatureBytes = Int where 0 <= it <= 8

test "a slip on the command line doesn't destroy the recipes" with scenarios {
  with_index(() => {
    expect run_command("compile magnets recipes") == not_an_index("recipes")
    expect read_file("recipes") == "2 15 1\n0 3 1\n"
  })
}

test "only a file that's empty or begins as an index does is replaced, whatever the list holds" (
  matching: SignatureBytes,
  rest: List<u8>,
  is_linked: Bool,
  is_list_bad: Bool,
) with scenarios {
  contents = concat(["PHASEMAP"[..matching], rest])
  name = if is_linked { "link" } else { "target" }
  with_index(() => {
    write_file("target", contents)
    file_details.make_symlink("target", "link")
    if is_list_bad { write_file("magnets", "Nd 1 0 0\n") }

    outcome = run_command("compile magnets {name}")
    if not contents.is_empty() and not contents.starts_with("PHASEMAP") {
      expect outcome == not_an_index(name)
    } else {
      expect outcome.exit_code == u8(is_list_bad)
    }

    expected = if outcome.exit_code == 0 { read_file_bytes("index") } else { contents }
    expect read_file_bytes("target") == expected
  })
}

test "an index that can't be read isn't replaced" with scenarios {
  with_index(() => {
    before = read_file_bytes("index")
    file_details.chmod("index", 0o200)
    expect run_command("compile elements index")
      == failure(2, "won't replace a file that can't be read: \"index\": access is denied")
    expect read_file_bytes("index") == before
  })
}
