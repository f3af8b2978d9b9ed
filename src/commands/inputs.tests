import sim
import server/scenarios { CommandResult, read_file_bytes, run_command, wait, write_file }
import ../main { elements, failure, with_index }

// What another program may do to a file that's being read.
type Change = overwrite | lengthen | shorten | empty | append | touch | rename_over

// Changes the file `input` from `before`. The other text has the same size, and other lines.
fn Change.make(self, before: Str, other: Str) {
  file = io.open_to_write("input")
  match self {
    :overwrite => file.write_at(0, other)
    :lengthen => file.write_at(0, other.repeat(2))
    :shorten => file.resize(before.size / 2)
    :empty => file.resize(0)
    :append => file.add(other)
    :touch => file.write_at(0, before)
    :rename_over => io.save("input", other)
  }
}

// How a run ended, and what the file `index` then held.
data Run { result: CommandResult, index: List<u8>? }

// Makes the change before each of the command's file operations in turn. Those runs have to end as
// if it came before them, then report it while they read the file, and then end as if it came
// after them.
fn expect_change_is_noticed(command: Str, change: Change, before: Str, other: Str) {
  index = read_file_bytes("index") else panic("it was compiled")
  var runs = List<Run>()
  loop {
    write_file("index", index)
    write_file("input", before)
    wait(1s)
    (result, made) = sim.pause_at_file_operation(
      runs.size + 1,
      1m,
      () => run_command(command),
      _ => change.make(before, other),
    )

    runs.push(Run { result, index: read_file_bytes("index") })
    if made is none { break }
  }

  write_file("index", index)
  change.make(before, other)
  early = Run { result: run_command(command), index: read_file_bytes("index") }
  late = runs[runs.size - 1]
  expect late.result.exit_code == 0 and runs[0] == early

  var at = 0, noticed = 0
  while at < runs.size and runs[at] == early { at += 1 }
  while at < runs.size and runs[at] != late {
    printed = runs[at].result.stdout
    expect runs[at]
      == Run { result: failure(2, "\"input\" changed while it was being read", printed), index }
    expect late.result.stdout.starts_with(printed) and (printed == "" or printed.ends_with("\n"))
    (at, noticed) = (at + 1, noticed + 1)
  }

  expect runs[at..].all(run => run == late)
  expect (noticed > 0) == (change is not :rename_over)
}

test "whenever the recipes change, find only answers the lines that it opened" with scenarios {
  // These take one read, several reads, and several blocks.
  padding = " ".repeat(each(0, 1000, 15_000))
  change = each(Change.all)
  with_index(
    () => expect_change_is_noticed(
      "find index input",
      change,
      "0 3 {padding}17\n".repeat(15),
      "1 0 {padding}25\n".repeat(15),
    )
  )
}

test "whenever the list changes, compile only saves the one that it opened" with scenarios {
  comment = "#{" ".repeat(each(0, 20_000))}\n"
  change = each(Change.all)
  with_index(
    () => expect_change_is_noticed(
      "compile input index",
      change,
      "{elements}{comment}FeB 0 1 1 -0.38\n",
      "{elements.lower_ascii()}{comment}NdB 1 0 1 -0.27\n",
    )
  )
}
