// Runs the real main on a simulated machine. The lists and helpers here are shared with the tests
// in src/commands, and the tests here are about all the commands at once.
import server/scenarios {
  CommandResult, check_concurrent, read_file_bytes, run_command, start_command, write_file,
}

pub const elements = "Nd 1 0 0 0\nFe 0 1 0 0\nB 0 0 1 0\n"
pub const magnets = "{elements}Nd2Fe14B 2 14 1 -0.06\nFeB 0 1 1 -0.38\nFe3B 0 3 1 -0.1\n"

pub const near_misses = "{magnets}Fe2B 0 2 1 -0.35\n"

pub const ties = elements + """
  Fe-hcp 0 1 0 2e-30
  Fe-fcc 0 1 0 2.000000000000000000000000001e-30
  Nd-fcc 1 0 0 1e-30
  FeB-b 0 2 2 -0.4
  FeB-a 0 1 1 -0.4
  Fe3B 0 3 1 -0.2
  NdB 1 0 1 -0.4
  """

// This has a byte order mark, tabs, CR LF, a blank line and no last newline, as an export may.
pub const exported = "\u{feff}# name\tNd\tFe\tB\teV/atom\r\n"
  + "Nd\t1\t0\t0\t0\r\nFe\t0\t1\t0\t0\r\nB\t0\t0\t1\t0\r\n\r\n"
  + "NdB\t1\t0\t1\t-0.2\r\nNd9999B\t9999\t0\t1\t0\r\nNdFe\t1\t1\t0\t4.1e-5\r\nFe3B\t0\t3\t1\t-.1"

// Runs a test's commands on a machine where `magnets` has been compiled to the file `index`.
pub fn with_index(scene: fn()) {
  files: [(Str, [u8])] = [
    ("elements", elements),
    ("magnets", magnets),
    ("recipes", "2 15 1\n0 3 1\n"),
  ]
  scenarios.run(main, autostart: false, files: files, () => {
    expect run_command("compile magnets index").exit_code == 0
    scene()
  })
}

// Compiles the list to the file `index`, and returns the summary.
pub fn compiled(list: Str) -> Text {
  write_file("list", list)
  summary = run_command("compile list index").stdout
  write_file("list", "")
  summary
}

pub fn failure(exit_code: u8, message: Str, stdout: Str = "") -> CommandResult {
  CommandResult { exit_code, stdout, stderr: "phasemap: {message}\n" }
}

pub const damaged = failure(2, "this index is damaged, so compile it again")

table Concurrent | arguments: Str {
  compile_one    | "compile elements index"
  compile_other  | "compile magnets index"
  find           | "find index recipes"
  list           | "list index"
  find_near      | "find index recipes --within 0.1"
}

test "files that can't be used" with scenarios {
  with_index(() => {
    expect run_command("find index x") == failure(2, "\"x\": no such file or folder")
    expect run_command("find magnets recipes") == failure(2, "this isn't a phase map index")
    expect run_command("compile magnets magnets")
      == failure(2, "the index would overwrite the list of compounds")
    expect run_command("compile magnets x/index").exit_code == 3
    expect run_command("find").exit_code == 2

    index = read_file_bytes("index") else panic("it was compiled")
    write_file("index", index[..index.size - 1])
    expect run_command("find index recipes")
      == failure(2, "this index is damaged, so compile it again")
  })
}

test "lost output is reported" with scenarios {
  with_index(() => {
    process =
      start_command(each("find index recipes", "list index", "find index recipes --within 1"))
    process.close_output()
    expect process.wait_for_exit(1m) == 3
  })
}

test "two commands at once act as if one ran after the other" (
  first: Concurrent,
  second: Concurrent,
) with scenarios {
  with_index(() => check_concurrent(first.arguments, second.arguments))
}
