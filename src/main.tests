// These tests run the real main on a simulated machine.
import crc
import file_details
import sim
import server/scenarios {
  CommandResult, check_all_or_nothing, check_concurrent, main_host, read_file, read_file_bytes,
  run_command, start_command, wait, write_file,
}
import ./answers
import ./commands/find { block_size }
import ./commands/outcomes { stray_message }
import ./compounds
import ./phase_map

const elements = "Nd 1 0 0 0\nFe 0 1 0 0\nB 0 0 1 0\n"
const magnets = "{elements}Nd2Fe14B 2 14 1 -0.06\nFeB 0 1 1 -0.38\nFe3B 0 3 1 -0.1\n"

// Runs a test's commands on a machine where `magnets` has been compiled to the file `index`.
fn with_index(scene: fn()) {
  files: [(Str, [u8])] = [
    ("elements", elements),
    ("magnets", magnets),
    ("recipes", "2 15 1\n0 3 1\n"),
  ]
  scenarios.run(main, autostart: false, files: files, () => {
    expect run_command("compile magnets index").exit_code == 0
    scene()
  })
}

fn failure(exit_code: u8, message: Str, stdout: Str = "") -> CommandResult {
  CommandResult { exit_code, stdout, stderr: "phasemap: {message}\n" }
}

test "compile sums up the map, and find reads a file or standard input" with scenarios {
  with_index(() => {
    expect run_command("compile elements simple")
      == CommandResult { stdout: "3 of 3 compounds are stable: 1 triangle, 0 line tests\n" }

    answered = CommandResult { stdout: "Fe 1/18 Nd2Fe14B 17/18\nFe 1/2 FeB 1/2\n" }
    expect run_command("find index recipes") == answered
    expect run_command("find index", input: "2 15 1\n0 3 1") == answered
    expect run_command("find index -", input: "\u{feff}2 15 1\r\n0 3 1\r\n") == answered
    expect run_command("find index", input: "# Nd Fe B\n\n1 0 0\n\n").stdout == "\n\nNd 1\n\n"
    expect run_command("find index", input: "") == CommandResult {}
  })
}

test "floats that are printed in full compile, though one is nearly zero" with scenarios {
  with_index(() => {
    write_file(
      "floats",
      """
        Nd 1 0 0 0.0
        Fe 0 1 0 0.0
        B 0 0 1 0.0
        FeB 0 1 1 -0.3812345678901234
        Fe-hcp 0 1 0 1.7763568394002505e-15
        """,
    )
    expect run_command("compile floats index")
      == CommandResult { stdout: "4 of 5 compounds are stable: 2 triangles, 2 line tests\n" }
    expect run_command("find index", input: "1 2 1\n0 1 0\n1 1 3\n")
      == CommandResult { stdout: "Fe 1/4 FeB 1/2 Nd 1/4\nFe 1\nB 2/5 FeB 2/5 Nd 1/5\n" }
  })
}

test "the smallest difference decides what's stable, and only an exact tie is a tie"
    with scenarios {
  with_index(() => {
    write_file(
      "close",
      elements + """
        FeB 0 1 1 -0.38
        Fe3B 0 3 1 -0.19000000000000000000000000000000000000001
        FeB3 0 1 3 -0.18999999999999999999999999999999999999999
        FeB7 0 1 7 -0.095
        NdFe 1 1 0 -5e-324
        NdB 1 0 1 1e-999
        """,
    )
    expect run_command("compile close index")
      == CommandResult { stdout: "6 of 9 compounds are stable: 4 triangles, 6 line tests\n" }
    expect run_command("find index", input: "0 3 1\n0 1 3\n0 1 7\n1 1 0\n1 0 1\n2 3 1\n").stdout
      == "Fe3B 1\nB 1/2 FeB 1/2\nB 3/4 FeB 1/4\nNdFe 1\nB 1/2 Nd 1/2\nFe3B 2/3 Nd 1/3\n"
  })
}

const bad_limit = failure(
  2,
  "--within must be a decimal number that isn't below zero, and its exponent has to be from -999 to 999 (see --help)",
)

test "an exponent may be from -999 to 999, and the message for any other says so" with scenarios {
  with_index(() => {
    write_file("far", "Nd 1 0 0 1e999\nFe 0 1 0 -1e-999\nB 0 0 1 0.5\nFeB 0 1 1 1e-1000\n")
    expect run_command("compile far index")
      == failure(1, "line 4: the energy's exponent has to be from -999 to 999")
    write_file("far", "{magnets}NdB 1 0 1 1e-1000\n")
    expect run_command("compile far index")
      == failure(1, "line 7: the energy's exponent has to be from -999 to 999")
    expect run_command("find index", input: "1e-999 0 2e-999\n1e1000 1 1\n")
      == failure(1, "line 2: an amount's exponent has to be from -999 to 999", "B 2/3 Nd 1/3\n")
    expect run_command("list index --within 1e-1000") == bad_limit
  })
}

// The ways to write what's before an exponent. Some aren't numbers.
table Mantissa | text: Str                   | is_number: Bool {
  one          | "1"                         | true
  zero         | "-0.00"                     | true
  signed       | "+.5"                       | true
  long         | "12345678901234567890123.4" | true
  missing      | ""                          | false
  comma        | "1,5"                       | false
  twice        | "1e1"                       | false
}

type NearTheLimit = Int where 998 <= it <= 1001

test "wherever a number is refused, the message gives the true reason" (
  mantissa: Mantissa,
  near: NearTheLimit,
  far: u64,
  form: u8,
) with scenarios {
  mark = ["e", "E", "e-", "E+", "e-000"][form % 5]
  exponents = [
    ("{near}", true, near <= 999),
    ("{far}0000", true, far == 0),
    ("{near}.5", false, false),
    ("", form % 5 == 4, true),
  ]
  with_index(() => {
    for (exponent, is_whole, is_in_range) in exponents {
      number = "{mantissa.text}{mark}{exponent}"
      write_file("list", "{elements}X 1 1 1 {number}\n")
      as_energy = run_command("compile list other")
      as_amount = run_command("find index", input: "1 {number} 1\n")
      as_limit = run_command("list index --within={number}")
      is_number = mantissa.is_number and is_whole
      if is_number and is_in_range {
        expect as_energy.exit_code == 0 and as_amount.exit_code == 0 and as_limit.exit_code == 0
        continue
      }

      reason = if is_number {
        "'s exponent has to be from -999 to 999"
      } else {
        " isn't a decimal number"
      }

      expect as_energy == failure(1, "line 4: the energy{reason}")
      expect as_amount == failure(1, "line 1: an amount{reason}")
      expect as_limit == bad_limit
    }
  })
}

test "a bad recipe ends the run, after the answers before it" with scenarios {
  with_index(() => {
    good = "0 30 10\n".repeat(20_000)  // This is longer than one read.
    expect run_command("find index", input: "{good}1 -1 1\n{good}1 2\n")
      == failure(1, "line 20001: an amount is negative", "Fe 1/2 FeB 1/2\n".repeat(20_000))
  })
}

test "a file of several blocks is answered in order, up to a bad recipe" with scenarios {
  with_index(() => {
    good = "0 3 1{" ".repeat(3000)}\n2 14 1\n".repeat(100)
    write_file("long", "\u{feff}{good}1 -1 1\n{good}")
    expect run_command("find index long")
      == failure(1, "line 201: an amount is negative", "Fe 1/2 FeB 1/2\nNd2Fe14B 1\n".repeat(100))
  })
}

test "a line may be longer than one read" with scenarios {
  with_index(() => {
    expect run_command("find index", input: "1 0 0\n0{" ".repeat(200_000)}1 0\n0 0 1").stdout
      == "Nd 1\nFe 1\nB 1\n"
  })
}

test "a bad list of compounds leaves the old index" with scenarios {
  with_index(() => {
    before = read_file_bytes("index")
    write_file("bad", "{elements}Fe 0 2 0 1\n")
    expect run_command("compile bad index")
      == failure(1, "line 4: this name was already used on line 2")
    write_file("bad", "Nd 1 0 0 0\nB 0 0 1 0\n")
    expect run_command("compile bad index")
      == failure(1, "the list needs a compound of the second element alone")
    expect read_file_bytes("index") == before
  })
}

const hidden_line = "a comment has a carriage return, a form feed or another line break inside it, so end each line with LF or CR LF"

// Some spreadsheets end their lines with a carriage return alone.
test "a comment doesn't hide the recipes that follow a carriage return" with scenarios {
  with_index(() => {
    expect run_command("find index", input: "# Nd Fe B\r2 15 1\r0 3 1\r")
      == failure(1, "line 1: {hidden_line}")
    expect run_command("find index", input: "# Nd Fe B\r\r\n2\r\t14\r\t1\r\r\n")
      == CommandResult { stdout: "\nNd2Fe14B 1\n" }
  })
}

test "nor does it hide compounds" with scenarios {
  with_index(() => {
    write_file("joined", "{elements}# borides\rFeB 0 1 1 -0.38\rFe3B 0 3 1 -0.1\r")
    expect run_command("compile joined index") == failure(1, "line 4: {hidden_line}")
  })
}

test "nor does a comment hide a compound behind a form feed" with scenarios {
  with_index(() => {
    write_file("hidden", "{magnets}# page 2\u{c}Fe2B 0 2 1 -0.35\n")
    expect run_command("compile hidden index") == failure(1, "line 7: {hidden_line}")
  })
}

test "a comment may hold any text, and end with line breaks, but not go on after one"
    with scenarios {
  with_index(() => {
    comments = "\u{c}# page 2\n# cells in Å, relaxed … twice\u{c} \u{2028}\r\n"
    expect compiled("{magnets}{comments}α-Fe2B 0 2 1 -0.35\n")
      == "5 of 7 compounds are stable: 3 triangles, 4 line tests\n"

    recipes = "2 14 1\n# 5 Å grains\u{85}\n0 3 1\n# run 2\u{2028}2 15 1\n1 1 3\n"
    answers = "Fe 12/17 Nd 2/17 α-Fe2B 3/17\n\nFe 1/4 α-Fe2B 3/4\n"
    expect run_command("find index", input: recipes) == failure(1, "line 4: {hidden_line}", answers)
    expect run_command("find index --percent", input: "0 3 1\n# run 2\u{b}2 15 1\n")
      == failure(1, "line 2: {hidden_line}", "Fe 25.00% α-Fe2B 75.00%\n")
  })
}

test "a name can't pass for another by ending in a blank" with scenarios {
  with_index(() => {
    write_file("blank", "{magnets}FeB\u{2800} 0 1 1 -0.39\n")
    expect run_command("compile blank index")
      == failure(1, "line 7: a name has to be printable UTF-8, with no invisible characters")
  })
}

test "files that can't be used" with scenarios {
  with_index(() => {
    expect run_command("find index x") == failure(2, "\"x\": no such file or folder")
    expect run_command("find magnets recipes") == failure(2, "this isn't a phase map index")
    expect run_command("compile magnets magnets")
      == failure(2, "the index would overwrite the list of compounds")
    expect run_command("compile magnets x/index").exit_code == 3
    expect run_command("find").exit_code == 2

    index = read_file_bytes("index") else panic("it was compiled")
    write_file("index", index[..index.size - 1])
    expect run_command("find index recipes")
      == failure(2, "this index is damaged, so compile it again")
  })
}

fn not_an_index(name: Str) -> CommandResult {
  failure(2, "won't replace \"{name}\", because it isn't an index")
}

test "a slip on the command line doesn't destroy the recipes" with scenarios {
  with_index(() => {
    expect run_command("compile magnets recipes") == not_an_index("recipes")
    expect read_file("recipes") == "2 15 1\n0 3 1\n"
  })
}

type SignatureBytes = Int where 0 <= it <= 8

test "only a file that's empty or begins as an index does is replaced, whatever the list holds" (
  matching: SignatureBytes,
  rest: List<u8>,
  is_linked: Bool,
  is_list_bad: Bool,
) with scenarios {
  contents = concat(["PHASEMAP"[..matching], rest])
  name = if is_linked { "link" } else { "target" }
  with_index(() => {
    write_file("target", contents)
    file_details.make_symlink("target", "link")
    if is_list_bad { write_file("magnets", "Nd 1 0 0\n") }

    outcome = run_command("compile magnets {name}")
    if not contents.is_empty() and not contents.starts_with("PHASEMAP") {
      expect outcome == not_an_index(name)
    } else {
      expect outcome.exit_code == u8(is_list_bad)
    }

    expected = if outcome.exit_code == 0 { read_file_bytes("index") } else { contents }
    expect read_file_bytes("target") == expected
  })
}

test "an index that can't be read isn't replaced" with scenarios {
  with_index(() => {
    before = read_file_bytes("index")
    file_details.chmod("index", 0o200)
    expect run_command("compile elements index")
      == failure(2, "won't replace a file that can't be read: \"index\": access is denied")
    expect read_file_bytes("index") == before
  })
}

fn write_index(map: phase_map.PhaseMap, list: Str = magnets) {
  var file = List<u8>()
  index_file.encode(map, list, piece => file.extend(piece))
  write_file("index", file)
}

test "an index whose graph leads astray is reported once, and every recipe is answered"
    with scenarios {
  var map = phase_map.compile(compounds.parse(magnets))
  for edit node in map.graph.nodes { swap(edit node.left, edit node.right) }
  with_index(() => {
    write_index(map)
    write_file("long", "2 16 2{" ".repeat(block_size)}\n".repeat(3))
    expect run_command("find index long")
      == failure(2, stray_message, "Fe 1/20 FeB 1/10 Nd2Fe14B 17/20\n".repeat(3))
  })
}

test "so it is when asking what's near" with scenarios {
  var map = phase_map.compile(compounds.parse(magnets))
  for edit link in map.graph.entrances { link = -1 }
  command = each(asking_what_is_near)
  with_index(() => {
    sound = run_command(command)
    write_index(map)
    expect run_command(command) == failure(2, stray_message, sound.stdout)
  })
}

test "an index with a gap gives no answer there" with scenarios {
  var map = phase_map.compile(compounds.parse(magnets))
  map.triangles = List.filled(map.triangles.size, [0, 2, 3])
  with_index(() => {
    write_index(map)
    expect run_command("find index", input: "2 16 2\n")
      == failure(2, "line 1: {answers.Refusal.no_triangle.message()}")
    expect run_command("list index") == damaged
  })
}

test "lost output is reported" with scenarios {
  with_index(() => {
    process =
      start_command(each("find index recipes", "list index", "find index recipes --within 1"))
    process.close_output()
    expect process.wait_for_exit(1m) == 3
  })
}

test "whatever fails, the index is the old one or the new one" with scenarios {
  with_index(() => check_all_or_nothing("compile elements index", reads: ["find index recipes"]))
}

table Concurrent | arguments: Str {
  compile_one    | "compile elements index"
  compile_other  | "compile magnets index"
  find           | "find index recipes"
  list           | "list index"
  find_near      | "find index recipes --within 0.1"
}

test "two commands at once act as if one ran after the other" (
  first: Concurrent,
  second: Concurrent,
) with scenarios {
  with_index(() => check_concurrent(first.arguments, second.arguments))
}

// What another program may do to a file that's being read.
type Change = overwrite | lengthen | shorten | empty | append | touch | rename_over

// Changes the file `input` from `before`. The other text has the same size, and other lines.
fn Change.make(self, before: Str, other: Str) {
  file = io.open_to_write("input")
  match self {
    :overwrite => file.write_at(0, other)
    :lengthen => file.write_at(0, other.repeat(2))
    :shorten => file.resize(before.size / 2)
    :empty => file.resize(0)
    :append => file.add(other)
    :touch => file.write_at(0, before)
    :rename_over => io.save("input", other)
  }
}

// How a run ended, and what the file `index` then held.
data Run { result: CommandResult, index: List<u8>? }

// Makes the change before each of the command's file operations in turn. Those runs have to end as
// if it came before them, then report it while they read the file, and then end as if it came
// after them.
fn expect_change_is_noticed(command: Str, change: Change, before: Str, other: Str) {
  index = read_file_bytes("index") else panic("it was compiled")
  var runs = List<Run>()
  loop {
    write_file("index", index)
    write_file("input", before)
    wait(1s)
    (result, made) = sim.pause_at_file_operation(
      runs.size + 1,
      1m,
      () => run_command(command),
      _ => change.make(before, other),
    )

    runs.push(Run { result, index: read_file_bytes("index") })
    if made is none { break }
  }

  write_file("index", index)
  change.make(before, other)
  early = Run { result: run_command(command), index: read_file_bytes("index") }
  late = runs[runs.size - 1]
  expect late.result.exit_code == 0 and runs[0] == early

  var at = 0, noticed = 0
  while at < runs.size and runs[at] == early { at += 1 }
  while at < runs.size and runs[at] != late {
    printed = runs[at].result.stdout
    expect runs[at]
      == Run { result: failure(2, "\"input\" changed while it was being read", printed), index }
    expect late.result.stdout.starts_with(printed) and (printed == "" or printed.ends_with("\n"))
    (at, noticed) = (at + 1, noticed + 1)
  }

  expect runs[at..].all(run => run == late)
  expect (noticed > 0) == (change is not :rename_over)
}

test "whenever the recipes change, find only answers the lines that it opened" with scenarios {
  // These take one read, several reads, and several blocks.
  padding = " ".repeat(each(0, 1000, 15_000))
  change = each(Change.all)
  with_index(
    () => expect_change_is_noticed(
      "find index input",
      change,
      "0 3 {padding}17\n".repeat(15),
      "1 0 {padding}25\n".repeat(15),
    )
  )
}

test "whenever the list changes, compile only saves the one that it opened" with scenarios {
  comment = "#{" ".repeat(each(0, 20_000))}\n"
  change = each(Change.all)
  with_index(
    () => expect_change_is_noticed(
      "compile input index",
      change,
      "{elements}{comment}FeB 0 1 1 -0.38\n",
      "{elements.lower_ascii()}{comment}NdB 1 0 1 -0.27\n",
    )
  )
}

const near_misses = "{magnets}Fe2B 0 2 1 -0.35\n"

const ties = elements + """
  Fe-hcp 0 1 0 2e-30
  Fe-fcc 0 1 0 2.000000000000000000000000001e-30
  Nd-fcc 1 0 0 1e-30
  FeB-b 0 2 2 -0.4
  FeB-a 0 1 1 -0.4
  Fe3B 0 3 1 -0.2
  NdB 1 0 1 -0.4
  """

// Compiles the list to the file `index`, and returns the summary.
fn compiled(list: Str) -> Text {
  write_file("list", list)
  summary = run_command("compile list index").stdout
  write_file("list", "")
  summary
}

test "list gives each compound's gap, and what its formula settles into" with scenarios {
  with_index(() => {
    expect compiled(near_misses) == "5 of 7 compounds are stable: 3 triangles, 4 line tests\n"
    stable = """
      B stable 0.000000 B 1
      Fe stable 0.000000 Fe 1
      Fe2B stable 0.000000 Fe2B 1
      FeB stable 0.000000 FeB 1
      Nd stable 0.000000 Nd 1\n
      """
    near = "{stable}Nd2Fe14B above 0.001765 Fe 12/17 Fe2B 3/17 Nd 2/17\n"
    all = CommandResult { stdout: "{near}Fe3B above 0.162500 Fe 1/4 Fe2B 3/4\n" }
    expect run_command("list index") == all
    expect run_command("list index --within 0.1625") == all
    expect run_command("list index --within 1e999") == all
    expect run_command("list index --within 0.1624{"9".repeat(2000)}").stdout == near
    expect run_command("list index --within 0.00176471").stdout == near
    expect run_command("list index --within 0.00176470").stdout == stable
    expect run_command("list --within=-0 index").stdout == stable
  })
}

test "list tells ties from the smallest gaps" with scenarios {
  with_index(() => {
    expect compiled(ties) == "5 of 10 compounds are stable: 3 triangles, 4 line tests\n"
    expect run_command("list index --within 2e-30") == CommandResult {
      stdout: """
        B stable 0.000000 B 1
        Fe stable 0.000000 Fe 1
        FeB-a stable 0.000000 FeB-a 1
        Nd stable 0.000000 Nd 1
        NdB stable 0.000000 NdB 1
        Fe3B tied 0.000000 Fe 1/2 FeB-a 1/2
        FeB-b tied 0.000000 FeB-a 1
        Nd-fcc above 0.000001 Nd 1
        Fe-hcp above 0.000001 Fe 1\n
        """,
    }
  })
}

test "find names the compounds that nearly formed" with scenarios {
  with_index(() => {
    _ = compiled(near_misses)
    write_file("recipes", "0.1 0.8 0.1\n2 14 1\n0 3 1\n\n# a comment\n1 2 1\n1 3 2\n0 1 0\n1 1 3\n")
    expect run_command("find index recipes --within 0.15") == CommandResult {
      stdout: """
        Fe 3/5 Fe2B 3/10 Nd 1/10 # Nd2Fe14B 0.001765 FeB 0.145000
        Fe 12/17 Fe2B 3/17 Nd 2/17 # Nd2Fe14B 0.001765 FeB 0.145000
        Fe 1/4 Fe2B 3/4 # FeB 0.145000


        Fe2B 3/4 Nd 1/4 # FeB 0.145000
        Fe2B 1/2 FeB 1/3 Nd 1/6
        Fe 1
        B 2/5 FeB 2/5 Nd 1/5\n
        """,
    }

    expect run_command("find index --within 0.025", input: "0.1 0.8 0.1").stdout
      == "Fe 3/5 Fe2B 3/10 Nd 1/10 # Nd2Fe14B 0.001765\n"
    expect run_command("find index recipes --within -1e-999").exit_code == 2
  })
}

test "a limit of zero shows the ties, up to a bad recipe" with scenarios {
  with_index(() => {
    _ = compiled(ties)
    answers = """
      Fe 1/3 Nd 4/9 NdB 2/9 # Fe3B 0.000000 FeB-a 0.000000 FeB-b 0.000000
      Fe 1/2 Nd 1/2
      Fe 1/2 FeB-a 1/2 # Fe3B 0.000000 FeB-b 0.000000
      Fe 1/3 NdB 2/3 # Fe3B 0.000000 FeB-a 0.000000 FeB-b 0.000000 Nd 0.000000
      B 1/5 FeB-a 2/5 NdB 2/5 # FeB-b 0.000000\n
      """
    recipes = "5 3 1\n1 1 0\n0 3 1\n1 1 1\n1 1 3\n1 -1 1\n1 1 1\n"
    expect run_command("find index --within 0", input: recipes)
      == failure(1, "line 6: an amount is negative", answers)
  })
}

test "a file of several blocks gets its near compounds in order" with scenarios {
  with_index(() => {
    write_file("long", "0 3 1{" ".repeat(3000)}\n0 1 0\n".repeat(100))
    expect run_command("find index long --within 0.09")
      == CommandResult { stdout: "Fe 1/2 FeB 1/2 # Fe3B 0.090000\nFe 1\n".repeat(100) }
  })
}

// These need the index's energies.
const asking_what_is_near = [
  "list index",
  "list index --within 0",
  "find index recipes --within 0.1",
  "list index --percent",
  "find index recipes --within 0.1 --percent",
]

test "a limit that's below zero or isn't a number is a bad command line" with scenarios {
  command = each("list index", "find index recipes")
  with_index(() => {
    for limit in ["-1e-999", "-1", "x", "nan", "inf", "0,1", "1e1000", ""] {
      outcome = run_command("{command} --within={limit}")
      expect outcome.exit_code == 2 and outcome.stdout == "" and outcome.stderr.contains("--within")
    }
  })
}

test "an index from before energies were kept only serves a plain find" with scenarios {
  with_index(() => {
    index = read_file_bytes("index") else panic("it was compiled")
    var body = copy index[..index.size - 12 - magnets.size]
    body[8] = 2
    write_file("index", concat([body, crc.crc32(0, body).le_bytes()]))
    expect run_command("find index recipes")
      == CommandResult { stdout: "Fe 1/18 Nd2Fe14B 17/18\nFe 1/2 FeB 1/2\n" }
    expect run_command("find index recipes --percent")
      == CommandResult { stdout: "Fe 5.56% Nd2Fe14B 94.44%\nFe 50.00% FeB 50.00%\n" }
    expect run_command(each(asking_what_is_near))
      == failure(2, "this index is from before energies were kept, so compile it again")
  })
}

const damaged = failure(2, "this index is damaged, so compile it again")

test "damage to an energy is reported by every command" with scenarios {
  with_index(() => {
    expect run_command("list magnets") == failure(2, "this isn't a phase map index")
    index = read_file_bytes("index") else panic("it was compiled")
    write_file("index", index.replace("-0.38", "-0.39"))
    expect run_command("find index recipes") == damaged
    expect run_command(each(asking_what_is_near)) == damaged
  })
}

test "a right checksum doesn't excuse compounds that don't fit the map" with scenarios {
  map = phase_map.compile(compounds.parse(magnets))
  with_index(() => {
    for list in [
      "",
      "{magnets}x",
      elements,
      magnets.replace("0 1 1", "0 2 1"),
      "{magnets}X 2 15 1 -9",
    ] {
      write_index(map, list)
      for command in asking_what_is_near { expect run_command(command) == damaged }
    }
  })
}

test "an older index whose list is now refused only serves a plain find" with scenarios {
  with_index(() => {
    write_index(
      phase_map.compile(compounds.parse(magnets)),
      "{magnets}# page 2\u{c}X 0 2 1 -0.35\n",
    )
    expect run_command("find index recipes")
      == CommandResult { stdout: "Fe 1/18 Nd2Fe14B 17/18\nFe 1/2 FeB 1/2\n" }
    expect run_command(each(asking_what_is_near)) == damaged
  })
}

test "find prints shares as percentages" with scenarios {
  with_index(() => {
    write_file("recipes", "0.1 0.8 0.1\n2 15 1\n2 14 1\n\n# a comment\n0 3 1\n1 199 0\n1 1 5\n")
    expect run_command("find index recipes --percent") == CommandResult {
      stdout: """
        Fe 5.00% FeB 10.00% Nd2Fe14B 85.00%
        Fe 5.56% Nd2Fe14B 94.44%
        Nd2Fe14B 100.00%


        Fe 50.00% FeB 50.00%
        Fe 99.50% Nd 0.50%
        B 57.14% FeB 28.57% Nd 14.29%\n
        """,
    }

    expect run_command("find index recipes") == CommandResult {
      stdout: """
        Fe 1/20 FeB 1/10 Nd2Fe14B 17/20
        Fe 1/18 Nd2Fe14B 17/18
        Nd2Fe14B 1


        Fe 1/2 FeB 1/2
        Fe 199/200 Nd 1/200
        B 4/7 FeB 2/7 Nd 1/7\n
        """,
    }
  })
}

test "every digit of a recipe counts toward its percentages" with scenarios {
  with_index(() => {
    recipes = """
      0.11764705882352941 0.8 0.08235294117647059
      1.000000000000000000000000000000000000000000000001 2 0
      1e-999 0 2e-999
      1 31 0
      1.{"0".repeat(6000)}1 31 0
      """
    expect run_command("find index --percent", input: recipes) == CommandResult {
      stdout: """
        FeB 5.43% Nd 0.72% Nd2Fe14B 93.85%
        Fe 66.67% Nd 33.33%
        B 66.67% Nd 33.33%
        Fe 96.88% Nd 3.12%
        Fe 96.87% Nd 3.13%\n
        """,
    }
  })
}

test "percentages add up to 100.00%, and none is 0.00%" with scenarios {
  with_index(() => {
    expect run_command("find index --percent", input: "2 1 3\n1e-999 1 0\n1 1e-9 2e-9\n").stdout
      == "B 33.34% FeB 33.33% Nd 33.33%\nFe 99.99% Nd 0.01%\nB 0.01% FeB 0.01% Nd 99.98%\n"
  })
}

test "percentages leave gaps and margins as they are" with scenarios {
  options = each("--percent --within 0.1", "--within 0.1 --percent")
  with_index(() => {
    expect run_command("find index {options}", input: "0.1 0.8 0.1\n2 15 1\n0 3 1\n")
      == CommandResult {
        stdout: """
          Fe 5.00% FeB 10.00% Nd2Fe14B 85.00% # Fe3B 0.090000
          Fe 5.56% Nd2Fe14B 94.44%
          Fe 50.00% FeB 50.00% # Fe3B 0.090000\n
          """,
      }

    stable = """
      B stable 0.000000 B 100.00%
      Fe stable 0.000000 Fe 100.00%
      FeB stable 0.000000 FeB 100.00%
      Nd stable 0.000000 Nd 100.00%
      Nd2Fe14B stable 0.000000 Nd2Fe14B 100.00%\n
      """
    expect run_command("list index --percent")
      == CommandResult { stdout: "{stable}Fe3B above 0.090000 Fe 50.00% FeB 50.00%\n" }
    expect run_command("list index --within 0.05 --percent") == CommandResult { stdout: stable }
  })
}

test "percentages stop at a bad recipe, in a pipe or a file of several blocks" with scenarios {
  with_index(() => {
    answer = "Fe 5.56% Nd2Fe14B 94.44%\n"
    expect run_command("find index --percent", input: "2 15 1\n1 -1 1\n2 14 1\n")
      == failure(1, "line 2: an amount is negative", answer)

    good = "2 15 1{" ".repeat(3000)}\n\n".repeat(100)
    write_file("long", "{good}1 -1 1\n{good}")
    expect run_command("find index long --percent")
      == failure(1, "line 201: an amount is negative", "{answer}\n".repeat(100))
  })
}

// This has a byte order mark, tabs, CR LF, a blank line and no last newline, as an export may.
const exported = "\u{feff}# name\tNd\tFe\tB\teV/atom\r\n"
  + "Nd\t1\t0\t0\t0\r\nFe\t0\t1\t0\t0\r\nB\t0\t0\t1\t0\r\n\r\n"
  + "NdB\t1\t0\t1\t-0.2\r\nNd9999B\t9999\t0\t1\t0\r\nNdFe\t1\t1\t0\t4.1e-5\r\nFe3B\t0\t3\t1\t-.1"

test "a list and recipes may be written as a spreadsheet exports them" with scenarios {
  with_index(() => {
    expect compiled(exported) == "5 of 7 compounds are stable: 3 triangles, 4 line tests\n"
    recipes = "\u{feff}1 3 1\r\n+2.\t.3E1\u{c}2\r\n-0 3 1\n1 7 1\n1 3 5"
    expect run_command("find index -", input: recipes) == CommandResult {
      stdout: """
        Fe3B 4/5 Nd 1/5
        Fe3B 4/7 Nd 1/7 NdB 2/7
        Fe3B 1
        Fe 4/9 Fe3B 4/9 Nd 1/9
        B 1/3 Fe3B 4/9 NdB 2/9\n
        """,
    }
  })
}

test "a list is refused for a repeated name, a missing element or too many atoms" with scenarios {
  with_index(() => {
    before = read_file_bytes("index")
    write_file("bad", "{elements}FeB 0 1 1 -0.38\n\nFeB 0 2 2 -0.39\n")
    expect run_command("compile bad index")
      == failure(1, "line 6: this name was already used on line 4")
    write_file("bad", "Nd 1 0 0 0\nB 0 0 1 0\nFeB 0 1 1 -0.38\n")
    expect run_command("compile bad index")
      == failure(1, "the list needs a compound of the second element alone")
    write_file("bad", "{elements}Nd9999FeB 9999 1 1 -0.01\n")
    expect run_command("compile bad index")
      == failure(1, "line 4: a formula has to have from 1 to 10000 atoms")
    expect read_file_bytes("index") == before
  })
}

test "percentages show each trace, up to a recipe of nothing" with scenarios {
  with_index(() => {
    _ = compiled(exported)
    answers = """
      Fe 33.34% Fe3B 33.33% Nd 33.33%
      Fe 99.99% Nd 0.01%
      Fe 99.98% Fe3B 0.01% Nd 0.01%\n
      """
    recipes = "4 7 1\n1e-9 1 0\n1e-9 1 1e-9\n0 0.0 -0\n1 1 1\n"
    expect run_command("find index --percent", input: recipes)
      == failure(1, "line 4: all three amounts are zero", answers)
  })
}

test "list keeps a gap that's just at the limit, for the largest formula" with scenarios {
  with_index(() => {
    _ = compiled(exported)
    expect run_command("list --within=4e-5 index") == CommandResult {
      stdout: """
        B stable 0.000000 B 1
        Fe stable 0.000000 Fe 1
        Fe3B stable 0.000000 Fe3B 1
        Nd stable 0.000000 Nd 1
        NdB stable 0.000000 NdB 1
        Nd9999B above 0.000040 Nd 4999/5000 NdB 1/5000\n
        """,
    }
  })
}

test "an index that has only its signature is damaged" with scenarios {
  with_index(() => {
    write_file("index", "PHASEMAP")
    expect run_command("find index", input: "2 14 1\n") == damaged
  })
}
