// Tries the ways that lines, comments and numbers may be written, in each place that takes them.
import server/scenarios { CommandResult, run_command, write_file }
import ../main { compiled, elements, exported, failure, magnets, with_index }

const hidden_line = "a comment has a carriage return, a form feed or another line break inside it, so end each line with LF or CR LF"

const bad_limit = failure(
  2,
  "--within must be a decimal number that isn't below zero, and its exponent has to be from -999 to 999 (see --help)",
)

// The ways to write what's before an exponent. Some aren't numbers.
table Mantissa | text: Str                   | is_number: Bool {
  one          | "1"                         | true
  zero         | "-0.00"                     | true
  signed       | "+.5"                       | true
  long         | "12345678901234567890123.4" | true
  missing      | ""                          | false
  comma        | "1,5"                       | false
  twice        | "1e1"                       | false
}

type NearTheLimit = Int where 998 <= it <= 1001

test "a list and recipes may be written as a spreadsheet exports them" with scenarios {
  with_index(() => {
    expect compiled(exported) == "5 of 7 compounds are stable: 3 triangles, 4 line tests\n"
    recipes = "\u{feff}1 3 1\r\n+2.\t.3E1\u{c}2\r\n-0 3 1\n1 7 1\n1 3 5"
    expect run_command("find index -", input: recipes) == CommandResult {
      stdout: """
        Fe3B 4/5 Nd 1/5
        Fe3B 4/7 Nd 1/7 NdB 2/7
        Fe3B 1
        Fe 4/9 Fe3B 4/9 Nd 1/9
        B 1/3 Fe3B 4/9 NdB 2/9\n
        """,
    }
  })
}

// Some spreadsheets end their lines with a carriage return alone.
test "a comment doesn't hide the recipes that follow a carriage return" with scenarios {
  with_index(() => {
    expect run_command("find index", input: "# Nd Fe B\r2 15 1\r0 3 1\r")
      == failure(1, "line 1: {hidden_line}")
    expect run_command("find index", input: "# Nd Fe B\r\r\n2\r\t14\r\t1\r\r\n")
      == CommandResult { stdout: "\nNd2Fe14B 1\n" }
  })
}

test "a comment doesn't hide the compounds that follow a carriage return" with scenarios {
  with_index(() => {
    write_file("joined", "{elements}# borides\rFeB 0 1 1 -0.38\rFe3B 0 3 1 -0.1\r")
    expect run_command("compile joined index") == failure(1, "line 4: {hidden_line}")
  })
}

test "a comment doesn't hide a compound behind a form feed" with scenarios {
  with_index(() => {
    write_file("hidden", "{magnets}# page 2\u{c}Fe2B 0 2 1 -0.35\n")
    expect run_command("compile hidden index") == failure(1, "line 7: {hidden_line}")
  })
}

test "a comment may hold any text, and end with line breaks, but not go on after one"
    with scenarios {
  with_index(() => {
    comments = "\u{c}# page 2\n# cells in Å, relaxed … twice\u{c} \u{2028}\r\n"
    expect compiled("{magnets}{comments}α-Fe2B 0 2 1 -0.35\n")
      == "5 of 7 compounds are stable: 3 triangles, 4 line tests\n"

    recipes = "2 14 1\n# 5 Å grains\u{85}\n0 3 1\n# run 2\u{2028}2 15 1\n1 1 3\n"
    answers = "Fe 12/17 Nd 2/17 α-Fe2B 3/17\n\nFe 1/4 α-Fe2B 3/4\n"
    expect run_command("find index", input: recipes) == failure(1, "line 4: {hidden_line}", answers)
    expect run_command("find index --percent", input: "0 3 1\n# run 2\u{b}2 15 1\n")
      == failure(1, "line 2: {hidden_line}", "Fe 25.00% α-Fe2B 75.00%\n")
  })
}

test "an exponent may be from -999 to 999, and the message for any other says so" with scenarios {
  with_index(() => {
    write_file("far", "Nd 1 0 0 1e999\nFe 0 1 0 -1e-999\nB 0 0 1 0.5\nFeB 0 1 1 1e-1000\n")
    expect run_command("compile far index")
      == failure(1, "line 4: the energy's exponent has to be from -999 to 999")
    write_file("far", "{magnets}NdB 1 0 1 1e-1000\n")
    expect run_command("compile far index")
      == failure(1, "line 7: the energy's exponent has to be from -999 to 999")
    expect run_command("find index", input: "1e-999 0 2e-999\n1e1000 1 1\n")
      == failure(1, "line 2: an amount's exponent has to be from -999 to 999", "B 2/3 Nd 1/3\n")
    expect run_command("list index --within 1e-1000") == bad_limit
  })
}

test "wherever a number is refused, the message gives the true reason" (
  mantissa: Mantissa,
  near: NearTheLimit,
  far: u64,
  form: u8,
) with scenarios {
  mark = ["e", "E", "e-", "E+", "e-000"][form % 5]
  exponents = [
    ("{near}", true, near <= 999),
    ("{far}0000", true, far == 0),
    ("{near}.5", false, false),
    ("", form % 5 == 4, true),
  ]
  with_index(() => {
    for (exponent, is_whole, is_in_range) in exponents {
      number = "{mantissa.text}{mark}{exponent}"
      write_file("list", "{elements}X 1 1 1 {number}\n")
      as_energy = run_command("compile list other")
      as_amount = run_command("find index", input: "1 {number} 1\n")
      as_limit = run_command("list index --within={number}")
      is_number = mantissa.is_number and is_whole
      if is_number and is_in_range {
        expect as_energy.exit_code == 0 and as_amount.exit_code == 0 and as_limit.exit_code == 0
        continue
      }

      reason = if is_number {
        "'s exponent has to be from -999 to 999"
      } else {
        " isn't a decimal number"
      }

      expect as_energy == failure(1, "line 4: the energy{reason}")
      expect as_amount == failure(1, "line 1: an amount{reason}")
      expect as_limit == bad_limit
    }
  })
}

test "a limit that's below zero or isn't a number is a bad command line" with scenarios {
  command = each("list index", "find index recipes")
  with_index(() => {
    for limit in ["-1e-999", "-1", "x", "nan", "inf", "0,1", "1e1000", ""] {
      outcome = run_command("{command} --within={limit}")
      expect outcome.exit_code == 2 and outcome.stdout == "" and outcome.stderr.contains("--within")
    }
  })
}
