// Runs `find` and `list` with `--percent`.
import server/scenarios { CommandResult, run_command, write_file }
import ../main { compiled, exported, failure, with_index }

test "find prints shares as percentages" with scenarios {
  with_index(() => {
    write_file("recipes", "0.1 0.8 0.1\n2 15 1\n2 14 1\n\n# a comment\n0 3 1\n1 199 0\n1 1 5\n")
    expect run_command("find index recipes --percent") == CommandResult {
      stdout: """
        Fe 5.00% FeB 10.00% Nd2Fe14B 85.00%
        Fe 5.56% Nd2Fe14B 94.44%
        Nd2Fe14B 100.00%


        Fe 50.00% FeB 50.00%
        Fe 99.50% Nd 0.50%
        B 57.14% FeB 28.57% Nd 14.29%\n
        """,
    }

    expect run_command("find index recipes") == CommandResult {
      stdout: """
        Fe 1/20 FeB 1/10 Nd2Fe14B 17/20
        Fe 1/18 Nd2Fe14B 17/18
        Nd2Fe14B 1


        Fe 1/2 FeB 1/2
        Fe 199/200 Nd 1/200
        B 4/7 FeB 2/7 Nd 1/7\n
        """,
    }
  })
}

test "every digit of a recipe counts toward its percentages" with scenarios {
  with_index(() => {
    recipes = """
      0.11764705882352941 0.8 0.08235294117647059
      1.000000000000000000000000000000000000000000000001 2 0
      1e-999 0 2e-999
      1 31 0
      1.{"0".repeat(6000)}1 31 0
      """
    expect run_command("find index --percent", input: recipes) == CommandResult {
      stdout: """
        FeB 5.43% Nd 0.72% Nd2Fe14B 93.85%
        Fe 66.67% Nd 33.33%
        B 66.67% Nd 33.33%
        Fe 96.88% Nd 3.12%
        Fe 96.87% Nd 3.13%\n
        """,
    }
  })
}

test "percentages add up to 100.00%, and none is 0.00%" with scenarios {
  with_index(() => {
    expect run_command("find index --percent", input: "2 1 3\n1e-999 1 0\n1 1e-9 2e-9\n").stdout
      == "B 33.34% FeB 33.33% Nd 33.33%\nFe 99.99% Nd 0.01%\nB 0.01% FeB 0.01% Nd 99.98%\n"
  })
}

test "percentages show each trace, up to a recipe of nothing" with scenarios {
  with_index(() => {
    _ = compiled(exported)
    answers = """
      Fe 33.34% Fe3B 33.33% Nd 33.33%
      Fe 99.99% Nd 0.01%
      Fe 99.98% Fe3B 0.01% Nd 0.01%\n
      """
    recipes = "4 7 1\n1e-9 1 0\n1e-9 1 1e-9\n0 0.0 -0\n1 1 1\n"
    expect run_command("find index --percent", input: recipes)
      == failure(1, "line 4: all three amounts are zero", answers)
  })
}

test "percentages leave gaps and margins as they are" with scenarios {
  options = each("--percent --within 0.1", "--within 0.1 --percent")
  with_index(() => {
    expect run_command("find index {options}", input: "0.1 0.8 0.1\n2 15 1\n0 3 1\n")
      == CommandResult {
        stdout: """
          Fe 5.00% FeB 10.00% Nd2Fe14B 85.00% # Fe3B 0.090000
          Fe 5.56% Nd2Fe14B 94.44%
          Fe 50.00% FeB 50.00% # Fe3B 0.090000\n
          """,
      }

    stable = """
      B stable 0.000000 B 100.00%
      Fe stable 0.000000 Fe 100.00%
      FeB stable 0.000000 FeB 100.00%
      Nd stable 0.000000 Nd 100.00%
      Nd2Fe14B stable 0.000000 Nd2Fe14B 100.00%\n
      """
    expect run_command("list index --percent")
      == CommandResult { stdout: "{stable}Fe3B above 0.090000 Fe 50.00% FeB 50.00%\n" }
    expect run_command("list index --within 0.05 --percent") == CommandResult { stdout: stable }
  })
}

test "percentages stop at a bad recipe, in a pipe or a file of several blocks" with scenarios {
  with_index(() => {
    answer = "Fe 5.56% Nd2Fe14B 94.44%\n"
    expect run_command("find index --percent", input: "2 15 1\n1 -1 1\n2 14 1\n")
      == failure(1, "line 2: an amount is negative", answer)

    good = "2 15 1{" ".repeat(3000)}\n\n".repeat(100)
    write_file("long", "{good}1 -1 1\n{good}")
    expect run_command("find index long --percent")
      == failure(1, "line 201: an amount is negative", "{answer}\n".repeat(100))
  })
}
