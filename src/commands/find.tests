import server/scenarios { CommandResult, run_command, write_file }
import ../main { compiled, failure, near_misses, ties, with_index }

test "a bad recipe ends the run, after the answers before it" with scenarios {
  with_index(() => {
    good = "0 30 10\n".repeat(20_000)  // This is longer than one read.
    expect run_command("find index", input: "{good}1 -1 1\n{good}1 2\n")
      == failure(1, "line 20001: an amount is negative", "Fe 1/2 FeB 1/2\n".repeat(20_000))
  })
}

test "a file of several blocks is answered in order, up to a bad recipe" with scenarios {
  with_index(() => {
    good = "0 3 1{" ".repeat(3000)}\n2 14 1\n".repeat(100)
    write_file("long", "\u{feff}{good}1 -1 1\n{good}")
    expect run_command("find index long")
      == failure(1, "line 201: an amount is negative", "Fe 1/2 FeB 1/2\nNd2Fe14B 1\n".repeat(100))
  })
}

test "a line may be longer than one read" with scenarios {
  with_index(() => {
    expect run_command("find index", input: "1 0 0\n0{" ".repeat(200_000)}1 0\n0 0 1").stdout
      == "Nd 1\nFe 1\nB 1\n"
  })
}

test "find names the compounds that nearly formed" with scenarios {
  with_index(() => {
    _ = compiled(near_misses)
    write_file("recipes", "0.1 0.8 0.1\n2 14 1\n0 3 1\n\n# a comment\n1 2 1\n1 3 2\n0 1 0\n1 1 3\n")
    expect run_command("find index recipes --within 0.15") == CommandResult {
      stdout: """
        Fe 3/5 Fe2B 3/10 Nd 1/10 # Nd2Fe14B 0.001765 FeB 0.145000
        Fe 12/17 Fe2B 3/17 Nd 2/17 # Nd2Fe14B 0.001765 FeB 0.145000
        Fe 1/4 Fe2B 3/4 # FeB 0.145000


        Fe2B 3/4 Nd 1/4 # FeB 0.145000
        Fe2B 1/2 FeB 1/3 Nd 1/6
        Fe 1
        B 2/5 FeB 2/5 Nd 1/5\n
        """,
    }

    expect run_command("find index --within 0.025", input: "0.1 0.8 0.1").stdout
      == "Fe 3/5 Fe2B 3/10 Nd 1/10 # Nd2Fe14B 0.001765\n"
    expect run_command("find index recipes --within -1e-999").exit_code == 2
  })
}

test "a limit of zero shows the ties, up to a bad recipe" with scenarios {
  with_index(() => {
    _ = compiled(ties)
    answers = """
      Fe 1/3 Nd 4/9 NdB 2/9 # Fe3B 0.000000 FeB-a 0.000000 FeB-b 0.000000
      Fe 1/2 Nd 1/2
      Fe 1/2 FeB-a 1/2 # Fe3B 0.000000 FeB-b 0.000000
      Fe 1/3 NdB 2/3 # Fe3B 0.000000 FeB-a 0.000000 FeB-b 0.000000 Nd 0.000000
      B 1/5 FeB-a 2/5 NdB 2/5 # FeB-b 0.000000\n
      """
    recipes = "5 3 1\n1 1 0\n0 3 1\n1 1 1\n1 1 3\n1 -1 1\n1 1 1\n"
    expect run_command("find index --within 0", input: recipes)
      == failure(1, "line 6: an amount is negative", answers)
  })
}

test "a file of several blocks gets its near compounds in order" with scenarios {
  with_index(() => {
    write_file("long", "0 3 1{" ".repeat(3000)}\n0 1 0\n".repeat(100))
    expect run_command("find index long --within 0.09")
      == CommandResult { stdout: "Fe 1/2 FeB 1/2 # Fe3B 0.090000\nFe 1\n".repeat(100) }
  })
}
