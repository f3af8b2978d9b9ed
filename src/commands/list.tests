import server/scenarios { CommandResult, run_command }
import ../main { compiled, exported, near_misses, ties, with_index }

test "list gives each compound's gap, and what its formula settles into" with scenarios {
  with_index(() => {
    expect compiled(near_misses) == "5 of 7 compounds are stable: 3 triangles, 4 line tests\n"
    stable = """
      B stable 0.000000 B 1
      Fe stable 0.000000 Fe 1
      Fe2B stable 0.000000 Fe2B 1
      FeB stable 0.000000 FeB 1
      Nd stable 0.000000 Nd 1\n
      """
    near = "{stable}Nd2Fe14B above 0.001765 Fe 12/17 Fe2B 3/17 Nd 2/17\n"
    all = CommandResult { stdout: "{near}Fe3B above 0.162500 Fe 1/4 Fe2B 3/4\n" }
    expect run_command("list index") == all
    expect run_command("list index --within 0.1625") == all
    expect run_command("list index --within 1e999") == all
    expect run_command("list index --within 0.1624{"9".repeat(2000)}").stdout == near
    expect run_command("list index --within 0.00176471").stdout == near
    expect run_command("list index --within 0.00176470").stdout == stable
    expect run_command("list --within=-0 index").stdout == stable
  })
}

test "list tells ties from the smallest gaps" with scenarios {
  with_index(() => {
    expect compiled(ties) == "5 of 10 compounds are stable: 3 triangles, 4 line tests\n"
    expect run_command("list index --within 2e-30") == CommandResult {
      stdout: """
        B stable 0.000000 B 1
        Fe stable 0.000000 Fe 1
        FeB-a stable 0.000000 FeB-a 1
        Nd stable 0.000000 Nd 1
        NdB stable 0.000000 NdB 1
        Fe3B tied 0.000000 Fe 1/2 FeB-a 1/2
        FeB-b tied 0.000000 FeB-a 1
        Nd-fcc above 0.000001 Nd 1
        Fe-hcp above 0.000001 Fe 1\n
        """,
    }
  })
}

test "list keeps a gap that's just at the limit, for the largest formula" with scenarios {
  with_index(() => {
    _ = compiled(exported)
    expect run_command("list --within=4e-5 index") == CommandResult {
      stdout: """
        B stable 0.000000 B 1
        Fe stable 0.000000 Fe 1
        Fe3B stable 0.000000 Fe3B 1
        Nd stable 0.000000 Nd 1
        NdB stable 0.000000 NdB 1
        Nd9999B above 0.000040 Nd 4999/5000 NdB 1/5000\n
        """,
    }
  })
}
