import server/scenarios {
  CommandResult, check_all_or_nothing, read_file_bytes, run_command, write_file,
}
import ../main { elements, failure, magnets, with_index }

test "compile sums up the map, and find reads a file or standard input" with scenarios {
  with_index(() => {
    expect run_command("compile elements simple")
      == CommandResult { stdout: "3 of 3 compounds are stable: 1 triangle, 0 line tests\n" }

    answered = CommandResult { stdout: "Fe 1/18 Nd2Fe14B 17/18\nFe 1/2 FeB 1/2\n" }
    expect run_command("find index recipes") == answered
    expect run_command("find index", input: "2 15 1\n0 3 1") == answered
    expect run_command("find index -", input: "\u{feff}2 15 1\r\n0 3 1\r\n") == answered
    expect run_command("find index", input: "# Nd Fe B\n\n1 0 0\n\n").stdout == "\n\nNd 1\n\n"
    expect run_command("find index", input: "") == CommandResult {}
  })
}

test "floats that are printed in full compile, though one is nearly zero" with scenarios {
  with_index(() => {
    write_file(
      "floats",
      """
        Nd 1 0 0 0.0
        Fe 0 1 0 0.0
        B 0 0 1 0.0
        FeB 0 1 1 -0.3812345678901234
        Fe-hcp 0 1 0 1.7763568394002505e-15
        """,
    )
    expect run_command("compile floats index")
      == CommandResult { stdout: "4 of 5 compounds are stable: 2 triangles, 2 line tests\n" }
    expect run_command("find index", input: "1 2 1\n0 1 0\n1 1 3\n")
      == CommandResult { stdout: "Fe 1/4 FeB 1/2 Nd 1/4\nFe 1\nB 2/5 FeB 2/5 Nd 1/5\n" }
  })
}

test "the smallest difference decides what's stable, and only an exact tie is a tie"
    with scenarios {
  with_index(() => {
    write_file(
      "close",
      elements + """
        FeB 0 1 1 -0.38
        Fe3B 0 3 1 -0.19000000000000000000000000000000000000001
        FeB3 0 1 3 -0.18999999999999999999999999999999999999999
        FeB7 0 1 7 -0.095
        NdFe 1 1 0 -5e-324
        NdB 1 0 1 1e-999
        """,
    )
    expect run_command("compile close index")
      == CommandResult { stdout: "6 of 9 compounds are stable: 4 triangles, 6 line tests\n" }
    expect run_command("find index", input: "0 3 1\n0 1 3\n0 1 7\n1 1 0\n1 0 1\n2 3 1\n").stdout
      == "Fe3B 1\nB 1/2 FeB 1/2\nB 3/4 FeB 1/4\nNdFe 1\nB 1/2 Nd 1/2\nFe3B 2/3 Nd 1/3\n"
  })
}

test "a bad list of compounds leaves the old index" with scenarios {
  with_index(() => {
    before = read_file_bytes("index")
    write_file("bad", "{elements}Fe 0 2 0 1\n")
    expect run_command("compile bad index")
      == failure(1, "line 4: this name was already used on line 2")
    write_file("bad", "Nd 1 0 0 0\nB 0 0 1 0\n")
    expect run_command("compile bad index")
      == failure(1, "the list needs a compound of the second element alone")
    expect read_file_bytes("index") == before
  })
}

test "a list is refused for a repeated name, a missing element or too many atoms" with scenarios {
  with_index(() => {
    before = read_file_bytes("index")
    write_file("bad", "{elements}FeB 0 1 1 -0.38\n\nFeB 0 2 2 -0.39\n")
    expect run_command("compile bad index")
      == failure(1, "line 6: this name was already used on line 4")
    write_file("bad", "Nd 1 0 0 0\nB 0 0 1 0\nFeB 0 1 1 -0.38\n")
    expect run_command("compile bad index")
      == failure(1, "the list needs a compound of the second element alone")
    write_file("bad", "{elements}Nd9999FeB 9999 1 1 -0.01\n")
    expect run_command("compile bad index")
      == failure(1, "line 4: a formula has to have from 1 to 10000 atoms")
    expect read_file_bytes("index") == before
  })
}

test "a name can't pass for another by ending in a blank" with scenarios {
  with_index(() => {
    write_file("blank", "{magnets}FeB\u{2800} 0 1 1 -0.39\n")
    expect run_command("compile blank index")
      == failure(1, "line 7: a name has to be printable UTF-8, with no invisible characters")
  })
}

test "whatever fails, the index is the old one or the new one" with scenarios {
  with_index(() => check_all_or_nothing("compile elements index", reads: ["find index recipes"]))
}
