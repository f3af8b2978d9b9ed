// Gives `find` and `list` indexes that are damaged, are older or lead astray.
import crc
import server/scenarios { CommandResult, read_file_bytes, run_command, write_file }
import ../answers
import ../compounds
import ../index_file
import ../main { damaged, elements, failure, magnets, with_index }
import ../phase_map
import ./find { block_size }
import ./outcomes { stray_message }

// These need the index's energies.
const asking_what_is_near = [
  "list index",
  "list index --within 0",
  "find index recipes --within 0.1",
  "list index --percent",
  "find index recipes --within 0.1 --percent",
]

fn write_index(map: phase_map.PhaseMap, list: Str = magnets) {
  var file = List<u8>()
  index_file.encode(map, list, piece => file.extend(piece))
  write_file("index", file)
}

test "an index that has only its signature is damaged" with scenarios {
  with_index(() => {
    write_file("index", "PHASEMAP")
    expect run_command("find index", input: "2 14 1\n") == damaged
  })
}

test "damage to an energy is reported by every command" with scenarios {
  with_index(() => {
    expect run_command("list magnets") == failure(2, "this isn't a phase map index")
    index = read_file_bytes("index") else panic("it was compiled")
    write_file("index", index.replace("-0.38", "-0.39"))
    expect run_command("find index recipes") == damaged
    expect run_command(each(asking_what_is_near)) == damaged
  })
}

test "a right checksum doesn't excuse compounds that don't fit the map" with scenarios {
  map = phase_map.compile(compounds.parse(magnets))
  with_index(() => {
    for list in [
      "",
      "{magnets}x",
      elements,
      magnets.replace("0 1 1", "0 2 1"),
      "{magnets}X 2 15 1 -9",
    ] {
      write_index(map, list)
      for command in asking_what_is_near { expect run_command(command) == damaged }
    }
  })
}

test "an index from before energies were kept only serves a plain find" with scenarios {
  with_index(() => {
    index = read_file_bytes("index") else panic("it was compiled")
    var body = copy index[..index.size - 12 - magnets.size]
    body[8] = 2
    write_file("index", concat([body, crc.crc32(0, body).le_bytes()]))
    expect run_command("find index recipes")
      == CommandResult { stdout: "Fe 1/18 Nd2Fe14B 17/18\nFe 1/2 FeB 1/2\n" }
    expect run_command("find index recipes --percent")
      == CommandResult { stdout: "Fe 5.56% Nd2Fe14B 94.44%\nFe 50.00% FeB 50.00%\n" }
    expect run_command(each(asking_what_is_near))
      == failure(2, "this index is from before energies were kept, so compile it again")
  })
}

test "an older index whose list is now refused only serves a plain find" with scenarios {
  with_index(() => {
    write_index(
      phase_map.compile(compounds.parse(magnets)),
      "{magnets}# page 2\u{c}X 0 2 1 -0.35\n",
    )
    expect run_command("find index recipes")
      == CommandResult { stdout: "Fe 1/18 Nd2Fe14B 17/18\nFe 1/2 FeB 1/2\n" }
    expect run_command(each(asking_what_is_near)) == damaged
  })
}

test "an index whose graph leads astray is reported once, and every recipe is answered"
    with scenarios {
  var map = phase_map.compile(compounds.parse(magnets))
  for edit node in map.graph.nodes { swap(edit node.left, edit node.right) }
  with_index(() => {
    write_index(map)
    write_file("long", "2 16 2{" ".repeat(block_size)}\n".repeat(3))
    expect run_command("find index long")
      == failure(2, stray_message, "Fe 1/20 FeB 1/10 Nd2Fe14B 17/20\n".repeat(3))
  })
}

test "list and --within report a graph that leads astray, and print the same lines" with scenarios {
  var map = phase_map.compile(compounds.parse(magnets))
  for edit link in map.graph.entrances { link = -1 }
  command = each(asking_what_is_near)
  with_index(() => {
    sound = run_command(command)
    write_index(map)
    expect run_command(command) == failure(2, stray_message, sound.stdout)
  })
}

test "an index with a gap gives no answer there" with scenarios {
  var map = phase_map.compile(compounds.parse(magnets))
  map.triangles = List.filled(map.triangles.size, [0, 2, 3])
  with_index(() => {
    write_index(map)
    expect run_command("find index", input: "2 16 2\n")
      == failure(2, "line 1: {answers.Refusal.no_triangle.message()}")
    expect run_command("list index") == damaged
  })
}
