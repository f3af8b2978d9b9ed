// The command `compile`, which turns a list of compounds into an index.
import io
import ../compounds
import ../hull
import ../index_file
import ../phase_map
import ./index_guard { check_replaceable }
import ./inputs
import ./outcomes { Failure }

pub fn run(source: Path, index: Path) {
  check_replaceable(source, index)
  text = inputs.open(source).read_all()
  list = compounds.parse(text) catch compounds.BadLine(bad) { fail Failure.bad_input("{bad}") }

  map = phase_map.compile(list) catch hull.MissingElement { position } {
    ordinal = ["first", "second", "third"][position]
    fail Failure.bad_input("the list needs a compound of the {ordinal} element alone")
  }

  io.save_with(index, add => {
    index_file.encode(map, text, add)

    // The file may have been made or changed while the list was read and compiled.
    check_replaceable(source, index)
  }) catch io.Error(e) {
    fail Failure.write_failed("{e}")
  }

  summary = "{map.products.size} of {list.size} compounds are stable: "
    + "{map.triangles.size.with_noun("triangle")}, {map.graph.nodes.size.with_noun("line test")}\n"
  io.write_stdout(summary) catch e {
    fail Failure.write_failed("the index was saved, but its summary couldn't be printed: {e}")
  }
}
