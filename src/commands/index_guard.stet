// Keeps `compile` from writing over a file that isn't an index. The claim at the top of main.stet
// rests on this.
import io
import ../index_file
import ./outcomes { Failure }

// Fails if saving the index would destroy a file that isn't one. The save itself refuses a folder,
// a pipe or a device, where even a read could wait forever.
pub fn check_replaceable(source: Path, index: Path) {
  stat = (io.stat(index) catch e { fail unreadable(e) }) else return
  if io.is_same_file(source, index) {
    fail Failure.bad_file("the index would overwrite the list of compounds")
  }

  if stat.kind is :file and not (is_empty_or_index(index) catch e { fail unreadable(e) }) {
    fail Failure.bad_file("won't replace \"{index.display()}\", because it isn't an index")
  }
}

fn unreadable(reason: io.Error) -> Failure {
  :bad_file("won't replace a file that can't be read: {reason}")
}

fn is_empty_or_index(path: Path) -> Bool {
  var input = io.reader(path)
  input.fill(index_file.signature.size) == 0 or input.buffered().starts_with(index_file.signature)
}
