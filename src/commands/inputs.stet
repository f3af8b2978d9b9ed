// Reads a list or recipes, and stops if their file changes before it has all been read.
import io
import system { Stat }
import ./outcomes { Failure }

// An input, and how it was when it was opened. There's no file for standard input that has to be
// read in order, though that may be a file too, if some of it was read already.
pub type Input { file: io.File?, opened: Stat? }

pub fn open(path: Path) -> Input { Input.of(io.open(path)) }
pub fn standard_input() -> Input { Input.of(io.open_stdin()) }

fn Input.of(take file: io.File?) -> Input { Input { opened: stat_of(file), file } }

fn stat_of(file: io.File?) -> Stat? {
  if file is some(open_file) { open_file.stat() } else { io.stat("/dev/stdin") }
}

pub fn Input.read_all(self) -> List<u8> { @if_unchanged(() => @reader().read_all()) }

// Returns a reader to pass to `next_chunk`.
pub fn Input.reader(self) -> io.Reader {
  if @file is some(file) { file.reader() } else { io.stdin() }
}

// Once a file has been read to its end, a change does no harm.
pub fn Input.next_chunk(self, edit reader: io.Reader) -> List<u8>? {
  if reader.position() > 0 and reader.position() == @opened?.size { return none }
  @if_unchanged(() => reader.next())
}

// Returns none unless the input is a file that can be read in any order, by `read_at`.
pub fn Input.file_size(self) -> Size? {
  stat = try @opened
  if @file is not none and stat.kind is :file { stat.size } else { none }
}

// Fills the buffer with bytes that are within `file_size`.
pub fn Input.read_at(self, at: Size, edit buffer: [u8]) {
  file = @file else panic("only a file has a size")
  @if_unchanged(() => {
    // A short read means that the file has shrunk, and `if_unchanged` then reports the change. But
    // the size and the time may have been put back, and the rest of the buffer still mustn't be
    // answered. So this fails with `:busy`, which is io's reason for a file that's in other use.
    if file.read_at(at, edit buffer) < buffer.size { fail file.error(:busy) }
  })
}

// Every read of the input goes through this. It looks for a change after the read, so what it
// returns was there when the file was opened. A change may also be why the read failed.
fn Input.if_unchanged<T: Owned>(self, read: fn() -> T fails io.Error) -> T {
  contents = read() catch e {
    @check_unchanged()
    fail e
  }

  @check_unchanged()
  contents
}

fn Input.check_unchanged(self) {
  opened = @opened else return
  if opened.kind is not :file { return }
  if stat_of(@file) is some(now) and now.size == opened.size and now.modified == opened.modified {
    return
  }

  name = @file?.name else "standard input"
  fail Failure.bad_file("\"{name}\" changed while it was being read")
}
