// Reads a store from a file or standard input, by the quick reader if it can.
import cores
import io
import tasks
import ./chunks { Source }
import ./parsing
import ./quick
import ./snapshot { Snapshot }
import ./store { Store }

// Below this size, huge pages cost more to clear than they save.
const large_listing = 16 << 20

fn read_quickly(source: Source, size: Size) -> Store? {
  if size >= large_listing { cores.use_huge_pages() }
  quick.read_store(source, size)
}

// Returns none if the file turns out to have changed since the snapshot.
fn read_version(file: Snapshot) -> Store? {
  {
    if read_quickly(:file(file), file.size()) is some(found) {
      file.check_size_and_times()
      return found
    }

    text = file.read_all()
    file.check_size_and_times()
    parsing.parse(text).to_store()
  } catch io.Error { reason: :changed, .. } {
    none
  }
}

// A file that has just changed may be half written, so it has to stay as it is for this long.
const time_to_settle = 1s

pub data StillBeingWritten {}

fn read_file(file: io.File) -> Store {
  if read_version(Snapshot(file)) is some(found) { return found }

  latest = Snapshot(file)
  _ = tasks.sleep(time_to_settle)
  read_version(latest) else fail StillBeingWritten {}
}

fn read_stream(take reader: io.Reader) -> Store {
  text = reader.read_all()
  read_quickly(:bytes(text), text.size) else parsing.parse(text).to_store()
}

pub fn load(path: Path?) -> Store {
  if path is some(named) {
    reader = io.reader(named)
    if reader.size() is none { read_stream(reader) } else { read_file(io.open(named)) }
  } else if io.open_stdin() is some(file) {
    read_file(file)
  } else {
    read_stream(io.stdin())
  }
}
