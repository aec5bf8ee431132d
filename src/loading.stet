// Reads a store from a file or standard input, by the quick reader if it can.
import cores
import io
import ./chunks { Source }
import ./listing
import ./quick
import ./store { Store }

// Below this size, huge pages cost more to clear than they save.
const large_listing = 16 << 20

fn read_quickly(source: Source, size: Size) -> Store? {
  if size >= large_listing { cores.use_huge_pages() }
  quick.read_store(source, size)
}

// A file that changes between the two passes is read again, whole. `File.read_all` starts over if
// it changes during that too, which a Reader would not.
fn read_file(take file: io.File) -> Store {
  before = file.stat()
  source = Source.file(file)
  :file(open) = source else panic("the source is a file")
  if read_quickly(source, before.size) is some(found) and open.stat() == before { return found }
  listing.parse(open.read_all()).to_store()
}

fn read_stream(take reader: io.Reader) -> Store {
  source = Source.bytes(reader.read_all())
  :bytes(text) = source else panic("the source is bytes")
  read_quickly(source, text.size) else listing.parse(text).to_store()
}

pub fn load(path: Path?) -> Store {
  if path is some(named) {
    reader = io.reader(named)
    if reader.size() is none { read_stream(reader) } else { read_file(io.open(named)) }
  } else if io.open_stdin() is some(file) {
    read_file(file)
  } else {
    read_stream(io.stdin())
  }
}
