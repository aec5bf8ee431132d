// Reads a store from a file or standard input, by the quick reader if it can.
import cores
import file_details
import io
import system
import tasks
import ./chunks { Source }
import ./listing
import ./quick
import ./store { Store }

// Below this size, huge pages cost more to clear than they save.
const large_listing = 16 << 20

fn read_quickly(source: Source, size: Size) -> Store? {
  if size >= large_listing { cores.use_huge_pages() }
  quick.read_store(source, size)
}

// `changed` is the time of any change, which unlike the time in `stat` can't be put back.
data Version { stat: io.Stat, changed: system.FileTime }

fn version_of(file: io.File) -> Version {
  Version { stat: file.stat(), changed: file_details.metadata_of(file).changed }
}

// Returns none if the file is no longer this version once it has been read.
fn read_version(source: Source, version: Version) -> Store? {
  :file(file) = source else panic("the source is a file")
  if read_quickly(source, version.stat.size) is some(found) {
    return if version_of(file) == version { found } else { none }
  }

  text = file.read_all()
  if version_of(file) == version { listing.parse(text).to_store() } else { none }
}

// A file that has just changed may be half written, so it has to stay as it is for this long.
const time_to_settle = 1s

pub data StillBeingWritten {}

fn read_file(take file: io.File) -> Store {
  source = Source.file(file)
  :file(open) = source else panic("the source is a file")
  if read_version(source, version_of(open)) is some(found) { return found }

  latest = version_of(open)
  _ = tasks.sleep(time_to_settle)
  read_version(source, latest) else fail StillBeingWritten {}
}

fn read_stream(take reader: io.Reader) -> Store {
  source = Source.bytes(reader.read_all())
  :bytes(text) = source else panic("the source is bytes")
  read_quickly(source, text.size) else listing.parse(text).to_store()
}

pub fn load(path: Path?) -> Store {
  if path is some(named) {
    reader = io.reader(named)
    if reader.size() is none { read_stream(reader) } else { read_file(io.open(named)) }
  } else if io.open_stdin() is some(file) {
    read_file(file)
  } else {
    read_stream(io.stdin())
  }
}
