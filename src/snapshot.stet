// Reads one version of a file that another program may be writing, without keeping a copy of it.
//
// A write through a memory mapping needn't change the file's size or times. So one pass first takes
// a checksum of each block, and all that's read later has to match. A block that matches was as it
// is when that pass ended, unless a change to it has been undone. So the blocks are of one version.
import cores
import crc
import file_details
import io
import parallel
import system

const block_size = 4 << 10

// A core takes this many bytes, and reads them through a buffer that stays in the cache.
const job_size = 1024 * block_size
const window_size = 32 * block_size

// `changed` is the time of any change, which unlike the time in `stat` can't be put back.
data Details { stat: io.Stat, changed: system.FileTime }

fn details_of(file: io.File) -> Details {
  Details { stat: file.stat(), changed: file_details.metadata_of(file).changed }
}

fn checksums_of(bytes: [u8]) -> List<u64> {
  bytes.chunks(block_size).map(block => crc.crc64(0, block))
}

// With no `to`, this reads to the end of the file.
fn read_checksums(file: io.File, from: Size, to: Size?) -> List<u64> {
  var checksums = List<u64>(), window = List.filled(window_size, u8(0)), at = from
  while at != to {
    size = file.read_at(at, edit window)
    checksums.extend(checksums_of(window[..size]))
    if size < window_size { break }
    at += size
  }

  checksums
}

// Its methods fail with `changed` if they find that the file is no longer this version.
pub type Snapshot { file: read io.File, details: Details, checksums: List<u64> }

pub fn Snapshot.new(file: io.File) -> Snapshot {
  details = details_of(file)

  // Some files hold more than their size says, so the last job has no end.
  last = details.stat.size / job_size
  checksums = cores.map(List.filled_by(last + 1, i => i), i => {
    read_checksums(file, i * job_size, if i < last { (i + 1) * job_size } else { none })
  })

  Snapshot { file, details, checksums: checksums.flatten() }
}

pub fn Snapshot.size(self) -> Size { @details.stat.size }

pub fn Snapshot.check_size_and_times(self) {
  if details_of(@file) != @details { fail @file.error(:changed) }
}

// Fills `into`, unless the file ends first, and returns how many bytes it read.
pub fn Snapshot.read_at(self, at: Size, edit into: [u8]) -> Size {
  (first, end) = (at / block_size, (at + into.size).ceil_div(block_size))
  var blocks = List.filled((end - first) * block_size, u8(0))
  blocks.truncate(@file.read_at(first * block_size, edit blocks))
  if checksums_of(blocks) != @checksums[min(first, @checksums.size)..].first_items(end - first) {
    fail @file.error(:changed)
  }

  found = blocks[min(at % block_size, blocks.size)..].first_items(into.size)
  into[..found.size].copy_from(found)
  found.size
}

pub fn Snapshot.read_all(self) -> List<u8> {
  text = @file.read_all()
  if parallel.map(text.chunks(job_size).list(), job => checksums_of(job)).flatten() != @checksums {
    fail @file.error(:changed)
  }

  text
}
