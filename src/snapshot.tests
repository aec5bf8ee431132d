import random
import system { FakeDisk }

with Fs, Disk, FileInfo, FileControl = FakeDisk.new()

// A place at the edge of a block, a window or a job, or just beside one.
fn near_an_edge(edit rng: random.Rng) -> Size {
  max([0, block_size, window_size, job_size][rng.below(4)] + rng.below(3) - 1, 0)
}

test "a read gives the snapshot's bytes, or fails if one of them has changed" (seed: u64) {
  var rng = random.new(seed)
  text = List.filled_by(near_an_edge(edit rng), i => u8(i % 251))
  Fs.files["listing"] = text
  file = io.open("listing")
  snapshot = Snapshot(file)
  at = near_an_edge(edit rng)
  var buffer = List.filled(near_an_edge(edit rng), u8(0))
  expected = text[min(at, text.size)..].first_items(buffer.size)
  size = snapshot.read_at(at, edit buffer)
  expect buffer[..size] == expected and snapshot.read_all() == text
  if size == 0 { return }

  var changed = copy text
  changed[at + [0, size - 1, rng.below(size)][rng.below(3)]] ^= u8(1) << rng.below(8)
  Fs.files["listing"] = [changed, text[..at + size - 1]][rng.below(2)]
  expect snapshot.read_at(at, edit buffer) fails io.Error { reason: :changed, .. }
  expect snapshot.read_all() fails io.Error { reason: :changed, .. }
}
