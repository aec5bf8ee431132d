// A plain version of the labeling, with no tricks for speed. The program has to find the same
// groups, in the same order, since that breaks the search's ties.
import bitset { BitSet }
import graph { Graph }
import ./listing { Listing }
import ./plain_search { Group }

// What a protected release reaches is in neither field. Every group has a release and some bytes.
pub data Sharing { garbage: Int, groups: List<Group> }

// A label is stored once, and is known by its position here. Its value is its objects' bytes.
type Labels { bytes: Map<List<u64>, Int> }

const unreached: u32 = 0
const pinned = u32.max_value()  // A protected release reaches it, so the others don't matter.

fn Labels.new() -> Labels { Labels { bytes: Map.of_pairs([(List<u64>(), 0)]) } }

fn Labels.number(edit self, words: [u64]) -> u32 { u32(@bytes.position_or_insert(words, 0)) }

// A label's last word is never zero, so equal sets have equal words.
fn Labels.add_to(self, label: u32, edit words: List<u64>) {
  more = @bytes.key_at(label)
  words.grow_to(more.size, 0)
  for i, word in more { words[i] |= word }
}

fn Labels.into_sharing(take self) -> Sharing {
  var sharing = Sharing { garbage: 0, groups: [] }
  for (words, bytes) in take @bytes.into_list() {
    if words.is_empty() {
      sharing.garbage = bytes
    } else if bytes > 0 {
      sharing.groups.push(Group { releases: BitSet.of_words(words), bytes })
    }
  }

  sharing
}

// Returns the union of the labels of all that refers to `members`. Those are one object or a cycle,
// and are still `unreached` themselves. `union` is scratch space.
fn Labels.inherit(
  edit self,
  members: [u32],
  parents: Graph,
  label_of: [u32],
  edit union: List<u64>,
) -> u32 {
  // Most objects get the same label from every parent, and so never touch the sets.
  var first = unreached
  union.clear()
  for member in members {
    for parent in parents.successors(member) {
      label = label_of[parent]
      if label == pinned { return pinned }
      if first == unreached { first = label }
      if label != first and label != unreached { @add_to(label, edit union) }
    }
  }

  if union.is_empty() { return first }
  @add_to(first, edit union)
  @number(union)
}

pub fn find_sharing(store: Listing) -> Sharing {
  parents = store.links.reversed()
  components = parents.strongly_connected_components()
  var labels = Labels.new(), label_of = List.filled(store.links.node_count, unreached)
  for i, release in store.releases {
    label_of[store.node_of(i)] = if release.is_protected() {
      pinned
    } else {
      labels.number(BitSet.of([i]).key())
    }
  }

  var union = List<u64>()
  for component in 0..components.count {
    members = components.members(component)
    if members[0] >= store.sizes.size { continue }  // This is a release, and has its label.
    label = labels.inherit(members, parents, label_of, edit union)
    for member in members { label_of[member] = label }
  }

  for object, size in store.sizes {
    if label_of[object] != pinned { labels.bytes.value_at(label_of[object]) += size }
  }

  labels.into_sharing()
}
