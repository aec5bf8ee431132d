// Labels each node of a store with the set of releases that reach it.
import parallel
import ./bits
import ./descent { Descent }
import ./label_table { Table, hash_of, no_quad }
import ./store { Store }

// These stand in for labels. A protected release reaches what's pinned, so the others don't matter.
pub const unreached = u32.max_value() - 1
pub const pinned = u32.max_value()

// The number that each node's label has in the table.
pub data NodeLabels { table: Table, numbers: List<u32> }

// Labels the nodes in `from..to`, with their bits for the releases so far and then those of
// `marks`.
simd fn NodeLabels.widen(
  self,
  marks: [List<u64>],
  protected: [u64],
  from: Size,
  to: Size,
) -> NodeLabels {
  old_width = @table.width
  var table = Table(old_width + marks.size.ceil_div(4)), label = List.filled(table.width, no_quad)
  var numbers = copy @numbers[from..to]
  for i, edit number in numbers {
    var any_release: u64 = 0, any_protected: u64 = 0
    for k, column in marks {
      word = column[from + i]
      label[old_width + k / 4][k % 4] = word
      any_release |= word
      any_protected |= word & protected[k]
    }

    if number == pinned or any_protected != 0 {
      number = pinned
    } else if number != unreached or any_release != 0 {
      for q in 0..old_width {
        label[q] = if number == unreached { no_quad } else { @table.label(number)[q] }
      }

      number = table.number(label, hash_of(label))
    }
  }

  NodeLabels { table, numbers }
}

simd fn NodeLabels.append(edit self, more: NodeLabels) {
  renumbered = List.filled_by(more.table.groups.size, i => {
    @table.number(more.table.label(i), hash_of(more.table.label(i)))
  })

  @numbers.extend(more.numbers.map(number => if number < unreached {
    renumbered[number]
  } else {
    number
  }))
}

pub fn NodeLabels.new(store: Store, order: Descent, cores: Size) -> NodeLabels {
  require cores > 0
  proved require order.fits(store.links)

  count = store.links.node_count()
  var labels = NodeLabels { table: Table(0), numbers: List.filled(count, unreached) }
  all_releases = List.filled_by(store.releases.size, release => Size(release))
  for releases in all_releases.chunks(descent.batch_size) {
    marks = order.spread(store, releases)
    var protected = List.filled(marks.size, u64(0))
    for bit, release in releases {
      if store.releases[release].is_protected() { bits.add(edit protected, bit) }
    }

    var parts = parallel.filled_by(cores, k => {
      labels.widen(marks, protected, count * k / cores, count * (k + 1) / cores)
    })

    labels = parts.remove(0)
    for part in parts { labels.append(part) }
  }

  labels
}
