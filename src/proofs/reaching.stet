// How reaching in the listing's graph shows in a store's links and shards.
part of store

pub spec fn Store.is_well_formed(self) -> Bool {
  @links.is_valid()
    and bits.is_ascending(@holders)
    and (every holder in @holders { holder < @tiling.object_count })
    and (every node: Int, next: Int { not @links.has(node, next) or next < @holders.size })
    and every shard in @shards { @has_shard(shard) }
}

// Each of the shard's references leads from one of the store's nodes to one of its leaves.
pub spec fn Store.has_shard(self, shard: Shard) -> Bool {
  shard.fits(@tiling, @links.node_count()) and every tile in 0..@tiling.count() {
    every at in Int(shard.starts[tile])..Int(shard.starts[tile + 1]) {
      shard.node_at(at) < @links.node_count()
        and shard.leaves[at] < @tiling.size()
        and @tiling.object_at(tile, shard.leaves[at]) < @tiling.object_count
        and not is_member(@holders, @tiling.object_at(tile, shard.leaves[at]))
    }
  }
}

pub proof fn layout_is_well_formed(store: Store) {
  claim store.is_well_formed()

  prove every shard in store.shards {
    every tile in 0..store.tiling.count() {
      every at in Int(shard.starts[tile])..Int(shard.starts[tile + 1]) {
        tiles.holds(store.shards, tile, shard.node_at(at), shard.leaves[at])
      }
    }
  }
}

pub proof fn shards_are_within(store: Store, tile: Int, size: Int) {
  require store.tiling.is_tile(tile, size)
  claim every shard in store.shards { shard.is_within(tile, store.links.node_count(), size) }
  claim store.links.node_count() <= u32.max_value()

  layout_is_well_formed(store)
  prove every node, holder in store.holders { node <= holder }
}

pub proof fn keeps_own_node(store: Store, release: Int) {
  require 0 <= release
  claim store.keeps(release, store.holders.size + release)
}

pub proof fn link_refers(store: Store, node: Int, next: Int) {
  require store.links.has(node, next)
  claim store.listed.refers(store.item_of(node), store.item_of(next))
}

pub proof fn follows_link(store: Store, node: Int, next: Int) {
  require store.links.has(node, next)
  claim every release in 0..store.releases.size {
    not store.keeps(release, node) or store.keeps(release, next)
  } by {
    listed.reaches_next(
      store.listed,
      store.listed.sizes.size + release,
      store.item_of(node),
      store.item_of(next),
    )
  }
}

proof fn has_node(store: Store, from: Int, to: Int) {
  require store.listed.refers(from, to)
  claim any node in 0..store.links.node_count() { store.item_of(node) == from }
  claim 0 <= to < store.tiling.object_count

  prove from < store.tiling.object_count
    or store.item_of(from - store.tiling.object_count + store.holders.size) == from
}

// Marks that begin at a release and follow every link are on all the nodes that it keeps.
pub proof fn covers(store: Store, release: Int, is_marked: [Bool]) {
  require is_marked.size == store.links.node_count(), 0 <= release < store.releases.size
  require is_marked[store.holders.size + release]
  require every node in 0..is_marked.size {
    every next in 0..is_marked.size {
      not store.links.has(node, next) or not is_marked[node] or is_marked[next]
    }
  }

  claim every node in 0..is_marked.size { not store.keeps(release, node) or is_marked[node] }

  prove every via in 0..store.listed.references.size {
    every to in store.listed.references[via] {
      not has_mark(store, is_marked, via) or has_mark(store, is_marked, to)
    }
  } by {
    passes_mark(store, is_marked, via, to)
  }

  listed.spreads(
    store.listed,
    store.listed.sizes.size + release,
    item => has_mark(store, is_marked, item),
  )
}

spec fn has_mark(store: Store, is_marked: [Bool], item: Int) -> Bool {
  every node in 0..is_marked.size { store.item_of(node) != item or is_marked[node] }
}

proof fn passes_mark(store: Store, is_marked: [Bool], from: Int, to: Int) {
  require is_marked.size == store.links.node_count(), store.listed.refers(from, to)
  require every node in 0..is_marked.size {
    every next in 0..is_marked.size {
      not store.links.has(node, next) or not is_marked[node] or is_marked[next]
    }
  }

  claim not has_mark(store, is_marked, from) or has_mark(store, is_marked, to)

  has_node(store, from, to)
}

// A release keeps a leaf just if it keeps a node that a shard says refers to that leaf.
pub proof fn keeps_leaf(store: Store, release: Int, tile: Size, leaf: Size) {
  spec object = store.tiling.object_at(tile, leaf)

  require 0 <= release, leaf < store.tiling.size(), object < store.tiling.object_count

  claim (store.listed.keeps(release, object) and not is_member(store.holders, object))
    == any node in 0..store.links.node_count() {
      store.keeps(release, node) and tiles.holds(store.shards, tile, node, leaf)
    }

  spec root = store.listed.sizes.size + release
  listed.has_last_step(store.listed, root, object)
  prove every via in 0..store.listed.references.size {
    if store.listed.refers(via, object) {
      any node in 0..store.links.node_count() { store.item_of(node) == via }
    }
  } by {
    has_node(store, via, object)
  }

  prove every node in 0..store.links.node_count() {
    if store.keeps(release, node) and tiles.holds(store.shards, tile, node, leaf) {
      store.listed.keeps(release, object)
    }
  } by {
    listed.reaches_next(store.listed, root, store.item_of(node), object)
  }
}
