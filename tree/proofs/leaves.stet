// Adding, splitting, converting or dropping a leaf leaves every entry as it was.

part of tree

// Whether only the leaves and the links to them may have changed.
spec fn Tree.has_same_branches(self, before: Tree<V>) -> Bool {
  identical(self, Tree { ..before, links: @links, leaves: @leaves })
    and @links.size == before.links.size
    and every place: Place {
      @node_at(place) == before.node_at(place)
        or (@has_place(place)
          and @node_at(place) is not :branch(_)
          and before.node_at(place) is not :branch(_))
    }
}

spec fn Tree.relinks_only(self, place: Int, before: Tree<V>) -> Bool {
  every other: Place { other == place or @node_at(other) == before.node_at(other) }
}

proof fn keeps_branches<V: Owned>(tree: Tree<V>, before: Tree<V>, except: Int) {
  require before.is_sound_but(except), tree.has_same_branches(before)
  claim tree.is_linked() and tree.has_shortcuts() and tree.has_every_note()
  claim tree.sums_up_leaves(except) and tree.sums_up_branches(except: nowhere)
}

// The slots that share a bucket run from its first key's to its last key's.
internal proof fn spans_bucket<V: Owned>(tree: Tree<V>, place: Int, index: Int) {
  require tree.is_sound(), tree.is_full(), tree.node_at(place) == :bucket(index)
  require tree.has_place(place), tree.leaves.has(:bucket(index))

  spec keys = tree.leaves.keys_in(index)
  spec span = tree.branch_at(place).span
  spec low = span.digit(keys.key(0))
  spec high = span.digit(keys.key(keys.size - 1))
  claim keys.size > 0
  claim every position in 0..keys.size {
    span.holds(keys.key(position))
      and tree.node_at(tree.place_for(place / slot_count, keys.key(position))) == :bucket(index)
  }

  claim every key: u64 {
    if keys.position(key) != absent { span.holds(key) and low <= span.digit(key) <= high }
  }

  claim every other: Place {
    if tree.node_at(other) == :bucket(index) {
      other / slot_count == place / slot_count and low <= other % slot_count <= high
    }
  }

  has_a_key(tree, place, stale: nowhere)
  prove every position in 0..keys.size {
    tree.leaves.value(:bucket(index), keys.key(position)) is not none
  }

  prove every key: u64 {
    if keys.position(key) != absent { span.holds(key) and low <= span.digit(key) <= high }
  } by {
    if keys.position(key) != absent {
      is_in_order(span, keys.key(0), key)
      is_in_order(span, key, keys.key(keys.size - 1))
    }
  }

  prove every other: Place {
    if tree.node_at(other) == :bucket(index) {
      other / slot_count == place / slot_count and low <= other % slot_count <= high
    }
  } by {
    if tree.node_at(other) == :bucket(index) { has_a_key(tree, other, stale: nowhere) }
  }
}

internal proof fn has_a_key<V: Owned>(tree: Tree<V>, place: Int, stale: Int) {
  require tree.is_sound_but(stale), place != stale, tree.is_full(), tree.has_leaf_at(place)
  claim tree.has_place(place) and tree.fits_leaf(place)
  claim any key: u64 {
    tree.leads(place, key) and tree.leaves.has_key(tree.node_at(place), key)
  }

  prove tree.has_place(place) and tree.is_exact(place, tree.contents)
}

// A slot is occupied just when it has a link.
internal proof fn links_occupied_slots<V: Owned>(tree: Tree<V>, branch: Int) {
  require tree.is_sound(), tree.is_full(), tree.branches.has(branch)
  claim every slot: Slot {
    has_bit(tree.branches.items[branch].summary.occupied(), slot)
      == (tree.node_at(branch * slot_count + slot) != :empty)
  } by {
    place = branch * slot_count + slot
    if tree.node_at(place) == :empty {
      prove every key: u64 {
        if tree.leads(place, key) { tree.agrees_at(:empty, key) }
      }

      prove tree.is_exact(place, tree.contents)
    }
  }
}

// One slot gets a new leaf, or none, that has the same entries under that slot as the last did.
proof fn swaps_leaf<V: Owned>(tree: Tree<V>, before: Tree<V>, place: Int) {
  spec node = tree.node_at(place)
  spec was = before.node_at(place)

  require before.is_sound(),
    tree.has_same_branches(before),
    tree.relinks_only(place, before),
    before.has_place(place)
  require was is :empty | :bucket(_) | :cluster(_),
    tree.has_leaf_at(place),
    tree.fits_leaf(place),
    not before.leaves.has(node)
  require tree.leaves.blocks.mark_count == before.leaves.blocks.mark_count
  require tree.leaves.blocks.places
    == if node is :block(_) {
      before.leaves.blocks.places + [place]
    } else {
      before.leaves.blocks.places
    }

  require every other: Node {
    if other != was and before.leaves.has(other) { tree.leaves.keeps(other, before.leaves, other) }
  }

  require every key: u64 {
    if tree.leads(place, key) { tree.leaves.is_alike_at(node, key, before.leaves, was) }
  }

  require was == :empty or every other: Place {
    if before.node_at(other) == was { other == place }
  }

  require was != :empty or before.is_between_leaves(place)

  claim tree.is_sound()

  keeps_branches(tree, before, nowhere)
  prove every other: Place {
    if other != place and tree.has_leaf_at(other) {
      tree.has_place(other)
        and tree.fits_leaf(other)
        and tree.node_at(other) != node
        and tree.leaves.keeps(tree.node_at(other), before.leaves, tree.node_at(other))
    }
  } by {
    if other != place and tree.has_leaf_at(other) {
      prove before.has_place(other) and before.fits_leaf(other)
    }
  }

  prove tree.has_leaves()
  prove tree.shares_in_order()
  prove every other: Place, key: u64 {
    if tree.ends_at(other, key) { tree.agrees_at(tree.node_at(other), key) }
  } by {
    if tree.ends_at(other, key) { prove before.agrees_at(before.node_at(other), key) }
  }

  prove tree.agrees_with_contents()
}

// Whether no bucket has slots on both sides of this one.
spec fn Tree.is_between_leaves(self, place: Int) -> Bool {
  every low: Place, high: Place {
    if low < place < high and @node_at(low) is :bucket(_) { @node_at(high) != @node_at(low) }
  }
}

// The last block takes the index of one that has become a cluster.
proof fn unpacks_block<V: Owned>(tree: Tree<V>, before: Tree<V>, place: Int, index: Int) {
  spec last = before.leaves.blocks.places.size - 1
  spec node = tree.node_at(place)

  require before.is_sound(),
    before.node_at(place) == :block(index),
    0 <= index <= last,
    tree.has_same_branches(before)
  require node is :cluster(_), tree.leaves.has_unpacked(before.leaves, index, node)
  require every other: Place {
    other == place
      or tree.node_at(other)
        == if before.node_at(other) == :block(last) { :block(index) } else { before.node_at(other) }
  }

  claim tree.is_sound()

  keeps_branches(tree, before, nowhere)
  prove every other: Place {
    if tree.has_leaf_at(other) {
      tree.has_place(other)
        and tree.fits_leaf(other)
        and (other == place or tree.node_at(other) != node)
        and tree.leaves.keeps(tree.node_at(other), before.leaves, before.node_at(other))
    }
  } by {
    if tree.has_leaf_at(other) {
      prove before.has_place(other) and before.fits_leaf(other)
      if other != place and before.node_at(other) is :block(was) {
        now = if was == last { index } else { was }
        prove was != index and tree.node_at(other) == :block(now)
        prove tree.leaves.blocks.places[now] == before.leaves.blocks.places[was]
        prove tree.leaves.keeps(:block(now), before.leaves, :block(was))
      }
    }
  }

  prove tree.has_leaves()
  prove tree.shares_in_order()
  prove every other: Place, key: u64 {
    if tree.ends_at(other, key) { tree.agrees_at(tree.node_at(other), key) }
  } by {
    if tree.ends_at(other, key) {
      prove before.agrees_at(before.node_at(other), key)
      prove tree.leaves.is_alike_at(tree.node_at(other), key, before.leaves, before.node_at(other))
    }
  }

  prove tree.agrees_with_contents()
}

// The slots from one onward that led to a bucket now lead to a new one, which has their entries.
proof fn splits_bucket<V: Owned>(
  tree: Tree<V>,
  before: Tree<V>,
  place: Int,
  rest: Node,
  first_moved: Int,
) {
  spec node = before.node_at(place)

  require before.is_sound(),
    before.has_place(place),
    node is :bucket(_),
    rest is :bucket(_),
    tree.has_same_branches(before)
  require tree.leaves.has(node), tree.leaves.adds(before.leaves, rest, instead_of: node)
  require every other: Place {
    tree.node_at(other)
      == if before.node_at(other) == node and other % slot_count >= first_moved {
        rest
      } else {
        before.node_at(other)
      }
  }

  require every key: u64 {
    (kept, lost) = if before.branch_at(place).span.digit(key) < first_moved {
      (node, rest)
    } else {
      (rest, node)
    }

    tree.leaves.is_alike_at(kept, key, before.leaves, node) and tree.leaves.is_blank_at(lost, key)
  }

  claim tree.is_sound()

  keeps_branches(tree, before, nowhere)
  prove every other: Place { before.node_at(other) != rest }

  prove every other: Place {
    if before.node_at(other) == node {
      before.has_place(other) and other / slot_count == place / slot_count
    }
  }

  prove every other: Place {
    if tree.has_leaf_at(other) { tree.has_place(other) and tree.fits_leaf(other) }
  }

  prove tree.has_leaves()
  prove tree.shares_in_order()
  prove every other: Place, key: u64 {
    if tree.ends_at(other, key) { tree.agrees_at(tree.node_at(other), key) }
  } by {
    if tree.ends_at(other, key) {
      reaches_entry(before, other, key)
      prove tree.leaves.is_alike_at(tree.node_at(other), key, before.leaves, before.node_at(other))
    }
  }

  prove tree.agrees_with_contents()
}

// An empty slot joins the bucket of its nearest neighbor.
proof fn shares_bucket<V: Owned>(tree: Tree<V>, before: Tree<V>, place: Int, neighbor: Int) {
  spec node = tree.node_at(place)

  require before.is_sound(),
    tree.has_same_branches(before),
    tree.relinks_only(place, before),
    identical(tree.leaves, before.leaves)
  require before.has_place(place),
    before.node_at(place) == :empty,
    node is :bucket(_),
    node == before.node_at(neighbor)
  require neighbor / slot_count == place / slot_count, before.is_next_to(place, neighbor)

  claim tree.is_sound()

  keeps_branches(tree, before, nowhere)
  prove before.has_place(neighbor) and before.fits_leaf(neighbor)
  prove every other: Place {
    if tree.has_leaf_at(other) { tree.has_place(other) and tree.fits_leaf(other) }
  } by {
    if tree.has_leaf_at(other) and other != place {
      prove before.has_place(other) and before.fits_leaf(other)
    }
  }

  prove tree.has_leaves()
  prove tree.shares_in_order()
  prove every key: u64 {
    if tree.leads(place, key) { tree.agrees_at(node, key) }
  } by {
    if tree.leads(place, key) { reaches_entry(before, place, key) }
  }

  prove tree.agrees_with_contents()
}

// Whether every slot between two is empty.
spec fn Tree.is_next_to(self, place: Int, neighbor: Int) -> Bool {
  every other: Place {
    if place < other < neighbor or neighbor < other < place { @node_at(other) == :empty }
  }
}

spec fn Tree.has_bucket_at(self, place: Int, is_shared: Bool) -> Bool {
  if not @has_place(place) or not @leaves.has(@node_at(place)) { return false }
  :bucket(index) = @node_at(place) else return false
  (keys, span) = (@leaves.keys_in(index), @branch_at(place).span)
  is_shared == (span.digit(keys.key(0)) != span.digit(keys.key(keys.size - 1)))
}
