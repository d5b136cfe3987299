// A search passes over no entry that it wants.

part of search

// Whether a full scan would find a key.
pub spec fn wants<V: Owned>(tree: Tree<V>, filter: Filter, keys: KeyRange, key: u64) -> Bool {
  keys.has(key) and is_match(tree.contents, filter, key)
}

pub spec fn is_match<V: Owned>(contents: Contents<V>, filter: Filter, key: u64) -> Bool {
  opaque

  contents.has(key) and every condition: Condition {
    if filter.has(condition) { contents.meets(key, condition) }
  }
}

pub spec fn can_search<V: Owned>(tree: Tree<V>, filter: Filter) -> Bool {
  tree.is_valid()
    and filter.mark_count == tree.mark_count
    and if filter.skips_by_notes { tree.finds_only_late(filter) }
}

// Whether a key is under some of a branch's slots, or to the right of that branch.
spec fn is_ahead<V: Owned>(tree: Tree<V>, branch: Int, unvisited: SlotSet, key: u64) -> Bool {
  if not tree.branches.has(branch) { return false }
  span = tree.branches.items[branch].span
  if span.holds(key) { has_bit(unvisited, span.digit(key)) } else { key > span.first_key }
}

spec fn misses_none<V: Owned>(
  tree: Tree<V>,
  filter: Filter,
  keys: KeyRange,
  branch: Int,
  unvisited: SlotSet,
) -> Bool {
  (tree.branches.has(branch) or tree.is_empty()) and every key: u64 {
    if wants(tree, filter, keys, key) { is_ahead(tree, branch, unvisited, key) }
  }
}

spec fn is_candidate(branch: Branch, filter: Filter, slot: Slot) -> Bool {
  opaque

  filter.allows(branch.summary, slot) and (has_bit(branch.notes, slot) or not filter.skips_by_notes)
}

spec fn are_linked<V: Owned>(tree: Tree<V>, branch: Int, some_slots: SlotSet) -> Bool {
  every slot: Slot {
    if has_bit(some_slots, slot) { tree.node_at(branch * slot_count + slot) != :empty }
  }
}

// Neither the summaries nor the notes rule out a slot that has a match.
proof fn keeps_candidates<V: Owned>(tree: Tree<V>, filter: Filter, index: Int) {
  require can_search(tree, filter), tree.branches.has(index)

  spec branch = tree.branches.items[index]
  claim every key: u64 {
    if is_match(tree.contents, filter, key) and branch.span.holds(key) {
      is_candidate(branch, filter, branch.span.digit(key))
    }
  } by {
    if is_match(tree.contents, filter, key) and branch.span.holds(key) {
      (place, slot) = (tree.place_for(index, key), branch.span.digit(key))
      prove tree.leads(place, key)
      prove every condition: Condition {
        if filter.has(condition) or condition == any_entry { branch.summary.has(slot, condition) }
      } by {
        if filter.has(condition) or condition == any_entry {
          summary_is_exact(tree, place, condition)
        }
      }

      if filter.skips_by_notes { prove tree.is_late(key) and has_bit(branch.notes, slot) }
    }
  }

  claim every slot: Slot {
    if is_candidate(branch, filter, slot) { tree.node_at(index * slot_count + slot) != :empty }
  }

  links_occupied_slots(tree, index)
}

proof fn starts_at_root<V: Owned>(
  tree: Tree<V>,
  filter: Filter,
  keys: KeyRange,
  unvisited: SlotSet,
) {
  require tree.is_valid()
  require if tree.holds(tree.root, keys.first) {
    every slot: Slot {
      if slot >= tree.branches.items[tree.root].span.digit(keys.first) { has_bit(unvisited, slot) }
    }
  }

  claim misses_none(tree, filter, keys, tree.root, unvisited)
  claim every key: u64 {
    if wants(tree, filter, keys, key) { is_ahead(tree, tree.root, unvisited, key) }
  } by {
    if wants(tree, filter, keys, key) {
      prove tree.contents.has(key) and tree.holds(tree.root, key)
      root = tree.branches.items[tree.root].span
      starts_at_first_key(root)
      is_in_order(root, 0, key)
      is_in_order(root, keys.first, key)
    }
  }
}

// A slot's keys come before all those that are ahead of it.
proof fn is_behind<V: Owned>(tree: Tree<V>, place: Int, key: u64) {
  require tree.leads(place, key)

  spec span = tree.branch_at(place).span
  claim every other: u64 {
    if not tree.leads(place, other) {
      (other > key)
        == if span.holds(other) {
          span.digit(other) > place % slot_count
        } else {
          other > span.first_key
        }
    }
  } by {
    if span.holds(other) { is_in_order(span, min(key, other), max(key, other)) }
  }
}

proof fn climbs<V: Owned>(tree: Tree<V>, filter: Filter, keys: KeyRange, index: Int) {
  require can_search(tree, filter),
    tree.branches.has(index),
    misses_none(tree, filter, keys, index, 0)

  spec branch = tree.branches.items[index]
  claim if branch.parent < 0 {
    every key: u64 { not wants(tree, filter, keys, key) }
  } else {
    tree.has_place(branch.parent)
      and tree.branch_at(branch.parent).span.level == branch.span.level + 1
      and misses_none(
        tree,
        filter,
        keys,
        branch.parent / slot_count,
        slots.above(branch.parent % slot_count),
      )
  }

  if index != tree.root {
    starts_at_first_key(branch.span)
    prove tree.node_at(branch.parent) == :branch(index)
      and tree.leads(branch.parent, branch.span.first_key)
    is_behind(tree, branch.parent, branch.span.first_key)
  }
}

// No key that's wanted comes before the first slot that's left.
proof fn takes_slot<V: Owned>(
  tree: Tree<V>,
  filter: Filter,
  keys: KeyRange,
  place: Int,
  pending: SlotSet,
  slot_key: u64,
) {
  require tree.leads(place, slot_key),
    every key: u64 {
      if tree.leads(place, key) { slot_key <= key }
    }

  require misses_none(tree, filter, keys, place / slot_count, pending),
    every slot: Slot {
      if has_bit(pending, slot) { slot >= place % slot_count }
    }

  claim every key: u64 {
    if wants(tree, filter, keys, key) { key >= slot_key }
  }

  is_behind(tree, place, slot_key)
}

proof fn descends<V: Owned>(
  tree: Tree<V>,
  filter: Filter,
  keys: KeyRange,
  place: Int,
  pending: SlotSet,
  child: Int,
) {
  require can_search(tree, filter), tree.node_at(place) == :branch(child), place >= 0
  require misses_none(tree, filter, keys, place / slot_count, pending),
    every slot: Slot {
      if has_bit(pending, slot) { slot >= place % slot_count }
    }

  claim tree.has_place(place) and tree.branches.has(child)

  spec span = tree.branches.items[child].span
  claim span.level == tree.branch_at(place).span.level - 1
  claim every key: u64 {
    if wants(tree, filter, keys, key) {
      key >= span.first_key
        and if span.holds(key) {
          span.digit(max(keys.first, span.first_key)) <= span.digit(key)
        } else {
          key > span.first_key
        }
    }
  } by {
    starts_at_first_key(span)
    takes_slot(tree, filter, keys, place, pending, span.first_key)
    if wants(tree, filter, keys, key) and span.holds(key) {
      is_in_order(span, max(keys.first, span.first_key), key)
    }
  }
}

// The key of a leaf's entry, given the lowest that its slot leads to.
spec fn key_in<V: Owned>(tree: Tree<V>, node: Node, slot_key: u64, position: Int) -> u64 {
  opaque

  if node is :bucket(index) and tree.leaves.has(node) {
    tree.leaves.keys_in(index).key(position)
  } else {
    u64.wrap(slot_key + position % slot_count)
  }
}

// No key of a leaf is above this.
spec fn last_key_in<V: Owned>(tree: Tree<V>, node: Node, slot_key: u64) -> u64 {
  key_in(
    tree,
    node,
    slot_key,
    if node is :bucket(index) and tree.leaves.has(node) {
      tree.leaves.keys_in(index).size - 1
    } else {
      slot_count - 1
    },
  )
}

spec fn is_leaf_at<V: Owned>(tree: Tree<V>, place: Int, slot_key: u64) -> Bool {
  tree.has_leaf_at(place) and tree.leads(place, slot_key) and every key: u64 {
    if tree.leads(place, key) { slot_key <= key }
  }
}

// A leaf has just the entries from its slot to its last key, in order.
spec fn is_stretch<V: Owned>(tree: Tree<V>, place: Int, slot_key: u64) -> Bool {
  node = tree.node_at(place)
  last = last_key_in(tree, node, slot_key)
  tree.leaves.has(node)
    and tree.leaves.blocks.mark_count == tree.mark_count
    and (if node is :bucket(index) {
      tree.leaves.keys_in(index).size > 0
    } else {
      slot_key % slot_count == 0
    })
    and (every position: Slot {
      key = key_in(tree, node, slot_key, position)
      if tree.leaves.has_entry(node, position) {
        key <= last and tree.leaves.bit(node, key) == position and tree.agrees_at(node, key)
      }
    })
    and (every key: u64 {
      if tree.contents.has(key) and (tree.leads(place, key) or slot_key <= key <= last) {
        tree.leaves.has_key(node, key)
          and key_in(tree, node, slot_key, tree.leaves.bit(node, key)) == key
      }
    })
    and every key: u64 {
      if tree.contents.has(key) and key > last and tree.has_place(place) {
        is_ahead(tree, place / slot_count, slots.above(tree.branch_at(place).span.digit(last)), key)
      }
    }
}

proof fn reads_leaf<V: Owned>(tree: Tree<V>, place: Int, slot_key: u64) {
  require tree.is_valid(), is_leaf_at(tree, place, slot_key)
  claim is_stretch(tree, place, slot_key)
  claim tree.node_at(place) is :bucket(_)
    or tree.branch_at(place).span.digit(last_key_in(tree, tree.node_at(place), slot_key))
      == place % slot_count

  if tree.node_at(place) is :bucket(index) {
    reads_bucket(tree, place, slot_key, index)
  } else {
    reads_digits(tree, place, slot_key)
  }
}

proof fn reads_digits<V: Owned>(tree: Tree<V>, place: Int, slot_key: u64) {
  spec node = tree.node_at(place)

  require tree.is_valid(), is_leaf_at(tree, place, slot_key), node is not :bucket(_)

  claim is_stretch(tree, place, slot_key) and tree.leads(place, last_key_in(tree, node, slot_key))

  reaches_entry(tree, place, slot_key)
  span = tree.branch_at(place).span
  is_lowest(span)
  has_every_digit(span, place % slot_count, 0)
  prove every key: u64 {
    tree.leads(place, key) == (slot_key <= key < slot_key + slot_count)
  }

  prove every key: u64 {
    if tree.leads(place, key) {
      tree.agrees_at(node, key) and last_digit(key) == key - slot_key
    }
  }
}

proof fn reads_bucket<V: Owned>(tree: Tree<V>, place: Int, slot_key: u64, index: Int) {
  spec node = tree.node_at(place)

  require tree.is_valid(),
    is_leaf_at(tree, place, slot_key),
    node == :bucket(index),
    tree.leaves.has(node)

  claim is_stretch(tree, place, slot_key)

  reaches_entry(tree, place, slot_key)
  spans_bucket(tree, place, index)
  (keys, span, branch) =
    (tree.leaves.keys_in(index), tree.branch_at(place).span, place / slot_count)
  last = keys.key(keys.size - 1)
  prove every position in 0..keys.size { tree.agrees_at(node, keys.key(position)) } by {
    reaches_entry(tree, tree.place_for(branch, keys.key(position)), keys.key(position))
  }

  end = tree.place_for(branch, last)
  prove tree.leads(end, last) and tree.node_at(end) == node
  prove every key: u64 {
    if tree.contents.has(key)
        and (tree.leads(place, key) or tree.leads(end, key) or slot_key <= key <= last) {
      keys.position(key) != absent
    }
  } by {
    if slot_key <= key <= last {
      is_in_order(span, slot_key, last)
      is_in_order(span, slot_key, key)
      is_in_order(span, key, last)
      prove tree.node_at(tree.place_for(branch, key)) == :empty
        or tree.node_at(tree.place_for(branch, key)) == node
    }

    if tree.leads(place, key) or tree.leads(end, key) or slot_key <= key <= last {
      reaches_entry(tree, tree.place_for(branch, key), key)
    }
  }

  is_behind(tree, end, last)
}

// Whether a set has just those entries of a leaf that a search wants.
spec fn are_wanted<V: Owned>(
  tree: Tree<V>,
  filter: Filter,
  keys: KeyRange,
  node: Node,
  slot_key: u64,
  entries: SlotSet,
) -> Bool {
  every position: Slot {
    has_bit(entries, position)
      == (tree.leaves.has_entry(node, position)
        and wants(tree, filter, keys, key_in(tree, node, slot_key, position)))
  }
}

proof fn reads_matches<V: Owned>(
  tree: Tree<V>,
  filter: Filter,
  node: Node,
  key: u64,
  position: Slot,
) {
  require filter.fits(tree.mark_count),
    tree.leaves.has_entry(node, position),
    tree.leaves.bit(node, key) == position,
    tree.agrees_at(node, key)
  claim is_match(tree.contents, filter, key) == every condition: Condition {
    if filter.has(condition) { tree.leaves.meets(node, position, condition) }
  }
}

// Whether this is the first leaf with an entry that's wanted.
spec fn LeafMatches.is_first<V: Owned>(
  self,
  tree: Tree<V>,
  filter: Filter,
  keys: KeyRange,
) -> Bool {
  is_leaf_at(tree, @place, @slot_key)
    and @link.node() == tree.node_at(@place)
    and @entries != 0
    and are_wanted(tree, filter, keys, @link.node(), @slot_key, @entries)
    and every key: u64 {
      if wants(tree, filter, keys, key) { key >= @slot_key }
    }
}

// The wanted keys up to a leaf's last are the ones that were found in it, in order.
proof fn orders_matches<V: Owned>(
  tree: Tree<V>,
  filter: Filter,
  keys: KeyRange,
  found: LeafMatches,
) {
  spec node = found.link.node()

  require tree.is_valid(), found.is_first(tree, filter, keys)

  claim every earlier: Slot, later: Slot {
    if earlier < later and has_bit(found.entries, later) {
      key_in(tree, node, found.slot_key, earlier) < key_in(tree, node, found.slot_key, later)
    }
  }

  claim every key: u64 {
    if wants(tree, filter, keys, key) and key <= last_key_in(tree, node, found.slot_key) {
      has_bit(found.entries, tree.leaves.bit(node, key))
        and key_in(tree, node, found.slot_key, tree.leaves.bit(node, key)) == key
    }
  }

  reads_leaf(tree, found.place, found.slot_key)
}

spec fn Leaf.key(self, position: Slot) -> u64 {
  opaque

  if @keys is some(keys) { keys.key(position) } else { @first_key | u64(position) }
}

spec fn Leaf.value(self, position: Slot) -> V? {
  opaque

  if @keys is some(keys) and position >= keys.size {
    none
  } else {
    @values.get(members_below(@entries, position))
  }
}

spec fn Search.is_pending(self, position: Slot) -> Bool {
  has_bit(@pending, position) or @next_in_run <= position < @run.size
}

// The matches in the current leaf are entries of the map, and come in order before the rest of the
// range.
spec fn Search.has_leaf_in_order(self) -> Bool {
  (if @next_in_run < @run.size {
    @pending == 0
      and @run.size == slot_count
      and identical(@run, @leaf.values)
      and @leaf.keys is none
      and @leaf.entries == all_slots
  })
    and (every position: Slot {
      if @is_pending(position) { @leaf.is_entry(position, @tree.contents, @keys) }
    })
    and every earlier: Slot, later: Slot {
      if earlier < later and @is_pending(later) { @leaf.key(earlier) < @leaf.key(later) }
    }
}

spec fn Leaf.is_entry(self, position: Slot, contents: Contents<V>, rest: KeyRange) -> Bool {
  @value(position) is not none
    and identical(@value(position), contents.value(@key(position)))
    and (@key(position) < rest.first or rest.first > rest.last)
}

// Whether a search's view of a leaf has its keys and values.
spec fn Leaf.shows(self, tree: Tree<V>, node: Node, slot_key: u64) -> Bool {
  (every position: Slot { @key(position) == key_in(tree, node, slot_key, position) })
    and every key: u64 {
      position = tree.leaves.bit(node, key)
      if tree.leaves.has_key(node, key) and 0 <= position < slot_count {
        identical(@value(position), tree.leaves.value(node, key))
      }
    }
}

proof fn shows_leaf<V: Owned>(tree: Tree<V>, leaf: Leaf<V>, node: Node, slot_key: u64) {
  require tree.leaves.has(node),
    node is :bucket(_)
      or (leaf.keys is none and leaf.first_key == slot_key and slot_key % slot_count == 0)
  require match node {
    :bucket(index) => leaf.entries == all_slots
      and identical(leaf.values, tree.leaves.buckets.items[index].values)
      and leaf.keys is some(keys)
      and keys == tree.leaves.keys_in(index)
    :cluster(index) => leaf.entries == tree.leaves.clusters.items[index].entries
      and identical(leaf.values, tree.leaves.clusters.items[index].values)
    :block(index) => leaf.entries == all_slots
      and leaf.values.size == slot_count
      and every digit: Slot {
        identical(some(leaf.values[digit]), tree.leaves.blocks.value(index, digit))
      }
    else => false
  }

  claim leaf.shows(tree, node, slot_key)
}

proof fn enters_leaf<V: Owned>(
  tree: Tree<V>,
  filter: Filter,
  keys: KeyRange,
  rest: KeyRange,
  found: LeafMatches,
  leaf: Leaf<V>,
) {
  spec node = found.link.node()
  spec last = last_key_in(tree, node, found.slot_key)

  require tree.is_valid(),
    found.is_first(tree, filter, keys),
    leaf.shows(tree, node, found.slot_key)
  require every key: u64 { rest.has(key) == (keys.has(key) and key > last) }

  claim every position: Slot {
    if has_bit(found.entries, position) { leaf.is_entry(position, tree.contents, rest) }
  }

  claim every earlier: Slot, later: Slot {
    if earlier < later and has_bit(found.entries, later) { leaf.key(earlier) < leaf.key(later) }
  }

  claim every key: u64 {
    wants(tree, filter, keys, key)
      == (wants(tree, filter, rest, key) or any position: Slot {
        has_bit(found.entries, position) and leaf.key(position) == key
      })
  }

  claim misses_none(
    tree,
    filter,
    rest,
    found.place / slot_count,
    slots.above(tree.branch_at(found.place).span.digit(last)),
  )

  reads_leaf(tree, found.place, found.slot_key)
  orders_matches(tree, filter, keys, found)
}

spec fn LeafMatches.ends_at<V: Owned>(self, tree: Tree<V>, end: LeafEnd) -> Bool {
  end.key == last_key_in(tree, @link.node(), @slot_key)
    and tree.has_place(@place)
    and end.slot == tree.branch_at(@place).span.digit(end.key)
}

proof fn ends_leaf<V: Owned>(tree: Tree<V>, found: LeafMatches, end: LeafEnd) {
  require tree.is_valid(), is_leaf_at(tree, found.place, found.slot_key)
  require found.link.node() == tree.node_at(found.place)
  require if found.link.is_bucket() { found.ends_at(tree, end) } else { end == found.end_of_slot() }
  claim found.ends_at(tree, end)

  reads_leaf(tree, found.place, found.slot_key)
  ends_at_last_digit(tree, found.link.node(), found.slot_key)
}

proof fn ends_at_last_digit<V: Owned>(tree: Tree<V>, node: Node, slot_key: u64) {
  claim if node is not :bucket(_) and slot_key % slot_count == 0 {
    last_key_in(tree, node, slot_key) == slot_key | (slot_count - 1)
  }
}

// The first position that's pending has the least key that's left.
proof fn takes_first<V: Owned>(search: Search<V>, before: Search<V>, position: Slot) {
  require identical(search.tree, before.tree),
    search.filter == before.filter,
    search.keys == before.keys,
    identical(search.leaf, before.leaf)
  require before.is_pending(position),
    every other: Slot {
      if before.is_pending(other) { other >= position }
    }

  require every other: Slot {
    search.is_pending(other) == (before.is_pending(other) and other != position)
  }

  spec first = before.leaf.key(position)
  claim before.has_left(first) and every key: u64 {
    if before.has_left(key) { key >= first }
  }

  claim every key: u64 {
    search.has_left(key) == (before.has_left(key) and key != first)
  }
}
