// An edit of one entry leaves the rest of the tree as it was.

part of tree

// Whether only the leaves, the contents and what the branches record may have changed.
spec fn Tree.has_same_links(self, before: Tree<V>) -> Bool {
  @root == before.root
    and @links == before.links
    and @shortcuts == before.shortcuts
    and @mark_count == before.mark_count
    and @branches.released == before.branches.released
    and @branches.items.size == before.branches.items.size
    and every index, branch in @branches.items {
      branch.span == before.branches.items[index].span
        and branch.parent == before.branches.items[index].parent
    }
}

spec fn Tree.has_same_entries(self, before: Tree<V>) -> Bool {
  @has_same_links(before)
    and identical(@leaves, before.leaves)
    and identical(@contents, before.contents)
    and @last_copy == before.last_copy
}

spec fn Tree.has_same_summaries(self, before: Tree<V>) -> Bool {
  @branches.items.size == before.branches.items.size and every index, branch in @branches.items {
    branch.summary == before.branches.items[index].summary
  }
}

spec fn Tree.has_same_notes(self, before: Tree<V>) -> Bool {
  @branches.items.size == before.branches.items.size and every index, branch in @branches.items {
    branch.notes == before.branches.items[index].notes
  }
}

// Whether only the summaries of one slot and of the branches may have changed, and none was
// emptied.
spec fn Tree.only_records_at(self, place: Int, before: Tree<V>) -> Bool {
  @has_same_links(before)
    and @has_same_notes(before)
    and (every other: Place {
      if before.says(other, any_entry) { @says(other, any_entry) }
    })
    and every other: Place, condition: Condition {
      other == place
        or @node_at(other) is :branch(_)
        or @says(other, condition) == before.says(other, condition)
    }
}

proof fn keeps_links<V: Owned>(tree: Tree<V>, before: Tree<V>) {
  require before.is_linked(), tree.has_same_links(before)
  claim tree.is_linked()
  claim every place: Place, key: u64 { tree.leads(place, key) == before.leads(place, key) }
}

proof fn keeps_entries<V: Owned>(tree: Tree<V>, before: Tree<V>) {
  require before.stores_contents(), tree.has_same_entries(before)
  claim tree.stores_contents()
  claim if before.is_short() { tree.is_short() }
  claim if tree.has_same_summaries(before) and before.is_full() { tree.is_full() }
  claim every stale: Place {
    if tree.has_same_summaries(before) and before.sums_up_leaves(except: stale) {
      tree.sums_up_leaves(except: stale)
    }
  }

  claim if tree.has_same_summaries(before) and before.sums_up_branches(except: nowhere) {
    tree.sums_up_branches(except: nowhere)
  }

  keeps_links(tree, before)
}

// Two slots only reach the same entry of a leaf for the same key.
proof fn has_one_owner<V: Owned>(tree: Tree<V>, place: Int, key: u64) {
  spec node = tree.node_at(place)

  require tree.has_shape(), tree.leads(place, key), tree.has_leaf_at(place)

  claim tree.leaves.has(node)
  claim every other_place: Place, other: u64 {
    if node is not :bucket(_)
        and tree.node_at(other_place) == node
        and tree.leads(other_place, other) {
      other == key or last_digit(other) != last_digit(key)
    }
  }

  if node is not :bucket(_) { is_lowest(tree.branch_at(place).span) }
}

proof fn edits_one_entry<V: Owned>(tree: Tree<V>, before: Tree<V>, place: Int, key: u64) {
  spec node = before.node_at(place)

  require before.is_sound(),
    before.ends_at(place, key),
    before.has_leaf_at(place) or not tree.contents.has(key)
  require tree.only_records_at(place, before), tree.last_copy == before.last_copy
  require tree.leaves.changes_one_entry(before.leaves, node, key)
  require tree.contents.is_alike_but_at(key, before.contents), tree.agrees_at(node, key)

  claim tree.stores_contents() and tree.sums_up_leaves(except: place)
  claim if not tree.is_late(key) or before.is_late(key) { tree.has_every_note() }
  claim tree.has_every_note_but(key)

  keeps_links(tree, before)
  has_one_path(before, place, key)
  if before.has_leaf_at(place) { has_one_owner(before, place, key) }
  is_under_root(before, place / slot_count)
  prove every other: Place {
    if tree.has_leaf_at(other) { tree.has_place(other) and tree.fits_leaf(other) }
  } by {
    if tree.has_leaf_at(other) { prove before.has_place(other) and before.fits_leaf(other) }
  }

  prove tree.has_leaves()
  prove every other: Place, rest: u64 {
    if tree.ends_at(other, rest) { tree.agrees_at(tree.node_at(other), rest) }
  } by {
    if tree.ends_at(other, rest) and rest != key {
      prove before.agrees_at(before.node_at(other), rest)
      prove tree.leaves.is_alike_at(tree.node_at(other), rest, before.leaves, tree.node_at(other))
      prove tree.contents.is_alike_at(rest, before.contents)
    }
  }

  prove every other: Place {
    if other != place and tree.has_place(other) and tree.node_at(other) is not :branch(_) {
      tree.is_exact(other, tree.contents)
    }
  } by {
    if other != place and tree.has_place(other) and tree.node_at(other) is not :branch(_) {
      contents.are_alike_under(
        tree.contents,
        before.contents,
        tree.branch_at(other).span,
        other % slot_count,
      )
    }
  }
}

// The summary that a slot should have, going by its leaf's sets.
proof fn reads_sets<V: Owned>(
  tree: Tree<V>,
  place: Int,
  entries: SlotSet,
  contents: Contents<V>,
  mark: MarkIndex,
) {
  spec node = tree.node_at(place)

  require tree.has_place(place), tree.lists_entries(place, entries, contents)
  require every key: u64 {
    if tree.leads(place, key) and contents.has(key) {
      tree.leaves.has_mark(node, key, mark) == contents.has_mark(key, mark)
    }
  }

  spec span = tree.branch_at(place).span
  spec marked = tree.leaves.marked(node, mark)
  claim contents.meets_under(span, place % slot_count, having(mark)) == (entries & marked != 0)
  claim contents.meets_under(span, place % slot_count, lacking(mark)) == (entries & ~marked != 0)
  claim contents.meets_under(span, place % slot_count, any_entry) == (entries != 0)

  if entries & ~marked != 0 {
    position = (entries & ~marked).trailing_zeros()
    prove has_bit(entries, position) and not has_bit(marked, position)
  }

  prove every position: Slot {
    if has_bit(entries, position) {
      entries & (if has_bit(marked, position) { marked } else { ~marked }) != 0
    }
  }
}

spec fn is_met_by_new_entry(condition: Int, marks: MarkSet, mark_count: Int) -> Bool {
  condition == any_entry
    or (1 <= condition / 2 <= mark_count
      and has_bit(marks, condition / 2 - 1) == (condition % 2 == 0))
}

// Whether the entry at a position is the last one to have a mark, or to lack it.
spec fn Tree.is_lost(self, condition: Int, node: Node, position: Int, others: SlotSet) -> Bool {
  marked = @leaves.marked(node, condition / 2 - 1)
  condition >= 2
    and has_bit(marked, position) == (condition % 2 == 0)
    and others & (if condition % 2 == 0 { marked } else { ~marked }) == 0
}

internal proof fn reaches_entry<V: Owned>(tree: Tree<V>, place: Int, key: u64) {
  require tree.stores_contents(), tree.ends_at(place, key)
  claim tree.agrees_at(tree.node_at(place), key)
    and tree.leaves.blocks.mark_count == tree.mark_count
  claim tree.node_at(place) == :empty or tree.fits_leaf(place)
  claim tree.holds(tree.root, key)

  is_under_root(tree, place / slot_count)
}

proof fn stores_one_value<V: Owned>(tree: Tree<V>, before: Tree<V>, place: Int, key: u64) {
  spec node = before.node_at(place)

  require before.is_valid(), before.ends_at(place, key)
  require identical(tree, Tree { ..before, leaves: tree.leaves, contents: tree.contents })
  require identical(tree.contents, before.contents.with_value(key, tree.leaves.value(node, key)))
  require tree.leaves.changes_one_entry(before.leaves, node, key),
    tree.leaves.has_same_keys(before.leaves)
  require every other: Node, mark: MarkIndex {
    tree.leaves.marked(other, mark) == before.leaves.marked(other, mark)
  }

  claim tree.is_valid() and tree.contents.has(key) == before.contents.has(key)

  reaches_entry(before, place, key)
  prove every other: u64 { tree.contents.has(other) == before.contents.has(other) }

  edits_one_entry(tree, before, place, key)
  prove before.is_exact(place, before.contents)
  prove every condition: Condition {
    tree.contents.meets_under(tree.branch_at(place).span, place % slot_count, condition)
      == before.contents.meets_under(tree.branch_at(place).span, place % slot_count, condition)
  }

  prove tree.sums_up_leaves(except: nowhere)
  prove tree.sums_up_branches(except: nowhere)
}

proof fn adds_one_entry<V: Owned>(
  tree: Tree<V>,
  before: Tree<V>,
  place: Int,
  key: u64,
  marks: MarkSet,
) {
  spec node = before.node_at(place)

  require before.is_ready_for(key),
    before.leads(place, key),
    before.has_leaf_at(place),
    not before.contents.has(key)
  require tree.only_records_at(place, before),
    tree.last_copy == before.last_copy,
    tree.sums_up_branches(except: nowhere)
  require tree.leaves.changes_one_entry(before.leaves, node, key),
    tree.leaves.value(node, key) is not none
  require every mark in 0..tree.mark_count {
    tree.leaves.has_mark(node, key, mark) == has_bit(marks, mark)
  }

  require identical(
    tree.contents,
    before.contents.with_value(key, tree.leaves.value(node, key)).with_marks(key, marks),
  )
  require every condition: Condition {
    tree.says(place, condition)
      == (before.says(place, condition) or is_met_by_new_entry(condition, marks, tree.mark_count))
  }

  claim tree.stores_contents()
    and tree.sums_up_leaves(except: nowhere)
    and tree.is_full()
    and tree.is_short()
  claim tree.has_every_note_but(key) and (tree.are_late_marks(marks) or tree.has_every_note())

  edits_one_entry(tree, before, place, key)
  has_one_path(before, place, key)
  span = tree.branch_at(place).span
  prove every condition: Condition {
    if condition < tree.conditions_in_use() {
      tree.says(place, condition) == tree.contents.meets_under(span, place % slot_count, condition)
    }
  } by {
    if is_met_by_new_entry(condition, marks, tree.mark_count) {} else if condition
        < tree.conditions_in_use() {
      contents.meet_alike(tree.contents, before.contents, span, place % slot_count, condition)
    }
  }

  prove tree.sums_up_leaves(except: nowhere)
  prove tree.is_full()
}

proof fn is_ready_at<V: Owned>(tree: Tree<V>, place: Int, key: u64) {
  require tree.is_ready_for(key), tree.ends_at(place, key)
  claim tree.is_full() or tree.is_roomy(place)
  claim if tree.contents.has(key) { tree.is_valid() }

  has_one_path(tree, place, key)
  prove tree.is_exact(place, tree.contents)
}

// A new entry adds nothing to a cluster's summary, if for each mark some entry there is like it.
proof fn knows_of_marks<V: Owned>(tree: Tree<V>, place: Int, index: Int, marks: MarkSet) {
  require tree.is_sound(),
    tree.has_place(place),
    tree.node_at(place) == :cluster(index),
    tree.leaves.has(:cluster(index))

  spec cluster = tree.leaves.clusters.items[index]

  require every mark in 0..tree.mark_count {
    cluster.marks[mark] != if has_bit(marks, mark) { 0 } else { cluster.entries }
  }

  claim every condition: Condition {
    if is_met_by_new_entry(condition, marks, tree.mark_count) { tree.says(place, condition) }
  } by {
    mark = max(condition / 2 - 1, 0)
    if is_met_by_new_entry(condition, marks, tree.mark_count) {
      lists_leaf(tree, place, cluster.entries)
      prove every key: u64 {
        if tree.leads(place, key) { tree.agrees_at(:cluster(index), key) }
      }

      reads_sets(tree, place, cluster.entries, tree.contents, mark)
      leaves.marks_only_entries(tree.leaves, index, mark)
      if has_bit(marks, mark) {
        prove has_bit(cluster.entries & cluster.marks[mark], slots.lowest(cluster.marks[mark]))
      } else {
        digit = slots.lowest(cluster.marks[mark] ^ cluster.entries)
        prove has_bit(cluster.entries & ~cluster.marks[mark], digit)
      }
    }
  }
}

proof fn removes_one_entry<V: Owned>(
  tree: Tree<V>,
  before: Tree<V>,
  place: Int,
  key: u64,
  entries: SlotSet,
) {
  spec node = before.node_at(place)
  spec position = before.leaves.bit(node, key)

  require before.is_valid(),
    before.leads(place, key),
    before.has_leaf_at(place),
    before.contents.has(key),
    0 <= position < slot_count

  spec others = entries & ~slots.only(position)

  require before.lists_entries(place, entries, before.contents)
  require tree.only_records_at(place, before),
    tree.last_copy == before.last_copy,
    tree.sums_up_branches(except: nowhere)
  require tree.leaves.changes_one_entry(before.leaves, node, key),
    tree.leaves.is_blank_at(node, key)
  require identical(tree.contents, before.contents.with_value(key, none))
  require every condition: Condition {
    if condition < before.conditions_in_use() {
      tree.says(place, condition)
        == (before.says(place, condition) and not before.is_lost(condition, node, position, others))
    }
  }

  claim tree.is_sound_but(place) and tree.is_full()
  claim if others != 0 { tree.is_valid() }
  claim if others == 0 {
    tree.says_no_marks(place) and every other: u64 {
      if tree.leads(place, other) { not tree.contents.has(other) }
    }
  }

  edits_one_entry(tree, before, place, key)
  keeps_links(tree, before)
  has_one_owner(before, place, key)
  prove every other: u64 {
    if before.leads(place, other) { before.agrees_at(node, other) }
  }

  // This is why `others` lists what's left.
  prove every other: u64 {
    if before.leads(place, other) and other != key { before.leaves.bit(node, other) != position }
  }

  span = before.branch_at(place).span
  prove before.is_exact(place, before.contents)
  reads_sets(before, place, others, tree.contents, 0)
  prove every condition: Condition {
    if any_entry < condition < tree.conditions_in_use() {
      tree.says(place, condition) == tree.contents.meets_under(span, place % slot_count, condition)
    }
  } by {
    if any_entry < condition < tree.conditions_in_use() {
      if condition != no_entry {
        reads_sets(before, place, others, tree.contents, condition / 2 - 1)
      }

      if before.contents.meets(key, condition) {
        // The slot loses this just when no other entry meets it.
        prove before.says(place, condition)
        prove before.is_lost(condition, node, position, others)
          != tree.contents.meets_under(span, place % slot_count, condition)
      } else {
        prove not before.is_lost(condition, node, position, others)
        contents.meet_alike(tree.contents, before.contents, span, place % slot_count, condition)
      }
    }
  }

  if others != 0 {
    is_under_root(before, place / slot_count)
    prove any other: u64 { before.leads(place, other) and tree.contents.has(other) }
    prove tree.is_short()
  }
}
