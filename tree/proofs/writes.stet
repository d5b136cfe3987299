// Writing a mark on some entries under one slot leaves the rest of the tree as it was.

part of tree

// Whether a key is that of one of a set of entries, in the leaf that a slot leads to.
pub spec fn Tree.picks(self, place: Int, chosen: SlotSet, key: u64) -> Bool {
  @has_place(place)
    and @holds(place / slot_count, key)
    and @node_at(@place_for(place / slot_count, key)) == @node_at(place)
    and has_bit(chosen, @leaves.bit(@node_at(place), key))
}

// The same, for just the keys under that slot.
spec fn Tree.picks_under(self, place: Int, chosen: SlotSet, key: u64) -> Bool {
  @leads(place, key) and has_bit(chosen, @leaves.bit(@node_at(place), key))
}

spec fn Tree.keys_picked(self, place: Int, chosen: SlotSet) -> [u64] {
  opaque

  claim every key: u64 {
    result.has(key) == (@contents.has(key) and @picks_under(place, chosen, key))
  }

  @contents.keys().filter(key => @picks_under(place, chosen, key))
}

// Whether the tree is in order, and at most its marks have changed.
pub spec fn Tree.only_marks_differ(self, before: Tree<V>) -> Bool {
  @is_valid()
    and @has_same_links(before)
    and @last_copy == before.last_copy
    and @leaves.has_same_keys(before.leaves)
    and @contents.has_same_values(before.contents)
}

// Whether the tree is as it was, apart from its notes, of which none is missing.
spec fn Tree.only_notes_differ(self, before: Tree<V>) -> Bool {
  @has_same_entries(before) and @has_same_summaries(before) and @has_every_note()
}

spec fn Tree.only_adds_notes(self, before: Tree<V>) -> Bool {
  @has_same_entries(before) and @has_same_summaries(before) and every place: Place {
    if before.is_noted(place) { @is_noted(place) }
  }
}

spec fn Tree.notes_path(self, key: u64) -> Bool {
  every place: Place {
    if @leads(place, key) { @is_noted(place) }
  }
}

// Whether a note can only be missing for some entries under one slot.
spec fn Tree.has_every_note_unless_picked(self, place: Int, chosen: SlotSet) -> Bool {
  @fits_copy() and every key: u64 {
    if @is_late(key) and not @picks_under(place, chosen, key) { @notes_path(key) }
  }
}

spec fn Tree.leads_to_late(self, place: Int) -> Bool {
  any key: u64 { @leads(place, key) and @is_late(key) }
}

// What `late_entries_in` is proved to return.
spec fn Tree.late_positions(self, node: Node) -> SlotSet {
  copied = @last_copy else return 0
  @leaves.marked(node, copied.source) & ~@leaves.marked(node, copied.target)
}

// No note is missing if none of a slot's entries is late, or if one that wasn't picked is.
proof fn reads_late_entries<V: Owned>(
  tree: Tree<V>,
  place: Int,
  entries: SlotSet,
  chosen: SlotSet,
) {
  spec node = tree.node_at(place)
  spec late = tree.late_positions(node) & entries

  require tree.stores_contents(), tree.has_leaf_at(place)
  require tree.lists_entries(place, entries, tree.contents)
  require tree.has_every_note_unless_picked(place, chosen)

  claim tree.leaves.has(node) and tree.leaves.blocks.mark_count == tree.mark_count
  claim if late == 0 { not tree.leads_to_late(place) }
  claim if late == 0 or late & ~chosen != 0 { tree.has_every_note() }

  prove every key: u64 {
    if tree.leads(place, key) {
      tree.is_late(key) == (tree.contents.has(key) and has_bit(late, tree.leaves.bit(node, key)))
    }
  } by {
    if tree.leads(place, key) { prove tree.agrees_at(node, key) }
  }

  if late & ~chosen != 0 {
    position = slots.lowest(late & ~chosen)
    prove has_bit(entries, position) and has_bit(late, position) and not has_bit(chosen, position)
    prove any key: u64 { tree.leads(place, key) and tree.notes_path(key) }
    prove every key: u64 {
      if tree.leads(place, key) and tree.notes_path(key) { tree.has_every_note() }
    } by {
      if tree.leads(place, key) and tree.notes_path(key) { shares_path(tree, place, key) }
    }
  }
}

proof fn mends_notes<V: Owned>(tree: Tree<V>, before: Tree<V>, key: u64) {
  require before.is_linked(), before.has_every_note_but(key)
  require tree.only_adds_notes(before), tree.notes_path(key)
  claim tree.has_every_note()
}

// A branch with no notes has no late entry under it.
proof fn clears_note<V: Owned>(tree: Tree<V>, before: Tree<V>, place: Int) {
  require before.is_linked(), before.has_every_note(), before.has_place(place)
  require not before.leads_to_late(place), tree.has_same_entries(before)
  require every other: Place { other == place or tree.keeps_note(before, other) }

  spec branch = tree.branch_at(place)
  claim tree.has_every_note()
  claim if branch.notes == 0 and branch.parent != nowhere {
    tree.has_place(branch.parent) and not tree.leads_to_late(branch.parent)
  }

  keeps_links(tree, before)
  prove every key: u64 {
    if tree.holds(place / slot_count, key) and tree.is_late(key) { branch.notes != 0 }
  } by {
    if tree.holds(place / slot_count, key) and tree.is_late(key) {
      prove tree.leads(tree.place_for(place / slot_count, key), key)
      prove has_bit(branch.notes, branch.span.digit(key))
    }
  }
}

// The keys under a leaf's slot all have one path.
proof fn shares_path<V: Owned>(tree: Tree<V>, place: Int, key: u64) {
  require tree.is_linked(), tree.ends_at(place, key), tree.notes_path(key)
  claim every other: u64 {
    if tree.leads(place, other) { tree.notes_path(other) }
  } by {
    if tree.leads(place, other) {
      has_one_path(tree, place, other)
      prove every higher: Place {
        if tree.leads(higher, other) { tree.leads(higher, key) }
      } by {
        if tree.leads(higher, other) and higher != place {
          nests(tree, place / slot_count, higher, other)
        }
      }
    }
  }
}

// No other key reaches an entry that's under a slot.
proof fn picks_only_under<V: Owned>(tree: Tree<V>, place: Int, entries: SlotSet) {
  spec node = tree.node_at(place)

  require tree.stores_contents(),
    tree.has_leaf_at(place),
    tree.lists_entries(place, entries, tree.contents)

  claim tree.leaves.are_entries(node, entries)
  claim every other: Place, key: u64 {
    if tree.leads(other, key) and tree.node_at(other) == node {
      has_bit(entries, tree.leaves.bit(node, key)) == (other == place and tree.contents.has(key))
    }
  }
}

// Under its own slot, an entry's bit stands for no other key.
proof fn picks_one_entry<V: Owned>(tree: Tree<V>, place: Int, key: u64) {
  spec position = tree.leaves.bit(tree.node_at(place), key)

  require tree.stores_contents(), tree.ends_at(place, key), tree.contents.has(key)

  claim tree.has_leaf_at(place) and 0 <= position < slot_count
  claim every other: u64 {
    tree.picks_under(place, slots.only(position), other) == (other == key)
  }

  reaches_entry(tree, place, key)
  has_one_owner(tree, place, key)
}

// These two are apart from the lemma below, where the prover takes far longer to find them.

proof fn keeps_shape<V: Owned>(tree: Tree<V>, before: Tree<V>) {
  require before.has_shape(), tree.has_same_links(before), tree.leaves.has_same_keys(before.leaves)
  claim tree.has_shape()

  keeps_links(tree, before)
  prove every place: Place {
    if tree.has_leaf_at(place) { tree.has_place(place) and tree.fits_leaf(place) }
  }

  prove tree.has_leaves()
}

proof fn keeps_other_notes<V: Owned>(tree: Tree<V>, before: Tree<V>, place: Int, chosen: SlotSet) {
  require before.is_linked(), before.has_every_note(), tree.last_copy == before.last_copy
  require tree.has_same_links(before), tree.has_same_notes(before)
  require every key: u64 {
    if tree.is_late(key) { before.is_late(key) or tree.picks_under(place, chosen, key) }
  }

  claim tree.has_every_note_unless_picked(place, chosen)
  claim if every key: u64 { tree.is_late(key) == before.is_late(key) } { tree.has_every_note() }
}

proof fn writes_marks<V: Owned>(
  tree: Tree<V>,
  before: Tree<V>,
  place: Int,
  entries: SlotSet,
  chosen: SlotSet,
  mark: MarkIndex,
  is_set: Bool,
) {
  spec node = before.node_at(place)
  spec written = if is_set { having(mark) } else { lacking(mark) }
  spec marked = tree.leaves.marked(node, mark)

  require before.is_valid(), before.has_leaf_at(place), mark < before.mark_count
  require before.lists_entries(place, entries, before.contents), chosen != 0, chosen & ~entries == 0
  require tree.only_records_at(place, before),
    tree.last_copy == before.last_copy,
    tree.sums_up_branches(except: nowhere)
  require tree.contents.has_same_values(before.contents)
  require every key: u64 {
    tree.contents.is_written_at(
      key,
      before.contents,
      mark,
      is_set,
      before.picks_under(place, chosen, key),
    )
  }

  require tree.leaves.changes_one_mark(before.leaves, node, mark)
  require every position: Slot {
    has_bit(marked, position)
      == if has_bit(chosen, position) {
        is_set
      } else {
        has_bit(before.leaves.marked(node, mark), position)
      }
  }

  require every condition: Condition {
    tree.says(place, condition)
      == if condition == opposite(written) {
        before.says(place, condition) and entries & (if is_set { ~marked } else { marked }) != 0
      } else {
        condition == written or condition == any_entry or before.says(place, condition)
      }
  }

  claim tree.stores_contents()
    and tree.sums_up_leaves(except: nowhere)
    and tree.is_full()
    and tree.is_short()
  claim tree.lists_entries(place, entries, tree.contents) and tree.is_in_use(place)
  claim tree.has_every_note_unless_picked(place, chosen)
  claim tree.has_every_note() or tree.copy_naming(mark) is not none

  keeps_links(tree, before)
  picks_only_under(before, place, entries)
  keeps_shape(tree, before)
  prove every other: Place, key: u64 {
    if tree.ends_at(other, key) { tree.agrees_at(tree.node_at(other), key) }
  } by {
    if tree.ends_at(other, key) {
      has_one_path(before, other, key)
      prove before.agrees_at(before.node_at(other), key)
    }
  }

  prove tree.agrees_with_contents()
  prove every other: Place {
    if other != place and tree.has_place(other) and tree.node_at(other) is not :branch(_) {
      tree.is_exact(other, tree.contents)
    }
  } by {
    if other != place and tree.has_place(other) and tree.node_at(other) is not :branch(_) {
      prove every key: u64 {
        if before.leads(other, key) { not before.leads(place, key) }
      } by {
        if before.leads(other, key) { has_one_path(before, other, key) }
      }

      contents.are_alike_under(
        tree.contents,
        before.contents,
        tree.branch_at(other).span,
        other % slot_count,
      )
    }
  }

  prove tree.lists_entries(place, entries, tree.contents)
  reads_sets(tree, place, entries, tree.contents, mark)
  span = tree.branch_at(place).span
  prove every condition: Condition {
    if condition < tree.conditions_in_use() {
      tree.says(place, condition) == tree.contents.meets_under(span, place % slot_count, condition)
    }
  } by {
    if condition == written {
      // An entry that was written meets this itself.
      position = slots.lowest(chosen)
      prove has_bit(entries, position) and has_bit(marked, position) == is_set
    } else if condition == opposite(written) {
      contents.meet_no_more(tree.contents, before.contents, span, place % slot_count, condition)
    } else {
      contents.meet_alike(tree.contents, before.contents, span, place % slot_count, condition)
    }
  }

  prove tree.sums_up_leaves(except: nowhere)

  keeps_other_notes(tree, before, place, chosen)
  prove tree.is_full()
}

// Each of a bucket's entries is under a slot of the same branch, which leads to that bucket.
proof fn places_entry<V: Owned>(tree: Tree<V>, first: Int, index: Int, position: Slot) {
  require tree.is_valid(),
    tree.node_at(first) == :bucket(index),
    tree.leaves.has_entry(:bucket(index), position)

  spec key = tree.leaves.keys_in(index).key(position)
  claim tree.has_place(first) and tree.holds(first / slot_count, key) and tree.contents.has(key)
  claim tree.leaves.bit(:bucket(index), key) == position

  spec place = tree.place_for(first / slot_count, key)
  claim tree.leads(place, key) and tree.node_at(place) == :bucket(index) and tree.has_keys_at(place)

  has_a_key(tree, first, stale: nowhere)
  spans_bucket(tree, first, index)
  reaches_entry(tree, place, key)
}
