// What it means for a tree to be in order. Every call on a map is proved to keep it so. None of
// this is compiled.

part of tree

pub spec fn Tree.is_valid(self) -> Bool { @is_sound() and @is_full() and @is_short() }

// This much is also true between the steps of an edit.
pub spec fn Tree.is_sound(self) -> Bool { @is_sound_but(nowhere) }

spec fn Tree.is_sound_but(self, stale: Int) -> Bool {
  @stores_contents()
    and @sums_up_leaves(except: stale)
    and @sums_up_branches(except: nowhere)
    and @has_every_note()
}

// This much is true whatever the summaries say.
pub spec fn Tree.stores_contents(self) -> Bool { @has_shape() and @agrees_with_contents() }

spec fn Tree.has_shape(self) -> Bool {
  @is_linked() and @has_shortcuts() and @has_leaves() and @shares_in_order()
}

// The branches form one tree, and each has the keys of the slot that it hangs from.
pub spec fn Tree.is_linked(self) -> Bool {
  opaque

  @branches.is_valid()
    and @links.size == @branches.items.size * slot_count
    and (@links.size == 0
      or (@branches.has(@root)
        and @branches.items[@root].parent == nowhere
        and @branches.items[@root].span.first_key == 0))
    and (every index, branch in @branches.items {
      if @branches.has(index) {
        branch.span.level >= 1 and (index == @root or @node_at(branch.parent) == :branch(index))
      }
    })
    and (every place: Place { @node_at(place) == :empty or @has_place(place) })
    and every place: Place {
      if @node_at(place) is :branch(child) {
        @branches.has(child)
          and @branches.items[child].parent == place
          and @branch_at(place).span.is_parent_of(place % slot_count, @branches.items[child].span)
      }
    }
}

// A shortcut only leads to the lowest branch that has its key.
spec fn Tree.has_shortcuts(self) -> Bool {
  opaque

  not @shortcuts.is_too_small_for(@branches.items.size) and every key: u64 {
    if @shortcuts.branch_for(key) is some(index) {
      @holds(index, key) and @branches.items[index].span.level == 1
    }
  }
}

// Each block and cluster hangs from one slot, and a bucket from every slot that leads to its keys.
spec fn Tree.has_leaves(self) -> Bool {
  opaque

  @leaves.blocks.mark_count == @mark_count
    and (every place: Place {
      if @has_leaf_at(place) { @has_place(place) and @fits_leaf(place) }
    })
    and (every index, place in @leaves.blocks.places { @node_at(place) == :block(index) })
    and every place: Place, other: Place {
      if @has_leaf_at(place) and @node_at(place) == @node_at(other) {
        place == other
          or (@node_at(place) is :bucket(_) and place / slot_count == other / slot_count)
      }
    }
}

spec fn Tree.fits_leaf(self, place: Int) -> Bool {
  require @has_place(place)

  (node, span) = (@node_at(place), @branch_at(place).span)
  @leaves.has(node)
    and if node is :bucket(_) {
      every key: u64 {
        if @leaves.value(node, key) is not none {
          span.holds(key) and @node_at(@place_for(place / slot_count, key)) == node
        }
      }
    } else {
      span.level == 1
    }
}

// No slot between two that share a bucket leads anywhere else.
spec fn Tree.shares_in_order(self) -> Bool {
  opaque

  every low: Place, middle: Place, high: Place {
    if low < middle < high and @node_at(low) is :bucket(_) and @node_at(low) == @node_at(high) {
      @node_at(middle) == :empty or @node_at(middle) == @node_at(low)
    }
  }
}

// The slot where a key's path ends has just the value and the marks that the key should have.
spec fn Tree.agrees_with_contents(self) -> Bool {
  opaque

  (every key: u64 {
    if @contents.has(key) { @holds(@root, key) }
  })
    and every place: Place, key: u64 {
      if @ends_at(place, key) { @agrees_at(@node_at(place), key) }
    }
}

pub spec fn Tree.agrees_at(self, node: Node, key: u64) -> Bool {
  identical(@leaves.value(node, key), @contents.value(key)) and every mark in 0..@mark_count {
    @leaves.has_mark(node, key, mark) == @contents.has_mark(key, mark)
  }
}

spec fn Tree.sums_up_leaves(self, except: Int) -> Bool {
  opaque

  every place: Place {
    if place != except and @has_place(place) and @node_at(place) is not :branch(_) {
      @is_exact(place, @contents)
    }
  }
}

spec fn Tree.sums_up_branches(self, except: Int) -> Bool {
  opaque

  every place: Place, condition: Condition {
    if place != except and condition < @conditions_in_use() and @node_at(place) is :branch(child) {
      @says(place, condition) == @says_anywhere(child, condition)
    }
  }
}

// Whether a slot's summary has a condition just when some entry under it meets that.
spec fn Tree.is_exact(self, place: Int, contents: Contents<V>) -> Bool {
  require @has_place(place)

  every condition: Condition {
    if condition < @conditions_in_use() {
      @says(place, condition)
        == contents.meets_under(@branch_at(place).span, place % slot_count, condition)
    }
  }
}

// Every slot on the way to a late entry is noted.
spec fn Tree.has_every_note(self) -> Bool { @has_every_note_but(-1) }

spec fn Tree.has_every_note_but(self, except: Int) -> Bool {
  opaque

  @fits_copy() and every place: Place, key: u64 {
    if key != except and @leads(place, key) and @is_late(key) {
      has_bit(@branch_at(place).notes, place % slot_count)
    }
  }
}

spec fn Tree.fits_copy(self) -> Bool {
  if @last_copy is some(copied) { copied.source < @mark_count and copied.target < @mark_count }
}

pub spec fn Tree.is_late(self, key: u64) -> Bool { @would_be_late(@contents, key) }

// The same, if the tree had other contents, such as those that an edit is heading for.
spec fn Tree.would_be_late(self, contents: Contents<V>, key: u64) -> Bool {
  @last_copy is some(copied)
    and contents.has_mark(key, copied.source)
    and not contents.has_mark(key, copied.target)
}

// While a key is being put, the root may have grown for it, and its slot may have been given a
// leaf.
spec fn Tree.is_ready_for(self, key: u64) -> Bool {
  @is_sound() and (@is_short() or @needs_root(key)) and every place: Place {
    @node_at(place) == :empty
      or @says(place, any_entry)
      or (@ends_at(place, key) and @is_roomy(place))
  }
}

spec fn Tree.is_roomy(self, place: Int) -> Bool {
  @node_at(place) is :cluster(_)
    or (@node_at(place) is :bucket(index)
      and @leaves.has(:bucket(index))
      and @leaves.keys_in(index).size < max_shared_entries)
}

pub spec fn Tree.has_put(
  self,
  before: Tree<V>,
  key: u64,
  value: V,
  marks: MarkSet?,
  replaced: V?,
) -> Bool {
  @is_valid()
    and identical(replaced, before.contents.value(key))
    and identical(@contents.value(key), some(value))
    and @contents.size() == before.contents.size() + Int(replaced is none)
    and @contents.is_alike_but_at(key, before.contents)
    and every mark in 0..@mark_count {
      @contents.has_mark(key, mark)
        == if marks is some(given) {
          has_bit(given, mark)
        } else {
          before.contents.has_mark(key, mark)
        }
    }
}

// No link leads to nothing.
spec fn Tree.is_full(self) -> Bool { @is_full_but(nowhere) }

spec fn Tree.is_full_but(self, except: Int) -> Bool {
  opaque

  every place: Place {
    place == except or @node_at(place) == :empty or @says(place, any_entry)
  }
}

// A tree that has a root has a key that needs it.
spec fn Tree.is_short(self) -> Bool {
  @links.size == 0 or any key: u64 { @contents.has(key) and @needs_root(key) }
}

spec fn Tree.needs_root(self, key: u64) -> Bool {
  @holds(@root, key)
    and (@branches.items[@root].span.level == 1 or @branches.items[@root].span.digit(key) != 0)
}

// Whether a set has the bits of just those entries that are under a slot.
spec fn Tree.lists_entries(self, place: Int, entries: SlotSet, contents: Contents<V>) -> Bool {
  opaque

  node = @node_at(place)
  (every key: u64 {
    if @leads(place, key) and contents.has(key) { has_bit(entries, @leaves.bit(node, key)) }
  })
    and every position: Slot {
      if has_bit(entries, position) {
        @leaves.has_entry(node, position) and any key: u64 {
          @leads(place, key) and contents.has(key) and @leaves.bit(node, key) == position
        }
      }
    }
}

// The rest are words for the parts of a tree.

pub spec fn Tree.node_at(self, place: Int) -> Node { node_in(@links, place) }

spec fn node_in(links: [Link], place: Int) -> Node {
  opaque

  claim result == :empty or 0 <= place < links.size

  if 0 <= place < links.size { links[place].node() } else { :empty }
}

pub spec fn Tree.has_leaf_at(self, place: Int) -> Bool {
  @node_at(place) is :bucket(_) | :block(_) | :cluster(_)
}

pub spec fn Tree.has_place(self, place: Int) -> Bool {
  place >= 0 and @branches.has(place / slot_count)
}

pub spec fn Tree.branch_at(self, place: Int) -> Branch {
  require @has_place(place)

  @branches.items[place / slot_count]
}

// This gets smaller at each step of a walk up, which ends at `nowhere`.
spec fn Tree.levels_above(self, place: Int) -> Int {
  if @has_place(place) { 11 - @branch_at(place).span.level } else { 0 }
}

pub spec fn Tree.holds(self, branch: Int, key: u64) -> Bool {
  @branches.has(branch) and @branches.items[branch].span.holds(key)
}

pub spec fn Tree.place_for(self, branch: Int, key: u64) -> Int {
  require @branches.has(branch)

  branch * slot_count + @branches.items[branch].span.digit(key)
}

// Whether a slot is on the way to a key.
pub spec fn Tree.leads(self, place: Int, key: u64) -> Bool {
  @has_place(place) and @branch_at(place).span.leads(place % slot_count, key)
}

pub spec fn Tree.ends_at(self, place: Int, key: u64) -> Bool {
  @leads(place, key) and @node_at(place) is not :branch(_)
}

// Whether a slot's summary has a condition.
pub spec fn Tree.says(self, place: Int, condition: Condition) -> Bool {
  @has_place(place) and has_bit(@branch_at(place).summary.meeting[condition], place % slot_count)
}

spec fn Tree.says_anywhere(self, branch: Int, condition: Condition) -> Bool {
  @branches.has(branch) and @branches.items[branch].summary.meeting[condition] != 0
}
