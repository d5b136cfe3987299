// Each key has one path, which starts at the root.

part of tree

proof fn is_under_root<V: Owned>(tree: Tree<V>, index: Int) {
  require tree.is_linked(), tree.branches.has(index)
  claim tree.branches.has(tree.root)
  claim index == tree.root
    or tree.branches.items[index].span.level < tree.branches.items[tree.root].span.level
  claim every key: u64 {
    if tree.holds(index, key) { tree.holds(tree.root, key) }
  }

  claim every key: u64, other: u64 {
    root = tree.branches.items[tree.root].span
    if index != tree.root and tree.holds(index, key) and tree.holds(index, other) {
      root.digit(key) == root.digit(other)
    }
  }

  decreases 10 - tree.branches.items[index].span.level

  if index != tree.root {
    is_under_root(tree, tree.branches.items[index].parent / slot_count)
  }
}

// Of two branches that have a key, the higher leads on to another branch.
proof fn are_on_one_path<V: Owned>(tree: Tree<V>, low: Int, high: Int, key: u64) {
  require tree.is_linked(), tree.holds(low, key), tree.holds(high, key)

  spec low_level = tree.branches.items[low].span.level
  spec high_level = tree.branches.items[high].span.level
  claim if low_level == high_level { low == high }
  claim if low_level < high_level { tree.node_at(tree.place_for(high, key)) is :branch(_) }

  decreases 10 - low_level

  is_under_root(tree, low)
  is_under_root(tree, high)
  if low != tree.root and low_level <= high_level {
    above = tree.branches.items[low].parent
    prove tree.leads(above, key) and above == tree.place_for(above / slot_count, key)
    if low_level < high_level {
      are_on_one_path(tree, above / slot_count, high, key)
    } else {
      other = tree.branches.items[high].parent
      prove tree.leads(other, key) and other == tree.place_for(other / slot_count, key)
      are_on_one_path(tree, above / slot_count, other / slot_count, key)
    }
  }
}

// Any other slot on the way to a key is below this one, or leads to a branch above it.
internal proof fn has_one_path<V: Owned>(tree: Tree<V>, place: Int, key: u64) {
  require tree.is_linked(), tree.leads(place, key)

  spec level = tree.branch_at(place).span.level
  claim every other: Place {
    if tree.leads(other, key) and other != place {
      other_level = tree.branch_at(other).span.level
      other_level != level
        and tree.node_at(if other_level < level { place } else { other }) is :branch(_)
    }
  } by {
    if tree.leads(other, key) {
      are_on_one_path(tree, place / slot_count, other / slot_count, key)
      are_on_one_path(tree, other / slot_count, place / slot_count, key)
    }
  }
}

proof fn takes_shortcut<V: Owned>(tree: Tree<V>, key: u64, place: Place) {
  require tree.is_linked(), tree.has_shortcuts(), place == tree.shortcuts.place_of(key)
  claim if 0 <= place < tree.links.size { tree.ends_at(place, key) }
}

// The slot above a branch is the next one on the way to each of its keys.
proof fn goes_up<V: Owned>(tree: Tree<V>, place: Int, key: u64) {
  require tree.is_linked(), tree.leads(place, key)

  spec branch = tree.branch_at(place)
  claim branch.parent == nowhere
    or (tree.leads(branch.parent, key)
      and tree.branch_at(branch.parent).span.level == branch.span.level + 1)
  claim every other: Place {
    if tree.leads(other, key) and other != place {
      level = tree.branch_at(other).span.level
      level < branch.span.level or (level > branch.span.level and branch.parent != nowhere)
    }
  } by {
    if tree.leads(other, key) {
      has_one_path(tree, place, key)
      is_under_root(tree, other / slot_count)
    }
  }
}

proof fn climbs_a_level<V: Owned>(tree: Tree<V>, place: Int) {
  require tree.is_linked(), tree.has_place(place)
  claim 0 <= tree.levels_above(tree.branch_at(place).parent) < tree.levels_above(place)
}

// Some key that a slot leads to, if it leads to any.
spec fn Tree.key_under(self, place: Int) -> u64 {
  opaque

  claim every key: u64 {
    if @leads(place, key) and @contents.has(key) { @leads(place, result) }
  }

  @contents.keys().first_where(key => @leads(place, key)) else 0
}

// Whether a slot leads to just the 64 keys that count up from one.
pub spec fn Tree.starts_digits(self, place: Int, slot_key: u64) -> Bool {
  slot_key % slot_count == 0 and every key: u64 {
    @leads(place, key) == (slot_key <= key < slot_key + slot_count)
  }
}
