// Leaves a tree with its summaries but without its links, so that looking below the root panics.
pub fn lose_links<V: Owned>(edit tree: Tree<V>) { tree.links.fill(Link.to_bucket(1_000_000)) }

// The same, for just the lowest branches that begin in a range.
pub fn lose_leaves_of<V: Owned>(edit tree: Tree<V>, keys: KeyRange) {
  for index, branch in tree.branches.items {
    if branch.span.level == 1 and keys.has(branch.span.first_key) {
      tree.links[place_at(index, 0)..][..slot_count].fill(Link.to_bucket(1_000_000))
    }
  }
}

// The same, for every slot of a leaf that doesn't lead to one key.
pub fn lose_leaves_but<V: Owned>(edit tree: Tree<V>, key: u64) {
  for place, edit link in tree.links {
    span = tree.branches.items[branch_of(place)].span
    is_on_the_way = span.has(key) and span.slot_of(key) == slot_of(place)
    if not link.is_branch() and not is_on_the_way { link = Link.to_bucket(1_000_000) }
  }
}
