// Leaves a tree with its summaries but without its links, so that looking below the root panics.
pub fn lose_links<V: Owned>(edit tree: Tree<V>) { tree.links.fill(Link.to_bucket(1_000_000)) }
