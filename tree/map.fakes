pub fn tree_of<V: Owned, M: Mark>(map: MarkMap<V, M>) -> edit Tree<V> { map.tree }
