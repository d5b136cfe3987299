import ./condition { any_entry, no_entry }
import ./filter { Filter }
import ./search

const on_all: MarkIndex = 0
const also_on_all: MarkIndex = 1
const on_none: MarkIndex = 2

fn hollow_tree() -> Tree<Int> {
  var tree = Tree<Int>.new(3)
  for key in 0..200 { _ = tree.put(u64(key), key) }
  tree.change_marks(KeyRange.all(), Change { mark: on_all, source: any_entry })
  tree.change_marks(KeyRange.all(), Change { mark: also_on_all, source: any_entry })
  lose_links(edit tree)
  tree
}

test "a search doesn't enter a branch that its summary rules out" {
  var filter = Filter.new(3)
  filter.add(each(having(on_none), lacking(on_all)))
  tree = hollow_tree()
  expect search.start(tree, filter, KeyRange.all()).count() == 0
}

test "an edit across a range doesn't enter a branch that it would leave as it is" {
  var tree = hollow_tree()
  tree.change_marks(KeyRange.all(), Change { mark: on_all, source: any_entry })
  tree.change_marks(KeyRange.all(), Change { mark: on_none, source: no_entry })
  tree.change_marks(KeyRange.all(), Change { mark: on_all, source: having(also_on_all) })
  expect tree.branches.items == hollow_tree().branches.items
}

test "64 keys of one slot make a block, however the tree came to have them" {
  var tree = Tree<Int>.new(3)
  if each(true, false) { _ = tree.put(1 << 40, 0) }
  for key in 0..64 { _ = tree.put(u64(key), key) }
  _ = tree.remove(1 << 40)
  expect tree.leaves.blocks.values == List.filled_by(64, key => key)
  expect tree.remove(5) == 5 and tree.leaves.blocks.values == []
}

test "a search for late entries doesn't enter a branch that has no notes" {
  var tree = Tree<Int>.new(3), filter = Filter.new(3)
  for key in 0..200 { _ = tree.put(u64(key), key) }
  _ = tree.write_mark(7, 0, is_set: true)
  tree.copy_mark(KeyRange.all(), source: 0, target: 1)
  lose_links(edit tree)
  filter.add(having(0))
  filter.add(lacking(1))
  filter.skips_by_notes = tree.finds_only_late(filter)
  expect search.start(tree, filter, KeyRange.all()).count() == 0
}
