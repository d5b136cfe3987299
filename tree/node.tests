import ./filter { Filter }
import ./search

const on_all: MarkIndex = 0
const also_on_all: MarkIndex = 1
const on_none: MarkIndex = 2

// A branch that has its summary but has lost its children, so that looking inside it panics.
fn hollow_branch() -> Node<Int> {
  var root = Node<Int>.empty_root()
  root.grow_to(199)
  for key in 0..200 { _ = root.put(u64(key), key) }
  root.change_marks(KeyRange.all(), on_all, :set)
  root.change_marks(KeyRange.all(), also_on_all, :set)
  root.contents = :branch([])
  root
}

test "a search doesn't enter a branch that its summary rules out" {
  filter =
    each(Filter { having: 1 << on_none, lacking: 0 }, Filter { having: 0, lacking: 1 << on_all })
  root = hollow_branch()
  expect search.start(root, filter, KeyRange.all()).count() == 0
}

test "an edit across a range doesn't enter a branch that it would leave as it is" {
  var root = hollow_branch()
  root.change_marks(KeyRange.all(), on_all, :set)
  root.change_marks(KeyRange.all(), on_none, :clear)
  root.change_marks(KeyRange.all(), on_all, :copy_from(also_on_all))
  expect root.summary == hollow_branch().summary
}
