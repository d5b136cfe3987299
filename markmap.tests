import random
import ./tree/audit { audited_rows }
import ./tests/model { Model }
import ./tree/map { tree_of }
import ./tree/tree { MarkCopy, lose_leaves_but, lose_leaves_of, lose_links }

type Flag = dirty | saving | pinned

test "a key gives back the last value that was put under it" {
  var blocks = MarkMap<Text, Flag>.new()
  expect blocks.put(7, "first") is none
  expect blocks.put(7, "second") == "first"
  expect blocks.get(7) == "second" and blocks.size == 1
  expect blocks.remove(7) == "second"
  expect blocks.remove(7) is none and not blocks.has(7) and blocks.is_empty()
}

test "a key that's too large for the tree isn't mistaken for one with the same low digits" {
  var blocks = MarkMap<Text, Flag>.new()
  blocks.put(7, "low")
  expect blocks.get(64 + 7) is none and blocks.remove(64 + 7) is none
}

test "the height follows the largest key, up and down" {
  var blocks = MarkMap<Text, Flag>.new()
  heights: List<(u64, Int)> = [
    (0, 1),
    (63, 1),
    (64, 2),
    (4095, 2),
    (4096, 3),
    (u64.max_value(), 11),
  ]
  for (key, height) in heights {
    blocks.put(key, "")
    expect blocks.height() == height
  }

  for (key, height) in reverse heights {
    expect blocks.height() == height
    blocks.remove(key)
  }

  expect blocks.height() == 0 and tree_of(blocks).is_empty()
}

test "a value that's none is still an entry" {
  var blocks = MarkMap<Int?, Flag>.new()
  blocks.put(100, none)
  expect blocks.put(100, none) is some(none) and blocks.has(100) and blocks.size == 1
  expect blocks.remove(100) is some(none) and blocks.size == 0
}

// These are in four leaves, under three levels of branches.
const sample_keys: [u64] = [3, 63, 64, 5000, 1_000_000]

fn sample_blocks() -> MarkMap<Text, Flag> {
  var blocks = MarkMap<Text, Flag>.new()
  for key in reverse sample_keys { blocks.put(key, "block {key}") }
  blocks
}

test "marks outlast a new value, but vanish with their entry" {
  var blocks = sample_blocks()
  key = each(sample_keys)
  blocks.set_mark(key, :dirty)
  blocks.put(key, "changed")
  expect blocks.has_mark(key, :dirty) and not blocks.has_mark(key, :pinned)
  blocks.remove(key)
  expect not blocks.has_mark(key, :dirty)
  blocks.put(key, "back again")
  expect not blocks.has_mark(key, :dirty)
}

test "a value can be edited in place, and the editor's failure is passed on" {
  var blocks = sample_blocks()
  expect blocks.update(5000, (edit text) => text.add("!")) and blocks.get(5000) == "block 5000!"
  expect not blocks.update(5001, (edit text) => text.add("!"))
  expect blocks.update(3, _ => { fail ReadOnly {} }) fails ReadOnly {}
  expect blocks.get(3) == "block 3"
}

test "an editor that fails partway keeps its edits, and every mark stays" {
  var blocks = sample_blocks()
  blocks.set_mark_in(KeyRange.all(), :dirty)
  expect blocks.update(5000, (edit text) => {
    text.add("!")
    fail ReadOnly {}
  }) fails ReadOnly {}

  expect blocks.get(5000) == "block 5000!"
  expect keys_of(blocks.search(having: [:dirty], lacking: [:saving, :pinned])) == sample_keys
}

data ReadOnly {}

test "a key that isn't in the map can't be marked" {
  var blocks = sample_blocks()
  expect blocks.set_mark(4, :dirty) fails NoEntry { key: 4 }
  blocks.put(4, "late")
  expect not blocks.has_mark(4, :dirty)
}

test "a missing key has no mark, even in a branch whose entries all have it" {
  var blocks = sample_blocks()
  blocks.set_mark(5000, :dirty)
  expect not blocks.has_mark(5001, :dirty)
}

test "a move and a mark fail in the same words, which fit both" {
  var blocks = MarkMap<Text, Flag>.new()
  expect blocks.move(7, 1) fails NoEntry { key: 7 }
  expect blocks.set_mark(7, :dirty) fails NoEntry { key: 7 }
  expect "{NoEntry { key: 7 }}" == "there's no entry at key 7"
}

fn keys_of(entries: Search<Text>) -> List<u64> { entries.map(entry => entry.key) }

test "a search finds the blocks that are changed and aren't being saved, in key order" {
  var blocks = sample_blocks()
  for key in sample_keys[1..] { blocks.set_mark(key, :dirty) }
  blocks.set_mark(64, :saving)
  expect keys_of(blocks.search(having: [:dirty], lacking: [:saving])) == [63, 5000, 1_000_000]
  expect keys_of(blocks.search(having: [:dirty, :saving])) == [64]
  expect keys_of(blocks.search(lacking: [:dirty])) == [3]
  expect keys_of(blocks.search(having: [:dirty], lacking: [:dirty])) == []
  expect keys_of(blocks.search()) == sample_keys
}

test "a range includes both of its ends, and is empty if they're backward" {
  blocks = sample_blocks()
  expect keys_of(blocks.search(keys: KeyRange(63, 5000))) == [63, 64, 5000]
  expect keys_of(blocks.search(keys: KeyRange { first: 65 })) == [5000, 1_000_000]
  expect keys_of(blocks.search(keys: KeyRange(64, 63))) == []
}

test "a search ends after the largest possible key, and stays ended" {
  var blocks = MarkMap<Text, Flag>.new()
  blocks.put(0, "first")
  blocks.put(u64.max_value(), "last")
  var entries = blocks.search()
  expect entries.next()?.key == 0 and entries.next()?.key == u64.max_value()
  expect entries.next() is none and entries.next() is none
  expect blocks.first_key(keys: KeyRange.all().after(u64.max_value())) is none
}

test "a loop over first_key can edit the map as it goes" {
  var blocks = sample_blocks(), keys = KeyRange.all()
  blocks.set_mark(64, :pinned)
  while blocks.first_key(lacking: [:pinned], keys: keys) is some(key) {
    blocks.remove(key)
    keys = keys.after(key)
  }

  expect keys_of(blocks.search()) == [64]
}

test "an edit across a range only reaches the entries that are in it at the time" {
  var blocks = sample_blocks()
  blocks.set_mark_in(KeyRange(63, 5000), :pinned)
  blocks.put(65, "late")
  expect keys_of(blocks.search(having: [:pinned])) == [63, 64, 5000]
  blocks.clear_mark_in(KeyRange(64, 4999), :pinned)
  expect keys_of(blocks.search(having: [:pinned])) == [63, 5000]
}

test "a copy captures that moment" {
  var blocks = sample_blocks()
  blocks.set_mark_in(KeyRange(63, 64), :dirty)
  blocks.copy_mark_in(KeyRange.all(), source: :dirty, target: :saving)
  blocks.set_mark(3, :dirty)
  blocks.clear_mark(64, :dirty)
  expect keys_of(blocks.search(having: [:saving])) == [63, 64]
}

test "a copy replaces the target inside its range, and leaves it alone outside" {
  var blocks = sample_blocks()
  blocks.set_mark_in(KeyRange.all(), :saving)
  blocks.set_mark(64, :dirty)
  blocks.copy_mark_in(KeyRange(63, 5000), source: :dirty, target: :saving)
  expect keys_of(blocks.search(having: [:saving])) == [3, 64, 1_000_000]
}

test "after a copy, a search finds the entries that gain its source or lose its target" {
  var blocks = sample_blocks()
  blocks.set_mark_in(KeyRange(63, 64), :dirty)
  blocks.copy_mark_in(KeyRange.all(), source: :dirty, target: :saving)
  expect keys_of(blocks.search(having: [:dirty], lacking: [:saving])) == []
  blocks.set_mark(5000, :dirty)
  blocks.clear_mark(63, :saving)
  blocks.put(1 << 40, "a taller tree")
  expect keys_of(blocks.search(having: [:dirty], lacking: [:saving])) == [63, 5000]
  blocks.set_mark_in(KeyRange(1_000_000, 1_000_000), :dirty)
  expect keys_of(blocks.search(having: [:dirty], lacking: [:saving])) == [63, 5000, 1_000_000]
}

// The summaries alone can't rule out a leaf here, since each has entries with and without each
// mark.
fn half_saving_blocks() -> MarkMap<Text, Flag> {
  var blocks = MarkMap<Text, Flag>.new()
  for key in 0..200 { blocks.put(u64(key), "") }
  for key in 0..200 by 2 { blocks.set_mark(u64(key), :dirty) }
  blocks.copy_mark_in(KeyRange.all(), source: :dirty, target: :saving)
  blocks
}

test "after a copy, a search skips the branches where neither mark has changed since" {
  var blocks = half_saving_blocks()
  blocks.set_mark(1, :pinned)
  blocks.put(200, "late")
  blocks.remove(70)
  lose_links(edit tree_of(edit blocks))

  lacking: List<Flag> = each([:saving], [:saving, :pinned], [:pinned, :saving])
  expect keys_of(blocks.search(having: [:dirty], lacking: lacking)) == []
  expect blocks.first_key(having: [:dirty], lacking: lacking) is none
}

test "the skipping after a copy outlasts edits across a range that leave no new block to save" {
  var blocks = half_saving_blocks()
  blocks.set_mark_in(KeyRange(0, 2), :pinned)
  blocks.clear_mark_in(KeyRange(10, 140), :dirty)
  blocks.set_mark_in(KeyRange(150, 160), :saving)
  blocks.copy_mark_in(KeyRange(60, 199), source: :dirty, target: :saving)
  lose_links(edit tree_of(edit blocks))
  expect keys_of(blocks.search(having: [:dirty], lacking: [:saving])) == []
}

test "the next copy forgets what had drifted from the last" {
  var blocks = half_saving_blocks()
  blocks.set_mark_in(KeyRange(63, 65), :dirty)
  expect keys_of(blocks.search(having: [:dirty], lacking: [:saving])) == [63, 65]
  blocks.copy_mark_in(KeyRange.all(), source: :dirty, target: :saving)
  lose_links(edit tree_of(edit blocks))
  expect keys_of(blocks.search(having: [:dirty], lacking: [:saving])) == []
}

test "setting a mark that's set, or clearing one that's clear, costs none of the skipping" {
  var blocks = half_saving_blocks()
  by_range = each(false, true)
  for key in u64(0)..200 {
    if key % 2 == 0 {
      if by_range {
        blocks.set_mark_in(KeyRange(key, key), :dirty)
      } else {
        blocks.set_mark(key, :dirty)
      }
    } else {
      if by_range {
        blocks.clear_mark_in(KeyRange(key, key), :saving)
      } else {
        blocks.clear_mark(key, :saving)
      }
    }
  }

  blocks.set_mark(1, :dirty)
  expect_one_late_block(blocks, 1)
}

test "copying a mark onto itself costs none of the skipping" {
  var blocks = half_saving_blocks()
  flag = each(Flag.all)
  blocks.copy_mark_in(KeyRange { first: each(0, 1) }, source: flag, target: flag)
  blocks.set_mark(1, :dirty)
  expect_one_late_block(blocks, 1)
}

const max_key = u64.max_value()

// The map that the owner's cases start from.
fn lettered_blocks() -> MarkMap<Text, Flag> {
  blocks_of([
    (1, "a", []),
    (2, "b", [:dirty]),
    (3, "c", [:dirty, :pinned]),
    (64, "d", [:dirty, :saving]),
    (65, "e", [:pinned]),
    (5000, "f", [:dirty]),
    (max_key, "g", [:dirty]),
  ])
}

type Block = (u64, Text, List<Flag>)

fn blocks_of(rows: [Block]) -> MarkMap<Text, Flag> {
  var blocks = MarkMap<Text, Flag>.new()
  for (key, letter, flags) in rows {
    blocks.put(key, letter)
    for flag in flags { blocks.set_mark(key, flag) }
  }

  blocks
}

test "a count is of what a search finds, up to a limit" {
  blocks = lettered_blocks()
  expect blocks.count() == 7 and blocks.count(having: [:dirty]) == 5
  expect blocks.count(having: [:dirty], limit: 2) == 2
  expect blocks.count(having: [:dirty], limit: each(5, 9, Int.max_value())) == 5
  expect blocks.count(having: [:dirty], keys: KeyRange(3, 64)) == 2
  expect blocks.count(having: [:dirty], lacking: [:saving, :pinned]) == 3
}

test "a count that selects nothing is zero" {
  blocks = lettered_blocks()
  expect blocks.count(having: [:dirty], lacking: [:dirty]) == 0
  expect blocks.count(keys: KeyRange(65, 2)) == 0 and blocks.count(limit: 0) == 0
  expect MarkMap<Text, Flag>.new().count() == 0
}

// These are in 8 blocks, a cluster, and 61 more blocks, of which the last 6 have another branch.
test "a count goes along a row of blocks, and can start or stop inside any of them" {
  var blocks = MarkMap<Text, Flag>.new()
  keys = List.filled_by(70 * 64, n => u64(n)).filter(key => key != 520)
  for key in keys { blocks.put(key, "") }

  // No entry of the third block is both dirty and pinned.
  wanted = keys.filter(key => key % 3 == 0 and key / 64 != 2)
  for key in keys {
    blocks.set_mark(key, if key % 3 == 0 { :dirty } else { :pinned })
  }

  for key in wanted { blocks.set_mark(key, :pinned) }

  first: u64 = each(0, 65, 4000)
  for last in [0, 70, 191, 192, 600, 4095, 4096, 4400, max_key] {
    range = KeyRange(first, last)
    for limit in [1, 22, 23, 200, 5000] {
      expect blocks.count(having: [:dirty, :pinned], keys: range, limit: limit)
        == min(limit, wanted.count(key => range.has(key)))
    }
  }
}

expect Limit.of(-1) is none and Limit.of(0) == 0

test "a count skips what a search skips" {
  var blocks = half_saving_blocks()
  lose_links(edit tree_of(edit blocks))
  expect blocks.count(having: [:pinned]) == 0
  expect blocks.count(having: [:dirty], lacking: [:saving]) == 0
}

test "each batch of a mark that's selected by goes on to the entries that the last one left" {
  var blocks = lettered_blocks()
  expect start_batch(edit blocks) == Batch { count: 2, last_key: 5000 }
  expect keys_of(blocks.search(having: [:saving])) == [2, 64, 5000]
  expect start_batch(edit blocks) == Batch { count: 1, last_key: max_key }
  expect start_batch(edit blocks) == Batch { count: 0, last_key: none }
}

fn start_batch(edit blocks: MarkMap<Text, Flag>) -> Batch {
  blocks.set_mark_where(:saving, having: [:dirty], lacking: [:saving, :pinned], limit: 2)
}

test "an entry that already has the mark counts toward the report and the limit" {
  var blocks = lettered_blocks()
  expect blocks.set_mark_where(:saving, having: [:dirty], limit: 3)
    == Batch { count: 3, last_key: 64 }
  expect keys_of(blocks.search(having: [:saving])) == [2, 3, 64]
}

test "clearing a mark from what a search finds leaves the other entries and marks alone" {
  var blocks = lettered_blocks()
  expect blocks.clear_mark_where(
    :dirty,
    having: [:dirty],
    lacking: [:pinned],
    keys: KeyRange(0, 5000),
  ) == Batch { count: 3, last_key: 5000 }
  expect keys_of(blocks.search(having: [:dirty])) == [3, max_key]
  expect blocks.has_mark(64, :saving)
}

test "marking nothing is no failure" {
  var blocks = lettered_blocks(), empty = MarkMap<Text, Flag>.new()
  nothing = Batch { count: 0, last_key: none }
  expect blocks.set_mark_where(:saving, limit: 0) == nothing
  expect blocks.set_mark_where(:saving, keys: KeyRange(65, 2)) == nothing
  expect blocks.clear_mark_where(:saving, having: [:dirty], lacking: [:dirty]) == nothing
  expect empty.set_mark_where(:saving) == nothing and empty.clear_mark_where(:saving) == nothing
  expect keys_of(blocks.search(having: [:saving])) == [64]
}

test "entries that are marked by a search don't join an earlier copy, and are found after it" {
  var blocks = lettered_blocks()
  blocks.copy_mark_in(KeyRange.all(), source: :dirty, target: :saving)
  expect blocks.set_mark_where(:dirty, lacking: [:dirty]) == Batch { count: 2, last_key: 65 }
  expect keys_of(blocks.search(having: [:saving])) == [2, 3, 64, 5000, max_key]
  expect keys_of(blocks.search(having: [:dirty], lacking: [:saving])) == [1, 65]
  blocks.clear_mark_where(:saving, having: [:pinned])
  expect keys_of(blocks.search(having: [:dirty], lacking: [:saving])) == [1, 3, 65]
}

test "marking skips what a search skips, and doesn't end the skipping after a copy" {
  var blocks = half_saving_blocks()
  blocks.set_mark_where(:pinned, having: [:dirty], limit: 70)
  blocks.set_mark_where(:dirty, having: [:saving])
  blocks.clear_mark_where(:dirty, keys: KeyRange(10, 140), limit: 20)
  blocks.clear_mark_where(:saving, lacking: [:dirty])
  blocks.set_mark_where(:saving, lacking: [:pinned], limit: 5)
  lose_links(edit tree_of(edit blocks))
  expect blocks.set_mark_where(:saving, having: [:dirty], lacking: [:saving]).count == 0
  expect blocks.clear_mark_where(:dirty, having: [:dirty], lacking: [:saving]).count == 0
}

test "a removal gives back its entries in key order, takes their marks and lowers the tree" {
  var blocks = lettered_blocks()
  expect blocks.height() == 11
  expect blocks.remove_where(lacking: [:dirty, :pinned]) == [(1, "a")]
  expect blocks.remove_where(keys: KeyRange(64, max_key))
    == [(64, "d"), (65, "e"), (5000, "f"), (max_key, "g")]
  expect blocks.size == 2 and blocks.height() == 1
  blocks.put(64, "back again")
  expect Flag.all.all(flag => not blocks.has_mark(64, flag))
}

test "a removal stops at its limit, or can empty the map" {
  var blocks = lettered_blocks()
  expect blocks.remove_where(limit: 0) == [] and blocks.size == 7
  expect blocks.remove_where(keys: KeyRange(65, 2)) == []
  expect blocks.remove_where(having: [:dirty], lacking: [:dirty]) == []
  expect blocks.remove_where(having: [:dirty], limit: 2) == [(2, "b"), (3, "c")]
  expect blocks.remove_where() == [(1, "a"), (64, "d"), (65, "e"), (5000, "f"), (max_key, "g")]
  expect blocks.size == 0 and blocks.height() == 0 and tree_of(blocks).is_empty()
  expect blocks.remove_where() == []
}

test "a removal skips what a search skips, and doesn't end the skipping after a copy" {
  var blocks = half_saving_blocks()
  blocks.remove_where(lacking: [:dirty], limit: 40)
  blocks.remove_where(keys: KeyRange { first: 120 })
  lose_links(edit tree_of(edit blocks))
  expect blocks.remove_where(having: [:pinned]) == []
  expect blocks.remove_where(having: [:dirty], lacking: [:saving]) == []
}

unique type Buffer { id: Int }

test "a removal gives back values that can't be copied" {
  var buffers = MarkMap<Buffer, Flag>.new(), released = List<(u64, Int)>()
  for id in 0..3 { _ = buffers.put(u64(id) * 100, Buffer { id }) }
  for (key, buffer) in buffers.remove_where(limit: 2) { released.push((key, buffer.id)) }
  expect released == [(0, 0), (100, 1)] and buffers.size == 1
}

// The map that the owner's cases of a move start from.
fn movable_blocks() -> MarkMap<Text, Flag> { blocks_of(movable_rows) }

const movable_rows: List<Block> = [
  (1, "a", []),
  (2, "b", [:dirty]),
  (3, "c", [:dirty, :pinned]),
  (64, "d", []),
  (5000, "e", [:pinned]),
  (9000, "f", [:dirty]),
]

fn flags_of(blocks: MarkMap<Text, Flag>, key: u64) -> List<Flag> {
  Flag.all.filter(flag => blocks.has_mark(key, flag))
}

fn rows_of(blocks: MarkMap<Text, Flag>) -> List<Block> {
  blocks.search().map(entry => (entry.key, "{entry.value}", flags_of(blocks, entry.key)))
}

fn pairs_of(entries: Search<Text>) -> List<(u64, Text)> {
  entries.map(entry => (entry.key, "{entry.value}"))
}

test "a move to a free key takes the value and the marks along" {
  var blocks = movable_blocks()
  expect blocks.move(3, 10) is none
  expect not blocks.has(3) and blocks.size == 6
  expect blocks.get(10) == "c" and flags_of(blocks, 10) == [:dirty, :pinned]
  blocks.put(3, "back again")
  expect flags_of(blocks, 3) == []
}

test "a search and a count find a moved entry at its new key" {
  var blocks = movable_blocks()
  blocks.move(2, 6000)
  expect pairs_of(blocks.search(having: [:dirty])) == [(3, "c"), (6000, "b"), (9000, "f")]
  expect blocks.count(having: [:dirty], keys: KeyRange(0, 63)) == 1
}

test "a move to a taken key gives back the value that was there" {
  var blocks = movable_blocks()
  expect blocks.move(3, 64) == "d"
  expect not blocks.has(3) and blocks.size == 5
  expect blocks.get(64) == "c" and flags_of(blocks, 64) == [:dirty, :pinned]
}

test "the marks of an entry that a move replaces vanish with it" {
  var blocks = movable_blocks()
  expect blocks.move(1, 3) == "c" and flags_of(blocks, 3) == []
  expect blocks.move(5000, 9000) == "f" and flags_of(blocks, 9000) == [:pinned]
  expect keys_of(blocks.search(having: [:dirty])) == [2]
}

test "a move from a key with no entry fails, and changes nothing" {
  var blocks = movable_blocks()
  expect blocks.move(7, each(1, 7, 8, max_key)) fails NoEntry { key: 7 }
  expect rows_of(blocks) == movable_rows and blocks.size == 6 and blocks.height() == 3
}

test "a move to the same key changes nothing" {
  var blocks = movable_blocks()
  expect blocks.move(3, 3) is none
  expect rows_of(blocks) == movable_rows and blocks.size == 6
}

test "a move can go any distance either way, and the height follows it" {
  var blocks = movable_blocks()
  blocks.move(5000, max_key)
  blocks.move(64, 0)
  expect pairs_of(blocks.search())
    == [(0, "d"), (1, "a"), (2, "b"), (3, "c"), (9000, "f"), (max_key, "e")]
  expect keys_of(blocks.search(having: [:pinned])) == [3, max_key] and blocks.height() == 11
  blocks.move(max_key, 4)
  blocks.move(9000, 5)
  expect blocks.height() == 1
}

test "a map's only entry can be moved" {
  var blocks = blocks_of([(max_key, "a", [:dirty])])
  expect blocks.move(max_key, 0) is none
  expect rows_of(blocks) == [(0, "a", [:dirty])] and blocks.size == 1 and blocks.height() == 1
}

test "a moved entry stays in a copy or out of it, whatever was at its new key" {
  var blocks = movable_blocks()
  blocks.copy_mark_in(KeyRange.all(), source: :dirty, target: :saving)
  blocks.set_mark(1, :dirty)
  blocks.set_mark(64, :dirty)
  blocks.move(1, 9000)
  blocks.move(64, 4999)
  blocks.move(2, 64)
  expect keys_of(blocks.search(having: [:saving])) == [3, 64]
  expect keys_of(blocks.search(having: [:dirty], lacking: [:saving])) == [4999, 9000]
}

test "the skipping after a copy outlasts moves that leave no new block to save" {
  var blocks = half_saving_blocks()
  blocks.move(2, 200)
  blocks.move(71, 2)
  blocks.move(72, 130)
  blocks.move(133, 134)
  lose_links(edit tree_of(edit blocks))
  expect keys_of(blocks.search(having: [:dirty], lacking: [:saving])) == []
}

// This panics if the search enters any other leaf.
fn expect_one_late_block(take blocks: MarkMap<Text, Flag>, key: u64) {
  lose_leaves_but(edit tree_of(edit blocks), key)
  expect keys_of(blocks.search(having: [:dirty], lacking: [:saving])) == [key]
}

test "the skipping after a copy outlasts renumbering every block" {
  var blocks = half_saving_blocks()
  blocks.set_mark(1, :dirty)
  distance: u64 = each(4096, 1 << 24, 1 << 60)
  for key in 0..200 { blocks.move(u64(key), distance + u64(key)) }
  expect_one_late_block(blocks, distance + 1)
}

test "a late block that's moved doesn't cost the skipping where it has been" {
  var blocks = half_saving_blocks()
  blocks.set_mark(1, :dirty)
  blocks.move(1, 65)
  blocks.move(65, 129)
  expect_one_late_block(blocks, 129)
}

test "a block that's being saved can replace a clean one, and keep the skipping" {
  var blocks = half_saving_blocks()
  blocks.move(2, 65)
  lose_links(edit tree_of(edit blocks))
  expect blocks.count(having: [:dirty], lacking: [:saving]) == 0
}

test "the skipping after a copy outlasts a move of the only entry" {
  var blocks = blocks_of([(7, "", [])])
  blocks.copy_mark_in(KeyRange.all(), source: :dirty, target: :saving)
  blocks.move(7, 8)
  blocks.put(9, "")
  blocks.set_mark(9, :saving)
  blocks.set_mark_where(:dirty, having: [:saving])
  lose_links(edit tree_of(edit blocks))
  expect blocks.count(having: [:dirty], lacking: [:saving]) == 0
}

test "a move takes values that can't be copied, and values that are none" {
  var buffers = MarkMap<Buffer, Flag>.new(), holes = MarkMap<Int?, Flag>.new()
  for id in 0..2 { _ = buffers.put(u64(id), Buffer { id }) }
  expect buffers.move(0, 100) is none and buffers.move(100, 1)?.id == 1
  expect buffers.get(1)?.id == 0 and buffers.size == 1

  for key in 0..2 { holes.put(u64(key), none) }
  expect holes.move(0, 100) is none and holes.move(100, 1) is some(none)
  expect holes.has(1) and holes.size == 1
}

type Eight = a | b | c | d | e | f | g | h

test "each of eight marks is separate, and is kept as the tree grows and shrinks" {
  var blocks = MarkMap<Text, Eight>.new()
  mark = each(Eight.all)
  blocks.put(1, "marked")
  blocks.set_mark(1, mark)
  blocks.put(1 << 40, "far")
  expect Eight.all.filter(other => blocks.has_mark(1, other)) == [mark]
  expect keys_of(blocks.search(having: [mark])) == [1]
  expect keys_of(blocks.search(lacking: [mark])) == [1 << 40]
  blocks.remove(1 << 40)
  expect Eight.all.filter(other => blocks.has_mark(1, other)) == [mark]
}

expect checked_mark_count("Nine", 9) fails Refused { .. }

// Generated keys cluster where one node ends and the next begins, and at both ends of the u64s, so
// that steps often meet the same entries.
table Area | start: u64 {
  lowest   | 0
  level_1  | 60
  level_2  | 4092
  level_3  | 0x3_fffc
  level_10 | 0x0fff_ffff_ffff_fffc
  highest  | 0xffff_ffff_ffff_fff8
}

data Spot { area: Area, offset: u8 where it < 8 }

fn Spot.key(self) -> u64 { @area.start + @offset }

// A K is a key, or something that stands for one.
type Step<K> =
  | put(K, Int)
  | update(K, Int)
  | remove(K)
  | move(K, K)
  | set_mark(K, model.Flag)
  | clear_mark(K, model.Flag)
  | set_mark_in(K, K, model.Flag)
  | clear_mark_in(K, K, model.Flag)
  | copy_mark_in(K, K, source: model.Flag, target: model.Flag)
  | set_mark_where(Query<K>, model.Flag)
  | clear_mark_where(Query<K>, model.Flag)
  | remove_where(Query<K>)

// Longer lists of flags would seldom select anything.
data Query<K> {
  having: List<model.Flag> where it.size <= 2,
  lacking: List<model.Flag> where it.size <= 2,
  first: K,
  last: K,
  limit: Limit,
}

// A map and its model, which take the same steps.
type Pair<M: Mark + Plain> {
  map: MarkMap<Int, M>,
  model: Model,
  marks: List<M>,
  // The copy that searches should skip by, and whether they should skip all that they could.
  last_copy: MarkCopy? = none,
  has_exact_notes: Bool = true,
}

// The marks have to be all of their type's cases.
fn Pair.new(marks: [M]) -> Pair<M> { Pair { map: MarkMap.new(), model: Model {}, marks } }

fn Pair.take_step<M: Mark + Plain, K>(edit self, step: Step<K>, key_of: fn(K) -> u64) {
  match step {
    :put(spot, value) => expect @map.put(key_of(spot), value) == @model.put(key_of(spot), value)
    :update(spot, new_value) => {
      is_found = @map.update(key_of(spot), (edit value) => value = new_value)
      expect is_found == (@model.row(key_of(spot)) is not none)
      if edit @model.row(key_of(spot)) is some(row) { row.value = new_value }
    }
    :remove(spot) => expect @map.remove(key_of(spot)) == @model.remove(key_of(spot))
    :move(old_spot, new_spot) => {
      (old_key, new_key) = (key_of(old_spot), key_of(new_spot))
      if @model.row(old_key) is none {
        expect @map.move(old_key, new_key) fails NoEntry { .. }
      } else {
        expect @map.move(old_key, new_key) == @model.move(old_key, new_key)
      }
    }
    :set_mark(spot, flag) => if edit @model.row(key_of(spot)) is some(row) {
      @map.set_mark(key_of(spot), @marks[flag])
      row.flags[flag] = true
    } else {
      expect @map.set_mark(key_of(spot), @marks[flag]) fails NoEntry { .. }
    }
    :clear_mark(spot, flag) => {
      @map.clear_mark(key_of(spot), @marks[flag])
      if edit @model.row(key_of(spot)) is some(row) { row.flags[flag] = false }
    }
    :set_mark_in(first, last, flag) => {
      @map.set_mark_in(KeyRange(key_of(first), key_of(last)), @marks[flag])
      @model.write_flags(key_of(first), key_of(last), flag, _ => true)
    }
    :clear_mark_in(first, last, flag) => {
      @map.clear_mark_in(KeyRange(key_of(first), key_of(last)), @marks[flag])
      @model.write_flags(key_of(first), key_of(last), flag, _ => false)
    }
    :copy_mark_in(first, last, source, target) => {
      @map.copy_mark_in(KeyRange(key_of(first), key_of(last)), @marks[source], @marks[target])
      @model.write_flags(key_of(first), key_of(last), target, row => row.flags[source])
      @follow_copy(KeyRange(key_of(first), key_of(last)), source, target)
    }
    :set_mark_where(query, flag) => {
      (having, lacking, keys) = @arguments_for(query, key_of)
      expect @map.set_mark_where(@marks[flag], having, lacking, keys, query.limit)
        == @write_selected(query, keys, flag, is_set: true)
    }
    :clear_mark_where(query, flag) => {
      (having, lacking, keys) = @arguments_for(query, key_of)
      expect @map.clear_mark_where(@marks[flag], having, lacking, keys, query.limit)
        == @write_selected(query, keys, flag, is_set: false)
    }
    :remove_where(query) => {
      (having, lacking, keys) = @arguments_for(query, key_of)
      selected = @model.select(query.having, query.lacking, keys.first, keys.last, query.limit)
      expect @map.remove_where(having, lacking, keys, query.limit) == selected
      for (key, _) in selected { _ = @model.remove(key) }
    }
  }

  if @model.rows.is_empty() { (@last_copy, @has_exact_notes) = (none, true) }
}

// A copy across all keys replaces the last one. The only other edit that may cost any skipping is a
// narrower copy of a third mark onto one of that copy's two.
fn Pair.follow_copy(edit self, keys: KeyRange, source: model.Flag, target: model.Flag) {
  if source == target { return }
  if keys == KeyRange.all() {
    (@last_copy, @has_exact_notes) = (MarkCopy { source, target }, true)
  } else if @last_copy is some(copied) {
    followed = [copied.source, copied.target]
    if followed.has(target) and not followed.has(source) { @has_exact_notes = false }
  }
}

fn Pair.arguments_for<M: Mark + Plain, K>(
  self,
  query: Query<K>,
  key_of: fn(K) -> u64,
) -> (List<M>, List<M>, KeyRange) {
  keys = KeyRange(key_of(query.first), key_of(query.last))
  (query.having.map(flag => @marks[flag]), query.lacking.map(flag => @marks[flag]), keys)
}

// Changes only the model, and returns what the map should report.
fn Pair.write_selected<M: Mark + Plain, K>(
  edit self,
  query: Query<K>,
  keys: KeyRange,
  flag: model.Flag,
  is_set: Bool,
) -> Batch {
  selected = @model.select(query.having, query.lacking, keys.first, keys.last, query.limit)
  for (key, _) in selected { @model.write_flags(key, key, flag, _ => is_set) }
  Batch { count: selected.size, last_key: selected.last()?.0 }
}

fn Pair.expect_same_contents(self) {
  expect audited_rows(tree_of(@map), @has_exact_notes) == @model.rows
  expect tree_of(@map).last_copy == @last_copy
  expect @map.size == @model.rows.size and @map.height() == @model.height()
}

fn Pair.expect_same_at(self, key: u64) {
  row = @model.row(key)
  expect @map.get(key) == row?.value and @map.has(key) == (row is not none)
  for flag, mark in @marks {
    expect @map.has_mark(key, mark) == (row is some(found) and found.flags[flag])
  }
}

// Tries every way to ask for three of the flags, rule them out or ignore them, and then a search
// that names them all. With more than three, the size of the map decides which those are.
fn Pair.expect_same_searches(self, keys: KeyRange) {
  flags = List.filled_by(@marks.size, flag => model.Flag(flag))
  chosen = List.filled_by(min(flags.size, 3), n => flags[(@map.size + 5 * n) % flags.size])
  for having in subsets(chosen) {
    for lacking in subsets(chosen.filter(flag => not having.has(flag))) {
      @expect_same_search(having, lacking, keys)
    }
  }

  row = @model.rows.get(@map.size / 2) else return
  (having, lacking) =
    (flags.filter(flag => row.flags[flag]), flags.filter(flag => not row.flags[flag]))
  @expect_same_search(having, lacking, keys)
}

fn Pair.expect_same_search(self, having: [model.Flag], lacking: [model.Flag], keys: KeyRange) {
  scanned = @model.scan(having, lacking, keys.first, keys.last)
  (wanted, unwanted) = (having.map(flag => @marks[flag]), lacking.map(flag => @marks[flag]))
  expect @map.search(wanted, unwanted, keys).map(entry => (entry.key, Int(entry.value))) == scanned
  expect @map.first_key(wanted, unwanted, keys) == scanned.first()?.0
  expect @map.count(wanted, unwanted, keys) == scanned.size
  for limit in [scanned.size * 2 / 3, scanned.size + 1] {
    expect @map.count(wanted, unwanted, keys, limit) == min(limit, scanned.size)
  }
}

fn subsets(flags: [model.Flag]) -> List<List<model.Flag>> {
  var found: List<List<model.Flag>> = [[]]
  for flag in flags { found.append(found.map(subset => subset + [flag])) }
  found
}

test "the map agrees with a plain list after every edit" (
  steps: List<Step<Spot>>,
  first: Spot,
  last: Spot,
) {
  var pair = Pair.new(Eight.all)
  for step in steps {
    pair.take_step(step, spot => spot.key())
    pair.expect_same_contents()
  }

  pair.expect_same_searches(KeyRange.all())
  pair.expect_same_searches(KeyRange(first.key(), last.key()))
  for area in Area.all {
    for offset in 0..8 { pair.expect_same_at(area.start + u64(offset)) }
  }
}

// No Spot is near these keys, though a range can span them.
const quiet_keys = KeyRange { first: 1 << 20, last: (1 << 20) + 199 }

// Flag 0 is the copy's source, and flag 1 its target.
test "after a copy, a search skips the keys where no edit has named either mark" (
  steps: List<Step<Spot>>,
) {
  var pair = Pair.new(Eight.all)
  for key in quiet_keys.first..=quiet_keys.last {
    pair.take_step<u64>(:put(key, 0), same => same)
    if key % 2 == 0 { pair.take_step<u64>(:set_mark(key, 0), same => same) }
  }

  pair.take_step<u64>(:copy_mark_in(0, u64.max_value(), 0, 1), same => same)
  for step in steps {
    if not disturbs_quiet_keys(step) { pair.take_step(step, spot => spot.key()) }
  }

  lose_leaves_of(edit tree_of(edit pair.map), quiet_keys)
  pair.expect_same_search([0], [1], KeyRange.all())
}

// Only the latest copy of one mark to another across all keys is followed, whichever those are.
fn disturbs_quiet_keys(step: Step<Spot>) -> Bool {
  (keys, flag) = match step {
    :set_mark_in(first, last, flag)
      | :clear_mark_in(first, last, flag)
      | :copy_mark_in(first, last, _, flag) => (KeyRange(first.key(), last.key()), flag)
    :set_mark_where(query, flag) | :clear_mark_where(query, flag) =>
      (KeyRange(query.first.key(), query.last.key()), flag)
    :remove_where(query) =>
      return KeyRange(query.first.key(), query.last.key()).has(quiet_keys.first)
    else => return false
  }

  (flag <= 1 and keys.has(quiet_keys.first))
    or (step is :copy_mark_in(_, _, source, _) and source != flag and keys == KeyRange.all())
}

// A generated list of steps is too short to fill a node, or to mix many marks in one.
test "the map agrees with a plain list through a long run" {
  seed = each(0..4)
  compare_long_run(Flag.all, seed)
  compare_long_run(Eight.all, seed)
}

fn compare_long_run<M: Mark + Plain>(marks: [M], seed: Int) {
  var pair = Pair.new(marks), rng = random.new(seed)
  for round in 0..1000 {
    pair.take_random_step(edit rng, random_spot(edit rng).key(), random_spot(edit rng).key())
    pair.expect_same_contents()
    pair.expect_same_at(random_spot(edit rng).key())
    if round % 10 == 0 { pair.expect_same_searches(random_range(edit rng)) }
  }
}

test "the map agrees with a plain list when its leaves and a branch are full" {
  if each(true, false) { compare_full(Flag.all) } else { compare_full(Eight.all) }
}

fn compare_full<M: Mark + Plain>(marks: [M]) {
  var pair = Pair.new(marks), rng = random.new(1)
  var keys = List.filled_by(4200, n => u64(n))
  rng.shuffle(edit keys)
  for value, key in keys {
    expect pair.map.put(key, value) == pair.model.put(key, value)
  }

  for round in 0..100 {
    pair.take_random_step(edit rng, random_spot(edit rng).key(), random_spot(edit rng).key())
    pair.expect_same_contents()
    if round % 10 == 0 { pair.expect_same_searches(KeyRange.all()) }
  }

  for removed, key in keys {
    pair.take_step<u64>(:remove(key), same => same)
    if removed % 200 == 0 or pair.map.size < 100 { pair.expect_same_contents() }
  }
}

// Runs of keys overlap at many densities, so that parts of the tree fill up and thin out again.
test "the map agrees with a plain list as runs of keys come and go" {
  set_time_limit(120s)
  seed = each(0..6)
  if each(true, false) { compare_runs(Flag.all, seed) } else { compare_runs(Eight.all, seed) }
}

fn compare_runs<M: Mark + Plain>(marks: [M], seed: Int) {
  var pair = Pair.new(marks), rng = random.new(seed)
  for _ in 0..30 {
    keys = random_run(edit rng, near: pair.random_key(edit rng))
    is_removal = rng.below(3) == 0
    for value, key in keys {
      pair.take_step<u64>(if is_removal { :remove(key) } else { :put(key, value) }, same => same)
    }

    for _ in 0..12 {
      pair.take_random_step(edit rng, pair.random_key(edit rng), pair.random_key(edit rng))
    }

    pair.expect_same_contents()
    pair.expect_same_at(pair.random_key(edit rng))
    first = pair.random_key(edit rng)
    pair.expect_same_searches(KeyRange(first, first.saturating_add(u64(1) << rng.below(40))))
  }

  pair.expect_same_searches(KeyRange.all())
  while pair.model.rows.last() is some(largest) {
    pair.take_step(:remove(u64(largest.key)), same => same)
    expect pair.map.height() == pair.model.height()
    if pair.map.size % 64 == 0 { pair.expect_same_contents() }
  }
}

// Up to 200 evenly spaced keys, in order, in reverse or shuffled.
fn random_run(edit rng: random.Rng, near: u64) -> List<u64> {
  stride = if rng.below(2) == 0 { 1 } else { u64(1) << rng.below(58) }
  first = near -% stride * u64(rng.below(40))
  var keys = List.filled_by(1 + rng.below(200), n => first +% stride *% u64(n))
  match rng.below(4) {
    0 => keys.reverse()
    1 => rng.shuffle(edit keys)
    else => {}
  }

  keys
}

// This is usually a key that's in the map, and otherwise next to one, or somewhere new.
fn Pair.random_key(self, edit rng: random.Rng) -> u64 {
  if @model.rows.is_empty() or rng.below(8) == 0 { return u64(rng.below(1 << rng.below(62))) }
  @model.rows[rng.below(@model.rows.size)].key +% u64(rng.below(4) == 0)
}

fn random_spot(edit rng: random.Rng) -> Spot {
  Spot { area: Area.all[rng.below(Area.all.size)], offset: u8(rng.below(8)) }
}

fn random_range(edit rng: random.Rng) -> KeyRange {
  KeyRange(random_spot(edit rng).key(), random_spot(edit rng).key())
}

fn Pair.random_flag(self, edit rng: random.Rng) -> model.Flag { rng.below(@marks.size) }

fn Pair.take_random_step(edit self, edit rng: random.Rng, key: u64, last: u64) {
  flag = @random_flag(edit rng)
  step: Step<u64> = match rng.below(9) {
    0 => :put(key, rng.below(1000))
    1 => :update(key, rng.below(1000))
    2 => :remove(key)
    3 => :set_mark(key, flag)
    4 => :clear_mark(key, flag)
    5 => :set_mark_in(key, last, flag)
    6 => :clear_mark_in(key, last, flag)
    7 => :copy_mark_in(0, u64.max_value(), @random_flag(edit rng), flag)
    else => :copy_mark_in(key, last, @random_flag(edit rng), flag)
  }

  @take_step(step, same => same)
}

// These runs have the same low digits, so their branches compete for the same shortcuts.
test "the map agrees with a plain list as many branches come and go" {
  var pair = Pair.new(Flag.all), rng = random.new(1)
  starts = List.filled_by(24, n => u64(n % 4) << 30 | u64(n / 4) << 12)
  for round in 0..60 {
    start = starts[if round < starts.size { round } else { rng.below(starts.size) }]
    is_there = pair.map.has(start)
    for key in start..start + 66 {
      pair.take_step<u64>(if is_there { :remove(key) } else { :put(key, round) }, same => same)
    }

    for other in starts { pair.expect_same_at(other + 1) }
  }

  pair.expect_same_contents()
}

type One = only

// Keys one apart go from a bucket to a cluster and a block, and back to a cluster. Those further
// apart split their buckets and push them down, and the furthest are stored in two halves.
test "an entry keeps its own marks as it moves from one kind of leaf to another" {
  stride: u64 = each(1, 3, 64, 1 << 20, 1 << 40)
  is_shuffled = each(true, false)
  compare_moves(One.all, stride, is_shuffled)
  compare_moves(Flag.all, stride, is_shuffled)
  compare_moves(Eight.all, stride, is_shuffled)
}

fn compare_moves<M: Mark + Plain>(marks: [M], stride: u64, is_shuffled: Bool) {
  var pair = Pair.new(marks), rng = random.new(1), keys = List.filled_by(200, n => u64(n) * stride)
  if is_shuffled { rng.shuffle(edit keys) }
  for value, key in keys {
    pair.take_step<u64>(:put(key, value), same => same)
    for flag in 0..marks.size {
      if rng.below(2) == 0 { pair.take_step<u64>(:set_mark(key, flag), same => same) }
    }
  }

  pair.expect_same_searches(KeyRange.all())
  for removed, key in keys {
    if removed % 20 == 0 { pair.expect_same_contents() }
    pair.take_step<u64>(:remove(key), same => same)
  }
}

// The strides make blocks, clusters, shared buckets, buckets with a slot to themselves and far
// ones.
test "the map agrees with a plain list as searches select what to mark or remove" {
  stride: u64 = each(1, 3, 40, 64, 1 << 20, 1 << 55)
  seed = each(0..2)
  compare_selections(One.all, stride, seed)
  compare_selections(Flag.all, stride, seed)
  compare_selections(Eight.all, stride, seed)
}

fn compare_selections<M: Mark + Plain>(marks: [M], stride: u64, seed: Int) {
  var pair = Pair.new(marks), rng = random.new(seed)
  for round in 0..80 {
    if round % 10 == 0 {
      for n in 0..200 { pair.take_step<u64>(:put(u64(n) * stride, n), same => same) }
      pair.take_step<u64>(:put(u64(1) << rng.below(64), round), same => same)
    }

    for _ in 0..8 {
      pair.take_random_step(edit rng, pair.random_key(edit rng), pair.random_key(edit rng))
    }

    (query, flag) = (pair.random_query(edit rng), pair.random_flag(edit rng))
    step: Step<u64> = match rng.below(3) {
      0 => :set_mark_where(query, flag)
      1 => :clear_mark_where(query, flag)
      else => :remove_where(query)
    }

    pair.take_step(step, same => same)
    pair.expect_same_contents()
  }
}

fn Pair.random_query(self, edit rng: random.Rng) -> Query<u64> {
  Query {
    having: List.filled_by(rng.below(5) / 2, _ => @random_flag(edit rng)),
    lacking: List.filled_by(rng.below(5) / 2, _ => @random_flag(edit rng)),
    first: if rng.below(2) == 0 { 0 } else { @random_key(edit rng) },
    last: if rng.below(2) == 0 { max_key } else { @random_key(edit rng) },
    limit: rng.below(1 << rng.below(11)),
  }
}

// Each run is far from the others, so a removal releases the branch that its search has reached.
test "a removal goes on past the branches that it releases" {
  var pair = Pair.new(Flag.all), rng = random.new(each(0..4))
  for _ in 0..12 {
    for value, key in random_run(edit rng, near: u64(1) << rng.below(64)) {
      pair.take_step<u64>(:put(key, value), same => same)
    }
  }

  while not pair.map.is_empty() {
    first = if rng.below(4) == 0 { 0 } else { pair.random_key(edit rng) }
    query = Query<u64> { having: [], lacking: [], first, last: max_key, limit: rng.below(400) }
    pair.take_step(:remove_where(query), same => same)
    pair.expect_same_contents()
  }
}

// Entries move among keys of one stride, so that they leave and join each kind of leaf, and now and
// then to a key that's far away.
test "the map agrees with a plain list as entries move to free and taken keys" {
  stride: u64 = each(1, 3, 40, 64, 1 << 20, 1 << 55)
  compare_new_keys(One.all, stride)
  compare_new_keys(Flag.all, stride)
  compare_new_keys(Eight.all, stride)
}

fn compare_new_keys<M: Mark + Plain>(marks: [M], stride: u64) {
  var pair = Pair.new(marks), rng = random.new(1)
  for round in 0..300 {
    if round % 20 == 0 {
      for n in 0..200 {
        pair.take_step<u64>(:put(u64(n) * stride, 200 * round + n), same => same)
      }
    }

    pair.take_random_step(edit rng, pair.random_key(edit rng), pair.random_key(edit rng))
    new_key = if rng.below(8) == 0 {
      random_spot(edit rng).key()
    } else {
      u64(rng.below(300)) * stride
    }

    pair.take_step<u64>(:move(pair.random_key(edit rng), new_key), same => same)
    pair.expect_same_contents()
    if round % 30 == 0 { pair.expect_same_searches(KeyRange.all()) }
  }
}

// The new keys fill leaves and branches of their own, while the old ones drain theirs.
test "the map agrees with a plain list as a whole run of keys is renumbered" {
  var pair = Pair.new(Eight.all), rng = random.new(1), keys = List.filled_by(200, n => u64(n))
  for value, key in keys {
    pair.take_step<u64>(:put(key, value), same => same)
    pair.take_step<u64>(:set_mark(key, pair.random_flag(edit rng)), same => same)
  }

  pair.take_step<u64>(:set_mark_in(0, max_key, 7), same => same)
  pair.take_step<u64>(:copy_mark_in(0, max_key, 0, 1), same => same)
  pair.take_step<u64>(:set_mark_in(50, 70, 0), same => same)
  if each(true, false) { rng.shuffle(edit keys) }
  distance: u64 = each(200, 1 << 40, max_key - 199)
  for (old_start, new_start) in [(u64(0), distance), (distance, u64(0))] {
    for key in keys {
      pair.take_step<u64>(:move(old_start + key, new_start + key), same => same)
      pair.expect_same_contents()
    }
  }
}

// The map has a past, which includes earlier copies. Flag 0 is the last one's source, and flag 1
// its target. Whole runs of entries move, so that leaves and branches come and go.
test "after a copy and any moves, a search only has to enter the slots that lead to a match" (
  seed: Int,
  size: u8,
) {
  var pair = Pair.new(Flag.all), rng = random.new(seed)
  for key in random_run(edit rng, near: pair.random_key(edit rng)).first_items(size) {
    pair.take_step<u64>(:put(key, 0), same => same)
    if rng.below(2) == 0 { pair.take_step<u64>(:set_mark(key, 0), same => same) }
  }

  for _ in 0..6 {
    pair.take_random_step(edit rng, pair.random_key(edit rng), pair.random_key(edit rng))
  }

  pair.take_step<u64>(:put(pair.random_key(edit rng), 0), same => same)
  pair.take_step<u64>(:copy_mark_in(0, max_key, 0, 1), same => same)
  for (key, _) in pair.model.scan([], [0], 0, max_key) {
    if rng.below(16) == 0 { pair.take_step<u64>(:set_mark(key, 0), same => same) }
  }

  for _ in 0..3 {
    old_keys = pair.model.rows.map(row => row.key)
    for at, new_key in random_run(edit rng, near: pair.random_key(edit rng)) {
      pair.take_step<u64>(:move(old_keys.get(at) else break, new_key), same => same)
      if at % 8 == 0 { pair.expect_same_contents() }
    }

    pair.expect_same_contents()
  }
}

// This holds even where an earlier copy of a third mark has left some needless notes.
test "writing marks as they already are never gives a search more to enter" (seed: Int, size: u8) {
  var pair = Pair.new(Flag.all), rng = random.new(seed)
  for key in random_run(edit rng, near: pair.random_key(edit rng)).first_items(size) {
    pair.take_step<u64>(:put(key, 0), same => same)
    pair.take_step<u64>(:set_mark(key, pair.random_flag(edit rng)), same => same)
  }

  pair.take_step<u64>(:copy_mark_in(0, max_key, 0, 1), same => same)
  for _ in 0..20 {
    pair.take_random_step(edit rng, pair.random_key(edit rng), pair.random_key(edit rng))
    if pair.model.rows.is_empty() { return }

    notes = tree_of(pair.map).branches.items.map(branch => branch.drifted)
    pair.take_step(pair.random_idle_step(edit rng), same => same)
    pair.expect_same_contents()
    for index, branch in tree_of(pair.map).branches.items {
      expect branch.drifted & ~notes[index] == 0
    }
  }
}

// A step that names a flag, and changes it on no row.
fn Pair.random_idle_step(self, edit rng: random.Rng) -> Step<u64> {
  flag = @random_flag(edit rng)
  rows = @model.rows[rng.below(@model.rows.size)..]
  is_set = rows[0].flags[flag]
  alike = rows.find_where(row => row.flags[flag] != is_set) else rows.size
  (first, last) = (rows[0].key, rows[rng.below(alike)].key)
  query = Query<u64> { having: [], lacking: [], first, last, limit: rng.below(200) }
  match rng.below(5) {
    0 => if is_set { :set_mark(first, flag) } else { :clear_mark(first, flag) }
    1 => if is_set { :set_mark_in(first, last, flag) } else { :clear_mark_in(first, last, flag) }
    2 => if is_set { :set_mark_where(query, flag) } else { :clear_mark_where(query, flag) }
    3 => :copy_mark_in(first, @random_key(edit rng), flag, flag)
    else => :copy_mark_in(0, max_key, flag, flag)
  }
}
