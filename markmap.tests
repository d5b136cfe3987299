// Plain examples of each call. tests/skipping.tests has the tests of the skipping after a copy, and
// tests/comparisons.tests checks generated edits against a plain list.

import ./tests/fixtures { Eight, Flag, keys_of, max_key }
import ./tree/map { tree_of }

// An entry's key, value and marks.
type Block = (u64, Text, List<Flag>)

// Most of these tests start from a map of these.
const sample_rows: List<Block> = [
  (1, "a", []),
  (2, "b", [:dirty]),
  (3, "c", [:dirty, :pinned]),
  (64, "d", [:dirty, :saving]),
  (65, "e", [:pinned]),
  (5000, "f", [:dirty]),
  (max_key, "g", [:dirty]),
]

// They're put in reverse, so that a search has to be in key order and not in that one.
fn sample_blocks() -> MarkMap<Text, Flag> { blocks_of(sample_rows.reversed()) }

fn blocks_of(rows: [Block]) -> MarkMap<Text, Flag> {
  var blocks = MarkMap<Text, Flag>.new()
  for (key, letter, flags) in rows {
    blocks.put(key, letter)
    for flag in flags { blocks.set_mark(key, flag) }
  }

  blocks
}

fn flags_of(blocks: MarkMap<Text, Flag>, key: u64) -> List<Flag> {
  Flag.all.filter(flag => blocks.has_mark(key, flag))
}

fn rows_of(blocks: MarkMap<Text, Flag>) -> List<Block> {
  blocks.search().map(entry => (entry.key, "{entry.value}", flags_of(blocks, entry.key)))
}

fn pairs_of(entries: Search<Text>) -> List<(u64, Text)> {
  entries.map(entry => (entry.key, "{entry.value}"))
}

// Calls on one entry.

test "a key gives back the last value that was put under it" {
  var blocks = MarkMap<Text, Flag>.new()
  expect blocks.put(7, "first") is none
  expect blocks.put(7, "second") == "first"
  expect blocks.get(7) == "second" and blocks.size == 1
  expect blocks.remove(7) == "second"
  expect blocks.remove(7) is none and not blocks.has(7) and blocks.is_empty()
}

test "a key that's too large for the tree isn't mistaken for one with the same low digits" {
  var blocks = MarkMap<Text, Flag>.new()
  blocks.put(7, "low")
  expect blocks.get(64 + 7) is none and blocks.remove(64 + 7) is none
}

test "the height follows the largest key, up and down" {
  var blocks = MarkMap<Text, Flag>.new()
  heights: List<(u64, Int)> = [(0, 1), (63, 1), (64, 2), (4095, 2), (4096, 3), (max_key, 11)]
  for (key, height) in heights {
    blocks.put(key, "")
    expect blocks.height() == height
  }

  for (key, height) in reverse heights {
    expect blocks.height() == height
    blocks.remove(key)
  }

  expect blocks.height() == 0 and tree_of(blocks).is_empty()
}

test "a value that's none is still an entry" {
  var blocks = MarkMap<Int?, Flag>.new()
  blocks.put(100, none)
  expect blocks.put(100, none) is some(none) and blocks.has(100) and blocks.size == 1
  expect blocks.remove(100) is some(none) and blocks.size == 0
}

test "marks outlast a new value, but vanish with their entry" {
  var blocks = sample_blocks()
  (key, _, flags) = each(sample_rows)
  blocks.set_mark(key, :dirty)
  blocks.put(key, "changed")
  expect flags_of(blocks, key) == Flag.all.filter(flag => flag == :dirty or flags.has(flag))
  blocks.remove(key)
  expect flags_of(blocks, key) == []
  blocks.put(key, "back again")
  expect flags_of(blocks, key) == []
}

test "a value can be edited in place, and the editor's failure is passed on" {
  var blocks = sample_blocks()
  expect blocks.update(5000, (edit text) => text.add("!")) and blocks.get(5000) == "f!"
  expect not blocks.update(5001, (edit text) => text.add("!"))
  expect blocks.update(3, _ => { fail ReadOnly {} }) fails ReadOnly {}
  expect blocks.get(3) == "c"
}

test "an editor that fails partway keeps its edits, and every mark stays" {
  var blocks = sample_blocks()
  expect blocks.update(5000, (edit text) => {
    text.add("!")
    fail ReadOnly {}
  }) fails ReadOnly {}

  expect blocks.get(5000) == "f!"
  for (key, _, flags) in sample_rows { expect flags_of(blocks, key) == flags }
  expect keys_of(blocks.search(having: [:dirty], lacking: [:saving, :pinned])) == [2, 5000, max_key]
}

data ReadOnly {}

test "a key that isn't in the map can't be marked" {
  var blocks = sample_blocks()
  expect blocks.set_mark(4, :dirty) fails NoEntry { key: 4 }
  blocks.put(4, "late")
  expect not blocks.has_mark(4, :dirty)
}

test "a missing key has no mark, even in a branch whose entries all have it" {
  var blocks = sample_blocks()
  blocks.set_mark_in(KeyRange.all(), :dirty)
  expect not blocks.has_mark(each(5001, max_key - 1), :dirty)
}

test "a move and a mark fail in the same words, which fit both" {
  var blocks = MarkMap<Text, Flag>.new()
  expect blocks.move(7, 1) fails NoEntry { key: 7 }
  expect blocks.set_mark(7, :dirty) fails NoEntry { key: 7 }
  expect "{NoEntry { key: 7 }}" == "there's no entry at key 7"
}

// Searching.

test "a search finds the blocks that are changed and aren't being saved, in key order" {
  blocks = sample_blocks()
  expect keys_of(blocks.search(having: [:dirty], lacking: [:saving])) == [2, 3, 5000, max_key]
  expect keys_of(blocks.search(having: [:dirty, :saving])) == [64]
  expect keys_of(blocks.search(lacking: [:dirty])) == [1, 65]
  expect keys_of(blocks.search(having: [:dirty], lacking: [:dirty])) == []
  expect rows_of(blocks) == sample_rows
}

test "a range includes both of its ends, and is empty if they're backward" {
  blocks = sample_blocks()
  expect keys_of(blocks.search(keys: KeyRange(3, 5000))) == [3, 64, 65, 5000]
  expect keys_of(blocks.search(keys: KeyRange { first: 66 })) == [5000, max_key]
  expect keys_of(blocks.search(keys: KeyRange(65, 64))) == []
}

test "a search ends after the largest possible key, and stays ended" {
  var blocks = MarkMap<Text, Flag>.new()
  blocks.put(0, "first")
  blocks.put(max_key, "last")
  var entries = blocks.search()
  expect entries.next()?.key == 0 and entries.next()?.key == max_key
  expect entries.next() is none and entries.next() is none
  expect blocks.first_key(keys: KeyRange.all().after(max_key)) is none
}

test "a loop over first_key can edit the map as it goes" {
  var blocks = sample_blocks(), keys = KeyRange.all()
  while blocks.first_key(lacking: [:pinned], keys: keys) is some(key) {
    blocks.remove(key)
    keys = keys.after(key)
  }

  expect keys_of(blocks.search()) == [3, 65]
}

// Setting, clearing and copying a mark across a range.

test "an edit across a range only reaches the entries that are in it at the time" {
  var blocks = sample_blocks()
  blocks.set_mark_in(KeyRange(2, 5000), :pinned)
  blocks.put(66, "late")
  expect keys_of(blocks.search(having: [:pinned])) == [2, 3, 64, 65, 5000]
  blocks.clear_mark_in(KeyRange(3, 4999), :pinned)
  expect keys_of(blocks.search(having: [:pinned])) == [2, 5000]
}

test "a copy captures that moment" {
  var blocks = sample_blocks()
  blocks.copy_mark_in(KeyRange.all(), source: :dirty, target: :saving)
  blocks.set_mark(1, :dirty)
  blocks.clear_mark(3, :dirty)
  expect keys_of(blocks.search(having: [:saving])) == [2, 3, 64, 5000, max_key]
}

test "a copy replaces the target inside its range, and leaves it alone outside" {
  var blocks = sample_blocks()
  blocks.set_mark_in(KeyRange.all(), :saving)
  blocks.copy_mark_in(KeyRange(2, 5000), source: :pinned, target: :saving)
  expect keys_of(blocks.search(having: [:saving])) == [1, 3, 65, max_key]
}

test "after a copy, a search finds the entries that gain its source or lose its target" {
  var blocks = sample_blocks()
  blocks.remove(max_key)
  blocks.copy_mark_in(KeyRange.all(), source: :dirty, target: :saving)
  expect keys_of(blocks.search(having: [:dirty], lacking: [:saving])) == []
  blocks.set_mark(65, :dirty)
  blocks.clear_mark(5000, :saving)
  blocks.put(1 << 40, "a taller tree")
  expect keys_of(blocks.search(having: [:dirty], lacking: [:saving])) == [65, 5000]
  blocks.set_mark_in(KeyRange(1 << 40, 1 << 40), :dirty)
  expect keys_of(blocks.search(having: [:dirty], lacking: [:saving])) == [65, 5000, 1 << 40]
}

// Counting, marking and removing what a search finds.

test "a count is of what a search finds, up to a limit" {
  blocks = sample_blocks()
  expect blocks.count() == 7 and blocks.count(having: [:dirty]) == 5
  expect blocks.count(having: [:dirty], limit: 2) == 2
  expect blocks.count(having: [:dirty], limit: each(5, 9, Int.max_value())) == 5
  expect blocks.count(having: [:dirty], keys: KeyRange(3, 64)) == 2
  expect blocks.count(having: [:dirty], lacking: [:saving, :pinned]) == 3
}

test "a count that selects nothing is zero" {
  blocks = sample_blocks()
  expect blocks.count(having: [:dirty], lacking: [:dirty]) == 0
  expect blocks.count(keys: KeyRange(65, 2)) == 0 and blocks.count(limit: 0) == 0
  expect MarkMap<Text, Flag>.new().count() == 0
}

// These are in 8 blocks, a cluster, and 61 more blocks, of which the last 6 have another branch.
test "a count goes along a row of blocks, and can start or stop inside any of them" {
  var blocks = MarkMap<Text, Flag>.new()
  keys = List.filled_by(70 * 64, n => u64(n)).filter(key => key != 520)
  for key in keys { blocks.put(key, "") }

  // No entry of the third block is both dirty and pinned.
  wanted = keys.filter(key => key % 3 == 0 and key / 64 != 2)
  for key in keys {
    blocks.set_mark(key, if key % 3 == 0 { :dirty } else { :pinned })
  }

  for key in wanted { blocks.set_mark(key, :pinned) }

  first: u64 = each(0, 65, 4000)
  for last in [0, 70, 191, 192, 600, 4095, 4096, 4400, max_key] {
    range = KeyRange(first, last)
    for limit in [1, 22, 23, 200, 5000] {
      expect blocks.count(having: [:dirty, :pinned], keys: range, limit: limit)
        == min(limit, wanted.count(key => range.has(key)))
    }
  }
}

expect Limit.of(-1) is none and Limit.of(0) == 0

test "each batch of a mark that's selected by goes on to the entries that the last one left" {
  var blocks = sample_blocks()
  expect start_batch(edit blocks) == Batch { count: 2, last_key: 5000 }
  expect keys_of(blocks.search(having: [:saving])) == [2, 64, 5000]
  expect start_batch(edit blocks) == Batch { count: 1, last_key: max_key }
  expect start_batch(edit blocks) == Batch { count: 0, last_key: none }
}

fn start_batch(edit blocks: MarkMap<Text, Flag>) -> Batch {
  blocks.set_mark_where(:saving, having: [:dirty], lacking: [:saving, :pinned], limit: 2)
}

test "an entry that already has the mark counts toward the report and the limit" {
  var blocks = sample_blocks()
  expect blocks.set_mark_where(:saving, having: [:dirty], limit: 3)
    == Batch { count: 3, last_key: 64 }
  expect keys_of(blocks.search(having: [:saving])) == [2, 3, 64]
}

test "clearing a mark from what a search finds leaves the other entries and marks alone" {
  var blocks = sample_blocks()
  expect blocks.clear_mark_where(
    :dirty,
    having: [:dirty],
    lacking: [:pinned],
    keys: KeyRange(0, 5000),
  ) == Batch { count: 3, last_key: 5000 }
  expect keys_of(blocks.search(having: [:dirty])) == [3, max_key]
  expect blocks.has_mark(64, :saving)
}

test "marking nothing is no failure" {
  var blocks = sample_blocks(), empty = MarkMap<Text, Flag>.new()
  nothing = Batch { count: 0, last_key: none }
  expect blocks.set_mark_where(:saving, limit: 0) == nothing
  expect blocks.set_mark_where(:saving, keys: KeyRange(65, 2)) == nothing
  expect blocks.clear_mark_where(:saving, having: [:dirty], lacking: [:dirty]) == nothing
  expect empty.set_mark_where(:saving) == nothing and empty.clear_mark_where(:saving) == nothing
  expect keys_of(blocks.search(having: [:saving])) == [64]
}

test "entries that are marked by a search don't join an earlier copy, and are found after it" {
  var blocks = sample_blocks()
  blocks.copy_mark_in(KeyRange.all(), source: :dirty, target: :saving)
  expect blocks.set_mark_where(:dirty, lacking: [:dirty]) == Batch { count: 2, last_key: 65 }
  expect keys_of(blocks.search(having: [:saving])) == [2, 3, 64, 5000, max_key]
  expect keys_of(blocks.search(having: [:dirty], lacking: [:saving])) == [1, 65]
  blocks.clear_mark_where(:saving, having: [:pinned])
  expect keys_of(blocks.search(having: [:dirty], lacking: [:saving])) == [1, 3, 65]
}

test "a removal gives back its entries in key order, takes their marks and lowers the tree" {
  var blocks = sample_blocks()
  expect blocks.height() == 11
  expect blocks.remove_where(lacking: [:dirty, :pinned]) == [(1, "a")]
  expect blocks.remove_where(keys: KeyRange(64, max_key))
    == [(64, "d"), (65, "e"), (5000, "f"), (max_key, "g")]
  expect blocks.size == 2 and blocks.height() == 1
  blocks.put(64, "back again")
  expect Flag.all.all(flag => not blocks.has_mark(64, flag))
}

test "a removal stops at its limit, or can empty the map" {
  var blocks = sample_blocks()
  expect blocks.remove_where(limit: 0) == [] and blocks.size == 7
  expect blocks.remove_where(keys: KeyRange(65, 2)) == []
  expect blocks.remove_where(having: [:dirty], lacking: [:dirty]) == []
  expect blocks.remove_where(having: [:dirty], limit: 2) == [(2, "b"), (3, "c")]
  expect blocks.remove_where() == [(1, "a"), (64, "d"), (65, "e"), (5000, "f"), (max_key, "g")]
  expect blocks.size == 0 and blocks.height() == 0 and tree_of(blocks).is_empty()
  expect blocks.remove_where() == []
}

unique type Buffer { id: Int }

test "a removal gives back values that can't be copied" {
  var buffers = MarkMap<Buffer, Flag>.new(), released = List<(u64, Int)>()
  for id in 0..3 { _ = buffers.put(u64(id) * 100, Buffer { id }) }
  for (key, buffer) in buffers.remove_where(limit: 2) { released.push((key, buffer.id)) }
  expect released == [(0, 0), (100, 1)] and buffers.size == 1
}

// Moving an entry.

test "a move to a free key takes the value and the marks along" {
  var blocks = sample_blocks()
  expect blocks.move(3, 10) is none
  expect not blocks.has(3) and blocks.size == 7
  expect blocks.get(10) == "c" and flags_of(blocks, 10) == [:dirty, :pinned]
  blocks.put(3, "back again")
  expect flags_of(blocks, 3) == []
}

test "a search and a count find a moved entry at its new key" {
  var blocks = sample_blocks()
  blocks.move(2, 6000)
  expect pairs_of(blocks.search(having: [:dirty]))
    == [(3, "c"), (64, "d"), (5000, "f"), (6000, "b"), (max_key, "g")]
  expect blocks.count(having: [:dirty], keys: KeyRange(0, 63)) == 1
}

test "a move to a taken key gives back the value that was there" {
  var blocks = sample_blocks()
  expect blocks.move(3, 1) == "a"
  expect not blocks.has(3) and blocks.size == 6
  expect blocks.get(1) == "c" and flags_of(blocks, 1) == [:dirty, :pinned]
}

test "the marks of an entry that a move replaces vanish with it" {
  var blocks = sample_blocks()
  expect blocks.move(1, 3) == "c" and flags_of(blocks, 3) == []
  expect blocks.move(65, 5000) == "f" and flags_of(blocks, 5000) == [:pinned]
  expect keys_of(blocks.search(having: [:dirty])) == [2, 64, max_key]
}

test "a move from a key with no entry fails, and changes nothing" {
  var blocks = sample_blocks()
  blocks.remove(max_key)
  expect blocks.move(7, each(1, 7, 8, max_key)) fails NoEntry { key: 7 }
  expect rows_of(blocks) == sample_rows[..6] and blocks.size == 6 and blocks.height() == 3
}

test "a move to the same key changes nothing" {
  var blocks = sample_blocks()
  expect blocks.move(3, 3) is none
  expect rows_of(blocks) == sample_rows and blocks.size == 7
}

test "a move can go any distance either way, and the height follows it" {
  var blocks = sample_blocks()
  blocks.remove(max_key)
  blocks.move(65, max_key)
  blocks.move(64, 0)
  expect pairs_of(blocks.search())
    == [(0, "d"), (1, "a"), (2, "b"), (3, "c"), (5000, "f"), (max_key, "e")]
  expect keys_of(blocks.search(having: [:pinned])) == [3, max_key] and blocks.height() == 11
  blocks.move(max_key, 4)
  blocks.move(5000, 5)
  expect blocks.height() == 1
}

test "a map's only entry can be moved" {
  var blocks = blocks_of([(max_key, "a", [:dirty])])
  expect blocks.move(max_key, 0) is none
  expect rows_of(blocks) == [(0, "a", [:dirty])] and blocks.size == 1 and blocks.height() == 1
}

test "a moved entry stays in a copy or out of it, whatever was at its new key" {
  var blocks = sample_blocks()
  blocks.copy_mark_in(KeyRange.all(), source: :dirty, target: :saving)
  blocks.set_mark(1, :dirty)
  blocks.set_mark(65, :dirty)
  blocks.move(1, 5000)
  blocks.move(65, 4999)
  blocks.move(2, 65)
  expect keys_of(blocks.search(having: [:saving])) == [3, 64, 65, max_key]
  expect keys_of(blocks.search(having: [:dirty], lacking: [:saving])) == [4999, 5000]
}

test "a move takes values that can't be copied, and values that are none" {
  var buffers = MarkMap<Buffer, Flag>.new(), holes = MarkMap<Int?, Flag>.new()
  for id in 0..2 { _ = buffers.put(u64(id), Buffer { id }) }
  expect buffers.move(0, 100) is none and buffers.move(100, 1)?.id == 1
  expect buffers.get(1)?.id == 0 and buffers.size == 1

  for key in 0..2 { holes.put(u64(key), none) }
  expect holes.move(0, 100) is none and holes.move(100, 1) is some(none)
  expect holes.has(1) and holes.size == 1
}

test "a boxed page comes whole through a move and a removal" {
  var pages = MarkMap<Box<[u8; 4096]>, Flag>.new()
  for key in 0..200 { pages.put(u64(key), page_of(u8(key))) }
  pages.set_mark(7, :dirty)
  expect pages.move(7, 130) == page_of(130) and pages.size == 199
  expect pages.remove_where(having: [:dirty]) == [(130, page_of(7))] and pages.size == 198
}

fn page_of(byte: u8) -> Box<[u8; 4096]> { Box.of([byte; 4096]) }

// The number of marks.

test "each of eight marks is separate, and is kept as the tree grows and shrinks" {
  var blocks = MarkMap<Text, Eight>.new()
  mark = each(Eight.all)
  blocks.put(1, "marked")
  blocks.set_mark(1, mark)
  blocks.put(1 << 40, "far")
  expect Eight.all.filter(other => blocks.has_mark(1, other)) == [mark]
  expect keys_of(blocks.search(having: [mark])) == [1]
  expect keys_of(blocks.search(lacking: [mark])) == [1 << 40]
  blocks.remove(1 << 40)
  expect Eight.all.filter(other => blocks.has_mark(1, other)) == [mark]
}

expect checked_mark_count("Nine", 9) fails Refused { .. }
