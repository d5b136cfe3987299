// Tests what a search skips after dirty is copied to saving across all keys. A late block is one
// that's dirty and not saving.
//
// Skipping changes no answer, so most of these break the links that a search shouldn't follow. It
// then panics if it does. test/skipping.stet times the same thing on a million blocks.

import markmap { Batch, KeyRange, MarkMap }
import random
import ./fixtures { Eight, Flag, keys_of, max_key }
import ./generators { random_flag, random_idle_step, random_key, random_run, take_random_steps }
import ./pair { Pair, Spot, Step }
import ../tree/map { tree_of }
import ../tree/tree { lose_leaves_but, lose_leaves_of, lose_links }

// The summaries alone can't rule out a leaf here, since each has entries with and without each
// mark.
fn half_saving_blocks() -> MarkMap<Int, Flag> {
  var blocks = MarkMap<Int, Flag>.new()
  for key in 0..200 { blocks.put(u64(key), key) }
  for key in 0..200 by 2 { blocks.set_mark(u64(key), :dirty) }
  blocks.copy_mark_in(KeyRange.all(), source: :dirty, target: :saving)
  blocks
}

fn late_keys(blocks: MarkMap<Int, Flag>) -> List<u64> {
  keys_of(blocks.search(having: [:dirty], lacking: [:saving]))
}

// How many blocks are dirty, saving and pinned.
fn mark_counts(blocks: MarkMap<Int, Flag>) -> List<Int> {
  Flag.all.map(flag => blocks.count(having: [flag]))
}

// This panics if a search or a count looks below the root.
fn expect_no_late_block(take blocks: MarkMap<Int, Flag>) {
  lose_links(edit tree_of(edit blocks))
  expect late_keys(blocks) == [] and blocks.count(having: [:dirty], lacking: [:saving]) == 0
}

// This panics if the search enters any other leaf.
fn expect_one_late_block(take blocks: MarkMap<Int, Flag>, key: u64) {
  lose_leaves_but(edit tree_of(edit blocks), key)
  expect late_keys(blocks) == [key]
}

// Which calls skip.

test "after a copy, a search skips the branches where neither mark has changed since" {
  var blocks = half_saving_blocks()
  blocks.set_mark(1, :pinned)
  blocks.put(200, 200)
  blocks.remove(70)
  lose_links(edit tree_of(edit blocks))

  lacking: List<Flag> = each([:saving], [:saving, :pinned], [:pinned, :saving])
  expect keys_of(blocks.search(having: [:dirty], lacking: lacking)) == []
  expect blocks.first_key(having: [:dirty], lacking: lacking) is none
}

test "a count skips what a search skips" {
  var blocks = half_saving_blocks()
  lose_links(edit tree_of(edit blocks))
  expect blocks.count(having: [:pinned]) == 0
  expect blocks.count(having: [:dirty], lacking: [:saving]) == 0
}

test "marking skips what a search skips, and doesn't end the skipping after a copy" {
  var blocks = half_saving_blocks()
  blocks.set_mark_where(:pinned, having: [:dirty], limit: 70)
  blocks.set_mark_where(:dirty, having: [:saving])
  blocks.clear_mark_where(:dirty, keys: KeyRange(10, 140), limit: 20)
  blocks.clear_mark_where(:saving, lacking: [:dirty])
  blocks.set_mark_where(:saving, lacking: [:pinned], limit: 5)
  lose_links(edit tree_of(edit blocks))
  expect blocks.set_mark_where(:saving, having: [:dirty], lacking: [:saving]).count == 0
  expect blocks.clear_mark_where(:dirty, having: [:dirty], lacking: [:saving]).count == 0
}

test "a removal skips what a search skips, and doesn't end the skipping after a copy" {
  var blocks = half_saving_blocks()
  blocks.remove_where(lacking: [:dirty], limit: 40)
  blocks.remove_where(keys: KeyRange { first: 120 })
  lose_links(edit tree_of(edit blocks))
  expect blocks.remove_where(having: [:pinned]) == []
  expect blocks.remove_where(having: [:dirty], lacking: [:saving]) == []
}

test "the next copy forgets what was late for the last" {
  var blocks = half_saving_blocks()
  blocks.set_mark_in(KeyRange(63, 65), :dirty)
  expect late_keys(blocks) == [63, 65]
  blocks.copy_mark_in(KeyRange.all(), source: :dirty, target: :saving)
  expect_no_late_block(blocks)
}

// Which marks can be written without losing the skipping.

test "the skipping after a copy outlasts edits across a range that leave no new block to save" {
  var blocks = half_saving_blocks()
  blocks.set_mark_in(KeyRange(0, 2), :pinned)
  blocks.clear_mark_in(KeyRange(10, 140), :dirty)
  blocks.set_mark_in(KeyRange(150, 160), :saving)
  blocks.copy_mark_in(KeyRange(60, 199), source: :dirty, target: :saving)
  expect_no_late_block(blocks)
}

test "setting a mark that's set, or clearing one that's clear, costs none of the skipping" {
  var blocks = half_saving_blocks()
  by_range = each(false, true)
  for key in u64(0)..200 {
    if key % 2 == 0 {
      if by_range {
        blocks.set_mark_in(KeyRange(key, key), :dirty)
      } else {
        blocks.set_mark(key, :dirty)
      }
    } else {
      if by_range {
        blocks.clear_mark_in(KeyRange(key, key), :saving)
      } else {
        blocks.clear_mark(key, :saving)
      }
    }
  }

  blocks.set_mark(1, :dirty)
  expect_one_late_block(blocks, 1)
}

test "copying a mark onto itself costs none of the skipping" {
  var blocks = half_saving_blocks()
  flag = each(Flag.all)
  blocks.copy_mark_in(KeyRange { first: each(0, 1) }, source: flag, target: flag)
  blocks.set_mark(1, :dirty)
  expect_one_late_block(blocks, 1)
}

// Which moves can be made without losing it.

test "the skipping after a copy outlasts moves that leave no new block to save" {
  var blocks = half_saving_blocks()
  blocks.move(2, 200)
  blocks.move(71, 2)
  blocks.move(72, 130)
  blocks.move(133, 134)
  expect_no_late_block(blocks)
}

test "the skipping after a copy outlasts renumbering every block" {
  var blocks = half_saving_blocks()
  blocks.set_mark(1, :dirty)
  distance: u64 = each(4096, 1 << 24, 1 << 60)
  for key in 0..200 { blocks.move(u64(key), distance + u64(key)) }
  expect_one_late_block(blocks, distance + 1)
}

test "a late block that's moved doesn't cost the skipping where it has been" {
  var blocks = half_saving_blocks()
  blocks.set_mark(1, :dirty)
  blocks.move(1, 65)
  blocks.move(65, 129)
  expect_one_late_block(blocks, 129)
}

test "a block that's being saved can replace a clean one, and keep the skipping" {
  var blocks = half_saving_blocks()
  blocks.move(2, 65)
  expect_no_late_block(blocks)
}

test "the skipping after a copy outlasts a move of the only entry" {
  var blocks = MarkMap<Int, Flag>.new()
  blocks.put(7, 7)
  blocks.copy_mark_in(KeyRange.all(), source: :dirty, target: :saving)
  blocks.move(7, 8)
  blocks.put(9, 9)
  blocks.set_mark(9, :saving)
  blocks.set_mark_where(:dirty, having: [:saving])
  expect_no_late_block(blocks)
}

// What's found while a search skips.

test "a narrower copy of a third mark onto the target makes late blocks within its range" {
  var blocks = half_saving_blocks()
  blocks.set_mark_in(KeyRange(0, 99), :pinned)
  blocks.copy_mark_in(KeyRange(90, 105), source: :pinned, target: :saving)
  expect late_keys(blocks) == [100, 102, 104]
  expect mark_counts(blocks) == [100, 102, 100]
}

test "the late blocks are still found after a copy of other marks across all keys" {
  var blocks = half_saving_blocks()
  blocks.set_mark(1, :dirty)
  blocks.copy_mark_in(KeyRange.all(), source: :saving, target: :pinned)
  blocks.set_mark(199, :dirty)
  blocks.clear_mark(64, :saving)
  expect late_keys(blocks) == [1, 64, 199]
  expect keys_of(blocks.search(having: [:pinned], lacking: [:saving])) == [64]
  expect keys_of(blocks.search(having: [:saving], lacking: [:pinned])) == []
}

test "an edit across a backward range changes nothing" {
  var blocks = half_saving_blocks()
  backward = KeyRange(150, 50)
  blocks.set_mark_in(backward, :pinned)
  blocks.clear_mark_in(backward, :dirty)
  blocks.copy_mark_in(backward, source: :pinned, target: :saving)
  expect mark_counts(blocks) == [100, 100, 0]
  expect_no_late_block(blocks)
}

test "a copy of a whole map has late blocks of its own" {
  var first = half_saving_blocks(), second = copy first
  second.set_mark(1, :dirty)
  second.move(1, 5000)
  first.remove_where(keys: KeyRange { first: 64 })
  expect first.size == 64 and first.height() == 1 and first.get(1) == 1
  expect second.size == 200 and second.height() == 3 and second.get(5000) == 1
  expect_no_late_block(first)
  expect late_keys(second) == [5000]
}

test "a search for the late blocks may name a mark twice" {
  var blocks = half_saving_blocks()
  blocks.set_mark_in(KeyRange(61, 67), :dirty)
  expect keys_of(blocks.search(having: [:dirty, :dirty], lacking: [:saving, :pinned, :saving]))
    == [61, 63, 65, 67]
}

test "batches of late blocks end at the largest key, and leave one that's made behind them" {
  var blocks = half_saving_blocks(), keys = KeyRange.all()
  blocks.clear_mark_in(KeyRange.all(), :saving)
  blocks.move(198, max_key)
  expect mark_batch(edit blocks, edit keys) == Batch { count: 50, last_key: 98 }
  blocks.set_mark(1, :dirty)
  expect mark_batch(edit blocks, edit keys) == Batch { count: 50, last_key: max_key }
  expect mark_batch(edit blocks, edit keys) == Batch { count: 0, last_key: none }
  expect_one_late_block(blocks, 1)
}

fn mark_batch(edit blocks: MarkMap<Int, Flag>, edit keys: KeyRange) -> Batch {
  batch =
    blocks.set_mark_where(:saving, having: [:dirty], lacking: [:saving], keys: keys, limit: 50)
  if batch.last_key is some(last_key) { keys = keys.after(last_key) }
  batch
}

// The skipping, after generated edits.

// No Spot is near these keys, though a range can span them.
const quiet_keys = KeyRange { first: 1 << 20, last: (1 << 20) + 199 }

// Flag 0 is the copy's source, and flag 1 its target.
test "after a copy, a search skips the keys where no edit has named either mark" (
  steps: List<Step<Spot>>,
) {
  var pair = Pair.new(Eight.all)
  for key in quiet_keys.first..=quiet_keys.last {
    pair.take_step(:put(key, 0))
    if key % 2 == 0 { pair.take_step(:set_mark(key, 0)) }
  }

  pair.take_step(:copy_mark_in(0, u64.max_value(), 0, 1))
  for step in steps {
    if not disturbs_quiet_keys(step) { pair.take_step_at_spots(step) }
  }

  lose_leaves_of(edit tree_of(edit pair.map), quiet_keys)
  pair.expect_same_search([0], [1], KeyRange.all())
}

// Only the latest copy of one mark to another across all keys is followed, whichever those are.
fn disturbs_quiet_keys(step: Step<Spot>) -> Bool {
  (keys, flag) = match step {
    :set_mark_in(first, last, flag)
      | :clear_mark_in(first, last, flag)
      | :copy_mark_in(first, last, _, flag) => (KeyRange(first.key(), last.key()), flag)
    :set_mark_where(query, flag) | :clear_mark_where(query, flag) =>
      (KeyRange(query.first.key(), query.last.key()), flag)
    :remove_where(query) =>
      return KeyRange(query.first.key(), query.last.key()).has(quiet_keys.first)
    else => return false
  }

  (flag <= 1 and keys.has(quiet_keys.first))
    or (step is :copy_mark_in(_, _, source, _) and source != flag and keys == KeyRange.all())
}

// The map has a past, which includes earlier copies. Flag 0 is the last one's source, and flag 1
// its target. Whole runs of entries move, so that leaves and branches come and go.
test "after a copy and any moves, a search only has to enter the slots that lead to a match" (
  seed: Int,
  size: u8,
) {
  var pair = Pair.new(Flag.all), rng = random.new(seed)
  for key in random_run(edit rng, near: random_key(pair, edit rng)).first_items(size) {
    pair.take_step(:put(key, 0))
    if rng.below(2) == 0 { pair.take_step(:set_mark(key, 0)) }
  }

  take_random_steps(edit pair, edit rng, 12)
  pair.take_step(:put(random_key(pair, edit rng), 0))
  pair.take_step(:copy_mark_in(0, max_key, 0, 1))
  for (key, _) in pair.model.scan([], [0], 0, max_key) {
    if rng.below(16) == 0 { pair.take_step(:set_mark(key, 0)) }
  }

  for _ in 0..3 {
    old_keys = pair.model.rows.map(row => row.key)
    for at, new_key in random_run(edit rng, near: random_key(pair, edit rng)) {
      pair.take_step(:move(old_keys.get(at) else break, new_key))
      if at % 8 == 0 { pair.expect_same_contents() }
    }

    pair.expect_same_contents()
  }
}

// This holds even where an earlier copy of a third mark has left some needless notes.
test "writing marks as they already are never gives a search more to enter" (seed: Int, size: u8) {
  var pair = Pair.new(Flag.all), rng = random.new(seed)
  for key in random_run(edit rng, near: random_key(pair, edit rng)).first_items(size) {
    pair.take_step(:put(key, 0))
    pair.take_step(:set_mark(key, random_flag(pair, edit rng)))
  }

  pair.take_step(:copy_mark_in(0, max_key, 0, 1))
  for _ in 0..40 {
    take_random_steps(edit pair, edit rng, 1)
    if pair.model.rows.is_empty() { return }

    notes = tree_of(pair.map).branches.items.map(branch => branch.notes)
    pair.take_step(random_idle_step(pair, edit rng))
    pair.expect_same_contents()
    for index, branch in tree_of(pair.map).branches.items {
      expect branch.notes & ~notes[index] == 0
    }
  }
}
