// Runs the built package on millions of blocks, and checks what it finds against a scan of a list.

import markmap { Batch, KeyRange, MarkMap }
import random

const block_count = 4_000_000

type Flag = dirty | saving | pinned
type Blocks = MarkMap<Int, Flag>

// What the map should hold under a key. The value is the block's position in the list.
data Block { key: u64, is_present: Bool = true, is_dirty: Bool = false, is_saving: Bool = false }

fn main() {
  var rng = random.new(1)
  check(List.filled_by(block_count, n => Block { key: u64(n) }), edit rng)
  check(scattered_blocks(edit rng, max_gap_bits: 15), edit rng)
  check(scattered_blocks(edit rng, max_gap_bits: 46), edit rng)
  check_large_batch()
  check_large_move()
}

// One batch marks a million blocks, and one removal takes half a million.
fn check_large_batch() {
  var blocks = Blocks.new()
  for n in 0..block_count { blocks.put(u64(n), n) }
  for n in 0..block_count by 2 { blocks.set_mark(u64(n), :dirty) }
  for n in 0..block_count by 10 { blocks.set_mark(u64(n), :pinned) }

  batch = blocks.set_mark_where(:saving, having: [:dirty], lacking: [:pinned], limit: 1_000_000)
  if batch != Batch { count: 1_000_000, last_key: 2_499_998 } { panic("the batch is misreported") }
  if blocks.count(having: [:dirty], lacking: [:saving]) != 1_000_000 {
    panic("the batch didn't leave a million dirty blocks")
  }

  removed = blocks.remove_where(lacking: [:dirty], keys: KeyRange { first: 3_000_000 })
  if removed != List.filled_by(500_000, n => (u64(3_000_001 + 2 * n), 3_000_001 + 2 * n)) {
    panic("the removal didn't give back the last clean blocks")
  }

  if blocks.size != 3_500_000 { panic("the size doesn't follow the removal") }
}

// A million blocks each get a new number, and keep their values and marks.
fn check_large_move() {
  var blocks = Blocks.new()
  for n in 0..1_000_000 { blocks.put(u64(n), n) }
  for n in 0..1_000_000 by 1000 { blocks.set_mark(u64(n), :dirty) }
  for n in 0..1_000_000 {
    if blocks.move(u64(n), u64(n) + 2_000_000) is not none { panic("a free key gave back a value") }
  }

  if blocks.size != 1_000_000 { panic("the moves changed the size") }
  if blocks.count(keys: KeyRange(0, 1_999_999)) != 0 { panic("an old key still has an entry") }
  dirty = blocks.search(having: [:dirty]).map(entry => (entry.key, Int(entry.value)))
  if dirty != List.filled_by(1000, n => (u64(2_000_000 + 1000 * n), 1000 * n)) {
    panic("the dirty blocks aren't at their new keys")
  }
}

// Runs of consecutive keys, with lone keys between them, in key order.
fn scattered_blocks(edit rng: random.Rng, max_gap_bits: Int) -> List<Block> {
  var key: u64 = 0, left_in_run = 0
  List.filled_by(block_count, _ => {
    if left_in_run == 0 and rng.below(200) == 0 { left_in_run = 16 + rng.below(4081) }
    key += 1 + if left_in_run > 0 { 0 } else { u64(rng.below(1 << rng.below(max_gap_bits + 1))) }
    left_in_run = max(left_in_run - 1, 0)
    Block { key }
  })
}

fn check(take plain: List<Block>, edit rng: random.Rng) {
  var blocks = Blocks.new()
  for position, block in plain { blocks.put(block.key, position) }

  for round in 0..12 {
    edit_ranges(edit blocks, edit plain, edit rng, copies_all: round % 3 == 2)
    for _ in 0..100_000 { edit_a_block(edit blocks, edit plain, edit rng) }
    if round % 2 == 1 { edit_selections(edit blocks, edit plain, edit rng) }
    compare(blocks.search(), plain, _ => true)
    compare(blocks.search(having: [:saving]), plain, block => block.is_saving)
    compare(blocks.search(lacking: [:dirty]), plain, block => not block.is_dirty)
    compare(
      blocks.search(having: [:dirty], lacking: [:saving]),
      plain,
      block => block.is_dirty and not block.is_saving,
    )
  }

  for position, block in plain {
    expected: Int? = if block.is_present { position } else { none }
    if blocks.get(block.key) != expected or blocks.remove(block.key) != expected {
      panic("a key doesn't have the value that was put under it")
    }
  }

  if blocks.size != 0 or blocks.first_key() is not none { panic("an entry outlived its removal") }
}

// Sets or clears a mark across one range, and then copies it across another.
fn edit_ranges(edit blocks: Blocks, edit plain: [Block], edit rng: random.Rng, copies_all: Bool) {
  marked = random_range(plain, edit rng)
  is_dirty = rng.below(2) == 0
  if is_dirty { blocks.set_mark_in(marked, :dirty) } else { blocks.clear_mark_in(marked, :dirty) }

  copied = if copies_all { KeyRange.all() } else { random_range(plain, edit rng) }
  blocks.copy_mark_in(copied, source: :dirty, target: :saving)
  for edit block in plain {
    if marked.first <= block.key <= marked.last { block.is_dirty = is_dirty }
    if copied.first <= block.key <= copied.last { block.is_saving = block.is_dirty }
  }
}

// Starts a batch, ends some saves, and evicts some clean blocks.
fn edit_selections(edit blocks: Blocks, edit plain: [Block], edit rng: random.Rng) {
  keys = random_range(plain, edit rng)
  limit = rng.below(block_count / 4)
  unsaved = select(plain, keys, limit, block => block.is_dirty and not block.is_saving)
  if blocks.count([:dirty], [:saving], keys, limit) != unsaved.size { panic("a count is wrong") }
  expect_batch(blocks.set_mark_where(:saving, [:dirty], [:saving], keys, limit), plain, unsaved)
  for position in unsaved { plain[position].is_saving = true }

  saved = select(plain, keys, limit / 2, block => block.is_saving)
  expect_batch(blocks.clear_mark_where(:dirty, [:saving], [], keys, limit / 2), plain, saved)
  for position in saved { plain[position].is_dirty = false }

  clean = select(plain, keys, limit / 4, block => not block.is_dirty)
  evicted = blocks.remove_where([], [:dirty], keys, limit / 4)
  if evicted != clean.map(position => (plain[position].key, position)) {
    panic("a removal and the scan found different blocks")
  }

  for position in clean { plain[position].is_present = false }
}

// The positions of the first few blocks that match.
fn select(plain: [Block], keys: KeyRange, limit: Int, matches: fn(Block) -> Bool) -> List<Int> {
  var found = List<Int>()
  for position, block in plain {
    if found.size == limit { break }
    if block.is_present and keys.has(block.key) and matches(block) { found.push(position) }
  }

  found
}

fn expect_batch(batch: Batch, plain: [Block], selected: [Int]) {
  last_key = selected.last().map(position => plain[position].key)
  if batch != Batch { count: selected.size, last_key } { panic("a batch and the scan differ") }
}

fn edit_a_block(edit blocks: Blocks, edit plain: [Block], edit rng: random.Rng) {
  position = rng.below(block_count)
  edit block = plain[position]
  if not block.is_present {
    blocks.put(block.key, position)
    block = Block { key: block.key }
  } else if rng.below(2) == 0 {
    blocks.set_mark(block.key, :dirty)
    block.is_dirty = true
  } else {
    blocks.remove(block.key)
    block.is_present = false
  }
}

fn random_range(plain: [Block], edit rng: random.Rng) -> KeyRange {
  first = rng.below(block_count)
  KeyRange(plain[first].key, plain[first + rng.below(block_count - first)].key)
}

fn compare(take found: markmap.Search<Int>, plain: [Block], matches: fn(Block) -> Bool) {
  for position, block in plain {
    if not block.is_present or not matches(block) { continue }
    entry = found.next() else panic("a search ended before the scan did")
    if entry.key != block.key or entry.value != position {
      panic("a search and the scan found different blocks")
    }
  }

  if found.next() is not none { panic("a search found more than the scan did") }
}
