// Runs the built package on millions of blocks, and checks its searches against a scan of a list.

import markmap { KeyRange, MarkMap }
import random

const block_count = 4_000_000

type Flag = dirty | saving
type Blocks = MarkMap<Int, Flag>

// What the map should hold under a key. The value is the block's position in the list.
data Block { key: u64, is_present: Bool = true, is_dirty: Bool = false, is_saving: Bool = false }

fn main() {
  var rng = random.new(1)
  check(List.filled_by(block_count, n => Block { key: u64(n) }), edit rng)
  check(scattered_blocks(edit rng, max_gap_bits: 15), edit rng)
  check(scattered_blocks(edit rng, max_gap_bits: 46), edit rng)
}

// Runs of consecutive keys, with lone keys between them, in key order.
fn scattered_blocks(edit rng: random.Rng, max_gap_bits: Int) -> List<Block> {
  var key: u64 = 0, left_in_run = 0
  List.filled_by(block_count, _ => {
    if left_in_run == 0 and rng.below(200) == 0 { left_in_run = 16 + rng.below(4081) }
    key += 1 + if left_in_run > 0 { 0 } else { u64(rng.below(1 << rng.below(max_gap_bits + 1))) }
    left_in_run = max(left_in_run - 1, 0)
    Block { key }
  })
}

fn check(take plain: List<Block>, edit rng: random.Rng) {
  var blocks = Blocks.new()
  for position, block in plain { blocks.put(block.key, position) }

  for round in 0..12 {
    edit_ranges(edit blocks, edit plain, edit rng, copies_all: round % 3 == 2)
    for _ in 0..100_000 { edit_a_block(edit blocks, edit plain, edit rng) }
    compare(blocks.search(), plain, _ => true)
    compare(blocks.search(having: [:saving]), plain, block => block.is_saving)
    compare(blocks.search(lacking: [:dirty]), plain, block => not block.is_dirty)
    compare(
      blocks.search(having: [:dirty], lacking: [:saving]),
      plain,
      block => block.is_dirty and not block.is_saving,
    )
  }

  for position, block in plain {
    expected: Int? = if block.is_present { position } else { none }
    if blocks.get(block.key) != expected or blocks.remove(block.key) != expected {
      panic("a key doesn't have the value that was put under it")
    }
  }

  if blocks.size != 0 or blocks.first_key() is not none { panic("an entry outlived its removal") }
}

// Sets or clears a mark across one range, and then copies it across another.
fn edit_ranges(edit blocks: Blocks, edit plain: [Block], edit rng: random.Rng, copies_all: Bool) {
  marked = random_range(plain, edit rng)
  is_dirty = rng.below(2) == 0
  if is_dirty { blocks.set_mark_in(marked, :dirty) } else { blocks.clear_mark_in(marked, :dirty) }

  copied = if copies_all { KeyRange.all() } else { random_range(plain, edit rng) }
  blocks.copy_mark_in(copied, source: :dirty, target: :saving)
  for edit block in plain {
    if marked.first <= block.key <= marked.last { block.is_dirty = is_dirty }
    if copied.first <= block.key <= copied.last { block.is_saving = block.is_dirty }
  }
}

fn edit_a_block(edit blocks: Blocks, edit plain: [Block], edit rng: random.Rng) {
  position = rng.below(block_count)
  edit block = plain[position]
  if not block.is_present {
    blocks.put(block.key, position)
    block = Block { key: block.key }
  } else if rng.below(2) == 0 {
    blocks.set_mark(block.key, :dirty)
    block.is_dirty = true
  } else {
    blocks.remove(block.key)
    block.is_present = false
  }
}

fn random_range(plain: [Block], edit rng: random.Rng) -> KeyRange {
  first = rng.below(block_count)
  KeyRange(plain[first].key, plain[first + rng.below(block_count - first)].key)
}

fn compare(take found: markmap.Search<Int>, plain: [Block], matches: fn(Block) -> Bool) {
  for position, block in plain {
    if not block.is_present or not matches(block) { continue }
    entry = found.next() else panic("a search ended before the scan did")
    if entry.key != block.key or entry.value != position {
      panic("a search and the scan found different blocks")
    }
  }

  if found.next() is not none { panic("a search found more than the scan did") }
}
