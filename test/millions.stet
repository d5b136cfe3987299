// Runs the built package on millions of blocks, and checks its searches against a scan of a list.

import markmap { KeyRange, MarkMap }
import random

const block_count = 4_000_000

type Flag = dirty | saving
type Blocks = MarkMap<Int, Flag>

// What the map should hold under the key that's this block's index.
data Block { is_present: Bool, is_dirty: Bool = false, is_saving: Bool = false }

fn main() {
  var blocks = Blocks.new(), rng = random.new(1)
  var plain = List.filled(block_count, Block { is_present: true })
  for key in 0..block_count { blocks.put(u64(key), key) }

  for _ in 0..12 {
    edit_ranges(edit blocks, edit plain, edit rng)
    for _ in 0..100_000 { edit_a_block(edit blocks, edit plain, edit rng) }
    compare(blocks.search(), plain, _ => true)
    compare(blocks.search(having: [:saving]), plain, block => block.is_saving)
    compare(blocks.search(lacking: [:dirty]), plain, block => not block.is_dirty)
    compare(
      blocks.search(having: [:dirty], lacking: [:saving]),
      plain,
      block => block.is_dirty and not block.is_saving,
    )
  }

  for key in 0..block_count { blocks.remove(u64(key)) }
  if blocks.size != 0 or blocks.first_key() is not none { panic("an entry outlived its removal") }
}

// Sets or clears a mark across one range, and then copies it across another.
fn edit_ranges(edit blocks: Blocks, edit plain: [Block], edit rng: random.Rng) {
  marked = random_range(edit rng)
  is_dirty = rng.below(2) == 0
  if is_dirty { blocks.set_mark_in(marked, :dirty) } else { blocks.clear_mark_in(marked, :dirty) }
  for key in Int(marked.first)..=Int(marked.last) { plain[key].is_dirty = is_dirty }

  copied = random_range(edit rng)
  blocks.copy_mark_in(copied, source: :dirty, target: :saving)
  for key in Int(copied.first)..=Int(copied.last) { plain[key].is_saving = plain[key].is_dirty }
}

fn edit_a_block(edit blocks: Blocks, edit plain: [Block], edit rng: random.Rng) {
  key = rng.below(block_count)
  if not plain[key].is_present {
    blocks.put(u64(key), key)
    plain[key] = Block { is_present: true }
  } else if rng.below(2) == 0 {
    blocks.set_mark(u64(key), :dirty)
    plain[key].is_dirty = true
  } else {
    blocks.remove(u64(key))
    plain[key].is_present = false
  }
}

fn random_range(edit rng: random.Rng) -> KeyRange {
  first = rng.below(block_count)
  KeyRange(u64(first), u64(first + rng.below(block_count - first)))
}

fn compare(take found: markmap.Search<Int>, plain: [Block], matches: fn(Block) -> Bool) {
  for key, block in plain {
    if not block.is_present or not matches(block) { continue }
    entry = found.next() else panic("a search ended before the scan did")
    if entry.key != key or entry.value != key {
      panic("a search and the scan found different blocks")
    }
  }

  if found.next() is not none { panic("a search found more than the scan did") }
}
