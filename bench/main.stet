// Times each call on a map of four million blocks. Each line also prints a count that depends on
// the work, so that the compiler can't leave the work out.

import markmap { KeyRange, MarkMap }
import random
import ./stopwatch { time }

const block_count = 4_000_000

type Flag = dirty | saving
type Blocks = MarkMap<Int, Flag>

fn main() {
  var blocks = Blocks.new(), rng = random.new(1)
  var keys = List.filled_by(block_count, n => u64(n))
  time("put, in order", block_count, n => Int(blocks.put(keys[n], n) is none))

  rng.shuffle(edit keys)
  time("get, at random", block_count, n => Int(blocks.get(keys[n]) == Int(keys[n])))
  time("set_mark, at random", block_count, n => {
    blocks.set_mark(keys[n], :dirty)
    1
  })

  time_searches(edit blocks, handful: keys[..10])
  time("remove, at random", block_count, n => Int(blocks.remove(keys[n]) is not none))
  time("put, at random", block_count, n => Int(blocks.put(keys[n], n) is none))
  time_worst_search("hashes", 1_000_000, _ => u64(rng.below(1 << 62)))
  time_worst_search("hashes", block_count, _ => u64(rng.below(1 << 62)))
  time_worst_search("every 64th key", block_count, n => u64(n) * 64)
}

// Half of the entries are dirty and saving, so the summaries can't skip any leaf. The skipping that
// follows a copy ends with the next one, which is of other marks.
fn time_worst_search(name: Str, count: Int, nth_key: fn(Int) -> u64) {
  var blocks = Blocks.new()
  for n in 0..count {
    key = nth_key(n)
    blocks.put(key, n)
    if n % 2 == 0 { blocks.set_mark(key, :dirty) }
  }

  blocks.copy_mark_in(KeyRange.all(), source: :dirty, target: :saving)
  time("{name}, {count / 1_000_000}M: after a copy", 10, _ => count_unsaved(blocks))
  blocks.copy_mark_in(KeyRange.all(), source: :saving, target: :dirty)
  time("{name}, {count / 1_000_000}M: worst search", 10, _ => count_unsaved(blocks))
}

fn time_searches(edit blocks: Blocks, handful: [u64]) {
  time("visit every entry", 10, _ => blocks.search().count())
  time("set, copy and clear everywhere", 100, _ => {
    blocks.set_mark_in(KeyRange.all(), :dirty)
    blocks.copy_mark_in(KeyRange.all(), source: :dirty, target: :saving)
    blocks.clear_mark_in(KeyRange.all(), :dirty)
    blocks.clear_mark_in(KeyRange.all(), :saving)
    1
  })

  // This changes no mark, and ends the skipping that follows the copies above.
  blocks.copy_mark_in(KeyRange.all(), source: :saving, target: :dirty)
  for key in handful { blocks.set_mark(key, :dirty) }
  time("find 10 dirty and not saving", 100_000, _ => count_unsaved(blocks))

  // This is the worst case for these keys. Both marks are mixed in every leaf, so no branch can be
  // skipped.
  for key in 0..block_count by 2 {
    if handful.has(u64(key)) { continue }
    blocks.set_mark(u64(key), :dirty)
    blocks.set_mark(u64(key), :saving)
  }

  time("the same, while half are saving", 100, _ => count_unsaved(blocks))
}

fn count_unsaved(blocks: Blocks) -> Int {
  blocks.search(having: [:dirty], lacking: [:saving]).count()
}
