// Times each call that acts on what a search finds, beside the loop that it replaces.

import markmap { Batch, KeyRange, Limit, MarkMap }
import ./stopwatch { report, time }

const block_count = 4_000_000
const no_limit: Limit = Int.max_value()

type Flag = dirty | saving | pinned
type Blocks = MarkMap<Int, Flag>

fn main() {
  compare("consecutive, half dirty", dirty_count: block_count / 2, n => u64(n))
  compare("consecutive, 10 dirty", dirty_count: 10, n => u64(n))
  compare("hashes, half dirty", dirty_count: block_count / 2, n => u64(n) *% 0x9e37_79b9_7f4a_7c15)
}

fn compare(name: Str, dirty_count: Int, nth_key: fn(Int) -> u64) {
  var blocks = Blocks.new()
  for n in 0..block_count { blocks.put(nth_key(n), n) }
  for n in 0..block_count by block_count / dirty_count { blocks.set_mark(nth_key(n), :dirty) }

  Console.print(name)
  calls = max(10, 100_000 / dirty_count)
  time("  count", calls, n => blocks.count(having: [:dirty], keys: KeyRange { first: u64(n % 2) }))
  time("  count, by a loop", calls, n => {
    blocks.search(having: [:dirty], keys: KeyRange { first: u64(n % 2) }).count()
  })

  for limit in [no_limit, 100] {
    if limit != no_limit { Console.print("{name}, {limit} at a time") }
    compare_marking(edit blocks, limit, calls)
    compare_removal(blocks, limit, calls)
  }
}

// The calls set and clear the mark in turn, so each has something to change.
fn compare_marking(edit blocks: Blocks, limit: Limit, calls: Int) {
  time("  set or clear", calls, n => in_batches(limit, keys => {
    if n % 2 == 0 {
      blocks.set_mark_where(:saving, [:dirty], [:pinned], keys, limit)
    } else {
      blocks.clear_mark_where(:saving, [:dirty], [:pinned], keys, limit)
    }
  }))

  time("  set or clear, by a loop", calls, n => in_batches(limit, keys => {
    key_by_key(edit blocks, keys, limit, (edit map, key) => {
      if n % 2 == 0 { map.set_mark(key, :saving) } else { map.clear_mark(key, :saving) }
    })
  }))
}

fn compare_removal(blocks: Blocks, limit: Limit, calls: Int) {
  time_removal("  remove", blocks, calls, (edit map) => in_batches(limit, keys => {
    removed = map.remove_where([:dirty], [:pinned], keys, limit)
    Batch { count: removed.size, last_key: removed.last()?.0 }
  }))

  time_removal("  remove, by a loop", blocks, calls, (edit map) => in_batches(limit, keys => {
    key_by_key(edit map, keys, limit, (edit same, key) => same.remove(key))
  }))
}

// The dirty blocks are put back between calls, which isn't timed.
fn time_removal(label: Str, take blocks: Blocks, calls: Int, remove: fn(edit Blocks) -> Int) {
  dirty = blocks.search(having: [:dirty]).map(entry => entry.key)
  var elapsed = 0s, total = 0
  for _ in 0..calls {
    start = Clock.monotonic()
    total += remove(edit blocks)
    elapsed += Clock.monotonic() - start
    for key in dirty {
      blocks.put(key, 0)
      blocks.set_mark(key, :dirty)
    }
  }

  report(label, elapsed, calls, total)
}

// Returns how many entries all of the batches selected.
fn in_batches<E>(limit: Limit, run_batch: fn(KeyRange) -> Batch fails E) -> Int fails E {
  var keys = KeyRange.all(), total = 0
  loop {
    batch = run_batch(keys)
    total += batch.count
    if batch.count < limit { return total }
    keys = keys.after(batch.last_key else return total)
  }
}

fn key_by_key<E>(
  edit blocks: Blocks,
  keys: KeyRange,
  limit: Limit,
  act: fn(edit Blocks, u64) fails E,
) -> Batch fails E {
  var batch = Batch { count: 0, last_key: none }, rest = keys
  while batch.count < limit and blocks.first_key([:dirty], [:pinned], rest) is some(key) {
    act(edit blocks, key)
    batch = Batch { count: batch.count + 1, last_key: key }
    rest = rest.after(key)
  }

  batch
}
