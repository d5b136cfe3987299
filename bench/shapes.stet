// Times maps that are nothing like the block cache: tiny ones, and ones with awkward keys.

import markmap { KeyRange, MarkMap }
import random
import ./stopwatch { time }

const key_count = 500_000

type Flag = dirty | saving
type Blocks = MarkMap<Int, Flag>

fn main() {
  var rng = random.new(1)
  time("a new map of 3 small keys", 1_000_000, n => tiny_map([1, 5, 40], n))
  time("a new map of 3 large keys", 1_000_000, n => tiny_map([70_000, 1 << 40, 9], n))
  time_shape("hashes", edit rng, n => (u64(n) *% 0x9e37_79b9_7f4a_7c15).swap_bytes())
  time_shape("every 2nd key", edit rng, n => u64(n) * 2)
  time_shape("every 64th key", edit rng, n => u64(n) * 64)
  time_shape("500 files", edit rng, n => u64(n / 1000) << 40 | u64(n % 1000))

  var blocks = Blocks.new()
  for key in 0..key_count { blocks.put(u64(key), key) }
  time("remove and put back in a run", 1_000_000, n => remove_and_put(edit blocks, u64(n % 1000)))
  time("put and remove the largest key", 1_000_000, n => {
    blocks.put(u64.max_value(), n)
    Int(blocks.remove(u64.max_value()) == n)
  })
}

fn tiny_map(keys: [u64], value: Int) -> Int {
  var blocks = Blocks.new()
  for key in keys { blocks.put(key, value) }
  blocks.set_mark(keys[1], :dirty)
  blocks.search(having: [:dirty]).count()
}

fn remove_and_put(edit blocks: Blocks, key: u64) -> Int {
  value = blocks.remove(key) else return 0
  blocks.put(key, value)
  1
}

fn time_shape(name: Str, edit rng: random.Rng, nth_key: fn(Int) -> u64) {
  var blocks = Blocks.new(), keys = List.filled_by(key_count, nth_key)
  rng.shuffle(edit keys)
  time("{name}: put", key_count, n => Int(blocks.put(keys[n], n) is none))
  rng.shuffle(edit keys)
  time("{name}: get", key_count, n => Int(blocks.has(keys[n])))
  time("{name}: visit all", 5, _ => blocks.search().count())
  time("{name}: mark and clear all", 5, _ => {
    blocks.set_mark_in(KeyRange.all(), :dirty)
    blocks.clear_mark_in(KeyRange.all(), :dirty)
    1
  })

  time("{name}: remove", key_count, n => Int(blocks.remove(keys[n]) is not none))
}
