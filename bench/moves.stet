// Times a move beside a remove and a put, which carry no marks along.

import markmap { MarkMap }
import random
import ./stopwatch { time }

const block_count = 1_000_000

type Flag = dirty | saving | pinned | d | e | f | g | h
type Blocks = MarkMap<Int, Flag>

fn main() {
  var rng = random.new(1), keys = List.filled_by(2 * block_count, n => u64(n))
  compare("consecutive, in order", keys)
  rng.shuffle(edit keys[..block_count])
  rng.shuffle(edit keys[block_count..])
  compare("consecutive, at random", keys)
  compare("hashes", keys.map(key => key *% 0x9e37_79b9_7f4a_7c15))
}

// The first half of the keys are the old ones, and the second half the new ones.
fn compare(name: Str, keys: [u64]) {
  (old_keys, new_keys) = (keys[..block_count], keys[block_count..])
  for is_taken in [false, true] {
    Console.print("{name}, to {if is_taken { "taken" } else { "free" }} keys")
    for mark_count in [0, 1, 8] {
      var blocks = Blocks.new()
      for n, key in old_keys { blocks.put(key, n) }
      for mark in Flag.all[..mark_count] { blocks.set_mark_where(mark) }
      if is_taken {
        for n, key in new_keys { blocks.put(key, n) }
      }

      time_move("  {mark_count.with_noun("mark", "marks")} each", blocks, old_keys, new_keys)
    }
  }
}

// Each is timed on a fresh copy, so that both have the same layout in memory.
fn time_move(label: Str, blocks: Blocks, old_keys: [u64], new_keys: [u64]) {
  var map = copy blocks
  time("{label}: move", block_count, n => Int(map.move(old_keys[n], new_keys[n]) is none))
  map = copy blocks
  time("{label}: remove and put", block_count, n => {
    value = map.remove(old_keys[n]) else return 0
    Int(map.put(new_keys[n], value) is none)
  })
}
