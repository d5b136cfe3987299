// Shows what a value's size costs. It takes one kind of value at a time, so that the program's peak
// memory, which `/usr/bin/time -v` prints, is that of one map.

import markmap { MarkMap }
import ./stopwatch { time }

const entry_count = 140_000

type Flag = dirty | saving

fn main() -> u8 {
  match Env.args().map(arg => "{arg}").join(" ") {
    "int" => measure(n => n)
    "64" => measure(n => [u8.wrap(n); 64])
    "512" => measure(n => [u8.wrap(n); 512])
    "4096" => measure(n => [u8.wrap(n); 4096])
    "list" => measure(n => List.filled(4096, u8.wrap(n)))
    "box" => measure(n => Box.of([u8.wrap(n); 4096]))
    else => {
      Log.line("usage: values int|64|512|4096|list|box")
      return 2
    }
  }

  0
}

// The consecutive keys take less memory, so the peak is the scattered ones'.
fn measure<V: Owned>(nth_value: fn(Int) -> V) {
  time_removals("scattered", n => (u64(n) *% 0x9e37_79b9_7f4a_7c15) >> 8, nth_value)
  time_removals("consecutive", n => u64(n), nth_value)
}

fn time_removals<V: Owned>(name: Str, nth_key: fn(Int) -> u64, nth_value: fn(Int) -> V) {
  var blocks = MarkMap<V, Flag>.new()
  for n in 0..entry_count { _ = blocks.put(nth_key(n), nth_value(n)) }
  time("{name}: remove and put back", 10_000, n => {
    key = nth_key(n * 7919 % entry_count)
    value = blocks.remove(key) else return 0
    Int(blocks.put(key, value) is none)
  })
}
