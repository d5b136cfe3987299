// A cache of disk blocks that saves its changes in batches, while more writes arrive.

import markmap { KeyRange, MarkMap }

type Flag = dirty | saving | pinned
type Cache = MarkMap<Text, Flag>

fn main() {
  var cache = Cache.new()
  for block in 0..10_000 { cache.put(u64(block), "") }
  cache.set_mark_in(KeyRange(0, 2), :pinned)
  write(edit cache, 9000, "a photo")
  write(edit cache, 70, "a letter")

  // The batch is what's dirty now, so a stream of later writes can't keep it from ending.
  cache.copy_mark_in(KeyRange.all(), source: :dirty, target: :saving)
  write(edit cache, 512, "a late note")
  for entry in cache.search(having: [:dirty], lacking: [:saving]) {
    Console.print("block {entry.key} waits for the next batch")
  }

  save_batch(edit cache)
  evict_clean_blocks(edit cache)
  Console.print("still cached: {cache.search().map(entry => entry.key)}")
}

fn write(edit cache: Cache, block: u64, contents: Str) {
  cache.put(block, contents)
  cache.set_mark(block, :dirty)
}

// A search borrows the map, so a loop that edits it asks for one key at a time.
fn save_batch(edit cache: Cache) {
  var keys = KeyRange.all()
  while cache.first_key(having: [:saving], keys: keys) is some(block) {
    contents = cache.get(block) else panic("a search only finds keys that are in the map")
    Console.print("saved block {block}: {contents}")
    cache.clear_mark(block, :dirty)
    cache.clear_mark(block, :saving)
    keys = keys.after(block)
  }
}

fn evict_clean_blocks(edit cache: Cache) {
  clean = cache.search(lacking: [:dirty, :pinned]).map(entry => entry.key)
  for block in clean { cache.remove(block) }
}
