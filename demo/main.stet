// A cache of disk blocks that saves its changes in batches, while more writes arrive.

import markmap { KeyRange, MarkMap }

type Flag = dirty | saving | pinned
type Cache = MarkMap<Text, Flag>

fn main() {
  var cache = Cache.new()
  for block in 0..10_000 { cache.put(u64(block), "") }
  cache.set_mark_in(KeyRange(0, 2), :pinned)
  write(edit cache, 9000, "a photo")
  write(edit cache, 70, "a letter")
  write(edit cache, 1, "a half-written index")
  Console.print("{cache.count(having: [:dirty])} blocks are dirty")

  // The batch is what's dirty now, so a stream of later writes can't keep it from ending.
  batch = cache.set_mark_where(:saving, having: [:dirty], lacking: [:saving, :pinned], limit: 100)
  Console.print("saving {batch.count} of them")
  write(edit cache, 512, "a late note")
  for entry in cache.search(having: [:dirty], lacking: [:saving]) {
    Console.print("block {entry.key} waits for the next batch")
  }

  save_batch(edit cache)
  write(edit cache, 9500, "an appendix")
  cut_off(edit cache, first: 9000)
  cache.remove_where(lacking: [:dirty, :pinned])
  Console.print("still cached: {cache.search().map(entry => entry.key)}")
}

fn write(edit cache: Cache, block: u64, contents: Str) {
  cache.put(block, contents)
  cache.set_mark(block, :dirty)
}

fn save_batch(edit cache: Cache) {
  for entry in cache.search(having: [:saving]) {
    Console.print("saved block {entry.key}: {entry.value}")
  }

  cache.clear_mark_where(:dirty, having: [:saving])
  cache.clear_mark_in(KeyRange.all(), :saving)
}

// Drops the end of the file, whether it has been saved or not.
fn cut_off(edit cache: Cache, first: u64) {
  for (block, contents) in cache.remove_where(keys: KeyRange { first }) {
    if not contents.is_empty() { Console.print("cut off block {block}: {contents}") }
  }
}
