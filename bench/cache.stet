// Times a block cache of four million entries through 2,000 rounds of reads, writes, saves and
// evictions. Keys are drawn before each part is timed. The checksum covers every answer.

import markmap { KeyRange, MarkMap }
import random

const block_count = 4_000_000
const key_limit = 1 << 32

// On average, a range this wide holds 10,000 entries.
const range_width = key_limit / block_count * 10_000

// A value is its key's position in Cache.keys, plus this much for each write.
const one_write = 1 << 22

type Flag = dirty | saving | pinned
type Part = fill | get | write | copy_mark | search | save | mark_range | evict | put | visit

type Cache {
  blocks: MarkMap<Int, Flag> = MarkMap.new(),
  keys: List<u32> = [],
  rng: random.Rng = random.new(1),
  checksum: u64 = 0,
}

type Times { by_part: List<Duration> = List.filled(Part.all.size, 0s) }

fn main() {
  var cache = Cache {}, times = Times {}
  times.add(:fill, () => cache.fill())
  for round in 1..=2000 {
    cache.run_round(edit times)
    if round % 200 == 0 { times.add(:visit, () => cache.visit()) }
  }

  var total = 0s
  for part in Part.all {
    total += times.by_part[Int(part)]
    Console.print("{part.name.pad_end(12)} {times.by_part[Int(part)].ms()} ms")
  }

  Console.print("{"total".pad_end(12)} {total.ms()} ms (checksum {cache.checksum.hex(16)})")
}

fn Times.add<E>(edit self, part: Part, work: fn() fails E) fails E {
  start = Clock.monotonic()
  work()
  @by_part[Int(part)] += Clock.monotonic() - start
}

// Nine entries in ten are in runs, and one in a hundred is pinned.
fn Cache.fill(edit self) {
  @keys.reserve_exact(block_count)
  var alone = 0
  while @keys.size < block_count {
    is_run = alone * 10 >= @keys.size
    length = if is_run { min(16 + @rng.below(4081), block_count - @keys.size) } else { 1 }
    first = @rng.below(key_limit - length + 1)
    for key in first..first + length {
      if @add(u64(key), @keys.size) { @keys.push(u32(key)) }
    }

    alone += Int(not is_run)
  }

  for key in @draw_keys(block_count / 100) { @blocks.set_mark(key, :pinned) }
}

// Returns false, and changes nothing, if the key is taken.
fn Cache.add(edit self, key: u64, position: Int) -> Bool {
  replaced = @blocks.put(key, position) else return true
  @blocks.put(key, replaced)
  false
}

fn Cache.run_round(edit self, edit times: Times) {
  var wanted = @draw_keys(5000)
  for edit key in wanted {
    if @rng.below(10) == 0 { key = @any_place() }
  }

  times.add(:get, () => @read(wanted))
  written = @draw_keys(600)
  times.add(:write, () => @write(written[..500]))
  times.add(:copy_mark, () => @blocks.copy_mark_in(KeyRange.all(), source: :dirty, target: :saving))
  times.add(:write, () => @write(written[500..]))
  times.add(:search, () => @find_unsaved())
  times.add(:save, () => @save())
  times.add(:mark_range, () => @mark_range())

  var freed = List<Int>()
  times.add(:evict, () => freed = @evict(200))
  times.add(:put, () => @refill(freed))
}

fn Cache.read(edit self, wanted: [u64]) {
  var sum = 0
  for key in wanted {
    if @blocks.get(key) is some(value) { sum += value }
  }

  @record(u64(sum))
}

fn Cache.write(edit self, written: [u64]) {
  for key in written {
    if @blocks.update(key, (edit value) => value += one_write) { @blocks.set_mark(key, :dirty) }
  }
}

fn Cache.find_unsaved(edit self) {
  var sum: u64 = 0
  for entry in @blocks.search(having: [:dirty], lacking: [:saving]) { sum += entry.key }
  @record(sum)
}

fn Cache.save(edit self) {
  var rest = KeyRange.all()
  while @blocks.first_key(having: [:saving], keys: rest) is some(key) {
    value = @blocks.get(key) else panic("a search only finds keys that are in the map")
    @record(key + u64(value))
    @blocks.clear_mark(key, :dirty)
    @blocks.clear_mark(key, :saving)
    rest = rest.after(key)
  }
}

fn Cache.mark_range(edit self) {
  first = @any_place()
  keys = KeyRange(first, first + range_width)
  @blocks.set_mark_in(keys, :saving)
  @blocks.clear_mark_in(keys, :saving)
}

// Returns the positions in @keys that are now free.
fn Cache.evict(edit self, count: Int) -> List<Int> {
  var rest = KeyRange { first: @any_place() }, freed = List<Int>()
  while freed.size < count {
    key = @blocks.first_key(lacking: [:dirty, :pinned], keys: rest) else break
    value = @blocks.remove(key) else panic("a search only finds keys that are in the map")
    @record(key)
    freed.push(value % one_write)
    rest = rest.after(key)
  }

  freed
}

fn Cache.refill(edit self, freed: [Int]) {
  for position in freed {
    var key = @any_place()
    while not @add(key, position) { key = @any_place() }
    @keys[position] = u32(key)
  }
}

fn Cache.visit(edit self) {
  var sum: u64 = 0
  for entry in @blocks.search() { sum += entry.key ^ u64(entry.value) }
  @record(sum)
}

fn Cache.draw_keys(edit self, count: Int) -> List<u64> {
  List.filled_by(count, _ => u64(@keys[@rng.below(@keys.size)]))
}

fn Cache.any_place(edit self) -> u64 { u64(@rng.below(key_limit)) }

fn Cache.record(edit self, answer: u64) { @checksum = @checksum *% 31 +% answer }
