// A short sorted list of keys, stored inline so that searching it follows no pointer.

// Each is one short of a power of two, which saves a search its last step.
pub const max_keys = 63
pub const max_far_keys = 31

// Keys are near if they have the same upper 32 bits. Those are then stored once, which halves the
// memory that a search reads. This isn't a variant, whose tag would be one more cache line to read.
pub type Keys {
  pub readonly size: Int where 0 <= it <= max_keys,
  // The upper half of every key, or else `far`.
  upper: Upper,
  // The keys' lower halves. If the keys are far, their upper halves start at max_far_keys. The rest
  // is padding.
  halves: [u32; max_keys],
}
  claim @upper != far or (2 <= @size <= max_far_keys and @key(0) >> 32 != @key(@size - 1) >> 32)
  claim every later in 0..@size {
    every earlier in 0..later { @key(earlier) < @key(later) }
  }
  claim every position in @size..max_keys {
    (@upper == far and max_far_keys <= position < max_far_keys + @size)
      or @halves[position] == padding
  }

const far = -1

// What proofs call the position of a key that isn't there. No set has this bit, and no list this
// index.
pub const absent = -1

type Upper = Int where far <= it < 1 << 32

// No key is above this, so a search needn't look at the size.
const padding = u32.max_value()

// A prefetch asks for three halves that are a cache line apart. They're spread over the part that a
// search tests first, which is position 31, and then 15 or 47.
const halves_per_line = 16
const first_prefetched = 10
const prefetched_lines = 3

pub fn Keys.new() -> Keys {
  claim result.size == 0

  Keys { size: 0, upper: 0, halves: [padding; max_keys] }
}

internal inline fn Keys.at(self, position: Int) -> u64 {
  proved require 0 <= position < @size
  claim never panics
  claim result == @key(position)

  if @upper == far { @far_at(position) } else { (u64(@upper) << 32) | u64(@halves[position]) }
}

internal inline fn Keys.first(self) -> u64 {
  proved require @size > 0
  claim result == @key(0)

  @at(0)
}

internal inline fn Keys.last(self) -> u64 {
  proved require @size > 0
  claim result == @key(@size - 1)

  @at(@size - 1)
}

// This is also the position that the key has, or would be given.
pub inline fn Keys.count_below(self, key: u64) -> Int {
  claim 0 <= result <= @size
  claim every position in 0..@size { (position < result) == (@key(position) < key) }

  if not @is_near(key) { return @count_below_far(key) }
  bisect<max_keys>(position => @halves[position] < u32.wrap(key))
}

pub inline fn Keys.position_of(self, key: u64) -> Int? {
  claim (result else absent) == @position(key) and result != absent

  @prefetch()
  position = @count_below(key)
  if position < @size and @at(position) == key { position } else { none }
}

// Starts to fetch what a search usually reads, so that it doesn't wait for one line after another.
pub inline fn Keys.prefetch(self) {
  for line in 0..prefetched_lines { @halves.prefetch(first_prefetched + line * halves_per_line) }
}

pub inline fn Keys.has_room_for(self, key: u64) -> Bool {
  @size < max_far_keys or (@size < max_keys and @is_near(key))
}

internal inline fn Keys.insert(edit self, position: Int, key: u64) {
  proved require @has_room_for(key), @is_gap_for(position, key)
  claim @size == old @size + 1
  claim every at in 0..@size {
    @key(at) == if at == position { key } else { (old self).key(at - Int(at > position)) }
  }

  if not @is_near(key) {
    insert_upper_half(edit @halves, edit @upper, @size, position, key)
  }

  insert_half(edit @halves, position, end: @size, half: u32.wrap(key))
  @size += 1
}

internal fn Keys.remove(edit self, position: Int) {
  proved require 0 <= position < @size
  claim @size == old @size - 1
  claim every at in 0..@size { @key(at) == (old self).key(at + Int(at >= position)) }

  @size -= 1
  remove_half(edit @halves, position, end: @size)
  if @upper != far { return }

  remove_half(edit @halves, max_far_keys + position, end: max_far_keys + @size)
  upper = @halves[max_far_keys]
  if upper == @halves[max_far_keys + @size - 1] {
    @upper = upper
    @halves[max_far_keys..].fill(padding)
  }
}

// The keys from one position up to, but not including, another.
internal fn Keys.slice(self, start: Int, end: Int) -> Keys {
  proved require 0 <= start <= end <= @size
  claim result.size == end - start
  claim every at in 0..result.size { result.key(at) == @key(start + at) }

  var part = Keys.new()
  for position in start..end {
    invariant part.size == position - start
    invariant every at in 0..part.size { part.key(at) == @key(start + at) }
    invariant @upper == far or part.size == 0 or part.upper == @upper

    part.insert(part.size, @at(position))
  }

  part
}

inline fn Keys.is_near(self, key: u64) -> Bool { @upper == key >> 32 }

inline fn Keys.far_at(self, position: Int) -> u64 {
  proved require 0 <= position < max_far_keys

  (u64(@halves[max_far_keys + position]) << 32) | u64(@halves[position])
}

fn Keys.count_below_far(self, key: u64) -> Int {
  if @upper == far {
    return bisect<max_far_keys>(position => @far_at(position) < key)
  }

  if key >> 32 < @upper { 0 } else { @size }
}

fn insert_upper_half(
  edit halves: [u32; max_keys],
  edit upper: Upper,
  size: Int,
  position: Int,
  key: u64,
) {
  proved require 0 <= position <= size < max_far_keys

  if size == 0 {
    upper = Int(key >> 32)
    return
  }

  if upper != far {
    halves[max_far_keys..][..size].fill(u32(replace(edit upper, far)))
  }

  insert_half(edit halves, max_far_keys + position, end: max_far_keys + size, half: u32(key >> 32))
}

inline fn insert_half(edit halves: [u32; max_keys], position: Int, end: Int, half: u32) {
  if position < end { halves.copy_items(position, position + 1, end - position) }
  halves[position] = half
}

inline fn remove_half(edit halves: [u32; max_keys], position: Int, end: Int) {
  halves.copy_items(position + 1, position, end - position)
  halves[end] = padding
}

// Counts the positions under n that pass a test, which have to come before those that don't. It
// takes no branch, since none could be predicted.
inline fn bisect<n>(is_below: fn(Int) -> Bool) -> Int {
  var below = 0
  for step in [32, 16, 8, 4, 2, 1] {
    if step < n { below += step * Int(is_below(below + step - 1)) }
  }

  below
}

// The key at a position.
pub spec fn Keys.key(self, position: Int) -> u64 {
  opaque

  upper = if @upper == far { Int(@halves.get(max_far_keys + position) else 0) } else { @upper }
  u64(upper * (1 << 32) + (@halves.get(position) else 0))
}

pub spec fn Keys.position(self, key: u64) -> Int {
  opaque

  claim result == absent or (0 <= result < @size and @key(result) == key)
  claim every position in 0..@size {
    if @key(position) == key { result == position }
  }

  range_list(0, @size).find_where(position => @key(position) == key) else absent
}

// Whether putting a key at a position keeps the keys in order.
pub spec fn Keys.is_gap_for(self, position: Int, key: u64) -> Bool {
  0 <= position <= @size and every at in 0..@size {
    if at < position { @key(at) < key } else { key < @key(at) }
  }
}

// Whether the key at a position has gone, and those after it have moved down.
pub spec fn Keys.has_closed_gap(self, before: Keys, gap: Int) -> Bool {
  opaque

  @size == before.size - 1 and every key: u64 {
    was = before.position(key)
    @position(key) == if was == gap { absent } else { was - Int(was > gap) }
  }
}
