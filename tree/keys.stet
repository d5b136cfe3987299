// A short sorted list of keys, stored inline so that searching it follows no pointer.

// Each is one short of a power of two, which saves a search its last step.
pub const max_keys = 63
pub const max_far_keys = 31

// Keys are near if they have the same upper 32 bits. Those are then stored once, which halves the
// memory that a search reads. This isn't a variant, whose tag would be one more cache line to read.
pub type Keys {
  pub readonly size: Int where 0 <= it <= max_keys,
  // The upper half of every key, or else `far`.
  upper: Int where far <= it < 1 << 32,
  // The keys' lower halves. If the keys are far, their upper halves start at max_far_keys. The rest
  // is padding.
  halves: [u32; max_keys],
}

const far = -1

// No key is above this, so a search needn't look at the size.
const padding = u32.max_value()

pub fn Keys.new() -> Keys { Keys { size: 0, upper: 0, halves: [padding; max_keys] } }

pub inline fn Keys.at(self, position: Int) -> u64 {
  if @upper == far { @far_at(position) } else { (u64(@upper) << 32) | u64(@halves[position]) }
}

pub inline fn Keys.first(self) -> u64 { @at(0) }

pub inline fn Keys.last(self) -> u64 { @at(@size - 1) }

// This is also the position that the key has, or would be given.
pub inline fn Keys.count_below(self, key: u64) -> Int {
  if not @is_near(key) { return @count_below_far(key) }
  bisect<max_keys>(position => @halves[position] < u32.wrap(key))
}

pub inline fn Keys.position_of(self, key: u64) -> Int? {
  @prefetch()
  position = @count_below(key)
  if position < @size and @at(position) == key { position } else { none }
}

// Starts to fetch what a search usually reads, so that it doesn't wait for one line after another.
pub inline fn Keys.prefetch(self) {
  for position in [10, 26, 42] { @halves.prefetch(position) }
}

pub inline fn Keys.has_room_for(self, key: u64) -> Bool {
  @size < max_far_keys or (@size < max_keys and @is_near(key))
}

// The caller has to see that there's room, and that the position keeps the keys in order.
pub inline fn Keys.insert(edit self, position: Int, key: u64) {
  if not @is_near(key) { @insert_upper_half(position, key) }
  @insert_half(position, end: @size, half: u32.wrap(key))
  @size += 1
}

pub fn Keys.remove(edit self, position: Int) {
  @size -= 1
  @remove_half(position, end: @size)
  if @upper != far { return }

  @remove_half(max_far_keys + position, end: max_far_keys + @size)
  if @first() >> 32 == @last() >> 32 { self = @slice(0, @size) }
}

// The keys from one position up to, but not including, another.
pub fn Keys.slice(self, start: Int, end: Int) -> Keys {
  var part = Keys.new()
  for position in start..end { part.insert(part.size, @at(position)) }
  part
}

inline fn Keys.is_near(self, key: u64) -> Bool { @upper == key >> 32 }

inline fn Keys.far_at(self, position: Int) -> u64 {
  (u64(@halves[max_far_keys + position]) << 32) | u64(@halves[position])
}

fn Keys.count_below_far(self, key: u64) -> Int {
  if @upper == far {
    return bisect<max_far_keys>(position => @far_at(position) < key)
  }

  if key >> 32 < @upper { 0 } else { @size }
}

fn Keys.insert_upper_half(edit self, position: Int, key: u64) {
  if @size == 0 {
    @upper = Int(key >> 32)
    return
  }

  if @upper != far {
    @halves[max_far_keys..][..@size].fill(u32(replace(edit @upper, far)))
  }

  @insert_half(max_far_keys + position, end: max_far_keys + @size, half: u32(key >> 32))
}

inline fn Keys.insert_half(edit self, position: Int, end: Int, half: u32) {
  if position < end { @halves.copy_items(position, position + 1, end - position) }
  @halves[position] = half
}

inline fn Keys.remove_half(edit self, position: Int, end: Int) {
  @halves.copy_items(position + 1, position, end - position)
  @halves[end] = padding
}

// Counts the positions under n that pass a test, which have to come before those that don't. It
// takes no branch, since none could be predicted.
inline fn bisect<n>(is_below: fn(Int) -> Bool) -> Int {
  var below = 0
  for step in [32, 16, 8, 4, 2, 1] {
    if step < n { below += step * Int(is_below(below + step - 1)) }
  }

  below
}
