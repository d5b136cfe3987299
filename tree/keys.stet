// A short sorted list of keys, stored inline so that searching it follows no pointer.

pub const max_keys = 64
pub const max_far_keys = 32

// Keys are near if they have the same upper 32 bits. Those are then stored once, which halves the
// memory that a search reads. Either array is padded with its largest number.
type Storage = near(upper: u32, lower: [u32; max_keys]) | far([u64; max_far_keys])

pub type Keys { pub readonly size: Int where 0 <= it <= max_keys, storage: Storage }

pub fn Keys.new() -> Keys {
  Keys { size: 0, storage: :near(0, [u32.max_value(); max_keys]) }
}

pub inline fn Keys.at(self, position: Int) -> u64 {
  match @storage {
    :near(upper, lower) => join(upper, lower[position])
    :far(whole) => whole[position]
  }
}

pub inline fn Keys.first(self) -> u64 { @at(0) }

pub inline fn Keys.last(self) -> u64 { @at(@size - 1) }

// This is also the position that the key has, or would be given.
pub inline fn Keys.count_below(self, key: u64) -> Int {
  match @storage {
    :near(upper, lower) => {
      if upper_half(key) != upper {
        return if upper_half(key) < upper { 0 } else { @size }
      }

      bisect(lower, u32.wrap(key))
    }
    :far(whole) => bisect(whole, key)
  }
}

pub inline fn Keys.position_of(self, key: u64) -> Int? {
  position = @count_below(key)
  if position < @size and @at(position) == key { position } else { none }
}

pub inline fn Keys.has_room_for(self, key: u64) -> Bool {
  @size < max_far_keys or (@size < max_keys and @is_near(key))
}

// The caller has to see that there's room, and that the position keeps the keys in order.
pub inline fn Keys.insert(edit self, position: Int, key: u64) {
  if not @is_near(key) { @prepare_for(key) }
  match edit @storage {
    :near(_, lower) => insert_item(edit lower, @size, position, u32.wrap(key))
    :far(whole) => insert_item(edit whole, @size, position, key)
  }

  @size += 1
}

pub fn Keys.remove(edit self, position: Int) {
  @size -= 1
  match edit @storage {
    :near(_, lower) => {
      lower.copy_items(position + 1, position, @size - position)
      lower[@size] = u32.max_value()
    }
    :far(whole) => {
      whole.copy_items(position + 1, position, @size - position)
      whole[@size] = u64.max_value()
      if upper_half(@first()) == upper_half(@last()) { self = @slice(0, @size) }
    }
  }
}

// The keys from one position up to, but not including, another.
pub fn Keys.slice(self, start: Int, end: Int) -> Keys {
  var part = Keys.new()
  for position in start..end { part.insert(part.size, @at(position)) }
  part
}

inline fn Keys.is_near(self, key: u64) -> Bool {
  @storage is :near(upper, _) and upper == upper_half(key)
}

fn Keys.prepare_for(edit self, key: u64) {
  :near(upper, lower) = edit @storage else return
  if @size == 0 {
    upper = upper_half(key)
    return
  }

  var whole = [u64.max_value(); max_far_keys]
  for position in 0..@size { whole[position] = join(upper, lower[position]) }
  @storage = :far(whole)
}

inline fn insert_item<T: Plain, n>(edit items: [T; n], size: Int, position: Int, item: T) {
  if position < size { items.copy_items(position, position + 1, size - position) }
  items[position] = item
}

// Counts the items below a limit. It takes no branch, since none could be predicted.
inline fn bisect<T: Plain + Ordered, n>(items: [T; n], limit: T) -> Int {
  var below = 0
  for step in [32, 16, 8, 4, 2, 1] {
    if step < n { below += step * Int(items[below + step - 1] < limit) }
  }

  below + Int(items[below] < limit)
}

inline fn upper_half(key: u64) -> u32 { u32(key >> 32) }

inline fn join(upper: u32, lower: u32) -> u64 { u64(upper) << 32 | u64(lower) }
