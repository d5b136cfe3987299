// A range of keys. Both ends are included, since nothing comes after the largest u64.

// The range is empty if first is above last. An end that's left out has no limit.
pub data KeyRange { first: u64 = 0, last: u64 = u64.max_value() }

pub fn KeyRange.new(first: u64, last: u64) -> KeyRange { KeyRange { first, last } }

pub fn KeyRange.all() -> KeyRange { KeyRange {} }

pub fn KeyRange.has(self, key: u64) -> Bool { @first <= key <= @last }

internal fn KeyRange.covers(self, other: KeyRange) -> Bool {
  @has(other.first) and @has(other.last)
}

// The rest of the range, for carrying on a search from a key that it found. Unlike `key + 1`, this
// is safe for the largest key.
pub fn KeyRange.after(self, key: u64) -> KeyRange {
  claim every other: u64 { result.has(other) == (@has(other) and other > key) }

  next = key.checked_add(1) else return KeyRange(1, 0)
  KeyRange(max(@first, next), @last)
}

expect KeyRange(5, 9).after(6) == KeyRange(7, 9) and KeyRange(5, 9).after(2) == KeyRange(5, 9)
expect not KeyRange.all().after(u64.max_value()).has(each(0, 1, u64.max_value()))
