// What a full scan would find, as a list of keys. Proofs say what a call selects by a stretch of
// that list. None of this is compiled.

import ./keys { absent }

pub spec fn is_rising(keys: [u64]) -> Bool {
  every later in 0..keys.size {
    every earlier in 0..later { keys[earlier] < keys[later] }
  }
}

pub spec type Scan { pub readonly keys: [u64] }
  claim is_rising(@keys)

pub spec fn Scan.of(keys: [u64]) -> Scan {
  opaque

  claim result.keys.size <= keys.size by {
    pigeonhole(rising_below(keys, 1 << 64), key => key, keys)
  }

  claim every key: u64 { (result.position(key) != absent) == keys.has(key) }

  Scan { keys: rising_below(keys, 1 << 64) }
}

spec fn rising_below(keys: [u64], end: Int) -> [u64] {
  opaque

  require end <= 1 << 64
  claim is_rising(result)
  claim every key: u64 { result.has(key) == (key < end and keys.has(key)) }
  decreases end

  if end <= 0 { return [] }
  lower = rising_below(keys, end - 1)
  if keys.has(u64(end - 1)) { lower + [u64(end - 1)] } else { lower }
}

pub spec fn Scan.position(self, key: u64) -> Int {
  opaque

  claim result == absent or (0 <= result < @keys.size and @keys[result] == key)
  claim every position in 0..@keys.size {
    if @keys[position] == key { result == position }
  }

  @keys.find(key) else absent
}

// Whether a key's position is from one up to, but not including, another.
pub spec fn Scan.has_between(self, start: Int, end: Int, key: u64) -> Bool {
  @position(key) != absent and start <= @position(key) < end
}

pub spec fn Scan.first_keys(self, limit: Int) -> [u64] {
  opaque

  require limit >= 0
  claim result.size == min(limit, @keys.size)
  claim every position in 0..result.size { result[position] == @keys[position] }
  claim every key: u64 { result.has(key) == @has_between(0, limit, key) }

  @keys[..min(limit, @keys.size)]
}

// The last of the first few keys.
pub spec fn Scan.last_of(self, count: Int) -> u64? { @keys.get(count - 1) }
