import random

fn Keys.expect_same_as(self, plain: [u64]) {
  expect List.filled_by(@size, position => @at(position)) == plain
  for stored in plain {
    for key in [stored -% 1, stored, stored +% 1, stored ^ (1 << 32)] {
      expect @count_below(key) == plain.count(other => other < key)
      expect @position_of(key) == plain.find(key)
    }
  }
}

// The last two starts cross from one upper half to the next.
test "keys agree with a plain list as they fill up and drain" {
  start = each(0, u64.max_value() - 99, (1 << 32) - 100, (1 << 32) - 3, (1 << 32) - 50)
  var rng = random.new(1), keys = Keys.new(), plain = List<u64>()
  var offered = List.filled_by(100, n => start + u64(n))
  rng.shuffle(edit offered)
  for key in offered {
    is_near = plain.all(other => other >> 32 == key >> 32)
    expect keys.has_room_for(key) == (plain.size < if is_near { 63 } else { 31 })
    if not keys.has_room_for(key) { continue }

    keys.insert(keys.count_below(key), key)
    plain.insert(plain.count(other => other < key), key)
    keys.expect_same_as(plain)
  }

  keys.slice(5, 20).expect_same_as(plain[5..20])
  while not plain.is_empty() {
    position = rng.below(plain.size)
    keys.remove(position)
    plain.remove(position)
    keys.expect_same_as(plain)
  }
}

test "keys get their room back when the far one is removed" {
  var keys = Keys.new()
  for position, key in [1, 2, u64(1) << 40] { keys.insert(position, key) }
  keys.remove(2)
  for position in 2..max_keys { keys.insert(position, u64(position + 1)) }
  keys.expect_same_as(List.filled_by(max_keys, n => u64(n + 1)))
}
