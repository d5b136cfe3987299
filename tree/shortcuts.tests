const branch_count = 20

fn Shortcuts.finds(self, key: u64) -> Place? {
  place = @place_of(key)
  if 0 <= place < branch_count * 64 { place } else { none }
}

test "a shortcut is only taken by the keys of its own branch" {
  var shortcuts = Shortcuts.new(branch_count)
  first_key = each(0, 0x5000, u64.max_value() - 4095)
  shortcuts.add(first_key, 19)
  expect shortcuts.finds(first_key) == 19 * 64 and shortcuts.finds(first_key + 4095) == 19 * 64 + 63
  for bit in 12..64 { expect shortcuts.finds(first_key ^ (1 << bit)) is none }
  shortcuts.remove(first_key, 19)
  expect shortcuts.finds(first_key) is none
}

test "a branch that collides leaves the earlier one's shortcut alone" {
  var shortcuts = Shortcuts.new(branch_count)
  shortcuts.add(0, 1)
  shortcuts.add(1 << 40, 2)
  shortcuts.remove(1 << 40, 2)
  expect shortcuts.finds(0) == 64 and shortcuts.finds(1 << 40) is none
}
