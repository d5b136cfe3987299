expect Span.up_to(0).level == 0 and Span.up_to(63).level == 0
expect Span.up_to(64).level == 1 and Span.up_to(u64.max_value()).level == top_level
expect not Span.up_to(63).has(64)

test "following a key's digits leads to that key" (key: u64) {
  var span = Span.up_to(key)
  while span.level > 0 {
    expect span.has(key)
    span = span.child(span.slot_of(key))
  }

  expect span.key_at(span.slot_of(key)) == key
}

expect Span.up_to(4095).slots_in(KeyRange(63, 128)) == 0b111
expect Span.up_to(4095).slots_in(KeyRange(64, 127)) == 0b010
expect Span.up_to(4095).slots_in(KeyRange(4096, 5000)) == 0
expect Span.up_to(4095).slots_in(KeyRange(9, 8)) == 0
expect Span.up_to(u64.max_value()).slots_in(KeyRange.all()) == 0xffff
