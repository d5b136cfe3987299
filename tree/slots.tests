test "a slot's rank is the number of members below it" (set: SlotSet, slot: Slot) {
  var below = 0
  for other in 0..slot { below += Int(has(set, other)) }
  expect rank(set, slot) == below
}

expect lowest_few(0b101100, 2) == 0b001100 and lowest_few(0b101100, 0) == 0
expect lowest_few(all_slots, 64) == all_slots and lowest_few(0b101100, 9) == 0b101100
