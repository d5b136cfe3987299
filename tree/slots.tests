test "a slot's rank is the number of members below it" (set: SlotSet, slot: Slot) {
  var below = 0
  for other in 0..slot { below += Int(has(set, other)) }
  expect rank(set, slot) == below
}
