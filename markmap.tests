test "a key gives back the last value that was put under it" {
  var blocks = MarkMap<Text>.new()
  expect blocks.put(7, "first") is none
  expect blocks.put(7, "second") == "first"
  expect blocks.get(7) == "second" and blocks.size == 1
  expect blocks.remove(7) == "second"
  expect blocks.remove(7) is none and not blocks.has(7) and blocks.is_empty()
}

test "a key that's too large for the tree isn't mistaken for one with the same low digits" {
  var blocks = MarkMap<Text>.new()
  blocks.put(7, "low")
  expect blocks.get(64 + 7) is none and blocks.remove(64 + 7) is none
}

test "the height follows the largest key, up and down" {
  var blocks = MarkMap<Text>.new()
  heights: List<(u64, Int)> = [
    (0, 1),
    (63, 1),
    (64, 2),
    (4095, 2),
    (4096, 3),
    (u64.max_value(), 11),
  ]
  for (key, height) in heights {
    blocks.put(key, "")
    expect blocks.height() == height
  }

  for (key, height) in reverse heights {
    expect blocks.height() == height
    blocks.remove(key)
  }

  expect blocks.height() == 0 and blocks.root.span.level == 0
}

test "a value that's none is still an entry" {
  var blocks = MarkMap<Int?>.new()
  blocks.put(100, none)
  expect blocks.put(100, none) is some(none) and blocks.has(100) and blocks.size == 1
  expect blocks.remove(100) is some(none) and blocks.size == 0
}
