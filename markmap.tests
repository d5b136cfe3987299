import ./tests/audit { audited_rows }
import ./tests/model { Model }

test "a key gives back the last value that was put under it" {
  var blocks = MarkMap<Text>.new()
  expect blocks.put(7, "first") is none
  expect blocks.put(7, "second") == "first"
  expect blocks.get(7) == "second" and blocks.size == 1
  expect blocks.remove(7) == "second"
  expect blocks.remove(7) is none and not blocks.has(7) and blocks.is_empty()
}

test "a key that's too large for the tree isn't mistaken for one with the same low digits" {
  var blocks = MarkMap<Text>.new()
  blocks.put(7, "low")
  expect blocks.get(64 + 7) is none and blocks.remove(64 + 7) is none
}

test "the height follows the largest key, up and down" {
  var blocks = MarkMap<Text>.new()
  heights: List<(u64, Int)> = [
    (0, 1),
    (63, 1),
    (64, 2),
    (4095, 2),
    (4096, 3),
    (u64.max_value(), 11),
  ]
  for (key, height) in heights {
    blocks.put(key, "")
    expect blocks.height() == height
  }

  for (key, height) in reverse heights {
    expect blocks.height() == height
    blocks.remove(key)
  }

  expect blocks.height() == 0 and blocks.root.span.level == 0
}

test "a value that's none is still an entry" {
  var blocks = MarkMap<Int?>.new()
  blocks.put(100, none)
  expect blocks.put(100, none) is some(none) and blocks.has(100) and blocks.size == 1
  expect blocks.remove(100) is some(none) and blocks.size == 0
}

// Generated keys cluster where one node ends and the next begins, and at both ends of the u64s, so
// that steps often meet the same entries.
table Area | start: u64 {
  lowest   | 0
  level_1  | 60
  level_2  | 4092
  level_3  | 0x3_fffc
  level_10 | 0x0fff_ffff_ffff_fffc
  highest  | 0xffff_ffff_ffff_fff8
}

data Spot { area: Area, offset: u8 where it < 8 }

fn Spot.key(self) -> u64 { @area.start + @offset }

type Step = put(Spot, Int) | remove(Spot)

// A map and its model, which take the same steps.
type Pair { map: MarkMap<Int>, model: Model }

fn Pair.new() -> Pair { Pair { map: MarkMap.new(), model: Model {} } }

fn Pair.take_step(edit self, step: Step) {
  match step {
    :put(spot, value) => expect @map.put(spot.key(), value) == @model.put(spot.key(), value)
    :remove(spot) => expect @map.remove(spot.key()) == @model.remove(spot.key())
  }
}

fn Pair.expect_same_contents(self) {
  expect audited_rows(@map.root) == @model.rows
  expect @map.size == @model.rows.size and @map.height() == @model.height()
}

fn Pair.expect_same_at(self, key: u64) {
  row = @model.row(key)
  expect @map.get(key) == row?.value and @map.has(key) == (row is not none)
}

test "the map agrees with a plain list after every edit" (steps: List<Step>) {
  var pair = Pair.new()
  for step in steps {
    pair.take_step(step)
    pair.expect_same_contents()
  }

  for area in Area.all {
    for offset in 0..8 { pair.expect_same_at(area.start + u64(offset)) }
  }
}
