// A slow, plain version of the map, written from the spec. It shares no code with the tree.

// A flag is the position of a mark among its type's cases, so one model serves for any of those.
pub type Flag = Int where 0 <= it < 8

pub data Row { key: u64, value: Int, flags: [Bool; 8] = [false; 8] }

// The rows are in key order.
pub data Model { rows: List<Row> = [] }

pub fn Model.row(self, key: u64) -> edit Row? { @rows.first_where(row => row.key == key) }

pub fn Model.put(edit self, key: u64, value: Int) -> Int? {
  if edit @row(key) is some(row) { return replace(edit row.value, value) }
  @rows.insert(@rows.count(row => row.key < key), Row { key, value })
  none
}

pub fn Model.remove(edit self, key: u64) -> Int? {
  @rows.remove(try @rows.find_where(row => row.key == key)).value
}

// The old key has to have a row. Returns the value of the row that it takes the place of.
pub fn Model.move(edit self, old_key: u64, new_key: u64) -> Int? {
  displaced = @rows.first_where(row => row.key == new_key and row.key != old_key)?.value
  @rows.retain(row => row.key != new_key or row.key == old_key)
  edit moved = @row(old_key) else panic("there's no row to move")
  moved.key = new_key
  @rows.sort_by(row => row.key)
  displaced
}

// The number of digits that the largest key has in base 64.
pub fn Model.height(self) -> Int {
  largest = @rows.last() else return 0
  var rest = largest.key, digits = 1
  while rest >= 64 {
    rest /= 64
    digits += 1
  }

  digits
}

pub fn Model.write_flags(edit self, first: u64, last: u64, flag: Flag, is_set: fn(Row) -> Bool) {
  for edit row in @rows {
    if first <= row.key <= last { row.flags[flag] = is_set(row) }
  }
}

// The full scan that a search has to agree with.
pub fn Model.scan(
  self,
  having: [Flag],
  lacking: [Flag],
  first: u64,
  last: u64,
) -> List<(u64, Int)> {
  var found = List<(u64, Int)>()
  for row in @rows {
    has_wanted = having.all(flag => row.flags[flag])
    has_unwanted = lacking.any(flag => row.flags[flag])
    if first <= row.key <= last and has_wanted and not has_unwanted {
      found.push((row.key, row.value))
    }
  }

  found
}

// What an edit or a removal selects: the start of what a scan finds.
pub fn Model.select(
  self,
  having: [Flag],
  lacking: [Flag],
  first: u64,
  last: u64,
  limit: Int,
) -> List<(u64, Int)> {
  var found = @scan(having, lacking, first, last)
  while found.size > limit { found.pop() }
  found
}
