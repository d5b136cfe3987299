import ./condition { having, lacking }

// The keys are 10, 20 and 30, and only the last two have mark 7.
fn sample_bucket() -> Bucket<Text> {
  var bucket = Bucket<Text>.new()
  for position, name in ["a", "b", "c"] { bucket.insert(position, u64(position + 1) * 10, name) }
  bucket.marks[7] = 0b110
  bucket
}

test "marks stay with their entries as others come and go" {
  var bucket = sample_bucket()
  bucket.insert(2, 25, "new")
  expect bucket.meeting(having(7)) == 0b1010 and bucket.meeting(lacking(7)) == 0b0101
  expect bucket.remove(1) == "b"
  expect bucket.meeting(having(7)) == 0b100 and bucket.values == ["a", "new", "c"]
}

test "a split takes keys, values and marks with it" {
  var bucket = sample_bucket()
  rest = bucket.split_off(2)
  expect bucket.keys.last() == 20 and bucket.values == ["a", "b"] and bucket.marks[7] == 0b10
  expect rest.keys.first() == 30 and rest.values == ["c"] and rest.marks[7] == 0b1
}

expect sample_bucket().entries_in(KeyRange.all()) == 0b111
expect sample_bucket().entries_in(KeyRange(11, 30)) == 0b110
expect sample_bucket().entries_in(KeyRange(10, 29)) == 0b011
expect sample_bucket().entries_in(KeyRange(21, 20)) == 0
