import system { FakeLog, FakeStdout }

test "a late write misses the batch, and stays in the cache with the pinned blocks" {
  var stdout = FakeStdout.new()
  code = with Console = edit stdout, Log = FakeLog.new() { main() }
  expect code == 0
  expect stdout.out.utf8_lossy().lines() == [
    "block 512 waits for the next batch",
    "saved block 70: a letter",
    "saved block 9000: a photo",
    "still cached: [0, 1, 2, 512]",
  ]
}
