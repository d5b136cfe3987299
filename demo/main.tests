import system { FakeLog, FakeStdout }

test "a late write misses the batch, and stays in the cache with the pinned blocks" {
  var stdout = FakeStdout.new()
  code = with Console = edit stdout, Log = FakeLog.new() { main() }
  expect code == 0
  expect stdout.out.utf8_lossy().lines() == [
    "3 blocks are dirty",
    "saving 2 of them",
    "block 1 waits for the next batch",
    "block 512 waits for the next batch",
    "saved block 70: a letter",
    "saved block 9000: a photo",
    "cut off block 9000: a photo",
    "cut off block 9500: an appendix",
    "still cached: [0, 1, 2, 512]",
  ]
}
