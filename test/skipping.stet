// Times the skipping after a copy on a million blocks, after edits that mustn't cost any of it. A
// late block is one that's dirty and not saving.

import markmap { KeyRange, MarkMap }

const block_count = 1_000_000

type Flag = dirty | saving | pinned
type Blocks = MarkMap<Int, Flag>

fn main() {
  check_repeated_marks()
  check_copies_onto_themselves()
  check_cleared_save()
  check_scattered_moves()
  check_consecutive_moves()
}

fn check_repeated_marks() {
  var blocks = saving_map(scattered_key)
  for n in 0..block_count by 2 { blocks.set_mark(scattered_key(n), :dirty) }
  expect_late("setting dirty again by key", blocks, [])

  for n in 0..block_count {
    keys = KeyRange(scattered_key(n), scattered_key(n))
    if n % 2 == 0 { blocks.set_mark_in(keys, :dirty) } else { blocks.clear_mark_in(keys, :saving) }
  }

  expect_late("writing the same marks by range", blocks, [])
  blocks.set_mark(scattered_key(1), :dirty)
  expect_late("one late write", blocks, [(44_534_042_262_981_244, 1)])
}

fn check_copies_onto_themselves() {
  var blocks = saving_map(scattered_key)
  copies: List<(Flag, u64)> = [(:pinned, 0), (:dirty, 1), (:saving, 0)]
  for (flag, first) in copies {
    blocks.copy_mark_in(KeyRange { first }, source: flag, target: flag)
    expect_late("copying {flag} onto itself", blocks, [])
    if blocks.count(having: [:dirty]) != 500_000 or blocks.count(having: [:saving]) != 500_000 {
      panic("copying {flag} onto itself changed some marks")
    }
  }
}

fn check_cleared_save() {
  var blocks = saving_map(scattered_key)
  for n in 0..block_count by 2 { blocks.set_mark(scattered_key(n), :dirty) }
  blocks.clear_mark(0, :saving)
  blocks.set_mark(0, :dirty)
  expect_late("clearing one save", blocks, [(0, 0)])
}

fn check_scattered_moves() {
  var blocks = saving_map(scattered_key)
  blocks.set_mark(scattered_key(1), :dirty)
  for n in 0..block_count { blocks.move(scattered_key(n), scattered_key(n) + (1 << 60)) }
  expect_late("moving scattered keys", blocks, [(1_197_455_546_869_828_220, 1)])
  if blocks.size != block_count or blocks.count(having: [:saving]) != block_count / 2 {
    panic("the moves changed the size or the marks")
  }
}

fn check_consecutive_moves() {
  var blocks = saving_map(n => u64(n))
  blocks.set_mark(1, :dirty)
  for n in 0..block_count { blocks.move(u64(n), u64(n) + (1 << 24)) }
  expect_late("moving consecutive keys", blocks, [(16_777_217, 1)])
}

fn scattered_key(n: Int) -> u64 { (u64(n) *% 11_400_714_819_323_198_485) / 256 }

fn saving_map(nth_key: fn(Int) -> u64) -> Blocks {
  var blocks = Blocks.new()
  for n in 0..block_count { blocks.put(nth_key(n), n) }
  for n in 0..block_count by 2 { blocks.set_mark(nth_key(n), :dirty) }
  blocks.copy_mark_in(KeyRange.all(), source: :dirty, target: :saving)
  blocks
}

// Only one round has to be quick, since other work may share the machine.
fn expect_late(after: Str, blocks: Blocks, expected: [(u64, Int)]) {
  for _ in 0..1000 {
    start = Clock.monotonic()
    late = blocks.search(having: [:dirty], lacking: [:saving]).map(e => (e.key, Int(e.value)))
    count = blocks.count(having: [:dirty], lacking: [:saving])
    elapsed = Clock.monotonic() - start
    if late != expected or count != expected.size { panic("wrong late blocks after {after}") }
    if elapsed <= 5us { return }
  }

  panic("finding the late blocks is slow after {after}")
}
