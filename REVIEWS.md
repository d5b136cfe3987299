# Reviews

## 2027-01-09, at f6a2507: no bug found
I read the code, and then tried the package from programs that had added it with `stet add`.

- **Answers.** 7,000 runs of 1,500 random steps, using every edit and every kind of search, agreed with a sorted list written for this review. They had one, three or eight marks. Keys were runs, strides and hashes, near 0, 2^32, 2^60, 2^63 and the largest key. Moves went singly and in overlapping runs, to free keys, taken keys and the same key, and from missing keys. Searches had backward ranges, repeated and contradictory marks, and limits from 0 up.
- **Values.** Those runs held Ints, Texts, Bools, empty records, optionals, values that can't be copied, 4 KB arrays and other maps. Arrays of 256 KB, NaN and -0.0 also came through a move.
- **Time.** On a million keys in 13 patterns, nothing was unduly slow: moves, narrow range edits, batches and removing one entry at a time. Moving one marked entry in a hundred to free keys took up to 1.3 times a remove and a put. Sliding 100,000 entries along by 30 million moves stayed within 15 MB.
- **README.md.** Its example prints what it says in a release, and a negative limit panics, as it says.

### For the owner to decide
None of these is a wrong answer by SPEC.md, README.md or NOTES.md.

1. **A move onto a dirty block drops that block's marks.** This is the open question in NOTES.md. Move a clean block onto a dirty one, and the key is then clean. The unsaved value is given back, but a caller may ignore it, and nothing says that it was dirty. Then it's never saved.
2. **Renumbering a whole file loses the skipping after a copy.** Put a million scattered 56-bit keys, make every second one dirty, and copy dirty to saving across all keys. Counting the dirty that aren't saving gives 0 in a few nanoseconds. Move each key up by 2^60, and the same count gives 0 in about 1 ms. With consecutive keys moved up by 2^24, it takes 17 µs. That's within the worst case that you've accepted, but README.md says that the skipping lasts until the next copy, and doesn't mention moves.
3. **"About 1 byte each" for consecutive keys depends on their order.** Beyond the values, keys 0 to 4,194,303 peaked at about 2 bytes each when put in rising or falling order, and about 14 when shuffled.
4. **A failed move's message is about marking.** `move(7, 1)` on an empty map says "there's no entry to mark at key 7", which could mislead someone who reads a log.
