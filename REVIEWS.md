# Reviews

## 2027-01-09, at f6a2507: no bug found
I read the code, and then tried the package from programs that had added it with `stet add`.

- **Answers.** 7,000 runs of 1,500 random steps, using every edit and every kind of search, agreed with a sorted list written for this review. They had one, three or eight marks. Keys were runs, strides and hashes, near 0, 2^32, 2^60, 2^63 and the largest key. Moves went singly and in overlapping runs, to free keys, taken keys and the same key, and from missing keys. Searches had backward ranges, repeated and contradictory marks, and limits from 0 up.
- **Values.** Those runs held Ints, Texts, Bools, empty records, optionals, values that can't be copied, 4 KB arrays and other maps. Arrays of 256 KB, NaN and -0.0 also came through a move.
- **Time.** On a million keys in 13 patterns, nothing was unduly slow: moves, narrow range edits, batches and removing one entry at a time. Moving one marked entry in a hundred to free keys took up to 1.3 times a remove and a put. Sliding 100,000 entries along by 30 million moves stayed within 15 MB.
- **README.md.** Its example prints what it says in a release, and a negative limit panics, as it says.

### For the owner to decide
None of these is a wrong answer by SPEC.md, README.md or NOTES.md.

1. **A move onto a dirty block drops that block's marks.** This is the open question in NOTES.md. Move a clean block onto a dirty one, and the key is then clean. The unsaved value is given back, but a caller may ignore it, and nothing says that it was dirty. Then it's never saved.
2. **Renumbering a whole file loses the skipping after a copy.** Put a million scattered 56-bit keys, make every second one dirty, and copy dirty to saving across all keys. Counting the dirty that aren't saving gives 0 in a few nanoseconds. Move each key up by 2^60, and the same count gives 0 in about 1 ms. With consecutive keys moved up by 2^24, it takes 17 µs. That's within the worst case that you've accepted, but README.md says that the skipping lasts until the next copy, and doesn't mention moves.
3. **"About 1 byte each" for consecutive keys depends on their order.** Beyond the values, keys 0 to 4,194,303 peaked at about 2 bytes each when put in rising or falling order, and about 14 when shuffled.
4. **A failed move's message is about marking.** `move(7, 1)` on an empty map says "there's no entry to mark at key 7", which could mislead someone who reads a log.

## 2027-01-09, at 5056c4f: no bug found
This review looked where the one above didn't, again from programs that had added the package.

- **Copies of a map.** 5,000 runs of 500 random steps agreed with a sorted list, while whole maps were copied, kept and swapped back in, and searches were copied partway through. The marks were the cases of a `table`. 200 of those runs also agreed when built for JavaScript, with keys on both sides of 2^53.
- **Values with a cleanup.** 21 million of them went through puts, updates, moves and removals, and each was cleaned up exactly once, even when a closure given to `update` panicked. Valgrind found nothing in a short run. Arrays of up to 1 MB worked inside tasks.
- **Misuse.** The compiler refused to edit a map during a search of it, to use a borrowed value after an edit, and to read the map inside `update`'s closure. It also refused marks that were Bools, optionals or written by hand, and a ninth mark behind a generic function.
- **The gaps that README.md names.** `update` passed on its closure's own failure, calls with no `limit` selected everything, and every call ended. slow/importer_claims.sh passed, and so did `stet prove deps` in a program that imports the package.
- **Long use.** Three maps of up to 100,000 entries each stayed under 14 MB through 20 to 40 million rounds of puts with removals or moves.

### For the owner to decide
Every answer below was right. The four points above are still open too.

1. **Repeating a batch without `keys.after` can take minutes.** Put four million hashed keys, and make every second one dirty. Repeat `set_mark_where(:saving, having: [:dirty], lacking: [:saving], limit: 100)` until it selects nothing. That took 12 minutes, and 0.2 s when each batch went on from `keys.after(last_key)`. A million hashed keys took 7 s, and a million consecutive ones 0.2 s. If each batch's marks are cleared before the next, the four million take 0.3 s. Each call is within the worst case that you've accepted, so I don't count it as a bug. But README.md's example is this very call, and it offers `keys.after` without saying what leaving it out costs.
2. **Setting a mark that's already set loses the skipping after a copy.** Put a million hashed keys, make every second one dirty, and copy dirty to saving across all keys. Counting the dirty that aren't saving takes under 1 µs. Call `set_mark(key, :dirty)` again on each dirty key, as a program does when it rewrites a block, and the count takes about 0.6 ms. No mark has changed, and README.md says that the search skips most branches "where neither mark has changed since". Doing the same by `set_mark_where` keeps the skipping. Copying any mark onto itself across all keys also loses it, though NOTES.md says that such a copy changes nothing.
3. **Large values cost more than README.md suggests.** With `[u8; 4096]` values under 140,000 hashed keys, memory peaked at about 1,600 bytes an entry on top of the values, where README.md says about 35. Among consecutive keys, removing one of those values and putting it back took 63 µs, a hundred times as long as replacing it. With 64 KB arrays it took 2 ms. With each 4 KB in a `List<u8>` it took 2 µs, but README.md doesn't advise that.
