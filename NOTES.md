# Notes

## Open questions about the spec
- **Can a key be negative?** Here it can't: a key is any u64. The spec speaks of numbered blocks,
  and of a height that follows the largest key.
- **Does a copy replace the target mark, or add to it?** Here it replaces it, so that the target
  "captures that moment": an entry in the range that lacks the source mark loses the target.
- **How many is "a few" marks?** Here it's up to eight. A program that names more doesn't compile.
- **Must "dirty and not saving" always be found without a scan?** Here it is if few entries are
  saving, or if `saving` was last copied from `dirty` across all keys. If many dirty entries were
  marked as saving in any other way, the search may test every leaf, which takes 0.3 to 30 ms for
  four million keys. The spec's "any" and "all" can't do better. A summary for each pair of marks
  could, but would make each branch larger, and each change of a mark slower.
- **Should memory follow the number of entries back down?** Here leaves and branches aren't merged.
  At worst, 100,000 keys that are each the last of a far-flung run keep about 450 MB. Merging would
  free that for later entries, and make `remove` slower.

## Rules that must always hold
1. I get back the value that I last put under a key, until I remove it.
2. A search by marks gives me exactly what a full scan would, in key order.
3. After every edit, each branch's "any" and "all" agree with the entries below it.
4. Marks vanish with their entry, so a key that I put back starts with none.
5. Setting, clearing or copying a mark changes just that mark, on just the keys that I named.
6. A copied mark captures that moment. What I mark later doesn't join the copy.
7. The tree is only as tall as its largest key needs, even after I remove keys.

## Other rules
- A search that names one mark in both `having` and `lacking` finds nothing.
- Copying a mark onto itself changes nothing.
- `update` never changes marks. If its closure fails, the caller gets that failure, and the value
  keeps any edits that were already made.
