# Notes

## Rules that must always hold
1. I get back the value that I last put under a key, until I remove it. A move counts as removing
   it from the old key and putting it under the new one.
2. A search by marks gives me exactly what a full scan would, in key order, however much it skips.
3. After every edit, each branch's "any" and "all" agree with the entries below it.
4. Marks vanish with their entry, so a key that I put back starts with none.
5. Setting, clearing or copying a mark changes just that mark, on just the keys that I named.
6. A copied mark captures that moment. What I mark later doesn't join the copy, and an entry that I
   move stays in the copy or out of it.
7. The tree is only as tall as its largest key needs, however I remove keys.
8. Counting, marking or removing what a search finds acts on exactly the entries that the same
   search would have returned just before, up to my limit. Its report is true: the count, the
   highest key, and each removed entry, once, with its value.
9. A move changes only the two keys that I named, and loses no value and doubles none. Each value
   that was in the map is still there, once, or has been given back to me.
10. Setting a mark that's set, clearing one that's clear, copying a mark onto itself and moving
    entries never cost me the skipping after a copy.

## Other rules
- A search that names one mark in both `having` and `lacking` finds nothing, and doesn't fail.
- A move from a key with no entry fails even if the new key is the same.
- `NoEntry` reads the same for a move as for a mark: "there's no entry at key 7".
- `count` and the `_where` calls are no slower than a loop over their keys. For `remove_where`,
  that's a loop that keeps what it removes.
