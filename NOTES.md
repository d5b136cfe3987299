# Notes

## Open questions about the spec
- **Should a narrower copy of a third mark keep all of the skipping too?** Say dirty was copied to
  saving across all keys, and then pinned is copied onto either across a range. A search for the
  late blocks may then test every leaf in that range, even if no mark changed. To avoid that, the
  copy would have to read each leaf's keys, and the calls are to keep their speed. So it's left,
  and README.md says so.

## Rules that must always hold
1. I get back the value that I last put under a key, until I remove it. A move counts as removing
   it from the old key and putting it under the new one.
2. A search by marks gives me exactly what a full scan would, in key order, however much it skips.
3. After every edit, each branch's "any" and "all" agree with the entries below it.
4. Marks vanish with their entry, so a key that I put back starts with none.
5. Setting, clearing or copying a mark changes just that mark, on just the keys that I named.
6. A copied mark captures that moment. What I mark later doesn't join the copy.
7. The tree is only as tall as its largest key needs, even after I remove keys.
8. Counting, marking or removing what a search finds acts on exactly the entries that the same
   search would have returned just before, up to my limit, and on no others.
9. What such a call reports is true: its count, its highest key, and each removed entry, once, with
   its value.
10. A move loses no value and doubles none. Each value that was in the map is still there, once, or
    has been given back to me.
11. A move changes nothing at any key but the two that I named.
12. Setting a mark that's set, clearing one that's clear, copying a mark onto itself and moving
    entries never cost me the skipping after a copy.

## Other rules
- A search that names one mark in both `having` and `lacking` finds nothing.
- Copying a mark onto itself changes nothing.
- `update` never changes marks. If its closure fails, the caller gets that failure, and the value
  keeps any edits that were already made.
- A selected entry counts toward the report and the limit, even if its mark was already as I asked.
- Selecting nothing is no failure, and a limit can't be negative.
- After removing what a search finds, the size and the height are what removing those keys singly
  would leave.
- Counting, marking or removing what a search finds skips what the search skips, is no slower than
  a loop over its keys, and doesn't end the skipping after a copy.
- A copied mark moves with its entry, like any other. So a move takes no entry out of a copy, unless
  it replaces that entry, and adds none to it.
- A move from a key with no entry fails even if the new key is the same. Its `NoEntry` names the old
  key, and reads just as `set_mark`'s does: "there's no entry at key 7".
- A move takes about as long as a remove and a put. Replacing the marks of a taken key is extra, and
  README.md says how much.

The owner has settled these:
- Keys are never negative.
- A copy replaces its target within the range.
- There are eight marks at most.
- The marks of an entry that a move replaces vanish with it, even if it was dirty.
- Large values may cost more memory and time than small ones. README.md has to say how much.
- A search by several marks may at worst test every leaf. There's to be no summary for each pair.
- Leaves and branches needn't be merged. README.md has to keep this limit and the one above.
- The loop that `remove_where` replaces keeps what it removes, so the call may trail by a tenth a
  loop that keeps nothing.
