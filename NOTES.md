# Notes

## Open questions about the spec
- **Does the loop that `remove_where` replaces keep what it removes?** Here it's taken to, since the
  call gives its entries back. Against a loop that keeps nothing, the call can be up to a tenth
  slower where each match has a leaf to itself, since it builds its list even if that's ignored.

## Rules that must always hold
1. I get back the value that I last put under a key, until I remove it.
2. A search by marks gives me exactly what a full scan would, in key order.
3. After every edit, each branch's "any" and "all" agree with the entries below it.
4. Marks vanish with their entry, so a key that I put back starts with none.
5. Setting, clearing or copying a mark changes just that mark, on just the keys that I named.
6. A copied mark captures that moment. What I mark later doesn't join the copy.
7. The tree is only as tall as its largest key needs, even after I remove keys.
8. Counting, marking or removing what a search finds acts on exactly the entries that the same
   search would have returned just before, up to my limit, and on no others.
9. What such a call reports is true: its count, its highest key, and each removed entry, once, with
   its value.

## Other rules
- A search that names one mark in both `having` and `lacking` finds nothing.
- Copying a mark onto itself changes nothing.
- `update` never changes marks. If its closure fails, the caller gets that failure, and the value
  keeps any edits that were already made.
- A selected entry counts toward the report and the limit, even if its mark was already as I asked.
- Selecting nothing is no failure, and a limit can't be negative.
- After removing what a search finds, the size and the height are what removing those keys singly
  would leave.
- Counting, marking or removing what a search finds skips what the search skips, is no slower than
  a loop over its keys, and doesn't end the skipping after a copy.

The owner has settled these:
- Keys are never negative.
- A copy replaces its target within the range.
- There are eight marks at most.
- A search by several marks may at worst test every leaf. There's to be no summary for each pair.
- Leaves and branches needn't be merged. README.md has to keep this limit and the one above.
