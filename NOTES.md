# Notes

## Open questions
- **Should storage give back a list's spare room?** The spec is silent. A list that starts a block is kept as it is, so that `new` takes constant time. But 2,000 inserts of 1 KB, each cut down from a 1 MB buffer, hold 1.9 GB. The alternative is to shrink each list as it's stored, which may copy it once.

## Rules that must always hold
1. Any series of edits reads back the same as those edits made to a plain array.
2. A snapshot or a slice reads the same after any later edits.
3. Once stored, an element is never copied or overwritten.
4. Applying a change report to the first snapshot yields the second.
5. A report names just what was deleted or inserted between its two snapshots, even if identical content was put back.
6. An edit's cost depends on the number of pieces and the elements inserted, however long the sequence.
7. One table's snapshots never hold a stamp and address twice, and those that two snapshots share are in the same order in both. Rule 5 relies on this, so a call that moves elements has to give them new stamps, as `paste` does.
8. A table accepts every snapshot of its own, and never reads, pastes, restores or compares one with a different id.
9. The package needs no permissions, so a table's id comes from its caller. Tables that share an id aren't told apart.

## Other rules
- Splicing includes putting a slice back in, so `paste` inserts a slice or a snapshot without copying its elements.
- A report's changes are never empty and never touch, so a delete and an insert at the same place are one change.
- Elements that `restore` brings back are the same ones as before, so an edit that was undone isn't a change. Nor are elements that were inserted and deleted between the two snapshots.
- A slice can be compared with any snapshot or slice of the same table. Its spans count from its own start.
- A table can't be copied, since that would copy its elements. Snapshots can.
