# Notes

## Open questions
- May a report on two tables that share an id stop applying? Reports and replays are left slow in JavaScript and Go, whose `==` reads all of a shared node. Numbering the nodes would make them quick, but two tables with one id would give different nodes the same number (rule 9), so it would be a guess.
- Does rule 15 count edits that were made after the one being undone, and then cancelled out of turn? It's taken not to. They leave the same pieces in new nodes, just as an insert that's deleted again does, so the first few undos that reach back past them take time for each.

## Rules that must always hold
1. Any series of edits reads back the same as those edits made to a plain array.
2. A snapshot or a slice reads the same after any later edits and replays.
3. Once stored, an element is never copied, moved or overwritten.
4. Applying a change report to the first snapshot yields the second.
5. A report names just what was deleted or inserted between its two snapshots, even if identical content was put back.
6. An edit's cost depends on the number of pieces and the elements inserted, however long the sequence.
7. One table's snapshots never hold a stamp and address twice, and all of them keep to one order of every element that the table has had. Rules 5 and 10 rely on this, so a call that moves elements has to give them new stamps, as `paste` and keeping both do.
8. A table accepts every snapshot of its own, and never reads, pastes, restores, replays or compares one with a different id.
9. The package needs no permissions, so a table's id comes from its caller. Tables that share an id aren't told apart.
10. After a replay with no conflicts, the sequence has just the elements that it had, less those that the target removed, plus those that the target added, each once and in its place.
11. A refused replay changes nothing.
12. A replay stores and copies no element. It costs about as much as comparing the three sequences, plus an edit for each group.
13. Keeping both loses nothing from either side of a conflict: each reads as its whole current span and then its whole target span.
14. Outside the conflicts, keeping both gives just what keeping current does.
15. An undo that keeps a few other edits is quick, and so is the report across it, however many undos and redos came before it. That leaves out builds for JavaScript and Go.
16. A table has room for at most four times the elements that it has stored, or for 16 if that's more. That leaves out the spare room of the starting contents, and of an insert of over 65,536 elements.

## Other rules
- Splicing includes putting a slice back in, so `paste` inserts a slice or a snapshot without copying its elements.
- A report's changes are never empty and never touch, so a delete and an insert at the same place are one change.
- Elements that `restore` or `replay` brings back are the same ones as before, so an edit that was undone isn't a change. Nor are elements that were inserted and deleted between the two snapshots. The exception is a conflict's target span when both are kept, whose elements are always new ones, as if pasted, even if the current span is empty.
- A slice can be compared with any snapshot or slice of the same table. Its spans count from its own start.
- A table can't be copied, since that would copy its elements. Snapshots can.
- `insert` and `replace` keep none of the spare room of a list of 65,536 elements or fewer. Its elements may move once, before they count as stored. A longer list is kept as it is, and so is the one that's given to `new`.
