# Notes

## Rules that must always hold
1. Any series of edits reads back the same as those edits made to a plain array.
2. A snapshot or a slice reads the same after any later edits and replays.
3. Once stored, an element is never copied, moved or overwritten, and a replay stores none.
4. A report names just what was deleted or inserted between its two snapshots, even if identical content was put back. Applying it to the first snapshot yields the second.
5. One table's snapshots never hold a stamp and address twice, and all of them keep to one order of every element that the table has had. Rules 4 and 7 rely on this, so a call that moves elements has to give them new stamps, as `paste` and keeping both do.
6. A table accepts every snapshot of its own, and never reads, pastes, restores, replays or compares one with a different id. The package needs no permissions, so the id comes from the caller, and tables that share one aren't told apart.
7. After a replay with no conflicts, the sequence has just the elements that it had, less those that the target removed, plus those that the target added, each once and in its place.
8. A refused replay changes nothing.
9. Keeping both loses nothing from either side of a conflict: each reads as its whole current span and then its whole target span. Outside the conflicts, it gives just what keeping current does.
10. An edit's cost depends on the number of pieces and the elements inserted, however long the sequence.
11. A replay costs about as much as comparing the three sequences, plus an edit for each group. An undo that keeps a few other edits is quick, and so is the report across it, however many undos and redos came before it. That leaves out builds for JavaScript and Go, and time for later edits that were cancelled out of turn.
12. A table has room for at most four times the elements that it has stored, or for 16 if that's more. That leaves out the spare room of the starting contents, and of an insert of over 65,536 elements.

## Other rules
- A slice can be compared with any snapshot or slice of the same table. Its spans count from its own start.
- When both sides of a conflict are kept, the target span's elements are new ones even if the current span is empty.
