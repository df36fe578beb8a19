# piecetable
This Stet package edits long sequences of any element type, such as a document's characters or a track's samples. It stores each element once, and an edit only rearranges *pieces*, which are ranges of that storage. So edits stay quick however long the sequence is.

You can save a snapshot at any time for almost nothing, and it stays valid through every later edit. An editor can use snapshots to undo, to redraw just what changed, and to merge two versions of a document.

## Edit, compare and undo
Add the package to your program with `stet add PATH/TO/THIS/FOLDER local/piecetable`. This program makes a table, edits it, asks what changed, and undoes the edits.

```stet
import local/piecetable { PieceTable }

fn main() {
  // Give each table an id of its own, so that it can refuse another table's snapshots.
  var table = PieceTable<Int>.new([10, 20, 30, 40], id: 1)
  first = table.snapshot()

  table.insert(1, [11, 12])
  table.delete(4, 5)
  Console.print("{table.list()}")  // [10, 11, 12, 20, 40]

  // Prints "1..1 became 1..3", and then "2..3 became 4..4".
  for change in first.changes_to(table.snapshot()) {
    (was, now) = (change.before, change.after)
    Console.print("{was.start}..{was.end} became {now.start}..{now.end}")
  }

  table.restore(first)  // This undoes both edits.
  Console.print("{table.list()}")  // [10, 20, 30, 40]
}
```

Positions count from 0, and a range leaves out its end. The list that `changes_to` returns is called a *report*. Each change in it says that a span of the first snapshot became a span of the second.

demo/main.stet shows undo and redrawing in a text editor, and splicing in an audio editor. The rest of this page covers the other jobs, the [calls](#calls), the [limits](#limits), [what's proved](#whats-proved) and [what's only tested](#whats-only-tested).

## Copy and paste
A *slice* is a snapshot of part of the sequence. Pasting one inserts its elements without storing them again. Snapshots and slices hold no elements themselves, so you read them through the table that made them.

```stet
import local/piecetable { PieceTable }

fn main() {
  var table = PieceTable<Int>.new([10, 20, 30, 40], id: 1)
  clip = table.slice(2, 4)
  table.paste(0, clip)
  Console.print("{table.list()}")  // [30, 40, 10, 20, 30, 40]

  // To copy to another table, list the slice through its own. Pasting it there would panic.
  var other = PieceTable<Int>.new([50], id: 2)
  other.insert(1, table.list_of(clip))
  Console.print("{other.list()}")  // [50, 30, 40]
}
```

## Undo one edit and keep the later ones
`replay(source, target)` takes the changes from one snapshot to another and makes them in the current sequence, while it keeps the other work. To undo an edit, replay from after it to before it. To redo it, replay from after the undo to before the undo.

```stet
import local/piecetable { PieceTable }

fn main() {
  var table = PieceTable.new(copy "the quick fox".bytes, id: 1)
  before_edit = table.snapshot()
  table.replace(4, 9, copy "sly".bytes)
  after_edit = table.snapshot()
  table.insert(11, copy " naps".bytes)

  before_undo = table.snapshot()
  if not table.replay(after_edit, before_edit).is_empty() { Console.print("can't undo") }
  Console.print(table.list().utf8_lossy())  // the quick fox naps
  after_undo = table.snapshot()

  if not table.replay(after_undo, before_undo).is_empty() { Console.print("can't redo") }
  Console.print(table.list().utf8_lossy())  // the sly fox naps
}
```

A replay returns its *conflicts*, which are the places where other work is in the way. By default, it changes nothing if there are any.

## Merge a branch
To merge a branch, replay from where it began to where it ended. A third argument chooses what becomes of the conflicts.

```stet
import local/piecetable { PieceTable, Snapshot, Span }

fn text_at(table: PieceTable<u8>, snapshot: Snapshot, span: Span) -> Text {
  table.list_of(snapshot.slice(span.start, span.end)).utf8_lossy()
}

fn main() {
  var table = PieceTable.new(copy "the quick fox".bytes, id: 1)
  first = table.snapshot()
  table.replace(4, 9, copy "sly".bytes)
  table.insert(11, copy " naps".bytes)
  branch = table.snapshot()

  // Edit the same word another way, and merge the branch. That's refused, so nothing changes.
  table.restore(first)
  table.replace(4, 9, copy "red".bytes)
  for conflict in table.replay(first, branch) {
    was = text_at(table, first, conflict.source)
    theirs = text_at(table, branch, conflict.target)
    ours = text_at(table, table.snapshot(), conflict.current)
    Console.print("{was}: {theirs} or {ours}?")  // quick: sly or red?
  }

  unmerged = table.snapshot()
  _ = table.replay(first, branch, :keep_current)
  Console.print(table.list().utf8_lossy())  // the red fox naps

  table.restore(unmerged)
  _ = table.replay(first, branch, :keep_both)
  Console.print(table.list().utf8_lossy())  // the redsly fox naps
}
```

### How a replay decides
A replay has two sides: the report from the source to the target, and the one from the source to the current sequence. Elements are told apart by which ones they are, and never by value. Changes whose spans in the source overlap or touch, directly or through other changes, form a group. For each group, the first rule that fits decides:
1. If one side has every element that the other added there, and none that the other removed, its elements stand. So a change that only one side made goes through.
2. The group is a conflict if both sides add elements, or if a change that adds elements overlaps one of the other side's. Two spans overlap when each starts before the other ends.
3. Otherwise what either side removed is gone, and what either added is there.

The call returns every `Conflict` in order, each with its whole group's span in the `source`, in the `target`, and in the `current` sequence as it was before the call. The list is the same for each `OnConflict`:

| `on_conflict` | If there are conflicts |
|-|-|
| `:refuse`, the default | The sequence isn't changed at all. |
| `:keep_current` | Each keeps the current sequence's elements, and the other groups go through. |
| `:take_target` | Each gets the target's elements, and the other groups go through. |
| `:keep_both` | Each reads as its whole current span and then its whole target span, even if they read the same, and the other groups go through. |

Elements that a replay brings in are the same ones as in the target, so an edit that was undone isn't a change. The exception is a conflict's target span under `:keep_both`, which comes in as if you'd pasted it. So a report from the target names that span, and keeping both a second time adds it again.

## Calls
In these tables, p is the number of pieces. An insert or a delete adds two at most. The [limits on time](#time) say where these times don't hold.

| On a table | What it does | Time |
|-|-|-|
| `PieceTable.new(contents, id)` | Takes a List as the starting contents. The table's `id` is any Int, and is 0 if you leave it out. | constant |
| `insert(at, elements)`, `delete(start, end)`, `replace(start, end, elements)` | Edit the sequence. | log p, plus the elements inserted |
| `paste(at, snapshot)` | Inserts a snapshot's or a slice's elements, without storing them again. | log p, plus the pieces pasted |
| `snapshot()`, `restore(snapshot)` | Save the sequence, and go back or forward to a saved one. | constant |
| `replay(source, target, on_conflict)` | Makes the changes between two snapshots, and returns the conflicts. It stores and copies nothing. | comparing the three sequences, plus log p for each change |
| `slice(start, end)` | Saves part of the sequence. A slice is a Snapshot too. | log p |
| `size()` | Counts the elements. | constant |
| `covers(snapshot)` | Says whether the table accepts a snapshot. | constant |
| `get(position)`, `get_in(snapshot, position)` | Borrow one element, or return none. | logarithmic |
| `runs()`, `runs_of(snapshot)` | Borrow all the elements, as a list of `[T]`. To read a window, slice it first. | a search of storage's blocks for each run |
| `list()`, `list_of(snapshot)` | Copy the elements into a List. Only these need elements that can be copied. | the elements |

| On a snapshot | What it does |
|-|-|
| `size()`, `slice(start, end)` | The same as on a table. |
| `table_id` | The id of the table that it came from. |
| `changes_to(other)` | Lists the changes in order, each with its span `before` in this snapshot and `after` in the other. It skips the pieces that the two share and visits the rest. So comparing across a few small edits is quick in a table of any size, but a long delete or paste takes time for each of its pieces. |

To apply a report to a copy of the first snapshot, take each change in turn, and replace the `before.size()` elements at `after.start` with the second's elements at `after`. A delete and an insert at the same place are one change. Content that was deleted and then inserted or pasted again counts as a change, but content that was inserted and then deleted doesn't.

The pieces are in a balanced tree whose nodes are shared between snapshots. Neighbours merge when they're next to each other in storage, so a run of typing is one piece. What one `paste` adds never merges with what's beside it. With half a million pieces, bench/main.stet measured 1 to 3 µs for an edit, whether the sequence had a million elements or a billion, and 6 µs to compare across a one-element delete. Build it with `stet build bench/main.stet -o tmp/bench`.

## Limits
### Positions and tables
- **An edit or a slice that's out of range panics,** as it does with a List. A table holds at most 2^56 elements, and can paste at most 2^56 pieces.
- **A table can't be copied,** since that would copy its elements. Snapshots can be.
- **A snapshot only works with its own table.** `paste`, `restore`, `replay`, `get_in`, `runs_of` and `list_of` panic on a snapshot or a slice whose id isn't the table's, even an empty one, and `covers` is false for it. `changes_to` panics on two whose ids differ.
- **Two tables with the same id can't be told apart,** and that includes two that were given none. With the other's snapshot, each either panics or reads the wrong elements, and a report on a snapshot of each means nothing.

### Undoing and merging
- **Replaying an edit forwards doesn't always redo it.** That conflicts if something else has been inserted at the same place. If you type "ab" and then "cd", and undo "ab", no choice for that conflict gives "abcd" back. So take a snapshot on each side of the undo, and replay from after the undo to before it.
- **In a replay between slices, the rest of the sequence counts as inserted at their ends.** So a conflict can span the whole sequence, and taking the target then drops the rest. If you replace "three" with "3" in "one two three four", and replay from the slice "3" to the slice "three", taking the target leaves only "three". Slices that are an element wider on each side avoid that.
- **Content that's moved by cut and paste is new.** So a branch's delete of it is dropped, and content that both branches moved to different places comes out twice. Neither is a conflict. If one branch of "one two three " moves "one " to the middle and the other moves it to the end, they merge to "two one three one ".
- **After keeping both, the branch's later deletes in a conflict's target span are dropped with no conflict, and its other edits there conflict.** That's because the branch still has the old elements, and the merge has new ones. If you merge "eggs,milk," into "eggs,tea,", and the branch then deletes "milk,", replaying that leaves "eggs,tea,milk,". So bring the branch up to the merge before you edit it further: with the branch restored, call `replay(branch, merged)`. Then replay its later edits with `merged` as the source.

### Time
- **The times for `changes_to` and `replay` don't hold in builds for JavaScript or Go,** which are `--js`, `--lib js` and `--lib go`. There each call takes time for all the pieces, so after 200,000 edits, undoing a keystroke takes 20 to 130 ms. The answers are the same. Those builds can't tell that two snapshots share a node without reading all that's under it, and reports never guess. Use `--wasm` or `--lib wasm` in place of JavaScript, and from Go, call a `--lib c` build through cgo.
- **An undo may take time for later edits that were cancelled out of turn,** such as an insert that was deleted again, or one that was undone while a later edit stayed. So may any other replay. Edits that were undone latest first cost nothing. Apart from this, and from the builds above, a series of undos or redos that keeps a few other edits stays quick however long it is, and so does the report across each.
- **The times leave out two things that earlier calls pay for.** One is freeing the pieces that nothing refers to any more. The other is doubling the list of storage's blocks now and then, which moves no element.

### Memory
- **Deleted elements keep occupying storage** until the table is dropped. To reclaim it, start a new table from `list()`, and drop the old table's snapshots. The new table needs a new id, or it may accept them and read the wrong elements.
- **Storage can hold more memory than its elements need.** Two kinds of list keep their spare room, so that they needn't be copied: the one that you give `new`, and one of over 65,536 elements that you give `insert` or `replace`. Call `shrink_to_fit` on those first if they were once much longer. Any other list's elements are moved once on their way in, and its spare room is freed. Apart from those two kinds of list, a table has room for at most four times the elements that it has stored, or for 16 if that's more.
- **A paste takes about 64 bytes for each piece pasted,** though it stores no elements.

## What's proved
Stet's prover checks these rules for every input, within the bounds under [Where the proofs stop](#where-the-proofs-stop). Run `stet prove --thorough` to check them yourself.

**Contents**
- Any series of edits reads back as it would from a List, through `get`, `runs` and `list`.
- A snapshot or a slice reads as the sequence did when it was taken, whatever edits and replays follow.
- No edit changes or removes a stored element.
- An edit or a slice that's in range passes the checks on its arguments, and so does each of the table's own snapshots.

**Ids**
- A table keeps the id that it was given, and after any series of calls, no table with another id covers any of its snapshots or slices.
- `paste`, `restore`, `replay`, `get_in`, `runs_of`, `list_of` and `changes_to` never return when the ids differ. That rule is checked on every call.

**Reports**
- For two snapshots of one table, applying a report to the first yields the second, and the two are the same outside the reported spans.
- A report's changes are in order, are never empty and never touch.
- For any two snapshots or slices of one table, after any series of calls, a report names just the elements that only one of them has.
- An element that you insert or paste is a new one, whatever its value. The others stay the same ones through edits, slices, `restore` and `replay`.
- So the report across one `replace` or `paste` is just that edit, and across an edit that was undone it's empty.
- One table's snapshots never hold the same element twice, or two elements in different orders, which is what comparing them relies on.

**Replays**

These hold for any two of a table's snapshots or slices, after any series of calls.
- If a replay returns no conflicts, the sequence has just the elements that it had, less those that the target removed, plus those that the target added.
- A refused replay changes nothing.
- Unless you take the target, a replay removes only elements that the target removed.
- With any choice, no element is there twice, and elements keep the order that they had in the sequence or the target. That doesn't count what `:keep_both` pastes, which can repeat content, as any paste can.
- Keeping both returns the same conflicts as keeping current, and reads the same outside them. Each conflict reads as the current span that's returned for it, and then the target span.
- A replay stores nothing, and each conflict's three spans are in range.

Finding the conflicts is only tested. So it isn't proved that a replay goes through when it should, or that a conflict's spans hold all that each side has there, which keeping both needs in order to lose nothing.

**The tree**
- It stays balanced, so its height is at most 2 log₂(p + 1) + 1.
- No index, size or position inside the package goes out of range.

### Where the proofs stop
- Each call's claims are checked for tables of Int, F32, Text and `List<Text?>`. The rules that span several calls are in proved.stet, and are checked for Int. The package's code never looks inside an element, and a program that relies on a claim proves it again for its own type.
- They're about calls that return. Positions, `covers`, and the limits of 2^56 elements and 2^56 pasted pieces are checked at run time, and panic. An importer under `must only panic explicitly` has to test its positions and `covers` itself after an edit, and `table_id` before it compares two snapshots whose origin the prover can't see.
- If two tables share an id, as they do if neither was given one, a report on their snapshots can miss changes: for new tables of "abc" and "xyz", it's empty. Once one has restored the other's snapshot, its own reports still apply, but may name more than what changed, and its replays may merge wrongly. Replaying the other's snapshot has the same effect.
- The rules about ids and reports cover today's calls, and any edit that's added as a method of the table. A new way to make a snapshot has to be added to `Step` in proved.stet.
- They say nothing about time, or about where elements are in memory.

## What's only tested
No proof covers these rules. Run `stet test --thorough --scripts` to test them.

- **A replay finds the right conflicts,** with their exact spans and in order. When there are some, it's also only tested that the other groups go through, that `:take_target` gives each conflict the target's elements, and that all that `:keep_both` pastes counts as new. tests/replay.tests has examples. tests/model.tests compares replays with the three rules on a plain list, for generated histories and for every way that three snapshots can share five elements.
- **Stored elements aren't copied or moved.** storage.tests and tests/copying.tests count the bytes that each call allocates. Another test edits elements that can't be copied, and test/no_copy.sh checks that a program can't copy a table.
- **Spare room is freed.** tests/spare_room.tests checks that it makes no difference to the bytes that a table holds. test/memory.stet checks a program's peak memory, for short reads into large buffers and for an insert of 170 million samples.
- **Small tables stay small.** tests/spare_room.tests checks a table's room after each of a series of inserts. test/memory.stet allows 200 MB for 200,000 tables of 13 characters, and test/wasm_memory.sh keeps 22 tables of one large element each in WebAssembly.
- **Calls take the times that are listed.** tests/costs.tests holds the calls to a number of the test runner's steps, on tables of up to 65,536 pieces or 2,000 blocks of storage. Comparing is only quick because Stet's `==` doesn't look inside a node that both sides share, and those tests fail if it does. It does in JavaScript and Go, where they don't run.
- **Undo stays quick.** tests/costs.tests undoes and redoes random histories, and counts the steps of each replay and report. timed/undo_all.stet times undoing and redoing 20,000 edits, with and without others to keep.
- **An edit adds two pieces at most, and neighbours merge.** pieces.tests checks both.
- **Programs can import the package.** test/import.sh adds the package to a new project, and releases the examples above, a program that makes every call on nine types of element, and two that rely on the claims.
- **Large sequences work.** test/large.stet makes 100,000 edits and reports on a sequence of 2^36 elements, and undoes them by a replay. timed/large_replay.stet allows two seconds of CPU time to merge two branches of 100,000 edits each, two more to undo 10,000 keystrokes in the result, and two to keep both sides of 100,000 conflicts.

tests/model.tests also runs generated edits and replays beside a plain list, and compares the contents, snapshots and reports. tests/two_tables.tests gives each call another table's snapshots. test/timed.sh runs the programs in timed/. The microseconds, the milliseconds and the bytes for a paste above were measured, and no test checks them.
