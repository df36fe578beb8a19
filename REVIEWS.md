# Reviews

## 2027-01-06, at b2f426b
Two bugs, both of speed. I found no wrong answer, lost data or panic.

### What I tried
All of it ran from a separate project that imports the package.
- 1,500 random histories beside a new plain-list model, written from the tickets: 45,441 replays with all four choices, 15,413 of them with conflicts. They had equal values, empty edits, slices as sources and targets, lengths around 1,024 and 65,536, and the least and greatest Int as ids and as positions to read. Every content, report and conflict agreed.
- Each choice on 500,000 conflicts, and on one conflict of a million pieces. Undoing a delete of everything. A million inserts at the front. None took over 6 s. Eight tasks that read one table together got the right answers.
- Long series of undos and redos, a build for JavaScript, and the gaps that README.md and NOTES.md name.

### Bug 1: undoing edits one after another takes quadratic time
**Input.** Start with 1,000,000 zeros, and save that as `saved[0]`. Then:
```stet
for i in 0..n {
  table.insert(i * 618_033 % 1_000_000, [1])
  saved.push(table.snapshot())
}
for i in reverse 0..n { _ = table.replay(saved[i + 1], saved[i]) }  // Undo each.
for i in 0..n { _ = table.replay(saved[i], saved[i + 1]) }  // Redo each.
```
**Right answer.** Under a second for each loop. Every replay makes one change, and its source has just the elements of the current sequence. The replay ticket (51bdff5) says "I can undo several edits one after another", and that "undoing a recent keystroke is quick, however many elements or pieces there are". README.md says that a comparison "skips the pieces that the two share".

**What it did,** after `stet build`. The contents came out right.

| n | Undo each | Redo each | Undo each, with `restore(saved[i + 1])` before it |
|-|-|-|-|
| 10,000 | 7 s | 2 s | 0.09 s |
| 20,000 | 29 s | 12 s | 0.18 s |
| 40,000 | 143 s | 46 s | 0.25 s |

Halfway through the 40,000 undos, an empty report from `saved[i]` to the sequence took 5.6 ms, where README.md gives 6 µs for a report of one change. Replaying a branch of 20,000 inserts at random places, one at a time, onto a sequence with one other edit took 79 s. Undoing 100,000 keystrokes that were typed in one place took only 2 s.

### Bug 2: in a program built for JavaScript, every report and replay takes time for all the pieces
**Input.** Case 8 of the replay ticket, run by `stet run FILE --js`. Merge two branches of 100,000 inserts each in 10,000,000 elements. Then, 10,000 times, insert at 1,000 and at 5,000,000, and undo the first by a replay.

**Right answer.** The ticket allows two seconds for the undos. README.md says that "comparing across a few small edits is quick in a table of any size", and doesn't limit that to native builds. JavaScript may be slower, but its merge took only 1.9 s, against 0.4 s natively.

**What it did.** I stopped it after 9,000 undos, at 458 s. Natively, all 10,000 take 0.2 s. Even comparing a snapshot with itself grows with the pieces: 0.4 ms for 2^14 of them, 4 ms for 2^16 and 39 ms for 2^19, against 1 µs natively. An insert stays quick. I didn't try WebAssembly.

### For the owner to decide
These follow the documented rules, but could hurt a user.
1. **After keeping both, the branch's later deletes are dropped with no conflict.** This follows from NOTES.md's open question. In TICKET.md's case 1, go on from "eggs,tea,milk," and replay B to A, to undo the branch's insert. It returns no conflicts, and "milk," stays. After `:take_target`, the same replay removes it. Keeping both a second time gives "eggs,tea,milk,milk,".
2. **So is a delete of text that was moved by cut and paste.** A is "one two three ", and B is A with 0..4 deleted. From A, cut 0..4 and paste it at the end. Replaying A to B returns no conflicts, and leaves "two three one ".
3. **Tables that are given no id still paste each other's slices wrongly.** With "hello" and "goodbye", pasting all of the first at the end of the second gives "goodbyegoodb". The ticket on ids (b4493b4) accepts that, but it's what the shortest call to `new` gets.

### What's called proved
In a scratch copy, `stet prove` still passed with each of three slips: every group is a conflict, every conflict's target span is empty, and `:take_target` changes nothing when there's a conflict. tests/replay.tests fails on each. So "keeping both loses nothing" is proved only of the spans that the call returns.

## 2027-01-06, at 6a8be79
One bug, of speed, which is bug 2 above on another target. I found no wrong answer or lost data. The code hasn't changed since the review above, so its two bugs are still open.

### What I tried
I looked at other targets, other element types, memory and importers, from a separate project that imports the package.
- 60 random histories on each of 13 element types, built natively and for JavaScript, WebAssembly and Go. Contents, snapshots and applied reports were checked against plain lists, and the histories included inserting and pasting a table into itself. The 1,762 replays for each type were only compared across types and targets. Another history gave the same answers at positions past 2^26, 2^32 and 2^35. All of it agreed.
- A table of tables, a table of snapshots, and elements with a cleanup, each of which ran once. Making and dropping 200 tables leaked nothing. Cut-down buffers didn't pile up natively, in JavaScript or in WebAssembly.
- Eight workers making 160,000 edits to one table behind a locked port, and snapshots passed through `tasks.isolated`, `cores.compute` and `shared_state`. The answers were right, and comparing stayed quick.
- Comparing and undoing in WebAssembly and from Python, which are both quick. So are reports on a scrolling window, on backspacing and on a queue, and on pieces that are evenly spaced in storage.
- Releasing importers under `must only panic explicitly` that rely on the replay claims, for Char, F64, tuples, Frozen and records with a Map. Those and `stet prove deps` passed.

### Bug 3: in a library built for Go, reports and replays take time for all the pieces
**Input.** Build this with `stet release FILE --lib go -o DIR`. From Go, call `NewDoc(10_000_000, edits)`, and then `UndoKeystroke()` 10,000 times. With 200,000 edits, that's the size of case 8 in the replay ticket (51bdff5).
```stet
import local/piecetable { PieceTable }

pub type Doc { table: PieceTable<u8> }

export fn Doc.new(length: Int, edits: Int) -> Doc {
  var table = PieceTable.new(List.filled(length, u8(0)), id: 1)
  for i in reverse 0..edits { table.insert(i * (length / edits), [1]) }
  Doc { table }
}

export fn Doc.undo_keystroke(edit self) -> Int {
  before = @table.snapshot()
  @table.insert(1000, [2])
  after = @table.snapshot()
  @table.insert(5_000_000, [3])
  @table.replay(after, before).size
}
```
**Right answer.** About two seconds at most, which is what the ticket allows, since "undoing a recent keystroke is quick, however many elements or pieces there are". README.md's only exception for a target is JavaScript.

**What it did.** I stopped each run at 20 s. At the last row's rate, the 10,000 undos would take 17 minutes. Inserts stayed quick, at 3 µs each.

| Edits | Undos from Go | Undos from Python, with `--lib python` | Comparing a snapshot with itself, from Go |
|-|-|-|-|
| 1,000 | 10,000 in 3.8 s | 10,000 in 0.24 s | 0.05 ms |
| 10,000 | 9,537 in 20 s | 10,000 in 0.27 s | 0.6 ms |
| 100,000 | 421 in 20 s | 10,000 in 0.28 s | 29 ms |
| 200,000 | 197 in 20 s | 10,000 in 0.31 s | 49 ms |

### For the owner to decide
These follow the documented rules, but could hurt a user.
1. **A conflict in a replay between slices can take in the whole document.** In "one two three four", take the slice 8..13 as A, replace it with "3", and take the slice 8..9 as B. Replaying B to A, to undo that, returns a conflict whose current span is all of 0..14. Taking the target leaves just "three", and keeping both gives "one two 3 fourthree". README.md says that any two slices will do, with no warning that the rest of the sequence then counts as inserted at their ends.
2. **An undo that went through can't always be redone.** Type "ab" and then "cd" after it, and undo the first by a replay, which leaves "cd". Replaying it forwards again is a conflict. Taking the target gives "ab", keeping both gives "cdab", and no choice gives "abcd" back.
3. **Text that both branches moved comes out twice, with no conflict.** A is "one two three ". One branch cuts "one " and pastes it after "two ", and the other pastes it at the end. Merging them gives "two one three one ".
4. **A paste takes about 64 bytes for each piece pasted.** README.md gives its time, but not its memory. Making silence from one two-byte sample, by pasting the table into itself 24 times, peaked at 1.1 GB for 34 MB of samples. After 100,000 scattered inserts, moving half of the sequence 200 times, with a snapshot after each, peaked at 1.3 GB.
5. **The room for 1,024 elements is costly for small tables and large elements.** 200,000 tables of 12 Chars each peaked at 915 MB. In WebAssembly, 22 tables that each held one `[i16; 96_000]` in a record, 4 MB in all, ran out of memory. The same elements in Lists fit.
