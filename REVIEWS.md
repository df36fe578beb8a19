# Reviews

## 2027-01-06, at b2f426b
Two bugs, both of speed. I found no wrong answer, lost data or panic.

### What I tried
All of it ran from a separate project that imports the package.
- 1,500 random histories beside a new plain-list model, written from the tickets: 45,441 replays with all four choices, 15,413 of them with conflicts. They had equal values, empty edits, slices as sources and targets, lengths around 1,024 and 65,536, and the least and greatest Int as ids and as positions to read. Every content, report and conflict agreed.
- Each choice on 500,000 conflicts, and on one conflict of a million pieces. Undoing a delete of everything. A million inserts at the front. None took over 6 s. Eight tasks that read one table together got the right answers.
- Long series of undos and redos, a build for JavaScript, and the gaps that README.md and NOTES.md name.

### Bug 1: undoing edits one after another takes quadratic time
**Input.** Start with 1,000,000 zeros, and save that as `saved[0]`. Then:
```stet
for i in 0..n {
  table.insert(i * 618_033 % 1_000_000, [1])
  saved.push(table.snapshot())
}
for i in reverse 0..n { _ = table.replay(saved[i + 1], saved[i]) }  // Undo each.
for i in 0..n { _ = table.replay(saved[i], saved[i + 1]) }  // Redo each.
```
**Right answer.** Under a second for each loop. Every replay makes one change, and its source has just the elements of the current sequence. The replay ticket (51bdff5) says "I can undo several edits one after another", and that "undoing a recent keystroke is quick, however many elements or pieces there are". README.md says that a comparison "skips the pieces that the two share".

**What it did,** after `stet build`. The contents came out right.

| n | Undo each | Redo each | Undo each, with `restore(saved[i + 1])` before it |
|-|-|-|-|
| 10,000 | 7 s | 2 s | 0.09 s |
| 20,000 | 29 s | 12 s | 0.18 s |
| 40,000 | 143 s | 46 s | 0.25 s |

Halfway through the 40,000 undos, an empty report from `saved[i]` to the sequence took 5.6 ms, where README.md gives 6 µs for a report of one change. Replaying a branch of 20,000 inserts at random places, one at a time, onto a sequence with one other edit took 79 s. Undoing 100,000 keystrokes that were typed in one place took only 2 s.

### Bug 2: in a program built for JavaScript, every report and replay takes time for all the pieces
**Input.** Case 8 of the replay ticket, run by `stet run FILE --js`. Merge two branches of 100,000 inserts each in 10,000,000 elements. Then, 10,000 times, insert at 1,000 and at 5,000,000, and undo the first by a replay.

**Right answer.** The ticket allows two seconds for the undos. README.md says that "comparing across a few small edits is quick in a table of any size", and doesn't limit that to native builds. JavaScript may be slower, but its merge took only 1.9 s, against 0.4 s natively.

**What it did.** I stopped it after 9,000 undos, at 458 s. Natively, all 10,000 take 0.2 s. Even comparing a snapshot with itself grows with the pieces: 0.4 ms for 2^14 of them, 4 ms for 2^16 and 39 ms for 2^19, against 1 µs natively. An insert stays quick. I didn't try WebAssembly.

### For the owner to decide
These follow the documented rules, but could hurt a user.
1. **After keeping both, the branch's later deletes are dropped with no conflict.** This follows from NOTES.md's open question. In TICKET.md's case 1, go on from "eggs,tea,milk," and replay B to A, to undo the branch's insert. It returns no conflicts, and "milk," stays. After `:take_target`, the same replay removes it. Keeping both a second time gives "eggs,tea,milk,milk,".
2. **So is a delete of text that was moved by cut and paste.** A is "one two three ", and B is A with 0..4 deleted. From A, cut 0..4 and paste it at the end. Replaying A to B returns no conflicts, and leaves "two three one ".
3. **Tables that are given no id still paste each other's slices wrongly.** With "hello" and "goodbye", pasting all of the first at the end of the second gives "goodbyegoodb". The ticket on ids (b4493b4) accepts that, but it's what the shortest call to `new` gets.

### What's called proved
In a scratch copy, `stet prove` still passed with each of three slips: every group is a conflict, every conflict's target span is empty, and `:take_target` changes nothing when there's a conflict. tests/replay.tests fails on each. So "keeping both loses nothing" is proved only of the spans that the call returns.
