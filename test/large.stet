// Edits, compares and replays a sequence of 2^36 elements, which is built by pasting. If any of
// these calls took time for each element, the script would never end.
import piecetable { PieceTable }
import random
import ./support/checks { check }

const stored = 1 << 22
const doublings = 14
const edit_count = 100_000

fn main() {
  var table = PieceTable.new(List.filled_by(stored, i => i)), rng = random.new(1)
  for _ in 0..doublings { table.paste(table.size(), table.snapshot()) }
  original = table.snapshot()
  check(original.size() == stored << doublings, "the size after pasting")

  var replaced = Set<Int>()
  for _ in 0..edit_count {
    at = rng.below(table.size())
    previous = table.snapshot()
    table.replace(at, at + 1, [-1])
    replaced.add(at)
    report = previous.changes_to(table.snapshot())
    check(report.size == 1 and report[0].after.start == at, "the report of one edit")
  }

  for at in replaced {
    check(table.get(at) == -1, "a replaced element")
    check(table.get_in(original, at) == at % stored, "an element of the first snapshot")
  }

  report = original.changes_to(table.snapshot())
  check(report.sum(change => change.after.size()) == replaced.size, "the report of all the edits")
  check(table.runs().sum(run => run.size) == original.size(), "the total size of the runs")

  // Undo all of those edits, and keep a later one.
  edited = table.snapshot()
  table.insert(0, [-2])
  check(table.replay(edited, original) == [], "the conflicts of undoing")
  check(original.changes_to(table.slice(1, table.size())) == [], "the report after undoing")
  check(table.get(0) == -2, "the later edit")
}
