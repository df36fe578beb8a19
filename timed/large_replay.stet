// Times a merge of two branches of 100,000 edits each, and then undoing keystrokes in the result.
// Also times undoing them after 200,000 plain inserts, and keeping both sides of 100,000 conflicts.
import piecetable { PieceTable, Snapshot }
import ../test/support/checks { check, check_time }

const length = 10_000_000

fn insert_every_100(edit table: PieceTable<u8>, offset: Int, element: u8) {
  for i in reverse 0..length / 100 { table.insert(100 * i + offset, [element]) }
}

// Edits two branches of a new table, and leaves it on the second. The first inserts a 1 at every
// 100th element, and the second inserts `element` at `offset` past each of those places. Returns
// the table, the original and the first branch.
fn two_branches(offset: Int, element: u8) -> (PieceTable<u8>, Snapshot, Snapshot) {
  var table = PieceTable.new(List.filled(length, u8(0)))
  original = table.snapshot()
  insert_every_100(edit table, 0, 1)
  branch = table.snapshot()
  table.restore(original)
  insert_every_100(edit table, offset, element)
  (table, original, branch)
}

fn merge_and_undo() {
  var (table, original, branch) = two_branches(offset: 50, element: 1)
  check_time(
    "the merge",
    2s,
    () => check(table.replay(original, branch) == [], "the merge's conflicts"),
  )
  check(table.size() == 10_200_000, "the size after merging")
  check(original.changes_to(table.snapshot()).size == 200_000, "the report after merging")

  undo_keystrokes(edit table)
}

fn type_and_undo() {
  var table = PieceTable.new(List.filled(length, u8(0)))
  for i in reverse 0..length / 50 { table.insert(50 * i, [1]) }
  undo_keystrokes(edit table)
}

fn undo_keystrokes(edit table: PieceTable<u8>) {
  check_time(
    "undoing 10,000 keystrokes",
    2s,
    () => for _ in 0..10_000 {
      before = table.snapshot()
      table.insert(1000, [2])
      after = table.snapshot()
      table.insert(5_000_000, [3])
      check(table.replay(after, before) == [], "an undo's conflicts")
    },
  )

  check(table.size() == 10_210_000, "the size after undoing")
  check(not table.runs().any(run => run.has(2)), "the elements that were undone")
}

fn keep_both() {
  var (table, original, branch) = two_branches(offset: 0, element: 2)
  check_time(
    "keeping both",
    2s,
    () => check(table.replay(original, branch, :keep_both).size == 100_000, "the conflicts kept"),
  )
  check(table.size() == 10_200_000, "the size after keeping both")
  pattern = List.filled(1, u8(2)) + [1] + List.filled(100, u8(0))
  elements = table.list()
  check(elements.chunks(102).all(chunk => chunk == pattern), "the elements after keeping both")
}

fn main() {
  merge_and_undo()
  type_and_undo()
  keep_both()
}
