// Times undoing 20,000 scattered inserts one at a time, and replaying them one at a time.
import piecetable { Change, PieceTable, Snapshot, Span }
import ../test/support/checks { check, check_time }

const length = 1_000_000
const edit_count = 20_000

fn replay_all(edit table: PieceTable<u8>, saved: [Snapshot]) {
  for i in 0..edit_count {
    check(table.replay(saved[i], saved[i + 1]) == [], "a redo's conflicts")
  }
}

fn undo(edit table: PieceTable<u8>, saved: [Snapshot], index: Int) {
  check(table.replay(saved[index + 1], saved[index]) == [], "an undo's conflicts")
}

fn undo_and_redo(edit table: PieceTable<u8>, saved: [Snapshot]) {
  table.restore(saved[edit_count])
  check_time("undoing", 2s, () => for i in reverse 0..edit_count { undo(edit table, saved, i) })
  check(saved[0].changes_to(table.snapshot()) == [], "the report after undoing")
  check_time("redoing", 2s, () => replay_all(edit table, saved))
  check(saved[edit_count].changes_to(table.snapshot()) == [], "the report after redoing")
}

fn undo_keeping_others(edit table: PieceTable<u8>, saved: [Snapshot]) {
  table.restore(saved[edit_count])
  for i in reverse 0..10 { table.insert(100_000 * i, [2]) }
  check_time(
    "undoing and redrawing, with ten edits kept",
    5s,
    () => for i in reverse 0..edit_count {
      before = table.snapshot()
      undo(edit table, saved, i)
      check(before.changes_to(table.snapshot()).size == 1, "the report across an undo")
    },
  )
  check(table.size() == 1_000_010, "the size with ten edits kept")
  check(saved[0].changes_to(table.snapshot()).size == 10, "the report of the edits kept")
}

fn replay_on_branch(edit table: PieceTable<u8>, saved: [Snapshot]) {
  table.restore(saved[0])
  table.insert(length, [2])
  check_time("replaying onto another edit", 2s, () => replay_all(edit table, saved))
  other_edit = Change {
    before: Span { start: 1_020_000, end: 1_020_000 },
    after: Span { start: 1_020_000, end: 1_020_001 },
  }

  check(saved[edit_count].changes_to(table.snapshot()) == [other_edit], "the other edit's report")
}

fn main() {
  var table = PieceTable.new(List.filled(length, u8(0)))
  var saved: List<Snapshot> = [table.snapshot()]
  for i in 0..edit_count {
    table.insert(i * 618_033 % length, [1])
    saved.push(table.snapshot())
  }

  undo_and_redo(edit table, saved)
  undo_keeping_others(edit table, saved)
  replay_on_branch(edit table, saved)
}
