// Examples of undoing, redoing and merging by a replay.
import piecetable { Change, Conflict, OnConflict, PieceTable, Snapshot, Span }

type Document = PieceTable<u8>

fn document(text: Str) -> Document { PieceTable.new(copy text.bytes, id: 1) }

fn text_of(table: Document) -> Text { table.list().utf8_lossy() }

fn write(edit table: Document, start: Int, end: Int, text: Str) {
  table.replace(start, end, copy text.bytes)
}

fn span(range: (Size, Size)) -> Span { Span { start: range.0, end: range.1 } }

fn change(before: (Size, Size), after: (Size, Size)) -> Change {
  Change { before: span(before), after: span(after) }
}

fn conflict(source: (Size, Size), target: (Size, Size), current: (Size, Size)) -> Conflict {
  Conflict { source: span(source), target: span(target), current: span(current) }
}

test "an early edit is undone and redone, and the later ones stay" {
  var table = document("the quick fox")
  a = table.snapshot()
  write(edit table, 4, 9, "sly")
  b = table.snapshot()
  write(edit table, 11, 11, " naps")
  write(edit table, 0, 0, "so ")
  c = table.snapshot()

  // The second time, there's nothing left to undo.
  for _ in 0..2 {
    expect table.replay(b, a) == []
    expect text_of(table) == "so the quick fox naps"
    expect a.changes_to(table.snapshot()) == [change((0, 0), (0, 3)), change((13, 13), (16, 21))]
  }

  expect table.replay(a, b) == []
  expect text_of(table) == "so the sly fox naps" and c.changes_to(table.snapshot()) == []
}

test "an edit can't be undone until a later one inside it is" {
  var table = document("ab")
  a = table.snapshot()
  write(edit table, 1, 1, "XYZ")
  b = table.snapshot()
  write(edit table, 2, 3, "q")
  c = table.snapshot()
  write(edit table, 5, 5, "!")

  expect table.replay(b, a) == [conflict((1, 4), (1, 1), (1, 4))]
  expect text_of(table) == "aXqZb!"
  expect table.replay(c, b) == []
  expect text_of(table) == "aXYZb!"
  expect table.replay(b, a) == []
  expect text_of(table) == "ab!"
}

test "a side stands if it has done all that the other did" {
  var table = document("")
  a = table.snapshot()
  write(edit table, 0, 0, "hello")
  b = table.snapshot()
  write(edit table, 5, 5, " world")
  c = table.snapshot()

  expect table.replay(a, b) == []
  expect text_of(table) == "hello world"
  expect table.replay(b, a) == []
  expect text_of(table) == " world"
  table.restore(b)
  expect table.replay(a, c) == []
  expect text_of(table) == "hello world"
}

// Replays one edit of "abcdef" on a branch that has deleted "bcd".
fn replay_on_delete(start: Int, end: Int, text: Str) -> (Text, List<Conflict>) {
  var table = document("abcdef")
  a = table.snapshot()
  write(edit table, start, end, text)
  edited = table.snapshot()
  table.restore(a)
  table.delete(1, 4)
  conflicts = table.replay(a, edited)
  (text_of(table), conflicts)
}

test "a delete merges with any edit but one that adds elements inside it" {
  expect replay_on_delete(3, 5, "") == ("af", [])
  expect replay_on_delete(4, 4, "X") == ("aXef", [])
  expect replay_on_delete(1, 4, "X") == ("aXef", [])
  expect replay_on_delete(2, 2, "X") == ("aef", [conflict((1, 4), (1, 5), (1, 1))])
}

test "a replay to a slice removes what's outside it" {
  var table = document("abcdef")
  a = table.snapshot()
  write(edit table, 2, 2, "X")
  expect table.replay(a, a.slice(1, 4)) == []
  expect text_of(table) == "bXcd"
}

test "each choice gets the same conflicts, and decides what becomes of them" {
  var table = document("abcdefgh")
  a = table.snapshot()
  write(edit table, 7, 8, "Z")
  write(edit table, 2, 4, "XXX")
  b = table.snapshot()
  table.restore(a)
  write(edit table, 3, 5, "y")
  write(edit table, 0, 0, "12")

  choice = each(OnConflict.all)
  expect table.replay(a, b, choice) == [conflict((2, 5), (2, 6), (4, 6))]
  expect text_of(table) == match choice {
    :refuse => "12abcyfgh"
    :keep_current => "12abcyfgZ"
    :take_target => "12abXXXefgZ"
  }
}

test "two inserts at one place conflict, even if their values are the same" {
  var table = document("abcdef")
  a = table.snapshot()
  write(edit table, 3, 3, "X")
  b = table.snapshot()
  table.restore(a)
  write(edit table, 3, 3, "X")
  before = table.snapshot()

  expect table.replay(a, b) == [conflict((3, 3), (3, 4), (3, 4))]
  expect before.changes_to(table.snapshot()) == []
}

test "changes that touch through others are one conflict" {
  var table = document("abcdef")
  a = table.snapshot()
  table.delete(3, 4)
  write(edit table, 1, 2, "X")
  c = table.snapshot()
  table.restore(a)
  write(edit table, 4, 5, "Y")
  table.delete(2, 3)

  choice = each(OnConflict.all)
  expect table.replay(a, c, choice) == [conflict((1, 5), (1, 4), (1, 4))]
  expect text_of(table) == if choice == :take_target { "aXcef" } else { "abdYf" }
}

test "by default, one conflict holds back the other changes too" {
  var table = document("abc")
  a = table.snapshot()
  write(edit table, 3, 3, "Z")
  write(edit table, 0, 0, "X")
  b = table.snapshot()
  table.restore(a)
  write(edit table, 3, 3, "!")

  expect table.replay(a, b) == [conflict((3, 3), (4, 5), (3, 4))]
  expect text_of(table) == "abc!"
}
