// Examples of undoing, redoing and merging by a replay.
import piecetable { Conflict, OnConflict }
import ./helpers { change, conflict, table_of, text_of, write }

test "an early edit is undone and redone, and the later ones stay" {
  var table = table_of("the quick fox")
  a = table.snapshot()
  write(edit table, 4, 9, "sly")
  b = table.snapshot()
  write(edit table, 11, 11, " naps")
  write(edit table, 0, 0, "so ")
  c = table.snapshot()

  // The second time, there's nothing left to undo.
  for _ in 0..2 {
    expect table.replay(b, a) == []
    expect text_of(table) == "so the quick fox naps"
    expect a.changes_to(table.snapshot()) == [change((0, 0), (0, 3)), change((13, 13), (16, 21))]
  }

  expect table.replay(a, b) == []
  expect text_of(table) == "so the sly fox naps" and c.changes_to(table.snapshot()) == []
}

test "an edit can't be undone until a later one inside it is" {
  var table = table_of("ab")
  a = table.snapshot()
  write(edit table, 1, 1, "XYZ")
  b = table.snapshot()
  write(edit table, 2, 3, "q")
  c = table.snapshot()
  write(edit table, 5, 5, "!")

  expect table.replay(b, a) == [conflict((1, 4), (1, 1), (1, 4))]
  expect text_of(table) == "aXqZb!"
  expect table.replay(c, b) == []
  expect text_of(table) == "aXYZb!"
  expect table.replay(b, a) == []
  expect text_of(table) == "ab!"
}

test "a side stands if it has done all that the other did" {
  var table = table_of("")
  a = table.snapshot()
  write(edit table, 0, 0, "hello")
  b = table.snapshot()
  write(edit table, 5, 5, " world")
  c = table.snapshot()

  expect table.replay(a, b) == []
  expect text_of(table) == "hello world"
  expect table.replay(b, a) == []
  expect text_of(table) == " world"
  table.restore(b)
  expect table.replay(a, c) == []
  expect text_of(table) == "hello world"
}

// Replays one edit of "abcdef" on a branch that has deleted "bcd".
fn replay_on_delete(start: Int, end: Int, text: Str) -> (Text, List<Conflict>) {
  var table = table_of("abcdef")
  a = table.snapshot()
  write(edit table, start, end, text)
  edited = table.snapshot()
  table.restore(a)
  table.delete(1, 4)
  conflicts = table.replay(a, edited)
  (text_of(table), conflicts)
}

test "a delete merges with any edit but one that adds elements inside it" {
  expect replay_on_delete(3, 5, "") == ("af", [])
  expect replay_on_delete(4, 4, "X") == ("aXef", [])
  expect replay_on_delete(1, 4, "X") == ("aXef", [])
  expect replay_on_delete(2, 2, "X") == ("aef", [conflict((1, 4), (1, 5), (1, 1))])
}

test "a replay to a slice removes what's outside it" {
  var table = table_of("abcdef")
  a = table.snapshot()
  write(edit table, 2, 2, "X")
  expect table.replay(a, a.slice(1, 4)) == []
  expect text_of(table) == "bXcd"
}

test "each choice gets the same conflicts, and decides what becomes of them" {
  var table = table_of("abcdefgh")
  a = table.snapshot()
  write(edit table, 7, 8, "Z")
  write(edit table, 2, 4, "XXX")
  b = table.snapshot()
  table.restore(a)
  write(edit table, 3, 5, "y")
  write(edit table, 0, 0, "12")

  choice = each(OnConflict.all)
  expect table.replay(a, b, choice) == [conflict((2, 5), (2, 6), (4, 6))]
  expect text_of(table) == match choice {
    :refuse => "12abcyfgh"
    :keep_current => "12abcyfgZ"
    :take_target => "12abXXXefgZ"
    :keep_both => "12abcyXXXefgZ"
  }
}

test "two inserts at one place conflict, even if their values are the same" {
  var table = table_of("abcdef")
  a = table.snapshot()
  write(edit table, 3, 3, "X")
  b = table.snapshot()
  table.restore(a)
  write(edit table, 3, 3, "X")
  before = table.snapshot()

  expect table.replay(a, b) == [conflict((3, 3), (3, 4), (3, 4))]
  expect before.changes_to(table.snapshot()) == []
}

test "changes that touch through others are one conflict" {
  var table = table_of("abcdef")
  a = table.snapshot()
  table.delete(3, 4)
  write(edit table, 1, 2, "X")
  c = table.snapshot()
  table.restore(a)
  write(edit table, 4, 5, "Y")
  table.delete(2, 3)

  choice = each(OnConflict.all)
  expect table.replay(a, c, choice) == [conflict((1, 5), (1, 4), (1, 4))]
  expect text_of(table) == match choice {
    :refuse | :keep_current => "abdYf"
    :take_target => "aXcef"
    :keep_both => "abdYXcef"
  }
}

test "by default, one conflict holds back the other changes too" {
  var table = table_of("abc")
  a = table.snapshot()
  write(edit table, 3, 3, "Z")
  write(edit table, 0, 0, "X")
  b = table.snapshot()
  table.restore(a)
  write(edit table, 3, 3, "!")

  expect table.replay(a, b) == [conflict((3, 3), (4, 5), (3, 4))]
  expect text_of(table) == "abc!"
}

test "keeping both puts the target's span after the current one" {
  var table = table_of("eggs,")
  a = table.snapshot()
  write(edit table, 5, 5, "milk,")
  b = table.snapshot()
  table.restore(a)
  write(edit table, 5, 5, "tea,")
  c = table.snapshot()

  expect table.replay(a, b, :keep_both) == [conflict((5, 5), (5, 10), (5, 9))]
  expect text_of(table) == "eggs,tea,milk,"
  expect c.changes_to(table.snapshot()) == [change((9, 9), (9, 14))]
  expect table.list_of(b) == "eggs,milk,".bytes
}

test "keeping both returns the spans from before the call, and isn't the default" {
  var table = table_of("the quick fox")
  a = table.snapshot()
  write(edit table, 4, 9, "sly")
  write(edit table, 11, 11, " naps")
  b = table.snapshot()
  table.restore(a)
  write(edit table, 4, 9, "big,")
  write(edit table, 0, 0, "so ")

  conflicts = [conflict((4, 9), (4, 7), (7, 11))]
  expect table.replay(a, b) == conflicts
  expect text_of(table) == "so the big, fox"

  choice = each(OnConflict.all)
  expect table.replay(a, b, choice) == conflicts
  expect text_of(table) == match choice {
    :refuse => "so the big, fox"
    :keep_current => "so the big, fox naps"
    :take_target => "so the sly fox naps"
    :keep_both => "so the big,sly fox naps"
  }
}

test "a delete is undone beside what was typed in its place" {
  var table = table_of("one two three")
  a = table.snapshot()
  table.delete(4, 8)
  b = table.snapshot()
  write(edit table, 4, 4, "2 ")

  expect table.replay(b, a, :keep_both) == [conflict((4, 4), (4, 8), (4, 6))]
  expect text_of(table) == "one 2 two three"
}

test "both spans are kept even if they read the same, and the groups between go through" {
  var table = table_of("abcdef")
  a = table.snapshot()
  write(edit table, 6, 6, "YY")
  table.delete(2, 4)
  write(edit table, 0, 0, "X")
  b = table.snapshot()
  table.restore(a)
  write(edit table, 6, 6, "2")
  write(edit table, 0, 0, "X")

  expect table.replay(a, b, :keep_both)
    == [conflict((0, 0), (0, 1), (0, 1)), conflict((6, 6), (5, 7), (7, 8))]
  expect text_of(table) == "XXabef2YY"
}

test "either of the spans that are kept may be empty" {
  var table = table_of("abcdef")
  a = table.snapshot()
  write(edit table, 2, 2, "X")
  b = table.snapshot()
  table.restore(a)
  table.delete(1, 4)
  c = table.snapshot()

  expect table.replay(a, b, :keep_both) == [conflict((1, 4), (1, 5), (1, 1))]
  expect text_of(table) == "abXcdef"
  table.restore(b)
  expect table.replay(a, c, :keep_both) == [conflict((1, 4), (1, 1), (1, 5))]
  expect text_of(table) == "abXcdef"
}

test "with no conflicts, keeping both brings back the same elements" {
  var table = table_of("the quick fox")
  a = table.snapshot()
  write(edit table, 4, 9, "sly")
  b = table.snapshot()
  write(edit table, 11, 11, " naps")

  expect table.replay(b, a, :keep_both) == []
  expect text_of(table) == "the quick fox naps"
  expect a.changes_to(table.snapshot()) == [change((13, 13), (13, 18))]
}

test "two branches that are merged each way round can be compared" {
  var table = table_of("")
  a = table.snapshot()
  write(edit table, 0, 0, "milk,")
  b = table.snapshot()
  write(edit table, 0, 5, "tea,")
  c = table.snapshot()

  expect table.replay(a, b, :keep_both).size == 1 and text_of(table) == "tea,milk,"
  tea_first = table.snapshot()
  table.restore(b)
  expect table.replay(a, c, :keep_both).size == 1 and text_of(table) == "milk,tea,"
  expect b.changes_to(table.snapshot()) == [change((5, 5), (5, 9))]
  expect tea_first.changes_to(table.snapshot()) == [change((0, 9), (0, 9))]
}

test "an element that's in both spans is kept twice, and the second is a new one" {
  var table = table_of("")
  a = table.snapshot()
  write(edit table, 0, 0, "XY")
  b = table.snapshot()
  write(edit table, 1, 2, "Z")

  expect table.replay(a, b, :keep_both) == [conflict((0, 0), (0, 2), (0, 2))]
  expect text_of(table) == "XZXY"
  expect table.slice(0, 1).changes_to(table.slice(2, 3)) == [change((0, 1), (0, 1))]
}

test "after keeping both, a branch's delete only goes through if it has caught up with the merge" {
  var table = table_of("eggs,")
  a = table.snapshot()
  write(edit table, 5, 5, "milk,")
  b = table.snapshot()
  table.restore(a)
  write(edit table, 5, 5, "tea,")
  expect table.replay(a, b, :keep_both) == [conflict((5, 5), (5, 10), (5, 9))]
  expect text_of(table) == "eggs,tea,milk,"
  m = table.snapshot()

  table.restore(b)
  table.delete(5, 10)
  c = table.snapshot()
  table.restore(m)
  expect table.replay(b, c) == [] and text_of(table) == "eggs,tea,milk,"

  table.restore(b)
  write(edit table, 6, 9, "ead")
  reworded = table.snapshot()
  table.restore(m)
  expect table.replay(b, reworded) == [conflict((5, 10), (5, 10), (5, 14))]

  table.restore(b)
  expect table.replay(b, m) == [] and text_of(table) == "eggs,tea,milk,"
  table.delete(9, 14)
  d = table.snapshot()
  table.restore(m)
  write(edit table, 0, 0, "ham,")
  expect table.replay(m, d) == [] and text_of(table) == "ham,eggs,tea,"
}

test "an undo is redone by replaying from after it to before it, even where forwards conflicts" {
  var table = table_of("")
  a = table.snapshot()
  write(edit table, 0, 0, "ab")
  b = table.snapshot()
  write(edit table, 2, 2, "cd")
  c = table.snapshot()
  expect table.replay(b, a) == [] and text_of(table) == "cd"
  d = table.snapshot()

  expect table.replay(a, b) == [conflict((0, 0), (0, 2), (0, 2))] and text_of(table) == "cd"
  write(edit table, 2, 2, "!")
  expect table.replay(d, c) == [] and text_of(table) == "abcd!"
}

test "a conflict between slices can span the whole sequence, unless they're an element wider" {
  var table = table_of("one two three four")
  a = table.snapshot()
  write(edit table, 8, 13, "3")
  b = table.snapshot()

  choice = each(OnConflict.all)
  expect table.replay(b.slice(8, 9), a.slice(8, 13), choice) == [conflict((0, 1), (0, 5), (0, 14))]
  expect text_of(table) == match choice {
    :refuse | :keep_current => "one two 3 four"
    :take_target => "three"
    :keep_both => "one two 3 fourthree"
  }

  table.restore(b)
  expect table.replay(b.slice(7, 10), a.slice(7, 14)) == []
  expect text_of(table) == "one two three four" and a.changes_to(table.snapshot()) == []
}

test "content that's cut and pasted is new, so a delete of it is dropped, and two moves repeat it" {
  var table = table_of("one two three ")
  a = table.snapshot()
  table.delete(0, 4)
  b = table.snapshot()
  table.paste(10, a.slice(0, 4))
  c = table.snapshot()
  expect text_of(table) == "two three one "
  expect a.changes_to(c) == [change((0, 4), (0, 0)), change((14, 14), (10, 14))]
  expect table.replay(a, b) == [] and text_of(table) == "two three one "

  table.restore(b)
  table.paste(4, a.slice(0, 4))
  d = table.snapshot()
  table.restore(c)
  expect table.replay(a, d) == [] and text_of(table) == "two one three one "
}

test "edits are undone oldest first, and redone in another order" {
  var table = table_of("abcdef")
  a = table.snapshot()
  write(edit table, 1, 1, "X")
  b = table.snapshot()
  table.delete(3, 4)
  c = table.snapshot()
  write(edit table, 5, 6, "YZ")
  d = table.snapshot()

  expect table.replay(b, a) == [] and text_of(table) == "abdeYZ"
  e = table.snapshot()
  expect table.replay(c, b) == [] and text_of(table) == "abcdeYZ"
  f = table.snapshot()
  expect table.replay(d, c) == [] and text_of(table) == "abcdef"
  g = table.snapshot()
  expect a.changes_to(g) == []

  expect table.replay(e, d) == [] and text_of(table) == "aXbcdef"
  expect table.replay(g, f) == [] and text_of(table) == "aXbcdeYZ"
  expect table.replay(f, e) == [] and text_of(table) == "aXbdeYZ"
  expect d.changes_to(table.snapshot()) == []
}

test "undoing one of two pastes of a slice removes that one, though they read the same" {
  var table = table_of("ab-")
  a = table.snapshot()
  table.paste(3, a.slice(0, 2))
  b = table.snapshot()
  table.paste(5, a.slice(0, 2))
  c = table.snapshot()

  expect table.replay(b, a) == [] and text_of(table) == "ab-ab"
  expect c.changes_to(table.snapshot()) == [change((3, 5), (3, 3))]
  expect table.list_of(b) == table.list()
  expect b.changes_to(table.snapshot()) == [change((3, 5), (3, 5))]
}

test "keeping both again adds the target's span again, and such a merge can be undone" {
  var table = table_of("eggs,")
  a = table.snapshot()
  write(edit table, 5, 5, "milk,")
  b = table.snapshot()
  table.restore(a)
  write(edit table, 5, 5, "tea,")
  c = table.snapshot()

  expect table.replay(a, b, :keep_both) == [conflict((5, 5), (5, 10), (5, 9))]
  m = table.snapshot()
  expect table.replay(a, b, :keep_both) == [conflict((5, 5), (5, 10), (5, 14))]
  expect text_of(table) == "eggs,tea,milk,milk,"

  table.restore(m)
  write(edit table, 0, 0, "ham,")
  expect table.replay(m, c) == [] and text_of(table) == "ham,eggs,tea,"
  expect c.changes_to(table.snapshot()) == [change((0, 0), (0, 4))]
}
