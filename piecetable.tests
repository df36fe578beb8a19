import ./tests/helpers { change, expect_panic, table_of, text_of }

test "edits read back" {
  var table = table_of("the quick fox")
  table.insert(10, copy "brown ".bytes)
  table.delete(0, 4)
  table.replace(0, 5, copy "slow".bytes)
  expect text_of(table) == "slow brown fox" and table.size() == 14
}

test "a table can start empty, and be emptied" {
  var table = table_of("")
  expect table.size() == 0 and table.runs().is_empty() and table.get(0) is none
  table.insert(0, ['a'])
  table.delete(0, 1)
  expect table.size() == 0 and table.runs().is_empty()
}

test "there's no element outside the sequence" {
  expect table_of("abc").get(each(Int.min_value(), -1, 3, Int.max_value())) is none
}

// If the package could copy an element, this test wouldn't compile.
unique type Ticket { number: Int }

test "elements that can't be copied can be edited and read" {
  var table = PieceTable<Ticket>.new([Ticket { number: 1 }, Ticket { number: 2 }])
  table.insert(1, [Ticket { number: 3 }])
  table.delete(0, 1)
  expect table.get(0)?.number == 3
  expect table.runs().flat_map(run => run.map(ticket => ticket.number)) == [3, 2]
}

test "a replay brings back elements that can't be copied, and stores nothing" {
  var table = PieceTable<Ticket>.new([Ticket { number: 1 }, Ticket { number: 2 }])
  first = table.snapshot()
  table.delete(0, 1)
  second = table.snapshot()
  table.insert(1, [Ticket { number: 3 }])
  expect table.replay(second, first) == []
  expect table.runs().flat_map(run => run.map(ticket => ticket.number)) == [1, 2, 3]
  expect table.storage.size == 3
}

test "and so does one that keeps both sides of a conflict" {
  var table = PieceTable<Ticket>.new([Ticket { number: 1 }])
  first = table.snapshot()
  table.delete(0, 1)
  second = table.snapshot()
  table.insert(0, [Ticket { number: 2 }])
  expect table.replay(second, first, :keep_both).size == 1
  expect table.runs().flat_map(run => run.map(ticket => ticket.number)) == [2, 1]
  expect table.storage.size == 2
}

test "a long run of typing is one piece, which reads across blocks of storage" {
  var table = PieceTable<Int>.new([0, 3001])
  for n in 1..=3000 { table.insert(n, [n]) }
  expect table.list() == List.filled_by(3002, n => n)

  var in_order = List<Piece>()
  pieces.collect(table.tree, edit in_order)
  expect in_order.size == 3
}

test "snapshots undo and redo, and survive an edit after an undo" {
  var table = table_of("one")
  first = table.snapshot()
  table.insert(3, copy " two".bytes)
  second = table.snapshot()

  table.restore(first)
  table.insert(3, copy " three".bytes)
  expect text_of(table) == "one three"

  table.restore(second)
  expect text_of(table) == "one two" and table.list_of(first) == "one".bytes
}

test "a slice outlives the elements' deletion" {
  var table = table_of("hello world")
  word = table.slice(6, 11)
  table.delete(0, 11)
  expect table.list_of(word) == "world".bytes and table.list_of(word.slice(1, 3)) == "or".bytes
}

test "a slice can be moved and repeated without storing anything" {
  var table = table_of("one two ")
  clip = table.slice(0, 4)
  table.delete(0, 4)
  table.paste(4, clip)
  table.paste(8, clip)
  expect text_of(table) == "two one one " and table.storage.size == 8
}

test "a snapshot from a table that has stored more isn't covered" {
  short = table_of("ab")
  expect short.covers(short.snapshot()) and not short.covers(table_of("abc").snapshot())
}

test "a report gives each changed span's place in both snapshots" {
  var table = table_of("the quick fox")
  first = table.snapshot()
  table.insert(10, copy "brown ".bytes)
  table.delete(0, 4)
  second = table.snapshot()
  expect first.changes_to(second) == [change((0, 4), (0, 0)), change((10, 10), (6, 12))]
  expect second.changes_to(first) == [change((0, 0), (0, 4)), change((6, 12), (10, 10))]
  expect second.changes_to(second) == []
}

test "a report on two slices counts from the start of each" {
  var table = table_of("abcdefgh")
  first = table.slice(1, 6)
  table.replace(4, 5, copy "XY".bytes)
  second = table.slice(3, 9)
  expect table.list_of(first) == "bcdef".bytes and table.list_of(second) == "dXYfgh".bytes
  expect first.changes_to(second)
    == [change((0, 2), (0, 0)), change((3, 4), (1, 3)), change((5, 5), (4, 6))]
}

test "deleting and putting back identical content is a change, whether it's inserted or pasted" {
  var table = table_of("abcd")
  first = table.snapshot()
  table.delete(1, 3)
  if each(true, false) {
    table.insert(1, copy "bc".bytes)
  } else {
    table.paste(1, first.slice(1, 3))
  }

  expect text_of(table) == "abcd"
  expect first.changes_to(table.snapshot()) == [change((1, 3), (1, 3))]
}

test "inserting and then deleting is no change" {
  var table = table_of("abcd")
  first = table.snapshot()
  table.insert(2, ['x'])
  table.delete(2, 3)
  expect first.changes_to(table.snapshot()) == []
}

test "every snapshot and slice carries its table's id" (id: Int) {
  table = table_of("abc", id)
  for snapshot in [table.snapshot(), table.slice(0, 0), table.slice(0, 3).slice(1, 2)] {
    expect snapshot.table_id == id
  }
}

test "a table with an id pastes, compares and restores its own snapshots" {
  var table = table_of("abcd", id: -5)
  first = table.snapshot()
  table.delete(1, 2)
  table.paste(0, first.slice(2, 4))
  expect text_of(table) == "cdacd"
  expect first.changes_to(table.snapshot()) == [change((0, 0), (0, 2)), change((1, 2), (3, 3))]
  table.restore(first)
  expect text_of(table) == "abcd"
}

test "a report applies even if another table's stamps have put shared pieces out of order" {
  var one = table_of("ab"), other = table_of("ab")
  whole = one.snapshot()
  one.paste(0, whole.slice(0, 1))
  one.paste(1, whole.slice(1, 2))
  other.paste(0, whole.slice(0, 1))
  other.paste(0, whole.slice(1, 2))
  expect one.slice(0, 2).changes_to(other.slice(0, 2))
    == [change((0, 0), (0, 1)), change((1, 2), (2, 2))]
}

// tests/two_tables.tests has the other kind of mistake, which is to use another table's snapshot.
type BadPosition =
  | insert_before_start
  | insert_past_end
  | delete_backward
  | delete_past_end
  | replace_past_end
  | slice_past_end
  | paste_past_end

fn BadPosition.make(self) {
  var table = table_of("abc")
  match self {
    :insert_before_start => table.insert(-1, ['x'])
    :insert_past_end => table.insert(4, ['x'])
    :delete_backward => table.delete(2, 1)
    :delete_past_end => table.delete(0, 4)
    :replace_past_end => table.replace(3, 4, ['x'])
    :slice_past_end => _ = table.slice(1, 4)
    :paste_past_end => table.paste(4, table.snapshot())
  }
}

test "a position that's out of range panics" {
  mistake = each(BadPosition.all)
  expect_panic(() => mistake.make())
}
