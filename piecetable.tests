fn table_of(text: Str) -> PieceTable<u8> { PieceTable.new(copy text.bytes) }

fn text_of(table: PieceTable<u8>) -> Text { table.list().utf8_lossy() }

test "edits read back" {
  var table = table_of("the quick fox")
  table.insert(10, copy "brown ".bytes)
  table.delete(0, 4)
  table.replace(0, 5, copy "slow".bytes)
  expect text_of(table) == "slow brown fox" and table.size() == 14
}

test "a table can start empty, and be emptied" {
  var table = table_of("")
  expect table.size() == 0 and table.runs().is_empty() and table.get(0) is none
  table.insert(0, ['a'])
  table.delete(0, 1)
  expect table.size() == 0 and table.runs().is_empty()
}

test "there's no element outside the sequence" {
  expect table_of("abc").get(each(Int.min_value(), -1, 3, Int.max_value())) is none
}

// If the package could copy an element, this test wouldn't compile.
unique type Ticket { number: Int }

test "elements that can't be copied can be edited and read" {
  var table = PieceTable<Ticket>.new([Ticket { number: 1 }, Ticket { number: 2 }])
  table.insert(1, [Ticket { number: 3 }])
  table.delete(0, 1)
  expect table.get(0)?.number == 3
  expect table.runs().flat_map(run => run.map(ticket => ticket.number)) == [3, 2]
}

test "a long run of typing is one piece, which reads across blocks of storage" {
  var table = PieceTable<Int>.new([0, 3001])
  for n in 1..=3000 { table.insert(n, [n]) }
  expect table.list() == List.filled_by(3002, n => n)

  var in_order = List<Piece>()
  pieces.collect(table.tree, edit in_order)
  expect in_order.size == 3
}
