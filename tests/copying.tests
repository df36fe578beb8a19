// No call copies the stored elements, not even to a larger allocation. Each element here is larger
// than all that a call needs for its pieces, so a single copy would show.
import piecetable { PieceTable }
import sim
import ./helpers { Element, element_bytes, elements }

fn expect_no_copy(work: fn()) { expect sim.bytes_allocated(work) < element_bytes }

test "a new table keeps its list, and an inserted one is moved once at most" {
  var contents = elements(1024), more = elements(1024), table = PieceTable<Element>.new([])
  expect_no_copy(() => table = PieceTable.new(contents.take()))
  expect sim.bytes_allocated(() => table.insert(5, more.take())) < (1024 + 1) * element_bytes
  expect table.size() == 2048
}

// These elements are small, but either list as a whole is larger than the limit.
test "a new table's list isn't copied, and nor is an inserted one of over 65,536 elements" {
  var contents = List.filled(5000, 0)
  var more = List.filled(65_537, 0)
  var table = PieceTable<Int>.new([])
  expect_no_copy(() => table = PieceTable.new(contents.take()))
  expect_no_copy(() => table.insert(5, more.take()))
  expect table.size() == 70_537
}

test "typing leaves the earlier elements where they are" {
  var table = PieceTable.new(elements(1))
  for at in 1..1024 {
    var typed = elements(1)

    // The only memory for elements is a new block, each time that the table has doubled.
    new_room = if (at & (at + 1)) == 0 { at + 1 } else { 0 }
    expect sim.bytes_allocated(() => table.insert(at, typed.take())) / element_bytes == new_room
  }

  expect table.size() == 1024
}

test "rearranging and reading copy no element" {
  var table = PieceTable.new(elements(100)), first = table.snapshot()
  expect_no_copy(() => first = table.snapshot())
  expect_no_copy(() => table.delete(10, 20))
  expect_no_copy(() => table.paste(50, first.slice(5, 95)))
  expect_no_copy(() => table.restore(table.slice(1, 179)))
  expect_no_copy(() => expect table.get(7) is not none and table.get_in(first, 7) is not none)
  expect_no_copy(() => expect table.runs().size == 4 and table.runs_of(first).size == 1)
  expect_no_copy(() => expect first.changes_to(table.snapshot()).size == 4)
}

test "a replay copies no element" {
  var table = PieceTable.new(elements(100))
  first = table.snapshot()
  table.delete(50, 60)
  table.delete(10, 20)
  second = table.snapshot()
  table.insert(10, elements(1))
  third = table.snapshot()
  expect_no_copy(() => expect table.replay(second, first, :take_target).size == 1)
  expect first.changes_to(table.snapshot()) == []

  table.restore(third)
  expect_no_copy(() => expect table.replay(second, first, :keep_both).size == 1)
  expect table.size() == 101
}
