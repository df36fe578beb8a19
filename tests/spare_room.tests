// A table's memory depends on the elements that it's given, and not on the lists that they came in.
import piecetable { PieceTable }
import runtime
import tasks
import ./helpers { element_bytes, elements }

type Count = Int where 0 <= it <= 65_536
type Spare = Int where 0 <= it <= 100_000
type Call = insert | replace
data Edit { call: Call, count: Count, spare: Spare }

fn memory_left() -> Int {
  runtime.read(:memory_left) else panic("the task has a memory limit")
}

// The bytes that a table holds after some edits. Only a task with a limit counts them.
fn bytes_held(edits: [Edit]) -> Int {
  tasks.isolated(limits: tasks.Limits { memory: 1 << 30 }, () => {
    before = memory_left()
    var table = PieceTable<u8>.new([])
    for next in edits {
      var elements = List.filled(next.count + next.spare, u8(0))
      elements.truncate(next.count)
      match next.call {
        :insert => table.insert(0, elements)
        :replace => table.replace(0, table.size(), elements)
      }
    }

    held = before - memory_left()
    expect held >= table.size()
    held
  })
}

fn expect_no_spare_room(edits: [Edit]) {
  expect bytes_held(edits) == bytes_held(edits.map(next => Edit { ..next, spare: 0 }))
}

test "a table keeps no spare room from a list of up to 65,536 elements" (edits: List<Edit>) {
  expect_no_spare_room(edits)
}

test "nor does it at the lengths where storage changes what it does" {
  counts = [each(0, 1, 1023, 1024, 1025, 65_536), each(0, 1, 1023, 1024, 1025, 65_536)]
  call = each(Call.all)
  expect_no_spare_room(counts.map(count => Edit { call, count, spare: 5000 }))
}

fn expect_room_in_proportion(starting: Int, inserts: [Int]) {
  tasks.isolated(limits: tasks.Limits { memory: 1 << 30 }, () => {
    before = memory_left()
    var table = PieceTable.new(elements(starting))
    expect (before - memory_left()) / element_bytes <= max(4 * table.size(), 16)
    for count in inserts {
      table.insert(table.size(), elements(count))
      expect table.size() <= (before - memory_left()) / element_bytes <= max(4 * table.size(), 16)
    }
  })
}

type Few = Int where 0 <= it <= 40

test "a table has room for at most four times its elements, or 16" (
  starting: Few,
  inserts: List<Few>,
) {
  expect_room_in_proportion(starting, inserts.map(count => Int(count)))
}

test "that holds while typing, and when each insert outgrows the room that's left" {
  expect_room_in_proportion(each(0, 1, 12, 300), List.filled(1100, 1))
  expect_room_in_proportion(0, [1, 1, 2, 3, 5, 8, 13, 21, 34, 55, 89, 144, 233, 377, 610])
  expect_room_in_proportion(0, [1, 1, 2, 1, 5, 1, 11, 1, 23, 1, 47, 1, 95, 1, 191, 1])
}
