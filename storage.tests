import sim

// Lengths on both sides of each point where an append starts a new block.
table Length | count: Int {
  nothing    | 0
  one        | 1
  few        | 7
  half       | 512
  one_short  | 1023
  whole      | 1024
  one_over   | 1025
}

fn numbers(start: Int, count: Int) -> List<Int> { List.filled_by(count, i => start + i) }

// Each element is its own address.
fn stored(counts: [Int]) -> Storage<Int> {
  var storage = Storage<Int>.new()
  for count in counts { storage.append(numbers(storage.size, count)) }
  storage
}

test "every element is found at its address" {
  counts = [each(Length.all).count, each(Length.all).count, each(Length.all).count]
  storage = stored(counts)
  expect storage.size == counts.sum()
  for address in 0..storage.size { expect storage.at(address) == address }
}

test "a run stops at the end of its range or of its block" {
  storage = stored([2000, 5, 5])
  expect storage.first_run(3, 6) == [3, 4, 5]
  expect storage.first_run(1998, 2010) == [1998, 1999]
  expect storage.first_run(2003, 2007) == [2003, 2004, 2005, 2006]
}

test "a block never outgrows the room that it started with" (lengths: List<Length>) {
  var storage = Storage<u8>.new(), limits = List<Int>()
  for length in lengths {
    storage.append(List.filled(length.count, u8(0)))
    if storage.blocks.size > limits.size { limits.push(max(length.count, block_room)) }
    for index, block in storage.blocks { expect block.elements.size <= limits[index] }
  }
}

// Appends, and checks that the only memory that this asks for is a new block's spare room. A block
// can't move without asking for more.
fn append_in_place(edit storage: Storage<Int>, count: Int) {
  var elements = List<Int>()
  elements.reserve_exact(max(count, 4))  // A list has room for four at least.
  elements.grow_by(count, 0)
  storage.blocks.reserve(1)

  blocks = storage.blocks.size
  allocated = sim.bytes_allocated(() => storage.append(elements.take()))
  spare = if storage.blocks.size > blocks { max(block_room - max(count, 4), 0) } else { 0 }
  expect allocated == 8 * spare
}

test "no append moves a block" (lengths: List<Length>) {
  var storage = Storage<Int>.new()
  for length in lengths { append_in_place(edit storage, length.count) }
}

test "a block stays in place while it's filled to its last element" {
  var storage = Storage<Int>.new()
  append_in_place(edit storage, each(Length.all).count)
  for _ in 0..=2 * block_room { append_in_place(edit storage, 1) }
}

test "short appends share a block" {
  expect stored(List.filled(3 * block_room, 1)).blocks.size == 3
}
