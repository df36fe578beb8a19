import sim

// Lengths on both sides of each point where an append starts a new block.
table Length | count: Int {
  nothing    | 0
  one        | 1
  few        | 7
  half       | 512
  one_short  | 1023
  whole      | 1024
  one_over   | 1025
}

fn numbers(start: Int, count: Int) -> List<Int> { List.filled_by(count, i => start + i) }

// Each element is its own address.
fn stored(counts: [Int]) -> Storage<Int> {
  var storage = Storage<Int>.new([])
  for count in counts { storage.append(numbers(storage.size, count)) }
  storage
}

test "every element is found at its address" {
  counts = [each(Length.all).count, each(Length.all).count, each(Length.all).count]
  storage = stored(counts)
  expect storage.size == counts.sum()
  for address in 0..storage.size { expect storage.at(address) == address }
}

test "a run stops at the end of its range or of its block" {
  storage = stored([2000, 5, 5])
  expect storage.first_run(3, 6) == [3, 4, 5]
  expect storage.first_run(1998, 2010) == [1998, 1999]
  expect storage.first_run(2003, 2007) == [2003, 2004, 2005, 2006]
}

// A new block has room for all that's stored by then, up to 1,024, and always for its own list.
fn expected_room(storage_size: Int, count: Int) -> Int { max(count, min(storage_size, 1024)) }

test "a block never outgrows the room that it started with" (lengths: List<Length>) {
  var storage = Storage<u8>.new([]), limits = List<Int>()
  for length in lengths {
    storage.append(List.filled(length.count, u8(0)))
    if storage.blocks.size > limits.size { limits.push(expected_room(storage.size, length.count)) }
    for index, block in storage.blocks { expect block.elements.size <= limits[index] }
  }
}

// Appends, and checks that the only memory that this asks for is one new block, unless the list is
// long enough to be kept. A block can't move without asking for more.
fn append_in_place(edit storage: Storage<Int>, count: Int) {
  var elements = List.filled(count, 0)
  storage.blocks.reserve(1)

  blocks = storage.blocks.size
  allocated = sim.bytes_allocated(() => storage.append(elements.take()))
  is_moved = storage.blocks.size > blocks and count <= 65_536
  expect allocated == if is_moved { 8 * expected_room(storage.size, count) } else { 0 }
}

test "no append moves a block" (lengths: List<Length>) {
  var storage = Storage<Int>.new([])
  for length in lengths { append_in_place(edit storage, length.count) }
}

test "a block stays in place while it's filled to its last element" {
  var storage = Storage<Int>.new([])
  append_in_place(edit storage, each(Length.all).count)
  for _ in 0..=2 * block_room { append_in_place(edit storage, 1) }
}

test "a list of up to 65,536 elements is moved once, and a longer one isn't" {
  var storage = stored([each(0, 1, 1024)])
  append_in_place(edit storage, each(65_535, 65_536, 65_537))
}

test "short appends share blocks, which double until they hold 1,024 elements" {
  expect stored(List.filled(3 * block_room, 1)).blocks.map(block => block.elements.size)
    == [1, 2, 4, 8, 16, 32, 64, 128, 256, 512, 1024, 1024, 1]
}
