// Append-only storage. An element's address is the number of elements that were stored before it.
//
// One growing list would copy all its elements each time that it ran out of room. So they're kept
// in blocks, and a block never grows past the room that it started with.

// The most room in a block that collects short appends. A list this long gets a block of its own.
const block_room = 1024

// A list's spare room can only be freed by moving its elements, which needs their memory twice for
// a moment. So an appended list that's longer than this is kept as it is.
const longest_moved = 65_536

// `start` is the address of the first element.
type Block<T: Owned> { start: Size, elements: List<T> }

// In a proof's list, a bare Text or List could be longer than any that code can hold, and so
// couldn't be used as a T. Inside a record it has code's limits.
type Logged<T: Owned> { element: T }

pub type Storage<T: Owned> {
  blocks: List<Block<T>>,
  room: Size,  // How many more elements fit in the last block without moving it.
  pub readonly size: Size,
  log: ProofOnly<List<Logged<T>>>,
}
  claim @size == @all().size
  claim @room == 0 or @blocks.size > 0
  claim start_of(@blocks, 0, @size) == 0
  claim every index, block in @blocks {
    block.start + block.elements.size == start_of(@blocks, index + 1, @size)
      and block.start + block.elements.size <= @size
      and identical(block.elements, @all()[block.start..block.start + block.elements.size])
  }

// Every element, by its address.
pub spec fn Storage.all(self) -> [T] { @log.map(logged => logged.element) }

spec fn start_of<T: Owned>(blocks: [Block<T>], index: Int, size: Int) -> Int {
  if 0 <= index < blocks.size { blocks[index].start } else { size }
}

// Takes constant time, and so keeps any spare room that the list has.
pub fn Storage.new(take contents: List<T>) -> Storage<T> {
  claim identical(result.all(), old contents)

  var storage = Storage<T> { blocks: [], room: 0, size: 0, log: proof_only([]) }
  if not contents.is_empty() { storage.add_block(contents, room: 0) }
  storage
}

// Stores the elements at the next addresses.
pub fn Storage.append(edit self, take elements: List<T>) {
  claim identical(@all(), old @all() + old elements)

  if elements.size <= @room {
    @add_to_last_block(elements)
  } else if elements.size <= longest_moved {
    room = room_after(elements.size, @size)
    @add_block(with_exact_room(elements, room), room)
  } else {
    @add_block(elements, room: 0)
  }
}

// The room to leave after the first `count` elements of a new block. It's no more than has been
// stored so far, so blocks start small and double. An earlier block's room is only left unused for
// a list that's too long for it, so all the blocks have room for three times their elements at
// most.
fn room_after(count: Size, stored: Size) -> Size { min(max(block_room - count, 0), stored) }

// Moves the elements to a list with room for just `room` more. `shrink_to_fit` would move a short
// list twice, since it then has to grow.
fn with_exact_room<T: Owned>(take elements: List<T>, room: Size) -> List<T> {
  var block = List<T>()

  // This is the only time that a block's room is reserved, and it's what keeps the block's elements
  // from moving as it fills.
  block.reserve_exact(elements.size + room)
  block.append(elements)
  block
}

fn Storage.add_to_last_block(edit self, take elements: List<T>) {
  proved require elements.size <= @room
  claim identical(@all(), old @all() + old elements)

  count = elements.size
  if count == 0 { return }
  @log = proof_only(@log + elements.map(element => Logged { element }))
  @blocks[@blocks.size - 1].elements.append(elements)
  @room -= count
  @size = grown_size(@size, count)
}

// Makes the list a block, as it is. It must already have room for `room` more elements.
fn Storage.add_block(edit self, take elements: List<T>, room: Size) {
  claim identical(@all(), old @all() + old elements)

  count = elements.size
  @log = proof_only(@log + elements.map(element => Logged { element }))
  @blocks.push(Block { start: @size, elements })
  @room = room
  @size = grown_size(@size, count)
}

fn grown_size(stored: Size, count: Size) -> Size {
  Size.of(stored + count) else panic("storage holds 2^56 elements at most")
}

pub fn Storage.at(self, address: Int) -> read T {
  require 0 <= address < @size
  claim identical(result, @all()[address])

  block = @blocks[@block_index(address)]
  block.elements[address - block.start]
}

// Adds the elements at start..end to a list, as one run for each block that they're in.
pub fn Storage.add_runs(self, start: Size, end: Size, edit runs: List<[T]>) {
  spec earlier = (old runs).flat_map(run => run)

  from self
  require start <= end <= @size
  claim identical(runs.flat_map(run => run), earlier + @all()[start..end])
  claim if (old runs).all(run => run.size > 0) { runs.all(run => run.size > 0) }

  var address = start
  while address < end {
    decreases end - address

    run = @first_run(address, end)
    runs.push(run)
    address += run.size
  }
}

// Returns the first of the elements in start..end, and as many more as are in the same block.
fn Storage.first_run(self, start: Int, end: Int) -> [T] {
  require 0 <= start < end <= @size
  claim 0 < result.size <= end - start
  claim identical(result, @all()[start..start + result.size])

  block = @blocks[@block_index(start)]
  block.elements[start - block.start..min(end - block.start, block.elements.size)]
}

fn Storage.block_index(self, address: Int) -> Int {
  @blocks.partition_point(block => block.start <= address) - 1
}

// The elements at some addresses.
pub spec fn look_up<T: Exact>(stored: [T], addresses: [Int]) -> [T] {
  require is_within(addresses, stored.size)
  claim result.size == addresses.size
  claim every i in 0..addresses.size { identical(result[i], stored[addresses[i]]) }

  addresses.map(address => stored[address])
}

pub spec fn is_within(addresses: [Int], stored: Int) -> Bool {
  every i in 0..addresses.size { 0 <= addresses[i] < stored }
}
