// Append-only storage. An element's address is the number of elements that were stored before it.
//
// One growing list would copy all its elements each time that it ran out of room. So they're kept
// in blocks, and a block never grows past the room that it started with.

// The room in a block that collects short appends. A list this long becomes a block of its own.
const block_room = 1024

// `start` is the address of the first element.
type Block<T: Owned> { start: Size, elements: List<T> }

pub type Storage<T: Owned> {
  blocks: List<Block<T>>,
  room: Size,  // How many more elements fit in the last block without moving it.
  pub readonly size: Size,
}

pub fn Storage.new() -> Storage<T> { Storage { blocks: [], room: 0, size: 0 } }

// Stores the elements at the next addresses.
pub fn Storage.append(edit self, take elements: List<T>) {
  count = elements.size
  if count == 0 { return }

  if count <= @room {
    @blocks[@blocks.size - 1].elements.append(elements)
    @room -= count
  } else {
    @room = max(block_room - count, 0)
    elements.reserve_exact(@room)
    @blocks.push(Block { start: @size, elements })
  }

  @size += count
}

pub fn Storage.at(self, address: Int) -> read T {
  require 0 <= address < @size

  block = @blocks[@block_index(address)]
  block.elements[address - block.start]
}

// Returns the first of the elements in start..end, and as many more as are in the same block.
pub fn Storage.first_run(self, start: Int, end: Int) -> [T] {
  require 0 <= start < end <= @size

  block = @blocks[@block_index(start)]
  block.elements[start - block.start..min(end - block.start, block.elements.size)]
}

fn Storage.block_index(self, address: Int) -> Int {
  @blocks.partition_point(block => block.start <= address) - 1
}
