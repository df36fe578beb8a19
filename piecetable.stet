// Edits long sequences of any element type, by rearranging pieces that point into append-only
// storage.
//
// Positions count elements from 0, and a range is start..end, without its end. As with a List, a
// position that's out of range is the caller's mistake, and panics.

pub module

import ./pieces { Piece, Tree }
import ./storage { Storage }

// It's unique so that it's never copied by accident, along with every element that it has stored.
pub unique type PieceTable<T: Owned> { storage: Storage<T>, tree: Tree }

pub fn PieceTable.new(take contents: List<T>) -> PieceTable<T> {
  var storage = Storage<T>.new()
  storage.append(contents)
  tree = pieces.span(0, storage.size)
  PieceTable { storage, tree }
}

pub fn PieceTable.size(self) -> Size { pieces.size_of(@tree) }

// Inserts elements so that the first of them is at the position `at`.
pub fn PieceTable.insert(edit self, at: Int, take elements: List<T>) {
  require 0 <= at <= @size()

  @replace(at, at, elements)
}

// Deletes the elements at start..end. They keep occupying storage.
pub fn PieceTable.delete(edit self, start: Int, end: Int) {
  require 0 <= start <= end <= @size()

  @replace(start, end, [])
}

// Deletes the elements at start..end, and inserts others in their place.
pub fn PieceTable.replace(edit self, start: Int, end: Int, take elements: List<T>) {
  require 0 <= start <= end <= @size()

  address = @storage.size
  @storage.append(elements)
  @tree = pieces.splice(@tree, start, end, pieces.span(address, @storage.size))
}

// Returns the element at a position without copying it, or none if there's no such position.
pub fn PieceTable.get(self, position: Int) -> read T? {
  if not 0 <= position < @size() { return none }
  @storage.at(pieces.address_at(@tree, position))
}

// Returns the sequence as runs of elements, in order, which are borrowed from storage. No run is
// empty, and where one ends has no meaning.
pub fn PieceTable.runs(self) -> List<[T]> {
  var in_order = List<Piece>(), runs = List<[T]>()
  pieces.collect(@tree, edit in_order)
  for piece in in_order {
    var address = piece.start
    while address < piece.end {
      run = @storage.first_run(address, piece.end)
      runs.push(run)
      address += run.size
    }
  }

  runs
}

// Returns a copy of the whole sequence.
pub fn PieceTable.list<T: Owned + Copy>(self) -> List<T> {
  var elements = List<T>()
  elements.reserve_exact(@size())
  for run in @runs() { elements.extend(run) }
  elements
}
