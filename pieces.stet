// A sequence of pieces, as an AVL tree that's indexed by position.
//
// Nodes are immutable. An edit builds new ones along the paths to what it changes and shares all
// the others, so keeping the old tree costs little.

import ./identity { Id, addresses_of, has_no_repeats, id_range }

// The elements at the addresses start..end.
//
// A paste lets a sequence use an address twice, or in a new place, so each pasted piece gets a
// stamp of its own. Other pieces have the stamp 0. A stamp and an address together then stand for
// one insertion of one element, which is what lets snapshots be compared by their pieces.
pub data Piece { stamp: Size, start: Size, end: Size } where start < end

pub fn Piece.size(self) -> Size { @end - @start }

pub type Tree = Frozen<Node>?

// `size` counts the elements of all the pieces in this subtree.
pub type Node {
  pub readonly size: Size,
  pub readonly height: Size,
  pub readonly piece: Piece,
  pub readonly left: Tree,
  pub readonly right: Tree,
}
  claim @size == size_of(@left) + @piece.size() + size_of(@right)
  claim @height <= @size
  claim @height == max(height_of(@left), height_of(@right)) + 1
  claim -1 <= height_of(@left) - height_of(@right) <= 1

pub spec fn Piece.ids(self) -> [Id] { id_range(@stamp, @start, @end) }

pub spec fn ids_of(pieces: [Piece]) -> [Id] { pieces.flat_map(piece => piece.ids()) }

// The id of each of the tree's elements, in order. The claims below are in terms of this.
pub spec fn ids(tree: Tree) -> [Id] {
  claim result.size == size_of(tree)

  node = tree else return []
  ids(node.left) + node.piece.ids() + ids(node.right)
}

pub spec fn addresses(tree: Tree) -> [Int] { addresses_of(ids(tree)) }

pub spec fn piece_count(tree: Tree) -> Int {
  // The tree is balanced, so its height is at most about twice the log of its pieces.
  claim 1 << (height_of(tree) / 2) <= result + 1

  node = tree else return 0
  piece_count(node.left) + 1 + piece_count(node.right)
}

pub fn size_of(tree: Tree) -> Size { tree?.size else 0 }

pub fn height_of(tree: Tree) -> Size { tree?.height else 0 }

// The elements at the addresses start..end, as one piece, or as none if the range is empty.
pub fn from_addresses(start: Size, end: Size) -> Tree {
  claim ids(result) == id_range(0, start, end)

  if start < end { branch(none, Piece { stamp: 0, start, end }, none) } else { none }
}

// Returns the address of the element at a position.
pub fn address_at(tree: Tree, position: Int) -> Size {
  require 0 <= position < size_of(tree)
  claim result == ids(tree)[position].address

  node = tree else panic("an empty tree has no positions")
  offset = position - size_of(node.left)
  if offset < 0 {
    address_at(node.left, position)
  } else if offset < node.piece.size() {
    node.piece.start + offset
  } else {
    address_at(node.right, offset - node.piece.size())
  }
}

// Adds the tree's pieces to a list, in order.
pub fn collect(tree: Tree, edit pieces: List<Piece>) {
  claim ids_of(pieces) == ids_of(old pieces) + ids(tree)

  node = tree else return
  collect(node.left, edit pieces)
  pieces.push(node.piece)
  collect(node.right, edit pieces)
}

// Returns the elements at the positions start..end.
pub fn slice(tree: Tree, start: Int, end: Int) -> Tree {
  require 0 <= start <= end <= size_of(tree)
  claim ids(result) == ids(tree)[start..end]

  node = try tree
  if start == end { return none }
  if end - start == node.size { return tree }
  piece_start = size_of(node.left)
  piece_end = piece_start + node.piece.size()
  if end <= piece_start { return slice(node.left, start, end) }
  if start >= piece_end { return slice(node.right, start - piece_end, end - piece_end) }

  kept = Piece {
    ..node.piece,
    start: node.piece.start + max(start - piece_start, 0),
    end: node.piece.end - max(piece_end - end, 0),
  }

  left = slice(node.left, min(start, piece_start), piece_start)
  right = slice(node.right, 0, max(end - piece_end, 0))
  join(left, kept, right)
}

// Replaces the elements at the positions start..end with those of `middle`.
pub fn splice(tree: Tree, start: Int, end: Int, middle: Tree) -> Tree {
  require 0 <= start <= end <= size_of(tree)
  claim ids(result) == ids(tree)[..start] + ids(middle) + ids(tree)[end..]

  node = tree else return middle
  piece_start = size_of(node.left)
  piece_end = piece_start + node.piece.size()

  // An edit that only touches this node's piece stops here too, since it may merge with that piece.
  if end < piece_start {
    join(splice(node.left, start, end, middle), node.piece, node.right)
  } else if start > piece_end {
    join(node.left, node.piece, splice(node.right, start - piece_end, end - piece_end, middle))
  } else {
    concat(concat(slice(tree, 0, start), middle), slice(tree, end, node.size))
  }
}

// Returns a tree of the same addresses, in which each piece has a new stamp.
pub fn restamp(tree: Tree, edit last_stamp: Size) -> Tree {
  claim addresses(result) == addresses(tree)
  claim last_stamp >= old last_stamp
  claim every id in ids(result) { old last_stamp < id.stamp <= last_stamp }
  claim has_no_repeats(ids(result))
  claim height_of(result) == height_of(tree)

  node = try tree
  last_stamp += 1
  piece = Piece { ..node.piece, stamp: last_stamp }
  left = restamp(node.left, edit last_stamp)
  right = restamp(node.right, edit last_stamp)
  branch(left, piece, right)
}

// Puts one tree after another. The pieces that meet are merged if they're neighbours in storage,
// which keeps a run of typing in one piece.
pub fn concat(left: Tree, right: Tree) -> Tree {
  claim ids(result) == ids(left) + ids(right)

  last = last_piece(left else return right)
  first = first_piece(right else return left)
  rest = slice(right, first.size(), size_of(right))
  if last.end != first.start or last.stamp != first.stamp { return join(left, first, rest) }

  merged = Piece { ..last, end: first.end }
  join(slice(left, 0, size_of(left) - last.size()), merged, rest)
}

fn first_piece(node: Frozen<Node>) -> Piece {
  claim result.size() <= node.size
  claim result.ids() == ids(node)[..result.size()]

  if node.left is some(left) { first_piece(left) } else { node.piece }
}

fn last_piece(node: Frozen<Node>) -> Piece {
  claim result.size() <= node.size
  claim result.ids() == ids(node)[node.size - result.size()..]

  if node.right is some(right) { last_piece(right) } else { node.piece }
}

// Puts a piece between two trees of any heights.
fn join(take left: Tree, piece: Piece, take right: Tree) -> Tree {
  spec taller = max(height_of(old left), height_of(old right))

  claim ids(result) == ids(old left) + piece.ids() + ids(old right)
  claim taller <= height_of(result) <= taller + 1

  if left is some(tall) and tall.height > height_of(right) + 1 {
    rebalance(tall.left, tall.piece, join(tall.right, piece, right))
  } else if right is some(tall) and tall.height > height_of(left) + 1 {
    rebalance(join(left, piece, tall.left), tall.piece, tall.right)
  } else {
    branch(left, piece, right)
  }
}

// Puts a piece between two trees whose heights differ by two at most.
fn rebalance(take left: Tree, piece: Piece, take right: Tree) -> Tree {
  spec taller = max(height_of(old left), height_of(old right))
  spec lean = height_of(old left) - height_of(old right)

  proved require -2 <= lean <= 2
  claim ids(result) == ids(old left) + piece.ids() + ids(old right)
  claim taller <= height_of(result) <= taller + 1
  claim if -1 <= lean <= 1 { height_of(result) == taller + 1 }

  if left is some(tall) and tall.height > height_of(right) + 1 {
    if tall.right is some(inner) and inner.height > height_of(tall.left) {
      branch(
        branch(tall.left, tall.piece, inner.left),
        inner.piece,
        branch(inner.right, piece, right),
      )
    } else {
      branch(tall.left, tall.piece, branch(tall.right, piece, right))
    }
  } else if right is some(tall) and tall.height > height_of(left) + 1 {
    if tall.left is some(inner) and inner.height > height_of(tall.right) {
      branch(
        branch(left, piece, inner.left),
        inner.piece,
        branch(inner.right, tall.piece, tall.right),
      )
    } else {
      branch(branch(left, piece, tall.left), tall.piece, tall.right)
    }
  } else {
    branch(left, piece, right)
  }
}

// Puts a piece between two trees whose heights differ by one at most.
fn branch(take left: Tree, piece: Piece, take right: Tree) -> Tree {
  proved require -1 <= height_of(left) - height_of(right) <= 1
  claim ids(result) == ids(old left) + piece.ids() + ids(old right)
  claim height_of(result) == max(height_of(old left), height_of(old right)) + 1

  size = Size.of(size_of(left) + piece.size() + size_of(right))
    else panic("a sequence has 2^56 elements at most")
  height = max(height_of(left), height_of(right)) + 1
  Frozen.of(Node { size, height, piece, left, right })
}
