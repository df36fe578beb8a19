fn pieces_of(tree: Tree) -> List<Piece> {
  var pieces = List<Piece>()
  collect(tree, edit pieces)
  pieces
}

fn listed_addresses(tree: Tree) -> List<Int> {
  pieces_of(tree).flat_map(piece => List.filled_by(piece.size(), i => piece.start + i))
}

fn is_sound(tree: Tree) -> Bool {
  node = tree else return true
  (left, right) = (height_of(node.left), height_of(node.right))
  (left - right).abs() <= 1
    and node.height == max(left, right) + 1
    and node.size == pieces_of(tree).sum(piece => piece.size())
    and is_sound(node.left)
    and is_sound(node.right)
}

// Pieces of one to three elements, with gaps between their addresses.
fn scattered(count: Int, base: Int = 0) -> Tree {
  var tree: Tree = none
  for i in 0..count {
    start = base + 4 * i
    tree = join(tree, Piece { stamp: 0, start, end: start + 1 + i % 3 }, none)
  }

  tree
}

test "trees of any heights join into a balanced one" {
  left = scattered(each(0..20))
  right = scattered(each(0..20), 1000)
  joined = join(left, Piece { stamp: 0, start: 500, end: 502 }, right)
  expect listed_addresses(joined) == listed_addresses(left) + [500, 501] + listed_addresses(right)
  expect is_sound(joined)
}

test "every position leads to its address" {
  tree = scattered(each(1..20))
  for position, address in listed_addresses(tree) { expect address_at(tree, position) == address }
}

test "every slice of a small tree is right, and balanced" {
  tree = scattered(each(0..20))
  all = listed_addresses(tree)
  for end in 0..=all.size {
    for start in 0..=end {
      part = slice(tree, start, end)
      expect listed_addresses(part) == all[start..end] and is_sound(part)
    }
  }
}

test "an empty range of addresses has no piece" {
  expect from_addresses(3, 3) is none
  expect listed_addresses(from_addresses(3, 5)) == [3, 4]
}

test "every splice of a small tree is right, and balanced" {
  tree = scattered(each(0..13))
  middle = scattered(each(0, 1, 2, 9), 1000)
  all = listed_addresses(tree)
  for end in 0..=all.size {
    for start in 0..=end {
      edited = splice(tree, start, end, middle)
      expect listed_addresses(edited) == all[..start] + listed_addresses(middle) + all[end..]
      expect is_sound(edited)
    }
  }
}

test "a splice cuts one piece in two at most" {
  tree = scattered(each(0..13))
  middle = scattered(each(0, 1), 1000)
  most = pieces_of(tree).size + pieces_of(middle).size + 1
  for end in 0..=size_of(tree) {
    for start in 0..=end {
      expect pieces_of(splice(tree, start, end, middle)).size <= most
    }
  }
}

test "pieces merge again, wherever in the tree they were parted" {
  tree = scattered(each(1..20))
  for at in 0..=size_of(tree) {
    parted = splice(tree, at, at, from_addresses(1000, 1002))
    expect pieces_of(splice(parted, at, at + 2, none)) == pieces_of(tree)

    longer = splice(parted, at + 2, at + 2, from_addresses(1002, 1003))
    expect pieces_of(longer).size == pieces_of(parted).size
  }
}

test "restamping keeps the addresses, and gives each piece a stamp of its own" {
  var last_stamp: Size = 10
  tree = restamp(scattered(4), edit last_stamp)
  expect listed_addresses(tree) == listed_addresses(scattered(4)) and is_sound(tree)
  expect pieces_of(tree).map(piece => piece.stamp).sorted() == [11, 12, 13, 14] and last_stamp == 14
}
