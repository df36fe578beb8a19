// Compares two trees of pieces.
//
// An element is unchanged if both trees have its stamp and address. Edits never repeat or reorder
// such elements, so there's nothing to search for: the changes are the gaps between them.

import ./pieces { Node, Piece, Tree }

// The positions start..end.
pub data Span { start: Size, end: Size } where start <= end

pub fn Span.size(self) -> Size { @end - @start }

// The first sequence's elements at `before` gave way to the second's at `after`. An insertion's
// `before` is empty, and so is a deletion's `after`.
pub data Change { before: Span, after: Span }

// A run of unchanged elements, and where it starts in each sequence.
data Kept { before: Size, after: Size, size: Size }

data PlacedPiece { position: Size, piece: Piece }

data PlacedNode { position: Size, node: Frozen<Node> }

// The parts of one tree that haven't been found in the other. A subtree that isn't found whole is
// opened, which leaves its root's piece and two lower subtrees.
type Side { subtrees: List<PlacedNode> = [], loose: List<PlacedPiece> = [] }

pub fn between(before: Tree, after: Tree) -> List<Change> {
  kept = kept_runs(before, after).sorted_by(run => run.before)
  gaps(kept, pieces.size_of(before), pieces.size_of(after))
}

// Snapshots share the nodes that no edit between them has touched. Those are matched first, from
// the tallest down, so the work depends on the edits and not on all the pieces.
fn kept_runs(before_tree: Tree, after_tree: Tree) -> List<Kept> {
  var before = Side {}, after = Side {}, kept = List<Kept>()
  before.add(before_tree, 0)
  after.add(after_tree, 0)
  for height in reverse 1..max(pieces.height_of(before_tree), pieces.height_of(after_tree)) + 1 {
    match_subtrees(edit before, edit after, height, edit kept)
  }

  kept + overlaps(by_address(before.loose), by_address(after.loose))
}

// Keeps the subtrees of one height that both sides have, and opens the others of that height.
fn match_subtrees(edit before: Side, edit after: Side, height: Int, edit kept: List<Kept>) {
  var unmatched = Map<Piece, PlacedNode>()
  for subtree in after.remove_level(height) { unmatched[subtree.node.piece] = subtree }

  for subtree in before.remove_level(height) {
    // `==` doesn't look inside a Frozen that both sides share.
    if unmatched.get(subtree.node.piece) is some(twin) and twin.node == subtree.node {
      kept.push(Kept { before: subtree.position, after: twin.position, size: subtree.node.size })
      _ = unmatched.swap_remove(subtree.node.piece)
    } else {
      before.open(subtree)
    }
  }

  for _, subtree in unmatched { after.open(subtree) }
}

fn Side.add(edit self, tree: Tree, position: Size) {
  if tree is some(node) { @subtrees.push(PlacedNode { position, node }) }
}

fn Side.remove_level(edit self, height: Int) -> List<PlacedNode> {
  level = @subtrees.filter(subtree => subtree.node.height == height)
  @subtrees.retain(subtree => subtree.node.height != height)
  level
}

fn Side.open(edit self, subtree: PlacedNode) {
  node = subtree.node
  position = subtree.position + pieces.size_of(node.left)
  @add(node.left, subtree.position)
  @loose.push(PlacedPiece { position, piece: node.piece })
  @add(node.right, position + node.piece.size())
}

fn by_address(take loose: List<PlacedPiece>) -> List<PlacedPiece> {
  loose.sorted_by(placed => (placed.piece.stamp, placed.piece.start))
}

// Finds the elements that two lists of pieces share. Both are sorted by stamp and address.
fn overlaps(before: [PlacedPiece], after: [PlacedPiece]) -> List<Kept> {
  var kept = List<Kept>(), i = 0, j = 0
  while i < before.size and j < after.size {
    if overlap(before[i], after[j]) is some(run) { kept.push(run) }
    if ends_first(before[i].piece, after[j].piece) { i += 1 } else { j += 1 }
  }

  kept
}

fn overlap(before: PlacedPiece, after: PlacedPiece) -> Kept? {
  start = max(before.piece.start, after.piece.start)
  end = min(before.piece.end, after.piece.end)
  if before.piece.stamp != after.piece.stamp or start >= end { return none }

  Kept {
    before: before.position + (start - before.piece.start),
    after: after.position + (start - after.piece.start),
    size: end - start,
  }
}

fn ends_first(a: Piece, b: Piece) -> Bool { (a.stamp, a.end) < (b.stamp, b.end) }

// Returns what lies between the kept runs, which are sorted by position.
fn gaps(kept: [Kept], before_size: Size, after_size: Size) -> List<Change> {
  var changes = List<Change>(), before_at: Size = 0, after_at: Size = 0
  for run in kept {
    // One table's runs are always in the same order on both sides. If another table's snapshot got
    // mixed in and they aren't, the run becomes part of a change, and the report still applies.
    if run.before < before_at or run.after < after_at { continue }

    add_gap(
      edit changes,
      Span { start: before_at, end: run.before },
      Span { start: after_at, end: run.after },
    )
    before_at = run.before + run.size
    after_at = run.after + run.size
  }

  add_gap(
    edit changes,
    Span { start: before_at, end: before_size },
    Span { start: after_at, end: after_size },
  )
  changes
}

fn add_gap(edit changes: List<Change>, before: Span, after: Span) {
  if before.size() > 0 or after.size() > 0 { changes.push(Change { before, after }) }
}
