// Compares two trees of pieces.
//
// An element is unchanged if both trees have its stamp and address. Edits never repeat or reorder
// such elements, so there's nothing to search for: the changes are the gaps between them.

import ./pieces { Piece, Tree }

// The positions start..end.
pub data Span { start: Size, end: Size } where start <= end

pub fn Span.size(self) -> Size { @end - @start }

// The first sequence's elements at `before` gave way to the second's at `after`. An insertion's
// `before` is empty, and so is a deletion's `after`.
pub data Change { before: Span, after: Span }

// A run of unchanged elements, and where it starts in each sequence.
data Kept { before: Size, after: Size, size: Size }

data PlacedPiece { position: Size, piece: Piece }

pub fn between(before: Tree, after: Tree) -> List<Change> {
  var kept = overlaps(by_address(before), by_address(after))
  kept.sort_by_int(run => run.before)
  gaps(kept, pieces.size_of(before), pieces.size_of(after))
}

fn by_address(tree: Tree) -> List<PlacedPiece> {
  var in_order = List<Piece>(), placed = List<PlacedPiece>(), position: Size = 0
  pieces.collect(tree, edit in_order)
  for piece in in_order {
    placed.push(PlacedPiece { position, piece })
    position += piece.size()
  }

  placed.sorted_by(each => (each.piece.stamp, each.piece.start))
}

// Finds the elements that two lists of pieces share. Both are sorted by stamp and address.
fn overlaps(before: [PlacedPiece], after: [PlacedPiece]) -> List<Kept> {
  var kept = List<Kept>(), i = 0, j = 0
  while i < before.size and j < after.size {
    if overlap(before[i], after[j]) is some(run) { kept.push(run) }
    if ends_first(before[i].piece, after[j].piece) { i += 1 } else { j += 1 }
  }

  kept
}

fn overlap(before: PlacedPiece, after: PlacedPiece) -> Kept? {
  start = max(before.piece.start, after.piece.start)
  end = min(before.piece.end, after.piece.end)
  if before.piece.stamp != after.piece.stamp or start >= end { return none }

  Kept {
    before: before.position + (start - before.piece.start),
    after: after.position + (start - after.piece.start),
    size: end - start,
  }
}

fn ends_first(a: Piece, b: Piece) -> Bool { (a.stamp, a.end) < (b.stamp, b.end) }

// Returns what lies between the kept runs, which are sorted by position.
fn gaps(kept: [Kept], before_size: Size, after_size: Size) -> List<Change> {
  var changes = List<Change>(), before_at: Size = 0, after_at: Size = 0
  for run in kept {
    // One table's runs are always in the same order on both sides. If another table's snapshot got
    // mixed in and they aren't, the run becomes part of a change, and the report still applies.
    if run.before < before_at or run.after < after_at { continue }

    add_gap(
      edit changes,
      Span { start: before_at, end: run.before },
      Span { start: after_at, end: run.after },
    )
    before_at = run.before + run.size
    after_at = run.after + run.size
  }

  add_gap(
    edit changes,
    Span { start: before_at, end: before_size },
    Span { start: after_at, end: after_size },
  )
  changes
}

fn add_gap(edit changes: List<Change>, before: Span, after: Span) {
  if before.size() > 0 or after.size() > 0 { changes.push(Change { before, after }) }
}
