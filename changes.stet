// Compares two trees of pieces.
//
// An element is unchanged if both trees have its stamp and address. Edits never repeat or reorder
// such elements, so there's nothing to search for: the changes are the gaps between them.
// proved.stet shows that of the edits, and proofs/changes.stet that no such element is missed.

part proofs/changes

import ./identity { Id, addresses_of, are_aligned, has_no_repeats }
import ./pieces { Node, Piece, Tree, ids }
import ./storage

// The positions start..end.
pub data Span { start: Size, end: Size } where start <= end

pub fn Span.size(self) -> Size { @end - @start }

// The first sequence's elements at `before` gave way to the second's at `after`. An insertion's
// `before` is empty, and so is a deletion's `after`.
pub data Change { before: Span, after: Span }

// A run of unchanged elements, and where it starts in each sequence.
data Kept { before: Size, after: Size, size: Size } where size > 0

data PlacedPiece { position: Size, piece: Piece } where Size.of(position + piece.size()) is not none

data PlacedNode { position: Size, node: Frozen<Node> }

// The parts of one tree that haven't been found in the other. A subtree that isn't found whole is
// opened, which leaves its root's piece and two lower subtrees.
type Remainder { whole: ProofOnly<Tree>, subtrees: List<PlacedNode>, loose: List<PlacedPiece> }
  claim every subtree in @subtrees { holds_at(@whole, subtree.position, ids(subtree.node)) }
  claim every placed in @loose { holds_at(@whole, placed.position, placed.piece.ids()) }

pub fn between(before: Tree, after: Tree) -> List<Change> {
  claim is_report(ids(before), ids(after), result)
  claim is_tidy(result)
  claim if are_aligned(ids(before), ids(after)) { is_exact(ids(before), ids(after), result) }

  kept = kept_runs(before, after).sorted_by(run => run.before)
  proof if are_aligned(ids(before), ids(after)) { sorted_runs_ascend(kept, before, after) }
  gaps(kept, before, after)
}

// Snapshots share the nodes that no edit between them has touched. Those are matched first, from
// the tallest down, so the work depends on the pieces that only one has, and not on all of them.
fn kept_runs(before_tree: Tree, after_tree: Tree) -> List<Kept> {
  spec are_distinct = has_no_repeats(ids(before_tree)) and has_no_repeats(ids(after_tree))

  claim every run in result { run.is_in(before_tree, after_tree) }
  claim if are_distinct { is_complete(result, ids(before_tree), ids(after_tree)) }

  var before = Remainder.new(before_tree), after = Remainder.new(after_tree), kept = List<Kept>()
  for height in reverse 1..max(pieces.height_of(before_tree), pieces.height_of(after_tree)) + 1 {
    invariant before.is_below(height) and after.is_below(height)
    invariant if are_distinct { is_divided(before, after, kept) }

    kept.append(match_subtrees(edit before, edit after, height))
  }

  before.sort_loose()
  after.sort_loose()
  rest = overlaps(before, after)
  proof if are_distinct {
    sorted_loose_ascends(before)
    sorted_loose_ascends(after)
    runs_are_complete(before, after, kept, rest)
  }

  kept + rest
}

// Returns the subtrees of one height that both remainders have, and opens the others of that
// height.
fn match_subtrees(edit before: Remainder, edit after: Remainder, height: Int) -> List<Kept> {
  claim before.whole == old before.whole and after.whole == old after.whole
  claim every run in result { run.is_in(before.whole, after.whole) }
  claim if (old before).is_below(height + 1) { before.is_below(height) }
  claim if (old after).is_below(height + 1) { after.is_below(height) }

  // What a remainder gives up is just what's in the runs.
  claim every at: Int {
    before.holders(at) + runs_before(result, at) == (old before).holders(at)
  }

  claim if (old after).is_distinct() {
    every at: Int {
      after.holders(at) + runs_after(result, at) == (old after).holders(at)
    }
  }

  var unmatched = after.remove_level_by_piece(height), kept = List<Kept>()
  level = before.remove_level(height)
  for index, subtree in level {
    // This saves the prover a long search.
    invariant every _, twin in unmatched {
      twin.node.height == height and holds_at(after.whole, twin.position, ids(twin.node))
    }

    invariant every at: Int {
      before.holders(at) + runs_before(kept, at) + nodes_at(level[index..], at)
        == (old before).holders(at)
    }

    invariant if (old after).is_distinct() {
      every at: Int {
        after.holders(at) + runs_after(kept, at) + nodes_at(unmatched.values(), at)
          == (old after).holders(at)
      }
    }

    // `==` doesn't look inside a Frozen that both trees share, except in JavaScript and Go.
    if unmatched.get(subtree.node.piece) is some(twin) and twin.node == subtree.node {
      kept.push(Kept { before: subtree.position, after: twin.position, size: subtree.node.size })
      _ = unmatched.swap_remove(subtree.node.piece)
    } else {
      before.open(subtree)
    }
  }

  spec left_over = after
  for _, subtree in unmatched {
    // So does this.
    invariant if left_over.is_below(height) { after.is_below(height) }
    invariant every at: Int {
      after.holders(at) + _rest.entry_list().count(entry => entry.value.covers(at))
        == left_over.holders(at) + nodes_at(unmatched.values(), at)
    }

    after.open(subtree)
  }

  kept
}

fn Remainder.new(tree: Tree) -> Remainder {
  claim result.whole == tree
  claim result.is_below(pieces.height_of(tree) + 1)
  claim every at: Int { result.holders(at) == one_if(0 <= at < pieces.size_of(tree)) }

  var remainder = Remainder { whole: proof_only(tree), subtrees: [], loose: [] }
  remainder.add(tree, 0)
  remainder
}

fn Remainder.add(edit self, tree: Tree, position: Size) {
  proved require holds_at(@whole, position, ids(tree))

  if tree is some(node) { @subtrees.push(PlacedNode { position, node }) }
}

fn Remainder.remove_level(edit self, height: Int) -> List<PlacedNode> {
  claim every subtree in result { holds_at(@whole, subtree.position, ids(subtree.node)) }
  claim every subtree in result { subtree.node.height == height }
  claim if (old self).is_below(height + 1) { @is_below(height) }
  claim every at: Int {
    @holders(at) + nodes_at(result, at) == (old self).holders(at)
  }

  level = @subtrees.filter(subtree => subtree.node.height == height)
  @subtrees.retain(subtree => subtree.node.height != height)
  level
}

// The same, keyed by the piece at each subtree's root.
fn Remainder.remove_level_by_piece(edit self, height: Int) -> Map<Piece, PlacedNode> {
  claim every _, subtree in result { holds_at(@whole, subtree.position, ids(subtree.node)) }
  claim every _, subtree in result { subtree.node.height == height }
  claim if (old self).is_below(height + 1) { @is_below(height) }
  claim if (old self).is_distinct() {
    every at: Int {
      @holders(at) + nodes_at(result.values(), at) == (old self).holders(at)
    }
  }

  var by_piece = Map<Piece, PlacedNode>()
  level = @remove_level(height)
  proof if (old self).is_distinct() { roots_differ(@whole, level) }
  for index, subtree in level {
    invariant if (old self).is_distinct() {
      (every later in level[index..] { not by_piece.has(later.node.piece) }) and every at: Int {
        nodes_at(by_piece.values(), at) == nodes_at(level[..index], at)
      }
    }

    by_piece[subtree.node.piece] = subtree
  }

  by_piece
}

fn Remainder.open(edit self, subtree: PlacedNode) {
  proved require holds_at(@whole, subtree.position, ids(subtree.node))
  claim if (old self).is_below(subtree.node.height) { @is_below(subtree.node.height) }
  claim every at: Int {
    @holders(at) == (old self).holders(at) + one_if(subtree.covers(at))
  }

  node = subtree.node
  position = subtree.position + pieces.size_of(node.left)
  @add(node.left, subtree.position)
  @loose.push(PlacedPiece { position, piece: node.piece })
  @add(node.right, position + node.piece.size())
}

fn Remainder.sort_loose(edit self) {
  claim @loose.is_sorted_by(placed => (placed.piece.stamp, placed.piece.start))
  claim every at: Int { @holders(at) == (old self).holders(at) }

  @loose.sort_by(placed => (placed.piece.stamp, placed.piece.start))
}

// Sweeps through the two remainders' sorted loose pieces, and finds the elements that they share.
fn overlaps(before: Remainder, after: Remainder) -> List<Kept> {
  claim every run in result { run.is_in(before.whole, after.whole) }
  claim if can_sweep(before, after) {
    has_overlaps(result, before, after, before.loose.size, after.loose.size)
  }

  var kept = List<Kept>(), i = 0, j = 0
  while i < before.loose.size and j < after.loose.size {
    // Each shared id is in one run so far, or is in pieces that neither index has passed.
    invariant if can_sweep(before, after) { has_overlaps(kept, before, after, i, j) }

    proof if can_sweep(before, after) { sweep_step(kept, before, after, i, j) }
    if overlap(before.loose[i], after.loose[j]) is some(run) { kept.push(run) }
    if ends_first(before.loose[i].piece, after.loose[j].piece) { i += 1 } else { j += 1 }
  }

  kept
}

fn overlap(before: PlacedPiece, after: PlacedPiece) -> Kept? {
  start = max(before.piece.start, after.piece.start)
  end = min(before.piece.end, after.piece.end)
  if before.piece.stamp != after.piece.stamp or start >= end { return none }

  Kept {
    before: before.position + (start - before.piece.start),
    after: after.position + (start - after.piece.start),
    size: end - start,
  }
}

fn ends_first(a: Piece, b: Piece) -> Bool { (a.stamp, a.end) < (b.stamp, b.end) }

// Returns what lies between the kept runs, which are sorted by position.
fn gaps(kept: [Kept], before: Tree, after: Tree) -> List<Change> {
  spec is_full = is_ascending(kept) and pairs_all(kept, ids(before), ids(after))

  proved require every run in kept { run.is_in(before, after) }
  claim is_report(ids(before), ids(after), result)
  claim is_tidy(result)
  claim if is_full { is_exact(ids(before), ids(after), result) }

  var changes = List<Change>(), before_at: Size = 0, after_at: Size = 0
  for index, run in kept {
    invariant is_report_until(ids(before), ids(after), changes, before_at, after_at)
    invariant if changes.last() is some(last) {
      last.before.end < before_at and last.after.end < after_at
    }

    invariant if is_full {
      is_exact(ids(before), ids(after), changes) and (before_at, after_at) == end_of(kept[..index])
    }

    // One table's runs are always in the same order in both trees. If another table's snapshot got
    // mixed in and they aren't, the run becomes part of a change, and the report still applies.
    prove if is_full { run.before >= before_at and run.after >= after_at }
    if run.before < before_at or run.after < after_at { continue }

    add_gap(
      edit changes,
      Span { start: before_at, end: run.before },
      Span { start: after_at, end: run.after },
    )
    before_at = run.before + run.size
    after_at = run.after + run.size
  }

  add_gap(
    edit changes,
    Span { start: before_at, end: pieces.size_of(before) },
    Span { start: after_at, end: pieces.size_of(after) },
  )
  changes
}

fn add_gap(edit changes: List<Change>, before: Span, after: Span) {
  if before.size() > 0 or after.size() > 0 { changes.push(Change { before, after }) }
}

// The claims above are written in terms of these definitions, which are never compiled.

// The changes are in order and in range, and the two lists agree everywhere outside them.
pub spec fn is_report<T: Exact>(before: [T], after: [T], changes: [Change]) -> Bool {
  is_report_until(before, after, changes, before.size, after.size)
}

// The same, for a beginning of each list.
pub spec fn is_report_until<T: Exact>(
  before: [T],
  after: [T],
  changes: [Change],
  before_end: Int,
  after_end: Int,
) -> Bool {
  last = changes.last() else return agree(before, 0, before_end, after, 0, after_end)
  agree(before, last.before.end, before_end, after, last.after.end, after_end)
    and is_report_until(
      before,
      after,
      changes[..changes.size - 1],
      last.before.start,
      last.after.start,
    )
}

// No change is empty, and there's an unchanged element between each one and the next.
pub spec fn is_tidy(changes: [Change]) -> Bool {
  (every change in changes { change.before.size() > 0 or change.after.size() > 0 })
    and every i in 1..changes.size {
      changes[i - 1].before.end < changes[i].before.start
        and changes[i - 1].after.end < changes[i].after.start
    }
}

// No change covers an id that both lists have.
pub spec fn is_exact(before: [Id], after: [Id], changes: [Change]) -> Bool {
  every change in changes { change.avoids_shared(before, after) }
}

pub spec fn Change.avoids_shared(self, before: [Id], after: [Id]) -> Bool {
  every i in 0..before.size {
    every j in 0..after.size {
      if before[i] == after[j] {
        not @before.start <= i < @before.end and not @after.start <= j < @after.end
      }
    }
  }
}

// The report says that start..end gave way to `count` elements, and nothing else.
pub spec fn is_just(changes: [Change], start: Int, end: Int, count: Int) -> Bool {
  if start == end and count == 0 { return changes.size == 0 }
  changes.size == 1
    and (changes[0].before.start, changes[0].before.end) == (start, end)
    and (changes[0].after.start, changes[0].after.end) == (start, start + count)
}

spec fn agree<T: Exact>(
  a: [T],
  a_start: Int,
  a_end: Int,
  b: [T],
  b_start: Int,
  b_end: Int,
) -> Bool {
  0 <= a_start <= a_end <= a.size
    and 0 <= b_start <= b_end <= b.size
    and identical(a[a_start..a_end], b[b_start..b_end])
}

spec fn Kept.is_in(self, before: Tree, after: Tree) -> Bool {
  agree(ids(before), @before, @before + @size, ids(after), @after, @after + @size)
}

spec fn holds_at(tree: Tree, position: Int, part: [Id]) -> Bool {
  agree(ids(tree), position, position + part.size, part, 0, part.size)
}

// What a report says of each of its changes, and of the stretch before it.
pub proof fn each_change<T: Exact>(
  before: [T],
  after: [T],
  changes: [Change],
  before_end: Int,
  after_end: Int,
  index: Int,
) {
  require is_report_until(before, after, changes, before_end, after_end), 0 <= index < changes.size
  decreases changes.size
  claim changes[index].before.end <= before.size and changes[index].after.end <= after.size
  claim is_report_until(
    before,
    after,
    changes[..index],
    changes[index].before.start,
    changes[index].after.start,
  )

  last = changes[changes.size - 1]
  if index < changes.size - 1 {
    each_change(
      before,
      after,
      changes[..changes.size - 1],
      last.before.start,
      last.after.start,
      index,
    )
  }
}

// A report on two lists of ids is also one on the elements that are stored there.
pub proof fn holds_for_elements<T: Exact>(
  stored: [T],
  before: [Id],
  after: [Id],
  changes: [Change],
  before_end: Int,
  after_end: Int,
) {
  require storage.is_within(addresses_of(before), stored.size)
  require storage.is_within(addresses_of(after), stored.size)
  require is_report_until(before, after, changes, before_end, after_end)
  decreases changes.size
  claim is_report_until(
    storage.look_up(stored, addresses_of(before)),
    storage.look_up(stored, addresses_of(after)),
    changes,
    before_end,
    after_end,
  )

  if changes.last() is some(last) {
    holds_for_elements(
      stored,
      before,
      after,
      changes[..changes.size - 1],
      last.before.start,
      last.after.start,
    )
  }
}
