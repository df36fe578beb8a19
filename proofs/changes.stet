// Why a report on two aligned snapshots names nothing that they share.
//
// Each position of each tree is always in just one subtree, loose piece or matched run. Once the
// subtrees are gone, an id that both trees have is either in a matched run or loose in both trees,
// where the sweep in `overlaps` finds it. So the runs hold each shared id once. Since the trees are
// aligned, the sorted runs then ascend in both, and `gaps` skips none.
part of changes

spec fn Kept.covers_before(self, position: Int) -> Bool { @before <= position < @before + @size }

spec fn Kept.covers_after(self, position: Int) -> Bool { @after <= position < @after + @size }

spec fn runs_before(kept: [Kept], at: Int) -> Int { kept.count(run => run.covers_before(at)) }

spec fn runs_after(kept: [Kept], at: Int) -> Int { kept.count(run => run.covers_after(at)) }

// Each run ends before the later ones start, in both sequences.
spec fn is_ascending(kept: [Kept]) -> Bool {
  every j in 0..kept.size {
    every i in 0..j { kept[i].precedes(kept[j]) }
  }
}

// Each id that the lists share is in some run.
spec fn pairs_all(kept: [Kept], before: [Id], after: [Id]) -> Bool {
  every i in 0..before.size {
    every j in 0..after.size {
      if before[i] == after[j] {
        any run in kept { run.covers_before(i) and run.covers_after(j) }
      }
    }
  }
}

spec fn end_of(kept: [Kept]) -> (Int, Int) {
  last = kept.last() else return (0, 0)
  (last.before + last.size, last.after + last.size)
}

// Each id that the lists share is in a run, and no two runs overlap.
spec fn is_complete(kept: [Kept], before: [Id], after: [Id]) -> Bool {
  every i in 0..before.size {
    runs_before(kept, i) <= 1 and every j in 0..after.size {
      if before[i] == after[j] { runs_before(kept, i) == 1 }
    }
  }
}

proof fn sorted_runs_ascend(kept: [Kept], before: Tree, after: Tree) {
  require every run in kept { run.is_in(before, after) }
  require are_aligned(ids(before), ids(after)), is_complete(kept, ids(before), ids(after))
  require kept.is_sorted_by(run => run.before)
  claim is_ascending(kept) by {
    prove every j in 0..kept.size {
      every i in 0..j { kept[i].precedes(kept[j]) }
    } by {
      two_runs_ascend(kept, before, after, i, j)
    }
  }

  claim pairs_all(kept, ids(before), ids(after))
}

spec fn Kept.precedes(self, later: Kept) -> Bool {
  @before + @size <= later.before and @after + @size <= later.after
}

proof fn two_runs_ascend(kept: [Kept], before: Tree, after: Tree, i: Int, j: Int) {
  require 0 <= i < j < kept.size, kept[i].before <= kept[j].before
  require kept[i].is_in(before, after), kept[j].is_in(before, after)
  require are_aligned(ids(before), ids(after)), runs_before(kept, kept[j].before) <= 1
  claim kept[i].precedes(kept[j])

  (first, second) = (kept[i], kept[j])
  prove ids(before)[first.before + first.size - 1] == ids(after)[first.after + first.size - 1]
  prove ids(before)[second.before] == ids(after)[second.after]
}

spec fn one_if(is_so: Bool) -> Int {
  if is_so { 1 } else { 0 }
}

spec fn PlacedNode.covers(self, at: Int) -> Bool { @position <= at < @position + @node.size }

spec fn PlacedPiece.covers(self, at: Int) -> Bool { @position <= at < @position + @piece.size() }

spec fn PlacedPiece.has(self, id: Id) -> Bool {
  id.stamp == @piece.stamp and @piece.start <= id.address < @piece.end
}

spec fn nodes_at(subtrees: [PlacedNode], at: Int) -> Int {
  subtrees.count(subtree => subtree.covers(at))
}

spec fn pieces_at(loose: [PlacedPiece], at: Int) -> Int { loose.count(placed => placed.covers(at)) }

// How many of a remainder's parts cover a position.
spec fn Remainder.holders(self, at: Int) -> Int { nodes_at(@subtrees, at) + pieces_at(@loose, at) }

spec fn Remainder.is_below(self, height: Int) -> Bool {
  every subtree in @subtrees { subtree.node.height < height }
}

// No id is in two of a remainder's parts.
spec fn Remainder.is_distinct(self) -> Bool {
  has_no_repeats(ids(@whole)) and every at: Int { @holders(at) <= 1 }
}

// Each position of each tree is in just one part of its remainder, or else in just one run.
spec fn is_divided(before: Remainder, after: Remainder, kept: [Kept]) -> Bool {
  (every at: Int {
    before.holders(at) + runs_before(kept, at) == one_if(0 <= at < pieces.size_of(before.whole))
  })
    and every at: Int {
      after.holders(at) + runs_after(kept, at) == one_if(0 <= at < pieces.size_of(after.whole))
    }
}

spec fn PlacedNode.root_position(self) -> Int { @position + pieces.size_of(@node.left) }

// So keeping a level's subtrees by their root's piece loses none of them.
proof fn roots_differ(whole: Tree, level: [PlacedNode]) {
  require has_no_repeats(ids(whole)), every at: Int { nodes_at(level, at) <= 1 }
  require every subtree in level { holds_at(whole, subtree.position, ids(subtree.node)) }
  claim every j in 0..level.size {
    every i in 0..j { level[i].node.piece != level[j].node.piece }
  } by {
    at = level[j].root_position()
    prove ids(whole)[level[i].root_position()] == level[i].node.piece.ids()[0]
    prove nodes_at(level[..j], at) == 0
    prove not level[i].covers(at)
  }
}

// Each piece's ids come before those of the later ones.
spec fn ids_ascend(loose: [PlacedPiece]) -> Bool {
  every j in 0..loose.size {
    every i in 0..j {
      (loose[i].piece.stamp, loose[i].piece.end) <= (loose[j].piece.stamp, loose[j].piece.start)
    }
  }
}

proof fn sorted_loose_ascends(remainder: Remainder) {
  require remainder.is_distinct()
  require remainder.loose.is_sorted_by(placed => (placed.piece.stamp, placed.piece.start))
  claim ids_ascend(remainder.loose)

  loose = remainder.loose
  prove every j in 0..loose.size {
    every i in 0..j {
      not loose[i].has(Id { stamp: loose[j].piece.stamp, address: loose[j].piece.start })
    }
  } by {
    at = loose[j].position
    covers_its_ids(remainder.whole, loose[i], at)
    covers_its_ids(remainder.whole, loose[j], at)
    prove pieces_at(loose, at) <= 1
  }
}

proof fn covers_its_ids(whole: Tree, placed: PlacedPiece, at: Int) {
  require has_no_repeats(ids(whole)), holds_at(whole, placed.position, placed.piece.ids())
  require 0 <= at < pieces.size_of(whole)
  claim placed.covers(at) == placed.has(ids(whole)[at])
  claim if placed.covers(at) {
    ids(whole)[at].address == placed.piece.start + at - placed.position
  }

  id = ids(whole)[at]
  if placed.has(id) {
    prove ids(whole)[placed.position + id.address - placed.piece.start] == id
  }
}

spec fn can_sweep(before: Remainder, after: Remainder) -> Bool {
  has_no_repeats(ids(before.whole)) and ids_ascend(before.loose) and ids_ascend(after.loose)
}

// Whether both remainders have an id, in their loose pieces from the indexes i and j on.
spec fn is_in_both(before: Remainder, after: Remainder, i: Int, j: Int, id: Id) -> Bool {
  (any x in max(i, 0)..before.loose.size { before.loose[x].has(id) })
    and any y in max(j, 0)..after.loose.size { after.loose[y].has(id) }
}

// Each id that's loose in both trees is in one run, or else is still to be found from i and j on.
spec fn has_overlaps(kept: [Kept], before: Remainder, after: Remainder, i: Int, j: Int) -> Bool {
  every at, id in ids(before.whole) {
    runs_before(kept, at) + one_if(is_in_both(before, after, i, j, id))
      == one_if(is_in_both(before, after, 0, 0, id))
  }
}

// The piece that ends first shares nothing with the other tree's later pieces, so it's done with.
proof fn sweep_step(kept: [Kept], before: Remainder, after: Remainder, i: Int, j: Int) {
  require can_sweep(before, after), has_overlaps(kept, before, after, i, j)
  require 0 <= i < before.loose.size, 0 <= j < after.loose.size

  spec (one, other) = (before.loose[i], after.loose[j])
  spec more = if overlap(one, other) is some(run) { kept + [run] } else { kept }
  spec step = one_if(ends_first(one.piece, other.piece))
  spec (next_i, next_j) = (i + step, j + 1 - step)
  claim has_overlaps(more, before, after, next_i, next_j)

  prove every at, id in ids(before.whole) {
    runs_before(more, at) + one_if(is_in_both(before, after, next_i, next_j, id))
      == runs_before(kept, at) + one_if(is_in_both(before, after, i, j, id))
  } by {
    covers_its_ids(before.whole, one, at)
  }
}

proof fn loose_at(remainder: Remainder, at: Int) {
  require has_no_repeats(ids(remainder.whole)), 0 <= at < pieces.size_of(remainder.whole)
  claim (remainder.holders(at) > nodes_at(remainder.subtrees, at))
    == any x in 0..remainder.loose.size { remainder.loose[x].has(ids(remainder.whole)[at]) }

  prove every placed in remainder.loose {
    placed.covers(at) == placed.has(ids(remainder.whole)[at])
  } by {
    covers_its_ids(remainder.whole, placed, at)
  }
}

// A run that covers an id in the second sequence covers it in the first.
proof fn matched_in_both_trees(matched: [Kept], before: Tree, after: Tree, i: Int, j: Int) {
  require has_no_repeats(ids(before)), every run in matched { run.is_in(before, after) }
  require 0 <= i < ids(before).size, 0 <= j < ids(after).size, ids(before)[i] == ids(after)[j]
  claim if runs_after(matched, j) > 0 { runs_before(matched, i) > 0 }
}

proof fn runs_are_complete(before: Remainder, after: Remainder, matched: [Kept], rest: [Kept]) {
  require has_no_repeats(ids(before.whole)), has_no_repeats(ids(after.whole))
  require before.subtrees.size == 0, after.subtrees.size == 0, is_divided(before, after, matched)
  require every run in matched { run.is_in(before.whole, after.whole) }
  require has_overlaps(rest, before, after, before.loose.size, after.loose.size)
  claim is_complete(matched + rest, ids(before.whole), ids(after.whole))

  (first, second) = (ids(before.whole), ids(after.whole))

  prove every i in 0..first.size { runs_before(matched + rest, i) <= 1 } by { loose_at(before, i) }
  prove every i in 0..first.size {
    every j in 0..second.size {
      if first[i] == second[j] { runs_before(matched + rest, i) >= 1 }
    }
  } by {
    loose_at(before, i)
    loose_at(after, j)
    matched_in_both_trees(matched, before.whole, after.whole, i, j)
  }
}

// Only one report on a single edit is both tidy and exact.
pub proof fn one_edit(
  before: [Id],
  after: [Id],
  changes: [Change],
  start: Int,
  end: Int,
  count: Int,
) {
  require 0 <= start <= end <= before.size,
    0 <= count,
    after.size == before.size - (end - start) + count
  require every i in 0..before.size {
    every j in 0..after.size {
      (before[i] == after[j]) == (i < start and j == i or i >= end and j == i - end + start + count)
    }
  }

  require is_report(before, after, changes), is_tidy(changes), is_exact(before, after, changes)
  claim is_just(changes, start, end, count)

  prove every i in 0..start { before[i] == after[i] }
  prove every i in end..before.size { before[i] == after[i - end + start + count] }

  if changes.size == 0 {
    if start < before.size { prove before[start] == after[start] }
  } else {
    first = changes[0]
    each_change(before, after, changes, before.size, after.size, 0)
    prove first.avoids_shared(before, after)
    prove first.before.start == first.after.start
    if first.before.start > start { prove before[start] == after[start] }
    if first.before.start < start {
      prove before[first.before.start] == after[first.before.start]
    }

    if start == end and count == 0 and first.before.start < before.size {
      prove before[first.before.start] == after[first.before.start]
    }

    prove first.before.start == start
    if first.before.end > end { prove before[end] == after[start + count] }
    if first.after.end > start + count { prove before[end] == after[start + count] }
    prove first.before.end <= end and first.after.end <= start + count
    if changes.size > 1 {
      second = changes[1]
      each_change(before, after, changes, before.size, after.size, 1)
      prove second.avoids_shared(before, after)
      prove before[first.before.end] == after[first.after.end]
      prove before[second.before.start - 1] == after[second.after.start - 1]
    } else {
      if first.before.end < before.size { prove before[first.before.end] == after[first.after.end] }
    }
  }
}
