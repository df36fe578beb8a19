// Merges the changes from a source to a target into a third tree, the current one, and finds the
// conflicts. `PieceTable.replay` decides what becomes of those.
//
// Each side is a report from the source, and changes that overlap or touch there form a group. So
// each of the source's elements in a group was removed by one side or the other, and unless the
// group is a conflict, all that's left of it is what was added.

part proofs/merge

import ./changes { Change, Span }
import ./identity { Id, are_aligned, follows }
import ./pieces { Tree, ids, size_of }

// A group of changes that can't both take effect, with its span in each of the three sequences.
pub data Conflict { source: Span, target: Span, current: Span }

// A conflict, and where its current span starts in the merged tree.
pub data PlacedConflict { conflict: Conflict, start: Size }

pub fn PlacedConflict.end(self) -> Int { @start + @conflict.current.size() }

// In `tree`, each conflict still has its current span, and the other groups have gone through. The
// last two fields count each side's changes from the source.
pub data Merged {
  tree: Tree,
  placed: List<PlacedConflict>,
  target_changes: Size,
  current_changes: Size,
}

// What one side has in a group: its span there, and those of its elements that the source lacks.
data Part { span: Span, added: Tree }

// `has_clash` says that a change that adds elements overlaps one of the other side's.
data Group { source: Span, target: Part, current: Part, has_clash: Bool }

type Outcome = keep | put(Tree) | conflict

// Reads one side's report, a group at a time. `start` and `added` are for the latest group.
type Side {
  source: Tree,
  tree: Tree,
  report: List<Change>,
  taken: Size = 0,
  start: Size = 0,
  added: Tree = none,
}
  claim changes.is_report(ids(@source), ids(@tree), @report)
  claim if are_aligned(ids(@source), ids(@tree)) {
    changes.is_exact(ids(@source), ids(@tree), @report)
  }
  claim @taken <= @report.size and agree_until_next(@source, @tree, @report, @taken)
  claim every id in ids(@added) { ids(@tree).has(id) }

// The two reports, which are read together in the order of the source.
type Sides { target: Side, current: Side }
  claim @target.source == @current.source

const no_change = Change { before: Span { start: 0, end: 0 }, after: Span { start: 0, end: 0 } }

pub fn three_way(source: Tree, target: Tree, current: Tree, order: ProofOnly<List<Id>>) -> Merged {
  spec three = three_of(source, target, current)
  spec in_order = three.follow(order)

  claim every id in ids(result.tree) { ids(target).has(id) or ids(current).has(id) }
  claim every one in result.placed { three.has_spans_of(one.conflict) }
  claim are_kept(result.placed, ids(current), ids(result.tree))
  claim can_take_targets(result.placed, ids(target), ids(result.tree))
  claim if in_order {
    follows(ids(result.tree), order) and three.lose_nothing_in(ids(result.tree))
  }

  claim if in_order and result.placed.size == 0 { three.merge_to(ids(result.tree)) }

  var sides = Sides { target: Side.new(source, target), current: Side.new(source, current) }

  // Editing the current tree keeps its other nodes shared, so later comparisons stay quick.
  var merged = current, placed = List<PlacedConflict>()
  while sides.have_more() {
    spec so_far = progress(sides, merged)

    // Each pass takes a whole group, so no later change touches it.
    invariant sides.are_between_groups()
    invariant so_far.three == three and so_far.has_rest()
    invariant if not sides.have_taken_any() {
      so_far.position(so_far.done.current) == 0 and placed.size == 0
    }

    invariant every id in ids(merged) { ids(target).has(id) or ids(current).has(id) }
    invariant if in_order { sides.are_exact() and follows(ids(merged), order) }

    invariant if in_order { three.lose_nothing_in(ids(merged)) }
    invariant if in_order and placed.size == 0 { so_far.is_merged() }
    invariant so_far.has_kept(placed)
    invariant can_take_targets(placed, ids(target), ids(merged))

    group = sides.next_group()
    outcome = group.outcome()
    proof if in_order and outcome is not :conflict { merge_grows(so_far, group, outcome) }

    (in_target, in_current) = (group.target.span, group.current.span)
    at = in_current.start + size_of(merged) - size_of(current)
    match outcome {
      :keep => {}
      :put(added) => {
        proof if in_order { splice_follows(so_far, group, ids(added), order) }
        merged = pieces.splice(merged, at, at + in_current.size(), added)
      }
      :conflict => {
        conflict = Conflict { source: group.source, target: in_target, current: in_current }
        placed.push(PlacedConflict { conflict, start: at })
      }
    }
  }

  proof if in_order and placed.size == 0 { merge_ends(sides, merged) }
  Merged {
    tree: merged,
    placed,
    target_changes: sides.target.taken,
    current_changes: sides.current.taken,
  }
}

// The merged tree, with each conflict's span in the target in place of its current one.
pub fn Merged.taking_targets(self, target: Tree, order: ProofOnly<List<Id>>) -> Tree {
  spec in_order = follows(ids(target), order) and follows(ids(@tree), order)

  proved require can_take_targets(@placed, ids(target), ids(@tree))
  claim every id in ids(result) { ids(target).has(id) or ids(@tree).has(id) }
  claim if in_order { follows(ids(result), order) }
  claim if @placed.size == 0 { ids(result) == ids(@tree) }

  var tree = @tree
  for index, one in reverse @placed {
    invariant can_take_targets(@placed[..index], ids(target), ids(tree))
    invariant if in_order { follows(ids(tree), order) }

    clip = pieces.slice(target, one.conflict.target.start, one.conflict.target.end)
    tree = pieces.splice(tree, one.start, one.end(), clip)
  }

  tree
}

// Applies README.md's three rules.
fn Group.outcome(self) -> Outcome {
  claim result is :conflict or @is_settled_by(result)

  if @current.has_done_all_of(@target) { return :keep }
  if @target.has_done_all_of(@current) { return :put(@target.added) }
  if @has_clash or (@target.added is not none and @current.added is not none) { return :conflict }
  :put(@target.added else @current.added)
}

// Any of the source's elements that this side kept here is one that the other side removed.
fn Part.has_done_all_of(self, other: Part) -> Bool {
  size_of(@added) == @span.size() and has_all(@added, other.added)
}

fn has_all(tree: Tree, wanted: Tree) -> Bool {
  claim if result {
    every id in ids(wanted) { ids(tree).has(id) }
  }

  // Most groups have a change from just one side, and need no comparison.
  if wanted is none { return true }
  if tree is none { return false }
  report = changes.between(wanted, tree)
  proof inserts_keep_all(ids(wanted), ids(tree), report, size_of(wanted), size_of(tree))
  report.all(change => change.before.size() == 0)
}

// Takes the next change of either side, and all that overlap or touch it, directly or not.
fn Sides.next_group(edit self) -> Group {
  proved require @are_between_groups(), @have_more()
  claim @are_between_groups() and @have_taken_any() and @have_read(old self, result)
  claim result.is_fenced(@three()) and result.comes_after(@three(), (old self).done())
  claim if (old self).are_exact() { result.is_of(@three()) }

  start = @next_start()
  @target.open(start)
  @current.open(start)

  var span = Span { start, end: start }, has_clash = false
  while @next_start() <= span.end {
    invariant @are_in_group(span)

    @take_change(edit span)

    // Changes are taken in order, so a new one can only overlap the other side's last.
    if clash(@target.last(), @current.last()) { has_clash = true }
  }

  proof if @are_exact() { group_ends(self, span) }
  Group {
    source: span,
    target: @target.part_until(span.end),
    current: @current.part_until(span.end),
    has_clash,
  }
}

// Takes whichever change comes next into the group, and extends the group's span in the source.
fn Sides.take_change(edit self, edit span: Span) {
  proved require @are_in_group(span), @next_start() <= span.end
  claim @are_in_group(span) and @have_taken_any()

  if @target.next_start() <= @current.next_start() {
    @target.advance()
    proof if @are_exact() { group_grows(old @target, @target, @current, span.start) }
  } else {
    @current.advance()
    proof if @are_exact() { group_grows(old @current, @current, @target, span.start) }
  }

  span.end = max(@target.last().before.end, @current.last().before.end)
}

fn Sides.have_more(self) -> Bool { @target.has_more() or @current.has_more() }

fn Sides.next_start(self) -> Int { min(@target.next_start(), @current.next_start()) }

fn clash(one: Change, other: Change) -> Bool {
  (one.after.size() > 0 or other.after.size() > 0)
    and one.before.start < other.before.end
    and other.before.start < one.before.end
}

fn Side.new(source: Tree, tree: Tree) -> Side {
  report = changes.between(source, tree)
  proof read_report(source, tree, report, 0)
  Side { source, tree, report }
}

fn Side.has_more(self) -> Bool { @taken < @report.size }

// Where the next change starts in the source. If there's none, it's past the reach of any group.
fn Side.next_start(self) -> Int {
  if @has_more() { @report[@taken].before.start } else { size_of(@source) + 1 }
}

fn Side.last(self) -> Change {
  if @taken > 0 { @report[@taken - 1] } else { no_change }
}

// Converts a position in the source that's between the last change and the next.
fn Side.position(self, in_source: Int) -> Int {
  proved require @is_at(in_source)
  claim 0 <= result <= size_of(@tree)

  @last().after.end + (in_source - @last().before.end)
}

// Starts a group at a position in the source.
fn Side.open(edit self, source_start: Int) {
  proved require @is_at(source_start)

  @start = @position(source_start)
  @added = none
}

// Takes the next change into the group.
fn Side.advance(edit self) {
  proved require @has_more()

  span = @report[@taken].after
  @added = pieces.concat(@added, pieces.slice(@tree, span.start, span.end))
  @taken += 1
  proof read_report(@source, @tree, @report, @taken)
}

fn Side.part_until(self, source_end: Int) -> Part {
  proved require @is_at(source_end), @start <= source_end + @shift()

  Part { span: Span { start: @start, end: @position(source_end) }, added: @added }
}

// The claims above are written in terms of these definitions, which are never compiled.

// The ids of a replay's three sequences.
pub spec data Three { source: List<Id>, target: List<Id>, current: List<Id> }

pub spec fn three_of(source: Tree, target: Tree, current: Tree) -> Three {
  Three { source: ids(source), target: ids(target), current: ids(current) }
}

pub spec fn Three.follow(self, order: [Id]) -> Bool {
  follows(@source, order) and follows(@target, order) and follows(@current, order)
}

// `merged` has the current ids, less those that the target removed, plus those that it added.
pub spec fn Three.merge_to(self, merged: [Id]) -> Bool {
  every id: Id {
    is_removed = @source.has(id) and not @target.has(id)
    is_added = @target.has(id) and not @source.has(id)
    merged.has(id) == ((@current.has(id) and not is_removed) or is_added)
  }
}

// The only current ids that `merged` lacks are ones that the target removed.
pub spec fn Three.lose_nothing_in(self, merged: [Id]) -> Bool {
  every id in @current { merged.has(id) or (@source.has(id) and not @target.has(id)) }
}

pub spec fn Three.has_spans_of(self, conflict: Conflict) -> Bool {
  conflict.source.end <= @source.size
    and conflict.target.end <= @target.size
    and conflict.current.end <= @current.size
}

pub spec fn conflicts_of(placed: [PlacedConflict]) -> [Conflict] { placed.map(one => one.conflict) }

// `merged` has each conflict's current span at its place, and those are in order. Each follows the
// element that it did before, which fixes the place of an empty one.
pub spec fn are_kept(placed: [PlacedConflict], current: [Id], merged: [Id]) -> Bool {
  fit_in(placed, merged.size) and every one in placed {
    span = one.conflict.current
    span.end <= current.size
      and merged[one.start..one.start + span.size()] == current[span.start..span.end]
      and merged.get(one.start - 1) == current.get(span.start - 1)
  }
}

// The conflicts' current spans fit in a sequence of this size, one after another.
pub spec fn fit_in(placed: [PlacedConflict], size: Int) -> Bool {
  every i, one in placed {
    end = one.start + one.conflict.current.size()
    end <= size and (i + 1 == placed.size or end <= placed[i + 1].start)
  }
}

// No two conflicts touch, and each has the same neighbours in `merged` as in the target. So putting
// its target span there keeps the elements in order.
pub spec fn can_take_targets(placed: [PlacedConflict], target: [Id], merged: [Id]) -> Bool {
  every j, one in placed {
    one.is_fenced(target, merged) and every i in 0..j {
      placed[i].start + placed[i].conflict.current.size() < one.start
    }
  }
}

// `kept`, with each conflict's span in the target put straight after its current one.
pub spec fn with_targets<T: Exact>(kept: [T], target: [T], placed: [PlacedConflict]) -> [T] {
  require fit_in(placed, kept.size), every one in placed { one.conflict.target.end <= target.size }

  kept[..end_of(placed, 0, kept.size)] + targets_from(kept, target, placed, 0)
}

// The part of that which begins with one conflict's span in the target.
pub spec fn targets_from<T: Exact>(
  kept: [T],
  target: [T],
  placed: [PlacedConflict],
  index: Int,
) -> [T] {
  require fit_in(placed, kept.size), every one in placed { one.conflict.target.end <= target.size }
  require 0 <= index <= placed.size
  decreases placed.size - index

  one = placed.get(index) else return []
  target[one.conflict.target.start..one.conflict.target.end]
    + kept[end_of(placed, index, kept.size)..end_of(placed, index + 1, kept.size)]
    + targets_from(kept, target, placed, index + 1)
}

// Where a conflict's current span ends. After the last conflict, it's where the sequence does.
pub spec fn end_of(placed: [PlacedConflict], index: Int, size: Int) -> Int {
  one = placed.get(index) else return size
  one.start + one.conflict.current.size()
}
