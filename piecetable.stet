// Edits long sequences of any element type, by rearranging pieces that point into append-only
// storage.
//
// Positions count elements from 0, and a range is start..end, without its end. As with a List, a
// position that's out of range is the caller's mistake, and panics.

pub module

import ./changes
import ./drift
import ./identity { addresses_of, are_aligned, follows, with_added }
import ./merge { PlacedConflict }
import ./pieces { Piece, Tree, ids_of }
import ./storage { Storage, is_within, look_up }

pub type Change = changes.Change
pub type Span = changes.Span
pub type Conflict = merge.Conflict

// If there are conflicts, a replay either changes nothing, or gives each of them the elements of
// one side or both, and lets the other groups go through.
pub type OnConflict = refuse | keep_current | take_target | keep_both

// An element's id, which only claims use. It has nothing to do with a table's `id`.
pub type Id = identity.Id

// It's unique so that it's never copied by accident, along with every element that it has stored.
pub unique type PieceTable<T: Owned> {
  pub readonly id: Int,
  storage: Storage<T>,
  tree: Tree,
  last_stamp: Size,
  // How many replays have gone through. Each snapshot keeps this count, so that a replay can tell
  // how many came after its source. drift.stet uses that to keep a series of them quick.
  replays: Size,
  order: ProofOnly<List<Id>>,
}
  claim is_within(pieces.addresses(@tree), @storage.size)
  claim every element_id in @order {
    element_id.address < @storage.size and element_id.stamp <= @last_stamp
  }
  claim every pub method { @id == old @id }
  // Storage is append-only.
  claim every pub method { (old self).stored().is_prefix_of(@stored()) }
  // Only `restore` and `replay` bring an element back. No other edit repeats or reorders any.
  claim every pub method except [restore, replay] {
    every snapshot: Snapshot {
      if (old self).is_aligned_with(snapshot) { @is_aligned_with(snapshot) }
    }
  }

// The sequence as it once was, or a slice of that. It holds pieces and no elements, so copying one
// takes constant time, and it's read through the table that made it. `stored` is how many elements
// that table had stored by then, and `replays` is its count of replays then, from which a later
// replay works out how far the sequence has drifted from this snapshot's nodes.
pub type Snapshot { pub readonly table_id: Int, tree: Tree, stored: Size, replays: Size }
  claim is_within(pieces.addresses(@tree), @stored)

// The package can't tell tables apart by itself, so give each one an id of its own.
pub fn PieceTable.new(take contents: List<T>, id: Int = 0) -> PieceTable<T> {
  claim result.id == id
  claim identical(result.contents(), old contents)
  claim result.is_aligned_with(result.snapshot())

  storage = Storage.new(contents)
  tree = pieces.from_addresses(0, storage.size)
  proof identity.edit_extends_order([], [], 0, 0, pieces.ids(tree))
  PieceTable { id, storage, tree, last_stamp: 0, replays: 0, order: proof_only(pieces.ids(tree)) }
}

pub fn PieceTable.size(self) -> Size {
  claim result == @contents().size

  pieces.size_of(@tree)
}

// Inserts elements so that the first of them is at the position `at`.
pub fn PieceTable.insert(edit self, at: Int, take elements: List<T>) {
  require 0 <= at <= @size()
  claim identical(@contents(), spliced((old self).contents(), at, at, old elements))
  claim @is_edit_of(old self, at, at)

  @replace(at, at, elements)
}

// Deletes the elements at start..end. They keep occupying storage.
pub fn PieceTable.delete(edit self, start: Int, end: Int) {
  require 0 <= start <= end <= @size()
  claim identical(@contents(), spliced((old self).contents(), start, end, []))
  claim @is_edit_of(old self, start, end)

  @replace(start, end, [])
}

// Deletes the elements at start..end, and inserts others in their place.
pub fn PieceTable.replace(edit self, start: Int, end: Int, take elements: List<T>) {
  require 0 <= start <= end <= @size()
  claim identical(@contents(), spliced((old self).contents(), start, end, old elements))
  claim @is_edit_of(old self, start, end)

  address = @storage.size
  @storage.append(elements)
  added = pieces.from_addresses(address, @storage.size)
  @order = proof_only(with_added(@order, pieces.ids(@tree), start, pieces.ids(added)))
  @tree = pieces.splice(@tree, start, end, added)
  proof edit_keeps_alignment(old self, self, start, end, pieces.ids(added))
}

// Inserts the elements of a slice or a snapshot at a position. Nothing is stored or copied, and the
// time that it takes depends on the number of pieces pasted.
pub fn PieceTable.paste(edit self, at: Int, clip: Snapshot) {
  require 0 <= at <= @size(), @covers(clip)
  claim identical(@contents(), spliced((old self).contents(), at, at, (old self).contents_of(clip)))
  claim @is_edit_of(old self, at, at)

  pasted = pieces.restamp(clip.tree, edit @last_stamp)
  @order = proof_only(with_added(@order, pieces.ids(@tree), at, pieces.ids(pasted)))
  @tree = pieces.splice(@tree, at, at, pasted)
  proof edit_keeps_alignment(old self, self, at, at, pieces.ids(pasted))
}

// Saves the sequence as it is now, in constant time.
pub fn PieceTable.snapshot(self) -> Snapshot {
  claim @covers(result) and identical(@contents_of(result), @contents())
  claim result.ids() == @ids()

  Snapshot { table_id: @id, tree: @tree, stored: @storage.size, replays: @replays }
}

// Saves the elements that are now at start..end, without copying them.
pub fn PieceTable.slice(self, start: Int, end: Int) -> Snapshot {
  require 0 <= start <= end <= @size()
  claim @covers(result) and identical(@contents_of(result), @contents()[start..end])
  claim result.ids() == @ids()[start..end]

  @snapshot().slice(start, end)
}

// Makes a snapshot or a slice the whole sequence, in constant time. Every other snapshot stays
// valid, so this does both undo and redo.
pub fn PieceTable.restore(edit self, snapshot: Snapshot) {
  require @covers(snapshot)
  claim identical(@contents(), (old self).contents_of(snapshot))
  claim @ids() == snapshot.ids()

  @tree = snapshot.tree
}

// Makes the changes from `source` to `target` in the sequence, and keeps the others that it has had
// since `source`. To undo an edit, replay from after it to before it. To merge a branch, replay
// forwards. Nothing is stored or copied.
//
// To redo an edit, replay from after the undo to before it. Replaying the edit forwards conflicts
// if something else has been inserted at the same place.
//
// Returns the conflicts in order, which are the same whatever `on_conflict` is. By default, nothing
// changes if there are any. README.md has the rules.
pub fn PieceTable.replay(
  edit self,
  source: Snapshot,
  target: Snapshot,
  on_conflict: OnConflict = :refuse,
) -> List<Conflict> {
  require @covers(source), @covers(target)

  spec three = merge.Three { source: source.ids(), target: target.ids(), current: (old self).ids() }
  spec are_own = (old self).is_aligned_with(source) and (old self).is_aligned_with(target)
  claim source.table_id == @id and target.table_id == @id
  claim identical(@stored(), (old self).stored())
  claim if on_conflict == :refuse and result.size > 0 { identical(self, old self) }
  claim every conflict in result { three.has_spans_of(conflict) }
  claim if are_own and result.size == 0 { three.merge_to(@ids()) }
  claim if are_own and on_conflict != :take_target { three.lose_nothing_in(@ids()) }

  // Keeping both is keeping current, with the target's spans added. proved.stet makes both calls.
  claim if on_conflict is :keep_current | :keep_both {
    kept = merge.three_way(source.tree, target.tree, old @tree, old @order)
    elements = look_up(@stored(), pieces.addresses(kept.tree))
    both = merge.with_targets(elements, @contents_of(target), kept.placed)
    result == merge.conflicts_of(kept.placed)
      and identical(@contents(), if on_conflict == :keep_both { both } else { elements })
  }

  // Whatever the choice, no element is there twice, or out of order with any snapshot.
  claim every snapshot: Snapshot {
    if are_own and (old self).is_aligned_with(snapshot) { @is_aligned_with(snapshot) }
  }

  merged = merge.three_way(source.tree, target.tree, @tree, @order)
  should_rebuild = drift.is_worth_clearing(
    replays_since: @replays - source.replays,
    changes_made: merged.target_changes,
    changes_kept: merged.current_changes,
  )

  match on_conflict {
    :refuse => if merged.placed.is_empty() { @adopt(merged.tree, target, should_rebuild) }
    :keep_current => @adopt(merged.tree, target, should_rebuild)
    :take_target => @adopt(merged.taking_targets(target.tree, @order), target, should_rebuild)
    :keep_both => {
      @adopt(merged.tree, target, should_rebuild)
      @paste_targets(target, merged.placed)
    }
  }

  merged.placed.map(one => one.conflict)
}

// Lets a replay go through, by making its tree the sequence.
fn PieceTable.adopt(edit self, tree: Tree, target: Snapshot, should_rebuild: Bool) {
  proved require is_within(pieces.addresses(tree), @storage.size)
  claim @ids() == pieces.ids(tree)

  @tree = if should_rebuild { drift.rebuilt_on(target.tree, tree) } else { tree }
  @replays += 1
}

// Puts each conflict's span in the target after its current one.
//
// Pasting makes those elements new ones, as they have to be for reports to stay exact. Both spans
// may hold the same element, and another snapshot may have the two in the opposite order.
fn PieceTable.paste_targets(edit self, target: Snapshot, placed: [PlacedConflict]) {
  require @covers(target)
  proved require merge.fit_in(placed, @size())
  proved require every one in placed { one.conflict.target.end <= target.size() }

  spec kept = (old self).contents()
  spec of_target = (old self).contents_of(target)
  claim @id == old @id and identical(@stored(), (old self).stored())
  claim identical(@contents(), merge.with_targets(kept, of_target, placed))
  claim if placed.size == 0 { @ids() == (old self).ids() }
  claim every element_id in (old self).ids() { @ids().has(element_id) }
  claim every snapshot: Snapshot {
    if (old self).is_aligned_with(snapshot) { @is_aligned_with(snapshot) }
  }

  for index, one in reverse placed {
    spec untouched = kept[..merge.end_of(placed, index, kept.size)]
    spec done = merge.targets_from(kept, of_target, placed, index)

    invariant identical(@contents(), untouched + done)

    @paste(one.end(), target.slice(one.conflict.target.start, one.conflict.target.end))
  }
}

// Returns the element at a position without copying it, or none if there's no such position.
pub fn PieceTable.get(self, position: Int) -> read T? {
  claim identical(result, @contents().get(position))

  @get_in(@snapshot(), position)
}

// Returns the sequence as runs of elements, in order, which are borrowed from storage. No run is
// empty, and where one ends has no meaning.
pub fn PieceTable.runs(self) -> List<[T]> {
  claim identical(result.flat_map(run => run), @contents())
  claim every run in result { run.size > 0 }

  @runs_of(@snapshot())
}

// Returns a copy of the whole sequence.
pub fn PieceTable.list<T: Owned + Copy>(self) -> List<T> {
  claim identical(result, @contents())

  @list_of(@snapshot())
}

// Like `get`, for a snapshot or a slice.
pub fn PieceTable.get_in(self, snapshot: Snapshot, position: Int) -> read T? {
  from self
  require @covers(snapshot)
  claim identical(result, @contents_of(snapshot).get(position))

  if not 0 <= position < snapshot.size() { return none }
  @storage.at(pieces.address_at(snapshot.tree, position))
}

// Like `runs`, for a snapshot or a slice.
pub fn PieceTable.runs_of(self, snapshot: Snapshot) -> List<[T]> {
  from self
  require @covers(snapshot)
  claim identical(result.flat_map(run => run), @contents_of(snapshot))
  claim every run in result { run.size > 0 }

  var in_order = List<Piece>(), runs = List<[T]>()
  pieces.collect(snapshot.tree, edit in_order)
  for index, piece in in_order {
    invariant identical(
      runs.flat_map(run => run),
      look_up(@stored(), addresses_of(ids_of(in_order[..index]))),
    )

    spec last = ids_of(in_order[..index]).size + piece.size() - 1
    prove pieces.addresses(snapshot.tree)[last] == piece.end - 1
    @storage.add_runs(piece.start, piece.end, edit runs)
  }

  runs
}

// Like `list`, for a snapshot or a slice.
pub fn PieceTable.list_of<T: Owned + Copy>(self, snapshot: Snapshot) -> List<T> {
  require @covers(snapshot)
  claim identical(result, @contents_of(snapshot))

  var elements = List<T>()
  elements.reserve_exact(snapshot.size())
  for run in @runs_of(snapshot) { elements.extend(run) }
  elements
}

// Whether the table accepts a snapshot. That's always true of its own, and never of one with
// another id. If two tables share an id, it only says whether this one has stored enough elements.
pub fn PieceTable.covers(self, snapshot: Snapshot) -> Bool {
  snapshot.table_id == @id and snapshot.stored <= @storage.size
}

pub fn Snapshot.size(self) -> Size { pieces.size_of(@tree) }

// Returns the part of this snapshot at start..end.
pub fn Snapshot.slice(self, start: Int, end: Int) -> Snapshot {
  require 0 <= start <= end <= @size()
  claim result.ids() == @ids()[start..end]

  Snapshot { ..self, tree: pieces.slice(@tree, start, end) }
}

// Reports the spans that differ between this snapshot and another of the same table, in order. It
// looks only at pieces, so content that was deleted and put back is a change.
//
// To apply the report to a copy of this snapshot, take each change in turn, and replace the
// `before.size()` elements at `after.start` with the other snapshot's elements at `after`.
pub fn Snapshot.changes_to(self, other: Snapshot) -> List<Change> {
  require @table_id == other.table_id
  claim @is_report_to(other, result)
  claim changes.is_tidy(result)
  claim if are_aligned(@ids(), other.ids()) { changes.is_exact(@ids(), other.ids(), result) }

  changes.between(@tree, other.tree)
}

// The claims above are written in terms of these definitions, which are never compiled.

// Every element that was ever stored, in that order.
pub spec fn PieceTable.stored(self) -> [T] { @storage.all() }

// The sequence, as a plain list.
pub spec fn PieceTable.contents(self) -> [T] { look_up(@stored(), pieces.addresses(@tree)) }

// A snapshot's elements, as a plain list. Another table's snapshot has none here, so no call can
// claim to read, paste or restore one.
pub spec fn PieceTable.contents_of(self, snapshot: Snapshot) -> [T] {
  require snapshot.table_id == @id, @covers(snapshot)

  look_up(@stored(), pieces.addresses(snapshot.tree))
}

pub spec fn Snapshot.ids(self) -> [Id] { pieces.ids(@tree) }

pub spec fn PieceTable.ids(self) -> [Id] { pieces.ids(@tree) }

// True of every id that the table has given to an element so far. The parameter isn't the table's
// `id`, but importers' claims may pass it by that name.
pub spec fn PieceTable.has_issued(self, id: Id) -> Bool {
  id.address < @storage.size and id.stamp <= @last_stamp
}

// The earlier table's elements at start..end gave way to some with new ids, and the rest kept
// theirs.
pub spec fn PieceTable.is_edit_of(self, earlier: PieceTable<T>, start: Int, end: Int) -> Bool {
  require 0 <= start <= end <= earlier.size()

  added_end = end + @size() - earlier.size()
  if added_end < start { return false }
  added = @ids()[start..added_end]
  @ids() == spliced(earlier.ids(), start, end, added)
    and identity.has_no_repeats(added)
    and (every element_id in added {
      @has_issued(element_id) and not earlier.has_issued(element_id)
    })
    and @storage.size >= earlier.storage.size
    and @last_stamp >= earlier.last_stamp
}

// True of each of the table's own snapshots, as proved.stet shows.
pub spec fn PieceTable.is_aligned_with(self, snapshot: Snapshot) -> Bool {
  claim if result {
    are_aligned(snapshot.ids(), @ids())
      and (every element_id in snapshot.ids() { @has_issued(element_id) })
      and (every element_id in @ids() { @has_issued(element_id) })
  }

  follows(snapshot.ids(), @order) and follows(@ids(), @order)
}

// The two snapshots are of one table, and use the same stored elements everywhere outside the
// report's spans.
pub spec fn Snapshot.is_report_to(self, other: Snapshot, report: [Change]) -> Bool {
  @table_id == other.table_id and changes.is_report(@ids(), other.ids(), report)
}

// A plain list, with its elements at start..end replaced.
pub spec fn spliced<T: Exact>(list: [T], start: Int, end: Int, middle: [T]) -> [T] {
  require 0 <= start <= end <= list.size

  list[..start] + middle + list[end..]
}

// A report on two snapshots holds for the elements that a table reads for them.
pub proof fn report_holds<T: Owned>(
  table: PieceTable<T>,
  first: Snapshot,
  second: Snapshot,
  report: [Change],
) {
  require table.covers(first), table.covers(second), first.is_report_to(second, report)
  claim changes.is_report(table.contents_of(first), table.contents_of(second), report)

  before = pieces.ids(first.tree)
  after = pieces.ids(second.tree)
  changes.holds_for_elements(table.stored(), before, after, report, before.size, after.size)
}

proof fn edit_keeps_alignment<T: Owned>(
  earlier: PieceTable<T>,
  later: PieceTable<T>,
  start: Int,
  end: Int,
  added: [Id],
) {
  require 0 <= start <= end <= earlier.size()
  require identity.has_no_repeats(added),
    every element_id in added { not earlier.has_issued(element_id) }
  require later.ids() == spliced(earlier.ids(), start, end, added)
  require later.order == with_added(earlier.order, earlier.ids(), start, added)
  claim every snapshot: Snapshot {
    if earlier.is_aligned_with(snapshot) { later.is_aligned_with(snapshot) }
  } by {
    identity.edit_extends_order(earlier.order, earlier.ids(), start, end, added)
    identity.still_follows(snapshot.ids(), earlier.order, later.order)
  }
}
