// The spec's rules that span several calls. Each is a function that makes those calls, and is only
// here for its proof.

// This covers the whole package, and shows that the table accepts each call below. In
// piecetable.stet it would stop importers' releases, which check generic code again without the
// claims that prove its guards.
must only panic explicitly

import ./changes
import ./identity { are_aligned }
import ./merge
import ./piecetable { Change, Conflict, OnConflict, PieceTable, Snapshot }

// Applies a report to a copy of the first snapshot, just as `changes_to` says to.
pub fn apply_report(table: PieceTable<Int>, first: Snapshot, second: Snapshot) -> List<Int> {
  require table.covers(first), table.covers(second)
  claim result == table.contents_of(second)

  var patched = table.list_of(first)
  target = table.list_of(second)
  report = first.changes_to(second)
  spec source = patched
  proof piecetable.report_holds(table, first, second, report)
  for index, change in report {
    spec before_at = if index == 0 { 0 } else { report[index - 1].before.end }
    spec after_at = if index == 0 { 0 } else { report[index - 1].after.end }

    invariant patched == target[..after_at] + source[before_at..]

    proof changes.each_change(source, target, report, source.size, target.size, index)
    at = change.after.start
    patched.replace_range(at, at + change.before.size(), target[at..change.after.end])
  }

  patched
}

pub type Edit =
  | insert(Int, List<Int>)
  | delete(Int, Int)
  | replace(Int, Int, List<Int>)
  | paste(Int, Snapshot)
  | restore(Snapshot)

// Whether a List of this size has the edit's positions, and the table covers its snapshot.
fn Edit.fits(self, size: Size, table: PieceTable<Int>) -> Bool {
  match self {
    :insert(at, _) => 0 <= at <= size
    :delete(start, end) | :replace(start, end, _) => 0 <= start <= end <= size
    :paste(at, clip) => 0 <= at <= size and table.covers(clip)
    :restore(snapshot) => table.covers(snapshot)
  }
}

// A snapshot reads the same after any series of edits.
pub fn edit_after_snapshot(edit table: PieceTable<Int>, saved: Snapshot, edits: [Edit]) {
  require table.covers(saved)
  claim table.covers(saved) and table.contents_of(saved) == (old table).contents_of(saved)

  for next in edits {
    if not next.fits(table.size(), table) { panic("the caller's edits fit") }
    match next {
      :insert(at, elements) => table.insert(at, elements)
      :delete(start, end) => table.delete(start, end)
      :replace(start, end, elements) => table.replace(start, end, elements)
      :paste(at, clip) => table.paste(at, clip)
      :restore(snapshot) => table.restore(snapshot)
    }
  }
}

// Any series of edits reads back as it does from a List.
pub fn edit_both(contents: [Int], edits: [Edit]) -> (List<Int>, List<Int>) {
  claim result.0 == result.1

  var table = PieceTable<Int>.new(contents), plain = copy contents
  for next in edits {
    invariant table.contents() == plain

    if not next.fits(plain.size, table) { panic("the caller's edits fit") }
    match next {
      :insert(at, elements) => {
        table.insert(at, elements)
        plain.replace_range(at, at, elements)
      }
      :delete(start, end) => {
        table.delete(start, end)
        plain.remove_range(start, end)
      }
      :replace(start, end, elements) => {
        table.replace(start, end, elements)
        plain.replace_range(start, end, elements)
      }
      :paste(at, clip) => {
        plain.replace_range(at, at, table.list_of(clip))
        table.paste(at, clip)
      }
      :restore(snapshot) => {
        plain = table.list_of(snapshot)
        table.restore(snapshot)
      }
    }
  }

  (table.list(), plain)
}

// A slice of a snapshot reads as that part of it.
pub fn slice_snapshot(table: PieceTable<Int>, saved: Snapshot, start: Int, end: Int) -> List<Int> {
  require table.covers(saved), 0 <= start <= end <= saved.size()
  claim result == table.contents_of(saved)[start..end]

  table.list_of(saved.slice(start, end))
}

// Anything that a caller can do with one table. A snapshot is named by its place among those that
// were saved.
pub type Step =
  | insert(Int, List<Int>)
  | delete(Int, Int)
  | replace(Int, Int, List<Int>)
  | paste(Int, Size)
  | restore(Size)
  | replay(Size, Size, OnConflict)
  | save
  | save_slice(Int, Int)
  | slice_saved(Size, Int, Int)

// A table, and all the snapshots and slices that have been taken from it.
pub unique type History { table: PieceTable<Int>, pub readonly saved: List<Snapshot> }
  claim @table.is_aligned_with(@table.snapshot())
  claim every snapshot in @saved { @table.covers(snapshot) and @table.is_aligned_with(snapshot) }
  // No snapshot has an id twice, and no two have their ids in different orders.
  claim every one in @saved {
    every other in @saved { are_aligned(one.ids(), other.ids()) }
  }

pub fn History.new(take contents: List<Int>, id: Int) -> History {
  History { table: PieceTable.new(contents, id), saved: [] }
}

// Whether a step's positions are in range. Nothing is asked of its snapshot, since a table accepts
// all of its own.
fn History.allows(self, step: Step) -> Bool {
  size = @table.size()
  match step {
    :insert(at, _) => 0 <= at <= size
    :delete(start, end) | :replace(start, end, _) | :save_slice(start, end) =>
      0 <= start <= end <= size
    :paste(at, index) => 0 <= at <= size and index < @saved.size
    :restore(index) => index < @saved.size
    :replay(source, target, _) => source < @saved.size and target < @saved.size
    :save => true
    :slice_saved(index, start, end) =>
      index < @saved.size and 0 <= start <= end <= @saved[index].size()
  }
}

pub fn History.take_step(edit self, step: Step) {
  // Every snapshot reads as it did.
  claim every snapshot in old @saved {
    @table.covers(snapshot) and @table.contents_of(snapshot) == (old @table).contents_of(snapshot)
  }

  if not @allows(step) { panic("the caller's steps are in range") }
  match step {
    :insert(at, elements) => @table.insert(at, elements)
    :delete(start, end) => @table.delete(start, end)
    :replace(start, end, elements) => @table.replace(start, end, elements)
    :paste(at, index) => @table.paste(at, @saved[index])
    :restore(index) => @table.restore(@saved[index])
    :replay(source, target, choice) => _ = @table.replay(@saved[source], @saved[target], choice)
    :save => @saved.push(@table.snapshot())
    :save_slice(start, end) => @saved.push(@table.slice(start, end))
    :slice_saved(index, start, end) => @saved.push(@saved[index].slice(start, end))
  }
}

// After any steps, no table with another id covers any of the snapshots or slices.
pub fn History.is_covered_by(self, index: Size, other: PieceTable<Int>) -> Bool {
  require index < @saved.size
  claim if other.id != @table.id { not result }

  other.covers(@saved[index])
}

// After any steps, a report on any two snapshots covers all that only one of them has, and no more.
pub fn History.compare(self, first: Size, second: Size) -> List<Change> {
  require first < @saved.size, second < @saved.size
  claim changes.is_report(@saved[first].ids(), @saved[second].ids(), result)
  claim changes.is_exact(@saved[first].ids(), @saved[second].ids(), result)

  @saved[first].changes_to(@saved[second])
}

// The report across one edit is that edit, whatever came before it and whatever it puts back.
pub fn History.report_replace(
  edit self,
  start: Int,
  end: Int,
  take elements: List<Int>,
) -> List<Change> {
  require 0 <= start <= end <= @table.size()
  claim changes.is_just(result, start, end, (old elements).size)

  first = @table.snapshot()
  @table.replace(start, end, elements)
  second = @table.snapshot()
  report = first.changes_to(second)
  proof changes.one_edit(first.ids(), second.ids(), report, start, end, (old elements).size)
  report
}

pub fn History.report_paste(edit self, at: Int, clip: Snapshot) -> List<Change> {
  require 0 <= at <= @table.size(), @table.covers(clip)
  claim changes.is_just(result, at, at, clip.size())

  first = @table.snapshot()
  @table.paste(at, clip)
  second = @table.snapshot()
  report = first.changes_to(second)
  proof changes.one_edit(first.ids(), second.ids(), report, at, at, clip.size())
  report
}

// An edit that's undone isn't a change.
pub fn History.report_undo(edit self, step: Step) -> List<Change> {
  claim result.size == 0

  first = @table.snapshot()
  @saved.push(first)
  @take_step(step)
  @table.restore(first)
  second = @table.snapshot()
  report = first.changes_to(second)
  proof changes.one_edit(first.ids(), second.ids(), report, 0, 0, 0)
  report
}

// After any steps, a replay between any two snapshots or slices has the right elements, each once
// and in its place.
pub fn History.replay(edit self, source: Size, target: Size, choice: OnConflict) -> List<Conflict> {
  require source < @saved.size, target < @saved.size

  spec three = merge.Three {
    source: (old @saved)[source].ids(),
    target: (old @saved)[target].ids(),
    current: (old @table).ids(),
  }

  claim if result.size == 0 { three.merge_to(@table.ids()) }
  claim if choice != :take_target { three.lose_nothing_in(@table.ids()) }
  claim are_aligned(@table.ids(), three.current) and are_aligned(@table.ids(), three.target)

  @table.replay(@saved[source], @saved[target], choice)
}

// Keeping both returns the same conflicts as keeping current. Each reads as its current span and
// then its target span, and the rest of the sequence is as keeping current leaves it.
pub fn keep_current_and_both(
  edit table: PieceTable<Int>,
  source: Snapshot,
  target: Snapshot,
) -> ProofOnly<Bool> {
  require table.covers(source), table.covers(target)
  claim result

  current = table.snapshot()
  conflicts = table.replay(source, target, :keep_current)
  kept = table.snapshot()
  table.restore(current)
  again = table.replay(source, target, :keep_both)
  proof_only(
    again == conflicts and any placed: List<merge.PlacedConflict> {
      merge.conflicts_of(placed) == conflicts
        and merge.are_kept(placed, current.ids(), kept.ids())
        and table.contents()
          == merge.with_targets(table.contents_of(kept), table.contents_of(target), placed)
    }
  )
}

// A generic function's claims are proved for the types that it's called with, and an importer that
// relies on one proves it again for its own. So these check them for other kinds of element:
// floats, whose NaN isn't equal to itself, and elements that hold sequences.
pub fn call_with_samples(take sample: F32) { make_every_call(sample) }

pub fn call_with_lines(take line: Text) { make_every_call(line) }

pub fn call_with_rows(take row: List<Text?>) { make_every_call(row) }

fn make_every_call<T: Owned + Copy>(element: T) {
  var table = PieceTable<T>.new([element])
  table.insert(0, [element])
  table.replace(0, 0, [element])
  table.delete(0, 0)
  table.paste(0, table.slice(0, 0))
  table.restore(table.snapshot())
  _ = table.replay(table.snapshot(), table.slice(0, 0))
  _ = table.get(0)
  _ = table.runs()
  _ = table.list()
}
