// Makes the same edits to a table and to a plain list, through the package's public calls alone.
import piecetable { Change, Conflict, OnConflict, PieceTable, Snapshot, Span }
import random

// A step's numbers are reduced to fit the sequence as it is then.
type Count = u8 where it <= 5

type Step =
  | insert(u16, Count)
  | delete(u16, Count)
  | replace(u16, u16, Count)
  | save
  | save_slice(u16, u16)
  | restore(u16)
  | paste(u16, u16, u16, u8)
  | replay(u16, u16, OnConflict)

// The plain list numbers each element as it's inserted or pasted, to tell which ones are unchanged.
data Entry { value: Int, serial: Int }

fn values_of(entries: [Entry]) -> List<Int> { entries.map(entry => entry.value) }

fn numbered(values: [Int], edit next_serial: Int) -> List<Entry> {
  entries = List.filled_by(values.size, i => Entry { value: values[i], serial: next_serial + i })
  next_serial += values.size
  entries
}

// A snapshot, beside a copy of what the plain list held then.
type Saved { snapshot: Snapshot, model: List<Entry> }

type Trial { table: PieceTable<Int>, model: List<Entry>, saved: List<Saved>, next_serial: Int }

fn Trial.new(size: Int) -> Trial {
  contents = List.filled_by(size, i => Entry { value: i, serial: i })
  table = PieceTable.new(values_of(contents))
  first = Saved { snapshot: table.snapshot(), model: contents }
  Trial { table, model: contents, saved: [first], next_serial: size }
}

fn Trial.position(self, pick: u16) -> Int { Int(pick) % (@model.size + 1) }

fn Trial.range(self, one: u16, other: u16) -> (Int, Int) {
  (min(@position(one), @position(other)), max(@position(one), @position(other)))
}

// No two stored elements have the same value, so none can be mistaken for another.
fn Trial.new_values(self, count: Int) -> List<Int> { List.filled_by(count, i => @next_serial + i) }

fn Trial.replace_in_model(edit self, start: Int, end: Int, values: [Int]) {
  entries = numbered(values, edit @next_serial)
  @model.replace_range(start, end, entries)
}

fn Trial.take_step(edit self, step: Step) {
  match step {
    :insert(pick, count) => {
      at = @position(pick)
      values = @new_values(count)
      @table.insert(at, values)
      @replace_in_model(at, at, values)
    }
    :delete(pick, count) => {
      start = @position(pick)
      end = min(start + count, @model.size)
      @table.delete(start, end)
      @model.remove_range(start, end)
    }
    :replace(one, other, count) => {
      (start, end) = @range(one, other)
      values = @new_values(count)
      @table.replace(start, end, values)
      @replace_in_model(start, end, values)
    }
    :save => @saved.push(Saved { snapshot: @table.snapshot(), model: @model })
    :save_slice(one, other) => {
      (start, end) = @range(one, other)
      @saved.push(Saved { snapshot: @table.slice(start, end), model: @model[start..end] })
    }
    :restore(pick) => {
      saved = @saved[Int(pick) % @saved.size]
      @table.restore(saved.snapshot)
      @model = saved.model
    }
    :paste(pick, source, offset, count) => {
      at = @position(pick)
      saved = @saved[Int(source) % @saved.size]
      start = Int(offset) % (saved.model.size + 1)
      end = min(start + count, saved.model.size)
      @table.paste(at, saved.snapshot.slice(start, end))
      @replace_in_model(at, at, values_of(saved.model[start..end]))
    }
    :replay(source, target, choice) =>
      @replay(@saved[Int(source) % @saved.size], @saved[Int(target) % @saved.size], choice)
  }
}

fn Trial.check_contents(self) {
  expect @table.size() == @model.size and @table.list() == values_of(@model)
  expect @table.runs().all(run => not run.is_empty())
  for position, entry in @model { expect @table.get(position) == entry.value }
}

fn Trial.check_snapshots(self) {
  for saved in @saved {
    (snapshot, values, size) = (saved.snapshot, values_of(saved.model), saved.model.size)
    expect snapshot.size() == size and @table.list_of(snapshot) == values
    expect @table.list_of(snapshot.slice(size / 3, size / 2)) == values[size / 3..size / 2]
    for position in [-1, 0, size / 2, size - 1, size] {
      expect @table.get_in(snapshot, position) == values.get(position)
    }
  }
}

// Each change is a longest stretch of elements that only one of the lists has.
fn expected_changes(before: [Entry], after: [Entry]) -> List<Change> {
  in_before = Set.of(before.map(entry => entry.serial))
  in_after = Set.of(after.map(entry => entry.serial))
  var changes = List<Change>(), i = 0, j = 0
  while i <= before.size {
    (first_i, first_j) = (i, j)
    while i < before.size and not in_after.has(before[i].serial) { i += 1 }
    while j < after.size and not in_before.has(after[j].serial) { j += 1 }
    if i > first_i or j > first_j {
      changes.push(Change {
        before: Span { start: first_i, end: i },
        after: Span { start: first_j, end: j },
      })
    }

    i += 1
    j += 1
  }

  changes
}

fn Trial.check_report(self, first: Saved, second: Saved) {
  report = first.snapshot.changes_to(second.snapshot)
  expect report == expected_changes(first.model, second.model)

  var patched = values_of(first.model)
  for change in report {
    at = change.after.start
    inserted = @table.list_of(second.snapshot.slice(at, change.after.end))
    patched.replace_range(at, at + change.before.size(), inserted)
  }

  expect patched == values_of(second.model)
}

// Compares the sequence as it is now with every snapshot, in both directions.
fn Trial.check_reports(self) {
  now = Saved { snapshot: @table.snapshot(), model: @model }
  for saved in @saved {
    @check_report(saved, now)
    @check_report(now, saved)
  }
}

fn without(entries: [Entry], others: [Entry]) -> List<Entry> {
  unwanted = Set.of(others)
  entries.filter(entry => not unwanted.has(entry))
}

// The groups' spans in the source.
fn expected_groups(changes: [Change]) -> List<Span> {
  var groups = List<Span>()
  for span in changes.map(change => change.before).sorted_by(span => span.start) {
    if groups.last() is some(last) and span.start <= last.end {
      groups[groups.size - 1] = Span { start: last.start, end: max(last.end, span.end) }
    } else {
      groups.push(span)
    }
  }

  groups
}

// What one side did in a group.
data Work {
  changes: List<Change>,
  span: Span,
  entries: List<Entry>,
  added: List<Entry>,
  removed: List<Entry>,
}

fn growth(changes: [Change]) -> Int {
  changes.sum(change => change.after.size() - change.before.size())
}

fn Work.new(source: [Entry], side: [Entry], report: [Change], group: Span) -> Work {
  changes = report.filter(change => group.start <= change.before.start <= group.end)
  start = group.start + growth(report.filter(change => change.before.start < group.start))
  end = start + group.size() + growth(changes)
  (was, entries) = (source[group.start..group.end], side[start..end])
  (added, removed) = (without(entries, was), without(was, entries))
  Work { changes, span: Span { start, end }, entries, added, removed }
}

fn Work.has_done_all_of(self, other: Work) -> Bool {
  other.added.all(entry => @entries.has(entry))
    and not other.removed.any(entry => @entries.has(entry))
}

fn Work.adds_over(self, other: Work) -> Bool {
  adding = @changes.filter(change => change.after.size() > 0).map(change => change.before)
  adding.any(span => other.changes.any(change => overlap(span, change.before)))
}

fn overlap(one: Span, other: Span) -> Bool { one.start < other.end and other.start < one.end }

// The three rules, as README.md words them. A conflict is none.
fn expected_outcome(target: Work, current: Work) -> List<Entry>? {
  if target.has_done_all_of(current) { return target.entries }
  if current.has_done_all_of(target) { return current.entries }
  if target.added.size > 0 and current.added.size > 0 { return none }
  if target.adds_over(current) or current.adds_over(target) { return none }
  without(
    target.entries + without(current.entries, target.entries),
    target.removed + current.removed,
  )
}

fn expected_replay(
  source: [Entry],
  target: [Entry],
  current: [Entry],
  choice: OnConflict,
  edit next_serial: Int,
) -> (List<Entry>, List<Conflict>) {
  (to_target, to_current) = (expected_changes(source, target), expected_changes(source, current))
  var merged = List<Entry>(), conflicts = List<Conflict>(), done = 0
  for group in expected_groups(to_target + to_current) {
    theirs = Work.new(source, target, to_target, group)
    ours = Work.new(source, current, to_current, group)
    merged.extend(source[done..group.start])
    done = group.end
    if expected_outcome(theirs, ours) is some(entries) {
      merged.extend(entries)
    } else {
      conflicts.push(Conflict { source: group, target: theirs.span, current: ours.span })
      merged.extend(if choice == :take_target { theirs.entries } else { ours.entries })
      if choice == :keep_both {
        merged.extend(numbered(values_of(theirs.entries), edit next_serial))
      }
    }
  }

  if choice == :refuse and conflicts.size > 0 { return (current, conflicts) }
  (merged + source[done..], conflicts)
}

fn Trial.replay(edit self, source: Saved, target: Saved, choice: OnConflict) {
  (merged, conflicts) =
    expected_replay(source.model, target.model, @model, choice, edit @next_serial)
  expect @table.replay(source.snapshot, target.snapshot, choice) == conflicts

  // This checks the three rules themselves: they lose no element, and repeat none.
  if conflicts.is_empty() {
    kept = without(@model, without(source.model, target.model))
    wanted = Set.of(kept + without(target.model, source.model))
    expect Set.of(merged) == wanted and merged.size == wanted.size
  }

  @model = merged
}

test "contents, snapshots and reports agree with a plain list" (size: u8, steps: List<Step>) {
  var trial = Trial.new(size)
  for step in steps {
    trial.take_step(step)
    trial.check_contents()
    trial.check_snapshots()
    trial.check_reports()
  }
}

// Generated lists of steps are short, so this makes a deep tree and fills several blocks.
fn random_step(edit rng: random.Rng) -> Step {
  pick = u16(rng.below(60_000))
  count = Count(u8(rng.below(6)))
  match rng.below(1000) {
    0..=9 => :save
    10 => :restore(pick)
    11..=59 => :paste(pick, u16(rng.below(100)), u16(rng.below(60_000)), u8(rng.below(40)))
    60..=599 => :insert(pick, count)
    600..=899 => :delete(pick, count)
    else => :replace(pick, pick + u16(rng.below(2)), count)
  }
}

test "they do after a long series of edits too" {
  var rng = random.new(each(1..4)), trial = Trial.new(1500)
  for _ in 0..10 {
    for _ in 0..200 { trial.take_step(random_step(edit rng)) }
    trial.check_contents()
  }

  trial.check_snapshots()
  trial.check_reports()
}

// Generated steps seldom have two branches edit the same place. Here the sequence is short and each
// state is saved, so most replays do, and their results are replayed in turn.
test "and when branches of a short sequence are merged again and again" {
  var rng = random.new(each(0..100)), trial = Trial.new(8)
  for _ in 0..40 {
    (one, other) = (u16(rng.below(60_000)), u16(rng.below(60_000)))
    count = Count(u8(1 + rng.below(3)))
    trial.take_step(match rng.below(20) {
      0..=2 => :insert(one, count)
      3..=5 => :delete(one, count)
      6 => :replace(one, one + 1, count)
      7 => :paste(one, other, other, count)
      8 => :save_slice(one, other)
      9..=11 => :restore(one)
      else => :replay(one, other, OnConflict.all[rng.below(OnConflict.all.size)])
    })

    trial.check_contents()
    trial.check_reports()
    trial.take_step(:save)
  }

  trial.check_snapshots()
}

// One table's snapshots all keep to one order, so this is every way for three of them to share five
// elements.
test "every replay among the subsequences of five elements agrees with a plain list" {
  var trial = Trial.new(5)
  for mask in 1..32 {
    trial.take_step(:restore(0))
    for at in reverse 0..5 {
      if ((mask >> at) & 1) == 1 { trial.take_step(:delete(u16(at), 1)) }
    }

    trial.take_step(:save)
  }

  (source, choice) = (u16(each(0..32)), each(OnConflict.all))
  for target in 0..32 {
    for current in 0..32 {
      trial.take_step(:restore(u16(current)))
      trial.take_step(:replay(source, u16(target), choice))
      trial.check_contents()
    }
  }
}
