// Holds the calls to the times in README.md. The test runner counts steps, so no result here
// depends on the machine or its load.
import piecetable { PieceTable, Snapshot }
import random
import runtime

fn steps_so_far() -> Int {
  runtime.read(:test_steps) else panic("a test counts its steps")
}

fn steps(work: fn()) -> Int {
  start = steps_so_far()
  work()
  steps_so_far() - start
}

// A table of 2^levels pieces, each of `width` elements.
fn fragmented(levels: Int, width: Int) -> PieceTable<u8> {
  var table = PieceTable.new(List.filled(width, u8(0)))
  for _ in 0..levels { table.paste(table.size(), table.snapshot()) }
  table
}

// A call may take `fixed` steps, and `per_level` more each time that the pieces double. That's
// about twice what it takes now. To visit every piece of the largest table takes over 100,000.
table Call         | fixed: Int | per_level: Int {
  insert_one       | 2000       | 500
  insert_many      | 2000       | 500
  delete_one       | 1000       | 500
  delete_to_end    | 1000       | 500
  replace_many     | 2000       | 700
  paste_few        | 2000       | 500
  snapshot         | 30         | 0
  restore          | 30         | 0
  size             | 30         | 0
  slice            | 400        | 400
  slice_snapshot   | 400        | 400
  get              | 200        | 70
  read_window      | 1000       | 70
  compare_same     | 1000       | 200
  compare_one_edit | 2000       | 2000
  replay_one_edit  | 4000       | 2500
}

fn Call.limit(self, levels: Int) -> Int { @fixed + @per_level * levels }

// Counts the steps of a call at a position, and undoes it.
fn steps_of(call: Call, edit table: PieceTable<u8>, at: Int) -> Int {
  first = table.snapshot()
  size = first.size()
  clip = first.slice(0, 3)
  table.delete(at, at + 1)
  edited = table.snapshot()
  table.restore(first)
  var many = List.filled(100, u8(1))

  taken = steps(() => match call {
    :insert_one => table.insert(at, [1])
    :insert_many => table.insert(at, many.take())
    :delete_one => table.delete(at, at + 1)
    :delete_to_end => table.delete(at, size - 1)
    :replace_many => table.replace(at / 2, at, many.take())
    :paste_few => table.paste(at, clip)
    :snapshot => _ = table.snapshot()
    :restore => table.restore(edited)
    :size => _ = table.size()
    :slice => _ = table.slice(at / 2, at)
    :slice_snapshot => _ = first.slice(at / 2, at)
    :get => _ = table.get(at)
    :read_window => _ = table.list_of(first.slice(max(at - 3, 0), at))
    :compare_same => _ = first.changes_to(first)
    :compare_one_edit => _ = first.changes_to(edited)
    :replay_one_edit => _ = table.replay(first, edited)
  })

  table.restore(first)
  taken
}

test "a call's steps grow with the log of the pieces, and not with the sequence's length" {
  levels = each(2, 8, 16)
  var table = fragmented(levels, each(3, 30_000))
  for call in Call.all {
    for i in 0..=20 {
      at = (table.size() - 1) * i / 20
      expect steps_of(call, edit table, at) <= call.limit(levels)
    }
  }
}

// Lengths on both sides of a block's room in storage.
table Length | count: Int {
  nothing    | 0
  one        | 1
  two        | 2
  short      | 1023
  long       | 1024
}

test "no range or length makes an edit or a slice slow" (ranges: List<(u16, u16, Length)>) {
  var table = fragmented(12, 16)
  first = table.snapshot()
  for (one, other, length) in ranges {
    (start, end) = (min(one, other), max(one, other))
    var elements = List.filled(length.count, u8(1))
    expect steps(() => _ = table.slice(start, end)) <= Call.slice.limit(12)
    expect steps(() => table.replace(start, end, elements.take())) <= Call.replace_many.limit(12)
    table.restore(first)
  }
}

test "pasting takes steps for the pieces pasted, and not for the others" {
  var table = fragmented(14, 3)
  pieces = each(1, 30, 300)
  clip = table.slice(0, 3 * pieces)
  at = each(0, 1, 12_345, table.size())
  expect steps(() => table.paste(at, clip)) <= Call.paste_few.limit(14) + 300 * pieces
}

test "making a table takes no steps for its elements" {
  var contents = List.filled(1_000_000, u8(0))
  expect steps(() => expect PieceTable.new(contents.take()).size() == 1_000_000) <= 500
}

test "comparing takes steps for each edit, and not for each piece that the snapshots share" {
  var table = fragmented(16, 3)
  first = table.snapshot()
  edits = each(1, 10, 100)
  for i in 1..=edits { table.insert(first.size() * i / (edits + 1), [1]) }
  limit = edits * Call.compare_one_edit.per_level * 16
  expect steps(() => expect first.changes_to(table.snapshot()).size == edits) <= limit
}

test "comparing takes steps for each piece that only one of the snapshots has" {
  var table = fragmented(16, 3)
  first = table.snapshot()
  deleted = each(10, 1000)
  table.delete(30_000, 30_000 + 3 * deleted)
  limit = Call.compare_one_edit.limit(16) + 400 * deleted
  expect steps(() => expect first.changes_to(table.snapshot()).size == 1) <= limit
}

test "undoing an edit takes steps for the edits since, and leaves the other pieces shared" {
  var table = fragmented(16, 3)
  first = table.snapshot()
  table.insert(1, [1])
  second = table.snapshot()
  edits = each(1, 10, 100)
  for i in 1..=edits { table.insert(first.size() * i / (edits + 1), [1]) }
  last = table.snapshot()

  limit = (edits + 1) * Call.replay_one_edit.limit(16)
  expect steps(() => expect table.replay(second, first) == []) <= limit
  expect steps(() => expect last.changes_to(table.snapshot()).size == 1)
    <= Call.compare_one_edit.limit(16)
}

fn edit_at_random(edit table: PieceTable<u8>, edit rng: random.Rng) {
  at = rng.below(table.size() - 2)
  match rng.below(4) {
    0 => table.insert(at, [1])
    1 => table.delete(at, at + 2)
    2 => table.replace(at, at + 1, [1, 1])
    else => table.paste(at, table.slice(0, 2))
  }
}

// Makes some edits, and returns the snapshots before, between and after them.
fn random_history(edit table: PieceTable<u8>, edit rng: random.Rng, edits: Int) -> List<Snapshot> {
  var saved: List<Snapshot> = [table.snapshot()]
  for _ in 0..edits {
    edit_at_random(edit table, edit rng)
    saved.push(table.snapshot())
  }

  saved
}

// Replays one edit on a sequence that has `kept` others, and takes the report across that.
fn expect_quick_replay(edit table: PieceTable<u8>, source: Snapshot, target: Snapshot, kept: Int) {
  before = table.snapshot()
  expect steps(() => expect table.replay(source, target) == [])
    <= (kept + 1) * Call.replay_one_edit.limit(11)
  expect steps(() => expect before.changes_to(table.snapshot()).size == 1)
    <= (kept + 1) * Call.compare_one_edit.limit(11)
}

// An undo can be redone by replaying the edit forwards, or by undoing the undo.
type Redo = forwards | from_undo

test "a replay and its report take steps for the edits kept, whatever was replayed before" {
  var table = PieceTable.new(List.filled(10_000_000, u8(0))), rng = random.new(each(1, 2))
  saved = random_history(edit table, edit rng, 600)
  (redo, most_kept) = (each(Redo.all), each(0, 1, 3))
  var undos = List<(Snapshot, Snapshot)>(), kept = 0
  for _ in 0..4 {
    if kept < most_kept {
      edit_at_random(edit table, edit rng)
      kept += 1
    }

    for _ in 0..rng.below(saved.size - undos.size) {
      (at, before) = (saved.size - 1 - undos.size, table.snapshot())
      expect_quick_replay(edit table, saved[at], saved[at - 1], kept)
      undos.push((before, table.snapshot()))
    }

    for _ in 0..rng.below(undos.size + 1) {
      at = saved.size - 1 - undos.size
      (before, after) = undos.pop() else panic("there's an undo for each redo")
      match redo {
        :forwards => expect_quick_replay(edit table, saved[at], saved[at + 1], kept)
        :from_undo => expect_quick_replay(edit table, after, before, kept)
      }
    }
  }
}

test "an undo is quick straight after one that undid many edits at once" {
  var table = PieceTable.new(List.filled(10_000_000, u8(0))), rng = random.new(1)
  saved = random_history(edit table, edit rng, 2000)
  kept = each(0, 1, 3)
  for _ in 0..kept { edit_at_random(edit table, edit rng) }
  expect table.replay(saved[2000], saved[1000]) == []
  expect_quick_replay(edit table, saved[1000], saved[999], kept)
}

// Two branches that each make the same kind of edit at every fourth element. Edits that touch make
// one group of the whole sequence.
type Branches = apart | same_inserts | rival_inserts | touching_deletes | touching_replaces

test "a merge takes about the steps of comparing the three sequences and making its edits" {
  var table = fragmented(12, 4)
  source = table.snapshot()
  branches = each(Branches.all)
  edit_steps = steps(
    () => for i in reverse 0..4096 {
      match branches {
        :apart | :same_inserts | :rival_inserts => table.insert(4 * i, [1])
        :touching_deletes => table.delete(4 * i, 4 * i + 2)
        :touching_replaces => table.replace(4 * i, 4 * i + 2, [1])
      }
    }
  )

  target = table.snapshot()
  if branches != :same_inserts { table.restore(source) }
  for i in reverse 0..4096 {
    match branches {
      :apart => table.insert(4 * i + 2, [1])
      :same_inserts => table.insert(5 * i, [1])
      :rival_inserts => table.insert(4 * i, [1])
      :touching_deletes | :touching_replaces => table.delete(4 * i + 2, 4 * i + 4)
    }
  }

  current = table.snapshot()
  compare_steps = steps(() => {
    _ = (source.changes_to(target), source.changes_to(current), target.changes_to(current))
  })

  is_one_group = branches is :touching_deletes | :touching_replaces
  limit = compare_steps + if is_one_group { 0 } else { edit_steps }
  taking_target = steps(() => _ = table.replay(source, target, :take_target))
  expect taking_target <= 2 * limit

  table.restore(current)
  expect steps(() => _ = table.replay(source, target, :keep_both)) <= 2 * taking_target
}

// Keeping both visits each piece of the target's span, but comparing has had to as well.
test "keeping both takes about the steps of taking the target, when a conflict has many pieces" {
  var table = fragmented(14, 3)
  first = table.snapshot()
  table.delete(3000, 3000 + 3 * each(1, 100, 10_000))
  second = table.snapshot()
  table.insert(3000, [1])
  current = table.snapshot()

  taking_target = steps(() => expect table.replay(second, first, :take_target).size == 1)
  table.restore(current)
  expect steps(() => expect table.replay(second, first, :keep_both).size == 1) <= 2 * taking_target
}

test "calls that visit every piece take a few steps for each" {
  levels = each(4, 12)
  var table = fragmented(levels, each(3, 30_000))
  (first, pieces) = (table.snapshot(), 1 << levels)
  expect steps(() => _ = table.runs()) <= 200 * pieces
  expect steps(() => table.paste(0, first)) <= 300 * pieces

  // Pasted pieces share no nodes with the ones that they were copied from.
  pasted = table.slice(0, first.size())
  expect steps(() => _ = first.changes_to(pasted)) <= (600 + 40 * levels) * pieces
}

test "no call visits each of storage's blocks" {
  var table = PieceTable<u8>.new([])
  for _ in 0..2000 { table.insert(table.size(), List.filled(1024, u8(0))) }
  expect steps(() => expect table.runs().size == 2000) <= 400 * 2000

  // The table is one piece, so this allows for a binary search of the blocks and no more.
  for call in Call.all {
    expect steps_of(call, edit table, table.size() / 2) <= call.limit(11)
  }
}
