// A table refuses the snapshots of one that has another id.
import piecetable { OnConflict, PieceTable, Snapshot }
import ./helpers { expect_panic, table_of }

// Every call that takes a snapshot.
type Use =
  | paste
  | restore
  | list
  | runs
  | get_first
  | get_past_end
  | compare_to
  | compare_from
  | replay_from
  | replay_to
  | replay_both

fn Use.make(self, take table: PieceTable<u8>, snapshot: Snapshot) {
  match self {
    :paste => table.paste(table.size(), snapshot)
    :restore => table.restore(snapshot)
    :list => _ = table.list_of(snapshot)
    :runs => _ = table.runs_of(snapshot)
    :get_first => _ = table.get_in(snapshot, 0)
    :get_past_end => _ = table.get_in(snapshot, 99)
    :compare_to => _ = table.snapshot().changes_to(snapshot)
    :compare_from => _ = snapshot.changes_to(table.snapshot())
    :replay_from => _ = table.replay(snapshot, table.snapshot())
    :replay_to => _ = table.replay(table.snapshot(), snapshot)
    :replay_both => _ = table.replay(snapshot, snapshot)
  }
}

test "a slice of one document can't be used with another" {
  clip = table_of("hello", 1).slice(0, 5)
  use = each(Use.all)
  expect_panic(() => use.make(table_of("goodbye", 2), clip))
  expect not table_of("goodbye", 2).covers(clip)
}

test "a slice is copied to another document by listing it through its own" {
  hello = table_of("hello", 1)
  var goodbye = table_of("goodbye", 2)
  goodbye.insert(7, hello.list_of(hello.slice(0, 5)))
  expect goodbye.list() == "goodbyehello".bytes
}

test "two tables' snapshots can't be compared, even if they're empty" {
  (abc, xyz) = (table_of("abc", 1), table_of("xyz", 2))
  expect_panic(() => _ = abc.snapshot().changes_to(xyz.snapshot()))
  expect_panic(() => _ = xyz.snapshot().changes_to(abc.snapshot()))
  expect_panic(() => _ = abc.slice(0, 0).changes_to(xyz.slice(0, 0)))
  expect_panic(() => _ = xyz.slice(0, 0).changes_to(abc.slice(0, 0)))
}

test "an empty slice of another table's slice can't be pasted" {
  clip = table_of("abc", 1).slice(0, 3).slice(1, 1)
  expect_panic(() => Use.paste.make(table_of("xyz", 2), clip))
}

test "another table's snapshot can't be replayed, even if there's nothing to replay" {
  use = each(Use.replay_from, Use.replay_to, Use.replay_both)
  expect_panic(() => use.make(table_of("abcdef", 1), table_of("", 2).snapshot()))
}

test "that holds whatever the choice for conflicts" {
  (own, other) = (table_of("abcdef", 1).snapshot(), table_of("", 2).snapshot())
  (source, target) = each((own, other), (other, own), (other, other))
  choice = each(OnConflict.all)
  expect_panic(() => {
    var table = table_of("abcdef", 1)
    _ = table.replay(source, target, choice)
  })
}

test "a table that's started from another's list refuses the old snapshots" {
  var original = table_of("hello", 1)
  first = original.snapshot()
  original.replace(0, 5, copy "goodbye".bytes)
  restarted = PieceTable.new(original.list(), id: 2)
  expect_panic(() => _ = restarted.list_of(first))
  expect original.list_of(first) == "hello".bytes
}

test "a table that's given no id has the id 0" {
  snapshot = PieceTable.new(copy "abc".bytes).snapshot()
  expect table_of("xyz", 0).covers(snapshot) and not table_of("xyz", 1).covers(snapshot)
}

// Comparing reads no storage, so it's the one use that can't tell.
test "a table refuses a snapshot of another with the same id, if that one has stored more" {
  snapshot = table_of("longer", 1).snapshot()
  use = each(Use.all.filter(use => not (use is :compare_to | :compare_from)))
  expect_panic(() => use.make(table_of("abc", 1), snapshot))
}

// The tables have the same contents, so only their ids tell them apart.
test "a call panics just when the ids differ" (
  id: Int,
  other_id: Int,
  use: Use,
  cuts: List<(u8, u8)>,
) {
  var snapshot = table_of("abcdef", id).snapshot()
  for (one, other) in cuts {
    start = Int(one) % (snapshot.size() + 1)
    snapshot = snapshot.slice(start, max(snapshot.size() - other, start))
  }

  use.make(table_of("abcdef", id), snapshot)
  expect table_of("abcdef", other_id).covers(snapshot) == (other_id == id)
  if other_id != id {
    expect_panic(() => use.make(table_of("abcdef", other_id), snapshot))
  }
}

// Makes the same inserts whatever `moved` is, apart from that one's position.
fn edited_table(moved: Int) -> PieceTable<Int> {
  var table = PieceTable.new(List.filled_by(300, i => i))
  for i in reverse 0..30 {
    table.insert(10 * i + if i == moved { 6 } else { 5 }, [-1])
  }

  table
}

// The two trees have the same shape, and were built in the same steps. So this fails if comparing
// takes nodes to be the same from their sizes, or from numbers that each table gives out.
test "a report still applies after a table restores a snapshot of another with the same id" {
  var table = edited_table(0)
  first = table.snapshot()
  table.restore(edited_table(each(1..30)).snapshot())

  var patched = table.list_of(first)
  wanted = table.list()
  expect patched != wanted
  for change in first.changes_to(table.snapshot()) {
    at = change.after.start
    patched.replace_range(at, at + change.before.size(), wanted[at..change.after.end])
  }

  expect patched == wanted
}
