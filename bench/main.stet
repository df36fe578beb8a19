// Times each kind of call on sequences of several lengths, with the same number of edits on each.
import piecetable { PieceTable, Snapshot }
import random

const edit_count = 200_000

fn time(name: Str, count: Int, call: fn(Int)) {
  start = Clock.monotonic()
  for i in 0..count { call(i) }
  micros = F64((Clock.monotonic() - start).micros()) / F64(count)
  Console.print("  {name.pad_end(36)}{micros.to_fixed(2).pad_start(10)} us")
}

fn measure(length: Size) {
  Console.print("{length.with_commas()} elements")
  var table = PieceTable.new(List.filled(length, u8('.'))), rng = random.new(1)
  original = table.snapshot()
  time("insert at random", edit_count, _ => table.insert(rng.below(table.size()), ['x']))

  cursor = table.size() / 3
  time("type at a cursor", edit_count, i => table.insert(cursor + i, ['y']))

  var history: List<Snapshot> = [table.snapshot()]
  time("delete at random, and snapshot", edit_count, _ => {
    at = rng.below(table.size())
    table.delete(at, at + 1)
    history.push(table.snapshot())
  })

  // The total is printed so that none of these calls can be optimized away.
  var total = 0
  time("get at random", edit_count, _ => total += (table.get(rng.below(table.size())) else 0))
  time("slice half", edit_count, _ => {
    start = rng.below(table.size() / 2)
    total += table.slice(start, start + table.size() / 2).size()
  })

  time("compare across one edit", 10_000, i => total += history[i].changes_to(history[i + 1]).size)
  time(
    "compare across 1,000 edits",
    10,
    i => total += history[i].changes_to(history[i + 1000]).size,
  )
  time("compare across all edits", 1, _ => total += original.changes_to(table.snapshot()).size)
  time("list all runs", 1, _ => total += table.runs().size)
  Console.print("  {table.runs().size.with_commas()} runs, checksum {total}")
}

fn main() {
  for length in [1_000_000, 1_000_000_000] { measure(length) }
}
