// The spec's rules that span several calls. Each is a function that makes those calls, and is only
// here for its proof.
import ./changes
import ./piecetable { PieceTable, Snapshot }

// Applies a report to a copy of the first snapshot, just as `changes_to` says to.
pub fn apply_report(table: PieceTable<Int>, first: Snapshot, second: Snapshot) -> List<Int> {
  require table.covers(first), table.covers(second)
  claim result == table.contents_of(second)

  var patched = table.list_of(first)
  target = table.list_of(second)
  report = first.changes_to(second)
  spec source = patched
  proof piecetable.report_holds(table, first, second, report)
  for index, change in report {
    spec before_at = if index == 0 { 0 } else { report[index - 1].before.end }
    spec after_at = if index == 0 { 0 } else { report[index - 1].after.end }

    invariant before_at <= source.size and after_at <= target.size
    invariant patched == target[..after_at] + source[before_at..]

    proof changes.each_change(source, target, report, source.size, target.size, index)
    at = change.after.start
    patched.replace_range(at, at + change.before.size(), target[at..change.after.end])
  }

  patched
}
