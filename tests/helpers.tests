// What the test files share.
import piecetable { Change, Conflict, PieceTable, Span }
import sim
import tasks

// Two of these tables have the same id, unless a test gives them their own.
pub fn table_of(text: Str, id: Int = 1) -> PieceTable<u8> { PieceTable.new(copy text.bytes, id) }

pub fn text_of(table: PieceTable<u8>) -> Text { table.list().utf8_lossy() }

pub fn write(edit table: PieceTable<u8>, start: Int, end: Int, text: Str) {
  table.replace(start, end, copy text.bytes)
}

fn span(range: (Size, Size)) -> Span { Span { start: range.0, end: range.1 } }

pub fn change(before: (Size, Size), after: (Size, Size)) -> Change {
  Change { before: span(before), after: span(after) }
}

pub fn conflict(source: (Size, Size), target: (Size, Size), current: (Size, Size)) -> Conflict {
  Conflict { source: span(source), target: span(target), current: span(current) }
}

pub fn expect_panic(work: fn()) {
  sim.allow_panics(1)
  expect tasks.isolated(work) fails tasks.StopReport { reason: :panic, .. }
}

// One element of this size is larger than all that a test's table needs for its pieces and its list
// of blocks. So a count of bytes shows each element that's copied, or that there's room for.
pub const element_bytes = 1 << 14

pub type Element = [u8; element_bytes]

pub fn elements(count: Int) -> List<Element> { List.filled(count, [0; element_bytes]) }
