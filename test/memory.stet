// Checks the built program's peak memory. A peak never falls, so the lowest limits come first.
import piecetable { PieceTable }
import unix { Process }

// What a program has left after a short read into a buffer of a million bytes.
fn cut_buffer(count: Int) -> List<u8> {
  var buffer = List.filled(1_000_000, u8(1))
  buffer.truncate(count)
  buffer
}

fn check_peak<T: Owned>(what: Str, table: PieceTable<T>, size: Int, under_mb: Int) {
  :ok(_, _, peak) = Process.resource_usage() else panic("the system reports peak memory")
  Console.print("{what}: the peak so far is {peak / 1_000_000} MB")
  if table.size() != size or table.runs().sum(run => run.size) != size {
    panic("{what}: the size is wrong")
  }

  if peak >= under_mb * 1_000_000 { panic("{what}: the peak should be under {under_mb} MB") }
}

fn insert_buffers(times: Int, count: Int) {
  var table = PieceTable<u8>.new([])
  for _ in 0..times { table.insert(table.size(), cut_buffer(count)) }
  check_peak("{times} inserts of {count} bytes", table, times * count, under_mb: 50)
}

fn replace_with_buffers(times: Int, count: Int) {
  var table = PieceTable<u8>.new([])
  for _ in 0..times { table.replace(0, table.size(), cut_buffer(count)) }
  check_peak("{times} replaces by {count} bytes", table, count, under_mb: 50)
}

fn fill_sheet(count: Int) {
  var cells = List<PieceTable<Char>>()
  for id in 0..count {
    var cell = PieceTable.new("twelve chars".char_list(), id)
    cell.insert(6, ['!'])
    cells.push(cell)
  }

  check_peak("{count} small tables", cells[count - 1], 13, under_mb: 200)
}

fn import_audio(samples: Int) {
  var table = PieceTable<i16>.new([])
  table.insert(0, List.filled(samples, i16(1)))
  check_peak("an insert of {samples} samples", table, samples, under_mb: 400)
}

fn main() {
  insert_buffers(2000, 1000)
  replace_with_buffers(2000, 5000)
  insert_buffers(200, 65_536)
  fill_sheet(200_000)
  import_audio(170_000_000)
}
