#!/bin/sh
# Adds the package to a new project, as README.md says to, and releases programs that import it.
# A release holds an imported package to other rules than the package's own checks do.
set -eu
package=$PWD
work=$(mktemp -d)
trap 'rm -rf "$work"' EXIT

cd "$work"
stet new user tool empty
cd user
stet add "$package" local/piecetable

# Releases the program on standard input, and checks that it prints $1.
check_release() {
  cat > src/main.stet
  stet release
  output=$(out/main)
  if [ "$output" != "$1" ]; then
    printf 'expected:\n%s\ngot:\n%s\n' "$1" "$output"
    exit 1
  fi
}

# Prints README.md's program number $1.
readme_example() {
  awk -v wanted="$1" '/^```/ { is_code = /stet/ && ++seen == wanted; next } is_code' \
    "$package/README.md"
}

readme_example 1 | check_release \
'[10, 11, 12, 20, 40]
1..1 became 1..3
2..3 became 4..4
[10, 20, 30, 40]'

readme_example 2 | check_release \
'[30, 40, 10, 20, 30, 40]
[50, 30, 40]'

readme_example 3 | check_release \
'the quick fox naps
the sly fox naps'

readme_example 4 | check_release \
'quick: sly or red?
the red fox naps
the redsly fox naps'

# Generic code is checked again for each type of element, so this makes every call on each kind.
check_release 'done' <<'END'
import local/piecetable { PieceTable }

data Nothing {}
data Row { name: Text, cells: Map<Int, F64> }
unique type Ticket { number: Int }

fn use_every_call<T: Owned>(make: fn() -> T) -> PieceTable<T> {
  var table = PieceTable<T>.new([make(), make()])
  first = table.snapshot()
  table.insert(1, [make()])
  table.replace(0, 1, [make()])
  table.delete(2, 3)
  table.paste(2, first.slice(0, 1))
  table.restore(table.slice(1, 3))
  conflicts = table.replay(first, first.slice(0, 0), :keep_current)
  is_right = table.size() == 2
    and conflicts.is_empty()
    and table.covers(first)
    and table.get(1) is not none
    and table.get_in(first, 2) is none
    and table.runs().size == 2
    and table.runs_of(first).size == 1
    and first.changes_to(table.snapshot()).map(change => change.before.size()) == [first.size()]
  if not is_right { panic("a call gave a wrong answer") }
  table
}

fn use_lists_too<T: Owned + Copy>(make: fn() -> T) {
  table = use_every_call(make)
  if table.list().size != 2 or table.list_of(table.slice(0, 1)).size != 1 { panic("a wrong list") }
}

fn main() {
  use_lists_too<u8>(() => 1)
  use_lists_too<Char>(() => 'a')
  use_lists_too<F32>(() => 0.5)
  use_lists_too<Text>(() => "a line")
  use_lists_too<Int?>(() => none)
  use_lists_too<List<Int>>(() => [1])
  use_lists_too<Nothing>(() => Nothing {})
  use_lists_too<Row>(() => Row { name: "a", cells: Map() })
  _ = use_every_call<Ticket>(() => Ticket { number: 1 })
  Console.print("done")
}
END

# A program that relies on the package's claims proves them again, for its own type of element.
check_release 'first line' <<'END'
import local/piecetable { PieceTable }

fn undone(take lines: List<Text>) -> List<Text> {
  claim result == old lines

  var table = PieceTable.new(lines)
  first = table.snapshot()
  table.insert(0, ["a mistake"])
  table.restore(first)
  table.list()
}

fn main() { Console.print(undone(["first line"]).join("\n")) }
END

# So does one that relies on a replay's claims, without the help of the package's saved proofs.
check_release 'false 1 2' <<'END'
import local/piecetable { Conflict, Id, PieceTable, Snapshot }

fn merge_or_leave(edit table: PieceTable<Char>, source: Snapshot, target: Snapshot) -> Bool {
  require table.covers(source), table.covers(target)
  claim result or table.contents() == (old table).contents()
  claim result or every element: Id {
    table.has_issued(id: element) == (old table).has_issued(id: element)
  }

  table.replay(source, target).is_empty()
}

fn preview_and_keep_both(
  edit table: PieceTable<Char>,
  source: Snapshot,
  target: Snapshot,
) -> (List<Conflict>, List<Conflict>) {
  require table.covers(source), table.covers(target)
  claim result.0 == result.1
  claim every conflict in result.1 { conflict.target.end <= target.size() }

  current = table.snapshot()
  preview = table.replay(source, target, :keep_current)
  table.restore(current)
  (preview, table.replay(source, target, :keep_both))
}

fn main() {
  var table = PieceTable<Char>.new([])
  first = table.snapshot()
  table.insert(0, ['a'])
  branch = table.snapshot()
  table.replace(0, 1, ['b'])
  is_merged = merge_or_leave(edit table, first, branch)
  (_, conflicts) = preview_and_keep_both(edit table, first, branch)
  Console.print("{is_merged} {conflicts.size} {table.size()}")
}
END
