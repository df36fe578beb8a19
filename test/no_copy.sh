#!/bin/sh
# A program that copies a table doesn't compile, and one that copies a snapshot does.
set -eu
mkdir -p tmp
trap 'rm -f tmp/no_copy.stet' EXIT

check_copy_of() {
  cat > tmp/no_copy.stet <<END
import piecetable { PieceTable }

fn main() {
  table = PieceTable<Int>.new([1, 2, 3])
  first = $1
  kept = [first]
  Console.print("{kept[0].size()} {first.size()}")
}
END
  stet check tmp/no_copy.stet 2>&1
}

check_copy_of 'table.snapshot()'
if output=$(check_copy_of 'take table'); then
  echo "a table was copied"
  exit 1
fi

echo "$output"
echo "$output" | grep -q 'use-after-move'
