#!/bin/sh
# Tables that each hold one large element fit in WebAssembly's memory.
set -eu
mkdir -p tmp
trap 'rm -f tmp/wasm_memory.stet' EXIT

cat > tmp/wasm_memory.stet <<'END'
import piecetable { PieceTable }

data Clip { samples: [i16; 96_000] }

fn main() {
  var tables = List<PieceTable<Clip>>()
  for id in 0..22 { tables.push(PieceTable<Clip>.new([Clip { samples: [1; 96_000] }], id)) }
  Console.print("{tables.sum(table => table.size())}")
}
END

output=$(stet run tmp/wasm_memory.stet --wasm)
[ "$output" = 22 ]
