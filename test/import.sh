#!/bin/sh
# Adds the package to a new project, as README.md says to, and releases programs that import it.
# A release holds an imported package to other rules than the package's own checks do.
set -eu
package=$PWD
work=$(mktemp -d)
trap 'rm -rf "$work"' EXIT

cd "$work"
stet new user tool empty
cd user
stet add "$package" local/piecetable

# Releases the program on standard input, and checks that it prints $1.
check_release() {
  cat > src/main.stet
  stet release
  output=$(out/main)
  if [ "$output" != "$1" ]; then
    printf 'expected:\n%s\ngot:\n%s\n' "$1" "$output"
    exit 1
  fi
}

awk '/^```/ { is_code = /stet/; next } is_code' "$package/README.md" | check_release \
'[10, 11, 12, 20, 40]
1..1 became 1..3
2..3 became 4..4
[30, 40, 10, 11, 12, 20, 40]
[10, 20, 30, 40]'
