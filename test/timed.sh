#!/bin/sh
# Runs the timed tests in timed/, each in the kind of build that its limits are for.
set -eu
mkdir -p tmp
trap 'rm -f tmp/timed' EXIT

build_and_run() {
  stet build "$@" -o tmp/timed
  tmp/timed
}

# A development build takes two to three times as long as an optimized one.
build_and_run timed/large_replay.stet --dev
build_and_run timed/undo_all.stet
