#!/bin/sh
# Runs bench/undo_all.stet. Its limits are for an optimized build, which a .stet script doesn't get.
set -eu
mkdir -p tmp
trap 'rm -f tmp/undo_all' EXIT

stet build bench/undo_all.stet -o tmp/undo_all
tmp/undo_all
