#!/bin/sh
# Runs test/targets/full_documents.stet as JavaScript, with the heap held to what README.md gives
# and 64 MiB for the engine. An argument is a limit in MiB, to run just the worst documents at.
set -eu
ulimit -c 0

program=test/targets/full_documents.stet
times=$(sed -n 's/^| JavaScript | \([0-9]*\) times .*/\1/p' README.md)

run() {
  heap=$((${times:?} * $2 + 64))
  NODE_OPTIONS=--max-old-space-size=$heap stet run $program --js -- "$1" "$2"
}

if [ $# -eq 0 ]; then run drawn 1; fi
run worst "${1:-4}"
