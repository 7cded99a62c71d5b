#!/bin/sh
# Runs test/targets/memory.stet as JavaScript and as Wasm, in the memory that README.md gives for
# each and 64 MiB for the engine. An argument is a limit in MiB, to run just the worst documents at.
set -eu
ulimit -c 0

times_the_limit() { echo 100; }

as_javascript() {
  heap=$(($(times_the_limit JavaScript) * $2 + 64))
  NODE_OPTIONS=--max-old-space-size=$heap stet run test/targets/memory.stet --js -- "$1" "$2"
}

# Wasm's memory isn't part of the heap, so this reads the peak of the whole process.
as_wasm() {
  peak=$(/usr/bin/time -f %M stet run test/targets/memory.stet --wasm -- "$1" "$2" 2>&1) || {
    echo "$peak" >&2
    exit 1
  }

  if ! [ "$peak" -le $((($(times_the_limit Wasm) * $2 + 64) * 1024)) ]; then
    echo "As Wasm, the $1 documents of $2 MiB took $peak KiB" >&2
    exit 1
  fi
}

if [ $# -eq 0 ]; then
  as_javascript drawn 1
  as_wasm drawn 4
fi

as_javascript worst "${1:-4}"
as_wasm worst "${1:-4}"
