#!/bin/sh
# Runs test/targets/full_documents.stet as Wasm, and checks that the process never held more than
# README.md gives and 64 MiB for the engine. An argument is a limit in MiB, to run just the worst
# documents at.
set -eu

program=test/targets/full_documents.stet
times=$(sed -n 's/^| Wasm | \([0-9]*\) times .*/\1/p' README.md)
report=$(mktemp)
trap 'rm -f "$report"' EXIT

run() {
  /usr/bin/time -o "$report" -f %M stet run $program --wasm -- "$1" "$2"
  peak=$(($(cat "$report") / 1024))
  if [ "$peak" -gt $((${times:?} * $2 + 64)) ]; then
    echo "The $1 documents of $2 MiB took $peak MiB" >&2
    exit 1
  fi
}

# The peak covers the compiler too, so this has the build cached before anything is measured.
stet run $program --wasm -- worst 1
if [ $# -eq 0 ]; then run drawn 4; fi
run worst "${1:-4}"
