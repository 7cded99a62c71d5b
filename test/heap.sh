#!/bin/sh
# Runs test/targets/memory.stet as JavaScript, with the heap held to what README.md gives and 64 MiB
# for the engine.
set -eu
ulimit -c 0

NODE_OPTIONS=--max-old-space-size=$((100 * 4 + 64)) stet run test/targets/memory.stet --js
