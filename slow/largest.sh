#!/bin/sh
# Runs the worst documents at the largest `max_size` that README.md allows as JavaScript and as Wasm.
# It takes a few minutes and 13 GiB. Run it from the top of the project.
set -eu

test/memory_js.sh 32
test/memory_wasm.sh 32
