#!/bin/sh
# Runs the tests of keys, conflicts and refusals as JavaScript and as Wasm, since every target has to
# give the same answers. `stet test` by itself only runs them natively.
set -eu

stet test --js tests/*.tests
stet test --wasm tests/*.tests
