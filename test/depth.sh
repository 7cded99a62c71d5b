#!/bin/sh
# Runs test/targets/depth.stet on each target, at the depth that README.md calls safe there. It runs
# a release as well as a development build, since either may have the larger stack frames.
set -eu

run_at() {
  depth=$1
  shift
  stet run test/targets/depth.stet "$@" -- "$depth"
  stet run test/targets/depth.stet "$@" --release -- "$depth"
}

run_at 10000
run_at 10000 --js
run_at 10000 --wasm
