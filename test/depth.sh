#!/bin/sh
# Runs test/targets/depth.stet on each target, at the default depth and at the greatest that
# README.md calls safe there. It runs a release as well as a development build, since either may
# have the larger stack frames.
set -eu

run_at() {
  depth=$1
  shift
  stet run test/targets/depth.stet "$@" -- "$depth"
  stet run test/targets/depth.stet "$@" --release -- "$depth"
}

for depth in 100 10000; do
  run_at "$depth"
  run_at "$depth" --js
  run_at "$depth" --wasm
done
