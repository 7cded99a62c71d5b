#!/bin/sh
# Runs test/targets/depth.stet on each target, at the default depth and at the greatest that
# README.md calls safe there. It runs a release as well as a development build, since either may
# have the larger stack frames.
set -eu

run_at() {
  depth=$1
  shift
  stet run test/targets/depth.stet "$@" -- "$depth"
  stet run test/targets/depth.stet "$@" --release -- "$depth"
}

safe_depth() {
  sed -n "/^| Target | Safe depth |/,/^$/s/^| $1 | \(.*\) |$/\1/p" README.md | tr -d ,
}

run_at 100
run_at 100 --js
run_at 100 --wasm

# Native code gets just the 1 KB for each level that README.md asks for.
run_at "$(safe_depth Native)" --stack $(($(safe_depth Native) * 1024))
run_at "$(safe_depth JavaScript)" --js
run_at "$(safe_depth Wasm)" --wasm
