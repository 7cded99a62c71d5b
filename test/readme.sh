#!/bin/sh
# Runs each `stet` block of README.md in a new project that has added the package, and compares what
# it prints with the `text` block that follows it.
set -eu

package=$PWD
project=$(mktemp -d)
trap 'rm -rf "$project"' EXIT
cd "$project"
stet new . tool empty > /dev/null
stet add "$package" local/canonical > /dev/null

mkdir -p tmp/examples
awk '
  /^```stet$/ { count++; file = "tmp/examples/" count ".source"; next }
  /^```text$/ { file = "tmp/examples/" count ".printed"; next }
  /^```$/ { file = "" }
  file { print > file }
' "$package/README.md"

for example in tmp/examples/*.source; do
  cp "$example" src/main.stet
  stet run src/main.stet > tmp/printed
  diff "${example%.source}.printed" tmp/printed
done
