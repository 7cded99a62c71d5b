#!/bin/sh
# Proves two programs that have added the package, as their releases would: one with no defaults,
# and one with some, which also accepts a lone value and relies on a claim. A proof that passes here
# in the package can still fail in a user's project.
set -eu

package=$PWD
project=$(mktemp -d)
trap 'rm -rf "$project"' EXIT
cd "$project"
stet new . tool empty > /dev/null
stet add "$package" local/canonical > /dev/null

prove_with() {
  cat > src/main.stet <<END
must only panic explicitly

import local/canonical { Schema, Spelling }

fn key_of(source: Str) -> Text {
  $2

  schema = $1
  canonical.normalize(schema, source).key
}

fn main() { Console.print(key_of("null")) }
END
  stet prove --thorough src/main.stet
}

prove_with 'Schema.record([("a", Schema.map(Spelling.exact(), Schema.number()))])' ''
prove_with 'Schema.record_with_defaults(
    [("a", Schema.map_with_defaults(Spelling.exact(), Schema.number(), ["0"]), ["1"])],
    others: Schema.set(Schema.exact(), accept_lone_value: true),
    defaults: ["null"],
  )' 'claim if succeeds { result.size <= 4 << 20 }'
