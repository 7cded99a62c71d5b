// How the tests ask for a key.

import canonical { Schema }

pub fn key(schema: Schema, source: Str) -> Text { canonical.normalize(schema, source).key }
