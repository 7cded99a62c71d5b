# canonical

Rewrites JSON documents into one standard form, so that you can tell when two of them mean the same. You declare which differences don't matter at each place: order, repeats, case, aliases, trailing zeros, members that hold a default, the list around a lone value, or whole fields. You get back the canonical document and a text key for detecting repeats.

Add it to a Stet project with `stet add PATH/TO/THIS/FOLDER local/canonical`. Then:

```stet
import local/canonical { Schema, Spelling }

fn main() {
  color = Spelling(ignore_case: true, aliases: [["gray", "grey"]])
  order = Schema.record([
    ("request_id", Schema.ignored()),
    ("total", Schema.number()),
    ("colors", Schema.set(Schema.text(color))),
  ])

  a = canonical.normalize(order, `{"request_id": 1, "total": 19.90, "colors": ["grey", "Red"]}`)
  b = canonical.normalize(order, `{"colors": ["red", "GRAY", "grey"], "total": 19.9}`)
  Console.print(a.key)               // {"colors":["gray","red"],"total":19.9}
  Console.print("{a.key == b.key}")  // true
}
```

[demo/main.stet](demo/main.stet) is a longer example that also handles failures. `stet run demo/main.stet` runs it.

## Declaring a schema
Spacing, string escapes and the order of an object's members never matter. Everything else does, until you declare otherwise.

| Schema | What doesn't matter there |
|-|-|
| `Schema.exact()` | Nothing more. Even 1.5 and 1.50 differ. |
| `Schema.ignored()` | Anything. A record's field is left out, and any other value becomes null, so a list keeps its length and a map its keys. |
| `Schema.number()` | How a number is written, so 1.5, 1.50 and 15e-1 are the same, and so are 0 and -0. Nothing is rounded. |
| `Schema.text(spelling)` | How a string is spelled. |
| `Schema.list(items)` | What `items` says, in each item. |
| `Schema.bag(items)` | That, and the items' order. |
| `Schema.set(items)` | That, the items' order, and repeats. |
| Any of those three, with `accept_lone_value: true` | Also whether a lone value is in a list of one. |
| `Schema.map(keys, values)` | How the keys are spelled, and what `values` says in each value. |
| `Schema.record(fields, others, names)` | What each field's schema says. Other members follow `others`, and `names` is the Spelling of all their names. Both are exact if you leave them out. |
| `Schema.map_with_defaults(keys, values, defaults)` | The same as for a map, and whether a member is missing or holds a default. |
| `Schema.record_with_defaults(fields, others, names, defaults)` | The same as for a record, and whether a member is missing or holds a default. |

`Spelling(ignore_case, aliases, ignore_trailing_zeros)` says which strings or keys are the same. Pass only what you need, or use `Spelling.exact()`.

- `ignore_case: true` uses Unicode's simple case folding. "É" is "é", but "ß" isn't "ss". An accent that's typed as a separate character still makes a difference.
- `aliases: [["USD", "$"], ["EUR", "€"]]` lists groups of whole strings that mean the same. The canonical document has the first of the group, as you wrote it.
- `ignore_trailing_zeros: true` is for decimals in strings, which have digits on both sides of one point, and perhaps a sign. "19.90" becomes "19.9", and "100.00" becomes "100".

A schema doesn't validate. A value of another kind than it expects is compared exactly, unless it's accepted as a lone value, and a missing member differs from a null one unless null is a default for it. A schema can't refer to itself, so it covers a tree only as deep as you write it out.

Use one schema in as many places as you like. A schema keeps each part just once, so its memory is in proportion to what you declared. Passing it to another function copies it as it then is, so the time to build a tree grows with the square of its levels. A search filter with three branches at each level took under 1 ms for 40 levels, and 0.3 s and 5 MiB for 1,000.

Build a schema once, and use it for every document. It can be a constant, and tasks can share it. Building fails with `AmbiguousAlias` if a spelling is in two groups, and with `RepeatedField` if two fields' names mean the same.

### Lone values
Some senders write `"red"` for one tag, and a list for several. Pass `accept_lone_value: true` to `Schema.list`, `Schema.bag` or `Schema.set` to give both forms one key. It's off if you leave it out.

```stet
import local/canonical { Schema, Spelling }

fn main() {
  tags = Schema.set(Schema.text(Spelling(ignore_case: true)), accept_lone_value: true)

  Console.print(canonical.normalize(tags, `"Red"`).key)           // ["red"]
  Console.print(canonical.normalize(tags, `["RED", "red"]`).key)  // ["red"]
  Console.print(canonical.normalize(tags, "null").key)            // null
}
```

- A string, a number, true, false or an object means the same as a list of just that value, and follows the items' schema. The canonical document has the list.
- null isn't a lone value, and differs from both `[null]` and `[]`. A list is never put inside another.
- The option belongs to that one list. Lists further in have it only if you turn it on for them too.
- The two forms are also the same as items of a set, as members whose names mean the same, and against a default.
- A conflict inside a lone value has its path as it was written, with no `/0`.
- The added list counts toward the limits. Its brackets are part of the rewritten size, and a document is refused if the list would make its key deeper than `max_depth`, since that key couldn't be given back.

### Defaults
A default is a value that means the same as leaving a member out. You give each as JSON text. Nothing is a default until you declare it, not even null.

```stet
import local/canonical { Schema, Spelling }

fn main() {
  sizes = Schema.map_with_defaults(Spelling.exact(), Schema.number(), ["0"])
  order = Schema.record_with_defaults(
    [
      ("sku", Schema.exact(), []),  // Each field has a name, a schema and its own defaults.
      ("qty", Schema.number(), ["1"]),
      ("sizes", sizes, [`{}`]),
    ],
    defaults: ["null"],  // These apply to every member, whether it's declared or not.
  )

  source = `{"sku": "A", "qty": 1.0, "sizes": {"M": 0}, "note": null}`
  Console.print(canonical.normalize(order, source).key)  // {"sku":"A"}
}
```

- A member *holds a default* if its value means the same as one of its defaults, under that member's schema. The canonical document leaves it out. Nothing is ever filled in.
- A default applies only to the object's own members. An item of a list, or the document itself, is never left out.
- It works from the inside out, so `sizes` above loses its member and then holds its own default. An object that ends up empty stays, as `{}`, unless that's a default for it.
- Two members whose names mean the same agree if both hold a default, even different ones. If only one does, that's a Conflict.
- A default may be given twice. One for a record's ignored field has to be readable, and has no effect.
- A member is compared with each of its defaults in turn, so a very long list of them is slow.

Building fails with `BadDefault { source, field, reason }` in two cases. Only the two functions that take defaults can fail that way.

- A default would itself get no key, as a document under the usual limits of 100 levels and 4 MiB, and under the schema of any member that it applies to.
- A map whose values are ignored has a default, since it would lose all of its keys.

`source` is the default's text, and `field` is the declared field that it failed for, if any.

## Normalizing
`canonical.normalize(schema, source)` takes JSON text, as a string or as bytes. The result has two fields:

- `document` is a `json.Tree`. Members are sorted by name, and the items of sets and bags by their JSON text, so 10 comes before 2.
- `key` is that document as compact JSON. It isn't a hash, so it shows the document's contents. Hash it if you need a short one. Only compare keys that were made with the same schema.

**Pass the original text wherever there is one,** even if you've also parsed it. Parsing can lose a difference, and the package can't tell afterward. `json.parse` turns half a surrogate pair into U+FFFD, so the text `"\ud83d"` is refused, but its tree gets the key of `"\ufffd"`. The same happens to such a half in a JavaScript string that's passed to Stet, so pass the bytes that you received. Only if there never was a text, pass `tree.json()` for a `json.Tree`, or `json.encode(value)` for a value of your own type.

| It fails with | When |
|-|-|
| `Conflict { path, first, second }` | Two keys of one object mean the same, and their values don't, unless both hold a default. `path` is the object's JSON Pointer, and `first` and `second` are the keys, all as they were written. Nothing that's ignored can conflict. |
| `json.Error` | The text isn't JSON, has half a surrogate pair, is more than 100 levels deep or would have a key that is, or is too large. Pass `max_depth:` to allow up to 10,000 levels, or as many as are [safe on your target](#depth-and-the-stack). |

### Size and memory
`max_size:` comes after `max_depth:`, and is in bytes. It's 4 MiB (4,194,304) if you leave it out, and may be from 0 to 1 GiB. A document is refused, with the cause `:too_large`, if either of these is over it, and the message says which:

- The size of its text, as you passed it.
- Its *rewritten size*, which is the size that its key would have if no repeated item of a set, no repeated member of an object and no member that holds a default were dropped. So aliases and numbers count as they're rewritten, a lone value counts with its brackets, a record's ignored fields don't count, and any other ignored value counts as null.

A size that equals the limit is accepted, with one exception. std's parser stops a byte short of 1 GiB, so JSON text or a key of exactly 1 GiB is refused.

**Leave each call the memory that this table gives for your target.** That holds whatever the document and the aliases, and is besides the schema and the text that you pass. In node, add 64 MiB for the engine.

| Target | Memory | At the default limit | Largest safe `max_size` |
|-|-|-|-|
| Native | 100 times `max_size` | 400 MiB | 1 GiB |
| JavaScript | 400 times `max_size` | 1,600 MiB | 32 MiB |
| Wasm | 100 times `max_size` | 400 MiB | 32 MiB |

- Natively, the worst that was measured at the default is 84 times, for a bag or a set of shuffled one-digit numbers. A list of ordinary records takes about 10 times its size.
- **As JavaScript, a full heap ends the process, and you can't catch that.** So set the heap's limit, as in `node --max-old-space-size=1664`, or lower `max_size` to fit: 1 MiB needs 400 MiB. With a higher limit on its heap, node collects later and may grow further. The worst that was measured needs 240 times, for lists of one item inside one another.
- Wasm never gives memory back, and can't reuse all that a call freed. So after many large documents of different kinds, an instance may hold more than any one call needs: 120 full ones left it with 580 MiB. If you cap its memory at the table's figure, use a new instance for each large document.
- Above 32 MiB, a document may meet a limit of the engine's own, such as Wasm's 4 GiB.
- If you limit the process's address space, as `ulimit -v` does, add 64 MiB, since the runtime reserves it in large steps.

### Depth and the stack
**Keep `max_depth` within what's safe for your target,** whatever the schema. The default of 100 is safe on all of them. With a higher limit than this table gives, a deep document can stop the call with "The recursion is too deep", and not with a json.Error.

| Target | Safe depth |
|-|-|
| Native | 10,000 |
| JavaScript | 500 |
| Wasm | 250 |

- A native call takes up to 1 KB of stack for each level, which is 100 KB at the default depth and 10 MB at the greatest. A Stet program has 64 MiB. If another language calls yours, its thread or task may have only 1 MiB, so choose the depth to fit.
- The depths for JavaScript and Wasm are for node's default stack. They're under half of what node 22 held, which leaves room for your own calls. No browser or other engine was tried, so keep the default there.

### Time
**A call's time grows with the document's rewritten size, times the number of sets and bags that it has inside one another.** Each of them writes its items out once to sort them, with all that's inside. That adds no more than the document would take under `Schema.exact()`, however many items each level has. Lists, records and maps add nothing.

A document can't nest more sets and bags than its schema does, or than `max_depth`. So for strangers, keep `max_size` times the smaller of those low. These times were measured for 4 MiB of one-digit numbers, with development builds for Wasm and JavaScript:

| Sets inside one another | Native | Wasm | JavaScript |
|-|-|-|-|
| None | 0.2 s | 0.5 s | 1.2 s |
| 49 | 0.6 s | 1.5 s | 9 s |
| 99 | 1.2 s | 2.3 s | 18 s |

`max_size` doesn't bound the time that's spent on an ignored field's name, which is looked up by its group's first spelling. With a spelling of 1 MB, each such member took 25 microseconds.

## What's proved
These hold for every schema and every document, in any call that returns. That a call doesn't run out of memory or stack is only tested. They're about the text that you pass, so they don't cover what was lost before that: `json.parse`, for one, turns half a surrogate pair into U+FFFD.

[meaning.stet](meaning.stet) defines "mean the same". [declared.stet](declared.stet) and [schema.stet](schema.stet) spell it out for each row of the table of schemas.

**Keys and documents**
- Two documents that are accepted under one schema get the same key exactly when they mean the same, whatever `max_size` each had.
- `document` means the same as the original, and `key` is its JSON.
- If you give the key or `document.json()` back to `normalize`, with the same schema and limits, it's accepted, and you get the same key and document.
- An object's canonical form leaves out a record's ignored fields and the members that hold a default. It has every other member, with repeats merged, and nothing is added. For a lone object, that's the form inside its list.
- A map with no defaults is never taken for one that lacks any of its keys, even if its values are ignored.
- Taking members that hold a default out of an accepted document, at any depth, never makes a conflict or changes its key. That the smaller document is still within the limits is only tested.

**Values**

These rules aren't about values that are ignored, or members that hold a default. If null and `[]` are both defaults for `a`, then `{"a":null}` and `{"a":[]}` do get the same key.
- null is never taken for anything else, and nor is an empty list.
- Where no lone value is accepted, a value is never taken for one of another kind, such as 1 for "1" or [1], and true is never taken for false.
- Where a lone value is accepted, a string, a number, true, false or an object never gets a different key from a list of just that value.
- A lone value's canonical form is a list of one item, which is what the items' schema makes of it. Two lone values are the same exactly when that schema says so.

**Conflicts and refusals**
- JSON that's within the limits is read as the value that it stands for. Text that isn't JSON, or has half a surrogate pair, is refused.
- With any `max_depth` under 10,000, a document that's deeper is refused, and never cut off to fit.
- A key's depth is checked on every call, and the document is refused if that's over `max_depth`. Only a lone value can make a key deeper than its document.
- A text that's over `max_size` is refused as too large. So is a readable document whose rewritten size is over it, unless it has a conflict and that's reported instead. [size.stet](size.stet) defines the rewritten size. No key is longer than `max_size`.
- Two keys of an object *conflict* if they mean the same, their values don't, and they don't both hold a default. So they always conflict if just one holds a default. Nothing that's ignored can conflict.
- A readable document that's within the limits fails with a Conflict exactly when it has one. Otherwise it gets a key, unless the key would be deeper than `max_depth` or a full 1 GiB.
- A Conflict's `path` leads to an object in the document as it was written, and `first` and `second` are two of its keys that conflict.

**Declarations**
- Each `Schema` function declares what the table says, and compares a value of any other kind exactly, unless it accepts it as a lone value.
- Under `Schema.number()`, two numbers are the same exactly when their values are equal, however long their digits or exponents are. [amount.stet](amount.stet) defines that in exact arithmetic.
- A Spelling joins two strings only by the rules that you turned on, or by one group of aliases, and writes a group as its first spelling. It's refused exactly when two groups overlap.
- A record gives each member the schema that was declared for its name. It's refused exactly when two fields' names mean the same, or it has a bad default.
- Keeping a part just once never changes what's declared at any place.
- A member holds a default exactly when its value means the same as a text that you gave for its field, its record or its map. `Schema.record` and `Schema.map` have no defaults.
- Building fails for a bad default in just the two cases under [Defaults](#defaults). [defaults.stet](defaults.stet) defines which texts would get a key.
- An argument that you leave out of `Spelling`, `Schema.list`, `Schema.bag`, `Schema.set`, `Schema.record` or `Schema.record_with_defaults` hides no difference.
- Dropping trailing zeros removes nothing before the point, and no digit but 0.

The proofs rely on the claims of std's `json`, which include what JSON's grammar is, and of the `unicode` package, which says which letters differ only in case.

## What's checked or tested
- With a `max_depth` of exactly 10,000, where std's claims stop, that a deeper document is refused is only tested. So is the message of each failure, including which size it says was over the limit. The cause that's given for unreadable text is compared with std's parser.
- Which conflict is reported when there are several, and which of its two keys is `first`, are only tested. So is that `max_size` doesn't change which.
- That a program written before `accept_lone_value` still builds is only tested.
- What a BadDefault holds, and so which default it blames, is only tested.
- That `max_depth` is 100 and `max_size` is 4 MiB if you leave them out is only tested.
- No index or sum can crash the package, which is proved. That std's parser hands it no malformed number and no missing value is checked on every call, and a failure would be a panic.
- Time, memory and the stack are only tested, and so is that a refusal comes before the memory is spent. tests/growth.tests tries long aliases in each place, and a large default, under a cap on memory, and test/memory_native.stet runs the worst documents that are known. test/large.stet runs 400,000 items, 10,000 levels with and without lone values, numbers with millions of digits, a conflict whose path is 10 MB long, and documents that are rewritten to 1 GB.
- That equal parts of a schema are kept just once is only tested, by tests/sharing.tests. test/time.stet times the building of schemas, and nested sets and bags of many widths and orders, in a native build.
- test/memory_js.sh and test/memory_wasm.sh run the worst documents that are known, and drawn ones, as JavaScript and as Wasm, in the memory that they read from this page. slow/largest.sh does so for the worst at 32 MiB, and isn't part of the gate. Only node was tried.
- test/depth.sh runs the documents and schemas that take the most stack on each target, at the default depth and at the safe one, which it reads from this page.
- test/user.sh adds the package to a new project, and proves a program with defaults and one without.
- Generated schemas and documents go through the whole package, and are compared with a model that shares none of its code (tests/model.tests). Generated numbers are compared with std's `json.normalize`.
