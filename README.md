# canonical

This package tells you when two JSON documents mean the same thing, so that you can spot a request that you've already seen. Two senders can write one order in different ways, with its colors in another order, "grey" for "gray", or 19.90 for 19.9. You declare in a schema which of those differences don't matter. The package then rewrites each document into one standard form, and gives you that form and a text key. Two documents get the same key exactly when they differ only in the ways that you declared.

## Spotting repeats
Add the package to your Stet project with `stet add PATH/TO/THIS/FOLDER local/canonical`. Build a schema once, call `canonical.normalize` on each request, and remember the keys that you've seen.

```stet
import json
import local/canonical { Conflict, Schema, Spelling }

const color = Spelling(ignore_case: true, aliases: [["gray", "grey"]])
const order_schema = Schema.record([
  ("request_id", Schema.ignored()),
  ("total", Schema.number()),
  ("colors", Schema.set(Schema.text(color))),
  ("stock", Schema.map(color, Schema.number())),
])

const requests: List<Text> = [
  `{"request_id": 1, "total": 19.90, "colors": ["grey", "Red"]}`,
  `{"colors": ["red", "GRAY", "grey"], "total": 19.9, "request_id": 2}`,
  `{"request_id": 3, "total": 199, "colors": ["grey", "Red"]}`,
  `{"request_id": 4, "stock": {"gray": 1, "Grey": 2}}`,
  `{"request_id": 5, "total": }`,
]

fn main() {
  var first_with_key = Map<Text, Int>()
  for index, request in requests {
    number = index + 1
    order = canonical.normalize(order_schema, request) catch problem {
      match problem {
        Conflict(conflict) => Console.print("{number} contradicts itself: {conflict}")
        json.Error(error) => Console.print("{number} is refused: it {error}")
      }

      continue
    }

    if first_with_key.get(order.key) is some(first) {
      Console.print("{number} repeats {first}")
    } else {
      Console.print("{number} is new: {order.key}")
      first_with_key[order.key] = number
    }
  }
}
```

```text
1 is new: {"colors":["gray","red"],"total":19.9}
2 repeats 1
3 is new: {"colors":["gray","red"],"total":199}
4 contradicts itself: the keys "gray" and "Grey" at "/stock" mean the same, but hold different values
5 is refused: it must be JSON, but has a syntax error at byte 27
```

A call can fail in two ways. It fails with a `Conflict` if two keys of one object mean the same but hold different values. It fails with a `json.Error` if the text isn't JSON, or is too deep or too large.

**In a server, have your handler catch `json.Error` as well as `Conflict`,** and respond to both with a 400. The compiler only makes you catch `Conflict`. If you let `json.Error` pass, a caller's bad JSON gets a 500.

Pass the text just as you received it, and only compare keys that were made with the same schema. If the documents come from strangers, read [Limits](#limits) too. For a longer example, run `stet run demo/main.stet`.

## What's proved and what's only tested
These rules are proved for every schema and every document, in any call that returns.

- Two documents that are accepted under one schema get the same key exactly when they mean the same. [meaning.stet](meaning.stet) defines "mean the same", and each `Schema` and `Spelling` function is proved to declare what the reference below says.
- The canonical document means the same as the original, and the key is its JSON. An object loses only its ignored fields, its repeats and the members that hold a default, and nothing is added.
- If you normalize a key again, with the same schema and limits, it's accepted and comes out unchanged.
- A readable document that's within the limits fails with a `Conflict` exactly when it has one, and the `Conflict` names two keys that do conflict. Otherwise it gets a key, unless that key would be too deep or a full 1 GiB.
- Text that isn't JSON, has half a surrogate pair or is over a limit gets no key. No key is longer than `max_size`.
- Building a schema fails only for an ambiguous alias, a repeated field or a bad default, and always does for those.
- No index or sum in the package can crash your program.

The proofs rely on the claims of Stet's `json` and `unicode` packages. Two things are checked on every call: that the key isn't too deep, and that the parser handed over no malformed number or missing value, which would be a panic.

These things are only tested.

- Time, memory and the use of the stack are tested on the worst documents and schemas that are known, and memory on drawn ones too.
- The example tests are run as JavaScript and as Wasm, to see that those give the same answers. Only node was tried.
- The failures' messages are tested, as are what a `BadDefault` holds and which conflict is reported when there are several.
- The default limits are tested, and so is that a deeper document is refused when `max_depth` is exactly 10,000.

The tests also compare the whole package with a separate model, on drawn schemas and documents.

## Declaring a schema
Spacing, string escapes and the order of an object's members never matter. Everything else does, until you declare otherwise.

| Schema | What doesn't matter there |
|-|-|
| `Schema.exact()` | Nothing more. Even 1.5 and 1.50 differ. |
| `Schema.ignored()` | Anything. A record's field is left out, and any other value becomes null, so a list keeps its length and a map its keys. |
| `Schema.number()` | How a number is written, so 1.5, 1.50 and 15e-1 are the same, and so are 0 and -0. Nothing is rounded. |
| `Schema.text(spelling)` | How a string is spelled. |
| `Schema.list(items)` | What `items` says, in each item. |
| `Schema.bag(items)` | That, and the items' order. |
| `Schema.set(items)` | That, the items' order, and repeats. |
| `Schema.map(keys, values)` | How the keys are spelled, and what `values` says in each value. |
| `Schema.record(fields, others, names)` | What each field's schema says. Other members follow `others`, and `names` is the Spelling of all their names. Both are exact if you leave them out. |

A schema doesn't validate. A value of another kind than it expects is compared exactly, unless it's accepted as a [lone value](#lone-values), so 1.5 is never "1.5". A missing member differs from a null one, unless null is a [default](#defaults) for it.

A schema can be a constant, and tasks can share it. You can use one in as many places as you like, since its memory stays in proportion to what you declared. It can't refer to itself, so it covers a tree only as deep as you write it out, and the time to build it grows with the square of its levels. Building a record fails with `RepeatedField` if two fields' names mean the same.

### Spellings
`Spelling(ignore_case, aliases, ignore_trailing_zeros)` says which strings or keys are the same. Pass only what you need, or use `Spelling.exact()`.

- `ignore_case: true` uses Unicode's simple case folding. "É" is "é", but "ß" isn't "ss". An accent that's typed as a separate character still makes a difference.
- `aliases: [["USD", "$"], ["EUR", "€"]]` lists groups of whole strings that mean the same. The canonical document has the first of the group, as you wrote it. Building fails with `AmbiguousAlias` if a spelling is in two groups.
- `ignore_trailing_zeros: true` is for decimals in strings, which have digits on both sides of one point, and perhaps a sign. "19.90" becomes "19.9", and "100.00" becomes "100".

### Lone values
Some senders write `"red"` for one tag, and a list for several. To give both forms one key, pass `accept_lone_value: true` to `Schema.list`, `Schema.bag` or `Schema.set`. It applies to just that list, and not to the lists inside it.

A string, a number, true, false or an object then means the same as a list of just that value, and follows the items' schema. The canonical document has the list, so `"red"` gets the key `["red"]`. null isn't a lone value, and differs from both `[null]` and `[]`. A list is never put inside another.

### Defaults
A default is a value that means the same as leaving a member out. Nothing is a default until you declare it, not even null. Give each one as JSON text, to `Schema.map_with_defaults(keys, values, defaults)` or `Schema.record_with_defaults(fields, others, names, defaults)`.

```stet
import local/canonical { Schema, Spelling }

fn main() {
  sizes = Schema.map_with_defaults(Spelling.exact(), Schema.number(), ["0"])
  order = Schema.record_with_defaults(
    [
      ("sku", Schema.exact(), []),  // Each field has a name, a schema and its own defaults.
      ("qty", Schema.number(), ["1"]),
      ("sizes", sizes, [`{}`]),
    ],
    defaults: ["null"],  // These apply to every member, whether it's declared or not.
  )

  source = `{"sku": "A", "qty": 1.0, "sizes": {"M": 0}, "note": null}`
  Console.print(canonical.normalize(order, source).key)
}
```

```text
{"sku":"A"}
```

- A member *holds a default* if its value means the same as one of its defaults, under that member's schema. The canonical document leaves it out.
- A default applies only to the object's own members. An item of a list, or the document itself, is never left out.
- Defaults work from the inside out, so `sizes` above loses its member and then holds its own default. An object that ends up empty stays, as `{}`, unless that's a default for it.
- Two members whose names mean the same agree if both hold a default, even different ones. If only one does, that's a conflict.
- A member is compared with each of its defaults in turn, so a very long list of them is slow.

Those two functions fail with `BadDefault { source, field, reason }` if a default would itself get no key, under the default limits and the schema of any member that it applies to. They also fail if a map whose values are ignored has a default, since it would lose all of its keys. `source` is the default's text, and `field` is the declared field that it failed for, if any.

## Normalizing
`canonical.normalize(schema, source, max_depth, max_size)` takes JSON text, as a string or as bytes. You can leave out the two limits. The result has two fields.

- `document` is a `json.Tree`. Members are sorted by name, and the items of sets and bags by their JSON text, so 10 comes before 2. Both go by code point.
- `key` is that document as compact JSON. It isn't a hash, so it shows the document's contents. Hash it if you need a short one.

| It fails with | When |
|-|-|
| `Conflict { path, first, second }` | Two keys of one object mean the same, and their values don't, unless both hold a default. `path` is the object's JSON Pointer, and `first` and `second` are the keys. All three are as they were written, so a lone value adds no `/0` to the path. Nothing that's ignored can conflict. |
| `json.Error` | The text isn't JSON, or has half a surrogate pair, or the document is over a limit. |

**Pass the original text wherever there is one,** even if you've also parsed it, because parsing can lose a difference. `json.parse` turns half a surrogate pair into U+FFFD, so the text `"\ud83d"` is refused, but its tree gets the key of `"\ufffd"`. The same happens to a JavaScript string that's passed to Stet, so pass the bytes that you received. Only if there never was a text, pass `tree.json()` or `json.encode(value)`.

## Limits
### Size and memory
`max_size` is in bytes. It's 4 MiB if you leave it out, and may be up to 1 GiB. A document is refused, with the cause `:too_large`, if its text or its *rewritten size* is over the limit. A text or a key of exactly 1 GiB is refused too.

The rewritten size is the size that the key would have if no repeats or defaults were dropped. So aliases and numbers count as they're rewritten, a lone value counts with its brackets, a record's ignored fields don't count, and any other ignored value counts as null.

**Leave each call the memory that this table gives for your target,** besides the schema and the text that you pass. That's enough whatever the document and the aliases are.

| Target | Memory | At the default limit | Largest safe `max_size` |
|-|-|-|-|
| Native | 100 times `max_size` | 400 MiB | 1 GiB |
| JavaScript | 400 times `max_size` | 1,600 MiB | 32 MiB |
| Wasm | 100 times `max_size` | 400 MiB | 32 MiB |

- In node, add 64 MiB for the engine. If you limit a process's address space, as `ulimit -v` does, add 64 MiB for the runtime.
- **As JavaScript, a full heap ends the process, and you can't catch that.** Set the heap's limit, as in `node --max-old-space-size=1664`, or lower `max_size` to fit. With a higher limit on its heap, node collects later and may grow further.
- Wasm's 100 times is for each call. It never gives memory back and can't reuse all that a call freed, so an instance may hold more after many large documents. If you cap its memory at the table's figure, use a new instance for each large document.

### Depth and the stack
`max_depth` is how many lists and objects may be inside one another. It's 100 if you leave it out, and may be up to 10,000. A document is refused, with the cause `:too_deep`, if it's deeper than that, or if the lists around its lone values would make its key deeper.

**Keep `max_depth` within what's safe for your target,** whatever the schema. The default is safe on all of them. Above the safe depth, a document can stop the call with "The recursion is too deep", and not with a `json.Error`.

| Target | Safe depth |
|-|-|
| Native | 10,000 |
| JavaScript | 500 |
| Wasm | 250 |

- A native call takes up to 1 KB of stack for each level. A Stet program has 64 MiB, but if another language calls yours, its thread or task may have only 1 MiB, so choose the depth to fit.
- The depths for JavaScript and Wasm are for node's default stack. Keep the default depth in a browser or any other engine.

### Time
**A call's time grows with the document's rewritten size, times the number of sets and bags that it has inside one another.** Each such level adds no more than the document would take under `Schema.exact()`, however many items it has. Lists, records and maps add nothing.

A document can't nest more sets and bags than its schema does, or than `max_depth`. So for strangers, keep `max_size` times the smaller of those low. For a sense of scale, 4 MiB inside 99 sets takes about a second natively, and about 20 seconds as JavaScript.

`max_size` doesn't bound the time that's spent on an ignored field's name, which is looked up by the first spelling of its group of aliases. So keep that spelling short.
