# Reviews

## 2027-01-07, of 7fcc41b (after lone values)
**No bug found.** The package was added to a new project, and called from a built program.

### What was tried
- 300,000 random schemas and documents, against a model in Python that was written for this review. They mixed lone values, defaults, aliases, case, trailing zeros, odd strings and huge exponents, with `max_depth` and `max_size` at and just under what each needed. Every key, conflict and refusal agreed.
- 200,000 damaged texts, against Python's parser, and by hand: bad UTF-8, byte-order marks, surrogate escapes and limits of 0.
- Every Unicode character with case ignored, against Python's tables. They differ only by what Unicode has added since version 14.
- Full 4 MiB documents of ties, repeated names, lone values, ignored filler and 10,000 levels, and ordinary trees of up to 80 MB. Memory was at most 84 times `max_size`, as README.md says.
- Three tasks that share one schema, each at 10,000 levels. README.md's examples and the demo.

Not tried: a browser, and a `max_size` near 1 GiB.

### For the owner to decide
None of these breaks a stated rule, but each could hurt a user. The first three aren't in README.md or NOTES.md.

1. **Under nested sets, a sender can make a call very slow.** Take a record whose `children` is a set of such records, written out 49 deep. Give each `children` 19 small items (`{"name":"f00"}` and so on) and then the next level, and put `{"data":[1,1,…]}` at the bottom. A 4 MiB document took 37 s under the default limits, and a 16 MiB one took 150 s. With one *more* small item at each level, they took 4 s and 21 s. At 10 levels, 4 MiB took 8.5 s. An evenly filled tree of 3 MB took 0.7 s, so this isn't counted as a bug. Should the time be bounded for documents from strangers?
2. **A schema for a tree with several branches grows exponentially.** README.md says to write a tree out as deep as you need. Repeating `s = Schema.record([("and", Schema.set(s)), ("or", Schema.set(s)), ("not", s)])` took 46 MiB for 10 levels, 402 MiB for 12 and 3.5 GiB for 14, before any document was read. `stet check` does warn of a copy. Should README.md warn too, or should schemas share their parts?
3. **Going through a `json.Tree` hides half a surrogate pair.** The text `"\ud83d"` is refused. But README.md says to pass `tree.json()` for a Tree, and `json.parse` has by then turned the half into U+FFFD, so it gets the key of `"\ufffd"`. Should README.md say to pass the original text where there is one?
4. **An ignored field can get a document refused.** With `note` ignored, `{"id":1,"note":"hi \ud83d"}` gets no key. JavaScript writes that when it cuts a note in the middle of an emoji.
5. **Some repeats that look alike are missed.** With case ignored, `"caf\u00e9"` and `"cafe\u0301"` get different keys, as do `"İSTANBUL"` and `"istanbul"`. With trailing zeros ignored, so do `"-0.00"` and `"0.00"`.
6. **`max_size` doesn't bound the time for an ignored field's name.** Where the name `a` has a first spelling of 1 MB, 4 MiB of `"a":1` took 36 s.
7. **NOTES.md's two open questions are as it describes them.** A lone value is refused where its list would pass `max_depth`. Under 100,000 nested lists that accept a lone value, `1` is refused, and under 300,000 it stops the program. Only a schema can cause that, and no document by itself.

## 2027-01-07, of 0923f0b (a second look at the same code)
**One bug found,** in a program that's built as JavaScript. No wrong key was found on any target.

### Bug: as JavaScript, a document takes over three times the memory that's promised, and can end the program
**Input.** Add the package to a new project, put this in src/key.stet, and run `stet release src/key.stet --lib js -o dist`.

```stet
import local/canonical { Schema }

export fn key(source: Str) -> Text {
  result = canonical.normalize(Schema.exact(), source) catch e { return "refused {e}" }
  result.key
}
```

Call `key` under `node --max-old-space-size=464`, which leaves it README.md's 400 MiB and 64 more. Pass a list of 699,050 copies of `[1,2]`, or of 20,971 copies of a `1` inside 99 lists. Have no spaces. Both are within the default limits.

**The right answer** is the text itself, which is its own key. README.md says to leave a call 400 MiB "whatever the document", and NOTES.md's rule 6 says that no document then crashes the program. Neither makes an exception for a target, and the same section of README.md gives advice for a browser.

**What it did.** For both, node 22 aborted with "JavaScript heap out of memory" and exit code 134, which the caller can't catch. So did 12,000 of the nested items, which are only 2.4 MB. With node's own heap limit the keys were right, and the process grew by:

| About 4 MiB of | As JavaScript | As Wasm |
|-|-|-|
| A `1` inside 99 lists | 1,424 MiB | 343 MiB |
| `[1,2]` | 965 MiB | 208 MiB |
| Rows of 1,920 zeros and ones | 460 MiB | 208 MiB |
| Ordinary records, for which README.md says about 10 times their size | 286 MiB | 106 MiB |

A Stet web page that normalizes the nested items also took over 1.2 GiB, in the simulated browser.

### What was tried
- 60,000 random schemas and documents, natively, as JavaScript and as Wasm. They had byte-order marks inside strings, `__proto__`, characters that UTF-16 sorts differently, and exponents around 2^53 and 2^63. All three gave the same keys and messages.
- A `max_size` of 1 GiB, with texts of about that size: one string, escapes, letters that grow as they're folded, an exponent, a conflict's path and records. A byte under the limit is accepted, and the limit itself is refused, as README.md says. None took over 21 s.
- Native memory, for about 200 documents and limits from 100 bytes to 17 MiB. All stayed under 100 times `max_size`.
- Time, for 4 MiB of names that look alike, lists that are already in some order, one huge item among small ones, runs of backslashes and late syntax errors. Each took under a second, and a map with 5,000 defaults took 2 s.
- A server with a `const` schema: 4,000 requests from 16 callers at once, with conflicts and 10,000 levels among them. Every answer was right.
- A user's `stet release` of the demo, and `stet prove deps`. Both pass.

Not tried: a real browser, since none was at hand, and 1 GiB of tiny values, which needs more memory than there was.

### For the owner to decide
These are besides the seven above.

8. **A raised `max_depth` isn't safe in node either.** README.md only says to keep the default in a browser. With `max_depth` raised to fit, 700 nested objects stopped the call as Wasm, and 3,000 did as JavaScript. It throws `Aborted`, and not a json.Error. The default depth worked on both. Should README.md name these targets?
9. **In a server, a caller's bad JSON gets a 500.** The compiler makes a handler catch Conflict, but lets json.Error pass. So `{"qty":`, half a surrogate pair and 101 levels each got 500 "it failed", which tells the sender nothing and invites a retry. std's `json.decode` does the same. Should README.md say to catch it?
10. **The worst native memory is a little over README.md's 84 times.** The nested items above took 87 times the default limit, and 88 in an ignored field beside nested lone values. With a `max_size` of 300,000, the worst was 97 times. The promise of 100 held.
