# Reviews

## 2027-01-07, of 7fcc41b (after lone values)
**No bug found.** The package was added to a new project, and called from a built program.

### What was tried
- 300,000 random schemas and documents, against a model in Python that was written for this review. They mixed lone values, defaults, aliases, case, trailing zeros, odd strings and huge exponents, with `max_depth` and `max_size` at and just under what each needed. Every key, conflict and refusal agreed.
- 200,000 damaged texts, against Python's parser, and by hand: bad UTF-8, byte-order marks, surrogate escapes and limits of 0.
- Every Unicode character with case ignored, against Python's tables. They differ only by what Unicode has added since version 14.
- Full 4 MiB documents of ties, repeated names, lone values, ignored filler and 10,000 levels, and ordinary trees of up to 80 MB. Memory was at most 84 times `max_size`, as README.md says.
- Three tasks that share one schema, each at 10,000 levels. README.md's examples and the demo.

Not tried: a browser, and a `max_size` near 1 GiB.

### For the owner to decide
None of these breaks a stated rule, but each could hurt a user. The first three aren't in README.md or NOTES.md.

1. **Under nested sets, a sender can make a call very slow.** Take a record whose `children` is a set of such records, written out 49 deep. Give each `children` 19 small items (`{"name":"f00"}` and so on) and then the next level, and put `{"data":[1,1,…]}` at the bottom. A 4 MiB document took 37 s under the default limits, and a 16 MiB one took 150 s. With one *more* small item at each level, they took 4 s and 21 s. At 10 levels, 4 MiB took 8.5 s. An evenly filled tree of 3 MB took 0.7 s, so this isn't counted as a bug. Should the time be bounded for documents from strangers?
2. **A schema for a tree with several branches grows exponentially.** README.md says to write a tree out as deep as you need. Repeating `s = Schema.record([("and", Schema.set(s)), ("or", Schema.set(s)), ("not", s)])` took 46 MiB for 10 levels, 402 MiB for 12 and 3.5 GiB for 14, before any document was read. `stet check` does warn of a copy. Should README.md warn too, or should schemas share their parts?
3. **Going through a `json.Tree` hides half a surrogate pair.** The text `"\ud83d"` is refused. But README.md says to pass `tree.json()` for a Tree, and `json.parse` has by then turned the half into U+FFFD, so it gets the key of `"\ufffd"`. Should README.md say to pass the original text where there is one?
4. **An ignored field can get a document refused.** With `note` ignored, `{"id":1,"note":"hi \ud83d"}` gets no key. JavaScript writes that when it cuts a note in the middle of an emoji.
5. **Some repeats that look alike are missed.** With case ignored, `"caf\u00e9"` and `"cafe\u0301"` get different keys, as do `"İSTANBUL"` and `"istanbul"`. With trailing zeros ignored, so do `"-0.00"` and `"0.00"`.
6. **`max_size` doesn't bound the time for an ignored field's name.** Where the name `a` has a first spelling of 1 MB, 4 MiB of `"a":1` took 36 s.
7. **NOTES.md's two open questions are as it describes them.** A lone value is refused where its list would pass `max_depth`. Under 100,000 nested lists that accept a lone value, `1` is refused, and under 300,000 it stops the program. Only a schema can cause that, and no document by itself.
