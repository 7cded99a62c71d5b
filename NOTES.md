# Notes

## Rules that must always hold
1. Two documents get the same key exactly when they differ only in ways that my schema says don't matter.
2. The canonical document means the same as the one that I passed in. It loses a member only if that's ignored, is a repeat or holds a default, and nothing is ever filled in. Taking a member that holds a default out of an accepted document never changes its key.
3. Normalizing a canonical document changes nothing. A key that I give back, with the same schema and limits, is accepted and comes out unchanged.
4. If two keys of an object mean the same and their values don't, I'm told, and neither value is silently dropped. The one exception is that two values agree if both hold a default.
5. Where a list, a bag or a set accepts a lone value, a string, a number, true, false or an object never gets a different key from a list of just that value. null isn't a lone value, and a list is never put inside another.
6. Defaults and lone values apply only where I declare them. A program that declares neither spends no noticeable time on them, and needn't mention them or handle their failures.
7. A document that can't be read faithfully is refused, and is never cut off to fit. The limit on size only refuses, so a document within it gets the key or the conflict that it would get with no limit.
8. A document gets the same key, conflict or refusal on every target, and the default limits are the same on all of them.
9. No document crashes my program, under any schema, if I keep to the memory and the depth that README.md gives for my target. That memory is a fixed multiple of `max_size`, besides the schema, and the default depth is safe on every target.
10. A schema's memory is in proportion to what I declared, however often each part is used. It can be a constant, and tasks can share it.
11. Fewer items in a set or a bag never cost several times more. A call's time grows no faster with nested sets and bags than README.md says.

## Other rules
### Declarations
- Where case is ignored, a string or a name that has no alias is written in its folded form, which is nearly always lower case. So a field that's declared as "userId" is "userid" in the canonical document, unless a group of aliases starts with "userId".
- An empty group of aliases is allowed, and has no effect.
- A default may be given twice. One for a record's ignored field has to be readable, and has no effect.
- A default for all of a record's members has to get a key under `others` too, even if no document has such a member.
- In a decimal that's written as a string, only the trailing zeros can be ignored, so "-0", "00" and "0" differ.
- `Schema.number()` lays a number out as JavaScript does, so 1000000000000000000000 becomes 1e+21 and 0.0000001 becomes 1e-7.

### What counts toward the limits
- A byte-order mark at the start of the text is skipped, but counts toward the text's size.
- What's left out of the key is still read. An ignored field or a member that holds a default gets its document refused if it's too deep or has half a surrogate pair, and a conflict inside a member that holds a default is reported.
- The list that's put around a lone value counts toward the rewritten size even if it's then dropped, but toward the depth only if it's in the key.

### Which failure is reported
- A name that's repeated letter for letter in the JSON text is treated like any two keys that mean the same: it's merged, or it's a conflict.
- If a document has several faults, one is reported. A conflict inside an object's values comes before the object's own, and any conflict comes before a key that would be too deep. A document that's also too large may get either failure.
- If a record has several bad defaults, or one and a repeated field, one of those faults is reported.
- A document that's too large gets a message that says whether its text or its rewritten size was over the limit.
- BadDefault's message shows the first 200 bytes of a longer default, and its size.
