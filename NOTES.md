# Notes

## Open questions about the spec
- Should building a schema take time in proportion to its declarations, as its memory does? It takes time in proportion to the schemas that each call is given, so a tree costs the square of its levels: 0.3 s for a filter of 1,000. Only a counted pointer would avoid those copies, and a constant can't hold one, so I kept constants.
- Is it enough that Wasm's 100 times holds for each call? Stet's runtime can't reuse all that a call freed there, so an instance that had 120 full documents of different kinds held 145 times the limit, and I know of no bound. The package can't prevent that, so README.md says to use a new instance if its memory is capped.

## Rules that must always hold
1. Two documents that differ only in ways that my schema says don't matter get the same key.
2. Two documents that differ in any other way never get the same key.
3. The canonical document means the same as the one that I passed in.
4. Normalizing a canonical document changes nothing. A key that I give back, with the same schema and limits, is accepted and comes out unchanged.
5. If two keys of a map become identical and hold different values, I'm told, and neither value is silently dropped. If their values mean the same, or both hold a default, there's no conflict. I'm always told if one holds a default and the other doesn't.
6. On every target, no document crashes my program, if I keep to the memory and the depth that README.md gives for that target. Whatever the document and the aliases, the memory is a fixed multiple of `max_size`, besides the schema. The depth is safe under any schema, and the default depth on every target. A document that can't be read faithfully is refused.
7. The limit on size only refuses. A document within it gets the key or the conflict that it would get with no limit, and is never cut off to fit.
8. Taking a member that holds a default out of an accepted document never changes its key. No other member is lost, unless it's ignored or a repeat, and nothing is ever filled in.
9. Nothing is a default unless I declare it. Declaring none costs no noticeable time, and my program needn't handle a failure that only a default can cause.
10. Where a list, a bag or a set accepts a lone value, a string, a number, true, false or an object never gets a different key from a list of just that value. null isn't a lone value, and a list is never put inside another.
11. Only a list that I turn the option on for accepts a lone value. A schema that has none gives the same answers as if the option didn't exist, in no noticeable extra time, and my program needn't mention it.
12. A schema's memory is in proportion to what I declared, however often each part is used. It can be a constant, and tasks can share it.
13. A document gets the same key, conflict or refusal on every target, and the default limits are the same on all of them.
14. Fewer items in a set or a bag never cost several times more. A call's time grows no faster with nested sets and bags than README.md says.

## Other rules
- A name that's repeated letter for letter in the JSON text is treated like any two keys that mean the same: it's merged, or it's a conflict.
- If a document has several conflicts, one is reported. Those inside an object's values come before the object's own.
- A document that's too large, and also has a conflict or another fault, may get either failure.
- An ignored field that's too deep, or has half a surrogate pair, gets its document refused.
- A byte-order mark at the start of the text is skipped, but counts toward the text's size.
- "é" differs from "e" followed by an accent, under any Spelling that doesn't list them as aliases.
- Where case is ignored, a string or a field's name that has no alias is written in its folded form, which is nearly always lower case. So a field that's declared as "userId" is "userid" in the canonical document.
- `Schema.number()` lays a number out as JavaScript does, so 1000000000000000000000 becomes 1e+21 and 0.0000001 becomes 1e-7.
- A number never equals a string, so 1.5 and "1.5" differ under any schema that doesn't ignore them. In strings only trailing zeros can be ignored, so "-0", "00" and "0" differ.
- An empty group of aliases is allowed, and has no effect.
- A conflict inside a member is reported even if that member holds a default, and the member counts toward the depth.
- A default for all of a record's members has to get a key under `others` too, even if no document has such a member.
- If a record has several bad defaults, or one and a repeated field, one of those faults is reported.
- BadDefault's message shows the first 200 bytes of a longer default, and its size.
- The list that's put around a lone value counts toward the rewritten size even if it's then dropped, but toward the depth only if it's in the key.
- A document whose key would be too deep, and that also has a conflict, is reported as a conflict.
- There's no limit on how many lists that accept a lone value a schema may nest.
