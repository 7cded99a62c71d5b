# Notes

## Open questions about the spec
SPEC.md leaves these open. Each says what the package does until the owner decides otherwise.

- **What is a document?** JSON text. A schema is built in Stet code.
- **Is a value of another kind than its schema expects an error?** No. A schema only says which differences don't matter, so a null or a string where a set was declared is compared exactly.
- **Does an unordered list drop its repeats?** The user chooses: a set drops them, and a bag keeps them.
- **Does ignoring a map's values ignore its keys too?** No. Under `Schema.map(keys, Schema.ignored())`, {"alice": 1} and {"bob": 1} differ, and each value becomes null. Leaving the members out would make all such maps equal, which `Schema.record([], others: Schema.ignored())` does for whoever wants it.
- **What if two groups of aliases share a spelling?** The schema is refused. Joining the groups would be just as consistent, but a "$" in both the USD and the CAD group would then make those two currencies equal.
- **Does ignoring case make "ß" equal to "ss"?** No. It's Unicode's simple case folding, so "Maße" and "Masse" stay different words.
- **What if a key would be too large to read back?** The document is refused. Aliases and numbers can make a key longer than its document, and a key of over 1 GiB couldn't be normalized a second time.
- **Should the package limit its own memory?** It doesn't, and leaves the caller to limit a document's size. A document can take 80 times its size, and more where an alias stands for a long spelling, so memory can run out well before the limit of 1 GiB. A default limit of a few MB would prevent most of that, but would refuse large documents that work today.
- **Is "é" the same as "e" followed by an accent?** No, under any Spelling. They look alike, so such a repeat is missed. An option for Unicode's normal forms could join them.
- **Should an ignored field be able to get a document refused?** It can, if it's too deep or has half a surrogate pair, as a note that JavaScript cut short may. The alternative is to check only the fields that matter.

## Rules that must always hold
1. Two documents that differ only in ways that my schema says don't matter get the same key.
2. Two documents that differ in any other way never get the same key.
3. The canonical document means the same as the one that I passed in.
4. Normalizing a canonical document changes nothing.
5. If two keys of a map become identical and hold different values, I'm told, and neither value is silently dropped. If their values mean the same, there's no conflict.
6. No document crashes my program, as long as there's memory for it. One that can't be read faithfully is refused.

## Other rules
- A name that's repeated letter for letter in the JSON text is treated like any two keys that mean the same: it's merged, or it's a conflict.
- If a document has several conflicts, one is reported. Those inside an object's values come before the object's own.
- A byte-order mark at the start of the text is skipped.
- Where case is ignored, a string or a field's name that has no alias is written in its folded form, which is nearly always lower case. So a field that's declared as "userId" is "userid" in the canonical document.
- `Schema.number()` lays a number out as JavaScript does, so 1000000000000000000000 becomes 1e+21 and 0.0000001 becomes 1e-7.
- A number never equals a string, so 1.5 and "1.5" differ under any schema that doesn't ignore them. In strings only trailing zeros can be ignored, so "-0", "00" and "0" differ.
- An empty group of aliases is allowed, and has no effect.
