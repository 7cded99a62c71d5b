// How a conflict is reported, and how it gets its path on the way out of a document.

part of normal

// Two names in one object mean the same, but their values don't, and at most one holds a default.
//
// `path` is the JSON Pointer (RFC 6901) of that object in the document as it was written, and is
// empty for the document itself. `first` and `second` are the two names as they were written.
pub data Conflict { path: Text, first: Text, second: Text }

pub Conflict is Shown {
  fn text(self) -> Text {
    place = if @path.is_empty() { "the top level" } else { json.quote(@path) }
    "the keys {json.quote(@first)} and {json.quote(@second)} at {place} mean the same, but hold different values"
  }
}

// A Conflict on its way out of the document. `steps` has the name or the index that it passed at
// each level, innermost first. Writing the path at each level instead would copy it once for each.
type Clash { steps: List<Text>, first: Text, second: Text }

// Returns the clash as the list or object that holds it under `step` sees it.
fn Clash.under(take self, take step: Text) -> Clash {
  claim pointer.of_steps(result.steps) == pointer.to_member(old step) + pointer.of_steps(old @steps)
  claim result.first == old @first and result.second == old @second

  var outer = self
  outer.steps.push(step)
  outer
}
