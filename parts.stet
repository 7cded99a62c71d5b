// Keeps the rules that are inside a schema in one list, where they refer to each other by index.
// Each is there just once, however often it's used. A Frozen would share them too, but a constant
// can't hold one.

part of schema

// The indexes of the parts that are right inside a rule. A list has one link, for its items. An
// object has one for each field, in the order of `ObjectRule.fields`, and then one for its other
// members, which in a map are all of them. Any other rule has none.
//
// `Schema.around` writes links in that order, and `Place.items` and `Place.member` read them.
// `are_links` holds all three to it.
type Links = List<Size>

// The rule's hash is kept, since a part is added again to each record that's made of its schema.
type Part { rule: Rule, links: Links, rule_hash: u64 }

// A part only links to those before it. `by_hash` only proposes which parts to compare.
type Parts { list: List<Part> = [], by_hash: Map<u64, List<Size>> = Map() }
  claim every _, indexes in @by_hash {
    every index in indexes { index < @list.size }
  }
  claim every at in 0..@list.size {
    are_links(@list[at].links, @list[at].rule.shape(), @list, at)
  }

// True if `links` lead to just the inner shapes of `shape`, among the first `count` of `parts`.
spec fn are_links(links: [Size], shape: Shape, parts: [Part], count: Int) -> Bool {
  links.size == shape.inner_count() and every at in 0..links.size {
    links[at] < count <= parts.size and identical(parts[links[at]].rule.shape(), shape.inner(at))
  }
}

spec fn Parts.has_at(self, index: Int, shape: Shape) -> Bool {
  0 <= index < @list.size and identical(@list[index].rule.shape(), shape)
}

spec fn Parts.extends(self, earlier: Parts) -> Bool {
  earlier.list.size <= @list.size and every at in 0..earlier.list.size {
    identical(@list[at].rule.shape(), earlier.list[at].rule.shape())
  }
}

// Returns the index of a rule whose inner shapes are already here, and adds it if it's new.
fn Parts.add(edit self, rule: Rule, take links: Links, rule_hash: u64) -> Size {
  proved require are_links(links, rule.shape(), @list, @list.size)
  claim @extends(old self) and @has_at(result, rule.shape())

  var hash = rule_hash
  for link in links { hash = splitmix.mix(hash +% u64(link)) }
  if @by_hash.get(hash) is some(indexes) {
    for index in indexes {
      part = @list[index]
      if part.links == links and part.rule.is_alike(rule) { return index }
    }
  }

  index = @list.size
  @list.push(Part { rule, links, rule_hash })
  @by_hash.get_or_insert(hash, []).push(index)
  index
}

// Adds another schema with all of its parts, and returns its index.
fn Parts.add_schema(edit self, schema: Schema) -> Size {
  claim @extends(old self) and @has_at(result, schema.shape())

  var indexes = List<Size>()
  for done, part in schema.parts.list {
    invariant indexes.size == done
      and every at in 0..done { @has_at(indexes[at], schema.parts.list[at].rule.shape()) }

    indexes.push(@add(part.rule, part.links.map(link => indexes[link]), part.rule_hash))
  }

  @add(schema.rule, schema.links.map(link => indexes[link]), schema.rule.hash())
}

fn Schema.leaf(take rule: Rule) -> Schema {
  proved require rule.shape().inner_count() == 0
  claim identical(result.shape(), (old rule).shape())

  Schema { rule, links: [], parts: Parts {} }
}

// Links a list's or an object's rule to the schemas inside it, in the order that Links gives.
// `fields` has those of its fields, if any, and `rest` is that of its items or its other members.
fn Schema.around(take rule: Rule, fields: [read Schema], take rest: Schema) -> Schema {
  proved require rule.shape().inner_count() == fields.size + 1
  proved require every at in 0..fields.size {
    identical(rule.shape().inner(at), fields[at].shape())
  }

  proved require identical(rule.shape().inner(fields.size), rest.shape())
  claim identical(result.shape(), (old rule).shape())

  // The parts of `rest` are moved and not copied, so it's added first, though its link is last.
  Schema { rule: rest_rule, links: rest_links, parts: rest_parts } = take rest
  var parts = rest_parts, links: Links = []
  rest_link = parts.add(rest_rule, rest_links, rest_rule.hash())
  for done, field in fields {
    invariant links.size == done
      and every at in 0..done { parts.has_at(links[at], rule.shape().inner(at)) }

    links.push(parts.add_schema(field))
  }

  links.push(rest_link)
  Schema { rule, links, parts }
}

// A rule, and the way from it to the rules inside it. This is what the normalizer walks.
internal type Place { internal readonly rule: read Rule, links: read Links, parts: read Parts }
  claim are_links(@links, @rule.shape(), @parts.list, @parts.list.size)

internal spec fn Place.shape(self) -> Shape { @rule.shape() }

const no_links: Links = []

internal fn Schema.top(self) -> Place {
  claim identical(result.shape(), @shape())

  Place { rule: @rule, links: @links, parts: @parts }
}

fn Place.inner(self, at: Int) -> Place {
  proved require 0 <= at < @shape().inner_count()
  claim identical(result.shape(), @shape().inner(at))

  part = @parts.list[@links[at]]
  Place { rule: part.rule, links: part.links, parts: @parts }
}

fn Place.exact(self) -> Place { Place { rule: exact_rule, links: no_links, parts: @parts } }

internal fn Place.items(self) -> Place {
  claim identical(result.shape(), @shape().items())

  if @rule is :list(_, _, _) { @inner(0) } else { @exact() }
}

// Returns the rule of the member `name`, and the place of its value.
internal fn Place.member(self, name: Str) -> (read MemberRule, Place) {
  from self
  proved require @shape().is_standard_name(name)
  claim identical(result.0, @shape().rule_of(name))
  claim identical(result.1.shape(), @shape().of_member(name))

  :object(object) = @rule else return (exact_member, @exact())

  // A field's position is that of its link, and the other members' link comes after them all.
  at = object.fields.position(name) else return (object.others, @inner(object.fields.size))
  (object.fields.value_at(at), @inner(at))
}
