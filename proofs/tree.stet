// A Tree that holds a value is written as that value is.

part of value

pub proof fn tree_is_written_alike(value: Value, tree: json.Tree) {
  decreases (value.weight(), 1, 0)
  require value.is_held_by(tree)
  claim tree.json_text() == value.json_text()

  if value is :list(items) and tree is :list(trees) {
    prove every at in 0..items.size { trees[at].json_text() == items[at].json_text() } by {
      tree_is_written_alike(items[at], trees[at])
    }

    items_are_written_alike(items, trees, 0)
  }

  if value is :object(members) and tree is :object(fields) {
    prove every at in 0..members.size {
      fields.values[at].json_text() == members[at].value.json_text()
    } by {
      tree_is_written_alike(members[at].value, fields.values[at])
    }

    members_are_written_alike(members, tree, 0)
  }
}

proof fn items_are_written_alike(items: [Value], trees: List<json.Tree>, at: Int) {
  decreases trees.size
  require 0 <= at, trees.size == items.size - at, trees.size <= Size.max_items()
  require every i in 0..trees.size { trees[i].json_text() == items[at + i].json_text() }
  claim json.Tree.list(trees).json_text()
    == "[" + items_text(items, at)[Int(at > 0 and trees.size > 0)..]

  if trees.size > 0 { items_are_written_alike(items, trees[1..], at + 1) }
}

proof fn members_are_written_alike(members: [Member], tree: json.Tree, at: Int) {
  decreases members.size - at
  require 0 <= at <= members.size
  require tree is :object(fields)
    and fields.names.size == members.size - at
    and every i in 0..fields.names.size {
      fields.names[i] == members[at + i].name
        and fields.values[i].json_text() == members[at + i].value.json_text()
    }

  claim tree.json_text() == "\{" + members_text(members, at)[Int(0 < at < members.size)..]

  if at < members.size and tree is :object(fields) {
    rest = json.from_members(
      range_list(1, fields.names.size).map(i => (fields.names[i][..], fields.values[i]))
    )
    members_are_written_alike(members, rest, at + 1)
  }
}
