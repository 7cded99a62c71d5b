// How long a value's text is, in terms of its parts.

part of value

pub spec fn Member.json_size(self) -> Int { json.quoted(@name).size + 1 + @value.json_text().size }

pub proof fn size_of_a_list(items: List<Value>) {
  require items.size <= Size.max_items()
  claim Value.list(items).json_text().size
    == 2 + max(items.size - 1, 0) + items.sum(item => item.json_text().size)

  size_of_items(items, 0)
}

proof fn size_of_items(items: [Value], at: Int) {
  decreases items.size - at
  require 0 <= at <= items.size
  claim items_text(items, at).size
    == 1 + max(items.size - max(at, 1), 0) + items[at..].sum(item => item.json_text().size)

  if at < items.size { size_of_items(items, at + 1) }
}

pub proof fn size_of_an_object(members: List<Member>) {
  require members.size <= Size.max_items()
  claim Value.object(members).json_text().size
    == 2 + max(members.size - 1, 0) + members.sum(member => member.json_size())

  size_of_members(members, 0)
}

proof fn size_of_members(members: [Member], at: Int) {
  decreases members.size - at
  require 0 <= at <= members.size
  claim members_text(members, at).size
    == 1 + max(members.size - max(at, 1), 0) + members[at..].sum(member => member.json_size())

  if at < members.size { size_of_members(members, at + 1) }
}
