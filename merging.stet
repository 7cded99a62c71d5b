// Merges the members of an object whose names have become the same.

part of normal

// A member in its standard form, and the name that it was written with. One that holds a default is
// kept until it's been compared with the others of its name.
type Renamed { member: Member, written: Str, holds_default: Bool }

fn Renamed.agrees_with(self, other: Renamed) -> Bool {
  @holds_default == other.holds_default
    and (@holds_default or @member.value.equals(other.member.value))
}

// Sorts the members by name, and keeps one for each name that doesn't hold a default.
fn merge(take entries: List<Renamed>) -> List<Member> fails Clash {
  claim fails == have_visible_clash(old entries)
  claim if fails clash { clash.is_between(old entries) }
  claim if succeeds {
    form.names_ascend(result) and has_members_of(old entries, result)
  }

  claim if succeeds {
    result.size <= old entries.size
      and result.sum(member => member.json_size())
        <= (old entries).sum(entry => entry.member.json_size())
  }

  entries.sort_by(entry => entry.member.name[..])
  check_agreement(entries)
  without_repeats(without_defaults(entries))
}

// Fails at the first two entries that have one name and don't agree.
fn check_agreement(entries: [Renamed]) fails Clash {
  proved require entries.sorted((a, b) => a.member.name < b.member.name)
  claim if fails clash { clash.is_between(entries) }
  claim if succeeds { are_sorted_and_agree(entries) }

  for index in 1..entries.size {
    // Entries of one name are next to each other, so it's enough to compare neighbors.
    invariant are_sorted_and_agree(entries[..min(index, entries.size)])

    earlier = entries[index - 1]
    later = entries[index]
    if earlier.member.name == later.member.name and not earlier.agrees_with(later) {
      fail Clash { steps: [], first: earlier.written, second: later.written }
    }
  }
}

fn without_defaults(take entries: List<Renamed>) -> List<Member> {
  claim result == (old entries).filter(entry => not entry.holds_default).map(entry => entry.member)

  entries.retain(entry => not entry.holds_default)

  // Unlike `map`, this loop moves each member, and doesn't copy it.
  var members = List<Member>()
  members.reserve_exact(entries.size)
  for entry in take entries { members.push(entry.member) }

  members
}

// Members of one name are equal by now, so only their names have to be compared.
fn without_repeats(take members: List<Member>) -> List<Member> {
  proved require every j in 0..members.size {
    every i in 0..j {
      members[i].name < members[j].name or members[i] == members[j]
    }
  }

  claim result == (old members).deduped() and form.names_ascend(result)
  claim result.sum(member => member.json_size()) <= (old members).sum(member => member.json_size())

  proof sorting.deduping_adds_nothing(members, member => member.json_size())
  proof deduped_names_ascend(members)
  sorting.drop_repeats(edit members, (a, b) => a.name == b.name)
  members
}
