// What the claims about names mean. None of this is built into the program.
part of names

pub spec fn Name.is_alike(self, other: Name) -> Bool {
  @key != other.key and @likeness == other.likeness and not @is_others() and not other.is_others()
}

pub spec fn is_in_key_order(names: [Name]) -> Bool {
  every later in 0..names.size {
    every at in 0..later { names[at].key < names[later].key }
  }
}

pub spec fn has_key(names: [Name], key: [u8]) -> Bool {
  any name in names { name.key == key }
}

pub spec fn are_grouped_if_alike(groups: [List<NameId>], keys: [Text], a: Name, b: Name) -> Bool {
  if a.is_alike(b) {
    any group in groups { has_member(group, keys, a) and has_member(group, keys, b) }
  }
}

spec fn has_member(group: [NameId], keys: [Text], name: Name) -> Bool {
  any id in group { 0 <= id < keys.size and keys[id] == name.key }
}

spec fn are_together(groups: [List<NameId>], a: NameId, b: NameId) -> Bool {
  any group in groups { group.has(a) and group.has(b) }
}
