// Says which spellings are one party, and which parties' names are alike enough to point out.
part rules/names

import printf
import unicode

// ## One name

pub data Name {
  text: Text,      // This is safe to print.
  key: Text,       // Two names are the same party if they have the same key.
  likeness: Text,  // This is the key of the name without its accents and punctuation.
  words: Text,     // This is the key, with a space wherever this spelling starts another word.
}

pub fn Name.new(typed: Str) -> Name {
  var spaced = ""
  for char in typed.chars {
    spaced.push_char(if char.is_space() { ' ' } else { char })
  }

  text = spaced.words().list().join(" ")
  Name {
    text: printf.replace_control_chars(text),
    key: key_of(text),
    likeness: likeness_of(text),
    words: words_of(text),
  }
}

// What's left of some text without its case, its spaces and its invisible characters.
fn key_of(text: Str) -> Text {
  var visible = ""
  for char in text.chars {
    if is_visible(char) { visible.push_char(char) }
  }

  // Turkish pairs I with ı and İ with i, so all four have to count as one letter.
  unicode.nfd(unicode.name_key(visible)).replace("ı", "i").replace("i\u{307}", "i")
}

fn words_of(text: Str) -> Text {
  text.words().filter(word => not looks_blank(word)).map(word => key_of(word)).join(" ")
}

// The key that some text would have without its accents and punctuation. They have to go first,
// since ignoring case turns one accent, U+0345, into a letter.
fn likeness_of(text: Str) -> Text {
  var plain = ""
  for char in unicode.nfd(text).chars {
    if not is_accent(char) and not is_punctuation(char) { plain.push_char(char) }
  }

  key_of(plain)
}

fn is_accent(char: Char) -> Bool { char is '\u{300}'..='\u{36f}' }

fn is_punctuation(char: Char) -> Bool { unicode.category(char).label.starts_with("P") }

fn is_visible(char: Char) -> Bool {
  not char.is_space() and not unicode.is_default_ignorable(char)
}

pub fn looks_blank(cell: Str) -> Bool { not cell.chars.any(char => is_visible(char)) }

// The name that stands for all of a company's holders who aren't listed.
pub const others = "(others)"

const unlisted = Name(others)

pub fn Name.is_others(self) -> Bool { @key == others }

// ## The names in a file

// A party's position in what one_for_each_party returns.
pub type NameId = Int

// Each party as it was first written, and the unlisted holders whether or not they were.
pub fn one_for_each_party(written: [Name]) -> List<Name> {
  claim is_in_key_order(result) and has_key(result, others)
  claim every name in written { has_key(result, name.key) }

  var names: List<Name> = [unlisted]
  names.extend(written)
  names.sort_by(name => name.key[..])
  names.dedup_by(name => name.key[..])
  names
}

pub fn id_of(sorted_names: [Name], key: Str) -> NameId {
  proved require is_in_key_order(sorted_names) and has_key(sorted_names, key)
  claim 0 <= result < sorted_names.size and sorted_names[result].key == key

  sorted_names.partition_point(name => name.key < key)
}

// Every spelling of a party is compared, so that it doesn't matter which was written first.
pub fn find_alike(sorted_names: [Name], written: [Name]) -> List<List<NameId>> {
  proved require is_in_key_order(sorted_names)
  proved require every name in written { has_key(sorted_names, name.key) }
  spec keys = sorted_names.map(name => name.key)
  claim every name in written {
    every other in written { are_grouped_if_alike(result, keys, name, other) }
  }

  var by_likeness = Map<Text, Set<NameId>>()
  for done, name in written {
    invariant every seen in written[..done] {
      seen.is_others()
        or (by_likeness.get(seen.likeness) is some(ids) and ids.has(id_of(sorted_names, seen.key)))
    }

    if name.is_others() { continue }
    _ = by_likeness.get_or_insert(name.likeness, Set()).add(id_of(sorted_names, name.key))
  }

  groups = groups_of_several(by_likeness.values())
  prove every name in written {
    every other in written { are_grouped_if_alike(groups, keys, name, other) }
  } by {
    if name.is_alike(other) {
      prove are_together(groups, id_of(sorted_names, name.key), id_of(sorted_names, other.key))
    }
  }

  groups
}

// The sets that have more than one member, each just once.
fn groups_of_several(sets: [Set<NameId>]) -> List<List<NameId>> {
  claim every ids in sets {
    every a: NameId, b: NameId {
      if a != b and ids.has(a) and ids.has(b) { are_together(result, a, b) }
    }
  }

  Set.of(sets.map(ids => ids.keys().sorted()).filter(group => group.size > 1)).keys()
}

// For each party that's split into words in several ways, the first spelling of each way.
pub fn find_read_as_one(written: [Name]) -> List<List<Text>> {
  var ways_by_party = Map<Text, Map<Text, Text>>()
  for name in written {
    _ = ways_by_party.get_or_insert(name.key, Map()).get_or_insert(name.words, name.text)
  }

  ways_by_party.map((_, ways) => ways.values()).filter(spellings => spellings.size > 1)
}
