// What the claims about a report mean. None of this is built into the program.
part of report

// The text has a line for each conflict, and one for each circle or group of alike parties that
// names all of its members.
pub spec fn lists_problems(text: [u8], register: Register) -> Bool {
  opaque
  (every party in register.parties { lists_conflict(text, party) })
    and (every circle in register.circles { lists_circle(text, register, circle) })
    and every group in register.alike { lists_alike(text, register, group) }
}

spec fn lists_conflict(text: [u8], party: Party) -> Bool {
  start = "- The shares of " + party.name.text.bytes
  match party.conflict {
    some(:exceeds_whole(_)) => says(text, start + " must exceed the whole")
    some(:falls_short(_)) => says(text, start + " can't make up the whole")
    none => true
  }
}

spec data Listing { names: [Text] }

spec fn lists_circle(text: [u8], register: Register, circle: [PartyId]) -> Bool {
  any listing: Listing {
    are_names_of(listing.names, register.parties, circle)
      and says(text, "- Circular holding: " + in_words(listing.names) + " ")
  }
}

spec fn lists_alike(text: [u8], register: Register, group: [PartyId]) -> Bool {
  any listing: Listing {
    are_names_of(listing.names, register.parties, group) and says_alike(text, listing.names)
  }
}

spec fn says_alike(text: [u8], names: [Text]) -> Bool {
  any quoted: Listing {
    are_quoted(quoted.names, names)
      and says(text, "- Names alike: " + in_words(quoted.names) + " were counted apart")
  }
}

spec fn are_quoted(quoted: [Text], names: [Text]) -> Bool {
  quoted.size == names.size and every at, each in names { quoted[at] == "\"" + each.bytes + "\"" }
}

spec fn are_names_of(names: [Text], parties: [Party], ids: [PartyId]) -> Bool {
  opaque
  names.size == ids.size
    and every id in ids { 0 <= id < parties.size and names.has(parties[id].name.text) }
}

spec fn in_words(names: [Text]) -> [u8] {
  opaque
  last = names.last() else return []
  if names.size == 1 {
    last.bytes
  } else {
    names[..names.size - 1].map(each => each.bytes).join(", ") + " and " + last.bytes
  }
}

spec fn says(text: [u8], words: [u8]) -> Bool {
  opaque
  text.contains(words)
}
