// The proof that what a line says is still there when it's joined to others.
part of report

proof fn says_start(start: [u8], rest: [u8]) {
  claim says(start + rest, start)

  prove appears_at(start + rest, start, 0)
}

proof fn says_end(rest: [u8], end: [u8]) {
  claim says(rest + end, end)

  prove appears_at(rest + end, end, rest.size)
}

proof fn says_part(text: [u8], piece: [u8], words: [u8]) {
  require says(text, piece), says(piece, words)
  claim says(text, words)

  prove every outer in 0..=text.size {
    every inner in 0..=piece.size {
      if appears_at(text, piece, outer) and appears_at(piece, words, inner) {
        appears_at(text, words, outer + inner)
      }
    }
  }
}

proof fn join_says_each(pieces: [Text], separator: [u8], piece: Text) {
  require piece.is_empty() or pieces.has(piece)
  claim says(pieces.map(each => each.bytes).join(separator), piece)

  all = pieces.map(each => each.bytes)
  if piece.is_empty() {
    says_start(piece, all.join(separator))
  } else if pieces.size == 1 {
    says_start(piece, [])
  } else {
    earlier = pieces[..pieces.size - 1]
    start = earlier.map(each => each.bytes).join(separator)
    last = pieces[pieces.size - 1].bytes
    prove all[..all.size - 1] == earlier.map(each => each.bytes)
    prove all.join(separator) == start + separator + last
    if last == piece.bytes {
      says_end(start + separator, last)
    } else {
      join_says_each(earlier, separator, piece)
      says_start(start, separator + last)
      says_part(all.join(separator), start, piece)
    }
  }
}

proof fn still_lists_conflict(text: [u8], piece: [u8], party: Party) {
  require says(text, piece), lists_conflict(piece, party)
  claim lists_conflict(text, party)

  start = "- The shares of " + party.name.text.bytes
  match party.conflict {
    some(:exceeds_whole(_)) => says_part(text, piece, start + " must exceed the whole")
    some(:falls_short(_)) => says_part(text, piece, start + " can't make up the whole")
    none => {}
  }
}

proof fn still_lists_circle(text: [u8], piece: [u8], web: Structure, circle: [PartyId]) {
  require says(text, piece), lists_circle(piece, web, circle)
  claim lists_circle(text, web, circle)

  prove every listing: Listing {
    if says(piece, "- Circular holding: " + in_words(listing.names) + " ") {
      says(text, "- Circular holding: " + in_words(listing.names) + " ")
    }
  } by {
    says_part(text, piece, "- Circular holding: " + in_words(listing.names) + " ")
  }
}

proof fn still_lists_problems(text: [u8], piece: [u8], web: Structure) {
  require says(text, piece), lists_problems(piece, web)
  claim lists_problems(text, web)

  prove every party in web.parties { lists_conflict(text, party) } by {
    still_lists_conflict(text, piece, party)
  }

  prove every circle in web.circles { lists_circle(text, web, circle) } by {
    still_lists_circle(text, piece, web, circle)
  }
}
