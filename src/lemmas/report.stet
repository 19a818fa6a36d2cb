// The proof that what a line says is still there when it's joined to others.
part of report

proof fn says_end(rest: [u8], end: [u8]) { claim says(rest + end, end) }

proof fn join_says_each(pieces: [Text], separator: [u8], piece: Text) {
  require piece.is_empty() or pieces.has(piece)
  claim says(pieces.map(each => each.bytes).join(separator), piece)

  if not piece.is_empty() and pieces.size > 1 {
    earlier = pieces[..pieces.size - 1]
    start = earlier.map(each => each.bytes).join(separator)
    last = pieces[pieces.size - 1].bytes
    if last == piece.bytes {
      says_end(start + separator, last)
    } else {
      join_says_each(earlier, separator, piece)
    }
  }
}

proof fn still_lists_problems(text: [u8], piece: [u8], register: Register) {
  require says(text, piece), lists_problems(piece, register)
  claim lists_problems(text, register)
}
